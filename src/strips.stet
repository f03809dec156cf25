// Works on the scaled picture as it comes, in strips, so that it's never put together in rows.
import masks
import ./contrast { Curve, Middle, Tally }
import ./patch
import ./scaling { Block, strip_height }
import ./tiles { Tiled }

// Sixteen rows of the scaled picture.
pub type Strip = List<Block>

// Counts a few pixels from all over some strips. They're from the top tiles, which every strip has.
pub fn sample(strips: [Strip]) -> Tally {
  var counts = [0; 256]
  for number, strip in strips {
    for at in number % min(strip.size, 8)..strip.size by 8 {
      for k in 0..tiles.side { counts[strip[at][k * (tiles.side + 1)]] += 1 }
    }
  }

  counts
}

// Counts the shades in the first `rows` rows of a strip, with the middle ones lumped together.
pub simd fn add_shades(edit counts: Tally, strip: [Block], rows: Size, middle: Middle) {
  require 0 < rows <= strip_height

  (dark, light) = (middle.dark, middle.light)
  on_page = ~u64(0) >> u64((strip_height - rows) * scaling.block_width)
  var at_dark = 0, at_light = 0, lumped = strip.size * rows * scaling.block_width
  for block in strip {
    darker = masks.bitmask_x64(k => block[k] <= dark) & on_page
    lighter = masks.bitmask_x64(k => block[k] >= light) & on_page
    if darker | lighter == 0 { continue }

    // A plain background has a great many pixels of just one of these two shades.
    is_dark = masks.bitmask_x64(k => block[k] == dark) & on_page
    is_light = masks.bitmask_x64(k => block[k] == light) & on_page & ~is_dark
    at_dark += is_dark.count_ones()
    at_light += is_light.count_ones()
    lumped -= (darker | lighter).count_ones()

    var others = (darker | lighter) & ~(is_dark | is_light)
    while others != 0 {
      counts[block[masks.first_set_bit(others)]] += 1
      others = masks.clear_first_set_bit(others)
    }
  }

  counts[dark] += at_dark
  counts[light] += at_light
  if lumped > 0 { counts[dark + 1] += lumped }
}

// The shades of each patch in a line. A strip's blocks are stacks of four tiles.
simd fn cut_line(strips: [Strip], line: Size, edit patches: [Tiled]) {
  for y in 0..tiles.down {
    top = line * patch.height + y * tiles.side
    blocks = strips[top / strip_height][..patches.size * tiles.across]
    from = top / tiles.side % 4 * tiles.area
    for column in 0..patches.size {
      for x in 0..tiles.across {
        to = (y * tiles.across + x) * tiles.area
        tile = blocks[column * tiles.across + x][from..from + tiles.area]
        patches[column][to..to + tiles.area].copy_from(tile)
      }
    }
  }
}

// Turns each shade into the ink that it should get. A vector can look up only 64 values at once.
simd fn apply(curve: Curve, edit patches: [Tiled]) {
  var quarters = [[u8(0); 64]; 4]
  for part in 0..4 {
    for k in 0..64 { quarters[part][k] = curve[64 * part + k] }
  }

  (a, b, c, d) = (quarters[0], quarters[1], quarters[2], quarters[3])
  for edit tiled in patches {
    for part in 0..4 {
      var row = [u8(0); 64]
      for k in 0..64 { row[k] = tiled[64 * part + k] }
      for k in 0..64 {
        (shade, at) = (row[k], Int(row[k] & 63))
        dark = if shade < 64 { a[at] } else { b[at] }
        light = if shade < 192 { c[at] } else { d[at] }
        row[k] = if 64 * part + k >= patch.area { 0 } else if shade < 128 { dark } else { light }
      }

      for k in 0..64 { tiled[64 * part + k] = row[k] }
    }
  }
}

// The ink that each character's part of a line should get.
pub fn cut_patches(strips: [Strip], line: Size, curve: Curve, edit patches: [Tiled]) {
  cut_line(strips, line, edit patches)
  apply(curve, edit patches)
}
