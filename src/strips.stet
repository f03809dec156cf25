// Works on the scaled picture as it comes, in strips, so that it's never put together in rows.
import masks
import ./contrast { Curve, Middle, Tally }
import ./patch { Patch }
import ./scaling { Block, Strip, strip_height }
import ./shapes { Run }
import ./tiles { Tiled }

// The shade of a pixel, counting from the top left corner of the first strip.
spec fn shade_at(strips: [Strip], x: Int, y: Int) -> u8 {
  strip = strips.get(y / strip_height) else return 0
  block = strip.blocks.get(x / scaling.block_width) else return 0
  block.get(y % strip_height * scaling.block_width + x % scaling.block_width) else 0
}

// The shade of one of the pixels that a character covers.
spec fn shade_under(strips: [Strip], line: Int, column: Int, at: Int) -> u8 {
  shade_at(strips, column * patch.width + at % patch.width, line * patch.height + at / patch.width)
}

// The ink that a character's part of the picture should get.
pub spec fn patch_at(strips: [Strip], curve: Curve, line: Int, column: Int) -> Patch {
  opaque

  claim every at in 0..patch.area { result[at] == curve[shade_under(strips, line, column, at)] }

  var wanted = patch.blank
  for at in 0..patch.area { wanted[at] = curve[shade_under(strips, line, column, at)] }
  wanted
}

// Counts a few pixels from all over some strips. They're from the top tiles, which every strip has.
pub fn sample(strips: [Strip]) -> Tally {
  var counts = [0; 256]
  for number, strip in strips {
    blocks = strip.blocks
    for at in number % min(blocks.size, 8)..blocks.size by 8 {
      for k in 0..tiles.side { counts[blocks[at][k * (tiles.side + 1)]] += 1 }
    }
  }

  counts
}

// Counts the shades in the first `rows` rows of a strip, with the middle ones lumped together.
pub simd fn add_shades(edit counts: Tally, strip: [Block], rows: Size, middle: Middle) {
  require 0 < rows <= strip_height

  (dark, light) = (middle.dark, middle.light)
  on_page = ~u64(0) >> u64((strip_height - rows) * scaling.block_width)
  var at_dark = 0, at_light = 0, lumped = strip.size * rows * scaling.block_width
  for block in strip {
    darker = masks.bitmask_x64(k => block[k] <= dark) & on_page
    lighter = masks.bitmask_x64(k => block[k] >= light) & on_page
    if darker | lighter == 0 { continue }

    // A plain background has a great many pixels of just one of these two shades.
    is_dark = masks.bitmask_x64(k => block[k] == dark) & on_page
    is_light = masks.bitmask_x64(k => block[k] == light) & on_page & ~is_dark
    at_dark += is_dark.count_ones()
    at_light += is_light.count_ones()
    lumped -= (darker | lighter).count_ones()

    var others = (darker | lighter) & ~(is_dark | is_light)
    while others != 0 {
      counts[block[masks.first_set_bit(others)]] += 1
      others = masks.clear_first_set_bit(others)
    }
  }

  counts[dark] += at_dark
  counts[light] += at_light
  if lumped > 0 { counts[dark + 1] += lumped }
}

// Counts the shades in some runs of one of a strip's rows.
pub fn add_runs(edit counts: Tally, strip: [Block], row: Size, runs: [Run]) {
  start = row * scaling.block_width
  for run in runs {
    for x in run.from..run.to {
      counts[strip[x / scaling.block_width][start + x % scaling.block_width]] += 1
    }
  }
}

spec fn is_cut_up_to(tiled: Tiled, strips: [Strip], line: Int, column: Int, size: Int) -> Bool {
  every at in 0..min(size, patch.area) {
    tiled[at] == shade_under(strips, line, column, tiles.source(at))
  }
}

// The shades of each patch in a line. A strip's blocks are stacks of four tiles.
simd fn cut_line(strips: [Strip], line: Size, edit patches: [Tiled]) {
  claim every column, tiled in patches { is_cut_up_to(tiled, strips, line, column, patch.area) }

  for y in 0..tiles.down {
    top = line * patch.height + y * tiles.side
    blocks = strips[top / strip_height].blocks[..patches.size * tiles.across]
    from = top / tiles.side % 4 * tiles.area
    for column in 0..patches.size {
      for x in 0..tiles.across {
        invariant every c, tiled in patches {
          is_cut_up_to(tiled, strips, line, c, if c < column { 48 * y + 48 } else { 48 * y })
        }

        invariant is_cut_up_to(patches[column], strips, line, column, 48 * y + 16 * x)

        to = (y * tiles.across + x) * tiles.area
        tile = blocks[column * tiles.across + x][from..from + tiles.area]
        patches[column][to..to + tiles.area].copy_from(tile)
      }
    }
  }
}

spec fn ink_for(shades: Tiled, curve: Curve, at: Int) -> u8 {
  if 0 <= at < patch.area { curve[shades[at]] } else { 0 }
}

// Turns each shade into the ink that it should get. A vector can look up only 64 values at once.
simd fn apply(curve: Curve, edit patches: [Tiled]) {
  claim every column, tiled in patches {
    every at in 0..tiled.size { tiled[at] == ink_for((old patches)[column], curve, at) }
  }

  var quarters = [[u8(0); 64]; 4]
  for part in 0..4 {
    for k in 0..64 { quarters[part][k] = curve[64 * part + k] }
  }

  (a, b, c, d) = (quarters[0], quarters[1], quarters[2], quarters[3])
  prove every k in 0..64 {
    a[k] == curve[k] and b[k] == curve[64 + k] and c[k] == curve[128 + k] and d[k] == curve[192 + k]
  }

  for column, edit tiled in patches {
    spec shades = tiled
    for part in 0..4 {
      invariant every at in 0..64 * part { tiled[at] == ink_for(shades, curve, at) }
      invariant every at in 64 * part..256 { tiled[at] == shades[at] }

      var row = [u8(0); 64]
      for k in 0..64 { row[k] = tiled[64 * part + k] }
      for k in 0..64 {
        invariant every j in 0..k { row[j] == ink_for(shades, curve, 64 * part + j) }
        invariant every j in k..64 { row[j] == shades[64 * part + j] }

        (shade, at) = (row[k], Int(row[k] & 63))
        dark = if shade < 64 { a[at] } else { b[at] }
        light = if shade < 192 { c[at] } else { d[at] }
        row[k] = if 64 * part + k >= patch.area { 0 } else if shade < 128 { dark } else { light }
      }

      for k in 0..64 { tiled[64 * part + k] = row[k] }
    }
  }
}

// The ink that each character's part of a line should get.
pub fn cut_patches(strips: [Strip], line: Size, curve: Curve, edit patches: [Tiled]) {
  claim every column, tiled in patches {
    tiles.is_tiling(tiled, patch_at(strips, curve, line, column))
  }

  cut_line(strips, line, edit patches)
  apply(curve, edit patches)
}
