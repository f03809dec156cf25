// Works on the scaled picture as it comes, in strips, so that it's never put together in rows.
import ./contrast { Curve, Tally }
import ./patch
import ./scaling { Block, strip_height }
import ./tiles { Tiled }

// Sixteen rows of the scaled picture.
pub type Strip = List<Block>

// Counts the shades in the first `rows` rows of a strip.
pub simd fn tally(strip: [Block], rows: Size) -> Tally {
  require rows <= strip_height

  // Neighbors are often alike, so they're counted apart, and needn't wait for each other.
  var counts = [[0; 256]; 4]
  for block in strip {
    for row in 0..rows {
      for x in 0..4 { counts[x][block[4 * row + x]] += 1 }
    }
  }

  var sums = [0; 256]
  for shade in 0..256 {
    sums[shade] = counts[0][shade] + counts[1][shade] + counts[2][shade] + counts[3][shade]
  }

  sums
}

// The shades of each patch in a line. A strip's blocks are stacks of four tiles.
simd fn cut_line(strips: [Strip], line: Size, edit patches: [Tiled]) {
  for y in 0..tiles.down {
    top = line * patch.height + y * tiles.side
    blocks = strips[top / strip_height][..patches.size * tiles.across]
    from = top / tiles.side % 4 * tiles.area
    for column in 0..patches.size {
      for x in 0..tiles.across {
        to = (y * tiles.across + x) * tiles.area
        tile = blocks[column * tiles.across + x][from..from + tiles.area]
        patches[column][to..to + tiles.area].copy_from(tile)
      }
    }
  }
}

// Turns each shade into the ink that it should get. A vector can look up only 64 values at once.
simd fn apply(curve: Curve, edit patches: [Tiled]) {
  var quarters = [[u8(0); 64]; 4]
  for part in 0..4 {
    for k in 0..64 { quarters[part][k] = curve[64 * part + k] }
  }

  (a, b, c, d) = (quarters[0], quarters[1], quarters[2], quarters[3])
  for edit tiled in patches {
    for part in 0..4 {
      var row = [u8(0); 64]
      for k in 0..64 { row[k] = tiled[64 * part + k] }
      for k in 0..64 {
        (shade, at) = (row[k], Int(row[k] & 63))
        dark = if shade < 64 { a[at] } else { b[at] }
        light = if shade < 192 { c[at] } else { d[at] }
        row[k] = if 64 * part + k >= patch.area { 0 } else if shade < 128 { dark } else { light }
      }

      for k in 0..64 { tiled[64 * part + k] = row[k] }
    }
  }
}

// The ink that each character's part of a line should get.
pub fn cut_patches(strips: [Strip], line: Size, curve: Curve, edit patches: [Tiled]) {
  cut_line(strips, line, edit patches)
  apply(curve, edit patches)
}
