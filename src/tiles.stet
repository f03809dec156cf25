// A patch in the order that the search wants: in square tiles, three across and five down.
part proofs/tiles

import ./patch { Patch }

pub const side = 4
pub const area = side * side
pub const across = patch.width / side
pub const down = patch.height / side
pub const count = across * down

// The tiles go row by row, as do the pixels in each. A blank one at the end fills up a vector.
pub type Tiled = [u8; (count + 1) * area]

// The total of each tile's pixels.
pub type Ink = u16 where it <= 255 * area
pub type Inks = [Ink; count + 1]

pub const blank: Tiled = [0; 256]

// Which of a patch's pixels goes at a place in its tiles.
pub spec fn source(at: Int) -> Int {
  (tile, row, column) = (at / area, at % area / side, at % side)
  (tile / across * side + row) * patch.width + tile % across * side + column
}

pub spec fn is_tiling(tiled: Tiled, pixels: Patch) -> Bool {
  (every at in 0..patch.area { tiled[at] == pixels[source(at)] })
    and (every at in patch.area..tiled.size { tiled[at] == 0 })
}

pub fn of(pixels: Patch) -> Tiled {
  claim is_tiling(result, pixels)

  var tiled = blank
  for tile in 0..count {
    for row in 0..side {
      from = (tile / across * side + row) * patch.width + tile % across * side
      tiled.store_le32(tile * area + row * side, pixels.load_le32(from))
    }
  }

  tiled
}

// Adds each two neighbors, in `a` and then in `b`.
inline fn add_neighbors(a: [u32; 16], b: [u32; 16]) -> [u32; 16] {
  claim every k in 0..8 {
    result[k] == a[2 * k] + a[2 * k + 1] and result[k + 8] == b[2 * k] + b[2 * k + 1]
  }

  var evens = [u32(0); 16], odds = [u32(0); 16]
  for k in 0..16 {
    evens[k] = if k < 8 { a[2 * k] } else { b[2 * k - 16] }
  }

  for k in 0..16 {
    odds[k] = if k < 8 { a[2 * k + 1] } else { b[2 * k - 15] }
  }

  for k in 0..16 { evens[k] += odds[k] }
  evens
}

spec fn row_ink(tiled: Tiled, row: Int) -> Int {
  if not (0 <= row < 64) { return 0 }
  Int(tiled[4 * row]) + tiled[4 * row + 1] + tiled[4 * row + 2] + tiled[4 * row + 3]
}

pub spec fn ink_in(tiled: Tiled, tile: Int) -> Int {
  opaque

  row_ink(tiled, 4 * tile)
    + row_ink(tiled, 4 * tile + 1)
    + row_ink(tiled, 4 * tile + 2)
    + row_ink(tiled, 4 * tile + 3)
}

inline fn add_bytes(four: u32) -> u32 {
  claim result == four % 256 + four / 256 % 256 + four / 65_536 % 256 + four / 16_777_216

  two = (four & 0x00ff_00ff) + ((four >> 8) & 0x00ff_00ff)
  (two & 0xffff) + (two >> 16)
}

pub inline fn inks(tiled: Tiled) -> Inks {
  claim every tile in 0..=count { result[tile] == ink_in(tiled, tile) }

  // Each lane adds up one row of a tile.
  var rows = [[u32(0); 16]; 4]
  for part in 0..4 {
    invariant every done in 0..part {
      every k in 0..16 { rows[done][k] == row_ink(tiled, 16 * done + k) }
    }

    for k in 0..16 {
      rows[part][k] = add_bytes(tiled.load_le32(64 * part + 4 * k))
    }
  }

  sums = add_neighbors(add_neighbors(rows[0], rows[1]), add_neighbors(rows[2], rows[3]))
  var totals: Inks = [0; 16]
  for k in 0..16 { totals[k] = u16(sums[k]) }
  totals
}

// The measure of a match, over the first `size` places in the tiles.
pub spec fn difference_up_to(a: Tiled, b: Tiled, size: Int) -> Int {
  if not (0 < size <= a.size) { return 0 }
  difference_up_to(a, b, size - 1) + (Int(a[size - 1]) - Int(b[size - 1])).abs()
}

pub spec fn difference(a: Tiled, b: Tiled) -> Int { difference_up_to(a, b, a.size) }

// Tiling keeps each pixel once, so the measure is the same as on the patches themselves.
pub proof fn tiling_keeps_difference(a: Tiled, b: Tiled, a_pixels: Patch, b_pixels: Patch) {
  require is_tiling(a, a_pixels), is_tiling(b, b_pixels)
  claim difference(a, b) == patch.difference(a_pixels, b_pixels)

  rows_of_tiles_agree(a, b, a_pixels, b_pixels, down)
  spare_tile_adds_nothing(a, b, 256)
}

// How far apart the totals of two patches' first `size` tiles are.
pub spec fn ink_gap(a: Tiled, b: Tiled, size: Int) -> Int {
  if size <= 0 { return 0 }
  ink_gap(a, b, size - 1) + (ink_in(a, size - 1) - ink_in(b, size - 1)).abs()
}

// Two patches differ by at least as much as the totals of their tiles do.
pub proof fn totals_are_no_farther(a: Tiled, b: Tiled) {
  claim ink_gap(a, b, count) <= difference(a, b)

  first_totals_are_no_farther(a, b, count)
  tile_total_is_no_farther(a, b, count)
}

// The sum of the absolute differences between two patches' pixels.
//
// In a `simd fn` this becomes `vpsadbw`, which takes 32 or 64 pixels at once. The sum has to be an
// Int for that: a narrower one takes five instructions in place of one.
pub inline fn distance(a: Tiled, b: Tiled) -> Int {
  claim result == difference(a, b)
  claim 0 <= result <= 255 * a.size

  var sum = 0
  for at in 0..a.size { sum += (Int(a[at]) - Int(b[at])).abs() }

  sum
}
