part of tiles

// What one row of a tile adds to the measure.
spec fn row_difference(a: Patch, b: Patch, from: Int) -> Int {
  patch.difference_up_to(a, b, from + side) - patch.difference_up_to(a, b, from)
}

proof fn row_agrees(a: Tiled, b: Tiled, a_pixels: Patch, b_pixels: Patch, tile: Int, row: Int) {
  require is_tiling(a, a_pixels), is_tiling(b, b_pixels), 0 <= tile < count, 0 <= row < side

  spec at = tile * area + row * side
  spec from = tile / 3 * 48 + row * 12 + tile % 3 * 4
  claim difference_up_to(a, b, at + side) - difference_up_to(a, b, at)
    == row_difference(a_pixels, b_pixels, from)
}

proof fn tile_agrees(a: Tiled, b: Tiled, a_pixels: Patch, b_pixels: Patch, y: Int, x: Int) {
  require is_tiling(a, a_pixels), is_tiling(b, b_pixels), 0 <= y < down, 0 <= x < across

  spec at = y * 48 + x * area
  spec from = y * 48 + x * side
  claim difference_up_to(a, b, at + area) - difference_up_to(a, b, at)
    == row_difference(a_pixels, b_pixels, from)
      + row_difference(a_pixels, b_pixels, from + 12)
      + row_difference(a_pixels, b_pixels, from + 24)
      + row_difference(a_pixels, b_pixels, from + 36)

  row_agrees(a, b, a_pixels, b_pixels, 3 * y + x, 0)
  row_agrees(a, b, a_pixels, b_pixels, 3 * y + x, 1)
  row_agrees(a, b, a_pixels, b_pixels, 3 * y + x, 2)
  row_agrees(a, b, a_pixels, b_pixels, 3 * y + x, 3)
}

// A row of tiles has the same 48 pixels as four rows of the patch.
proof fn rows_of_tiles_agree(a: Tiled, b: Tiled, a_pixels: Patch, b_pixels: Patch, rows: Int) {
  require is_tiling(a, a_pixels), is_tiling(b, b_pixels), 0 <= rows <= down
  claim difference_up_to(a, b, rows * 48) == patch.difference_up_to(a_pixels, b_pixels, rows * 48)

  if rows > 0 {
    rows_of_tiles_agree(a, b, a_pixels, b_pixels, rows - 1)
    tile_agrees(a, b, a_pixels, b_pixels, rows - 1, 0)
    tile_agrees(a, b, a_pixels, b_pixels, rows - 1, 1)
    tile_agrees(a, b, a_pixels, b_pixels, rows - 1, 2)
  }
}

proof fn spare_tile_adds_nothing(a: Tiled, b: Tiled, size: Int) {
  require patch.area <= size <= a.size, every at in patch.area..a.size { a[at] == b[at] }
  claim difference_up_to(a, b, size) == difference_up_to(a, b, patch.area)
}

proof fn tile_total_is_no_farther(a: Tiled, b: Tiled, tile: Int) {
  require 0 <= tile <= count
  claim (ink_in(a, tile) - ink_in(b, tile)).abs()
    <= difference_up_to(a, b, area * tile + area) - difference_up_to(a, b, area * tile)

  // It's so of each of the tile's four rows.
  prove every row in 4 * tile..4 * tile + 4 {
    (row_ink(a, row) - row_ink(b, row)).abs()
      <= difference_up_to(a, b, 4 * row + 4) - difference_up_to(a, b, 4 * row)
  }
}

proof fn first_totals_are_no_farther(a: Tiled, b: Tiled, size: Int) {
  require 0 <= size <= count
  claim ink_gap(a, b, size) <= difference_up_to(a, b, area * size)

  if size > 0 {
    first_totals_are_no_farther(a, b, size - 1)
    tile_total_is_no_farther(a, b, size - 1)
  }
}
