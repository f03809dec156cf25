part of portrait

// Whether a byte is in one of the columns before this one, or in this one above row `y`.
spec fn comes_before(at: Int, stride: Int, column: Int, y: Int) -> Bool {
  opaque

  stride > 0
    and at % stride > 0
    and (at % stride <= column * 12 or (at % stride <= column * 12 + 12 and at / stride < y))
}

spec fn is_drawn_up_to(rows: [u8], pairs: [Pair], column: Int, y: Int) -> Bool {
  every at, byte in rows {
    byte
      == if comes_before(at, pairs.size * 12 + 1, column, y) { preview_byte(pairs, at) } else { 0 }
  }
}
