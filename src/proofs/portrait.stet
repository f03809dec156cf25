part of portrait

// Whether a byte is in one of the columns before this one, or in this one above row `y`.
spec fn comes_before(at: Int, stride: Int, column: Int, y: Int) -> Bool {
  opaque

  stride > 0
    and at % stride > 0
    and (at % stride <= column * 12 or (at % stride <= column * 12 + 12 and at / stride < y))
}

spec fn is_drawn_up_to(rows: [u8], pairs: [Pair], column: Int, y: Int) -> Bool {
  every at, byte in rows {
    byte
      == if comes_before(at, pairs.size * 12 + 1, column, y) { preview_byte(pairs, at) } else { 0 }
  }
}

proof fn row_of_pair_is_next(pairs: [Pair], column: Int, y: Int, at: Int) {
  require 0 <= column < pairs.size, 0 <= y < patch.height, at >= 0

  spec stride = pairs.size * 12 + 1
  spec start = 1 + column * 12 + y * stride
  claim comes_before(at, stride, column, y + 1)
    == (comes_before(at, stride, column, y) or start <= at < start + 12)
  claim if start <= at < start + 12 {
    preview_byte(pairs, at) == white - pairs[column].ink()[y * 12 + at - start]
  }

  prove at == at / stride * stride + at % stride
  prove if start <= at < start + 12 { at / stride == y and at % stride == at - y * stride }
}

proof fn column_is_finished(stride: Int, column: Int, at: Int) {
  require stride > 0, column >= 0, 0 <= at < stride * patch.height
  claim comes_before(at, stride, column, patch.height) == comes_before(at, stride, column + 1, 0)
  claim not comes_before(at, stride, 0, 0)
  claim if stride == column * 12 + 1 { comes_before(at, stride, column, 0) == (at % stride > 0) }

  prove 0 <= at / stride < patch.height
}
