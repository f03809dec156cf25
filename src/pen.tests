fn ink_at(shape: Patch, x: Int, y: Int) -> u8 { shape[y * patch.width + x] }

expect draw("") == patch.blank

test "a line is solid in the middle and soft at its edges" {
  shape = draw("2,10.5 10,10.5")
  expect [8, 9, 10, 11, 12].map(y => ink_at(shape, 6, y)) == [0, 75, 215, 75, 0]
  expect ink_at(shape, 0, 10) == 0
}

test "a dot is heavier than the tip of a line" {
  expect patch.total_ink(draw("6,10")) > 2 * patch.total_ink(draw("6,10 6,10"))
}

test "a bend cuts its corner" {
  expect ink_at(draw("2,2 10,2 10,10"), 10, 1) > 0
  expect ink_at(draw("2,2 ~10,2 10,10"), 10, 1) == 0
  expect ink_at(draw("2,2 ~10,2 10,10"), 7, 3) > 150
}

test "strokes of one letter don't darken where they cross" {
  expect draw("2,10.5 10,10.5 | 6.5,4 6.5,16").max() == 215
}
