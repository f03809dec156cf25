test "Biscuit has a black nose and a white blaze, on white paper" {
  biscuit = pet()
  expect biscuit.row(0).all(value => value == picture.white)
  expect biscuit.row(228)[184] < 20
  expect biscuit.row(110)[198] > 235
}
