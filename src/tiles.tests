expect distance(blank, of([255; patch.area])) == 61_200
expect distance(of([10; patch.area]), of([7; patch.area])) == 720

test "every pixel counts toward the distance, in either direction" {
  var dot = patch.blank
  dot[each(0..patch.area)] = 200
  expect distance(blank, of(dot)) == 200
  expect distance(of(dot), blank) == 200
}

test "a pixel's ink is counted in its own tile, and in no other" {
  var dot = patch.blank, expected: Inks = [0; 16]
  (x, y) = (each(0..patch.width), each(0..patch.height))
  dot[y * patch.width + x] = 255
  expected[y / 4 * 3 + x / 4] = 255
  expect inks(of(dot)) == expected
}

expect inks(of([255; patch.area]))[..count] == [4080; count]
