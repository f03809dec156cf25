type Side = Int where 1 <= it <= 9

fn strip(pixels: [u8]) -> Picture { Picture { width: pixels.size, height: 1, pixels } }

test "a picture that keeps its size is unchanged" (width: Side, height: Side, values: [u8; 81]) {
  source = Picture { width, height, pixels: values[..width * height] }
  expect resize(source, width, height) == source
}

test "an even gray stays that gray at any size" (gray: u8, from: (Side, Side), to: (Side, Side)) {
  source = Picture { width: from.0, height: from.1, pixels: List.filled(from.0 * from.1, gray) }
  expect resize(source, to.0, to.1).pixels == List.filled(to.0 * to.1, gray)
}

test "enlarging blends neighbors, across and down" {
  expect resize(strip([0, 200]), 4, 1).pixels == [0, 50, 150, 200]
  expect resize(Picture { width: 1, height: 2, pixels: [0, 200] }, 1, 4).pixels == [0, 50, 150, 200]
}

test "shrinking skips no whisker" {
  var pixels = List.filled(20, picture.white)
  pixels[each(0..20)] = 0
  expect resize(strip(pixels), 3, 1).pixels.any(value => value < 250)
}
