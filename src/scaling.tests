import random
import ./picture { Picture }
import ./plain

// Puts a whole picture together from its strips.
fn resize(source: Picture, width: Size, height: Size) -> Picture {
  scaler = Scaler(source.width, source.height, width, height)
  strips = List.filled_by(scaler.strip_count(), number => {
    (from, to) = scaler.old_pixels(number)
    scaler.strip(number, source.part(from, to))
  })

  pixels = List.filled_by(width * height, at => {
    (x, y) = (at % width, at / width)
    strips[y / 16].blocks[x / 4][y % 16 * 4 + x % 4]
  })

  Picture { width, height, pixels }
}

type Side = Int where 1 <= it <= 9

fn strip(pixels: [u8]) -> Picture { Picture { width: pixels.size, height: 1, pixels } }

test "a picture that keeps its size is unchanged" (width: Side, height: Side, values: [u8; 81]) {
  source = Picture { width, height, pixels: values[..width * height] }
  expect resize(source, width, height) == source
}

test "an even gray stays that gray at any size" (gray: u8, from: (Side, Side), to: (Side, Side)) {
  source = Picture { width: from.0, height: from.1, pixels: List.filled(from.0 * from.1, gray) }
  expect resize(source, to.0, to.1).pixels == List.filled(to.0 * to.1, gray)
}

test "enlarging blends neighbors, across and down" {
  expect resize(strip([0, 200]), 4, 1).pixels == [0, 50, 150, 200]
  expect resize(Picture { width: 1, height: 2, pixels: [0, 200] }, 1, 4).pixels == [0, 50, 150, 200]
}

test "shrinking skips no whisker" {
  var pixels = List.filled(20, picture.white)
  pixels[each(0..20)] = 0
  expect resize(strip(pixels), 3, 1).pixels.any(value => value < 250)
}

fn expect_plain_scaling(from: (Int, Int), to: (Int, Int), seed: u64) {
  var rng = random.new(seed)
  pixels = List.filled_by(from.0 * from.1, _ => u8(rng.below(256)))
  source = Picture { width: from.0, height: from.1, pixels }
  expect resize(source, to.0, to.1) == plain.resize(source, to.0, to.1)
}

// These take several spans and several strips.
type Width = Int where 1 <= it <= 300
type Height = Int where 1 <= it <= 40

test "scaling gives the plain version's pixels" (
  from: (Width, Height),
  to: (Width, Height),
  seed: u64,
) {
  expect_plain_scaling(from, to, seed)
}

test "it does so where one pixel takes many spans, or many strips take one pixel" {
  expect_plain_scaling((2000, 3), (each(1, 2, 5, 12), 20), 1)
  expect_plain_scaling((3, 2000), (12, each(1, 20)), 2)
  expect_plain_scaling((1, 1), (300, 50), 3)
}
