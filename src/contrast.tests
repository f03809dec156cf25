import ./picture { Picture }
import ./plain

fn tally_of(pixels: [u8]) -> Tally {
  var counts = [0; 256]
  for shade in pixels { counts[shade] += 1 }
  counts
}

fn inks(pixels: [u8], gamma: Gamma = 1.0) -> List<u8> {
  curve = curve_for(tally_of(pixels), gamma, 100)
  pixels.map(shade => curve[shade])
}

test "a faded picture is stretched over all that can be typed" {
  expect inks([80, 120, 160]) == [100, 50, 0]
}

test "gamma moves only the middle tones" {
  expect inks([0, 50, 200], gamma: 2.0) == [100, 50, 0]
  expect inks([0, 100, 200], gamma: 0.5) == [100, 75, 0]
}

test "a speck and a glint don't stop the stretching" {
  pixels = concat([[0, 255], List.filled(99, u8(80)), List.filled(99, u8(160))])
  expect inks(pixels) == concat([[100, 0], List.filled(99, u8(100)), List.filled(99, u8(0))])
}

test "a picture that's nearly one shade is left as it is" {
  expect inks([255]) == [0]
  expect inks([0]) == [100]
  expect inks([250, 255]) == [2, 0]
}

test "nothing is stretched if no pixel counts" {
  expect curve_for(tally_of([]), 1.8, 100) == curve_for(tally_of([0, 255]), 1.8, 100)
}

test "a lighter shade never gets more ink, and white gets none" (
  first: u8,
  rest: List<u8>,
  gamma: Gamma,
  darkest: u8,
) {
  curve = curve_for(tally_of([first] + rest), gamma, darkest)
  expect curve.reversed().is_sorted()
  expect curve[0] == darkest and curve[255] == 0
}

test "lumping the middle shades together is only allowed where it leaves the curve as it is" (
  runs: [(u8, u8); 6],
  middle: Middle,
) {
  pixels = runs.flat_map(((shade, count)) => List.filled(Int(count) + 1, shade))
  lumped =
    pixels.map(shade => if middle.dark < shade < middle.light { middle.dark + 1 } else { shade })
  counts = tally_of(if middle.can_be_lumped(tally_of(lumped)) { lumped } else { pixels })
  picture = Picture { width: pixels.size, height: 1, pixels }
  expect curve_for(counts, 1.8, 100) == plain.curve_for(picture, 1.8, 100)
}

test "a guess from a fair sample is good enough" {
  counts = [7; 256]
  expect Middle.guess(counts) == Middle { dark: 6, light: 249 }
  expect Middle.guess(counts).can_be_lumped(counts)
}
