const black: Patch = [255; area]

expect total_ink(black) == 61_200

expect overstrike([128; area], [128; area]) == [192; area]

test "a second strike never takes ink away, and the order makes no difference" (
  a: Patch,
  b: Patch,
) {
  both = overstrike(a, b)
  expect both == overstrike(b, a)
  for at in 0..area { expect both[at] >= max(a[at], b[at]) }
}

test "a space leaves the paper as it was" (a: Patch) { expect overstrike(a, blank) == a }

test "softening leaves an even gray as it is" (gray: u8) {
  expect soften([gray; area]) == [gray; area]
}

test "softening moves ink around, and only rounding changes how much there is" (a: Patch) {
  expect (total_ink(soften(a)) - total_ink(a)).abs() <= area
}

test "softened ink is still darkest where it was struck" {
  var corner = blank
  for y in 0..4 { corner[y * width + 8..(y + 1) * width].fill(255) }
  soft = soften(corner)
  expect soft[width - 1] == soft.max()
  expect soft[width - 1] > soft[0] > 0
  expect soft[area - 1] == 0
}
