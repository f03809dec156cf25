const black: Patch = [255; area]

expect distance(blank, black) == 61_200
expect distance([10; area], [7; area]) == 720
expect total_ink(black) == 61_200

test "every pixel counts toward the distance, in either direction" {
  var dot = blank
  dot[each(0..area)] = 200
  expect distance(blank, dot) == 200
  expect distance(dot, blank) == 200
}

expect overstrike([128; area], [128; area]) == [192; area]

test "a second strike never takes ink away, and the order makes no difference" (
  a: Patch,
  b: Patch,
) {
  both = overstrike(a, b)
  expect both == overstrike(b, a)
  for at in 0..area { expect both[at] >= max(a[at], b[at]) }
}

test "a space leaves the paper as it was" (a: Patch) { expect overstrike(a, blank) == a }
