test "every shade gets its own ink, and the spare tile stays blank" (curve: Curve, first: u8) {
  var shades = patch.blank, inks = patch.blank
  for at in 0..patch.area {
    shades[at] = first +% u8(at)
    inks[at] = curve[shades[at]]
  }

  var patches = [tiles.of(shades)]
  apply(curve, edit patches)
  expect patches[0] == tiles.of(inks)
}

test "each shade is counted as itself or lumped, and rows below the picture's last aren't" (
  strip: [Block; 2],
  drawn: Middle,
) {
  (rows, middle) = (each(4, 16), each(drawn, contrast.no_middle))
  var expected = [0; 256], counts = [0; 256]
  for shade in concat([strip[0][..4 * rows], strip[1][..4 * rows]]) {
    expected[if middle.dark < shade < middle.light { middle.dark + 1 } else { shade }] += 1
  }

  add_shades(edit counts, strip, rows, middle)
  expect counts == expected
}
