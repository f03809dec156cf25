test "every shade gets its own ink, and the spare tile stays blank" (curve: Curve, first: u8) {
  var shades = patch.blank, inks = patch.blank
  for at in 0..patch.area {
    shades[at] = first +% u8(at)
    inks[at] = curve[shades[at]]
  }

  var patches = [tiles.of(shades)]
  apply(curve, edit patches)
  expect patches[0] == tiles.of(inks)
}

test "rows below the picture's last aren't counted" (strip: [Block; 2]) {
  rows = each(4, 16)
  shades = concat([strip[0][..4 * rows], strip[1][..4 * rows]])
  counts = tally(strip, rows)
  for shade in 0..256 {
    expect counts[shade] == shades.count(other => other == shade)
  }
}
