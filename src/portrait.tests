import ./keyboard

const page = Grid { columns: 80, lines: 62 }

expect fit(960, 1240, page) == page
expect fit(500, 500, page) == Grid { columns: 80, lines: 48 }
expect fit(100, 400, page) == Grid { columns: 26, lines: 62 }
expect fit(1_000_000, 1, page) == Grid { columns: 80, lines: 1 }
expect fit(1, 1_000_000, page) == Grid { columns: 1, lines: 62 }

test "the portrait reaches the paper's edge one way, and never passes it" (
  width: u32,
  height: u32,
  paper: Grid,
) {
  grid = fit(Int(width) + 1, Int(height) + 1, paper)
  expect grid.columns <= paper.columns and grid.lines <= paper.lines
  expect grid.columns == paper.columns or grid.lines == paper.lines
}

test "each patch comes from its own part of the picture" {
  // Three columns and two lines, with black at the top right and the bottom left.
  pixels = List.filled_by(36 * 40, at => {
    if (at % 36 / 12, at / 36 / 20) is (2, 0) | (0, 1) { 0 } else { white }
  })

  palette = Palette(keyboard.usable_keys("M", ""))
  source = Picture { width: 36, height: 40, pixels }
  portrait = compose(source, Grid { columns: 3, lines: 2 }, 1.0, palette)
  expect portrait.pairs.map(pair => pair.first) == "  MM  ".bytes
}

test "the preview has each pair's ink in its place" {
  pairs = "aF/ 7_".bytes.map(key => Pair { first: key, second: '-' })
  preview = Portrait { grid: Grid { columns: 3, lines: 2 }, pairs }.preview()
  expect (preview.width, preview.height) == (36, 40)
  for at, shade in preview.pixels {
    (x, y) = (at % 36, at / 36)
    expect shade == 255 - pairs[y / 20 * 3 + x / 12].ink()[y % 20 * 12 + x % 12]
  }
}
