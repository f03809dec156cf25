import ./drawn { Scene }
import ./font { Key }
import ./keyboard
import ./patch { Patch }
import ./picture { Picture }
import ./plain
import ./sample
import ./shapes { Rectangle, Shape }
import ./typist

fn compose(source: Picture, paper: Grid, gamma: Gamma, palette: Palette) -> Portrait {
  scaled = Page(
    source.width,
    source.height,
    none,
    paper,
    gamma,
    palette.black(),
    (from, to) => source.part(from, to),
  )
  pairs = scaled.bands().flat_map(
    first_line => scaled.band(first_line, palette, (from, to) => source.part(from, to)).pairs
  )
  Portrait { grid: scaled.grid, pairs }
}

const page = Grid { columns: 80, lines: 62 }

expect fit(960, 1240, page) == page
expect fit(500, 500, page) == Grid { columns: 80, lines: 48 }
expect fit(100, 400, page) == Grid { columns: 26, lines: 62 }
expect fit(1_000_000, 1, page) == Grid { columns: 80, lines: 1 }
expect fit(1, 1_000_000, page) == Grid { columns: 1, lines: 62 }

test "the portrait reaches the paper's edge one way, and never passes it" (
  width: u32,
  height: u32,
  paper: Grid,
) {
  grid = fit(Int(width) + 1, Int(height) + 1, paper)
  expect grid.columns <= paper.columns and grid.lines <= paper.lines
  expect grid.columns == paper.columns or grid.lines == paper.lines
}

test "each patch comes from its own part of the picture" {
  // Three columns and two lines, with black at the top right and the bottom left.
  pixels = List.filled_by(36 * 40, at => {
    if (at % 36 / 12, at / 36 / 20) is (2, 0) | (0, 1) { 0 } else { white }
  })

  palette = Palette(keyboard.machine_with("M"))
  source = Picture { width: 36, height: 40, pixels }
  portrait = compose(source, Grid { columns: 3, lines: 2 }, 1.0, palette)
  expect portrait.pairs.map(pair => pair.first) == "  MM  ".bytes
}

test "the preview has each pair's ink in its place" {
  pairs = "aF/ 7_".bytes.map(key => Pair { first: key, second: '-' })
  preview = typist.preview_of(Portrait { grid: Grid { columns: 3, lines: 2 }, pairs })
  expect (preview.width, preview.height) == (36, 40)
  for at, shade in preview.pixels {
    (x, y) = (at % 36, at / 36)
    expect shade == 255 - pairs[y / 20 * 3 + x / 12].ink()[y % 20 * 12 + x % 12]
  }
}

// The spec's plain search. It tries every two keys in both orders, one pixel at a time, and breaks
// ties as NOTES.md says: by less ink, and then by the keys.
fn exhaustive_choices(keys: [u8], targets: [Patch]) -> List<Pair> {
  var marks = List<(u8, u8, Patch)>()
  for a in keys {
    for b in keys {
      marks.push((a, b, patch.soften(Pair { first: a, second: b }.ink())))
    }
  }

  targets.map(target => {
    scores = marks.map(((a, b, look)) => {
      var difference = 0, ink = 0
      for at in 0..patch.area {
        difference += max(look[at], target[at]) - min(look[at], target[at])
        ink += look[at]
      }

      (difference, ink, max(a, b), min(a, b))
    })

    (_, _, first, second) = scores.min() else panic("there's always the space bar")
    Pair { first, second }
  })
}

// Here and below, the picture has to be just the grid's size, so that it isn't scaled.
fn patches_of(source: Picture, grid: Grid, curve: Curve) -> List<Patch> {
  var targets = List.filled(grid.columns * grid.lines, patch.blank)
  for at, shade in source.pixels {
    (x, y) = (at % source.width, at / source.width)
    targets[y / 20 * grid.columns + x / 12][y % 20 * 12 + x % 12] = curve[shade]
  }

  targets
}

fn expect_exhaustive_choices(source: Picture, grid: Grid, keys: [Key]) {
  palette = Palette(keys)
  targets = patches_of(source, grid, plain.curve_for(source, 1.8, palette.black()))
  expect compose(source, grid, 1.8, palette).pairs == exhaustive_choices(keys, targets)
}

test "each patch gets an exhaustive search's pair" (keys: [Key; 7], shades: [u8; 24]) {
  source = plain.resize(Picture { width: 6, height: 4, pixels: shades }, 36, 40)
  usable = keyboard.usable_keys(keys, [])
  expect_exhaustive_choices(source, Grid { columns: 3, lines: 2 }, usable)
}

test "so it does when the picture is scaled, on lines that start anywhere in a strip" (
  shades: [u8; 70],
) {
  (source, grid) = (Picture { width: 5, height: 14, pixels: shades }, Grid { columns: 3, lines: 5 })
  keys = keyboard.machine_with("M/._")
  scaled = plain.resize(source, 36, 100)
  expect_exhaustive_choices(scaled, grid, keys)
  expect compose(source, grid, 1.8, Palette(keys)) == compose(scaled, grid, 1.8, Palette(keys))
}

test "a sample that misleads doesn't change the portrait" {
  // The black pixel is a sixteenth of the sample, but isn't a hundredth of the picture.
  pixels = List.filled_by(24 * 60, at => if at == 0 { 0 } else { u8(100 + at % 97) })
  source = Picture { width: 24, height: 60, pixels }
  expect_exhaustive_choices(source, Grid { columns: 2, lines: 3 }, keyboard.machine_with("M/._"))
}

test "the sample pet gets an exhaustive search's pairs, from all the usual keys" {
  set_time_limit(120s)
  source = plain.resize(sample.pet(), 120, 160)
  keys = keyboard.usable_keys(keyboard.usual_keys, [])
  expect_exhaustive_choices(source, Grid { columns: 10, lines: 8 }, keys)
}

// Returns how many of the scaled pixels count.
fn expect_plain_portrait(source: Picture, marked: [Shape], paper: Grid) -> Int? {
  expected = try plain.cut_out(source, marked)
  pet = Cutout.of(marked, source.width, source.height) else panic("some pixels are kept")
  palette = Palette(keyboard.machine_with("M/."))
  found = Page(pet.width, pet.height, pet, paper, 1.8, 200, (from, to) => {
    pet.part(from, to, (i, j) => source.part(i, j))
  })

  (width, height) = (found.grid.columns * 12, found.grid.lines * 20)
  scaled = plain.resize(expected.picture, width, height)
  var pixels = List<u8>()
  for at, shade in scaled.pixels {
    if expected.counts(at % width, at / width, width, height) { pixels.push(shade) }
  }

  // A picture of black and white isn't stretched.
  counted: List<u8> = if pixels.is_empty() { [0, white] } else { pixels }
  curve = plain.curve_for(Picture { width: counted.size, height: 1, pixels: counted }, 1.8, 200)
  expect found.curve == curve

  pairs = found.bands().flat_map(line => {
    found.band(line, palette, (from, to) => pet.part(from, to, (i, j) => source.part(i, j))).pairs
  })

  expect pairs == exhaustive_choices(palette.keys, patches_of(scaled, found.grid, curve))
  pixels.size
}

test "only the pet's shades are stretched, and each patch gets its closest pair" (scene: Scene) {
  _ = expect_plain_portrait(scene.picture(), scene.shapes(), Grid { columns: 4, lines: 6 })
}

test "so it is when the pet is shrunk, even if no scaled pixel falls on it" {
  pixels = List.filled_by(120 * 200, at => u8(40 + at % 120 / 2 + at / 120 / 4))
  (source, paper) = (Picture { width: 120, height: 200, pixels }, Grid { columns: 2, lines: 2 })
  oval = Shape.oval(Rectangle { left: 3, top: 5, width: 110, height: 190 })
  expect expect_plain_portrait(source, [oval], paper) is some(1..=959)

  sides = [0, 119].map(left => Shape.box(Rectangle { left, top: 0, width: 1, height: 200 }))
  expect expect_plain_portrait(source, sides, paper) == 0
}
