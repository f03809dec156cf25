import ./keyboard

fn palette_of(listed: Str) -> Palette { Palette(keyboard.machine_with(listed)) }
fn usual_palette() -> Palette { Palette(keyboard.usable_keys(keyboard.usual_keys, [])) }

test "each pair is listed once, from the lightest to the darkest" {
  names = palette_of("M.").pairs.map(pair => "{Char(pair.first)}{Char(pair.second)}")
  expect names == ["  ", ". ", "..", "M ", "M.", "MM"]
}

test "the usual keys make a few thousand pairs" { expect usual_palette().pairs.size == 84 * 85 / 2 }

test "a patch that looks just like a pair gets that pair" {
  palette = palette_of(`/\-|oX`)
  for at, pair in palette.pairs { expect palette.closest(palette.looks.patches[at]) == pair }
}

test "heavier keys can type a darker black" {
  expect palette_of("").black() == 0
  expect 0 < palette_of(".").black() < palette_of(".M").black() < palette_of(".MW").black()
}

test "an even gray gets a pair with about as much ink" {
  palette = usual_palette()
  for gray in 30..=100 by 10 {
    typed = patch.total_ink(palette.closest(tiles.of([u8(gray); patch.area])).ink()) / patch.area
    expect (typed - gray).abs() <= 12
  }
}

test "the palette that's built in is the one that a run would work out" {
  expect usual == usual_palette()
}

test "equally dark pairs go in the order of their keys, and the first wins a tie" {
  // These two are each other's mirror image.
  (opening, closing) = (Pair { first: '(', second: ' ' }, Pair { first: ')', second: ' ' })
  palette = palette_of(")(")
  expect patch.total_ink(opening.look()) == patch.total_ink(closing.look())
  expect palette.pairs[1..3] == [opening, closing]

  gray = tiles.of([u8(patch.total_ink(opening.look()) / patch.area); patch.area])
  expect tiles.distance(palette.looks.patches[1], gray)
    == tiles.distance(palette.looks.patches[2], gray)
  expect palette.closest(gray) == opening
}
