// A typist for the tests, who has only the printed instructions and the letter shapes.
import ./font
import ./picture { Picture }
import ./portrait { Portrait }

pub data Typed { paper: Picture, pressed: Set<u8> }

fn number(word: Str) -> Int {
  word.replace(",", "").to_int() else panic("expected a number")
}

// Lets through the share of the paper's light that the ink doesn't cover.
fn Typed.strike(edit self, key: u8, column: Int, line: Int) {
  expect 1 <= column <= @paper.width / 12
  @pressed.add(key)
  for at, ink in font.shape(key) {
    (x, y) = ((column - 1) * 12 + at % 12, (line - 1) * 20 + at / 12)
    pixel = y * @paper.width + x
    @paper.pixels[pixel] = u8(Int(@paper.pixels[pixel]) * (255 - ink) / 255)
  }
}

fn read_step(step: Str) -> (Int, u8) {
  (count, key) = if step.cut_text("×") is (digits, some(key)) {
    (number(digits), key)
  } else {
    (1, step)
  }

  if key == "␣" { return (count, ' ') }
  expect key.size == 1
  (count, key[0])
}

pub fn follow(instructions: Str) -> Typed {
  title = instructions.lines()[0].words().list()
  (width, height) = (number(title[3]) * 12, number(title[7]) * 20)
  paper = Picture { width, height, pixels: List.filled(width * height, u8(255)) }

  var typed = Typed { paper, pressed: Set() }, line = 0, column = 1
  for row in instructions.lines() {
    if row.starts_with("Line ") {
      line += 1
      expect row == "Line {line}" or row == "Line {line}: leave blank"
    }

    if row.starts_with("  pass ") { column = 1 }
    if not row.starts_with("  ") { continue }
    (label, some(steps)) = row.cut(':') else continue
    expect label.ends_with(" {column}")

    for step in steps.words() {
      (count, key) = read_step(step)
      for k in 0..count { typed.strike(key, column + k, line) }
      column += count
    }
  }

  expect line * 20 == height
  typed
}

// The preview, without the byte that a PNG has before each row.
pub fn preview_of(portrait: Portrait) -> Picture {
  (width, height) = (portrait.grid.columns * 12, portrait.grid.lines * 20)
  var pixels = List<u8>()
  for row in portrait.draw().bytes.chunks(width + 1) {
    expect row[0] == 0
    pixels.extend(row[1..])
  }

  Picture { width, height, pixels }
}
