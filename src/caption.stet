// The pet's name, which is typed under the portrait.
import ./font { Key, space }
import ./palette { Pair }
import ./portrait { Columns, Grid, Portrait }
import ./sheet { Band }
import ./typing { Line }

// A blank line, and then the text.
pub const added_lines = 2

pub type Caption { pub readonly keys: List<Key> }
  claim not @keys.is_empty()

pub type Problem = no_shape(Char) | missing_key(Char) | too_few_lines | too_long(Size, Columns)

pub fn Problem.message(self) -> Text {
  match self {
    // It may be invisible, or look just like a key, so it goes by its number.
    :no_shape(character) =>
      "has a character with no letter shape, U+{Int(character).hex(4).upper_ascii()}"
    :missing_key(key) =>
      "needs the {key} key, which is missing or broken (see --keys and --without)"
    :too_few_lines => "needs --lines to be at least {added_lines + 1}"
    :too_long(size, columns) => "needs {size} columns, but the portrait is only {columns} wide"
  }
}

// Whether the caption is just this name, and has only these keys. An empty name is no caption.
pub spec fn is_read(caption: Caption?, name: [u8], usable: [Key]) -> Bool {
  found = caption else return name.size == 0
  found.keys == name and every key in found.keys { usable.has(key) }
}

// Returns none if the text is all spaces. It isn't normalized as a list of keys is, since that
// would turn a few characters into others.
pub fn Caption.read(text: Str, usable: [Key]) -> Caption? {
  spec name = text.trim_chars(" ").bytes
  claim succeeds == every byte in name { ' ' <= byte <= '~' and usable.has(Key(byte)) }
  claim if succeeds { is_read(result, name, usable) }

  var keys = List<Key>()
  for character in text.trim_chars(" ").chars {
    invariant keys + _rest.bytes == name

    key = Key.of(Int(character)) else fail Problem.no_shape(character)
    if not usable.has(key) { fail Problem.missing_key(character) }
    keys.push(key)
  }

  if keys.is_empty() { none } else { Caption { keys } }
}

// The paper that a caption leaves for the portrait.
pub fn room_above(paper: Grid) -> Grid {
  claim fails == (paper.lines < 3)

  if paper.lines <= added_lines { fail Problem.too_few_lines }
  Grid { ..paper, lines: paper.lines - added_lines }
}

// Whether a pass types just the name, with as many columns on its right as on its left, or one
// more.
spec fn is_centered(pass: [Key], name: [u8], columns: Int) -> Bool {
  left = (columns - name.size) / 2
  name.size <= columns and every column in 0..columns {
    (pass.get(column) else space) == (name.get(column - left) else space)
  }
}

// Rule 9. Whether the last two lines that are typed are a blank one, and the name in both passes.
pub spec fn comes_last(lines: [Line], name: [u8], columns: Int) -> Bool {
  if lines.size < 3 { return false }
  (blank, last) = (lines[lines.size - 2], lines[lines.size - 1])
  (every key in blank.first { key == space })
    and (every key in blank.second { key == space })
    and is_centered(last.first, name, columns)
    and is_centered(last.second, name, columns)
}

// Refuses a caption that's longer than the portrait is wide.
pub fn Caption.check_width(self, columns: Columns) {
  claim fails == (@keys.size > columns)

  if @keys.size > columns { fail Problem.too_long(@keys.size, columns) }
}

// The caption's part of the sheet, under a portrait of this size.
pub fn Caption.band(self, above: Grid) -> Band {
  proved require @keys.size <= above.columns
  claim result.first_line == above.lines and @is_laid_out(result.typed, above.columns)

  Band.of(@centered(above.columns), above.lines)
}

// The pairs of its two lines. Each key is struck twice, to make it bold.
fn Caption.centered(self, columns: Columns) -> Portrait {
  proved require @keys.size <= columns
  claim @is_laid_out(result, columns)

  start = columns + (columns - @keys.size) / 2
  pairs = List.filled_by(added_lines * columns, at => {
    key = @keys.get(at - start) else space
    Pair { first: key, second: key }
  })

  Portrait { grid: Grid { columns, lines: added_lines }, pairs }
}

pub spec fn Caption.is_laid_out(self, typed: Portrait, columns: Int) -> Bool {
  start = columns + (columns - @keys.size) / 2
  @keys.size <= columns
    and typed.grid.columns == columns
    and typed.grid.lines == 2
    and every at, pair in typed.pairs {
      pair.first == pair.second and pair.first == (@keys.get(at - start) else space)
    }
}

pub proof fn reads_back(caption: Caption, typed: Portrait, lines: [Line]) {
  require caption.is_laid_out(typed, typed.grid.columns), sheet.ends_with(lines, typed)
  claim comes_last(lines, caption.keys, typed.grid.columns)
}
