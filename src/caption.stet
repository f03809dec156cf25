// The pet's name, which is typed under the portrait.
import ./font { Key, space }
import ./palette { Pair }
import ./portrait { Columns, Grid, Portrait }

// A blank line, and then the text.
pub const added_lines = 2

pub type Caption { pub readonly keys: List<Key> }

pub type Problem = no_shape(Char) | missing_key(Char) | too_few_lines | too_long(Size, Columns)

pub fn Problem.message(self) -> Text {
  match self {
    // It may be invisible, or look just like a key, so it goes by its number.
    :no_shape(character) =>
      "has a character with no letter shape, U+{Int(character).hex(4).upper_ascii()}"
    :missing_key(key) =>
      "needs the {key} key, which is missing or broken (see --keys and --without)"
    :too_few_lines => "needs --lines to be at least {added_lines + 1}"
    :too_long(size, columns) => "needs {size} columns, but the portrait is only {columns} wide"
  }
}

// Returns none if the text is all spaces. It isn't normalized as a list of keys is, since that
// would turn a few characters into others.
pub fn Caption.read(text: Str, usable: [Key]) -> Caption? {
  var keys = List<Key>()
  for character in text.trim_chars(" ").chars {
    key = Key.of(Int(character)) else fail Problem.no_shape(character)
    if not usable.has(key) { fail Problem.missing_key(character) }
    keys.push(key)
  }

  if keys.is_empty() { none } else { Caption { keys } }
}

// The paper that a caption leaves for the portrait.
pub fn room_above(paper: Grid) -> Grid {
  if paper.lines <= added_lines { fail Problem.too_few_lines }
  Grid { ..paper, lines: paper.lines - added_lines }
}

// The lines to add to a portrait that's this wide. Each key is struck twice, to make it bold.
pub fn Caption.centered(self, columns: Columns) -> Portrait {
  if @keys.size > columns { fail Problem.too_long(@keys.size, columns) }

  start = columns + (columns - @keys.size) / 2
  pairs = List.filled_by(added_lines * columns, at => {
    key = @keys.get(at - start) else space
    Pair { first: key, second: key }
  })

  Portrait { grid: Grid { columns, lines: added_lines }, pairs }
}
