import ./font { Key }
import ./palette { Pair }
import ./typist

fn write_all(typed: Portrait) -> Text { heading(typed.grid) + write(typed, 0) }

fn portrait_of(columns: Int, firsts: Str, seconds: Str) -> Portrait {
  pairs = List.filled_by(firsts.size, at => Pair { first: firsts[at], second: seconds[at] })
  Portrait { grid: Grid { columns, lines: firsts.size / columns }, pairs }
}

test "a small portrait, word for word" {
  firsts = "              " + "  333abcdefghi" + "1             "
  seconds = "              " + "   ::         " + "              "
  expect write_all(portrait_of(14, firsts, seconds)) == """
    A typewriter portrait, 14 columns wide and 3 lines tall

    {how_to_type}

    Line 1: leave blank

    Line 2
      pass 1  col   1:  2×␣  3×3  a  b  c  d  e  f  g  h
              col  14:  i
      pass 2  col   1:  3×␣  2×:

    Line 3
      pass 1  col   1:  1
      pass 2  nothing

    """
}

type Side = Int where 1 <= it <= 14
type Repeats = Int where 1 <= it <= 12

test "following the instructions reproduces the preview" (
  columns: Side,
  runs: List<(Key, Key, Repeats)>,
) {
  var pairs = runs.flat_map(((first, second, count)) => List.filled(count, Pair { first, second }))
  lines = min(pairs.size / columns + 1, 4)
  pairs.grow_to(columns * lines, Pair { first: space, second: space })
  typed = Portrait { grid: Grid { columns, lines }, pairs: pairs[..columns * lines] }
  expect typist.follow(write_all(typed)).paper == typist.preview_of(typed)
}

test "every key can be told from the notation, alone or repeated" {
  var keys = ""
  for key in space..='~' { keys.add("{Char(key)}{Char(key)} {Char(key)} ") }
  typed = portrait_of(keys.size, keys, " ".repeat(keys.size))
  expect typist.follow(write_all(typed)).paper == typist.preview_of(typed)
}
