import ./keyboard

const all_keys = List.filled_by(95, at => Key(space + at))

// The caption's two lines, with a bar between them.
fn laid_out(text: Str, columns: Columns) -> Text? {
  name = try Caption.read(text, all_keys)
  name.check_width(columns)
  lines = name.centered(columns)
  expect lines.grid == Grid { columns, lines: 2 }
  expect lines.pairs.all(pair => pair.first == pair.second)
  [0, 1].map(at => lines.line(at).map(pair => "{Char(pair.first)}").join("")).join("|")
}

expect laid_out("Rex", 7) == "       |  Rex  "
expect laid_out("Rex", 8) == "        |  Rex   "
expect laid_out("Rex", 4) == "    |Rex "
expect laid_out("  Rex ", 3) == "   |Rex"
expect laid_out(" Otto  2 ", 9) == "         | Otto  2 "
expect laid_out(" Rex ", 2) fails :too_long(3, 2)
expect laid_out("", 1) is none
expect laid_out("    ", 1) is none

test "only printable ASCII is typed, even at the ends" {
  // The last three are a no-break space, and two that normalizing would turn into K and ;.
  odd = each('\t', '\n', '\r', '\u{7f}', 'é', '␣', '\u{301}', '\u{a0}', '\u{212a}', '\u{37e}')
  text = each("{odd}", "{odd}Rex", "Re{odd}x", "Rex{odd} ")
  expect Caption.read(text, all_keys) fails :no_shape(odd)
}

test "a caption can have only the keys that can be pressed" {
  usable = keyboard.machine_with("Rex", broken: "x")
  expect Caption.read("R e", usable)?.keys == "R e".bytes
  expect Caption.read("Rex", usable) fails :missing_key('x')
  expect Caption.read("re", usable) fails :missing_key('r')
}

expect room_above(Grid { columns: 9, lines: 3 }) == Grid { columns: 9, lines: 1 }
expect room_above(Grid { columns: 9, lines: 2 }) fails :too_few_lines
expect room_above(Grid { columns: 9, lines: 1 }) fails :too_few_lines
