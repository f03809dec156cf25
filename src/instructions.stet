// Writes out how to type a portrait.
part proofs/instructions

import ./font { space }
import ./palette { Pair }
import ./passes { Run, is_either_order, pressed }
import ./portrait { Grid, Portrait }
import ./typing { Line, current, follow, is_same_line }

// Ten steps fit in 80 characters, and the typist can check the carriage's scale after each ten.
const steps_per_row = 10

const how_to_type = """
  Use single spacing, and set the left margin as column 1. Type a line's first
  pass, push the carriage back without feeding the paper, and type its second
  pass on top. Then go on to the next line.

  ␣ is the space bar. A number and × before a key say how often to press it.
  Each row starts with the column that the carriage should be at.
  """

// Neither × nor ␣ can be a key, so no step can be misread, even where the key is a digit.
fn add_step(edit text: Text, run: Run) {
  proved require current(text).next is :step
  claim (old text).bytes.is_prefix_of(text.bytes)
  claim is_same_line(old text, text)
  claim current(text) == current(old text).pressing(range_list(0, run.count).map(_ => run.key))

  spec before = text
  text.add("  ")
  if run.count > 1 { text.add("{run.count}×") }
  if run.key == space { text.add("␣") } else { text.push(run.key) }

  proof typing.step_reads_back(run.key, run.count)
  proof typing.reads_word(before, "  ", typing.step_word(run.key, run.count))
}

// Starts a row of steps. The first row of a pass comes after its name, and the others line up.
fn add_column(edit text: Text, column: Int) {
  proved require current(text).next is :label | :step and current(text).pass > 0
  proved require column == current(text).keys().size + 1
  claim (old text).bytes.is_prefix_of(text.bytes)
  claim is_same_line(old text, text) and current(text) == Line { ..current(old text), next: :step }

  spec before = text
  if column > 1 { text.add("\n        ") }
  spec indented = text
  proof typing.skips_gap(before, "\n        ")
  text.add("  col")
  proof typing.reads_word(indented, "  ", "col")
  prove text == indented + "  " + "col"
  spec named = text
  gap = if column < 10 { "   " } else if column < 100 { "  " } else { " " }
  text.add("{gap}{column}:")
  prove text == named + gap + (signed_decimal(column) + ":")
  proof typing.reads_word(named, gap, signed_decimal(column) + ":")
}

fn add_pass(edit text: Text, pass: Int, runs: [Run]) {
  proved require current(text).is_understood() and pass == current(text).pass + 1 and 1 <= pass <= 2
  proved require Line { ..current(text), pass }.keys().size == 0
  claim (old text).bytes.is_prefix_of(text.bytes)
  claim is_same_line(old text, text) and current(text).is_understood()
  claim has_typed(current(old text), current(text), runs)

  spec before = text
  text.add("\n  pass {pass}")
  proof reads_pass(before, pass)
  spec named = text
  if runs.is_empty() {
    text.add("  nothing")
    proof typing.reads_word(named, "  ", "nothing")
  }

  var column = 1
  for at, run in runs {
    invariant is_same_line(before, text) and has_typed(current(before), current(text), runs[..at])
    invariant current(text).next
      == if runs.is_empty() { :pass } else if at == 0 { :label } else { :step }
    invariant column == pressed(runs[..at]).size + 1

    if at % steps_per_row == 0 { add_column(edit text, column) }
    add_step(edit text, run)
    column += run.count
  }
}

// Whether the typist has struck just these pairs on a line, and has gone no farther than they do.
pub spec fn has_struck(line: Line, number: Int, pairs: [Pair]) -> Bool {
  line.is_understood()
    and line.number == number
    and line.first.size <= pairs.size
    and line.second.size <= pairs.size
    and every column, pair in pairs {
      is_either_order(line.first.get(column) else space, line.second.get(column) else space, pair)
    }
}

fn add_line(edit text: Text, number: Size, pairs: [Pair]) {
  claim follow(text) == follow(old text) + [current(text)]
  claim has_struck(current(text), number, pairs)
  claim if (old text).size == 0 or (old text).starts_with("\nLine ") { text.starts_with("\nLine ") }

  both = passes.for_line(pairs)
  spec before = text
  if both.first.is_empty() and both.second.is_empty() {
    text.add("\nLine {number}: leave blank")
    prove text
      == before + "\nLine" + " " + (signed_decimal(number) + ":") + " " + "leave" + " " + "blank"
    proof reads_blank_line(before, number)
  } else {
    text.add("\nLine {number}")
    prove text == before + "\nLine" + " " + signed_decimal(number)
    proof reads_line_number(before, number)
    add_pass(edit text, 1, both.first)
    add_pass(edit text, 2, both.second)
  }

  proof typing.skips_gap(text, "\n")
  text.add("\n")
}

pub fn heading(grid: Grid) -> Text {
  claim not result.bytes.has('L')  // So no part of it can be taken for a line.

  wide = grid.columns.with_noun("column", "columns")
  tall = grid.lines.with_noun("line", "lines")
  "A typewriter portrait, {wide} wide and {tall} tall\n\n{how_to_type}\n"
}

// How to type the part of a portrait that starts at `first_line`.
pub fn write(band: Portrait, first_line: Size) -> Text {
  // A typist who follows the text strikes each of the band's pairs in its place, and nothing else.
  claim follow(result).size == band.grid.lines
  claim every at, line in follow(result) { has_struck(line, first_line + at + 1, band.line(at)) }
  claim result.starts_with("\nLine ")

  var text = ""
  for at in 0..band.grid.lines { add_line(edit text, first_line + at + 1, band.line(at)) }

  text
}
