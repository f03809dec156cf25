// Writes out how to type a portrait.
import ./font { space }
import ./passes { Run }
import ./portrait { Grid, Portrait }

// Ten steps fit in 80 characters, and the typist can check the carriage's scale after each ten.
const steps_per_row = 10

const how_to_type = """
  Use single spacing, and set the left margin as column 1. Type a line's first
  pass, push the carriage back without feeding the paper, and type its second
  pass on top. Then go on to the next line.

  ␣ is the space bar. A number and × before a key say how often to press it.
  Each row starts with the column that the carriage should be at.
  """

// Neither × nor ␣ can be a key, so no step can be misread, even where the key is a digit.
fn add_step(edit text: Text, run: Run) {
  text.add("  ")
  if run.count > 1 { text.add("{run.count}×") }
  if run.key == space { text.add("␣") } else { text.push(run.key) }
}

fn add_pass(edit text: Text, name: Str, runs: [Run]) {
  if runs.is_empty() { text.add("  {name}  nothing\n") }

  var column = 1
  for row in runs.chunks(steps_per_row) {
    label = if column == 1 { name } else { "" }
    text.add("  {label.pad_end(name.size)}  col {"{column}".pad_start(3)}:")
    for run in row {
      add_step(edit text, run)
      column += run.count
    }

    text.add("\n")
  }
}

pub fn heading(grid: Grid) -> Text {
  wide = grid.columns.with_noun("column", "columns")
  tall = grid.lines.with_noun("line", "lines")
  "A typewriter portrait, {wide} wide and {tall} tall\n\n{how_to_type}\n"
}

// How to type the part of a portrait that starts at `first_line`.
pub fn write(band: Portrait, first_line: Size) -> Text {
  var text = ""
  for line in 0..band.grid.lines {
    number = first_line + line + 1
    both = passes.for_line(band.line(line))
    if both.first.is_empty() and both.second.is_empty() {
      text.add("\nLine {number}: leave blank\n")
    } else {
      text.add("\nLine {number}\n")
      add_pass(edit text, "pass 1", both.first)
      add_pass(edit text, "pass 2", both.second)
    }
  }

  text
}
