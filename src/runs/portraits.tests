// Whole runs, from a picture to instructions and a preview that agree and fit the paper.
import server/scenarios { read_file_bytes, run_command }
import ../font { Key }
import ../main { expect_portrait, expect_refusal, no_shape, with_tool }
import ../plain
import ../typist

test "a picture becomes instructions and a preview" with scenarios {
  with_tool(() => {
    outcome = run_command("halves.pgm --keys M --columns 4")
    expect outcome.exit_code == 0 and outcome.stderr == ""
    expect outcome.stdout.starts_with("A typewriter portrait, 4 columns wide and 1 line tall\n")
    expect outcome.stdout.ends_with("Line 1\n  pass 1  col   1:  2×M\n  pass 2  col   1:  2×M\n")
    expect read_file_bytes("preview.png") == plain.png(typist.follow(outcome.stdout).paper)
  })
}

test "bands that are made at the same time are written in order" with scenarios {
  with_tool(() => {
    outcome = run_command("tall.pgm --keys M/._ --columns 6")
    expect outcome.stdout.starts_with("A typewriter portrait, 6 columns wide and 14 lines tall\n")
    expect read_file_bytes("preview.png") == plain.png(typist.follow(outcome.stdout).paper)
  })
}

test "a tie goes to the earlier key, whichever is listed first" with scenarios {
  lines = """
    Line 1
      pass 1  col   1:  3×(
      pass 2  nothing
    """

  picture = "P2\n# a pet\n3 2\n255\n160 160 160\n160 160 160\n"
  expect_portrait(picture, "--columns 3 --keys ')('", "3 columns wide and 1 line tall", lines)
}

type Side = Int where 1 <= it <= 6

test "the owner's keys and paper are enough to type the preview" (
  keys: [Key; 6],
  columns: Side,
  lines: Side,
) with scenarios {
  // Quotes and backslashes would need escaping on this command line.
  listed = "-" + keys.map(key => if `"'\ `.has(key) { "x" } else { "{Char(key)}" }).join("")
  with_tool(() => {
    outcome = run_command(
      "shades.pgm -p out.png --keys '{listed}é.' --without '.' --columns {columns} --lines {lines}"
    )

    expect outcome.stderr == no_shape("é")
    typed = typist.follow(outcome.stdout)
    expect read_file_bytes("out.png") == plain.png(typed.paper)
    expect typed.pressed.all(key => key == ' ' or (listed.has(key) and key != '.'))
    expect typed.paper.width <= 12 * columns and typed.paper.height <= 20 * lines
  })
}

const narrow = "P2\n# a pet\n3 5\n9\n9 5 9\n5 1 5\n2 0 2\n5 1 5\n9 7 9\n"

fn over_the_limit(size: Str) -> Text {
  "the portrait would be {size}, which is more than 1,000,000 characters "
    + "(lower --columns or --lines)"
}

test "a portrait of more than a million characters is refused" with scenarios {
  with_tool(() => {
    scenarios.write_file("pet.pgm", narrow)

    // A run that gets as far as the preview is refused for that instead, before it fills the disk.
    scenarios.write_file("preview.png", "my notes")
    for (arguments, size) in [
      ("--sample --columns 1200 --lines 1200", "1200 by 930"),
      ("pet.pgm --columns 1001 --lines 1003 --caption Rex", "1001 by 1001"),
      ("--sample --columns 80000 --lines 62000", "80000 by 62000"),
      ("pet.pgm --columns 178956970 --lines 107374182", "107374182 by 107374182"),
      ("--sample --box 0,0,3,5 --columns 1001 --lines 5000", "1001 by 1001"),
      ("raw.pgm --box 0,0,1,8 --columns 500 --lines 5000", "500 by 2400"),
    ] {
      expect_refusal(arguments, over_the_limit(size))
    }
  })
}

test "huge paper is fine for a small portrait" with scenarios {
  lines = """
    Line 1
      pass 1  col   1:  .  o  .
      pass 2  col   1:  .  ␣  .

    Line 2
      pass 1  col   1:  o  M  o
      pass 2  col   1:  o  .  o

    Line 3
      pass 1  col   1:  ␣  .
      pass 2  nothing
    """

  options = "--columns 178956970 --lines 3 --keys Mo."
  expect_portrait(narrow, options, "3 columns wide and 3 lines tall", lines)
}
