// These tests run the real main on a simulated machine.
import server/scenarios { CommandResult, read_file, read_file_bytes, run_command, start_command }
import ./typist

// Black on the left and white on the right, in the shape of four columns and one line.
const halves = "P2 12 5 1\n" + "0 0 0 0 0 0 1 1 1 1 1 1\n".repeat(5)

const shades = "P2 4 4 9  0 1 2 3  4 5 6 7  8 9 0 5  9 2 7 0"

fn with_tool(scene: fn()) {
  files = [
    ("halves.pgm", halves.bytes),
    ("shades.pgm", shades.bytes),
    ("cut.pgm", "P5 9 9 9 a".bytes),
  ]
  scenarios.run(main, autostart: false, files: files, scene)
}

fn refusal(message: Str) -> CommandResult {
  CommandResult { exit_code: 2, stderr: "petportrait: {message}\n" }
}

test "a picture becomes instructions and a preview" with scenarios {
  with_tool(() => {
    outcome = run_command("halves.pgm --keys M --columns 4")
    expect outcome.exit_code == 0 and outcome.stderr == ""
    expect outcome.stdout.starts_with("A typewriter portrait, 4 columns wide and 1 line tall\n")
    expect outcome.stdout.ends_with("Line 1\n  pass 1  col   1:  2×M\n  pass 2  col   1:  2×M\n")
    expect read_file_bytes("preview.png") == png.encode(typist.follow(outcome.stdout).paper)
  })
}

type Side = Int where 1 <= it <= 6

test "the owner's keys and paper are enough to type the preview" (
  keys: [Key; 6],
  columns: Side,
  lines: Side,
) with scenarios {
  // Quotes and backslashes would need escaping on this command line.
  listed = "-" + keys.map(key => if `"'\ `.has(key) { "x" } else { "{Char(key)}" }).join("")
  with_tool(() => {
    outcome = run_command(
      "shades.pgm -p out.png --keys '{listed}é.' --without '.' --columns {columns} --lines {lines}"
    )

    expect outcome.stderr == "petportrait: there's no letter shape for é, so it won't be used\n"
    typed = typist.follow(outcome.stdout)
    expect read_file_bytes("out.png") == png.encode(typed.paper)
    expect typed.pressed.all(key => key == ' ' or (listed.has(key) and key != '.'))
    expect typed.paper.width <= 12 * columns and typed.paper.height <= 20 * lines
  })
}

test "bad input is refused, and leaves no preview" with scenarios {
  with_tool(() => {
    expect run_command("lost.pgm") == refusal("\"lost.pgm\": no such file or folder")
    expect run_command("cut.pgm")
      == refusal("can't read the picture: it ends before its last pixel")
    expect run_command("--sample --keys ab --without ba")
      == refusal("there are no keys left to type with")

    for arguments in ["", "halves.pgm --sample"] {
      outcome = run_command(arguments)
      expect outcome.exit_code == 2 and outcome.stderr.contains("name a PICTURE or pass --sample")
    }

    for option in ["--columns 0", "--lines -1", "--gamma 0", "--gamma nan", "--gamma inf"] {
      expect run_command("--sample {option}").exit_code == 2
    }

    expect read_file_bytes("preview.png") is none
  })
}

test "the picture is never overwritten" with scenarios {
  with_tool(() => {
    expect run_command("halves.pgm --preview ./halves.pgm")
      == refusal("the preview would overwrite the picture")
    expect read_file("halves.pgm") == halves
  })
}

test "no instructions are printed if the preview can't be saved" with scenarios {
  with_tool(() => {
    outcome = run_command("halves.pgm --keys M --columns 4 --preview nowhere/out.png")
    expect outcome.exit_code == 3 and outcome.stdout == ""
  })
}

test "a reader that goes away ends the tool with 141" with scenarios {
  with_tool(() => {
    process = start_command("halves.pgm --keys M --columns 4")
    process.close_output()
    expect process.wait_for_exit(1m) == 141
  })
}
