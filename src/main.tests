// What the tests in src/runs/ share. They run the real main on a simulated machine.
import sim
import server/scenarios { CommandResult, read_file_bytes, run_command }
import ./picture { Picture }
import ./plain
import ./shapes { Shape }
import ./typist

// Black on the left and white on the right, in the shape of four columns and one line.
pub const halves = "P2 12 5 1\n" + "0 0 0 0 0 0 1 1 1 1 1 1\n".repeat(5)

const shades = "P2 4 4 9  0 1 2 3  4 5 6 7  8 9 0 5  9 2 7 0"

const tall = "P2 2 8 9  0 1  2 3  4 5  6 7  8 9  0 5  9 2  7 0"

pub const raw = "P5 2 8 255\n!~Aa0z+MMz.q!!~~"

pub const pet = """
  P2 12 3 9
  0 0 1 2 3 4 5 6 7 8 9 9
  0 0 0 1 2 3 4 5 6 7 8 9
  9 8 7 6 5 4 3 2 1 0 0 0
  """

pub const square = "P2 2 2 9\n0 3\n6 9\n"

pub const spot = """
  P2
  # a pet
  12 10
  9
  9 9 8 7 7 6 6 7 7 8 9 9
  9 8 7 6 5 5 5 5 6 7 8 9
  9 7 6 5 4 3 3 4 5 6 7 9
  8 7 5 4 3 2 2 3 4 5 7 8
  8 6 5 3 2 1 1 2 3 5 6 8
  8 6 5 3 2 1 1 2 3 5 6 8
  8 7 5 4 3 2 2 3 4 5 7 8
  9 7 6 5 4 3 3 4 5 6 7 9
  9 8 7 6 5 5 5 5 6 7 8 9
  9 9 8 7 7 6 6 7 7 8 9 9

  """

pub const png_start: List<u8> = [137, 80, 78, 71, 13, 10, 26, 10]

pub const old_preview = concat([png_start, "the old preview"])

pub fn with_tool(scene: fn()) {
  files = [
    ("halves.pgm", halves.bytes),
    ("shades.pgm", shades.bytes),
    ("pet.pgm", pet.bytes),
    ("tall.pgm", tall.bytes),
    ("raw.pgm", raw.bytes),
    ("cut.pgm", "P5 9 9 9 a".bytes),
  ]
  scenarios.run(main, autostart: false, files: files, scene)
}

// Changes the machine's files as another program would.
pub fn on_machine(change: concurrent fn()) { scenarios.main_host().run_function(change) }

pub fn file_names() -> List<Text> {
  scenarios.main_host().edit_disk(disk => disk.files.keys().sorted())
}

pub fn all_files() -> Map<Text, List<u8>> {
  scenarios.main_host().edit_disk(disk => copy disk.files)
}

// All that a run leaves behind.
pub data Outcome { printed: CommandResult, preview: List<u8>?, files: List<Text> }

pub fn success(size: Str, lines: Str, warnings: Str = "") -> CommandResult {
  stdout = """
    A typewriter portrait, {size}

    Use single spacing, and set the left margin as column 1. Type a line's first
    pass, push the carriage back without feeding the paper, and type its second
    pass on top. Then go on to the next line.

    ␣ is the space bar. A number and × before a key say how often to press it.
    Each row starts with the column that the carriage should be at.

    {lines}

    """
  CommandResult { stdout, stderr: warnings }
}

pub fn refusal(message: Str, warnings: Str = "") -> CommandResult {
  CommandResult { exit_code: 2, stderr: "{warnings}petportrait: {message}\n" }
}

pub fn no_shape(key: Str) -> Text {
  "petportrait: there's no letter shape for {key}, so it won't be used\n"
}

pub fn expect_portrait(picture: Str, options: Str, size: Str, lines: Str, warnings: Str = "") {
  with_tool(() => {
    scenarios.write_file("pet.pgm", picture)
    outcome = run_command("pet.pgm {options}")
    expect outcome == success(size, lines, warnings)
    expect read_file_bytes("preview.png") == plain.png(typist.follow(outcome.stdout).paper)
  })
}

// The run has to leave every file as it was, and make no new one.
pub fn expect_refusal(arguments: Str, message: Str, warnings: Str = "") {
  before = all_files()
  expect run_command(arguments) == refusal(message, warnings)
  expect all_files() == before
}

// Repeats a run, pausing it to `interfere` before its first file operation, then before its second,
// and so on, for as long as `check` returns true. That's given the results of both, and the second
// is none if the run ended before its pause. Returns the number of runs.
pub fn before_each_file_operation<A, B>(
  set_up: fn(),
  run: concurrent fn() -> A,
  interfere: concurrent fn() -> B,
  check: fn(A, B?) -> Bool,
) -> Int {
  var operation = 1
  loop {
    set_up()
    (outcome, seen) = sim.pause_at_file_operation(operation, 1m, run, _ => interfere())
    if not check(outcome, seen) { return operation }
    operation += 1
  }
}

// Each is read in its own way. Only the first is read in parts.
pub type Form = binary | binary_and_line_break | sixteen_bits | decimal

pub fn Form.encode(self, source: Picture) -> List<u8> {
  size = "{source.width} {source.height}"
  match self {
    :binary => concat(["P5 {size} 255\n", source.pixels])
    :binary_and_line_break => concat(["P5 {size} 255\n", source.pixels, "\n"])
    :sixteen_bits => concat(["P5 {size} 65535\n", source.pixels.flat_map(shade => [shade, shade])])
    :decimal => concat(["P2 {size} 255\n", source.pixels.map(shade => "{shade}\n").join("")])
  }
}

pub fn as_options(marked: [Shape]) -> Text {
  marked
    .map(shape => match shape {
      :box(frame) => "--box {frame}"
      :oval(frame) => "--oval={frame}"
      :outline(outline) => "--outline '{outline}'"
    })
    .join(" ")
}
