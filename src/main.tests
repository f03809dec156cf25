// These tests run the real main on a simulated machine.
import file_details
import sim
import server/scenarios { CommandResult, read_file_bytes, run_command }
import ./pgm
import ./picture { Picture }
import ./plain
import ./shapes { Shape }
import ./typist

// Black on the left and white on the right, in the shape of four columns and one line.
pub const halves = "P2 12 5 1\n" + "0 0 0 0 0 0 1 1 1 1 1 1\n".repeat(5)

const shades = "P2 4 4 9  0 1 2 3  4 5 6 7  8 9 0 5  9 2 7 0"

const tall = "P2 2 8 9  0 1  2 3  4 5  6 7  8 9  0 5  9 2  7 0"

pub const raw = "P5 2 8 255\n!~Aa0z+MMz.q!!~~"

pub const pet = """
  P2 12 3 9
  0 0 1 2 3 4 5 6 7 8 9 9
  0 0 0 1 2 3 4 5 6 7 8 9
  9 8 7 6 5 4 3 2 1 0 0 0
  """

pub const png_start: List<u8> = [137, 80, 78, 71, 13, 10, 26, 10]

pub const old_preview = concat([png_start, "the old preview"])

pub fn with_tool(scene: fn()) {
  files = [
    ("halves.pgm", halves.bytes),
    ("shades.pgm", shades.bytes),
    ("pet.pgm", pet.bytes),
    ("tall.pgm", tall.bytes),
    ("raw.pgm", raw.bytes),
    ("cut.pgm", "P5 9 9 9 a".bytes),
  ]
  scenarios.run(main, autostart: false, files: files, scene)
}

pub fn refusal(message: Str, warnings: Str = "") -> CommandResult {
  CommandResult { exit_code: 2, stderr: "{warnings}petportrait: {message}\n" }
}

pub fn success(size: Str, lines: Str, warnings: Str = "") -> CommandResult {
  stdout = """
    A typewriter portrait, {size}

    Use single spacing, and set the left margin as column 1. Type a line's first
    pass, push the carriage back without feeding the paper, and type its second
    pass on top. Then go on to the next line.

    ␣ is the space bar. A number and × before a key say how often to press it.
    Each row starts with the column that the carriage should be at.

    {lines}

    """
  CommandResult { stdout, stderr: warnings }
}

// Repeats a run, pausing it to `interfere` before its first file operation, then before its second,
// and so on, for as long as `check` returns true. That's given the results of both, and the second
// is none if the run ended before its pause. Returns the number of runs.
pub fn before_each_file_operation<A, B>(
  set_up: fn(),
  run: concurrent fn() -> A,
  interfere: concurrent fn() -> B,
  check: fn(A, B?) -> Bool,
) -> Int {
  var operation = 1
  loop {
    set_up()
    (outcome, seen) = sim.pause_at_file_operation(operation, 1m, run, _ => interfere())
    if not check(outcome, seen) { return operation }
    operation += 1
  }
}

// Changes the machine's files as another program would.
pub fn on_machine(change: concurrent fn()) { scenarios.main_host().run_function(change) }

test "a picture becomes instructions and a preview" with scenarios {
  with_tool(() => {
    outcome = run_command("halves.pgm --keys M --columns 4")
    expect outcome.exit_code == 0 and outcome.stderr == ""
    expect outcome.stdout.starts_with("A typewriter portrait, 4 columns wide and 1 line tall\n")
    expect outcome.stdout.ends_with("Line 1\n  pass 1  col   1:  2×M\n  pass 2  col   1:  2×M\n")
    expect read_file_bytes("preview.png") == plain.png(typist.follow(outcome.stdout).paper)
  })
}

test "bands that are made at the same time are written in order" with scenarios {
  with_tool(() => {
    outcome = run_command("tall.pgm --keys M/._ --columns 6")
    expect outcome.stdout.starts_with("A typewriter portrait, 6 columns wide and 14 lines tall\n")
    expect read_file_bytes("preview.png") == plain.png(typist.follow(outcome.stdout).paper)
  })
}

test "a picture that's read in parts gives what it does when it's read whole" with scenarios {
  with_tool(() => {
    expect pgm.as_raw(raw, raw.size) is not none
    in_parts = run_command("raw.pgm --keys M/._ --columns 6")
    expect in_parts.exit_code == 0

    long_header = "P5 {source.long_comment}\n{raw[2..]}"
    scenarios.write_file("whole.pgm", each("{raw}\n", long_header))
    expect run_command("whole.pgm --keys M/._ --columns 6 -p whole.png") == in_parts
    expect read_file_bytes("whole.png") == read_file_bytes("preview.png")
  })
}

// All that a run leaves behind.
pub data Outcome { printed: CommandResult, preview: List<u8>?, files: List<Text> }

pub fn file_names() -> List<Text> {
  scenarios.main_host().edit_disk(disk => disk.files.keys().sorted())
}

fn start_over(picture: Str) {
  scenarios.write_file("changing.pgm", picture)
  scenarios.write_file("preview.png", old_preview)
  scenarios.wait(1s)  // A change is seen by its time, if it keeps the size.
}

// Rewrites the picture in place, and may put its time back, as `cp -p` can.
fn rewrite(picture: Str, keeps_time: Bool) {
  on_machine(() => {
    file = io.open_to_write("changing.pgm", durable: false)
    modified = file.stat().modified
    file.resize(0)
    file.add(picture)
    if keeps_time { file_details.set_metadata(file, modified: modified) }
  })
}

fn type_changing_picture() -> Outcome {
  printed = run_command("changing.pgm --keys M. --columns 1")
  Outcome { printed, preview: read_file_bytes("preview.png"), files: file_names() }
}

// Five lines that are dark at the top, or at the bottom, so that a mixture is like neither.
fn two_tones(width: Int, top: Str, bottom: Str) -> Text {
  half = width * width * 25 / 6
  "P5 {width} {2 * half / width} 255\n{top.repeat(half)}{bottom.repeat(half)}"
}

test "a picture that's rewritten at any point gives one picture's portrait, or is refused"
    with scenarios {
  set_time_limit(120s)

  // The narrow picture is enlarged, so it's still being read while its preview is written. One that
  // has anything after its pixels is read whole.
  (width, end) = each((6, ""), (12, ""), (12, "\n"))
  (before, flipped) = (two_tones(width, "!", "~") + end, two_tones(width, "~", "!"))
  (after, keeps_time, exit_code) = each(
    (flipped + end, false, 0),
    (flipped + end, true, 0),
    (two_tones(18, "~", "!"), true, 0),
    (raw, false, 0),
    (flipped[..flipped.size - 1], false, 2),
    ("", false, 2),
  )

  with_tool(() => {
    start_over(before)
    old_outcome = type_changing_picture()
    start_over(after)
    new_outcome = type_changing_picture()
    expect new_outcome.printed.exit_code == exit_code and new_outcome != old_outcome
    expect (new_outcome.preview == old_preview) == (exit_code != 0)

    var is_too_late = false, dropped_a_preview = false
    _ = before_each_file_operation(
      set_up: () => start_over(before),
      run: type_changing_picture,
      interfere: () => {
        rewrite(after, keeps_time)
        file_names()
      },
      check: (outcome, files_then) => {
        files = files_then else return false
        is_writing_preview = files != old_outcome.files
        if outcome != new_outcome { is_too_late = true }
        expect outcome == if is_too_late { old_outcome } else { new_outcome }
        if is_writing_preview and not is_too_late { dropped_a_preview = true }
        true
      },
    )

    // The old picture stands only once its last row has been read.
    expect is_too_late and dropped_a_preview == (width == 6)
  })
}

type Side = Int where 1 <= it <= 6

test "the owner's keys and paper are enough to type the preview" (
  keys: [Key; 6],
  columns: Side,
  lines: Side,
) with scenarios {
  // Quotes and backslashes would need escaping on this command line.
  listed = "-" + keys.map(key => if `"'\ `.has(key) { "x" } else { "{Char(key)}" }).join("")
  with_tool(() => {
    outcome = run_command(
      "shades.pgm -p out.png --keys '{listed}é.' --without '.' --columns {columns} --lines {lines}"
    )

    expect outcome.stderr == no_shape("é")
    typed = typist.follow(outcome.stdout)
    expect read_file_bytes("out.png") == plain.png(typed.paper)
    expect typed.pressed.all(key => key == ' ' or (listed.has(key) and key != '.'))
    expect typed.paper.width <= 12 * columns and typed.paper.height <= 20 * lines
  })
}

test "any other option that's repeated keeps its last value" with scenarios {
  with_tool(() => {
    lines = """
      Line 1
        pass 1  col   1:  3×M  3×.
        pass 2  col   1:  3×␣  3×.
      """

    expect run_command("pet.pgm --columns 12 --keys M. --columns 6")
      == success("6 columns wide and 1 line tall", lines)

    earlier = "--lines 1 --gamma 9 -p first.png"
    expect run_command("shades.pgm --keys M. {earlier} --lines 3 --gamma 1 -p last.png")
      == run_command("shades.pgm --keys M. --lines 3 --gamma 1")
    expect read_file_bytes("last.png") == read_file_bytes("preview.png")
    expect read_file_bytes("first.png") is none
  })
}

test "the help says which options can be repeated" with scenarios {
  with_tool(() => {
    help = run_command("--help").stdout
    repeated = help.lines().filter(line => line.contains("can be repeated"))
    [box, oval, outline, keys, without] = repeated else panic("expected five such options")
    expect box.contains("--box X,Y,W,H") and oval.contains("--oval X,Y,W,H")
    expect outline.contains("--outline") and outline.contains("X,Y X,Y X,Y")
    expect keys.contains("--keys KEYS") and without.contains("--without KEYS")
  })
}

test "bad input is refused, and leaves no preview" with scenarios {
  with_tool(() => {
    expect run_command("lost.pgm") == refusal("\"lost.pgm\": no such file or folder")
    expect run_command("cut.pgm")
      == refusal("can't read the picture: it ends before its last pixel")
    expect run_command("--sample --keys ab --without ba")
      == refusal("there are no keys left to type with")

    for arguments in ["", "halves.pgm --sample"] {
      outcome = run_command(arguments)
      expect outcome.exit_code == 2 and outcome.stderr.contains("name a PICTURE or pass --sample")
    }

    for option in ["--columns 0", "--lines -1", "--gamma 0", "--gamma nan", "--gamma inf"] {
      expect run_command("--sample {option}").exit_code == 2
    }

    expect read_file_bytes("preview.png") is none
  })
}

pub fn all_files() -> Map<Text, List<u8>> {
  scenarios.main_host().edit_disk(disk => copy disk.files)
}

// The run has to leave every file as it was, and make no new one.
pub fn expect_refusal(arguments: Str, message: Str, warnings: Str = "") {
  before = all_files()
  expect run_command(arguments) == refusal(message, warnings)
  expect all_files() == before
}

test "a picture with no space after its P2 is refused" with scenarios {
  with_tool(() => {
    scenarios.write_file("pet.pgm", "P22 1 9 3 1\n")
    expect_refusal(
      "pet.pgm --columns 8",
      "can't read the picture: it isn't a PGM picture (`magick PHOTO pet.pgm` makes one)",
    )
  })
}

test "a picture whose extra pixels look like a comment is refused" with scenarios {
  with_tool(() => {
    scenarios.write_file("pet.pgm", "P5 2 1 255\nAz#ABCDEFG")
    expect_refusal("pet.pgm --columns 8", "can't read the picture: it goes on after its last pixel")
  })
}

test "a binary picture may have a comment after its P5, and end in a line break" with scenarios {
  lines = """
    Line 1
      pass 1  col   1:  2×H  p  C  1  .
      pass 2  col   1:  2×@  F  ,  ␣  '

    Line 2
      pass 1  col   1:  2×H  p  C  1  .
      pass 2  col   1:  2×@  F  ,  ␣  '
    """

  picture = "P5# a pet\n2 1 255\nAz\r\n"
  expect_portrait(picture, "--columns 8", "8 columns wide and 2 lines tall", lines)
}

pub fn expect_portrait(picture: Str, options: Str, size: Str, lines: Str, warnings: Str = "") {
  with_tool(() => {
    scenarios.write_file("pet.pgm", picture)
    outcome = run_command("pet.pgm {options}")
    expect outcome == success(size, lines, warnings)
    expect read_file_bytes("preview.png") == plain.png(typist.follow(outcome.stdout).paper)
  })
}

// Each is read in its own way. Only the first is read in parts.
pub type Form = binary | binary_and_line_break | sixteen_bits | decimal

pub fn Form.encode(self, source: Picture) -> List<u8> {
  size = "{source.width} {source.height}"
  match self {
    :binary => concat(["P5 {size} 255\n", source.pixels])
    :binary_and_line_break => concat(["P5 {size} 255\n", source.pixels, "\n"])
    :sixteen_bits => concat(["P5 {size} 65535\n", source.pixels.flat_map(shade => [shade, shade])])
    :decimal => concat(["P2 {size} 255\n", source.pixels.map(shade => "{shade}\n").join("")])
  }
}

pub fn as_options(marked: [Shape]) -> Text {
  marked
    .map(shape => match shape {
      :box(frame) => "--box {frame}"
      :oval(frame) => "--oval={frame}"
      :outline(outline) => "--outline '{outline}'"
    })
    .join(" ")
}

pub const spot = """
  P2
  # a pet
  12 10
  9
  9 9 8 7 7 6 6 7 7 8 9 9
  9 8 7 6 5 5 5 5 6 7 8 9
  9 7 6 5 4 3 3 4 5 6 7 9
  8 7 5 4 3 2 2 3 4 5 7 8
  8 6 5 3 2 1 1 2 3 5 6 8
  8 6 5 3 2 1 1 2 3 5 6 8
  8 7 5 4 3 2 2 3 4 5 7 8
  9 7 6 5 4 3 3 4 5 6 7 9
  9 8 7 6 5 5 5 5 6 7 8 9
  9 9 8 7 7 6 6 7 7 8 9 9

  """

const narrow = "P2\n# a pet\n3 5\n9\n9 5 9\n5 1 5\n2 0 2\n5 1 5\n9 7 9\n"

fn over_the_limit(size: Str) -> Text {
  "the portrait would be {size}, which is more than 1,000,000 characters "
    + "(lower --columns or --lines)"
}

test "a portrait of more than a million characters is refused" with scenarios {
  with_tool(() => {
    scenarios.write_file("pet.pgm", narrow)

    // A run that gets as far as the preview is refused for that instead, before it fills the disk.
    scenarios.write_file("preview.png", "my notes")
    for (arguments, size) in [
      ("--sample --columns 1200 --lines 1200", "1200 by 930"),
      ("pet.pgm --columns 1001 --lines 1003 --caption Rex", "1001 by 1001"),
      ("--sample --columns 80000 --lines 62000", "80000 by 62000"),
      ("pet.pgm --columns 178956970 --lines 107374182", "107374182 by 107374182"),
      ("--sample --box 0,0,3,5 --columns 1001 --lines 5000", "1001 by 1001"),
      ("raw.pgm --box 0,0,1,8 --columns 500 --lines 5000", "500 by 2400"),
    ] {
      expect_refusal(arguments, over_the_limit(size))
    }
  })
}

test "huge paper is fine for a small portrait" with scenarios {
  lines = """
    Line 1
      pass 1  col   1:  .  o  .
      pass 2  col   1:  .  ␣  .

    Line 2
      pass 1  col   1:  o  M  o
      pass 2  col   1:  o  .  o

    Line 3
      pass 1  col   1:  ␣  .
      pass 2  nothing
    """

  options = "--columns 178956970 --lines 3 --keys Mo."
  expect_portrait(narrow, options, "3 columns wide and 3 lines tall", lines)
}

test "the help gives the limit" with scenarios {
  with_tool(() => {
    expect run_command("--help").stdout.contains("1,000,000 characters")
  })
}

pub fn no_shape(key: Str) -> Text {
  "petportrait: there's no letter shape for {key}, so it won't be used\n"
}

test "a picture may have 16 bits, and --gamma may darken it" with scenarios {
  lines = """
    Line 1
      pass 1  col   1:  2×K  3×T  Y
      pass 2  col   1:  @  2×Q  L  i

    Line 2
      pass 1  col   1:  j  (  .  2×"  q
      pass 2  col   1:  3×T  !  ␣  _
    """

  picture = "P5\n# a pet\n6 4\n65535\n(017:>CELLUS5;>BGIPPYWb^BFKMTT][fboiOQXXa_jfsm,t"
  expect_portrait(picture, "--columns 6 --gamma 0.8", "6 columns wide and 2 lines tall", lines)
}

test "a tie goes to the earlier key, whichever is listed first" with scenarios {
  lines = """
    Line 1
      pass 1  col   1:  3×(
      pass 2  nothing
    """

  picture = "P2\n# a pet\n3 2\n255\n160 160 160\n160 160 160\n"
  expect_portrait(picture, "--columns 3 --keys ')('", "3 columns wide and 1 line tall", lines)
}

pub const square = "P2 2 2 9\n0 3\n6 9\n"

test "a plain picture whose last number may be cut short is refused" with scenarios {
  with_tool(() => {
    scenarios.write_file("pet.pgm", "P2 2 1 255\n100 25")
    problem = "its last number may be cut short, since no space or line break follows it"
    expect_refusal("pet.pgm --columns 4", "can't read the picture: {problem}")
  })
}

test "a command line that makes no sense is refused, and makes no file" with scenarios {
  (options, message) = each(
    ("--outline 0,0 2,0 0,2", "--outline has to be"),
    ("--sample", "name a PICTURE or pass --sample, but not both"),
  )

  with_tool(() => {
    scenarios.write_file("pet.pgm", square)
    before = all_files()
    outcome = run_command("pet.pgm {options}")
    expect outcome.exit_code == 2 and outcome.stdout == "" and outcome.stderr.contains(message)
    expect all_files() == before
  })
}
