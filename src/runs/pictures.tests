// Whole runs on pictures in each form, and on ones that are damaged or that change.
import file_details
import io
import server/scenarios { read_file_bytes, run_command }
import ../files/source
import ../main {
  Outcome, before_each_file_operation, expect_portrait, expect_refusal, file_names, old_preview,
  on_machine, raw, with_tool,
}
import ../pgm

test "a picture that's read in parts gives what it does when it's read whole" with scenarios {
  with_tool(() => {
    expect pgm.as_raw(raw, raw.size) is not none
    in_parts = run_command("raw.pgm --keys M/._ --columns 6")
    expect in_parts.exit_code == 0

    long_header = "P5 {source.long_comment}\n{raw[2..]}"
    scenarios.write_file("whole.pgm", each("{raw}\n", long_header))
    expect run_command("whole.pgm --keys M/._ --columns 6 -p whole.png") == in_parts
    expect read_file_bytes("whole.png") == read_file_bytes("preview.png")
  })
}

test "a picture may have 16 bits, and --gamma may darken it" with scenarios {
  lines = """
    Line 1
      pass 1  col   1:  2×K  3×T  Y
      pass 2  col   1:  @  2×Q  L  i

    Line 2
      pass 1  col   1:  j  (  .  2×"  q
      pass 2  col   1:  3×T  !  ␣  _
    """

  picture = "P5\n# a pet\n6 4\n65535\n(017:>CELLUS5;>BGIPPYWb^BFKMTT][fboiOQXXa_jfsm,t"
  expect_portrait(picture, "--columns 6 --gamma 0.8", "6 columns wide and 2 lines tall", lines)
}

test "a binary picture may have a comment after its P5, and end in a line break" with scenarios {
  lines = """
    Line 1
      pass 1  col   1:  2×H  p  C  1  .
      pass 2  col   1:  2×@  F  ,  ␣  '

    Line 2
      pass 1  col   1:  2×H  p  C  1  .
      pass 2  col   1:  2×@  F  ,  ␣  '
    """

  picture = "P5# a pet\n2 1 255\nAz\r\n"
  expect_portrait(picture, "--columns 8", "8 columns wide and 2 lines tall", lines)
}

test "a picture with no space after its P2 is refused" with scenarios {
  with_tool(() => {
    scenarios.write_file("pet.pgm", "P22 1 9 3 1\n")
    expect_refusal(
      "pet.pgm --columns 8",
      "can't read the picture: it isn't a PGM picture (`magick PHOTO pet.pgm` makes one)",
    )
  })
}

test "a picture whose extra pixels look like a comment is refused" with scenarios {
  with_tool(() => {
    scenarios.write_file("pet.pgm", "P5 2 1 255\nAz#ABCDEFG")
    expect_refusal("pet.pgm --columns 8", "can't read the picture: it goes on after its last pixel")
  })
}

test "a plain picture whose last number may be cut short is refused" with scenarios {
  with_tool(() => {
    scenarios.write_file("pet.pgm", "P2 2 1 255\n100 25")
    problem = "its last number may be cut short, since no space or line break follows it"
    expect_refusal("pet.pgm --columns 4", "can't read the picture: {problem}")
  })
}

fn start_over(picture: Str) {
  scenarios.write_file("changing.pgm", picture)
  scenarios.write_file("preview.png", old_preview)
  scenarios.wait(1s)  // A change is seen by its time, if it keeps the size.
}

// Rewrites the picture in place, and may put its time back, as `cp -p` can.
fn rewrite(picture: Str, keeps_time: Bool) {
  on_machine(() => {
    file = io.open_to_write("changing.pgm", durable: false)
    modified = file.stat().modified
    file.resize(0)
    file.add(picture)
    if keeps_time { file_details.set_metadata(file, modified: modified) }
  })
}

fn type_changing_picture() -> Outcome {
  printed = run_command("changing.pgm --keys M. --columns 1")
  Outcome { printed, preview: read_file_bytes("preview.png"), files: file_names() }
}

// Five lines that are dark at the top, or at the bottom, so that a mixture is like neither.
fn two_tones(width: Int, top: Str, bottom: Str) -> Text {
  half = width * width * 25 / 6
  "P5 {width} {2 * half / width} 255\n{top.repeat(half)}{bottom.repeat(half)}"
}

test "a picture that's rewritten at any point gives one picture's portrait, or is refused"
    with scenarios {
  set_time_limit(120s)

  // The narrow picture is enlarged, so it's still being read while its preview is written. One that
  // has anything after its pixels is read whole.
  (width, end) = each((6, ""), (12, ""), (12, "\n"))
  (before, flipped) = (two_tones(width, "!", "~") + end, two_tones(width, "~", "!"))
  (after, keeps_time, exit_code) = each(
    (flipped + end, false, 0),
    (flipped + end, true, 0),
    (two_tones(18, "~", "!"), true, 0),
    (raw, false, 0),
    (flipped[..flipped.size - 1], false, 2),
    ("", false, 2),
  )

  with_tool(() => {
    start_over(before)
    old_outcome = type_changing_picture()
    start_over(after)
    new_outcome = type_changing_picture()
    expect new_outcome.printed.exit_code == exit_code and new_outcome != old_outcome
    expect (new_outcome.preview == old_preview) == (exit_code != 0)

    var is_too_late = false, dropped_a_preview = false
    _ = before_each_file_operation(
      set_up: () => start_over(before),
      run: type_changing_picture,
      interfere: () => {
        rewrite(after, keeps_time)
        file_names()
      },
      check: (outcome, files_then) => {
        files = files_then else return false
        is_writing_preview = files != old_outcome.files
        if outcome != new_outcome { is_too_late = true }
        expect outcome == if is_too_late { old_outcome } else { new_outcome }
        if is_writing_preview and not is_too_late { dropped_a_preview = true }
        true
      },
    )

    // The old picture stands only once its last row has been read.
    expect is_too_late and dropped_a_preview == (width == 6)
  })
}
