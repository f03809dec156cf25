// Whole runs with a caption.
import shlex
import server/scenarios { read_file_bytes, run_command }
import ../drawn { Scene }
import ../font { Key }
import ../main {
  Form, all_files, as_options, expect_portrait, expect_refusal, old_preview, spot, with_tool,
}
import ../plain
import ../typist

const ramp = """
  P2
  # a pet
  24 4
  9
  0 0 0 1 1 1 2 2 2 3 3 3 4 4 4 5 5 5 6 6 6 7 7 7
  0 0 1 1 1 2 2 2 3 3 3 4 4 4 5 5 5 6 6 6 7 7 7 8
  0 1 1 1 2 2 2 3 3 3 4 4 4 5 5 5 6 6 6 7 7 7 8 8
  1 1 1 2 2 2 3 3 3 4 4 4 5 5 5 6 6 6 7 7 7 8 8 9

  """

test "a caption is centered, with the odd column on its right" with scenarios {
  lines = """
    Line 1
      pass 1  col   1:  ␣  2×;  j  l  2×;
      pass 2  col   1:  2×␣  !  2×,  !

    Line 2
      pass 1  col   1:  :  2×j  q  2×_  l  :
      pass 2  col   1:  2×␣  i  I  @  P  .

    Line 3
      pass 1  col   1:  .  2×j  2×T  F  1  .
      pass 2  col   1:  2×'  7  Q  K  ;  2×'

    Line 4
      pass 1  col   1:  ␣  '  ?  7  )  :  '
      pass 2  col   1:  ␣  '  ␣  .  2×"  '

    Line 5: leave blank

    Line 6
      pass 1  col   1:  2×␣  R  e  x
      pass 2  col   1:  2×␣  R  e  x
    """

  options = "--columns 20 --lines 6 --caption Rex"
  expect_portrait(spot, options, "8 columns wide and 6 lines tall", lines)
}

test "a caption loses the spaces at its ends, and keeps those inside it" with scenarios {
  lines = """
    Line 1
      pass 1  col   1:  K  p  j  Z  T  Y  2×I  (  ,  3×'
      pass 2  col   1:  @  T  F  )  ;  ,  :  ␣  '  "
              col  11:  !  .

    Line 2: leave blank

    Line 3
      pass 1  col   1:  3×␣  O  2×t  o  2×␣  2
      pass 2  col   1:  3×␣  O  2×t  o  2×␣  2
    """

  options = "--columns 13 --lines 62 --caption '  Otto  2 '"
  expect_portrait(ramp, options, "13 columns wide and 3 lines tall", lines)
}

test "the last caption counts, and may begin with a dash and fill the width" with scenarios {
  lines = """
    Line 1
      pass 1  col   1:  :  2×x  :
      pass 2  col   1:  4×.

    Line 2
      pass 1  col   1:  -  2×R  -
      pass 2  nothing

    Line 3: leave blank

    Line 4
      pass 1  col   1:  -  M  o  -
      pass 2  col   1:  -  M  o  -
    """

  options = "--columns 9 --keys MRexo.:- --lines 4 --caption Rex --caption -Mo-"
  expect_portrait(spot, options, "4 columns wide and 4 lines tall", lines)
}

test "a caption works with shapes" with scenarios {
  lines = """
    Line 1
      pass 1  col   1:  2×␣  4×:
      pass 2  col   1:  2×␣  4×:

    Line 2
      pass 1  col   1:  :  6×o  :
      pass 2  col   1:  .  ␣  .  2×o  .  ␣  .

    Line 3
      pass 1  col   1:  :  o  4×M  o  :
      pass 2  col   1:  :  2×␣  2×M  2×␣  :

    Line 4
      pass 1  col   1:  2×:  o  2×M  o  2×:
      pass 2  col   1:  ␣  :  4×␣  :

    Line 5
      pass 1  col   1:  2×␣  4×:
      pass 2  col   1:  2×␣  4×:

    Line 6: leave blank

    Line 7
      pass 1  col   1:  2×␣  M  2×o
      pass 2  col   1:  2×␣  M  2×o
    """

  options = "--columns 9 --keys Mo.: --oval 2,1,8,8 --lines 7 --caption=Moo"
  expect_portrait(spot, options, "8 columns wide and 7 lines tall", lines)
}

test "three lines are enough for a caption" with scenarios {
  lines = """
    Line 1
      pass 1  col   1:  p  Z  i  ;  2×'
      pass 2  col   1:  T  L  I  "  !

    Line 2: leave blank

    Line 3
      pass 1  col   1:  2×␣  B  o
      pass 2  col   1:  2×␣  B  o
    """

  options = "--columns 6 --lines 3 --caption Bo"
  expect_portrait(ramp, options, "6 columns wide and 3 lines tall", lines)
}

test "a caption of spaces is none, and takes no lines" with scenarios {
  lines = """
    Line 1
      pass 1  col   1:  ;  q  r  ;
      pass 2  col   1:  ␣  ,  _

    Line 2
      pass 1  col   1:  "  ?  F  "
      pass 2  col   1:  ␣  7  '
    """

  options = "--columns 20 --lines 2 --caption Rex --caption '  '"
  expect_portrait(spot, options, "4 columns wide and 2 lines tall", lines)
}

test "a caption that can't be typed is refused, and my files are left alone" with scenarios {
  with_tool(() => {
    scenarios.write_file("spot.pgm", spot)
    scenarios.write_file("ramp.pgm", ramp)
    if each(false, true) { scenarios.write_file("preview.png", old_preview) }

    missing = "key, which is missing or broken (see --keys and --without)"
    for (arguments, problem) in [
      (
        "spot.pgm --columns 20 --lines 6 --caption 'Biscuit Jr'",
        "needs 10 columns, but the portrait is only 8 wide",
      ),
      ("raw.pgm --lines 7 --caption Rex", "needs 3 columns, but the portrait is only 2 wide"),
      ("ramp.pgm --columns 6 --lines 2 --caption Bo", "needs --lines to be at least 3"),
      ("ramp.pgm --lines 1 --caption Bo", "needs --lines to be at least 3"),
      ("ramp.pgm --caption 'Bo\t'", "has a character with no letter shape, U+0009"),
      ("ramp.pgm --caption '\n'", "has a character with no letter shape, U+000A"),
      ("ramp.pgm --caption Zoë", "has a character with no letter shape, U+00EB"),
      ("ramp.pgm --caption Zoe\u{308}", "has a character with no letter shape, U+0308"),
      ("ramp.pgm --caption 'Rex <3'", "needs the < {missing}"),
      ("ramp.pgm --caption Rex --keys Re", "needs the x {missing}"),
      ("ramp.pgm --without e --caption Rex --without K", "needs the e {missing}"),
    ] {
      expect_refusal(arguments, "--caption {problem}")
    }
  })
}

test "only the last caption is checked" with scenarios {
  with_tool(() => {
    outcome = run_command("pet.pgm --columns 4 --caption 'Zoë <3' --caption Rex")
    expect outcome.exit_code == 0 and outcome == run_command("pet.pgm --columns 4 --caption Rex")
  })
}

test "a caption may look like an option" with scenarios {
  text = each("--help", "-p", "--", "--box")
  with_tool(() => {
    outcome = run_command("--caption {text} pet.pgm --columns 6")
    expect outcome.exit_code == 0 and outcome.stdout.contains("Line 2: leave blank")
    expect outcome == run_command("pet.pgm --columns 6 --caption={text}")
  })
}

type Paper = Int where 1 <= it <= 9
type Name = List<Key> where it.size <= 5

// What a caption's two lines should look like. Each place is struck twice with the same key.
fn plain_caption(name: Str, columns: Int) -> List<u8> {
  var line = copy name.bytes
  while line.size < columns {
    line.push(' ')
    if line.size < columns { line.insert(0, ' ') }
  }

  var pixels = List.filled(columns * 12 * 20, u8(255))
  for y in 0..20 {
    for x in 0..columns * 12 {
      light = 255 - Int(font.shape(line[x / 12])[y * 12 + x % 12])
      pixels.push(u8(light * light / 255))
    }
  }

  pixels
}

test "a caption reads as it was written, under the portrait that two fewer lines give" (
  scene: Scene,
  name: Name,
  paper: (Paper, Paper),
  form: Form,
  has_shapes: Bool,
) with scenarios {
  set_time_limit(120s)
  (columns, lines) = paper
  text = name.map(key => "{Char(key)}").join("")
  marked = if has_shapes { as_options(scene.shapes()) } else { "" }
  command = "pet.pgm {marked} -k M/._ --keys {shlex.quote(text)} --columns {columns}"

  with_tool(() => {
    scenarios.write_file("pet.pgm", form.encode(scene.picture()))
    alone = run_command("{command} --lines {if text.is_blank() { lines + 2 } else { lines }}")
    before = all_files()
    outcome = run_command("{command} --lines {lines + 2} --caption {shlex.quote(" {text}  ")}")
    if text.is_blank() or alone.exit_code != 0 {
      expect outcome == alone and all_files() == before
      return
    }

    above = typist.follow(alone.stdout).paper
    if text.trim().size > above.width / 12 {
      expect outcome.exit_code == 2 and outcome.stdout == "" and all_files() == before
      expect outcome.stderr.starts_with("petportrait: --caption")
      return
    }

    expect outcome.exit_code == 0 and outcome.stderr == ""
    expect outcome.stdout.contains(alone.stdout.cut('\n').1 else panic("there's a heading"))
    typed = typist.follow(outcome.stdout)
    expect typed.paper.pixels == above.pixels + plain_caption(text.trim(), above.width / 12)
    expect read_file_bytes("preview.png") == plain.png(typed.paper)
    expect typed.paper.width <= 12 * columns and typed.paper.height <= 20 * (lines + 2)
  })
}
