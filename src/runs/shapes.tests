// Whole runs with shapes that mark the pet.
import random
import server/scenarios { read_file_bytes, run_command }
import ../drawn { Scene }
import ../main {
  Form, Outcome, all_files, as_options, expect_portrait, expect_refusal, file_names, old_preview,
  with_tool,
}
import ../pgm
import ../picture { Picture }
import ../plain
import ../shapes { Rectangle, Shape }
import ../typist

// The pet is the six by five pixels at the right.
const on_checks = "P5\n# a pet\n12 10\n255\n"
  + "!~!~!~!~!~!~"
  + "~!~!~!~!~!~!"
  + "!~!~!~hq*3<E"
  + "~!~!~!mv/8AJ"
  + "!~!~!~r+4=FO"
  + "~!~!~!w09BKT"
  + "!~!~!~,5>GPY"
  + "~!~!~!~!~!~!"
  + "!~!~!~!~!~!~"
  + "~!~!~!~!~!~!"

// An oval pet, in a room that's dark on the left and light on the right.
const cameo = "P5\n# a pet\n52 42\n255\n"
  + "!!!!!!!!!!!!!!!!!!!!!!!!!!~~~~~~~~~~~~~~~~~~~~~~~~~~"
  + "!!!!!!!!!!!!!!!!!!!!!<==>??@@AB~~~~~~~~~~~~~~~~~~~~~"
  + "!!!!!!!!!!!!!!!!!::;<<==>??@@ABBCCD~~~~~~~~~~~~~~~~~"
  + "!!!!!!!!!!!!!!899::;<<==>??@@ABBCCDEEF~~~~~~~~~~~~~~"
  + "!!!!!!!!!!!!77899::;<<==>??@@ABBCCDEEFFG~~~~~~~~~~~~"
  + "!!!!!!!!!!!677899::;<<==>??@@ABBCCDEEFFGH~~~~~~~~~~~"
  + "!!!!!!!!!56677899::;<<==>??@@ABBCCDEEFFGHHI~~~~~~~~~"
  + "!!!!!!!!456677899::;<<==>??@@ABBCCDEEFFGHHII~~~~~~~~"
  + "!!!!!!!4456677899::;<<==>??@@ABBCCDEEFFGHHIIJ~~~~~~~"
  + "!!!!!!34456677899::;<<==>??@@ABBCCDEEFFGHHIIJK~~~~~~"
  + "!!!!!!34456677899::;<<==>??@@ABBCCDEEFFGHHIIJK~~~~~~"
  + "!!!!!334456677899::;<<==>??@@ABBCCDEEFFGHHIIJKK~~~~~"
  + "!!!!2334456677899::;<<==>??@@ABBCCDEEFFGHHIIJKKL~~~~"
  + "!!!!2334456677899::;<<==>??@@ABBCCDEEFFGHHIIJKKL~~~~"
  + "!!!12334456677899::;<<==>??@@ABBCCDEEFFGHHIIJKKLL~~~"
  + "!!!12334456677899::;<<==>??@@ABBCCDEEFFGHHIIJKKLL~~~"
  + "!!!12334456677899::;<<==>??@@ABBCCDEEFFGHHIIJKKLL~~~"
  + "!!112334456677899::;<<==>??@@ABBCCDEEFFGHHIIJKKLLM~~"
  + "!!112334456677899::;<<==>??@@ABBCCDEEFFGHHIIJKKLLM~~"
  + "!!112334456677899::;<<==>??@@ABBCCDEEFFGHHIIJKKLLM~~"
  + "!!112334456677899::;<<==>??@@ABBCCDEEFFGHHIIJKKLLM~~"
  + "!!99:;;<<=>>??@AABBCDDEEFGGHHIJJKKLMMNNOPPQQRSSTTU~~"
  + "!!99:;;<<=>>??@AABBCDDEEFGGHHIJJKKLMMNNOPPQQRSSTTU~~"
  + "!!99:;;<<=>>??@AABBCDDEEFGGHHIJJKKLMMNNOPPQQRSSTTU~~"
  + "!!99:;;<<=>>??@AABBCDDEEFGGHHIJJKKLMMNNOPPQQRSSTTU~~"
  + "!!!9:;;<<=>>??@AABBCDDEEFGGHHIJJKKLMMNNOPPQQRSSTT~~~"
  + "!!!9:;;<<=>>??@AABBCDDEEFGGHHIJJKKLMMNNOPPQQRSSTT~~~"
  + "!!!9:;;<<=>>??@AABBCDDEEFGGHHIJJKKLMMNNOPPQQRSSTT~~~"
  + "!!!!:;;<<=>>??@AABBCDDEEFGGHHIJJKKLMMNNOPPQQRSST~~~~"
  + "!!!!:;;<<=>>??@AABBCDDEEFGGHHIJJKKLMMNNOPPQQRSST~~~~"
  + "!!!!!;;<<=>>??@AABBCDDEEFGGHHIJJKKLMMNNOPPQQRSS~~~~~"
  + "!!!!!!;<<=>>??@AABBCDDEEFGGHHIJJKKLMMNNOPPQQRS~~~~~~"
  + "!!!!!!;<<=>>??@AABBCDDEEFGGHHIJJKKLMMNNOPPQQRS~~~~~~"
  + "!!!!!!!<<=>>??@AABBCDDEEFGGHHIJJKKLMMNNOPPQQR~~~~~~~"
  + "!!!!!!!!<=>>??@AABBCDDEEFGGHHIJJKKLMMNNOPPQQ~~~~~~~~"
  + "!!!!!!!!!=>>??@AABBCDDEEFGGHHIJJKKLMMNNOPPQ~~~~~~~~~"
  + "!!!!!!!!!!!>??@AABBCDDEEFGGHHIJJKKLMMNNOP~~~~~~~~~~~"
  + "!!!!!!!!!!!!??@AABBCDDEEFGGHHIJJKKLMMNNO~~~~~~~~~~~~"
  + "!!!!!!!!!!!!!!@AABBCDDEEFGGHHIJJKKLMMN~~~~~~~~~~~~~~"
  + "!!!!!!!!!!!!!!!!!BBCDDEEFGGHHIJJKKL~~~~~~~~~~~~~~~~~"
  + "!!!!!!!!!!!!!!!!!!!!!DEEFGGHHIJ~~~~~~~~~~~~~~~~~~~~~"
  + "!!!!!!!!!!!!!!!!!!!!!!!!!!~~~~~~~~~~~~~~~~~~~~~~~~~~"

const stripes = """
  P2
  # a pet
  12 10
  9
  0 1 2 3 4 5 6 0 1 2 3 4
  1 2 3 4 5 6 0 1 2 3 4 5
  3 4 5 6 0 1 2 3 4 5 6 0
  4 5 6 0 1 2 3 4 5 6 0 1
  6 0 1 2 3 4 5 6 0 1 2 3
  0 1 2 3 4 5 6 0 1 2 3 4
  2 3 4 5 6 0 1 2 3 4 5 6
  3 4 5 6 0 1 2 3 4 5 6 0
  5 6 0 1 2 3 4 5 6 0 1 2
  6 0 1 2 3 4 5 6 0 1 2 3

  """

const gray = "P2\n# a pet\n20 20\n9\n" + ("2 ".repeat(19) + "2\n").repeat(20)

test "a box may run off the picture" with scenarios {
  lines = """
    Line 1
      pass 1  col   1:  .  q  j  Y
      pass 2  col   1:  ␣  J  F  ;

    Line 2
      pass 1  col   1:  g  j  ,  I
      pass 2  col   1:  _  2×F
    """

  options = "--box 6,2,50,5 --columns 4 --lines 2"
  expect_portrait(on_checks, options, "4 columns wide and 2 lines tall", lines)
}

test "an oval's shades are stretched without the room's" with scenarios {
  lines = """
    Line 1
      pass 1  col   1:  y  E  l  ,
      pass 2  col   1:  p  ,  1

    Line 2
      pass 1  col   1:  *  1  .
      pass 2  col   1:  "  1  !
    """

  options = "--oval 2,1,48,40 --columns 4 --lines 2"
  expect_portrait(cameo, options, "4 columns wide and 2 lines tall", lines)
}

test "an outline keeps the pixels on its edge" with scenarios {
  lines = """
    Line 1
      pass 1  col   1:  i
      pass 2  col   1:  -

    Line 2
      pass 1  col   1:  x  o  .
      pass 2  col   1:  .  /  -

    Line 3
      pass 1  col   1:  /  i  x  i  .
      pass 2  col   1:  '  2×.  -
    """

  options = "--outline '-2,-2 9,9 -2,9' --columns 5 --lines 3 --keys 'MWoxi.:-/'\"'\"''"
  expect_portrait(stripes, options, "5 columns wide and 3 lines tall", lines)
}

test "an outline that crosses itself leaves a hole" with scenarios {
  lines = """
    Line 1
      pass 1  col   1:  3×␣  2×.
      pass 2  col   1:  3×␣  2×.

    Line 2
      pass 1  col   1:  3×.  2×'  3×.
      pass 2  col   1:  3×.  2×'  3×.

    Line 3
      pass 1  col   1:  ␣  2×'  2×␣  2×'
      pass 2  col   1:  ␣  2×'  2×␣  2×'

    Line 4
      pass 1  col   1:  2×␣  M  2×:  M
      pass 2  col   1:  2×␣  .  2×:  .

    Line 5
      pass 1  col   1:  ␣  .  '  2×␣  '  .
      pass 2  col   1:  ␣  .  '  2×␣  '  .
    """

  options = "--outline ' 10,0 16,19\n0,7  20,7\t4,19\n' --columns 8 --lines 5 --keys 'M:.'\"'\"''"
  expect_portrait(gray, options, "8 columns wide and 5 lines tall", lines)
}

test "shapes of every kind add up" with scenarios {
  lines = """
    Line 1
      pass 1  col   1:  J  T  _  p  ␣  '  _
      pass 2  col   1:  ,  ␣  Q  ,  ␣  "  7

    Line 2
      pass 1  col   1:  ?  *  f  2×_  ␣  _
      pass 2  col   1:  ␣  #  T  7  l  ␣  ,

    Line 3
      pass 1  col   1:  2×␣  "  V  '  ␣  _
      pass 2  col   1:  3×␣  *  "  ␣  L
    """

  options = "--oval 0,1,6,5 --box 9,5,2,4 --box 40,40,5,5 --oval 3,3,5,5 "
    + "--outline '8,1 11,1 11,4' --columns 7 --lines 62 --gamma 1.2"
  expect_portrait(stripes, options, "7 columns wide and 3 lines tall", lines)
}

test "shapes that keep no pixel are refused, with the picture's size" with scenarios {
  with_tool(() => {
    message = "the shapes keep no pixel of the picture, which is"
    scenarios.write_file("pet.pgm", each(stripes, on_checks))
    scenarios.write_file("preview.png", old_preview)
    expect_refusal("pet.pgm --box 12,0,5,5 --oval -19,-19,20,20", "{message} 12 by 10")
    expect_refusal("--sample --outline '0,5 9,5 4,5'", "{message} 384 by 496")
  })
}

test "a shape that's badly written is refused by name, even beside a good one" with scenarios {
  with_tool(() => {
    scenarios.write_file("pet.pgm", stripes)
    before = all_files()
    for option in ["--box", "--oval", "--outline"] {
      for value in [
        "'0,0 9,9'", "0,0,0,5", "0,0,5,1000001", "0, 0, 5, 5", "0,0 9,9 0,9", "''", "",
      ] {
        outcome = run_command("pet.pgm --box 0,0,5,5 {option} {value}")
        expect outcome.exit_code == 2 and outcome.stdout == ""
        expect outcome.stderr.starts_with("petportrait: {option}")
      }
    }

    expect all_files() == before
  })
}

test "extra words are blamed on a shape only if it's badly written" with scenarios {
  with_tool(() => {
    for (args, start) in [
      ("--oval=0, 0, 5, 5 pet.pgm", "--oval has to be"),
      ("--sample --outline 0,0 9,9", "--outline has to be"),
      ("--sample --outline -1,0 -9,9 0,9", "--outline has to be"),
      ("--sample --box 0 0 5 5", "--box has to be"),
      ("--sample --box 1, -2, 5, 5", "--box has to be"),
      ("--sample --box 1,-2,5,5 --square", "unknown option"),
      ("pet.pgm --box 0,0,5,5 tall.pgm", "too many arguments"),
      ("--keys --box pet.pgm tall.pgm", "too many arguments"),
      ("--caption --box pet.pgm tall.pgm", "too many arguments"),
      ("-- --box pet.pgm", "too many arguments"),
    ] {
      outcome = run_command(args)
      expect outcome.exit_code == 2 and outcome.stderr.starts_with("petportrait: {start}")
    }
  })
}

test "damage to a picture is refused, even outside the shapes" with scenarios {
  (picture, problem) = each(
    ("{on_checks[..on_checks.size - 1]}", pgm.Problem.cut_short),
    ("{on_checks}!", pgm.Problem.extra_data),
    ("{stripes[..stripes.size - 2]}10\n", pgm.Problem.bad_pixel),
    ("{stripes[..stripes.size - 2]}x\n", pgm.Problem.bad_number),
  )

  with_tool(() => {
    scenarios.write_file("pet.pgm", picture)
    for box in ["0,0,6,5", "50,50,1,1"] {
      expect_refusal("pet.pgm --box {box}", "can't read the picture: {problem.message}")
    }
  })
}

fn type_marked(source: Picture, form: Form, marked: [Shape]) -> Outcome {
  scenarios.write_file("pet.pgm", form.encode(source))
  scenarios.write_file("preview.png", old_preview)
  printed = run_command("pet.pgm {as_options(marked)} -k M/._o --without o --columns 4 --lines 5")
  Outcome { printed, preview: read_file_bytes("preview.png"), files: file_names() }
}

test "nothing outside the shapes affects the portrait, nor does their order or the file's form" (
  scene: Scene,
  room_seed: u64,
  forms: [Form; 2],
) with scenarios {
  set_time_limit(120s)
  (source, marked) = (scene.picture(), scene.shapes())
  var rng = random.new(room_seed)
  pixels = List.filled_by(source.pixels.size, at => {
    is_kept = marked.any(shape => plain.keeps(shape, at % source.width, at / source.width))
    if is_kept { source.pixels[at] } else { u8(rng.below(256)) }
  })

  with_tool(() => {
    outcome = type_marked(source, forms[0], marked)
    expect outcome.printed.exit_code == if plain.cut_out(source, marked) is none { 2 } else { 0 }
    expect type_marked(Picture { ..source, pixels }, forms[1], marked.reversed()) == outcome
  })
}

test "a single box gives what a file of just its pixels gives" (
  scene: Scene,
  corner: (drawn.Place, drawn.Place),
  size: (drawn.Side, drawn.Side),
  form: Form,
) with scenarios {
  set_time_limit(120s)
  marked = [Shape.box(Rectangle { left: corner.0, top: corner.1, width: size.0, height: size.1 })]
  cropped = plain.cut_out(scene.picture(), marked) else return
  with_tool(() => {
    outcome = type_marked(scene.picture(), form, marked)
    expect outcome.printed.exit_code == 0
    expect outcome == type_marked(cropped.picture, form, [])
  })
}

test "the owner's keys and paper are enough to type the preview of a marked pet" (scene: Scene)
    with scenarios {
  set_time_limit(120s)
  if plain.cut_out(scene.picture(), scene.shapes()) is none { return }

  with_tool(() => {
    outcome = type_marked(scene.picture(), :binary, scene.shapes())
    typed = typist.follow(outcome.printed.stdout)
    expect outcome.preview == plain.png(typed.paper)
    expect typed.pressed.all(key => "M/._ ".has(key))
    expect typed.paper.width <= 12 * 4 and typed.paper.height <= 20 * 5
  })
}
