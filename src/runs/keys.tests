// Whole runs that say which keys the machine has.
import shlex
import server/scenarios { read_file_bytes, run_command }
import ../keyboard
import ../main { expect_portrait, expect_refusal, no_shape, pet, refusal, spot, success, with_tool }
import ../plain
import ../typist

test "the usual keys, whose palette is built in" with scenarios {
  lines = """
    Line 1
      pass 1  col   1:  H  2×p  2×_  I  2×(  ,  :  .
      pass 2  col   1:  2×@  2×K  P  2×;  .  '

    Line 2
      pass 1  col   1:  2×'  "  T  ;  I  j  2×_  q  2×p
      pass 2  col   1:  "  2×7  ␣  7  I  (  0  A  g  2×_
    """

  options = "--columns 12"
  expect_portrait(pet, options, "12 columns wide and 2 lines tall", lines)
}

test "the keys of every --keys are used" with scenarios {
  lines = """
    Line 1
      pass 1  col   1:  6×M  4×.
      pass 2  col   1:  2×M  2×.  2×␣  3×.

    Line 2
      pass 1  col   1:  ␣  3×.  8×M
      pass 2  col   1:  2×␣  2×.  4×␣  4×.
    """

  options = "--columns 12 --keys M --keys ."
  expect_portrait(pet, options, "12 columns wide and 2 lines tall", lines)
}

test "the keys of every --without are left out" with scenarios {
  lines = """
    Line 1
      pass 1  col   1:  2×M  Z  2×_  I  2×;  ,  :
      pass 2  col   1:  $  2×p  R  V  ,  (  !  '

    Line 2
      pass 1  col   1:  3×'  T  7  2×l  5×_
      pass 2  col   1:  "  2×7  ␣  ,  I  (  0  A  q  2×p
    """

  options = "--columns 12 --without K --without Q --without @"
  expect_portrait(pet, options, "12 columns wide and 2 lines tall", lines)
}

test "a key that's listed and broken is left out, whichever comes first" with scenarios {
  lines = """
    Line 1
      pass 1  col   1:  2×o  .  4×o  3×.
      pass 2  col   1:  3×W  o  .  2×␣  2×.

    Line 2
      pass 1  col   1:  ␣  2×.  9×o
      pass 2  col   1:  2×␣  .  4×␣  .  2×o  2×.
    """

  options = "--columns 12 --without M -k Mo --without : --keys .:W"
  expect_portrait(pet, options, "12 columns wide and 2 lines tall", lines)
}

test "an = after -k is one of the keys" with scenarios {
  with_tool(() => {
    lines = """
      Line 1
        pass 1  col   1:  ␣  2×o  2×␣  2×o
        pass 2  nothing

      Line 2
        pass 1  col   1:  ␣  =  M  2×o  M  =
        pass 2  col   1:  ␣  =  ␣  2×o  ␣  =

      Line 3
        pass 1  col   1:  2×␣  =  2×M  =
        pass 2  nothing
      """

    face = "P2 6 4 9\n9 2 9 9 2 9\n7 0 4 4 0 7\n8 5 1 1 5 8\n9 8 3 3 8 9\n  # the end\n\n"
    scenarios.write_file("pet.pgm", face)
    scenarios.write_file("blank", "")
    outcome = run_command("pet.pgm --columns 8 -k=Mo -p blank")
    expect outcome == success("8 columns wide and 3 lines tall", lines)
    expect read_file_bytes("blank") == plain.png(typist.follow(outcome.stdout).paper)
  })
}

test "an empty list adds nothing and undoes nothing" with scenarios {
  lines = """
    Line 1
      pass 1  col   1:  5×o  5×.
      pass 2  col   1:  2×o  3×␣  3×.

    Line 2
      pass 1  col   1:  ␣  5×.  6×o
      pass 2  col   1:  4×␣  2×.  3×␣  3×.
    """

  lists = each(
    "--keys Mo. --keys '' --without M --without ''",
    "--keys '' --without M --without '' --keys '' -k Mo.",
  )

  options = "--columns 12 {lists}"
  expect_portrait(pet, options, "12 columns wide and 2 lines tall", lines)
}

test "a run is refused if its lists leave only the space bar" with scenarios {
  with_tool(() => {
    lists = each("--keys Mo --without M --without o", "--keys ''", "--keys '' --keys ' '")
    expect run_command("pet.pgm --columns 12 {lists}")
      == refusal("there are no keys left to type with")
  })
}

test "a key with no shape gets one warning, wherever it's listed" with scenarios {
  lines = """
    Line 1
      pass 1  col   1:  5×x  4×-
      pass 2  col   1:  2×x  3×␣  -

    Line 2
      pass 1  col   1:  7×-  5×x
      pass 2  col   1:  4×␣  3×-
    """

  lists = each("--keys ½x --keys -", "--keys ½x½ --keys ½ --keys -½")
  options = "--columns 12 {lists}"
  expect_portrait(pet, options, "12 columns wide and 2 lines tall", lines, no_shape("½"))
}

test "a letter with a combining accent is one key" with scenarios {
  with_tool(() => {
    start = each("--keys .", "--keys .e --without ")
    expect run_command("pet.pgm --columns 12 {start}e\u{301}")
      == run_command("pet.pgm --columns 12 {start}é")
  })
}

test "a letter and its marks are one key, even if no single character spells them" with scenarios {
  lines = """
    Line 1
      pass 1  col   1:  2×␣  4×o
      pass 2  nothing

    Line 2
      pass 1  col   1:  ␣  2×o  2×M  2×o
      pass 2  col   1:  2×␣  o  2×␣  o

    Line 3
      pass 1  col   1:  ␣  2×o  2×M  2×o
      pass 2  nothing

    Line 4
      pass 1  col   1:  2×␣  4×o
      pass 2  nothing
    """

  options = "--columns 8 --keys Mog\u{303}"
  expect_portrait(spot, options, "8 columns wide and 4 lines tall", lines, no_shape("g\u{303}"))
}

test "a letter with a mark takes nothing away in --without" with scenarios {
  lines = """
    Line 1
      pass 1  col   1:  ␣  2×;  j  l  2×;
      pass 2  col   1:  2×␣  !  2×,  !

    Line 2
      pass 1  col   1:  :  2×j  q  2×_  l  :
      pass 2  col   1:  2×␣  i  I  @  P  .

    Line 3
      pass 1  col   1:  .  2×j  2×T  F  1  .
      pass 2  col   1:  2×'  7  Q  K  ;  2×'

    Line 4
      pass 1  col   1:  ␣  '  ?  7  )  :  '
      pass 2  col   1:  ␣  '  ␣  .  2×"  '

    Line 5: leave blank

    Line 6
      pass 1  col   1:  2×␣  d  o  g
      pass 2  col   1:  2×␣  d  o  g
    """

  options = "--columns 8 --without g\u{303} --caption dog"
  expect_portrait(spot, options, "8 columns wide and 6 lines tall", lines)
}

test "a letter with a mark doesn't give a caption its plain letter" with scenarios {
  with_tool(() => {
    scenarios.write_file("pet.pgm", spot)
    expect_refusal(
      "pet.pgm --columns 8 --keys Mdog\u{303} --caption dog",
      "--caption needs the g key, which is missing or broken (see --keys and --without)",
      no_shape("g\u{303}"),
    )
  })
}

test "a letter counts if it's also listed with no mark, and a mark doesn't join another list"
    with scenarios {
  lines = """
    Line 1
      pass 1  col   1:  ␣  2×.  2×g  2×.
      pass 2  col   1:  ␣  2×.  2×␣  2×.

    Line 2
      pass 1  col   1:  .  6×g  .
      pass 2  col   1:  .  2×␣  2×g  2×␣  .

    Line 3
      pass 1  col   1:  2×.  4×M  2×.
      pass 2  col   1:  ␣  .  ␣  2×.  ␣  .

    Line 4
      pass 1  col   1:  ␣  6×.
      pass 2  col   1:  2×␣  4×.
    """

  warnings = no_shape("g\u{303}") + no_shape("\u{303}")
  options = "--columns 8 --keys g\u{303}gM --keys \u{303}. --without M\u{304}\u{323}"
  expect_portrait(spot, options, "8 columns wide and 4 lines tall", lines, warnings)
}

test "a list that has only keys with marks leaves none" with scenarios {
  with_tool(() => {
    scenarios.write_file("pet.pgm", spot)
    expect_refusal(
      "pet.pgm --columns 8 --keys 'x\u{304} 1\u{fe0f}\u{20e3}'",
      "there are no keys left to type with",
      no_shape("x\u{304}") + no_shape("1\u{fe0f}\u{20e3}"),
    )
  })
}

// There are only a few, so that lists often share a key. On pet.pgm, the usual keys call for the
// first three. The dash looks like an option, the comma like a separator, and ^ isn't a usual key.
// The accent makes another key of the one before it.
table SomeKey | text: Str {
  letter      | "M"
  comma       | ","
  quote       | "'"
  dash        | "-"
  caret       | "^"
  space       | " "
  half        | "½"
  accent      | "\u{303}"
}

table KeyOption | prefix: Str  | means_broken: Bool {
  keys          | "--keys "    | false
  short_keys    | "-k "        | false
  keys_joined   | "--keys="    | false
  broken        | "--without " | true
  broken_joined | "--without=" | true
}

type SomeKeys = List<SomeKey> where it.size <= 3
data KeyList { option: KeyOption, keys: SomeKeys }

fn KeyList.text(self) -> Text { @keys.map(key => key.text).join("") }

fn KeyList.has(self, key: Char) -> Bool { @text().replace("{key}\u{303}", "").char_list().has(key) }

fn is_listed(key: Char, lists: [KeyList]) -> Bool {
  if lists.all(list => list.option.means_broken) {
    return keyboard.usual_keys.any(usual => Char(usual) == key)
  }

  lists.any(list => not list.option.means_broken and list.has(key))
}

fn is_broken(key: Char, lists: [KeyList]) -> Bool {
  lists.any(list => list.option.means_broken and list.has(key))
}

test "all that's said about the keys counts, however it's split and ordered" (
  drawn: [KeyList; 6],
  picture_at: u8,
) with scenarios {
  set_time_limit(120s)

  // Six lists nearly always have a --keys among them, so try them without those too.
  may_list_keys = each(true, false)
  lists = drawn.filter(list => may_list_keys or list.option.means_broken)
  var words = lists.map(list => "{list.option.prefix}{shlex.quote(list.text())}")
  words.insert(Int(picture_at) % (words.size + 1), "pet.pgm --columns 12")

  var working = ""
  for key in u8('!')..='~' {
    if is_listed(Char(key), lists) and not is_broken(Char(key), lists) { working.push(key) }
  }

  with_tool(() => {
    outcome = run_command(words.join(" "))
    expect outcome.stderr.count(no_shape("½")) == Int(is_listed('½', lists))
    expect outcome.exit_code == if working.is_empty() { 2 } else { 0 }
    if outcome.exit_code == 0 {
      pressed = typist.follow(outcome.stdout).pressed
      expect pressed.all(key => key == ' ' or not is_broken(Char(key), lists))
      expect pressed.all(key => key == ' ' or is_listed(Char(key), lists))
    }

    in_one_list = run_command("pet.pgm --columns 12 --keys {shlex.quote(working)} -p one.png")
    expect outcome.stdout == in_one_list.stdout
    expect read_file_bytes("preview.png") == read_file_bytes("one.png")
  })
}

test "a caption is typed just if the machine has its keys, however they're listed" (
  drawn: [KeyList; 3],
  name: SomeKeys,
) with scenarios {
  set_time_limit(120s)

  // The period is never broken, so there's always a key to type the portrait with.
  lists = drawn[..] + [KeyList { option: :keys, keys: [:letter, :dash] }]
  words = lists.map(list => "{list.option.prefix}{shlex.quote(list.text())}").join(" ")
  text = name.map(key => key.text).join("")
  has_keys = text.char_list().all(key => {
    key == ' ' or (key <= '~' and is_listed(key, lists) and not is_broken(key, lists))
  })

  with_tool(() => {
    outcome = run_command("pet.pgm --columns 4 -k . --caption {shlex.quote(text)} {words}")
    expect outcome.exit_code == if has_keys { 0 } else { 2 }
    expect outcome.stderr.contains("--caption") != has_keys
  })
}
