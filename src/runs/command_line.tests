// Whole runs that try the options and the help.
import server/scenarios { read_file_bytes, run_command }
import ../main { all_files, refusal, square, success, with_tool }

test "an option that isn't a list keeps its last value" with scenarios {
  with_tool(() => {
    lines = """
      Line 1
        pass 1  col   1:  3×M  3×.
        pass 2  col   1:  3×␣  3×.
      """

    expect run_command("pet.pgm --columns 12 --keys M. --columns 6")
      == success("6 columns wide and 1 line tall", lines)

    earlier = "--lines 1 --gamma 9 -p first.png"
    expect run_command("shades.pgm --keys M. {earlier} --lines 3 --gamma 1 -p last.png")
      == run_command("shades.pgm --keys M. --lines 3 --gamma 1")
    expect read_file_bytes("last.png") == read_file_bytes("preview.png")
    expect read_file_bytes("first.png") is none
  })
}

test "the help says which options can be repeated" with scenarios {
  with_tool(() => {
    help = run_command("--help").stdout
    repeated = help.lines().filter(line => line.contains("can be repeated"))
    [box, oval, outline, keys, without] = repeated else panic("expected five such options")
    expect box.contains("--box X,Y,W,H") and oval.contains("--oval X,Y,W,H")
    expect outline.contains("--outline") and outline.contains("X,Y X,Y X,Y")
    expect keys.contains("--keys KEYS") and without.contains("--without KEYS")
  })
}

test "the help gives the limit on a portrait's size" with scenarios {
  with_tool(() => {
    expect run_command("--help").stdout.contains("1,000,000 characters")
  })
}

test "bad input is refused, and leaves no preview" with scenarios {
  with_tool(() => {
    expect run_command("lost.pgm") == refusal("\"lost.pgm\": no such file or folder")
    expect run_command("cut.pgm")
      == refusal("can't read the picture: it ends before its last pixel")
    expect run_command("--sample --keys ab --without ba")
      == refusal("there are no keys left to type with")

    for arguments in ["", "halves.pgm --sample"] {
      outcome = run_command(arguments)
      expect outcome.exit_code == 2 and outcome.stderr.contains("name a PICTURE or pass --sample")
    }

    for option in ["--columns 0", "--lines -1", "--gamma 0", "--gamma nan", "--gamma inf"] {
      expect run_command("--sample {option}").exit_code == 2
    }

    expect read_file_bytes("preview.png") is none
  })
}

test "a command line that makes no sense is refused, and makes no file" with scenarios {
  (options, message) = each(
    ("--outline 0,0 2,0 0,2", "--outline has to be"),
    ("--sample", "name a PICTURE or pass --sample, but not both"),
  )

  with_tool(() => {
    scenarios.write_file("pet.pgm", square)
    before = all_files()
    outcome = run_command("pet.pgm {options}")
    expect outcome.exit_code == 2 and outcome.stdout == "" and outcome.stderr.contains(message)
    expect all_files() == before
  })
}
