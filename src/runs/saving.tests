// Whole runs that save the preview in an odd place, or can't finish their output.
import file_details
import io
import server/scenarios { CommandResult, read_file_bytes, run_command, start_command }
import ../main {
  all_files, before_each_file_operation, old_preview, on_machine, square, success, with_tool,
}

test "a preview can be saved in a folder that can't be listed" with scenarios {
  with_tool(() => {
    scenarios.write_file("drop/old.png", old_preview)
    on_machine(() => file_details.chmod("drop", 0o300))
    name = each("drop/old.png", "drop/new.png")
    expect run_command("raw.pgm -k M --columns 1 -p {name}")
      == run_command("raw.pgm -k M --columns 1")
    expect read_file_bytes(name) == read_file_bytes("preview.png")
  })
}

test "a preview that goes to /dev/null makes no file" with scenarios {
  lines = """
    Line 1
      pass 1  col   1:  2×M  2×/
      pass 2  col   1:  M  ␣  .

    Line 2
      pass 1  col   1:  2×M  2×/
      pass 2  col   1:  .  ␣  .

    Line 3
      pass 1  col   1:  M  2×/  .
      pass 2  col   1:  ␣  /  ␣  .

    Line 4
      pass 1  col   1:  3×/  .
      pass 2  col   1:  /  .

    Line 5
      pass 1  col   1:  2×/  .
      pass 2  col   1:  .  ␣  .

    Line 6
      pass 1  col   1:  2×/  .  _
      pass 2  col   1:  .  ␣  .

    Line 7
      pass 1  col   1:  /  .  /  M
      pass 2  col   1:  ␣  .  ␣  .

    Line 8
      pass 1  col   1:  2×.  /  M
      pass 2  col   1:  .

    Line 9
      pass 1  col   1:  .  2×/  M
      pass 2  col   1:  2×.  _

    Line 10
      pass 1  col   1:  .  /  M  /
      pass 2  col   1:  ␣  /  ␣  /
    """

  with_tool(() => {
    scenarios.write_file("pet.pgm", "P5\n# a pet\n3 12\n255\n!8O(?V/F]6Md=TkD[rKbyRi&Yp-`w4g$;n+B")
    before = all_files()
    expect run_command("pet.pgm --columns 4 --keys M/._ -p /dev/null")
      == success("4 columns wide and 10 lines tall", lines)
    expect all_files() == before
  })
}

test "an old preview that's removed at any point doesn't stop the run" with scenarios {
  set_time_limit(120s)
  with_tool(() => {
    command = "raw.pgm --keys M --columns 1"
    expected = run_command(command)
    _ = before_each_file_operation(
      set_up: () => scenarios.write_file("preview.png", old_preview),
      run: () => run_command(command),
      interfere: () => on_machine(() => io.remove("preview.png", durable: false)),
      check: (outcome, removed) => {
        expect outcome == expected
        removed is not none
      },
    )
  })
}

test "a preview's folder isn't made for it" with scenarios {
  with_tool(() => {
    scenarios.write_file("pet.pgm", square)
    before = all_files()
    stderr = "petportrait: can't save the preview: \"nowhere/out.png\": no such file or folder\n"
    expect run_command("pet.pgm --columns 4 -p nowhere/out.png")
      == CommandResult { exit_code: 3, stderr }
    expect all_files() == before
  })
}

test "no instructions are printed if the preview can't be saved" with scenarios {
  with_tool(() => {
    preview = each("nowhere/out.png", "out.png/", ".")
    outcome = run_command("halves.pgm --keys M --columns 4 --preview {preview}")
    expect outcome.exit_code == 3 and outcome.stdout == ""
  })
}

test "whatever fails, the preview is the old one or the whole new one" with scenarios {
  set_time_limit(120s)
  with_tool(() => {
    scenarios.write_file("preview.png", old_preview)
    scenarios.check_all_or_nothing("raw.pgm --keys M --columns 2")
  })
}

test "whatever fails, a captioned preview is the old one or the whole new one" with scenarios {
  set_time_limit(120s)
  with_tool(() => {
    scenarios.write_file("preview.png", old_preview)
    scenarios.check_all_or_nothing("raw.pgm --keys M --columns 1 --caption M")
  })
}

test "a reader that goes away ends the tool with 141" with scenarios {
  with_tool(() => {
    process = start_command("halves.pgm --keys M --columns 4")
    process.close_output()
    expect process.wait_for_exit(1m) == 141
  })
}
