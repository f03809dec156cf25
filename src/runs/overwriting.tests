// Whole runs whose preview could take the place of a file that it mustn't (rule 5).
import file_details
import io
import server/scenarios { CommandResult, read_file, read_file_bytes, run_command }
import ../main {
  all_files, before_each_file_operation, expect_refusal, file_names, halves, old_preview,
  on_machine, pet, png_start, raw, refusal, square, with_tool,
}

fn not_a_png(name: Str) -> Text { "the preview would overwrite \"{name}\", which isn't a PNG" }

test "the picture is never overwritten" with scenarios {
  with_tool(() => {
    expect run_command("halves.pgm --preview ./halves.pgm")
      == refusal("the preview would overwrite the picture")
    expect read_file("halves.pgm") == halves

    expect run_command("raw.pgm --preview ./raw.pgm")
      == refusal("the preview would overwrite the picture")
    expect read_file("raw.pgm") == raw
  })
}

test "a plain picture isn't overwritten by another spelling of its name" with scenarios {
  with_tool(() => {
    scenarios.write_file("pet.pgm", square)
    expect_refusal("pet.pgm --columns 4 -p ./pet.pgm", "the preview would overwrite the picture")
  })
}

test "a picture isn't overwritten by a run that doesn't read it by its name" with scenarios {
  with_tool(() => {
    expect_refusal("--sample --columns 8 -p pet.pgm", not_a_png("pet.pgm"))
  })
}

test "a file isn't taken for a PNG because of its name" with scenarios {
  with_tool(() => {
    scenarios.write_file("preview.png", "Line 12 is where I stopped.\n")
    expect_refusal("--sample --columns 8", not_a_png("preview.png"))
  })
}

test "a file is replaced just if it's empty or begins as a PNG does" (rest: List<u8>)
    with scenarios {
  set_time_limit(120s)
  source = each("raw.pgm", "tall.pgm")
  with_tool(() => {
    command = "{source} --keys M --columns 1"
    expected = run_command(command)
    for size in 0..=png_start.size {
      contents = concat([png_start[..size], rest])
      scenarios.write_file("mine", contents)
      if contents.is_empty() or contents.starts_with(png_start) {
        expect run_command("{command} -p mine") == expected
        expect read_file_bytes("mine") == read_file_bytes("preview.png")
      } else {
        expect_refusal("{command} -p mine", not_a_png("mine"))
      }
    }
  })
}

test "a file that can be written but not read is left alone" with scenarios {
  with_tool(() => {
    scenarios.write_file("mine", each(old_preview, copy pet.bytes))
    on_machine(() => file_details.chmod("mine", 0o200))
    before = all_files()
    stderr = "petportrait: can't save the preview: \"mine\": access is denied\n"
    expect run_command("raw.pgm --keys M -p mine") == CommandResult { exit_code: 3, stderr }
    expect all_files() == before
  })
}

test "a marked pet's preview replaces neither the picture nor a file that isn't a PNG"
    with scenarios {
  with_tool(() => {
    expect_refusal("raw.pgm --oval 0,0,2,5 -p raw.pgm", "the preview would overwrite the picture")
    expect_refusal("raw.pgm --oval 0,0,2,5 -p pet.pgm", not_a_png("pet.pgm"))
  })
}

test "the picture isn't overwritten through a link that's made at any point in the run"
    with scenarios {
  set_time_limit(120s)
  is_raw = each(true, false)
  picture: Path = if is_raw { "raw.pgm" } else { "tall.pgm" }
  with_tool(() => {
    contents = read_file_bytes("{picture}")
    runs = before_each_file_operation(
      set_up: () => on_machine(() => io.remove("preview.png")),
      run: () => run_command("{picture} --keys M --columns 1"),
      interfere: () => on_machine(() => {
        io.remove("preview.png", durable: false)
        file_details.make_symlink(picture, "preview.png")
      }),
      check: (_, linked) => {
        expect read_file_bytes("{picture}") == contents
        linked is not none
      },
    )

    expect runs > 10
  })
}

test "a file that's put there while the portrait is being worked out is left alone" with scenarios {
  set_time_limit(120s)
  source = each("raw.pgm", "tall.pgm")
  had_preview = each(false, true)
  with_tool(() => {
    command = "{source} --keys M --columns 1"
    expect run_command(command).exit_code == 0
    preview = read_file_bytes("preview.png")
    scenarios.write_file("preview.png", "my notes")
    expected = all_files()

    // This goes on until the whole preview is on the disk.
    _ = before_each_file_operation(
      set_up: () => {
        on_machine(() => io.remove("preview.png"))
        if had_preview { scenarios.write_file("preview.png", old_preview) }
      },
      run: () => run_command(command),
      interfere: () => {
        scenarios.write_file("preview.png", "my notes")
        all_files().any((_, contents) => contents == preview)
      },
      check: (outcome, was_written) => {
        expect outcome == refusal(not_a_png("preview.png"))
        expect all_files() == expected
        was_written != true
      },
    )
  })
}

// The ways that the preview's name can lead to home/real.png. Each goes through `link`, which could
// lead to away/real.png instead. Only raw.pgm is read in parts.
table Route   | preview: Str        | link: Path      | elsewhere: Path    | picture: Str {
  file_link   | "link.png"          | "link.png"      | "away/real.png"    | "dot.pgm"
  link_beside | "home/near.png"     | "home/near.png" | "../away/real.png" | "raw.pgm"
  chain       | "far.png"           | "link.png"      | "away/real.png"    | "dot.pgm"
  folder_link | "shortcut/real.png" | "shortcut"      | "away"             | "dot.pgm"
  both        | "mixed.png"         | "shortcut"      | "away"             | "dot.pgm"
}

type Detour = link_removed | link_changed | folder_moved

fn lay_routes() {
  on_machine(() => {
    for name in ["home", "away", "moved", "link.png", "far.png", "shortcut", "mixed.png"] {
      io.remove_tree("./{name}", durable: false)
    }

    io.make_folders("home", durable: false)
    io.make_folders("away", durable: false)
    io.save("home/real.png", "", durable: false)
    file_details.make_symlink("home/real.png", "link.png")
    file_details.make_symlink("real.png", "home/near.png")
    file_details.make_symlink("link.png", "far.png")
    file_details.make_symlink("home", "shortcut")
    file_details.make_symlink("shortcut/real.png", "mixed.png")
  })
}

fn Detour.make(self, route: Route) {
  on_machine(() => match self {
    :link_removed => io.remove(route.link, durable: false)
    :link_changed => {
      io.remove(route.link, durable: false)
      file_details.make_symlink(route.elsewhere, route.link)
    }
    :folder_moved => io.rename("home", "moved", durable: false)
  })
}

test "the file that's really replaced passes the checks, whatever becomes of the way to it"
    with scenarios {
  set_time_limit(120s)
  (route, detour, has_note) = (each(Route.all), each(Detour.all), each(true, false))
  real = if detour is :folder_moved { "moved/real.png" } else { "home/real.png" }
  command = "{route.picture} --keys M --columns 1 -p"
  with_tool(() => {
    scenarios.write_file("dot.pgm", "P2 1 1 1 0")
    saved = run_command("{command} whole.png")
    preview = read_file_bytes("whole.png")

    lay_routes()
    names = file_names()

    // This goes on until the whole preview is on the disk.
    _ = before_each_file_operation(
      set_up: () => {
        lay_routes()
        expect file_names() == names
      },
      run: () => run_command("{command} {route.preview}"),
      interfere: () => {
        draft = all_files().filter((name, _) => not names.has(name)).values().first()
        if has_note { scenarios.write_file("home/real.png", "my notes") }
        detour.make(route)
        draft
      },
      check: (outcome, seen) => {
        draft = seen else panic("the preview was never written")
        if has_note { expect read_file(real) == "my notes" }
        if draft is not none and has_note {
          expect outcome == refusal(not_a_png(route.preview)) and file_names().size == names.size
        } else if draft is not none {
          expect outcome == saved and read_file_bytes(real) == preview
        }

        draft != preview
      },
    )
  })
}
