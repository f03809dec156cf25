// petportrait PICTURE: prints how to type a pet's portrait, and saves a preview of it.
//
// A run goes through these steps:
// 1. `choose_keys` and `Layout.choose` settle what they can from the options alone.
// 2. `read_and_save` opens the picture.
// 3. `plan_and_save` has `Plan.new` cut out the pet and fit it to the paper, and then has
//    `preview.save` write the preview while `Plan.fill` works it out, along with the instructions.
// 4. `print` prints those.
import cli
import file_details
import io
import system { Disk }
import ./failure { Failure }
import ./files/draft { Draft }
import ./files/location { Location, Place }
import ./files/overwrite { goes_to_picture, stderr_path, stdout_path }
import ./files/preview
import ./files/source { RawFile, ReadWhole }
import ./font { Key }
import ./keyboard
import ./layout { Layout }
import ./options { Options, is_picture, is_preview, owners_keys, owners_paper }
import ./palette { Palette }
import ./plan { Plan, is_finished }
import ./png
import ./sample
import ./sheet { are_right }

// Nothing is said if that would spoil the picture. If it can't be looked at, that has to be said.
fn print_message(options: Options, message: Str) {
  would_spoil = goes_to_picture(stderr_path, options) catch _ { false }
  if not would_spoil { Log.line("petportrait: {system.unquoted_line(message)}") }
}

fn choose_keys(options: Options) -> List<Key> {
  claim if succeeds {
    every key: Key {
      result.has(key) == keyboard.can_press(options.keys, options.without, key)
    }
  }

  claim if succeeds { result == owners_keys(options) }

  machine = keyboard.choose(options.keys, broken: options.without)
  for key in Set.of(machine.shapeless) {
    print_message(options, "there's no letter shape for {key}, so it won't be used")
  }

  if machine.usable == [font.space] {
    fail Failure.bad_input("there are no keys left to type with")
  }

  machine.usable
}

// Saves the preview of a picture that `read_part` reads, and returns the instructions.
fn plan_and_save<E: Copy>(
  options: Options,
  layout: Layout,
  palette: Palette,
  width: Size,
  height: Size,
  read_part: concurrent fn(Size, Size) -> List<u8> fails E,
) -> List<Text> {
  proved require layout.suits(options, palette.keys)
  claim if succeeds { is_finished(result, options, palette.keys) }

  plan = Plan(options, layout, palette, width, height, read_part)
  preview.save(plan, options, palette, read_part)
}

// Reads the picture in the quickest way that works, saves its preview, and returns the
// instructions.
fn read_and_save(options: Options, layout: Layout, palette: Palette) -> List<Text> {
  proved require layout.suits(options, palette.keys)
  claim if succeeds { is_finished(result, options, palette.keys) }

  if options.picture is some(named) {
    {
      file = RawFile.open(named.path())
      (width, height) = (file.raw.width, file.raw.height)
      return plan_and_save(
        options,
        layout,
        palette,
        width,
        height,
        (from, to) => file.part(from, to),
      )
    } catch ReadWhole(_) {}
  }

  whole = if options.picture is some(named) {
    source.read_whole(named.path())
  } else {
    sample.pet()
  }

  plan_and_save(
    options,
    layout,
    palette,
    whole.width,
    whole.height,
    (from, to) => whole.part(from, to),
  )
}

fn print(texts: [Text]) {
  claim if succeeds { io.printed() == sheet.joined(texts) }

  io.with_stdout(add => for text in texts { add(text) })
}

spec fn is_previews_file(options: Options, path: Path) -> Bool {
  last file_details.resolve_link(named) returned found
    and is_preview(options, named)
    and found == path
}

fn run(options: Options) {
  // Rule 5: the only file that's written is the preview, once it's been found not to be the
  // picture, and to hold nothing but a PNG.
  claim before io.save(saved, _) {
    is_previews_file(options, saved) and overwrite.has_passed(:path(saved), options)
  }

  claim before Place.open(saved) {
    is_previews_file(options, saved)
      and last file_details.resolve_link(named) returned _
      and overwrite.has_passed(:path(named), options)
  }

  claim before Draft.publish(_, used) { identical(used, options) }
  claim never uses Disk.open_to_change except [Place.open, io.save]
  claim never uses Disk.draft except [Draft.begin, io.save]
  claim never uses Disk.publish except [Draft.publish, io.save]
  claim never uses Disk.unlink except [Draft.discard, io.save]
  claim never uses files except [
    files.read,
    io.save,
    Disk.open_to_change,
    Disk.draft,
    Disk.write_at,
    Disk.sync,
    Disk.publish,
    Disk.unlink,
  ]

  // The picture is read by the same path that was checked.
  claim before source.read_unchanged(path) { is_picture(options, path) }
  claim before RawFile.open(path) { is_picture(options, path) }
  claim before io.open(path) {
    is_picture(options, path) or is_preview(options, path) or is_previews_file(options, path)
  }

  claim never uses io.open except [RawFile.open, source.read_unchanged, Location.open]
  claim never uses io.read

  // No instructions are printed unless the preview has been saved.
  claim before print(_) { Disk.publish returned :done or io.save returned _ }
  claim never uses Stdout except [print]

  // Rule 5: nothing is printed until it's been found not to be going to the picture.
  claim before print(_) {
    any goes_to_picture(stream, checked) returned false {
      stream == stdout_path and identical(checked, options)
    }
  }

  // Rule 1 is proved for a palette's keys, and those are all of the owner's.
  claim before Plan.fill(_, _, _, used, _) { used.keys == owners_keys(options) }

  // Rules 2, 3 and 4: following all that's printed gives the preview, and needs only the owner's
  // keys and paper.
  claim if succeeds {
    io.printed() is some(text)
      and last png.Encoder.finish(encoded) returned _
      and are_right(text, encoded, owners_keys(options), owners_paper(options))
  }

  // They're the same instructions if the printing then fails, and they end in the caption, just as
  // it was written (rule 9).
  claim before print(texts) { is_finished(texts, options, owners_keys(options)) }

  // This comes first, since a shell's > has emptied the picture, and this says why.
  would_spoil = goes_to_picture(stdout_path, options) catch e { fail Failure.bad_input("{e}") }
  if would_spoil {
    fail Failure.bad_input("the instructions would be written to the picture's own file")
  }

  keys = choose_keys(options)
  layout = Layout.choose(options, keys)
  texts = if keys == palette.usual.keys {
    read_and_save(options, layout, palette.usual)
  } else {
    read_and_save(options, layout, Palette(keys))
  }

  print(texts) catch e {
    fail Failure.write_failed("the instructions are incomplete: {e}")
  }
}

fn main() -> u8 {
  options = Options.read() catch e { return cli.report(e) }
  run(options) catch failure {
    (exit_code, message) = match failure {
      :bad_input(message) => (u8(2), message)
      :write_failed(message) => (u8(3), message)
    }

    print_message(options, message)
    return exit_code
  }

  0
}
