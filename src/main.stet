// petportrait PICTURE: prints how to type a pet's portrait, and saves a preview of it.
import cli
import cores
import file_details
import io
import system { Disk, FsError }
import ./caption { Caption }
import ./cutout { Cutout }
import ./failure { Failure }
import ./files/draft { Draft }
import ./files/location { Location, Place }
import ./files/overwrite { goes_to_picture, stderr_path, stdout_path }
import ./files/source { RawFile, ReadWhole }
import ./font { Key }
import ./instructions
import ./keyboard
import ./options { Options, is_picture, is_preview, owners_caption, owners_keys, owners_paper }
import ./palette { Palette, is_typable }
import ./patch
import ./pgm
import ./picture { Picture }
import ./png
import ./portrait { Columns, Grid, Lines, Page, Portrait }
import ./sample
import ./shapes { Outline, Rectangle, Shape }
import ./sheet { Band, Sheet, Sink, are_right }
import ./typing { follow }

// Nothing is said if that would spoil the picture. If it can't be looked at, that has to be said.
fn print_message(options: Options, message: Str) {
  would_spoil = goes_to_picture(stderr_path, options) catch _ { false }
  if not would_spoil { Log.line("petportrait: {system.unquoted_line(message)}") }
}

fn choose_keys(options: Options) -> List<Key> {
  claim if succeeds {
    every key: Key {
      result.has(key) == keyboard.can_press(options.keys, options.without, key)
    }
  }

  claim if succeeds { result == owners_keys(options) }

  machine = keyboard.choose(options.keys, broken: options.without)
  for key in Set.of(machine.shapeless) {
    print_message(options, "there's no letter shape for {key}, so it won't be used")
  }

  if machine.usable == [font.space] {
    fail Failure.bad_input("there are no keys left to type with")
  }

  machine.usable
}

fn bad_caption(problem: caption.Problem) -> Failure { :bad_input("--caption {problem.message()}") }

// How the paper is shared. The portrait gets as much of `room` as suits its shape.
type Layout { room: Grid, caption: Caption? }

// Rule 9: a caption takes just two lines from the portrait's paper.
spec fn is_portraits_room(options: Options, room: Grid) -> Bool {
  room.columns == options.columns
    and room.lines == options.lines - if owners_caption(options).size > 0 { 2 } else { 0 }
}

spec fn Layout.suits(self, options: Options, keys: [Key]) -> Bool {
  is_portraits_room(options, @room)
    and caption.is_read(@caption, owners_caption(options), keys)
    and keys.has(font.space)
}

fn choose_layout(options: Options, keys: [Key]) -> Layout {
  proved require keys.has(font.space)
  claim if succeeds { result.suits(options, keys) }

  {
    text = Caption.read(options.caption?.text() else "", keys)
    room = if text is none { options.paper() } else { caption.room_above(options.paper()) }
    Layout { room, caption: text }
  } catch problem {
    fail bad_caption(problem)
  }
}

// What's to be typed: the picture or the pet that's cut out of it, fitted to a page, and any
// caption.
type Plan { pet: Cutout?, page: Page, caption: Caption? }
  claim if @caption is some(name) { name.keys.size <= @page.grid.columns }

// `read_part` does what `Picture.part` does, for a picture of this width and height.
fn Plan.new<E: Copy>(
  options: Options,
  layout: Layout,
  palette: Palette,
  width: Size,
  height: Size,
  read_part: concurrent fn(Size, Size) -> List<u8> fails E,
) -> Plan {
  proved require layout.suits(options, palette.keys)
  claim if succeeds { result.suits(options, palette.keys) }
  claim before Page.new(_, _, _, room, _, _, _) { is_portraits_room(options, room) }

  pet = find_pet(options.shapes(), width, height)
  page = Page(
    pet?.width else width,
    pet?.height else height,
    pet,
    layout.room,
    options.gamma,
    palette.black(),
    (from, to) => typed_part(pet, from, to, read_part),
  ) catch portrait.TooLarge(e) {
    fail too_large(e.grid)
  }

  if layout.caption is some(name) {
    name.check_width(page.grid.columns) catch problem { fail bad_caption(problem) }
  }

  Plan { pet, page, caption: layout.caption }
}

// Whether it has the owner's caption, if any, and needs only these keys and the owner's paper.
spec fn Plan.suits(self, options: Options, keys: [Key]) -> Bool {
  paper = owners_paper(options)
  caption.is_read(@caption, owners_caption(options), keys)
    and keys.has(font.space)
    and @page.grid.columns <= paper.columns
    and @page.grid.lines + (if @caption is none { 0 } else { 2 }) <= paper.lines
}

// Whether these instructions and the last preview that was encoded make a finished sheet. Following
// them gives that preview (rule 2), needs only these keys (rule 3) and the owner's paper (rule 4),
// and ends in the owner's caption, if there is one, centered in the preview's width (rule 9).
spec fn is_finished(texts: [Text], options: Options, keys: [Key]) -> Bool {
  (text, name) = (sheet.joined(texts), owners_caption(options))
  last png.Encoder.finish(preview) returned _
    and are_right(text, preview, keys, owners_paper(options))
    and (name.size == 0 or caption.comes_last(follow(text), name, preview.size.0 / patch.width))
}

type Output<S> { sink: S, sheet: Sheet }

// Works out the portrait's bands on all cores, and gives each to the sink while the later ones are
// made. The caption's band comes last. Returns the sink, and the instructions in parts.
fn Plan.fill<S: Sink + Owned, E: Copy>(
  self,
  take sink: S,
  options: ProofOnly<Options>,
  palette: Palette,
  read_part: concurrent fn(Size, Size) -> List<u8> fails E,
) -> (S, List<Text>) {
  proved require @suits(options, palette.keys)
  claim if succeeds { is_finished(result.1, options, palette.keys) }
  claim before Band.new(_, _, used, _) { used.keys == palette.keys }

  grid = @page.grid
  lines = grid.lines + if @caption is none { 0 } else { caption.added_lines }
  (empty, start) = Sheet.start(Grid { ..grid, lines })
  sink.add(start)
  var output = cores.fold(
    @page.bands(),
    :in_order,
    Output { sink, sheet: empty },
    first_line => Band(
      @page,
      first_line,
      palette,
      (from, to) => typed_part(@pet, from, to, read_part),
    ),
    (edit so_far, take band) => so_far.sheet.add(band, piece => so_far.sink.add(piece)),
  )

  spec above = output.sheet.bands
  proof sheet.page_stacks(above, grid, palette.keys)
  if @caption is some(name) {
    band = name.band(grid)
    proof sheet.one_more_stacks(above, band, grid.columns, palette.keys)
    output.sheet.add(band, piece => output.sink.add(piece))
  }

  spec bands = output.sheet.bands
  (end, texts) = output.sheet.finish(proof_only(palette.keys))
  output.sink.add(end)
  if @caption is some(name) {
    proof caption.reads_back(name, bands[bands.size - 1].typed, follow(sheet.joined(texts)))
  }

  (take output.sink, texts)
}

// Whether it's a name such as /dev/null or /dev/fd/3, which `io.save` writes to and doesn't
// replace.
fn is_device(path: Path) -> Bool {
  text = path.display()
  names = text.split('/').filter(name => name is not ("" | "."))
  text.starts_with("/") and names is ["dev", below, ..] and below != "shm" and not names.has("..")
}

// A device can only be given the whole preview at once, so its pieces are gathered here.
type Gathered { bytes: List<u8> = [] }

Gathered is Sink {
  fn add(edit self, bytes: [u8]) { @bytes.extend(bytes) }
}

// Returns none if there are no shapes, and so the whole picture is typed.
fn find_pet(marked: [Shape], width: Size, height: Size) -> Cutout? {
  if marked.is_empty() { return none }

  pet = Cutout.of(marked, width, height) else fail Failure.bad_input(
    "the shapes keep no pixel of the picture, which is {width} by {height}"
  )

  pet
}

fn too_large(grid: Grid) -> Failure {
  :bad_input(
    "the portrait would be {grid.columns} by {grid.lines}, which is more than "
      + "{portrait.most_characters.with_commas()} characters (lower --columns or --lines)"
  )
}

// A part of what's typed, which is the pet if it's marked, and otherwise the whole picture.
fn typed_part<E>(
  pet: Cutout?,
  from: Size,
  to: Size,
  read_part: fn(Size, Size) -> List<u8> fails E,
) -> List<u8> {
  if pet is some(cut) { cut.part(from, to, read_part) } else { read_part(from, to) }
}

// Saves the preview, and returns the instructions.
fn save_preview<E: Copy>(
  plan: Plan,
  options: Options,
  palette: Palette,
  read_part: concurrent fn(Size, Size) -> List<u8> fails E,
) -> List<Text> {
  proved require plan.suits(options, palette.keys)
  claim if succeeds { is_finished(result, options, palette.keys) }

  overwrite.check(:path(options.preview_path()), options)
  path = file_details.resolve_link(options.preview_path())
  if is_device(path) {
    (gathered, texts) = plan.fill(Gathered {}, proof_only(options), palette, read_part)
    overwrite.check(:path(path), options)
    io.save(path, gathered.bytes)
    return texts
  }

  draft = Draft.begin(Place.open(path))
  {
    var (writer, texts) = plan.fill(draft.writer(), proof_only(options), palette, read_part)
    writer.flush()
    draft.publish(options)
    texts
  } catch e {
    draft.discard()
    fail e
  }
}

// Saves the preview of a picture that `read_part` reads, and returns the instructions.
fn plan_and_save<E: Copy>(
  options: Options,
  layout: Layout,
  palette: Palette,
  width: Size,
  height: Size,
  read_part: concurrent fn(Size, Size) -> List<u8> fails E,
) -> List<Text> {
  proved require layout.suits(options, palette.keys)
  claim if succeeds { is_finished(result, options, palette.keys) }

  plan = Plan(options, layout, palette, width, height, read_part)
  save_preview(plan, options, palette, read_part) catch io.Error { reason, .. } | FsError(reason) {
    fail Failure.write_failed("can't save the preview: {io.error(options.preview_path(), reason)}")
  }
}

// Reads the picture in the quickest way that works, saves its preview, and returns the
// instructions.
fn read_and_save(options: Options, layout: Layout, palette: Palette) -> List<Text> {
  proved require layout.suits(options, palette.keys)
  claim if succeeds { is_finished(result, options, palette.keys) }

  if options.picture is some(named) {
    {
      file = RawFile.open(named.path())
      (width, height) = (file.raw.width, file.raw.height)
      return plan_and_save(
        options,
        layout,
        palette,
        width,
        height,
        (from, to) => file.part(from, to),
      )
    } catch ReadWhole(_) {}
  }

  whole = if options.picture is some(named) {
    source.read_whole(named.path())
  } else {
    sample.pet()
  }

  plan_and_save(
    options,
    layout,
    palette,
    whole.width,
    whole.height,
    (from, to) => whole.part(from, to),
  )
}

fn print(texts: [Text]) {
  claim if succeeds { io.printed() == sheet.joined(texts) }

  io.with_stdout(add => for text in texts { add(text) })
}

spec fn is_previews_file(options: Options, path: Path) -> Bool {
  last file_details.resolve_link(named) returned found
    and is_preview(options, named)
    and found == path
}

fn run(options: Options) {
  // Rule 5: the only file that's written is the preview, once it's been found not to be the
  // picture, and to hold nothing but a PNG.
  claim before io.save(saved, _) {
    is_previews_file(options, saved) and overwrite.has_passed(:path(saved), options)
  }

  claim before Place.open(saved) {
    is_previews_file(options, saved)
      and last file_details.resolve_link(named) returned _
      and overwrite.has_passed(:path(named), options)
  }

  claim before Draft.publish(_, used) { identical(used, options) }
  claim never uses Disk.open_to_change except [Place.open, io.save]
  claim never uses Disk.draft except [Draft.begin, io.save]
  claim never uses Disk.publish except [Draft.publish, io.save]
  claim never uses Disk.unlink except [Draft.discard, io.save]
  claim never uses files except [
    files.read,
    io.save,
    Disk.open_to_change,
    Disk.draft,
    Disk.write_at,
    Disk.sync,
    Disk.publish,
    Disk.unlink,
  ]

  // The picture is read by the same path that was checked.
  claim before source.read_unchanged(path) { is_picture(options, path) }
  claim before RawFile.open(path) { is_picture(options, path) }
  claim before io.open(path) {
    is_picture(options, path) or is_preview(options, path) or is_previews_file(options, path)
  }

  claim never uses io.open except [RawFile.open, source.read_unchanged, Location.open]
  claim never uses io.read

  // No instructions are printed unless the preview has been saved.
  claim before print(_) { Disk.publish returned :done or io.save returned _ }
  claim never uses Stdout except [print]

  // Rule 5: nothing is printed until it's been found not to be going to the picture.
  claim before print(_) {
    any goes_to_picture(stream, checked) returned false {
      stream == stdout_path and identical(checked, options)
    }
  }

  // Rule 1 is proved for a palette's keys, and those are all of the owner's.
  claim before Plan.fill(_, _, _, used, _) { used.keys == owners_keys(options) }

  // Rules 2, 3 and 4: following all that's printed gives the preview, and needs only the owner's
  // keys and paper.
  claim if succeeds {
    io.printed() is some(text)
      and last png.Encoder.finish(preview) returned _
      and are_right(text, preview, owners_keys(options), owners_paper(options))
  }

  // They're the same instructions if the printing then fails, and they end in the caption, just as
  // it was written (rule 9).
  claim before print(texts) { is_finished(texts, options, owners_keys(options)) }

  // This comes first, since a shell's > has emptied the picture, and this says why.
  would_spoil = goes_to_picture(stdout_path, options) catch e { fail Failure.bad_input("{e}") }
  if would_spoil {
    fail Failure.bad_input("the instructions would be written to the picture's own file")
  }

  keys = choose_keys(options)
  layout = choose_layout(options, keys)
  texts = if keys == palette.usual.keys {
    read_and_save(options, layout, palette.usual)
  } else {
    read_and_save(options, layout, Palette(keys))
  }

  print(texts) catch e {
    fail Failure.write_failed("the instructions are incomplete: {e}")
  }
}

fn main() -> u8 {
  options = Options.read() catch e { return cli.report(e) }
  run(options) catch failure {
    (exit_code, message) = match failure {
      :bad_input(message) => (u8(2), message)
      :write_failed(message) => (u8(3), message)
    }

    print_message(options, message)
    return exit_code
  }

  0
}
