// petportrait PICTURE: prints how to type a pet's portrait, and saves a preview of it.
import cli
import cores
import file_details
import io
import system { Disk, FsError }
import ./caption { Caption }
import ./cutout { Cutout }
import ./failure { Failure }
import ./files/draft { Draft }
import ./files/location { Location, Place }
import ./files/overwrite { goes_to_picture, stderr_path, stdout_path }
import ./files/source { RawFile, ReadWhole }
import ./font { Key }
import ./instructions
import ./keyboard
import ./options { Options, is_picture, is_preview, owners_caption, owners_keys, owners_paper }
import ./palette { Palette, is_typable }
import ./patch
import ./pgm
import ./picture { Picture }
import ./png
import ./portrait { Columns, Grid, Lines, Page, Portrait }
import ./sample
import ./shapes { Outline, Rectangle, Shape }
import ./sheet { Band, Sheet, Sink, are_right }
import ./typing { follow }

// Nothing is said if that would spoil the picture. If it can't be looked at, that has to be said.
fn print_message(options: Options, message: Str) {
  would_spoil = goes_to_picture(stderr_path, options) catch _ { false }
  if not would_spoil { Log.line("petportrait: {system.unquoted_line(message)}") }
}

fn choose_keys(options: Options) -> List<Key> {
  claim if succeeds {
    every key: Key {
      result.has(key) == keyboard.can_press(options.keys, options.without, key)
    }
  }

  claim if succeeds { result == owners_keys(options) }

  machine = keyboard.choose(options.keys, broken: options.without)
  for key in Set.of(machine.shapeless) {
    print_message(options, "there's no letter shape for {key}, so it won't be used")
  }

  if machine.usable == [font.space] {
    fail Failure.bad_input("there are no keys left to type with")
  }

  machine.usable
}

fn bad_caption(problem: caption.Problem) -> Failure { :bad_input("--caption {problem.message()}") }

// How the paper is shared. The portrait gets as much of `room` as suits its shape.
type Layout { room: Grid, caption: Caption? }

// Rule 9: a caption takes just two lines from the portrait's paper.
spec fn is_portraits_room(options: Options, room: Grid) -> Bool {
  room.columns == options.columns
    and room.lines == options.lines - if owners_caption(options).size > 0 { 2 } else { 0 }
}

spec fn Layout.suits(self, options: Options, keys: [Key]) -> Bool {
  is_portraits_room(options, @room)
    and caption.is_read(@caption, owners_caption(options), keys)
    and keys.has(font.space)
}

fn choose_layout(options: Options, keys: [Key]) -> Layout {
  proved require keys.has(font.space)
  claim if succeeds { result.suits(options, keys) }

  {
    text = Caption.read(options.caption?.text() else "", keys)
    room = if text is none { options.paper() } else { caption.room_above(options.paper()) }
    Layout { room, caption: text }
  } catch problem {
    fail bad_caption(problem)
  }
}

// Whether these are the right instructions for the last preview that was encoded.
spec fn go_with_preview(texts: [Text], keys: [Key], paper: Grid) -> Bool {
  last png.Encoder.finish(preview) returned _
    and are_right(sheet.joined(texts), preview, keys, paper)
}

// Whether they end in the owner's caption, if there is one, centered in that preview's width.
spec fn have_caption(texts: [Text], options: Options) -> Bool {
  name = owners_caption(options)
  last png.Encoder.finish(preview) returned _
    and (name.size == 0
      or caption.comes_last(follow(sheet.joined(texts)), name, preview.size.0 / patch.width))
}

// Whether any lines that go below a page are as wide as it, and have only these keys.
spec fn can_go_below(page: Page, below: Portrait?, keys: [Key]) -> Bool {
  lines = below else return true
  lines.grid.columns == page.grid.columns and every pair in lines.pairs { is_typable(pair, keys) }
}

// Whether they go with the last preview, need no more paper than a page and the lines below it,
// and end in those lines.
spec fn are_complete(texts: [Text], keys: [Key], page: Page, below: Portrait?) -> Bool {
  last png.Encoder.finish(preview) returned _
    and is_whole_sheet(sheet.joined(texts), preview, keys, page.grid, below)
}

spec fn is_whole_sheet(
  text: [u8],
  preview: png.Encoder,
  keys: [Key],
  above: Grid,
  below: Portrait?,
) -> Bool {
  typed = below else return are_right(text, preview, keys, above)
  lines = Lines.of(above.lines + typed.grid.lines) else return false
  are_right(text, preview, keys, Grid { ..above, lines })
    and sheet.ends_with(follow(text), typed)
    and preview.size.0 == typed.grid.columns * patch.width
}

type Output<S> { sink: S, sheet: Sheet }

// Works out the bands on all cores, and writes each to the preview while the later ones are made.
// The caption's lines go `below` them. Returns the instructions too, in parts.
fn fill<S: Sink + Owned, E: Copy>(
  take sink: S,
  page: Page,
  below: Portrait?,
  palette: Palette,
  read_part: concurrent fn(Size, Size) -> List<u8> fails E,
) -> (S, List<Text>) {
  proved require can_go_below(page, below, palette.keys)
  claim if succeeds { are_complete(result.1, palette.keys, page, below) }
  claim before Band.new(_, _, used, _) { used.keys == palette.keys }

  height = page.grid.lines + (below?.grid.lines else 0)
  (empty, start) = Sheet.start(Grid { ..page.grid, lines: height })
  sink.add(start)
  var output = cores.fold(
    page.bands(),
    :in_order,
    Output { sink, sheet: empty },
    first_line => Band(page, first_line, palette, read_part),
    (edit so_far, take band) => so_far.sheet.add(band, piece => so_far.sink.add(piece)),
  )

  spec above = output.sheet.bands
  proof sheet.page_stacks(above, page.grid, palette.keys)
  if below is some(lines) {
    band = Band.of(lines, page.grid.lines)
    proof sheet.one_more_stacks(above, band, page.grid.columns, palette.keys)
    output.sheet.add(band, piece => output.sink.add(piece))
  }

  (end, texts) = output.sheet.finish(proof_only(palette.keys))
  output.sink.add(end)
  (take output.sink, texts)
}

// Whether it's a name such as /dev/null or /dev/fd/3, which `io.save` writes to and doesn't
// replace.
fn is_device(path: Path) -> Bool {
  text = path.display()
  names = text.split('/').filter(name => name is not ("" | "."))
  text.starts_with("/") and names is ["dev", below, ..] and below != "shm" and not names.has("..")
}

// A device can only be given the whole preview at once, so its pieces are gathered here.
type Gathered { bytes: List<u8> = [] }

Gathered is Sink {
  fn add(edit self, bytes: [u8]) { @bytes.extend(bytes) }
}

// Saves the preview, and returns the instructions.
fn save_portrait<E: Copy>(
  options: Options,
  page: Page,
  below: Portrait?,
  palette: Palette,
  read_part: concurrent fn(Size, Size) -> List<u8> fails E,
) -> List<Text> {
  proved require can_go_below(page, below, palette.keys)
  claim if succeeds { are_complete(result, palette.keys, page, below) }

  overwrite.check(:path(options.preview_path()), options)
  path = file_details.resolve_link(options.preview_path())
  if is_device(path) {
    (gathered, texts) = fill(Gathered {}, page, below, palette, read_part)
    overwrite.check(:path(path), options)
    io.save(path, gathered.bytes)
    return texts
  }

  draft = Draft.begin(Place.open(path))
  {
    var (writer, texts) = fill(draft.writer(), page, below, palette, read_part)
    writer.flush()
    draft.publish(options)
    texts
  } catch e {
    draft.discard()
    fail e
  }
}

// Returns none if there are no shapes, and so the whole picture is typed.
fn find_pet(marked: [Shape], width: Size, height: Size) -> Cutout? {
  if marked.is_empty() { return none }

  pet = Cutout.of(marked, width, height) else fail Failure.bad_input(
    "the shapes keep no pixel of the picture, which is {width} by {height}"
  )

  pet
}

fn too_large(grid: Grid) -> Failure {
  :bad_input(
    "the portrait would be {grid.columns} by {grid.lines}, which is more than "
      + "{portrait.most_characters.with_commas()} characters (lower --columns or --lines)"
  )
}

// A part of what's typed, which is the pet if it's marked, and otherwise the whole picture.
fn typed_part<E>(
  pet: Cutout?,
  from: Size,
  to: Size,
  read_part: fn(Size, Size) -> List<u8> fails E,
) -> List<u8> {
  if pet is some(cut) { cut.part(from, to, read_part) } else { read_part(from, to) }
}

fn type_picture<E: Copy>(
  options: Options,
  layout: Layout,
  palette: Palette,
  width: Size,
  height: Size,
  read_part: concurrent fn(Size, Size) -> List<u8> fails E,
) -> List<Text> {
  proved require layout.suits(options, palette.keys)
  claim if succeeds { go_with_preview(result, palette.keys, options.paper()) }
  claim if succeeds { have_caption(result, options) }
  claim before Page.new(_, _, _, room, _, _, _) { is_portraits_room(options, room) }

  pet = find_pet(options.shapes(), width, height)
  page = Page(
    pet?.width else width,
    pet?.height else height,
    pet,
    layout.room,
    options.gamma,
    palette.black(),
    (from, to) => typed_part(pet, from, to, read_part),
  ) catch portrait.TooLarge(e) {
    fail too_large(e.grid)
  }

  below = layout.caption?.centered(page.grid.columns) catch problem { fail bad_caption(problem) }
  texts = save_portrait(
    options,
    page,
    below,
    palette,
    (from, to) => typed_part(pet, from, to, read_part),
  ) catch io.Error { reason, .. } | FsError(reason) {
    fail Failure.write_failed("can't save the preview: {io.error(options.preview_path(), reason)}")
  }

  if layout.caption is some(name) and below is some(lines) {
    proof caption.reads_back(name, lines, follow(sheet.joined(texts)))
  }

  texts
}

fn type_in_memory(
  options: Options,
  layout: Layout,
  palette: Palette,
  source: Picture,
) -> List<Text> {
  proved require layout.suits(options, palette.keys)

  type_picture(
    options,
    layout,
    palette,
    source.width,
    source.height,
    (from, to) => source.part(from, to),
  )
}

fn type_from_file(options: Options, layout: Layout, palette: Palette, path: Path) -> List<Text> {
  proved require layout.suits(options, palette.keys)

  source = RawFile.open(path)
  type_picture(
    options,
    layout,
    palette,
    source.raw.width,
    source.raw.height,
    (from, to) => source.part(from, to),
  )
}

// Saves the preview, and returns the instructions.
fn type_portrait(options: Options, layout: Layout, palette: Palette) -> List<Text> {
  proved require layout.suits(options, palette.keys)
  claim if succeeds { go_with_preview(result, palette.keys, options.paper()) }
  claim if succeeds { have_caption(result, options) }

  file = options.picture else return type_in_memory(options, layout, palette, sample.pet())
  type_from_file(options, layout, palette, file.path()) catch ReadWhole(_) {
    type_in_memory(options, layout, palette, source.read_whole(file.path()))
  }
}

fn print(texts: [Text]) {
  claim if succeeds { io.printed() == sheet.joined(texts) }

  io.with_stdout(add => for text in texts { add(text) })
}

spec fn is_previews_file(options: Options, path: Path) -> Bool {
  last file_details.resolve_link(named) returned found
    and is_preview(options, named)
    and found == path
}

fn run(options: Options) {
  // Rule 5: the only file that's written is the preview, once it's been found not to be the
  // picture, and to hold nothing but a PNG.
  claim before io.save(saved, _) {
    is_previews_file(options, saved) and overwrite.has_passed(:path(saved), options)
  }

  claim before Place.open(saved) {
    is_previews_file(options, saved)
      and last file_details.resolve_link(named) returned _
      and overwrite.has_passed(:path(named), options)
  }

  claim before Draft.publish(_, used) { identical(used, options) }
  claim never uses Disk.open_to_change except [Place.open, io.save]
  claim never uses Disk.draft except [Draft.begin, io.save]
  claim never uses Disk.publish except [Draft.publish, io.save]
  claim never uses Disk.unlink except [Draft.discard, io.save]
  claim never uses files except [
    files.read,
    io.save,
    Disk.open_to_change,
    Disk.draft,
    Disk.write_at,
    Disk.sync,
    Disk.publish,
    Disk.unlink,
  ]

  // The picture is read by the same path that was checked.
  claim before source.read_unchanged(path) { is_picture(options, path) }
  claim before RawFile.open(path) { is_picture(options, path) }
  claim before io.open(path) {
    is_picture(options, path) or is_preview(options, path) or is_previews_file(options, path)
  }

  claim never uses io.open except [RawFile.open, source.read_unchanged, Location.open]
  claim never uses io.read

  // No instructions are printed unless the preview has been saved.
  claim before print(_) { Disk.publish returned :done or io.save returned _ }
  claim never uses Stdout except [print]

  // Rule 5: nothing is printed until it's been found not to be going to the picture.
  claim before print(_) {
    any goes_to_picture(stream, checked) returned false {
      stream == stdout_path and identical(checked, options)
    }
  }

  // Rule 1 is proved for a palette's keys, and those are all of the owner's.
  claim before fill(_, _, _, used, _) { used.keys == owners_keys(options) }

  // Rules 2, 3 and 4: following all that's printed gives the preview, and needs only the owner's
  // keys and paper.
  claim if succeeds {
    io.printed() is some(text)
      and last png.Encoder.finish(preview) returned _
      and are_right(text, preview, owners_keys(options), owners_paper(options))
  }

  // They're the same instructions if the printing then fails.
  claim before print(texts) {
    go_with_preview(texts, owners_keys(options), owners_paper(options))
  }

  // Rule 9: they end in the caption, just as it was written.
  claim before print(texts) { have_caption(texts, options) }

  // This comes first, since a shell's > has emptied the picture, and this says why.
  would_spoil = goes_to_picture(stdout_path, options) catch e { fail Failure.bad_input("{e}") }
  if would_spoil {
    fail Failure.bad_input("the instructions would be written to the picture's own file")
  }

  keys = choose_keys(options)
  layout = choose_layout(options, keys)
  texts = if keys == palette.usual.keys {
    type_portrait(options, layout, palette.usual)
  } else {
    type_portrait(options, layout, Palette(keys))
  }

  print(texts) catch e {
    fail Failure.write_failed("the instructions are incomplete: {e}")
  }
}

fn main() -> u8 {
  options = Options.read() catch e { return cli.report(e) }
  run(options) catch failure {
    (exit_code, message) = match failure {
      :bad_input(message) => (u8(2), message)
      :write_failed(message) => (u8(3), message)
    }

    print_message(options, message)
    return exit_code
  }

  0
}
