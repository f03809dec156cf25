// Decides what goes on the sheet, and then fills it.
import cores
import system
import ./caption { Caption }
import ./cutout { Cutout }
import ./failure { Failure }
import ./font { Key }
import ./layout { Layout, bad_caption, is_portraits_room }
import ./options { Options, owners_caption, owners_paper }
import ./palette { Palette }
import ./patch
import ./png
import ./portrait { Grid, Page }
import ./shapes { Shape }
import ./sheet { Band, Sheet, are_right }
import ./typing { follow }

// What's to be typed: the picture or the pet that's cut out of it, fitted to a page, and any
// caption.
pub type Plan { pet: Cutout?, page: Page, caption: Caption? }
  claim if @caption is some(name) { name.keys.size <= @page.grid.columns }

// Returns none if there are no shapes, and so the whole picture is typed.
fn find_pet(marked: [Shape], width: Size, height: Size) -> Cutout? {
  if marked.is_empty() { return none }

  pet = Cutout.of(marked, width, height) else fail Failure.bad_input(
    "the shapes keep no pixel of the picture, which is {width} by {height}"
  )

  pet
}

fn too_large(grid: Grid) -> Failure {
  :bad_input(
    "the portrait would be {grid.columns} by {grid.lines}, which is more than "
      + "{portrait.most_characters.with_commas()} characters (lower --columns or --lines)"
  )
}

// A part of what's typed, which is the pet if it's marked, and otherwise the whole picture.
fn typed_part<E>(
  pet: Cutout?,
  from: Size,
  to: Size,
  read_part: fn(Size, Size) -> List<u8> fails E,
) -> List<u8> {
  if pet is some(cut) { cut.part(from, to, read_part) } else { read_part(from, to) }
}

// `read_part` does what `Picture.part` does, for a picture of this width and height.
pub fn Plan.new<E: Copy>(
  options: Options,
  layout: Layout,
  palette: Palette,
  width: Size,
  height: Size,
  read_part: concurrent fn(Size, Size) -> List<u8> fails E,
) -> Plan {
  proved require layout.suits(options, palette.keys)
  claim if succeeds { result.suits(options, palette.keys) }
  claim before Page.new(_, _, _, room, _, _, _) { is_portraits_room(options, room) }

  pet = find_pet(options.shapes(), width, height)
  page = Page(
    pet?.width else width,
    pet?.height else height,
    pet,
    layout.room,
    options.gamma,
    palette.black(),
    (from, to) => typed_part(pet, from, to, read_part),
  ) catch portrait.TooLarge(e) {
    fail too_large(e.grid)
  }

  if layout.caption is some(name) {
    name.check_width(page.grid.columns) catch problem { fail bad_caption(problem) }
  }

  Plan { pet, page, caption: layout.caption }
}

// Whether it has the owner's caption, if any, and needs only these keys and the owner's paper.
pub spec fn Plan.suits(self, options: Options, keys: [Key]) -> Bool {
  paper = owners_paper(options)
  caption.is_read(@caption, owners_caption(options), keys)
    and keys.has(font.space)
    and @page.grid.columns <= paper.columns
    and @page.grid.lines + (if @caption is none { 0 } else { 2 }) <= paper.lines
}

// Whether these instructions and the last preview that was encoded make a finished sheet. Following
// them gives that preview (rule 2), needs only these keys (rule 3) and the owner's paper (rule 4),
// and ends in the owner's caption, if there is one, centered in the preview's width (rule 9).
pub spec fn is_finished(texts: [Text], options: Options, keys: [Key]) -> Bool {
  (text, name) = (sheet.joined(texts), owners_caption(options))
  last png.Encoder.finish(preview) returned _
    and are_right(text, preview, keys, owners_paper(options))
    and (name.size == 0 or caption.comes_last(follow(text), name, preview.size.0 / patch.width))
}

// Where the preview's file goes, a piece at a time.
pub trait Sink { add(edit self, bytes: [u8]) fails system.FsError }

type Output<S> { sink: S, sheet: Sheet }

// Works out the portrait's bands on all cores, and gives each to the sink while the later ones are
// made. The caption's band comes last. Returns the sink, and the instructions in parts.
pub fn Plan.fill<S: Sink + Owned, E: Copy>(
  self,
  take sink: S,
  options: ProofOnly<Options>,
  palette: Palette,
  read_part: concurrent fn(Size, Size) -> List<u8> fails E,
) -> (S, List<Text>) {
  proved require @suits(options, palette.keys)
  claim if succeeds { is_finished(result.1, options, palette.keys) }
  claim before Band.new(_, _, used, _) { used.keys == palette.keys }

  grid = @page.grid
  lines = grid.lines + if @caption is none { 0 } else { caption.added_lines }
  (empty, start) = Sheet.start(Grid { ..grid, lines })
  sink.add(start)
  var output = cores.fold(
    @page.bands(),
    :in_order,
    Output { sink, sheet: empty },
    first_line => Band(
      @page,
      first_line,
      palette,
      (from, to) => typed_part(@pet, from, to, read_part),
    ),
    (edit so_far, take band) => so_far.sheet.add(band, piece => so_far.sink.add(piece)),
  )

  spec above = output.sheet.bands
  proof sheet.page_stacks(above, grid, palette.keys)
  if @caption is some(name) {
    band = name.band(grid)
    proof sheet.one_more_stacks(above, band, grid.columns, palette.keys)
    output.sheet.add(band, piece => output.sink.add(piece))
  }

  spec bands = output.sheet.bands
  (end, texts) = output.sheet.finish(proof_only(palette.keys))
  output.sink.add(end)
  if @caption is some(name) {
    proof caption.reads_back(name, bands[bands.size - 1].typed, follow(sheet.joined(texts)))
  }

  (take output.sink, texts)
}
