// Puts the instructions and the preview together, band by band, so that they always agree.
part proofs/sheet

import ./font { Key }
import ./instructions { has_struck }
import ./palette { Palette, is_typable }
import ./patch
import ./png
import ./portrait { Grid, Page, Portrait, band_lines }
import ./typing { follow }

// What a few lines of the portrait, or a caption's, add to the instructions and to the preview.
pub type Band {
  pub readonly first_line: Size,
  pub readonly text: Text,
  rows: png.Rows,
  pub readonly typed: ProofOnly<Portrait>,
}
  claim @text.starts_with("\nLine ") and strikes(@text, @typed, @first_line)
  claim @rows.bytes == typing.paper(follow(@text), @typed.grid.columns)

pub spec fn strikes(text: [u8], typed: Portrait, first_line: Int) -> Bool {
  follow(text).size == typed.grid.lines
    and every at, line in follow(text) { has_struck(line, first_line + at + 1, typed.line(at)) }
}

pub fn Band.of(typed: Portrait, first_line: Size) -> Band {
  claim result.typed == typed and result.first_line == first_line

  (rows, text) = (typed.draw(), instructions.write(typed, first_line))
  proof paper_is_preview(follow(text), typed, first_line, typed.grid.lines)
  Band { first_line, text, rows, typed: proof_only(typed) }
}

pub fn Band.new<E>(
  page: Page,
  first_line: Size,
  palette: Palette,
  read_part: fn(Size, Size) -> List<u8> fails E,
) -> Band {
  claim if succeeds { result.is_page_part(page.grid, palette.keys, first_line) }

  // It's the band of the page that rule 1 is proved for.
  claim if succeeds {
    any Page.band(from, line, used, _) returned typed {
      identical(from, page)
        and line == first_line
        and identical(used, palette)
        and typed == result.typed
    }
  }

  Band.of(page.band(first_line, palette, read_part), first_line)
}

pub spec fn Band.end(self) -> Int { @first_line + @typed.grid.lines }

// Whether this is a part of a sheet that starts at `first_line`, and has only these keys.
pub spec fn Band.is_part(self, columns: Int, keys: [Key], first_line: Int) -> Bool {
  opaque

  @first_line == first_line
    and @typed.grid.columns == columns
    and every pair in @typed.pairs { is_typable(pair, keys) }
}

// The same for a band of the portrait, which is four lines tall unless it's the last.
pub spec fn Band.is_page_part(self, grid: Grid, keys: [Key], first_line: Int) -> Bool {
  opaque

  @is_part(grid.columns, keys, first_line) and @end() == min(first_line + band_lines, grid.lines)
}

// The line that the first `count` bands end at.
pub spec fn end_of(bands: [Band], count: Int) -> Int { bands.get(count - 1)?.end() else 0 }

// Whether each band starts where the one before it ends, and has only these keys.
pub spec fn are_stacked(bands: [Band], columns: Int, keys: [Key]) -> Bool {
  every at, band in bands { band.is_part(columns, keys, end_of(bands, at)) }
}

pub spec fn joined(texts: [Text]) -> [u8] { texts.flat_map(text => text.bytes) }

// Whether some instructions have this many lines, in order, and need only these columns and keys.
pub spec fn can_be_typed(text: [u8], lines: Int, columns: Int, keys: [Key]) -> Bool {
  follow(text).size == lines
    and every at, line in follow(text) { line.can_be_typed(at + 1, columns, keys) }
}

// The bands of a portrait and its caption so far.
pub type Sheet {
  texts: List<Text>,
  encoder: png.Encoder,
  pub readonly grid: Grid,
  pub readonly bands: ProofOnly<List<Band>>,
}
  claim joined(@texts) == @bands.flat_map(band => band.text.bytes)
  claim @encoder.rows == @bands.flat_map(band => band.rows.bytes)
  claim @encoder.size == (@grid.columns * patch.width, @grid.lines * patch.height)

// Returns the start of the preview's file too.
pub fn Sheet.start(grid: Grid) -> (Sheet, List<u8>) {
  claim result.0.grid == grid and result.0.bands.size == 0

  (encoder, start) = png.Encoder.start(grid.columns * patch.width, grid.lines * patch.height)
  (Sheet { texts: [], encoder, grid, bands: proof_only([]) }, start)
}

// Adds the next band, and passes its part of the preview's file to `write`.
pub fn Sheet.add<E>(edit self, take band: Band, write: fn([u8]) fails E) {
  claim @grid == old @grid and @bands == old @bands + [old band]

  @bands = proof_only(@bands + [band])
  @texts.push(band.text)
  @encoder.add(band.rows, write)
}

// Whether following some instructions gives just the picture that an encoder was given (rule 2),
// and needs only these keys (rule 3) and this paper (rule 4).
pub spec fn are_right(text: [u8], preview: png.Encoder, keys: [Key], paper: Grid) -> Bool {
  opaque

  (columns, lines) = (preview.size.0 / patch.width, preview.size.1 / patch.height)
  preview.size == (columns * patch.width, lines * patch.height)
    and preview.rows == typing.paper(follow(text), columns)
    and can_be_typed(text, lines, columns, keys)
    and 1 <= columns <= paper.columns
    and 1 <= lines <= paper.lines
}

// Whether the last lines that are typed are these, and come after at least one other.
pub spec fn ends_with(lines: [typing.Line], typed: Portrait) -> Bool {
  first = lines.size - typed.grid.lines
  first >= 1 and every at in 0..typed.grid.lines {
    has_struck(lines[first + at], first + at + 1, typed.line(at))
  }
}

// Returns the end of the preview's file, and the instructions in parts.
pub fn Sheet.finish(take self, keys: ProofOnly<List<Key>>) -> (List<u8>, List<Text>) {
  proved require are_stacked(@bands, @grid.columns, keys)
  proved require end_of(@bands, @bands.size) == @grid.lines
  claim last png.Encoder.finish(preview) returned _
    and are_right(joined(result.1), preview, keys, old @grid)
  claim follow(joined(result.1)) == (old @bands).flat_map(band => follow(band.text))
  claim last png.Encoder.finish(preview) returned _
    and preview.size.0 == (old @grid).columns * patch.width
  claim if (old @bands).last() is some(band) and band.first_line >= 1 {
    ends_with(follow(joined(result.1)), band.typed)
  }

  heading = instructions.heading(@grid)
  proof typing.nothing_is_typed(heading)
  proof bands_follow(heading, @bands, @grid, keys, @bands.size)
  (@encoder.finish(), [heading] + @texts)
}
