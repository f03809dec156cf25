// Turns a picture into a grid of pairs, and draws what they'll look like.
part proofs/portrait

import cores
import ./contrast { Curve, Gamma, Middle, Tally }
import ./cutout { Cutout }
import ./font { Key }
import ./palette { Pair, Palette, is_best }
import ./patch
import ./picture { white }
import ./png
import ./scaling { Scaler, Strip, strip_height }
import ./strips
import ./tiles

// The only limit on the paper is the size of preview that a PNG can hold.
pub type Columns = Int where 1 <= it <= png.max_side / patch.width
pub type Lines = Int where 1 <= it <= png.max_side / patch.height

pub data Grid { columns: Columns, lines: Lines }

// The limit on a fitted portrait, whose preview then takes 240 MB. The claims spell out the owner's
// 1,000,000 (rule 10) in place of naming this, so that a slip here can't change them too.
pub const most_characters = 1_000_000

// What the portrait would have been. No smaller one is refused.
pub type TooLarge { pub readonly grid: Grid }
  claim @grid.columns * @grid.lines > 1_000_000

// A whole portrait, or some of its lines. The pairs go line by line.
pub data Portrait { grid: Grid, pairs: List<Pair> } where pairs.size == grid.columns * grid.lines

pub fn Portrait.line(self, line: Size) -> [Pair] {
  require line < @grid.lines
  claim never panics

  @pairs[line * @grid.columns..(line + 1) * @grid.columns]
}

// The largest grid on the paper that has the picture's shape, to the nearest character.
fn fit(width: Size, height: Size, paper: Grid) -> Grid {
  columns = F64(width) / F64(patch.width)
  lines = F64(height) / F64(patch.height)
  scale = min(F64(paper.columns) / columns, F64(paper.lines) / lines)
  Grid {
    columns: (columns * scale).round().to_int_clamped(1, paper.columns),
    lines: (lines * scale).round().to_int_clamped(1, paper.lines),
  }
}

// The picture, scaled to the paper, and the ink that each of its shades should get.
//
// A page with more pixels than its picture doesn't keep its strips, since scaling them again is
// quicker than filling that much memory.
pub type Page { pub readonly grid: Grid, scaler: Scaler, kept: List<Strip>?, curve: Curve }
  claim if @kept is some(kept) { start_at(kept, 0) }
  claim @grid.columns * @grid.lines <= 1_000_000  // Rule 10

// Whether these are the page's strips, in order, and start at the top of a line.
spec fn start_at(scaled: [Strip], line: Int) -> Bool {
  every at, strip in scaled { (strip.number - at) * strip_height == line * patch.height }
}

// The page is worked out in bands of four lines, which are just five strips.
pub const band_lines = 4
const band_strips = band_lines * patch.height / strip_height

// Where strips aren't kept, the sample of shades comes from one in this many.
const sample_step = 16

// Here and below, `read_part` does what `Picture.part` does, so that the picture needn't be in
// memory. It's called on all cores. If the picture is a cutout, `pet` says which shades count.
pub fn Page.new<E: Copy>(
  width: Size,
  height: Size,
  pet: Cutout?,
  paper: Grid,
  gamma: Gamma,
  black: u8,
  read_part: concurrent fn(Size, Size) -> List<u8> fails E,
) -> Page {
  claim if succeeds {
    result.grid.columns <= paper.columns and result.grid.lines <= paper.lines
  }

  // Rule 10: no work is begun on a larger one.
  claim before Scaler.new(_, _, across, down) { across * down <= 1_000_000 * patch.area }

  grid = fit(width, height, paper)
  if grid.columns * grid.lines > most_characters { fail TooLarge { grid } }

  scaler = Scaler(width, height, grid.columns * patch.width, grid.lines * patch.height)
  keeps_strips = grid.columns * grid.lines <= width * height / patch.area
  step = if keeps_strips { 1 } else { sample_step }
  scaled = scale_strips(scaler, step, read_part)
  middle = Middle.guess(strips.sample(scaled))

  var page = Page { grid, scaler, kept: if keeps_strips { scaled } else { none }, curve: [0; 256] }
  var counts = page.tally(pet, middle, read_part)
  if pet is none and not middle.can_be_lumped(counts) {
    counts = page.tally(pet, contrast.no_middle, read_part)
  }

  page.curve = contrast.curve_for(counts, gamma, black)
  page
}

// Scales one strip in each `step`, from the top one.
fn scale_strips<E: Copy>(
  scaler: Scaler,
  step: Size,
  read_part: concurrent fn(Size, Size) -> List<u8> fails E,
) -> List<Strip> {
  claim if succeeds and step == 1 { start_at(result, 0) }

  numbers = List.filled_by(scaler.strip_count().ceil_div(step), at => at * step)
  cores.map(numbers, number => scale_strip(scaler, number, read_part))
}

fn scale_strip<E>(
  scaler: Scaler,
  number: Size,
  read_part: fn(Size, Size) -> List<u8> fails E,
) -> Strip {
  claim if succeeds { result.number == number }

  (from, to) = scaler.old_pixels(number)
  scaler.strip(number, read_part(from, to))
}

// The first line of each band.
pub fn Page.bands(self) -> List<Size> {
  claim result.size == (@grid.lines + band_lines - 1) / band_lines
  claim every number, first_line in result { first_line == number * band_lines }

  List.filled_by(@grid.lines.ceil_div(band_lines), number => number * band_lines)
}

// Lends a band's strips to `use`.
inline fn Page.with_strips<R: Owned, E>(
  self,
  first_line: Size,
  read_part: fn(Size, Size) -> List<u8> fails E,
  use: fn([Strip]) -> R,
) -> R {
  first = first_line / band_lines * band_strips
  end = min(first + band_strips, @scaler.strip_count())
  if @kept is some(kept) { return use(kept[first..end]) }

  var scaled = List<Strip>()
  for number in first..end {
    invariant scaled.size == number - first
    invariant every at, strip in scaled { strip.number == first + at }

    scaled.push(scale_strip(@scaler, number, read_part))
  }

  use(scaled)
}

// Only a whole picture's middle shades are lumped. A pet's are each counted as themselves.
fn Page.tally<E: Copy>(
  self,
  pet: Cutout?,
  middle: Middle,
  read_part: concurrent fn(Size, Size) -> List<u8> fails E,
) -> Tally {
  (width, height) = (@grid.columns * patch.width, @grid.lines * patch.height)
  parts = cores.map(@bands(), first_line => @with_strips(first_line, read_part, scaled => {
    var counts = [0; 256]
    for at, strip in scaled {
      top = first_line * patch.height + at * strip_height
      rows = min(height - top, strip_height)
      if pet is some(cut) {
        for row in 0..rows {
          runs = cut.counted_runs(top + row, width, height)
          strips.add_runs(edit counts, strip.blocks, row, runs)
        }
      } else {
        strips.add_shades(edit counts, strip.blocks, rows, middle)
      }
    }

    counts
  }))

  var counts = [0; 256]
  for part in parts {
    for shade in 0..256 { counts[shade] += part[shade] }
  }

  counts
}

// Each pair is the best for its own part of the strips.
pub spec fn are_best(
  pairs: [Pair],
  columns: Columns,
  keys: [Key],
  scaled: [Strip],
  curve: Curve,
) -> Bool {
  every at, pair in pairs {
    is_best(pair, keys, strips.patch_at(scaled, curve, at / columns, at % columns))
  }
}

fn choose_pairs(scaled: [Strip], grid: Grid, curve: Curve, palette: Palette) -> List<Pair> {
  claim every pair in result { palette.pairs.has(pair) }
  claim are_best(result, grid.columns, palette.keys, scaled, curve)

  var pairs = List<Pair>(), patches = List.filled(grid.columns, tiles.blank)
  for line in 0..grid.lines {
    invariant pairs.size == line * grid.columns
    invariant are_best(pairs, grid.columns, palette.keys, scaled, curve)

    strips.cut_patches(scaled, line, curve, edit patches)
    for wanted in patches { pairs.push(palette.closest(wanted)) }
  }

  pairs
}

// The part of the portrait that's in the band that starts at `first_line`.
pub fn Page.band<E>(
  self,
  first_line: Size,
  palette: Palette,
  read_part: fn(Size, Size) -> List<u8> fails E,
) -> Portrait {
  claim if succeeds {
    result.grid.columns == @grid.columns
      and result.grid.lines == min(@grid.lines - first_line, band_lines)
  }

  claim if succeeds {
    every pair in result.pairs { palette.pairs.has(pair) }
  }

  // Rule 1: each pair is the best for its own patch of the scaled picture.
  claim if succeeds and first_line % band_lines == 0 {
    any choose_pairs(scaled, _, _, _) returned _ {
      start_at(scaled, first_line)
        and are_best(result.pairs, @grid.columns, palette.keys, scaled, @curve)
    }
  }

  grid = Grid { columns: @grid.columns, lines: min(@grid.lines - first_line, band_lines) }
  pairs = @with_strips(first_line, read_part, scaled => choose_pairs(scaled, grid, @curve, palette))
  Portrait { grid, pairs }
}

// A line of the preview, as rows that each start with a 0 for the PNG. This is its byte at `at`.
pub spec fn preview_byte(pairs: [Pair], at: Int) -> u8 {
  opaque

  stride = pairs.size * patch.width + 1
  (x, y) = (at % stride - 1, at / stride)
  if not (0 <= x and 0 <= y < patch.height) { return 0 }
  pair = pairs.get(x / patch.width) else return 0
  white - pair.ink()[y * patch.width + x % patch.width]
}

pub spec fn is_drawn(rows: [u8], pairs: [Pair]) -> Bool {
  rows.size == (pairs.size * patch.width + 1) * patch.height
    and every at, byte in rows { byte == preview_byte(pairs, at) }
}

// Draws one line's pairs on rows that each start with a byte for the PNG.
simd fn draw_line(pairs: [Pair], edit rows: [u8]) {
  proved require rows.size == (pairs.size * patch.width + 1) * patch.height
  proved require every byte in rows { byte == 0 }
  claim is_drawn(rows, pairs)

  stride = pairs.size * patch.width + 1
  for column, pair in pairs {
    var shades = pair.ink()
    for at in 0..patch.area { shades[at] = white - shades[at] }

    var start = 1 + column * patch.width
    for y in 0..patch.height {
      invariant start == 1 + column * patch.width + y * stride
      invariant is_drawn_up_to(rows, pairs, column, y)

      rows[start..start + patch.width].copy_from(shades[y * patch.width..(y + 1) * patch.width])
      start += stride
    }
  }
}

// The rows of some lines of the preview.
pub spec fn Portrait.preview_up_to(self, lines: Int) -> [u8] {
  if not (0 < lines <= @grid.lines) { return [] }
  pairs = @pairs[(lines - 1) * @grid.columns..lines * @grid.columns]
  size = (@grid.columns * patch.width + 1) * patch.height
  @preview_up_to(lines - 1) + range_list(0, size).map(at => preview_byte(pairs, at))
}

// The preview's rows.
pub fn Portrait.draw(self) -> png.Rows {
  claim result.bytes == @preview_up_to(@grid.lines)

  width = @grid.columns * patch.width
  size = (width + 1) * patch.height
  png.Rows.drawn(width, @grid.lines * patch.height, (edit rows) => {
    for line in 0..@grid.lines {
      invariant rows[..line * size] == @preview_up_to(line)
      invariant every at in line * size..rows.size { rows[at] == 0 }

      draw_line(@line(line), edit rows.chunk(line, size))
    }
  })
}
