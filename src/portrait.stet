// Turns a picture into a grid of pairs, and draws what they'll look like.
import cores
import ./contrast { Curve, Gamma, Middle, Tally }
import ./palette { Pair, Palette }
import ./patch
import ./picture { white }
import ./png
import ./scaling { Scaler, strip_height }
import ./strips { Strip }
import ./tiles

// The only limit on the paper is the size of preview that a PNG can hold.
pub type Columns = Int where 1 <= it <= png.max_side / patch.width
pub type Lines = Int where 1 <= it <= png.max_side / patch.height

pub data Grid { columns: Columns, lines: Lines }

// A whole portrait, or some of its lines. The pairs go line by line.
pub data Portrait { grid: Grid, pairs: List<Pair> } where pairs.size == grid.columns * grid.lines

pub fn Portrait.line(self, line: Size) -> [Pair] {
  @pairs[line * @grid.columns..(line + 1) * @grid.columns]
}

// The largest grid on the paper that has the picture's shape, to the nearest character.
fn fit(width: Size, height: Size, paper: Grid) -> Grid {
  columns = F64(width) / F64(patch.width)
  lines = F64(height) / F64(patch.height)
  scale = min(F64(paper.columns) / columns, F64(paper.lines) / lines)
  Grid {
    columns: (columns * scale).round().to_int_clamped(1, paper.columns),
    lines: (lines * scale).round().to_int_clamped(1, paper.lines),
  }
}

// The picture, scaled to the paper, and the ink that each of its shades should get.
pub type Page { pub readonly grid: Grid, strips: List<Strip>, curve: Curve }

// `read_part` is called on all cores, and does what `Picture.part` does, so the picture needn't be
// in memory.
pub fn Page.new<E: Copy>(
  width: Size,
  height: Size,
  paper: Grid,
  gamma: Gamma,
  black: u8,
  read_part: concurrent fn(Size, Size) -> List<u8> fails E,
) -> Page {
  claim if succeeds {
    result.grid.columns <= paper.columns and result.grid.lines <= paper.lines
  }

  grid = fit(width, height, paper)
  scaler = Scaler(width, height, grid.columns * patch.width, grid.lines * patch.height)
  scaled = cores.map(List.filled_by(scaler.strip_count(), number => number), number => {
    (from, to) = scaler.old_pixels(number)
    scaler.strip(number, read_part(from, to))
  })

  var page = Page { grid, strips: scaled, curve: [0; 256] }
  middle = Middle.guess(strips.sample(page.strips))
  var counts = page.tally(middle)
  if not middle.can_be_lumped(counts) { counts = page.tally(contrast.no_middle) }
  page.curve = contrast.curve_for(counts, gamma, black)
  page
}

// The page is worked out in bands of four lines, which are just five strips.
const band_lines = 4
const band_strips = band_lines * patch.height / strip_height

// The first line of each band.
pub fn Page.bands(self) -> List<Size> {
  List.filled_by(@grid.lines.ceil_div(band_lines), number => number * band_lines)
}

fn Page.band_strips(self, first_line: Size) -> [Strip] {
  @strips[first_line / band_lines * band_strips..].first_items(band_strips)
}

fn Page.tally(self, middle: Middle) -> Tally {
  parts = cores.map(@bands(), first_line => {
    var counts = [0; 256]
    for at, strip in @band_strips(first_line) {
      rows_left = (@grid.lines - first_line) * patch.height - at * strip_height
      strips.add_shades(edit counts, strip, min(rows_left, strip_height), middle)
    }

    counts
  })

  var counts = [0; 256]
  for part in parts {
    for shade in 0..256 { counts[shade] += part[shade] }
  }

  counts
}

// The part of the portrait that's in the band that starts at `first_line`.
pub fn Page.band(self, first_line: Size, palette: Palette) -> Portrait {
  claim result.grid.columns == @grid.columns and first_line + result.grid.lines <= @grid.lines
  claim every pair in result.pairs { palette.pairs.has(pair) }

  grid = Grid { columns: @grid.columns, lines: min(@grid.lines - first_line, band_lines) }
  scaled = @band_strips(first_line)

  var pairs = List<Pair>(), patches = List.filled(grid.columns, tiles.blank)
  for line in 0..grid.lines {
    strips.cut_patches(scaled, line, @curve, edit patches)
    for wanted in patches { pairs.push(palette.closest(wanted)) }
  }

  Portrait { grid, pairs }
}

// Pairs are drawn this many at a time, which stay in the cache.
const batch = 32

// Draws one line's pairs on rows that each start with a byte for the PNG.
simd fn draw_line(pairs: [Pair], edit rows: [u8]) {
  var shades = [patch.blank; batch]
  for number, some_pairs in pairs.chunks(batch) {
    for at, pair in some_pairs {
      ink = pair.ink()
      for k in 0..patch.area { shades[at][k] = white - ink[k] }
    }

    for y in 0..patch.height {
      start = y * (pairs.size * patch.width + 1) + 1 + number * batch * patch.width
      edit row = rows[start..start + some_pairs.size * patch.width]
      for at, shade in shades[..some_pairs.size] {
        row[at * patch.width..(at + 1) * patch.width].copy_from(
          shade[y * patch.width..(y + 1) * patch.width]
        )
      }
    }
  }
}

// The preview's rows.
pub fn Portrait.draw(self) -> png.Rows {
  width = @grid.columns * patch.width
  png.Rows.drawn(width, @grid.lines * patch.height, (edit rows) => {
    for line in 0..@grid.lines {
      draw_line(@line(line), edit rows.chunk(line, (width + 1) * patch.height))
    }
  })
}
