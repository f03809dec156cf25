// Turns a picture into a grid of pairs, and draws what they'll look like.
import parallel
import ./contrast { Gamma }
import ./palette { Pair, Palette }
import ./patch
import ./picture { Picture, white }
import ./png
import ./scaling { Scaler, strip_height }
import ./strips
import ./tiles

// The only limit on the paper is the size of preview that a PNG can hold.
pub type Columns = Int where 1 <= it <= png.max_side / patch.width
pub type Lines = Int where 1 <= it <= png.max_side / patch.height

pub data Grid { columns: Columns, lines: Lines }

// The pairs go line by line.
pub data Portrait { grid: Grid, pairs: List<Pair> } where pairs.size == grid.columns * grid.lines

pub fn Portrait.line(self, line: Size) -> [Pair] {
  @pairs[line * @grid.columns..(line + 1) * @grid.columns]
}

// The largest grid on the paper that has the picture's shape, to the nearest character.
fn fit(width: Size, height: Size, paper: Grid) -> Grid {
  columns = F64(width) / F64(patch.width)
  lines = F64(height) / F64(patch.height)
  scale = min(F64(paper.columns) / columns, F64(paper.lines) / lines)
  Grid {
    columns: (columns * scale).round().to_int_clamped(1, paper.columns),
    lines: (lines * scale).round().to_int_clamped(1, paper.lines),
  }
}

pub fn compose(source: Picture, paper: Grid, gamma: Gamma, palette: Palette) -> Portrait {
  claim result.grid.columns <= paper.columns and result.grid.lines <= paper.lines
  claim every pair in result.pairs { palette.pairs.has(pair) }

  grid = fit(source.width, source.height, paper)
  height = grid.lines * patch.height
  scaler = Scaler(source.width, source.height, grid.columns * patch.width, height)
  page = parallel.filled_by(scaler.strip_count(), number => {
    (from, to) = scaler.old_pixels(number)
    scaler.strip(number, concat([source.pixels[from..to], [u8(0); scaling.span]]))
  })

  var counts = [0; 256]
  tallies = parallel.filled_by(page.size, number => {
    strips.tally(page[number], min(height - number * strip_height, strip_height))
  })

  for part in tallies {
    for shade in 0..256 { counts[shade] += part[shade] }
  }

  curve = contrast.curve_for(counts, gamma, palette.black())
  lines = parallel.filled_by(grid.lines, line => {
    var patches = List.filled(grid.columns, tiles.blank)
    strips.cut_patches(page, line, curve, edit patches)
    patches.map(wanted => palette.closest(wanted))
  })

  Portrait { grid, pairs: lines.flatten() }
}

pub fn Portrait.preview(self) -> Picture {
  var pixels = List<u8>()
  for line in 0..@grid.lines {
    inks = @line(line).map(pair => pair.ink())
    for y in 0..patch.height {
      for ink in inks {
        for x in 0..patch.width { pixels.push(white - ink[y * patch.width + x]) }
      }
    }
  }

  Picture { width: @grid.columns * patch.width, height: @grid.lines * patch.height, pixels }
}
