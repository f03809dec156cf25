// Turns a picture into a grid of pairs, and draws what they'll look like.
import parallel
import ./contrast { Curve, Gamma }
import ./palette { Pair, Palette }
import ./patch { Patch }
import ./picture { Picture, white }
import ./png
import ./scaling
import ./tiles

// The only limit on the paper is the size of preview that a PNG can hold.
pub type Columns = Int where 1 <= it <= png.max_side / patch.width
pub type Lines = Int where 1 <= it <= png.max_side / patch.height

pub data Grid { columns: Columns, lines: Lines }

// The pairs go line by line.
pub data Portrait { grid: Grid, pairs: List<Pair> } where pairs.size == grid.columns * grid.lines

pub fn Portrait.line(self, line: Size) -> [Pair] {
  @pairs[line * @grid.columns..(line + 1) * @grid.columns]
}

// The largest grid on the paper that has the picture's shape, to the nearest character.
fn fit(width: Size, height: Size, paper: Grid) -> Grid {
  columns = F64(width) / F64(patch.width)
  lines = F64(height) / F64(patch.height)
  scale = min(F64(paper.columns) / columns, F64(paper.lines) / lines)
  Grid {
    columns: (columns * scale).round().to_int_clamped(1, paper.columns),
    lines: (lines * scale).round().to_int_clamped(1, paper.lines),
  }
}

// The ink that one character's part of the page should get.
fn cut_patch(page: Picture, curve: Curve, column: Size, line: Size) -> Patch {
  var wanted = patch.blank
  for y in 0..patch.height {
    shades = page.row(line * patch.height + y)[column * patch.width..(column + 1) * patch.width]
    for x in 0..patch.width { wanted[y * patch.width + x] = curve[shades[x]] }
  }

  wanted
}

pub fn compose(source: Picture, paper: Grid, gamma: Gamma, palette: Palette) -> Portrait {
  claim result.grid.columns <= paper.columns and result.grid.lines <= paper.lines
  claim every pair in result.pairs { palette.pairs.has(pair) }

  grid = fit(source.width, source.height, paper)
  page = scaling.resize(source, grid.columns * patch.width, grid.lines * patch.height)
  curve = contrast.curve_for(page, gamma, palette.black())
  pairs = parallel.filled_by(grid.columns * grid.lines, at => {
    palette.closest(tiles.of(cut_patch(page, curve, at % grid.columns, at / grid.columns)))
  })

  Portrait { grid, pairs }
}

pub fn Portrait.preview(self) -> Picture {
  var pixels = List<u8>()
  for line in 0..@grid.lines {
    inks = @line(line).map(pair => pair.ink())
    for y in 0..patch.height {
      for ink in inks {
        for x in 0..patch.width { pixels.push(white - ink[y * patch.width + x]) }
      }
    }
  }

  Picture { width: @grid.columns * patch.width, height: @grid.lines * patch.height, pixels }
}
