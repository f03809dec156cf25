// Changes a picture's size. Each new pixel is a weighted mean of the old ones around it.
//
// The work goes in strips of 16 new rows. The old rows are blended down, and the result is turned
// so that each of its columns is a vector. Blending across then takes all 16 rows at once. Every
// sum is added up in the same order as in a plain loop, so it has the same rounding.

pub const strip_height = 16
pub const block_width = 4

// Four columns of a strip, row by row.
pub type Block = [u8; block_width * strip_height]

// Sixteen rows of the new picture. Its number, from 0 at the top, lets a proof say where it
// belongs.
pub type Strip { pub readonly blocks: List<Block>, pub readonly number: ProofOnly<Size> }

// The old rows are blended this many pixels at a time.
const span = 128

type Vector = [F32; 16]
type Square = [Vector; 16]

const squares_per_span = span / 16

// An old row that goes into a new one. `start` counts from the first pixel that its strip needs.
type Tap { start: Size, weight: F32 }

// For each block, the first old column that goes into each of its four new ones, and then the
// weights of `taps` old columns from there. They end with zeros where fewer are needed.
type Across {
  firsts: List<[Size; block_width]>,
  spread: Size,  // the farthest that a block's firsts are apart
  taps: Size,
  weights: List<[F32; block_width]>,
}

// How the new rows or the new columns lie over the old.
type Axis { old_size: Size, new_size: Size }

fn Axis.scale(self) -> F64 { F64(@old_size) / F64(@new_size) }
fn Axis.center(self, at: Int) -> F64 { (F64(at) + 0.5) * @scale() }

// When shrinking, the weights reach as far as the next new pixel, so that no old one is skipped.
fn Axis.reach(self) -> F64 { max(@scale(), 1.0) }

fn Axis.first(self, at: Int) -> Size {
  (@center(at) - @reach()).round().to_int_clamped(0, @old_size)
}

fn Axis.end(self, at: Int) -> Size {
  (@center(at) + @reach()).round().to_int_clamped(0, @old_size)
}

// Passes on each old row or column that goes into a new one, with its weight. The weights fall off
// in a straight line, and add up to 1.
inline fn Axis.each_weight(self, at: Int, use: fn(Size, F32)) {
  (center, reach, first, end) = (@center(at), @reach(), @first(at), @end(at))
  var total = 0.0
  for old_at in first..end { total += weight_at(old_at, center, reach) }
  for old_at in first..end { use(old_at, F32(weight_at(old_at, center, reach) / total)) }
}

fn weight_at(old_at: Int, center: F64, reach: F64) -> F64 {
  reach - (F64(old_at) + 0.5 - center).abs()
}

// The last column is repeated, to fill up its block.
simd fn Across.new(axis: Axis) -> Across {
  var firsts = List<[Size; block_width]>.filled(axis.new_size.ceil_div(block_width), [0; 4])
  var taps: Size = 0
  for x in 0..firsts.size * block_width {
    at = min(x, axis.new_size - 1)
    firsts[x / block_width][x % block_width] = axis.first(at)
    taps = max(taps, axis.end(at) - axis.first(at))
  }

  var weights = List.filled(firsts.size * taps, [F32(0); block_width])
  for x in 0..axis.new_size {
    (block, part) = (x / block_width, x % block_width)
    axis.each_weight(x, (old_x, weight) => {
      weights[block * taps + old_x - firsts[block][part]][part] = weight
    })
  }

  var spread: Size = 0
  for block in firsts { spread = max(spread, block[block_width - 1] - block[0]) }

  Across { firsts, spread, taps, weights }
}

pub type Scaler { old_width: Size, down: Axis, across: Across }

pub fn Scaler.new(old_width: Size, old_height: Size, width: Size, height: Size) -> Scaler {
  across = Across(Axis { old_size: old_width, new_size: width })
  Scaler { old_width, down: Axis { old_size: old_height, new_size: height }, across }
}

pub fn Scaler.strip_count(self) -> Size { @down.new_size.ceil_div(strip_height) }

// Where the old rows that go into a strip start and end, among the picture's pixels. The end has
// some to spare, which may be past the picture's, and can hold anything.
pub fn Scaler.old_pixels(self, strip: Size) -> (Size, Size) {
  last = min((strip + 1) * strip_height, @down.new_size) - 1
  (@down.first(strip * strip_height) * @old_width, @down.end(last) * @old_width + span)
}

// Interleaves the first or the second halves of two vectors.
inline fn zip(a: Vector, b: Vector, half: Int) -> Vector {
  var both = [F32(0); 16]
  for k in 0..16 {
    both[k] = if k % 2 == 0 { a[half + k / 2] } else { b[half + k / 2] }
  }

  both
}

// Four of these shuffles swap a square's rows and columns.
inline fn riffle(rows: Square) -> Square {
  var out = [[F32(0); 16]; 16]
  for r in 0..8 {
    out[2 * r] = zip(rows[r], rows[r + 8], 0)
    out[2 * r + 1] = zip(rows[r], rows[r + 8], 8)
  }

  out
}

// Blends `span` old columns down, from the one that `pixels` starts at, and turns them.
simd fn blend_down(
  pixels: [u8],
  rows: [List<Tap>],
  edit squares: [Square; squares_per_span],
  edit columns: [Vector],
) {
  require rows.size <= strip_height, columns.size == span

  for row, taps in rows {
    var sums = [[F32(0); 16]; squares_per_span]
    for tap in taps {
      shades = pixels[tap.start..tap.start + span]
      for part in 0..squares_per_span {
        for k in 0..16 { sums[part][k] += F32(shades[part * 16 + k]) * tap.weight }
      }
    }

    for part in 0..squares_per_span { squares[part][row] = sums[part] }
  }

  for part, square in squares[..] {
    turned = riffle(riffle(riffle(riffle(square))))
    for x in 0..16 { columns[part * 16 + x] = turned[x] }
  }
}

// Blends four new columns, each from as many old ones as there are weights. `columns` starts at the
// old column `base`.
inline fn blend_across(
  columns: [Vector],
  firsts: [Size; 4],
  base: Size,
  weights: [[F32; 4]],
) -> Block {
  a = columns[firsts[0] - base..firsts[0] - base + weights.size]
  b = columns[firsts[1] - base..firsts[1] - base + weights.size]
  c = columns[firsts[2] - base..firsts[2] - base + weights.size]
  d = columns[firsts[3] - base..firsts[3] - base + weights.size]
  var sums = [[F32(0.5); 16]; block_width]  // The conversion below rounds down.
  for tap, weight in weights {
    for k in 0..16 {
      sums[0][k] += a[tap][k] * weight[0]
      sums[1][k] += b[tap][k] * weight[1]
      sums[2][k] += c[tap][k] * weight[2]
      sums[3][k] += d[tap][k] * weight[3]
    }
  }

  var words = [u32(0); 16]
  for part in 0..block_width {
    for k in 0..16 {
      words[k] |= u32(sums[part][k].to_int_clamped(0, 255)) << u32(8 * part)
    }
  }

  var block: Block = [0; 64]
  for k in 0..16 { block.store_le32(4 * k, words[k]) }
  block
}

fn Scaler.taps_down(self, strip: Size) -> List<List<Tap>> {
  top = strip * strip_height
  first = @down.first(top)
  List.filled_by(min(strip_height, @down.new_size - top), row => {
    var taps = List<Tap>()
    @down.each_weight(top + row, (old_y, weight) => {
      taps.push(Tap { start: (old_y - first) * @old_width, weight })
    })

    taps
  })
}

// Makes one strip of the new picture. `pixels` has its `old_pixels`.
pub simd fn Scaler.strip(self, number: Size, pixels: [u8]) -> Strip {
  claim result.number == number

  (rows, taps) = (@taps_down(number), @across.taps)
  var blocks = List<Block>(), squares = [[[F32(0); 16]; 16]; squares_per_span]
  blocks.reserve(@across.firsts.size)

  // This window holds the old columns from `base` to `end`, and is small enough to stay in cache.
  var window = List.filled(@across.spread + taps + span, [F32(0); 16])
  var base: Size = 0, end: Size = 0
  var weights = @across.weights[..]
  for firsts in @across.firsts {
    while end < firsts[block_width - 1] + taps {
      if base < firsts[0] { window.copy_items(firsts[0] - base, 0, end - firsts[0]) }
      base = firsts[0]

      // Past the picture's edge the weights are 0, so it doesn't matter what the window holds.
      if end < @old_width {
        blend_down(pixels[end..], rows, edit squares, edit window[end - base..][..span])
      }

      end += span
    }

    blocks.push(blend_across(window, firsts, base, weights[..taps]))
    weights = weights[taps..]
  }

  Strip { blocks, number: proof_only(number) }
}
