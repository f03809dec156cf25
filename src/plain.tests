// The plain version of each step, which the tests compare the fast one with. It shares no code
// with that one, and has to stay so.
import crc
import ./picture { Picture, white }
import ./shapes { Point, Shape }

// The ray goes straight up, where the fast version's goes along a row. The spot is in half pixels.
fn outline_holds(points: [Point], x: Int, y: Int) -> Bool {
  var crossed = 0
  for at, a in points {
    b = points[(at + 1) % points.size]
    (left, right) = if a.x < b.x { (a, b) } else { (b, a) }
    if not (2 * left.x < x < 2 * right.x) { continue }

    below = (y - 2 * left.y) * (right.x - left.x) - (x - 2 * left.x) * (right.y - left.y)
    if below == 0 { return true }
    if below > 0 { crossed += 1 }
  }

  crossed % 2 == 1
}

// Whether a pixel's center is inside a shape, or on its edge.
pub fn keeps(shape: Shape, column: Int, row: Int) -> Bool {
  (x, y) = (2 * column + 1, 2 * row + 1)
  match shape {
    :box(frame) =>
      0 <= x - 2 * frame.left <= 2 * frame.width and 0 <= y - 2 * frame.top <= 2 * frame.height
    :oval(frame) => {
      (w, h) = (i128(frame.width), i128(frame.height))
      (across, down) = ((x - 2 * frame.left - w) * h, (y - 2 * frame.top - h) * w)
      across * across + down * down <= w * w * h * h
    }
    :outline(outline) => outline_holds(outline.points, x, y)
  }
}

// A trimmed picture, and whether each of its pixels is kept.
pub data Pet { picture: Picture, is_kept: List<Bool> }

pub fn cut_out(source: Picture, marked: [Shape]) -> Pet? {
  kept = List
    .filled_by(source.pixels.size, at => (at % source.width, at / source.width))
    .filter(((x, y)) => marked.any(shape => keeps(shape, x, y)))
  (xs, ys) = (kept.map(pixel => pixel.0), kept.map(pixel => pixel.1))
  (left, top, right, bottom) = (try xs.min(), try ys.min(), try xs.max(), try ys.max())
  (width, height) = (right - left + 1, bottom - top + 1)

  var pixels = List.filled(width * height, white), is_kept = List.filled(width * height, false)
  for (x, y) in kept {
    pixels[(y - top) * width + x - left] = source.row(y)[x]
    is_kept[(y - top) * width + x - left] = true
  }

  Pet { picture: Picture { width, height, pixels }, is_kept }
}

// The old rows or columns that go into one new one, from `first` on. The weights add up to 1.
type Blend { first: Size, weights: List<F32> }

// The weights fall off in a straight line. When shrinking they reach as far as the next new pixel,
// so that no old one is skipped.
fn blend_for(at: Int, old_size: Size, new_size: Size) -> Blend {
  scale = F64(old_size) / F64(new_size)
  center = (F64(at) + 0.5) * scale
  reach = max(scale, 1.0)
  first = (center - reach).round().to_int_clamped(0, old_size)
  end = (center + reach).round().to_int_clamped(0, old_size)

  weights = List.filled_by(end - first, k => reach - (F64(first + k) + 0.5 - center).abs())
  total = weights.sum()
  Blend { first, weights: weights.map(weight => F32(weight / total)) }
}

fn add_row(edit sums: [F32], row: [u8], weight: F32) {
  require row.size == sums.size

  for x in 0..sums.size { sums[x] += F32(row[x]) * weight }
}

fn fill_row(edit row: [u8], source: Picture, down: Blend, across: [Blend]) {
  var sums = List.filled(source.width, F32(0))
  for k, weight in down.weights { add_row(edit sums, source.row(down.first + k), weight) }

  for x, blend in across {
    var sum: F32 = 0.5  // The conversion below rounds down.
    for k, weight in blend.weights { sum += sums[blend.first + k] * weight }
    row[x] = u8(sum.to_int_clamped(0, 255))
  }
}

pub fn resize(source: Picture, width: Size, height: Size) -> Picture {
  require width >= 1, height >= 1

  var pixels = List.filled(width * height, white)
  across = List.filled_by(width, x => blend_for(x, source.width, width))
  pixels.parallel_chunks(width, (first, edit row) => {
    fill_row(edit row, source, blend_for(first / width, source.height, height), across)
  })

  Picture { width, height, pixels }
}

// Walks along the old pixels, until one ends after the new pixel's center.
fn old_pixel_under(at: Int, old_size: Size, new_size: Size) -> Int {
  var old_at = 0
  while 2 * (old_at + 1) * new_size <= (2 * at + 1) * old_size { old_at += 1 }
  old_at
}

// Whether a pixel counts, once the pet has been scaled to this size.
pub fn Pet.counts(self, x: Int, y: Int, width: Size, height: Size) -> Bool {
  old_x = old_pixel_under(x, @picture.width, width)
  @is_kept[old_pixel_under(y, @picture.height, height) * @picture.width + old_x]
}

// Returns the shades to treat as black and as white. The darkest and the lightest hundredth of the
// pixels don't count, so that a speck or a glint can't flatten the rest.
fn extremes(source: Picture) -> (Int, Int) {
  var counts = [0; 256]
  for shade in source.pixels { counts[shade] += 1 }

  outliers = source.pixels.size / 100
  var low = 0, high = Int(white)
  while counts[..low + 1].sum() <= outliers { low += 1 }
  while counts[high..].sum() <= outliers { high -= 1 }
  if high - low < 16 { (0, white) } else { (low, high) }
}

// Stretches the picture's shades from bare paper to `darkest`, the most ink that can be typed.
pub fn curve_for(source: Picture, gamma: F64, darkest: u8) -> [u8; 256] {
  (low, high) = extremes(source)
  var curve: [u8; 256] = [0; 256]
  for shade in 0..high {
    lightness = (F64(max(shade, low) - low) / F64(high - low)).pow(1.0 / gamma)
    curve[shade] = u8(((1.0 - lightness) * F64(darkest)).round().to_int_clamped(0, darkest))
  }

  curve
}

const signature: [u8; 8] = [0x89, 'P', 'N', 'G', '\r', '\n', 0x1a, '\n']
const zlib_header: [u8; 2] = [0x78, 0x01]
const max_block_size = 65_535
const no_filter: u8 = 0

fn add_chunk(edit file: List<u8>, kind: Str, body: [u8]) {
  file.put_be32(u32(body.size))
  file.extend(kind)
  file.extend(body)
  file.put_be32(crc.crc32(crc.crc32(0, kind), body))
}

fn header(picture: Picture) -> List<u8> {
  var body = List<u8>()
  body.put_be32(u32(picture.width))
  body.put_be32(u32(picture.height))
  body.extend([8, 0, 0, 0, 0])  // 8 bits of gray, with the standard methods and no interlacing
  body
}

fn stored_block(bytes: [u8], is_last: Bool) -> List<u8> {
  var block: List<u8> = [if is_last { 1 } else { 0 }]
  block.put_le16(u16(bytes.size))
  block.put_le16(~u16(bytes.size))
  block.extend(bytes)
  block
}

// The checksum that ends a zlib stream. The sums have room to be reduced just once in each block.
pub fn adler32(bytes: [u8]) -> u32 {
  var low = 1, high = 0
  for block in bytes.chunks(max_block_size) {
    for byte in block {
      low += byte
      high += low
    }

    (low, high) = (low % 65_521, high % 65_521)
  }

  u32(high * 65_536 + low)
}

pub fn png(picture: Picture) -> List<u8> {
  var rows = List<u8>()
  for y in 0..picture.height {
    rows.push(no_filter)
    rows.extend(picture.row(y))
  }

  var file = List<u8>()
  file.extend(signature)
  add_chunk(edit file, "IHDR", header(picture))

  // A reader joins the IDAT chunks into one zlib stream.
  add_chunk(edit file, "IDAT", zlib_header)
  for start in 0..rows.size by max_block_size {
    end = min(start + max_block_size, rows.size)
    add_chunk(edit file, "IDAT", stored_block(rows[start..end], is_last: end == rows.size))
  }

  add_chunk(edit file, "IDAT", adler32(rows).be_bytes())
  add_chunk(edit file, "IEND", [])
  file
}
