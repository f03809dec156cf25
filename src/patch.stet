// A patch is the area of paper that one character takes up.

// A pica typewriter sets 10 characters and 6 lines to the inch, so these pixels are square.
pub const width = 12
pub const height = 20
pub const area = width * height

// The ink on each pixel, row by row, from 0 for bare paper to 255 for black.
pub type Patch = [u8; area]

pub const blank: Patch = [0; area]

pub spec fn ink_up_to(a: Patch, count: Int) -> Int {
  if not (0 < count <= area) { return 0 }
  ink_up_to(a, count - 1) + a[count - 1]
}

pub spec fn ink_of(a: Patch) -> Int { ink_up_to(a, area) }

pub fn total_ink(patch: Patch) -> Int {
  claim result == ink_of(patch)

  var sum = 0
  for at in 0..area { sum += patch[at] }

  sum
}

pub spec fn difference_up_to(a: Patch, b: Patch, count: Int) -> Int {
  if not (0 < count <= area) { return 0 }
  difference_up_to(a, b, count - 1) + (Int(a[count - 1]) - Int(b[count - 1])).abs()
}

// The spec's measure of a match: the sum of the absolute differences between two patches' pixels.
pub spec fn difference(a: Patch, b: Patch) -> Int { difference_up_to(a, b, area) }

// Each strike darkens its share of what the other left bare, so their order makes no difference.
pub simd fn overstrike(a: Patch, b: Patch) -> Patch {
  claim every at in 0..area { 255 - result[at] == (255 - Int(a[at])) * (255 - b[at]) / 255 }

  var both = blank
  for at in 0..area {
    both[at] = u8(255 - u16(255 - a[at]) * u16(255 - b[at]) / 255)
  }

  both
}

// How far ink seems to spread, in pixels, when the page is seen from across the room.
const blur_reach = 9

// Blurs down each column, and returns the result with its rows and columns swapped. The patch is
// mirrored at its edges, so that no ink is lost there.
inline fn blur_and_turn(patch: Patch, columns: Size, rows: Size) -> Patch {
  var padded = [u8(0); area + 2 * blur_reach * height]
  for y in -blur_reach..rows + blur_reach {
    from = if y < 0 { -1 - y } else if y >= rows { 2 * rows - 1 - y } else { y }
    to = y + blur_reach
    padded[to * columns..(to + 1) * columns].copy_from(patch[from * columns..(from + 1) * columns])
  }

  // The weights rise by 1 to the middle and fall again, so they add up to a square.
  total_weight = u16((blur_reach + 1) * (blur_reach + 1))
  var sums = [total_weight / 2; area]
  for shift in 0..=2 * blur_reach {
    weight = u16(blur_reach + 1 - (shift - blur_reach).abs())
    for at in 0..area { sums[at] += u16(padded[shift * columns + at]) * weight }
  }

  var turned = blank
  for y in 0..rows {
    for x in 0..columns {
      turned[x * rows + y] = u8(sums[y * columns + x] / total_weight)
    }
  }

  turned
}

// What a patch looks like from across the room. Pixel for pixel, an even gray is closer to bare
// paper than to any sharp letter, so matching sharp letters would lose all the middle tones.
pub simd fn soften(patch: Patch) -> Patch {
  blur_and_turn(blur_and_turn(patch, width, height), height, width)
}
