// A patch is the area of paper that one character takes up.

// A pica typewriter sets 10 characters and 6 lines to the inch, so these pixels are square.
pub const width = 12
pub const height = 20
pub const area = width * height

// The ink on each pixel, row by row, from 0 for bare paper to 255 for black.
pub type Patch = [u8; area]

pub const blank: Patch = [0; area]

// The sum of the absolute differences between two patches' pixels.
//
// In a `simd fn` this becomes `vpsadbw`, which takes 32 pixels at once. The sum has to be an Int
// for that: a narrower one takes five instructions in place of one.
pub inline fn distance(a: Patch, b: Patch) -> Int {
  var sum = 0
  for at in 0..area { sum += (Int(a[at]) - Int(b[at])).abs() }
  sum
}

pub fn total_ink(patch: Patch) -> Int { patch.sum(ink => Int(ink)) }

// Each strike darkens its share of what the other left bare, so their order makes no difference.
pub simd fn overstrike(a: Patch, b: Patch) -> Patch {
  var both = blank
  for at in 0..area {
    both[at] = u8(255 - u16(255 - a[at]) * u16(255 - b[at]) / 255)
  }

  both
}
