// Adler-32, the checksum that ends a zlib stream. Parts can be added up apart, and joined later.

const modulus = 65_521
type Residue = Int where 0 <= it < modulus

// The sum of some bytes, the sum of their running sums, and how many there are.
pub type Sums { low: Residue = 0, high: Residue = 0, size: Residue = 0 }

pub fn Sums.then(self, next: Sums) -> Sums {
  Sums {
    low: (@low + next.low) % modulus,
    high: (@high + next.high + next.size * @low) % modulus,
    size: (@size + next.size) % modulus,
  }
}

// Both of the checksum's halves count a 1 that comes before the first byte.
pub fn Sums.checksum(self) -> u32 {
  u32((@high + @size) % modulus * 65_536 + (@low + 1) % modulus)
}

const lanes = 64

// A lane's sums have room for this many bytes.
const max_steps = 4096

// Each lane adds up every 64th byte.
simd fn sums_by_lanes(bytes: [u8]) -> Sums {
  require bytes.size <= lanes * max_steps, bytes.size % lanes == 0

  var lows = [u32(0); lanes], highs = [u32(0); lanes]
  for step in 0..bytes.size / lanes {
    // This is why no sum overflows, so the loop needs no guards.
    invariant every k in 0..lanes { lows[k] <= 255 * step and highs[k] <= 255 * max_steps * step }

    for k in 0..lanes {
      lows[k] += bytes[step * lanes + k]
      highs[k] += lows[k]
    }
  }

  var low = 0, high = 0
  for k in 0..lanes {
    low += lows[k]
    high += lanes * Int(highs[k]) - k * Int(lows[k])
  }

  Sums { low: low % modulus, high: high % modulus, size: bytes.size % modulus }
}

pub fn sums_of(bytes: [u8]) -> Sums {
  whole = bytes.size - bytes.size % lanes
  var sums = Sums {}
  for part in bytes[..whole].chunks(lanes * max_steps) { sums = sums.then(sums_by_lanes(part)) }
  for byte in bytes[whole..] { sums = sums.then(Sums { low: byte, high: byte, size: 1 }) }
  sums
}
