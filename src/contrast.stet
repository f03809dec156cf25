// Decides how much ink each shade of a picture should get.
import ./picture { white }

// Above 1 lightens the middle tones, and below 1 darkens them.
pub type Gamma = F64 where 0.0 < it <= F64.max_value(), "has to be a number above 0"

// The ink for each shade, from black to white.
pub type Curve = [u8; 256]

// How many of a picture's pixels have each shade.
pub type Tally = [Int; 256]

// A range of shades that's narrower than this is only noise, and isn't stretched.
const min_spread = 16

// Returns the shades to treat as black and as white. The darkest and the lightest hundredth of the
// pixels don't count, so that a speck or a glint can't flatten the rest.
fn extremes(counts: Tally) -> (Int, Int) {
  outliers = counts.sum() / 100
  var low = 0, high = Int(white)
  while counts[..low + 1].sum() <= outliers { low += 1 }
  while counts[high..].sum() <= outliers { high -= 1 }
  if high - low < min_spread { (0, white) } else { (low, high) }
}

// Stretches the picture's shades from bare paper to `darkest`, the most ink that can be typed.
pub fn curve_for(counts: Tally, gamma: Gamma, darkest: u8) -> Curve {
  (low, high) = extremes(counts)
  var curve: Curve = [0; 256]
  for shade in 0..high {
    lightness = (F64(max(shade, low) - low) / F64(high - low)).pow(1.0 / gamma)
    curve[shade] = u8(((1.0 - lightness) * F64(darkest)).round().to_int_clamped(0, darkest))
  }

  curve
}
