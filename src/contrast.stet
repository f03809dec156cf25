// Decides how much ink each shade of a picture should get.
import ./picture { white }

// Above 1 lightens the middle tones, and below 1 darkens them.
pub type Gamma = F64 where 0.0 < it <= F64.max_value(), "has to be a number above 0"

// The ink for each shade, from black to white.
pub type Curve = [u8; 256]

// How many of a picture's pixels have each shade.
pub type Tally = [Int; 256]

// A range of shades that's narrower than this is only noise, and isn't stretched.
const min_spread = 16

// The darkest and the lightest shade, after leaving out `outliers` pixels at each end.
fn ends(counts: Tally, outliers: Int) -> (Int, Int) {
  var low = 0, darker = counts[0]
  while darker <= outliers {
    low += 1
    darker += counts[low]
  }

  var high = Int(white), lighter = counts[white]
  while lighter <= outliers {
    high -= 1
    lighter += counts[high]
  }

  (low, high)
}

// The darkest and the lightest hundredth of the pixels don't count, so that a speck or a glint
// can't flatten the rest. With no pixels to go by, they're black and white, which stretches
// nothing.
fn extremes(counts: Tally) -> (Int, Int) {
  total = counts.sum()
  if total == 0 { (0, white) } else { ends(counts, total / 100) }
}

// Only the ends of a tally matter, and counting is slow. So all the shades that are strictly
// between `dark` and `light` may be counted as one of them.
pub data Middle { dark: u8, light: u8 } where dark <= light

pub const no_middle = Middle { dark: 0, light: 0 }

// Guesses from a sample of the pixels, with room for it to be well off.
pub fn Middle.guess(sample: Tally) -> Middle {
  (dark, light) = ends(sample, sample.sum() / 40)
  Middle { dark: u8(dark), light: u8(light) }
}

// Whether a tally that lumps these shades together gives the same curve as a full one.
pub fn Middle.can_be_lumped(self, counts: Tally) -> Bool {
  (low, high) = extremes(counts)
  low <= @dark and high >= @light
}

// Stretches the picture's shades from bare paper to `darkest`, the most ink that can be typed.
pub fn curve_for(counts: Tally, gamma: Gamma, darkest: u8) -> Curve {
  (first, last) = extremes(counts)
  (low, high) = if last - first < min_spread { (0, Int(white)) } else { (first, last) }
  var curve: Curve = [0; 256]
  for shade in 0..high {
    lightness = (F64(max(shade, low) - low) / F64(high - low)).pow(1.0 / gamma)
    curve[shade] = u8(((1.0 - lightness) * F64(darkest)).round().to_int_clamped(0, darkest))
  }

  curve
}
