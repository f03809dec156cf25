// Every mark that a machine can make by striking two keys in one place.
import ./font { Key }
import ./patch { Patch }
import ./search

// The key for each pass. Either may be the space bar, and both may be the same key.
pub data Pair { first: Key, second: Key }

pub fn Pair.ink(self) -> Patch { patch.overstrike(font.shape(@first), font.shape(@second)) }

// The pairs go from the lightest to the darkest, and `looks` has what each one looks like.
pub type Palette { pairs: List<Pair>, looks: List<Patch> }
  where not pairs.is_empty() and looks.size == pairs.size

// Two keys leave the same ink in either order, so only one order is listed.
fn all_pairs(keys: [Key]) -> List<Pair> {
  var pairs = List<Pair>()
  for at, first in keys {
    for second in keys[..at + 1] { pairs.push(Pair { first, second }) }
  }

  pairs
}

pub fn Palette.new(keys: [Key]) -> Palette {
  require not keys.is_empty()

  var pairs = all_pairs(keys)
  pairs.sort_by_int(pair => patch.total_ink(pair.ink()))
  Palette { pairs, looks: pairs.map(pair => pair.ink()) }
}

// The mean ink of the darkest pair.
pub fn Palette.darkest(self) -> u8 { u8(patch.total_ink(@looks[@looks.size - 1]) / patch.area) }

pub fn Palette.closest(self, target: Patch) -> Pair { @pairs[search.closest(@looks, target)] }
