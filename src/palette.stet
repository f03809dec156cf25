// Every mark that a machine can make by striking two keys in one place.
import parallel
import ./font { Key }
import ./keyboard
import ./patch { Patch }
import ./search { Candidates }
import ./tiles { Tiled }

// The key for each pass. Either may be the space bar, and both may be the same key.
pub data Pair { first: Key, second: Key }

pub fn Pair.swapped(self) -> Pair { Pair { first: @second, second: @first } }

pub fn Pair.ink(self) -> Patch { patch.overstrike(font.shape(@first), font.shape(@second)) }

// What a patch of the picture is compared with.
pub fn Pair.look(self) -> Patch { patch.soften(@ink()) }

spec fn has_pair(pairs: [Pair], a: Key, b: Key) -> Bool {
  pairs.has(Pair { first: a, second: b }) or pairs.has(Pair { first: b, second: a })
}

pub spec fn is_typable(pair: Pair, keys: [Key]) -> Bool {
  keys.has(pair.first) and keys.has(pair.second)
}

// The pairs go from the lightest to the darkest, so that a tie goes to the lighter.
pub type Palette { pub readonly keys: List<Key>, pub readonly pairs: List<Pair>, looks: Candidates }
  where not pairs.is_empty() and looks.patches.size == pairs.size
  claim every at in 0..@pairs.size { @looks.patches[at] == tiles.of(@pairs[at].look()) }
  claim every pair in @pairs { is_typable(pair, @keys) }
  claim every a in @keys {
    every b in @keys { has_pair(@pairs, a, b) }
  }

// Two keys leave the same ink in either order, so only one order is listed.
fn all_pairs(keys: [Key]) -> List<Pair> {
  claim every pair in result { is_typable(pair, keys) }
  claim every a in keys {
    every b in keys { has_pair(result, a, b) }
  }

  var pairs = List<Pair>()
  for at, first in keys {
    for second in keys[..at + 1] { pairs.push(Pair { first, second }) }
  }

  pairs
}

pub fn Palette.new(keys: [Key]) -> Palette {
  require not keys.is_empty()
  claim result.keys == keys

  pairs = all_pairs(keys)
  looks = parallel.map(pairs, pair => pair.look())
  totals = looks.map(look => patch.total_ink(look))

  var order = List.filled_by(pairs.size, at => at)
  order.sort_by_int(at => totals[at])
  sorted = order.map(at => pairs[at])

  // Sorting loses no pair.
  prove every at in 0..pairs.size { order.has(at) and sorted.has(pairs[at]) }

  Palette { keys, pairs: sorted, looks: Candidates(order.map(at => tiles.of(looks[at]))) }
}

// Most machines have the usual keys, so their palette is worked out when the program is built.
pub const usual: Palette = Palette(keyboard.usable_keys(keyboard.usual_keys, broken: ""))

// The ink to ask for where the picture is black. It's a fifth more than the darkest pair's mean,
// so that eyes and noses get the heaviest pairs, and not just the most even ones.
pub fn Palette.black(self) -> u8 {
  darkest = patch.total_ink(@pairs[@pairs.size - 1].look()) / patch.area
  u8(min(darkest + darkest / 5, 255))
}

pub fn Palette.closest(self, target: Tiled) -> Pair {
  claim @pairs.has(result)
  tested claim every pair in @pairs {
    tiles.difference(tiles.of(result.look()), target)
      <= tiles.difference(tiles.of(pair.look()), target)
  }

  @pairs[@looks.closest(target)]
}
