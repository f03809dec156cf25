// Every mark that a machine can make by striking two keys in one place.
import parallel
import ./font { Key }
import ./keyboard
import ./patch { Patch }
import ./search { Candidates }
import ./tiles { Tiled }

// The key for each pass. Either may be the space bar, and both may be the same key.
pub data Pair { first: Key, second: Key }

pub fn Pair.swapped(self) -> Pair { Pair { first: @second, second: @first } }

pub fn Pair.ink(self) -> Patch { patch.overstrike(font.shape(@first), font.shape(@second)) }

// What a patch of the picture is compared with.
pub fn Pair.look(self) -> Patch { patch.soften(@ink()) }

spec fn has_pair(pairs: [Pair], a: Key, b: Key) -> Bool {
  pairs.has(Pair { first: a, second: b }) or pairs.has(Pair { first: b, second: a })
}

pub spec fn is_typable(pair: Pair, keys: [Key]) -> Bool {
  keys.has(pair.first) and keys.has(pair.second)
}

// Two keys leave the same ink in either order, so the palette lists just one of the two.
pub proof fn order_of_strikes_is_ignored(pair: Pair) { claim pair.swapped().ink() == pair.ink() }

spec fn later_key(pair: Pair) -> Key { max(pair.first, pair.second) }
spec fn earlier_key(pair: Pair) -> Key { min(pair.first, pair.second) }

spec fn has_earlier_keys(a: Pair, b: Pair) -> Bool {
  later_key(a) < later_key(b) or (later_key(a) == later_key(b) and earlier_key(a) < earlier_key(b))
}

// A tie goes to the lighter pair, and between equally dark ones, to the first by their keys.
spec fn wins_tie(a: Pair, b: Pair) -> Bool {
  (a_ink, b_ink) = (patch.ink_of(a.look()), patch.ink_of(b.look()))
  a_ink < b_ink or (a_ink == b_ink and has_earlier_keys(a, b))
}

spec fn is_better(a: Pair, b: Pair, wanted: Patch) -> Bool {
  (a_gap, b_gap) = (patch.difference(a.look(), wanted), patch.difference(b.look(), wanted))
  a_gap < b_gap or (a_gap == b_gap and wins_tie(a, b))
}

// Rule 1. This is the pair that trying every two keys would pick, since it's better than any other.
pub spec fn is_best(pair: Pair, keys: [Key], wanted: Patch) -> Bool {
  opaque

  is_typable(pair, keys) and every other: Pair {
    if is_typable(other, keys) and other != pair and other != pair.swapped() {
      is_better(pair, other, wanted)
    }
  }
}

// The search picks the first of the closest, so the pairs go in the order that settles a tie.
pub type Palette { pub readonly keys: List<Key>, pub readonly pairs: List<Pair>, looks: Candidates }
  where not pairs.is_empty() and looks.patches.size == pairs.size
  claim every at in 0..@pairs.size { @looks.patches[at] == tiles.of(@pairs[at].look()) }
  claim every pair in @pairs { is_typable(pair, @keys) }
  claim every a in @keys {
    every b in @keys { has_pair(@pairs, a, b) }
  }
  claim every j in 0..@pairs.size {
    every i in 0..j { wins_tie(@pairs[i], @pairs[j]) }
  }

spec fn are_in_order(pairs: [Pair]) -> Bool {
  every j in 0..pairs.size {
    every i in 0..j { has_earlier_keys(pairs[i], pairs[j]) }
  }
}

fn all_pairs(keys: [Key]) -> List<Pair> {
  proved require keyboard.are_in_order(keys)
  claim every pair in result { is_typable(pair, keys) }
  claim every a in keys {
    every b in keys { has_pair(result, a, b) }
  }

  claim are_in_order(result)

  var pairs = List<Pair>()
  for at, first in keys {
    invariant every pair in pairs { at > 0 and pair.second <= pair.first <= keys[at - 1] }

    for second in keys[..at + 1] { pairs.push(Pair { first, second }) }
  }

  pairs
}

pub fn Palette.new(keys: [Key]) -> Palette {
  require not keys.is_empty()
  proved require keyboard.are_in_order(keys)
  claim result.keys == keys

  pairs = all_pairs(keys)
  looks = parallel.map(pairs, pair => pair.look())
  totals = looks.map(look => patch.total_ink(look))

  var order = List.filled_by(pairs.size, at => at)
  order.sort_by_int(at => totals[at])
  sorted = order.map(at => pairs[at])

  // Sorting loses no pair.
  prove every at in 0..pairs.size { order.has(at) and sorted.has(pairs[at]) }

  // It keeps equally dark pairs in the order of their keys.
  prove every j in 0..order.size {
    every i in 0..j {
      totals[order[i]] < totals[order[j]]
        or (totals[order[i]] == totals[order[j]] and order[i] < order[j])
    }
  }

  prove every at in 0..pairs.size { totals[at] == patch.ink_of(pairs[at].look()) }

  Palette { keys, pairs: sorted, looks: Candidates(order.map(at => tiles.of(looks[at]))) }
}

// Most machines have the usual keys, so their palette is worked out when the program is built.
pub const usual: Palette = Palette(keyboard.usable_keys(keyboard.usual_keys, broken: []))

// The ink to ask for where the picture is black. It's a fifth more than the darkest pair's mean,
// so that eyes and noses get the heaviest pairs, and not just the most even ones.
pub fn Palette.black(self) -> u8 {
  darkest = patch.total_ink(@pairs[@pairs.size - 1].look()) / patch.area
  u8(min(darkest + darkest / 5, 255))
}

pub fn Palette.closest(self, target: Tiled) -> Pair {
  claim @pairs.has(result)
  claim every pair in @pairs {
    tiles.difference(tiles.of(result.look()), target)
      <= tiles.difference(tiles.of(pair.look()), target)
  }

  claim every wanted: Patch {
    if tiles.is_tiling(target, wanted) { is_best(result, @keys, wanted) }
  }

  best = @looks.closest(target)
  prove every wanted: Patch {
    if tiles.is_tiling(target, wanted) { is_best(@pairs[best], @keys, wanted) }
  } by {
    first_closest_is_best(self, best, target, wanted)
  }

  @pairs[best]
}

proof fn first_closest_is_best(palette: Palette, best: Int, target: Tiled, wanted: Patch) {
  require search.is_first_closest(palette.looks.patches, target, best)
  require tiles.is_tiling(target, wanted)
  claim is_best(palette.pairs[best], palette.keys, wanted)

  pairs = palette.pairs
  prove every at in 0..pairs.size {
    tiles.difference(palette.looks.patches[at], target)
      == patch.difference(pairs[at].look(), wanted)
  } by {
    tiles.tiling_keeps_difference(palette.looks.patches[at], target, pairs[at].look(), wanted)
  }

  prove every other in pairs {
    other == pairs[best] or is_better(pairs[best], other, wanted)
  }

  prove every other: Pair {
    if is_typable(other, palette.keys) and other != pairs[best] and other != pairs[best].swapped() {
      is_better(pairs[best], other, wanted)
    }
  } by {
    order_of_strikes_is_ignored(other)
    prove has_pair(pairs, other.first, other.second)
    prove other.swapped().look() == other.look()
  }
}
