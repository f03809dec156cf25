// Finds the candidate that's closest to a patch, without measuring most of them.
//
// Two patches are at least as far apart as their totals of ink are. So we keep the candidates in
// order of ink, start among those with about as much as the target, and work outward until the
// totals alone rule out the rest.
import ./patch { Patch, difference, distance, ink_of, total_ink }

pub type Candidates { pub readonly patches: List<Patch>, totals: List<Int> }
  where not patches.is_empty() and totals.size == patches.size
  claim every at in 0..@patches.size { @totals[at] == ink_of(@patches[at]) }
  claim every j in 0..@totals.size {
    every i in 0..j { @totals[i] <= @totals[j] }
  }

// Of the candidates in `from..to`, none is closer than `best`, and none before it is as close.
spec fn wins_among(patches: [Patch], target: Patch, best: Int, from: Int, to: Int) -> Bool {
  0 <= from <= best < to <= patches.size
    and (every at in from..best {
      difference(patches[at], target) > difference(patches[best], target)
    })
    and (every at in best..to {
      difference(patches[at], target) >= difference(patches[best], target)
    })
}

// `best` is what a plain search of every candidate would pick.
pub spec fn is_first_closest(patches: [Patch], target: Patch, best: Int) -> Bool {
  wins_among(patches, target, best, 0, patches.size)
}

// The patches have to go from the least ink to the most.
pub fn Candidates.new(take patches: List<Patch>) -> Candidates {
  require not patches.is_empty()
  claim result.patches == old patches

  totals = patches.map(each_patch => total_ink(each_patch))
  if not totals.is_sorted() { panic("the candidates aren't in order of ink") }
  Candidates { patches, totals }
}

// Returns the position of the closest candidate, and of the first one if several are as close.
pub simd fn Candidates.closest(self, target: Patch) -> Size {
  claim is_first_closest(@patches, target, result)

  ink = total_ink(target)
  prove every at in 0..@patches.size {
    (@totals[at] - ink).abs() <= difference(@patches[at], target)
  } by {
    patch.ink_limits_difference(@patches[at], target, patch.area)
  }

  start = min(@totals.partition_point(total => total < ink), @totals.size - 1)
  var best: Size = start, best_distance = distance(@patches[start], target)

  // Going down, each candidate comes before the best so far, so it wins a tie.
  for at in reverse 0..start {
    invariant wins_among(@patches, target, best, at, start + 1)
    invariant best_distance == difference(@patches[best], target)

    if ink - @totals[at] > best_distance { break }
    gap = distance(@patches[at], target)
    if gap <= best_distance { (best, best_distance) = (at, gap) }
  }

  // Going up, it loses one.
  for at in start + 1..@totals.size {
    invariant wins_among(@patches, target, best, 0, at)
    invariant best_distance == difference(@patches[best], target)

    if @totals[at] - ink >= best_distance { break }
    gap = distance(@patches[at], target)
    if gap < best_distance { (best, best_distance) = (at, gap) }
  }

  best
}
