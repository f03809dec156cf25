// Finds the candidate that's closest to a patch.
import ./patch { Patch, distance }

// Returns the position of the closest candidate, and of the first one if several are as close.
pub simd fn closest(candidates: [Patch], target: Patch) -> Size {
  require not candidates.is_empty()

  var best: Size = 0, best_distance = Int.max_value()
  for at, candidate in candidates {
    gap = distance(candidate, target)
    if gap < best_distance { (best, best_distance) = (at, gap) }
  }

  best
}
