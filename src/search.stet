// Finds the candidate that's closest to a patch, without measuring most of them.
//
// Two patches are at least as far apart as their totals of ink are. So we keep the candidates in
// order of ink, start among those with about as much as the target, and work outward until the
// totals alone rule out the rest.
import ./patch { Patch, distance, total_ink }

pub type Candidates { pub readonly patches: List<Patch>, totals: List<Int> }
  where not patches.is_empty() and totals.size == patches.size

// The patches have to go from the least ink to the most.
pub fn Candidates.new(take patches: List<Patch>) -> Candidates {
  require not patches.is_empty()
  require every at in 1..patches.size { total_ink(patches[at - 1]) <= total_ink(patches[at]) }

  totals = patches.map(each_patch => total_ink(each_patch))
  Candidates { patches, totals }
}

// Returns the position of the closest candidate, and of the first one if several are as close.
pub simd fn Candidates.closest(self, target: Patch) -> Size {
  ink = total_ink(target)
  start = min(@totals.partition_point(total => total < ink), @totals.size - 1)
  var best: Size = start, best_distance = distance(@patches[start], target)

  // Going down, each candidate comes before the best so far, so it wins a tie.
  for at in reverse 0..start {
    if ink - @totals[at] > best_distance { break }
    gap = distance(@patches[at], target)
    if gap <= best_distance { (best, best_distance) = (at, gap) }
  }

  // Going up, it loses one.
  for at in start + 1..@totals.size {
    if @totals[at] - ink >= best_distance { break }
    gap = distance(@patches[at], target)
    if gap < best_distance { (best, best_distance) = (at, gap) }
  }

  best
}
