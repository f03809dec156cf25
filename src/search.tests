fn flat(ink: u8) -> Patch { [ink; patch.area] }

expect Candidates([flat(9)]).closest(flat(each(0, 9, 200))) == 0
expect Candidates([flat(0), flat(100), flat(255)]).closest(flat(120)) == 1

test "the first of the closest wins a tie" {
  expect Candidates([flat(0), flat(10), flat(30)]).closest(flat(20)) == 1
  expect Candidates([flat(0), flat(20), flat(20)]).closest(flat(each(19, 20, 21))) == 1
}

fn plain_closest(candidates: [Patch], target: Patch) -> Size {
  var best: Size = 0, best_distance = Int.max_value()
  for at, candidate in candidates {
    gap = distance(candidate, target)
    if gap < best_distance { (best, best_distance) = (at, gap) }
  }

  best
}

fn expect_plain_answer(patches: [Patch], target: Patch) {
  sorted = patches.sorted_by(each_patch => total_ink(each_patch))
  expect Candidates(sorted).closest(target) == plain_closest(sorted, target)
}

test "the search gives the plain one's answer" (first: Patch, rest: List<Patch>, target: Patch) {
  expect_plain_answer([first] + rest, target)
}

// With three faint pixels, most searches have ties, often right at the edge of what's skipped.
type Faint = u8 where it <= 3
type Speckles = (Faint, Faint, Faint)

fn speckled(inks: Speckles) -> Patch {
  var speckles = patch.blank
  (speckles[0], speckles[100], speckles[239]) = inks
  speckles
}

test "it does so among many ties" (first: Speckles, rest: List<Speckles>, target: Speckles) {
  expect_plain_answer(([first] + rest).map(inks => speckled(inks)), speckled(target))
}
