import random
import ./patch { Patch }

fn flat(ink: u8) -> Tiled { tiles.of([ink; patch.area]) }

expect Candidates([flat(9)]).closest(flat(each(0, 9, 200))) == 0
expect Candidates([flat(0), flat(100), flat(255)]).closest(flat(120)) == 1

test "the first of the closest wins a tie" {
  expect Candidates([flat(0), flat(10), flat(30)]).closest(flat(20)) == 1
  expect Candidates([flat(0), flat(20), flat(20)]).closest(flat(each(19, 20, 21))) == 1
}

fn plain_closest(candidates: [Patch], target: Patch) -> Size {
  var best: Size = 0, best_distance = Int.max_value()
  for at, candidate in candidates {
    var gap = 0
    for k in 0..patch.area { gap += (Int(candidate[k]) - Int(target[k])).abs() }
    if gap < best_distance { (best, best_distance) = (at, gap) }
  }

  best
}

fn expect_plain_answer(patches: [Patch], target: Patch) {
  candidates = Candidates(patches.map(pixels => tiles.of(pixels)))
  expect candidates.closest(tiles.of(target)) == plain_closest(patches, target)
}

test "the search gives the plain one's answer" (first: Patch, rest: List<Patch>, target: Patch) {
  expect_plain_answer([first] + rest, target)
}

// With three faint pixels, most searches have ties, often right at the edge of what's skipped.
type Faint = u8 where it <= 3
type Speckles = (Faint, Faint, Faint)

fn speckled(inks: Speckles) -> Patch {
  var speckles = patch.blank
  (speckles[0], speckles[100], speckles[239]) = inks
  speckles
}

test "it does so among many ties" (first: Speckles, rest: List<Speckles>, target: Speckles) {
  expect_plain_answer(([first] + rest).map(inks => speckled(inks)), speckled(target))
}

// Each has a few dots in five places, so the tiles' totals often tell the whole distance.
fn dotted(edit rng: random.Rng, darkest: Int) -> Patch {
  var dots = patch.blank
  for row in 0..5 { dots[row * 48 + rng.below(12)] = u8(rng.below(darkest + 1)) }
  dots
}

test "it does so with more groups than fit in one vector" {
  set_time_limit(120s)
  darkest = each(1, 4, 255)
  var rng = random.new(u64(darkest))
  patches = List.filled_by(1100, _ => dotted(edit rng, darkest))
  candidates = Candidates(patches.map(pixels => tiles.of(pixels)))
  for _ in 0..50 {
    target = dotted(edit rng, darkest)
    expect candidates.closest(tiles.of(target)) == plain_closest(patches, target)
  }
}
