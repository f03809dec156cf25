part of shapes

proof fn squares_grow(a: Int, limit: Int) {
  require limit >= 0
  claim if -limit <= a <= limit {
    a * a <= limit * limit
  } else {
    a * a >= (limit + 1) * (limit + 1)
  }
}

proof fn fits_under_root(across: Int, tall: Int, room: Int, reach: Int) {
  require tall > 0, room >= 0, reach >= 0, reach * reach <= room / tall < (reach + 1) * (reach + 1)
  claim (across * across * tall <= room) == (-reach <= across <= reach)
}

proof fn oval_is_in_frame(frame: Rectangle, x: Int, y: Int) {
  claim if frame.oval_holds(x, y) { frame.top <= y < frame.top + frame.height }

  squares_grow(2 * y + 1 - 2 * frame.top - frame.height, frame.height)
}

proof fn outline_is_above(points: [Point], x: Int, y: Int) {
  require every point in points { point.y <= y }
  claim not outline_holds(points, x, y)

  prove every at in 0..points.size { side_of_edge(points, at, x, y) == -1 }
}

// In a sorted list, the items that are below some limit come first.
proof fn lower_ones_lead(sorted: [Int], limit: Int) {
  require every i in 0..sorted.size, j in i..sorted.size { sorted[i] <= sorted[j] }
  claim every at, item in sorted { (item < limit) == (at < sorted.count(each => each < limit)) }

  if sorted.size > 0 { lower_ones_lead(sorted[..sorted.size - 1], limit) }
}

// A spot is between the two crossings of some pair if it's on one, or after an odd number of them.
proof fn pairs_enclose(crossings: [Int], runs: [Run], x: Int) {
  require every i in 0..crossings.size, j in i..crossings.size { crossings[i] <= crossings[j] }
  require crossings.size == 2 * runs.size
  require every pair, run in runs {
    (run.from <= x < run.to) == (crossings[2 * pair] <= 2 * x <= crossings[2 * pair + 1])
  }

  spec before = crossings.count(place => place < 2 * x)
  claim cover(runs, x) == (crossings.count(place => place == 2 * x) > 0 or before % 2 == 1)

  lower_ones_lead(crossings, 2 * x)
  if before % 2 == 1 {
    prove runs[before / 2].from <= x < runs[before / 2].to
  } else if crossings.has(2 * x) {
    // The spot is on the crossing that starts the next pair.
    prove before < crossings.size and crossings[before] == 2 * x
  }
}
