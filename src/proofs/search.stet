part of search

spec fn row_ink(tiled: Tiled, y: Int) -> Int {
  tiles.ink_in(tiled, 3 * y) + tiles.ink_in(tiled, 3 * y + 1) + tiles.ink_in(tiled, 3 * y + 2)
}

spec fn half_ink(tiled: Tiled) -> Int {
  (
    row_ink(tiled, 0) + row_ink(tiled, 1) + row_ink(tiled, 2) + row_ink(tiled, 3)
      + row_ink(tiled, 4)
  ) / 2
}

spec fn are_inks_of(inks: Inks, tiled: Tiled) -> Bool {
  every tile in 0..tiles.count { inks[tile] == tiles.ink_in(tiled, tile) }
}

spec fn are_rows_of(rows: RowInks, tiled: Tiled) -> Bool {
  every y in 0..tiles.down { rows[y] == row_ink(tiled, y) }
}

spec fn is_between(rows: RowInks, lows: RowInks, highs: RowInks) -> Bool {
  every y in 0..tiles.down { lows[y] <= rows[y] <= highs[y] }
}

// What the index holds, in terms of the members that it's built from.

spec fn Group.has(self, lane: Int, member: Member, inks: [Inks]) -> Bool {
  0 <= lane < lanes
    and has_bit(@used, lane)
    and @positions[lane] == member.position
    and member.position < inks.size
    and @halves[lane] == half_of(member.rows)
    and every tile in 0..tiles.count { @inks[tile][lane] == inks[member.position][tile] }
}

spec fn Ranges.has(self, lane: Int, rows: RowInks) -> Bool {
  0 <= lane < lanes
    and has_bit(@used, lane)
    and every y in 0..tiles.down { @lows[y][lane] <= rows[y] <= @highs[y][lane] }
}

spec fn Index.has(self, group: Int, lane: Int, member: Member, inks: [Inks]) -> Bool {
  0 <= group < @groups.size
    and group / lanes < @ranges.size
    and @groups[group].has(lane, member, inks)
    and @ranges[group / lanes].has(group % lanes, member.rows)
}

// The same, in terms of the patches.

spec fn Group.has_patch(self, patches: [Tiled], lane: Int) -> Bool {
  0 <= lane < lanes
    and has_bit(@used, lane)
    and @positions[lane] < patches.size
    and @halves[lane] == half_ink(patches[@positions[lane]])
    and every tile in 0..tiles.count {
      @inks[tile][lane] == tiles.ink_in(patches[@positions[lane]], tile)
    }
}

spec fn Ranges.has_patch(self, lane: Int, tiled: Tiled) -> Bool {
  0 <= lane < lanes
    and has_bit(@used, lane)
    and every y in 0..tiles.down { @lows[y][lane] <= row_ink(tiled, y) <= @highs[y][lane] }
}

spec fn Index.has_patch(self, patches: [Tiled], group: Int, lane: Int) -> Bool {
  0 <= group < @groups.size
    and group / lanes < @ranges.size
    and @groups[group].has_patch(patches, lane)
    and @ranges[group / lanes].has_patch(group % lanes, patches[@groups[group].positions[lane]])
}

spec fn Index.has_position(self, patches: [Tiled], at: Int) -> Bool {
  any group in 0..@groups.size {
    any lane in 0..lanes {
      @has_patch(patches, group, lane) and @groups[group].positions[lane] == at
    }
  }
}

// Every candidate is in some group, with its own totals, and is within that group's ranges.
spec fn Index.has_all(self, patches: [Tiled]) -> Bool {
  every at in 0..patches.size { @has_position(patches, at) }
}

// What the two tests add up.

spec fn Ranges.gap(self, lane: Int, rows: RowInks, size: Int) -> Int {
  if not (0 < size <= tiles.down and 0 <= lane < lanes) { return 0 }
  y = size - 1
  @gap(lane, rows, y) + max(0, max(Int(@lows[y][lane]) - rows[y], Int(rows[y]) - @highs[y][lane]))
}

spec fn Group.shared(self, lane: Int, inks: Inks, size: Int) -> Int {
  claim result >= 0

  if not (0 < size <= tiles.count and 0 <= lane < lanes) { return 0 }
  @shared(lane, inks, size - 1) + min(@inks[size - 1][lane], inks[size - 1])
}

// Scores.

spec fn score_of(patches: [Tiled], target: Tiled, at: Int) -> Int {
  if 0 <= at < patches.size { difference(patches[at], target) * 65_536 + at } else { 0 }
}

spec fn is_score(patches: [Tiled], target: Tiled, best: Int) -> Bool {
  best >= 0 and best % 65_536 < patches.size and best == score_of(patches, target, best % 65_536)
}

spec fn Group.cannot_beat(self, patches: [Tiled], target: Tiled, lane: Int, best: Int) -> Bool {
  if @has_patch(patches, lane) { best <= score_of(patches, target, @positions[lane]) } else { true }
}

spec fn Index.cannot_beat(self, patches: [Tiled], target: Tiled, group: Int, best: Int) -> Bool {
  every lane in 0..lanes {
    if @has_patch(patches, group, lane) {
      best <= score_of(patches, target, @groups[group].positions[lane])
    }
  }
}

spec fn ink_up_to(tiled: Tiled, size: Int) -> Int {
  if size <= 0 { 0 } else { ink_up_to(tiled, size - 1) + tiles.ink_in(tiled, size - 1) }
}

proof fn gap_is_what_is_not_shared(
  group: Group,
  lane: Int,
  a: Tiled,
  b: Tiled,
  inks: Inks,
  size: Int,
) {
  require 0 <= lane < lanes, 0 <= size <= tiles.count, are_inks_of(inks, b)
  require every tile in 0..tiles.count { group.inks[tile][lane] == tiles.ink_in(a, tile) }
  claim tiles.ink_gap(a, b, size)
    == ink_up_to(a, size) + ink_up_to(b, size) - 2 * group.shared(lane, inks, size)

  if size > 0 { gap_is_what_is_not_shared(group, lane, a, b, inks, size - 1) }
}

proof fn skipped_candidate_is_farther(
  group: Group,
  lane: Int,
  patches: [Tiled],
  target: Tiled,
  inks: Inks,
  limit: Int,
) {
  require are_inks_of(inks, target), limit >= 0
  claim if group.has_patch(patches, lane)
      and group.shared(lane, inks, tiles.count)
        < group.halves[lane] + half_ink(target) - limit / 2 {
    difference(patches[group.positions[lane]], target) > limit
  }

  if group.has_patch(patches, lane) {
    candidate = patches[group.positions[lane]]
    gap_is_what_is_not_shared(group, lane, candidate, target, inks, tiles.count)
    tiles.totals_are_no_farther(candidate, target)
  }
}

proof fn gap_is_no_farther(
  ranges: Ranges,
  lane: Int,
  a: Tiled,
  b: Tiled,
  rows: RowInks,
  size: Int,
) {
  require ranges.has_patch(lane, a), are_rows_of(rows, b), 0 <= size <= tiles.down
  claim ranges.gap(lane, rows, size) <= tiles.ink_gap(a, b, 3 * size)

  if size > 0 { gap_is_no_farther(ranges, lane, a, b, rows, size - 1) }
}

proof fn skipped_group_is_farther(
  index: Index,
  number: Int,
  k: Int,
  patches: [Tiled],
  target: Tiled,
  rows: RowInks,
  best: Int,
) {
  require 0 <= number < index.ranges.size, 0 <= k < lanes, are_rows_of(rows, target), best >= 0
  claim if not has_bit(index.ranges[number].used, k)
      or index.ranges[number].gap(k, rows, tiles.down) > best / 65_536 {
    index.cannot_beat(patches, target, number * lanes + k, best)
  }

  group = number * lanes + k
  prove every lane in 0..lanes {
    if index.has_patch(patches, group, lane) {
      index.ranges[number].gap(k, rows, tiles.down)
        <= difference(patches[index.groups[group].positions[lane]], target)
    }
  } by {
    candidate = patches[index.groups[group].positions[lane]]
    gap_is_no_farther(index.ranges[number], k, candidate, target, rows, tiles.down)
    tiles.totals_are_no_farther(candidate, target)
  }
}

proof fn least_score_wins(index: Index, patches: [Tiled], target: Tiled, best: Int) {
  require index.has_all(patches), is_score(patches, target, best)
  require every group in 0..index.ranges.size * lanes {
    index.cannot_beat(patches, target, group, best)
  }

  claim is_first_closest(patches, target, best % 65_536)

  prove every at in 0..patches.size { at < 65_536 and best <= score_of(patches, target, at) }
}
