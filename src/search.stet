// Finds the candidate that's closest to a patch, without measuring most of them.
//
// Two patches differ by at least as much as the totals of their parts do. So once we've measured a
// good guess, the totals of each row of tiles rule out whole groups of similar candidates, and the
// totals of each tile rule out nearly all the others. Both tests take 32 at a time.
part proofs/search

import masks
import ./patch
import ./tiles { Ink, Inks, Tiled, difference, distance }

const lanes = 32

type RowInk = u16 where it <= 255 * tiles.area * tiles.across
type HalfInk = u16 where it <= 255 * tiles.area * tiles.count / 2
type RowInks = [RowInk; tiles.down]

// Similar candidates, one in each lane. Only the last group can have lanes that aren't used.
type Group {
  inks: [[Ink; lanes]; tiles.count],
  halves: [HalfInk; lanes],
  positions: [u16; lanes],
  used: u32,
}

// The least and the most ink in each row of tiles, for one group in each lane.
type Ranges { lows: [[RowInk; lanes]; tiles.down], highs: [[RowInk; lanes]; tiles.down], used: u32 }

type Index { groups: List<Group>, ranges: List<Ranges> }

// For each of some even grays, the closest candidate. A search starts from the nearest gray's.
const gray_step = 4
type Guesses = [u16; 256 / gray_step]

pub type Candidates { pub readonly patches: List<Tiled>, index: Index, guesses: Guesses }
  claim every guess in @guesses { guess < @patches.size }
  claim @index == Index(@patches)
  claim @index.has_all(@patches)

// `best` is what a plain search of every candidate would pick: none is closer, and none before it
// is as close.
pub spec fn is_first_closest(patches: [Tiled], target: Tiled, best: Int) -> Bool {
  0 <= best < patches.size
    and (every at in 0..best {
      difference(patches[at], target) > difference(patches[best], target)
    })
    and (every at in best..patches.size {
      difference(patches[at], target) >= difference(patches[best], target)
    })
}

inline fn row_inks(inks: Inks) -> RowInks {
  claim every y in 0..tiles.down { result[y] == inks[3 * y] + inks[3 * y + 1] + inks[3 * y + 2] }

  var rows: RowInks = [0; tiles.down]
  for y in 0..tiles.down { rows[y] = inks[3 * y] + inks[3 * y + 1] + inks[3 * y + 2] }
  rows
}

// Half of a patch's ink, rounded down.
inline fn half_of(rows: RowInks) -> HalfInk {
  (rows[0] + rows[1] + rows[2] + rows[3] + rows[4]) / 2
}

type Member { position: u16, rows: RowInks }

fn range_of(members: [Member]) -> (RowInks, RowInks) {
  claim every member in members { is_between(member.rows, result.0, result.1) }

  var lows = members[0].rows, highs = members[0].rows
  for member in members {
    for y in 0..tiles.down {
      lows[y] = min(lows[y], member.rows[y])
      highs[y] = max(highs[y], member.rows[y])
    }
  }

  (lows, highs)
}

// Brings similar members together, by halving them again and again where they differ the most.
fn arrange(edit members: [Member]) {
  claim is_permutation(members, old members)

  if members.size <= lanes { return }

  (lows, highs) = range_of(members)
  var widest = 0
  for y in 1..tiles.down {
    if highs[y] - lows[y] > highs[widest] - lows[widest] { widest = y }
  }

  members.sort_by_int(member => member.rows[widest])
  middle = members.size.ceil_div(lanes) / 2 * lanes
  arrange(edit members[..middle])
  arrange(edit members[middle..])
}

// `inks` has the totals of every candidate.
inline fn Group.new(similar: [Member], inks: [Inks]) -> Group {
  claim every lane in 0..similar.size { result.has(lane, similar[lane], inks) }

  var group = Group {
    inks: [[0; lanes]; tiles.count],
    halves: [0; lanes],
    positions: [0; lanes],
    used: 0,
  }

  for lane, member in similar {
    invariant every k in 0..lane { group.has(k, similar[k], inks) }

    for tile in 0..tiles.count { group.inks[tile][lane] = inks[member.position][tile] }

    group.halves[lane] = half_of(member.rows)
    group.positions[lane] = member.position
    group.used |= u32(1) << lane
  }

  group
}

inline fn Ranges.add(edit self, lane: masks.Lane32, similar: [Member]) {
  claim every member in similar { @has(lane, member.rows) }
  claim every k in 0..lane {
    every rows: RowInks {
      if (old self).has(k, rows) { @has(k, rows) }
    }
  }

  (lows, highs) = range_of(similar)
  for y in 0..tiles.down { (@lows[y][lane], @highs[y][lane]) = (lows[y], highs[y]) }
  @used |= u32(1) << lane
}

// Puts each 32 members in a group.
inline fn Index.of_members(members: [Member], inks: [Inks]) -> Index {
  claim every at in 0..members.size { result.has(at / lanes, at % lanes, members[at], inks) }

  var groups = List<Group>(), ranges = List<Ranges>()
  for number in 0..members.size.ceil_div(lanes) {
    // Each group has one lane of a Ranges.
    invariant groups.size == number and ranges.size == (number + lanes - 1) / lanes

    if number % lanes == 0 {
      ranges.push(Ranges {
        lows: [[0; lanes]; tiles.down],
        highs: [[0; lanes]; tiles.down],
        used: 0,
      })
    }

    similar = members[number * lanes..min((number + 1) * lanes, members.size)]
    ranges[number / lanes].add(number % lanes, similar)
    groups.push(Group(similar, inks))
  }

  Index { groups, ranges }
}

simd fn Index.new(patches: [Tiled]) -> Index {
  claim result.has_all(patches)

  inks = patches.map(tiled => tiles.inks(tiled))
  var members =
    List.filled_by(inks.size, at => Member { position: u16(at), rows: row_inks(inks[at]) })
  spec in_order = members
  arrange(edit members)

  index = Index.of_members(members, inks)

  // Arranging the members lost none of them.
  prove every at in 0..patches.size { index.has_position(patches, at) } by {
    if members.find(in_order[at]) is some(place) {
      prove index.has(place / lanes, place % lanes, in_order[at], inks)
    }
  }

  index
}

// A position has to fit in 16 bits. All 95 keys make only 4,560 pairs.
pub fn Candidates.new(take patches: List<Tiled>) -> Candidates {
  require 0 < patches.size <= 1 << 16
  claim result.patches == old patches

  index = Index(patches)
  var guesses: Guesses = [0; 256 / gray_step]
  for at in 0..guesses.size {
    invariant every guess in guesses { guess < patches.size }

    // The search for this gray starts from the last one's answer.
    if at > 0 { guesses[at] = guesses[at - 1] }
    gray = tiles.of([u8(at * gray_step + gray_step / 2); patch.area])
    guesses[at] = u16(index.closest(patches, guesses, gray))
  }

  Candidates { patches, index, guesses }
}

// Has a bit for each group that may have a candidate within `limit` of a patch.
inline fn Ranges.within(self, rows: RowInks, limit: u16) -> u32 {
  claim every k in 0..lanes {
    has_bit(result, k) == (has_bit(@used, k) and @gap(k, rows, tiles.down) <= limit)
  }

  var gaps = [u16(0); lanes]
  for y in 0..tiles.down {
    invariant every k in 0..lanes { gaps[k] == @gap(k, rows, y) }

    for k in 0..lanes {
      gaps[k] += max(@lows[y][k].saturating_sub(rows[y]), rows[y].saturating_sub(@highs[y][k]))
    }
  }

  masks.bitmask_x32(k => gaps[k] <= limit) & @used
}

// Has a bit for each candidate that may be within `limit` of a patch.
//
// Two patches' tiles differ by all their ink, less twice what they share, and that's quicker to add
// up. So they have to share half their ink less half the limit, or anything at all if that's below
// 0. The halves of ink are rounded down, which can only let more through.
inline fn Group.within(self, inks: Inks, half: HalfInk, limit: u16) -> u32 {
  claim every k in 0..lanes {
    has_bit(result, k)
      == (has_bit(@used, k) and @shared(k, inks, tiles.count) >= @halves[k] + half - limit / 2)
  }

  var shared = [u16(0); lanes]
  for tile in 0..tiles.count {
    invariant every k in 0..lanes { shared[k] == @shared(k, inks, tile) }

    for k in 0..lanes { shared[k] += min(@inks[tile][k], inks[tile]) }
  }

  masks.bitmask_x32(k => shared[k] >= (@halves[k] + half).saturating_sub(limit / 2)) & @used
}

// The position goes below the distance, so that the least of these numbers wins any tie too.
inline fn score(patches: [Tiled], target: Tiled, at: u16) -> Int {
  claim result == score_of(patches, target, at)
  claim is_score(patches, target, result)

  distance(patches[at], target) << 16 | at
}

// The least of `so_far` and the scores of this group's candidates.
inline fn Group.best_score(
  self,
  patches: [Tiled],
  target: Tiled,
  inks: Inks,
  half: HalfInk,
  so_far: Int,
) -> Int {
  proved require are_inks_of(inks, target), half == half_ink(target)
  proved require is_score(patches, target, so_far)
  claim is_score(patches, target, result) and result <= so_far
  claim every k in 0..lanes { @cannot_beat(patches, target, k, result) }

  var best = so_far, members = u64(@within(inks, half, u16(so_far >> 16)))
  prove every k in 0..lanes {
    has_bit(members, k) or @cannot_beat(patches, target, k, best)
  } by {
    skipped_candidate_is_farther(self, k, patches, target, inks, so_far / 65_536)
  }

  while members != 0 {
    invariant is_score(patches, target, best) and best <= so_far
    invariant every k in 0..lanes {
      has_bit(members, k) or @cannot_beat(patches, target, k, best)
    }

    best = min(best, score(patches, target, @positions[masks.first_set_bit(members)]))
    members = masks.clear_first_set_bit(members)
  }

  best
}

// The answer is the same for any guesses. Good ones only make it quicker.
simd fn Index.closest(self, patches: [Tiled], guesses: Guesses, target: Tiled) -> Size {
  proved require @has_all(patches)
  claim is_first_closest(patches, target, result)

  inks = tiles.inks(target)
  rows = row_inks(inks)
  half = half_of(rows)

  var best = score(patches, target, guesses[half / (gray_step * patch.area / 2)])
  for number, ranges in @ranges {
    invariant is_score(patches, target, best)
    invariant every group in 0..number * lanes { @cannot_beat(patches, target, group, best) }

    var groups = u64(ranges.within(rows, u16(best >> 16)))
    prove every k in 0..lanes {
      has_bit(groups, k) or @cannot_beat(patches, target, number * lanes + k, best)
    } by {
      skipped_group_is_farther(self, number, k, patches, target, rows, best)
    }

    while groups != 0 {
      invariant is_score(patches, target, best)
      invariant every group in 0..(number + 1) * lanes {
        has_bit(groups, group - number * lanes) or @cannot_beat(patches, target, group, best)
      }

      group = @groups[number * lanes + masks.first_set_bit(groups)]
      best = group.best_score(patches, target, inks, half, best)
      groups = masks.clear_first_set_bit(groups)
    }
  }

  proof least_score_wins(self, patches, target, best)
  best & 0xffff
}

// Returns the position of the closest candidate, and of the first one if several are as close.
pub fn Candidates.closest(self, target: Tiled) -> Size {
  claim is_first_closest(@patches, target, result)

  @index.closest(@patches, @guesses, target)
}
