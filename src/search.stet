// Finds the candidate that's closest to a patch, without measuring most of them.
//
// Two patches differ by at least as much as the totals of their parts do. So once we've measured a
// good guess, the totals of each row of tiles rule out whole groups of similar candidates, and the
// totals of each tile rule out nearly all the others. Both tests take 32 at a time.
import masks
import ./patch
import ./tiles { Ink, Inks, Tiled, difference, distance }

const lanes = 32

type RowInk = u16 where it <= 255 * tiles.area * tiles.across
type HalfInk = u16 where it <= 255 * tiles.area * tiles.count / 2
type RowInks = [RowInk; tiles.down]

// Similar candidates, one in each lane. Only the last group can have lanes that aren't used.
type Group {
  inks: [[Ink; lanes]; tiles.count],
  halves: [HalfInk; lanes],
  positions: [u16; lanes],
  used: u32,
}

// The least and the most ink in each row of tiles, for one group in each lane.
type Ranges { lows: [[RowInk; lanes]; tiles.down], highs: [[RowInk; lanes]; tiles.down], used: u32 }

type Index { groups: List<Group>, ranges: List<Ranges> }

// For each of some even grays, the closest candidate. A search starts from the nearest gray's.
const gray_step = 4
type Guesses = [u16; 256 / gray_step]

pub type Candidates { pub readonly patches: List<Tiled>, index: Index, guesses: Guesses }
  tested claim every guess in @guesses { guess < @patches.size }
  tested claim @index == Index(@patches)

// `best` is what a plain search of every candidate would pick: none is closer, and none before it
// is as close.
pub spec fn is_first_closest(patches: [Tiled], target: Tiled, best: Int) -> Bool {
  0 <= best < patches.size
    and (every at in 0..best {
      difference(patches[at], target) > difference(patches[best], target)
    })
    and (every at in best..patches.size {
      difference(patches[at], target) >= difference(patches[best], target)
    })
}

inline fn row_inks(inks: Inks) -> RowInks {
  var rows: RowInks = [0; tiles.down]
  for y in 0..tiles.down { rows[y] = inks[3 * y] + inks[3 * y + 1] + inks[3 * y + 2] }
  rows
}

// Half of a patch's ink, rounded down.
inline fn half_of(rows: RowInks) -> HalfInk {
  (rows[0] + rows[1] + rows[2] + rows[3] + rows[4]) / 2
}

type Member { position: u16, rows: RowInks }

fn range_of(members: [Member]) -> (RowInks, RowInks) {
  var lows = members[0].rows, highs = members[0].rows
  for member in members {
    for y in 0..tiles.down {
      lows[y] = min(lows[y], member.rows[y])
      highs[y] = max(highs[y], member.rows[y])
    }
  }

  (lows, highs)
}

// Brings similar members together, by halving them again and again where they differ the most.
fn arrange(edit members: [Member]) {
  if members.size <= lanes { return }

  (lows, highs) = range_of(members)
  var widest = 0
  for y in 1..tiles.down {
    if highs[y] - lows[y] > highs[widest] - lows[widest] { widest = y }
  }

  members.sort_by_int(member => member.rows[widest])
  middle = members.size.ceil_div(lanes) / 2 * lanes
  arrange(edit members[..middle])
  arrange(edit members[middle..])
}

simd fn Index.new(patches: [Tiled]) -> Index {
  inks = patches.map(tiled => tiles.inks(tiled))
  var members =
    List.filled_by(inks.size, at => Member { position: u16(at), rows: row_inks(inks[at]) })
  arrange(edit members)

  var groups = List<Group>(), ranges = List<Ranges>()
  for similar in members.chunks(lanes) {
    var group = Group {
      inks: [[0; lanes]; tiles.count],
      halves: [0; lanes],
      positions: [0; lanes],
      used: 0,
    }

    for lane, member in similar {
      for tile in 0..tiles.count { group.inks[tile][lane] = inks[member.position][tile] }
      group.halves[lane] = half_of(member.rows)
      group.positions[lane] = member.position
      group.used |= u32(1) << lane
    }

    lane = groups.size % lanes
    if lane == 0 {
      ranges.push(Ranges {
        lows: [[0; lanes]; tiles.down],
        highs: [[0; lanes]; tiles.down],
        used: 0,
      })
    }

    edit range = ranges[groups.size / lanes]
    (lows, highs) = range_of(similar)
    for y in 0..tiles.down {
      (range.lows[y][lane], range.highs[y][lane]) = (lows[y], highs[y])
    }

    range.used |= u32(1) << lane
    groups.push(group)
  }

  Index { groups, ranges }
}

// A position has to fit in 16 bits. All 95 keys make only 4,560 pairs.
pub fn Candidates.new(take patches: List<Tiled>) -> Candidates {
  require 0 < patches.size <= 1 << 16
  claim result.patches == old patches

  index = Index(patches)
  var guesses: Guesses = [0; 256 / gray_step]
  for at in 0..guesses.size {
    // The search for this gray starts from the last one's answer.
    if at > 0 { guesses[at] = guesses[at - 1] }
    gray = tiles.of([u8(at * gray_step + gray_step / 2); patch.area])
    guesses[at] = u16(index.closest(patches, guesses, gray))
  }

  Candidates { patches, index, guesses }
}

// Has a bit for each group that may have a candidate within `limit` of a patch.
inline fn Ranges.within(self, rows: RowInks, limit: u16) -> u32 {
  var gaps = [u16(0); lanes]
  for y in 0..tiles.down {
    for k in 0..lanes {
      gaps[k] += max(@lows[y][k].saturating_sub(rows[y]), rows[y].saturating_sub(@highs[y][k]))
    }
  }

  masks.bitmask_x32(k => gaps[k] <= limit) & @used
}

// Has a bit for each candidate that may be within `limit` of a patch.
//
// Two patches' tiles differ by all their ink, less twice what they share, and that's quicker to add
// up. So they have to share half their ink less half the limit, or anything at all if that's below
// 0. The halves of ink are rounded down, which can only let more through.
inline fn Group.within(self, inks: Inks, half: HalfInk, limit: u16) -> u32 {
  var shared = [u16(0); lanes]
  for tile in 0..tiles.count {
    for k in 0..lanes { shared[k] += min(@inks[tile][k], inks[tile]) }
  }

  masks.bitmask_x32(k => shared[k] >= (@halves[k] + half).saturating_sub(limit / 2)) & @used
}

// The answer is the same for any guesses. Good ones only make it quicker.
simd fn Index.closest(self, patches: [Tiled], guesses: Guesses, target: Tiled) -> Size {
  inks = tiles.inks(target)
  rows = row_inks(inks)
  half = half_of(rows)
  guess = guesses[half / (gray_step * patch.area / 2)]

  // The position goes below the distance, so that the least of these numbers wins any tie too.
  var best = distance(patches[guess], target) << 16 | guess
  for number, ranges in @ranges {
    var groups = u64(ranges.within(rows, u16(best >> 16)))
    while groups != 0 {
      group = @groups[number * lanes + masks.first_set_bit(groups)]
      var members = u64(group.within(inks, half, u16(best >> 16)))
      while members != 0 {
        at = group.positions[masks.first_set_bit(members)]
        best = min(best, distance(patches[at], target) << 16 | at)
        members = masks.clear_first_set_bit(members)
      }

      groups = masks.clear_first_set_bit(groups)
    }
  }

  best & 0xffff
}

// Returns the position of the closest candidate, and of the first one if several are as close.
pub fn Candidates.closest(self, target: Tiled) -> Size {
  tested claim is_first_closest(@patches, target, result)

  @index.closest(@patches, @guesses, target)
}
