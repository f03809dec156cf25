// Works out the keystrokes for one line, which is typed in two passes.
import ./font { Key, space }
import ./palette { Pair }

// One key, pressed `count` times in a row.
pub data Run { key: Key, count: Size }

pub data Passes { first: List<Run>, second: List<Run> }

// How many of the two passes can stay on the same key from one column to the next.
fn repeats(before: Pair, pair: Pair) -> Int {
  Int(before.first == pair.first) + Int(before.second == pair.second)
}

// Either key of a pair can go first, so choose the order that makes longer runs.
fn arranged(line: [Pair]) -> List<Pair> {
  var out = List<Pair>(), before = Pair { first: space, second: space }
  for pair in line {
    is_better_swapped = repeats(before, pair.swapped()) > repeats(before, pair)
    before = if is_better_swapped { pair.swapped() } else { pair }
    out.push(before)
  }

  out
}

// Counts up repeated keys. Spaces at the end leave no mark, so they're left out.
fn count_runs(keys: [Key]) -> List<Run> {
  var end = keys.size
  while end > 0 and keys[end - 1] == space { end -= 1 }

  var runs = List<Run>(), start: Size = 0
  for at in 0..end {
    if at + 1 == end or keys[at + 1] != keys[at] {
      runs.push(Run { key: keys[at], count: at + 1 - start })
      start = at + 1
    }
  }

  runs
}

pub fn for_line(line: [Pair]) -> Passes {
  pairs = arranged(line)
  Passes {
    first: count_runs(pairs.map(pair => pair.first)),
    second: count_runs(pairs.map(pair => pair.second)),
  }
}
