// Works out the keystrokes for one line, which is typed in two passes.
import ./font { Key, space }
import ./palette { Pair }

// One key, pressed `count` times in a row.
pub data Run { key: Key, count: Size } where count >= 1

pub data Passes { first: List<Run>, second: List<Run> }

// The key that's pressed in each column, when the runs are typed from the left margin.
pub spec fn pressed(runs: [Run]) -> [Key] {
  last = runs.last() else return []
  pressed(runs[..runs.size - 1]) + range_list(0, last.count).map(_ => last.key)
}

// Past the end of a pass, the paper stays bare.
pub spec fn struck(runs: [Run], column: Int) -> Key { pressed(runs).get(column) else space }

pub spec fn is_either_order(a: Key, b: Key, pair: Pair) -> Bool {
  (a == pair.first and b == pair.second) or (a == pair.second and b == pair.first)
}

// How many of the two passes can stay on the same key from one column to the next.
fn repeats(before: Pair, pair: Pair) -> Int {
  Int(before.first == pair.first) + Int(before.second == pair.second)
}

// Either key of a pair can go first, so choose the order that makes longer runs.
fn arranged(line: [Pair]) -> List<Pair> {
  claim result.size == line.size
  claim every at in 0..line.size {
    is_either_order(result[at].first, result[at].second, line[at])
  }

  var out = List<Pair>(), before = Pair { first: space, second: space }
  for pair in line {
    is_better_swapped = repeats(before, pair.swapped()) > repeats(before, pair)
    before = if is_better_swapped { pair.swapped() } else { pair }
    out.push(before)
  }

  out
}

// Counts up repeated keys. Spaces at the end leave no mark, so they're left out.
fn count_runs(keys: [Key]) -> List<Run> {
  claim pressed(result).size <= keys.size
  claim every column in 0..keys.size { struck(result, column) == keys[column] }

  var end = keys.size
  while end > 0 and keys[end - 1] == space { end -= 1 }

  var runs = List<Run>(), start: Size = 0
  for at in 0..end {
    invariant start <= at and pressed(runs) == keys[..start]
    invariant if at == end {
      start == end
    } else {
      every k in start..at { keys[k] == keys[at] }
    }

    if at + 1 == end or keys[at + 1] != keys[at] {
      runs.push(Run { key: keys[at], count: at + 1 - start })
      start = at + 1
    }
  }

  runs
}

pub fn for_line(line: [Pair]) -> Passes {
  // Each column gets just its pair, and the carriage never goes past the end of the line.
  claim every column in 0..line.size {
    is_either_order(struck(result.first, column), struck(result.second, column), line[column])
  }

  claim pressed(result.first).size <= line.size and pressed(result.second).size <= line.size

  pairs = arranged(line)
  Passes {
    first: count_runs(pairs.map(pair => pair.first)),
    second: count_runs(pairs.map(pair => pair.second)),
  }
}
