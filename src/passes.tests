// The passes for a line that's given as its pairs' first keys and their second keys.
fn shown(firsts: Str, seconds: Str) -> (Text, Text) {
  line = List.filled_by(firsts.size, at => Pair { first: firsts[at], second: seconds[at] })
  passes = for_line(line)
  (show(passes.first), show(passes.second))
}

fn show(runs: [Run]) -> Text { runs.map(run => "{run.count}{Char(run.key)}").join(",") }

expect shown("  MMMo", "  ..  ") == ("2 ,3M,1o", "2 ,2.")
expect shown("x x  ", "     ") == ("1x,1 ,1x", "")
expect shown("   ", "   ") == ("", "")

test "a pair's keys change passes where that makes a longer run" {
  expect shown("MWMW", "AMAM") == ("4M", "1A,1W,1A,1W")
}

// There are few keys, so that they often repeat.
type FewKeys = u8 where ' ' <= it <= '"'

fn typed_out(runs: [Run], columns: Size) -> List<Key> {
  var keys = runs.flat_map(run => List.filled(run.count, run.key))
  expect keys.size <= columns
  keys.grow_to(columns, space)
  keys
}

test "the passes strike each column's pair, in as few runs as their keys allow" (
  keys: List<(FewKeys, FewKeys)>,
) {
  passes = for_line(keys.map(((first, second)) => Pair { first, second }))
  firsts = typed_out(passes.first, keys.size)
  seconds = typed_out(passes.second, keys.size)
  for at, (a, b) in keys { expect [firsts[at], seconds[at]].sorted() == [a, b].sorted() }

  for runs in [passes.first, passes.second] {
    for at in 1..runs.size { expect runs[at - 1].key != runs[at].key }
    expect runs.last()?.key != space
  }
}
