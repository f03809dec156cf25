// The keys that the owner's machine has.
import unicode
import ./font { Key, space }

// What an American office machine of the 1960s could type.
pub const usual_keys =
  "ABCDEFGHIJKLMNOPQRSTUVWXYZabcdefghijklmnopqrstuvwxyz0123456789" + `!"#$%&'()*+,-./:;=?@_`

// In ASCII order, with none twice.
pub spec fn are_in_order(keys: [Key]) -> Bool {
  every j in 0..keys.size {
    every i in 0..j { keys[i] < keys[j] }
  }
}

fn is_mark(character: Char) -> Bool {
  unicode.category(character) is :nonspacing_mark | :spacing_mark | :enclosing_mark
}

// Rule 14. Whether a list has this key with no combining mark after it.
pub spec fn stands_alone(key: Key, list: [Char]) -> Bool {
  any at in 0..list.size {
    Int(list[at]) == key and (at + 1 == list.size or not is_mark(list[at + 1]))
  }
}

// Returns the keys that are listed and not broken, once each and in ASCII order. The space bar is
// always among them.
pub fn usable_keys(listed: Str, broken: Str) -> List<Key> {
  claim every key: Key {
    result.has(key) == (key == space or (listed.bytes.has(key) and not broken.bytes.has(key)))
  }

  claim are_in_order(result)

  var keys: List<Key> = [space]
  for key in space + 1..='~' {
    if listed.bytes.has(key) and not broken.bytes.has(key) { keys.push(key) }
  }

  keys
}

// Returns the listed keys that we can't use, such as ½, because the font has no shape for them.
pub fn shapeless_keys(listed: Str) -> List<Char> {
  Set.of(listed.char_list().filter(key => key is not ' '..='~' and not key.is_space())).keys()
}
