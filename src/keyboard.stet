// The keys that the owner's machine has.
import unicode
import ./font { Key, space }

// What an American office machine of the 1960s could type.
pub const usual_keys =
  "ABCDEFGHIJKLMNOPQRSTUVWXYZabcdefghijklmnopqrstuvwxyz0123456789" + `!"#$%&'()*+,-./:;=?@_`

// In ASCII order, with none twice.
pub spec fn are_in_order(keys: [Key]) -> Bool {
  every j in 0..keys.size {
    every i in 0..j { keys[i] < keys[j] }
  }
}

fn is_mark(character: Char) -> Bool {
  character > '~'
    and unicode.category(character) is :nonspacing_mark | :spacing_mark | :enclosing_mark
}

spec fn is_alone_at(key: Key, list: [Char], at: Int) -> Bool {
  list.get(at) == Char(key) and not (list.get(at + 1) is some(next) and is_mark(next))
}

// Rule 3. Whether a list has this key with no combining mark after it.
pub spec fn stands_alone(key: Key, list: [Char]) -> Bool {
  any at in 0..list.size { is_alone_at(key, list, at) }
}

// Splits a list into its keys, each of which is a character and all the marks after it. Spaces are
// left out, so marks that follow one are a key by themselves.
fn split(list: [Char]) -> List<List<Char>> {
  claim every key: Key {
    key == space or result.has([Char(key)]) == stands_alone(key, list)
  }

  var keys = List<List<Char>>(), start = 0
  for at, character in list {
    invariant start == at or (start < at < list.size and is_mark(list[at]))
    invariant every key: Key {
      key == space or keys.has([Char(key)]) == any i in 0..at { is_alone_at(key, list, i) }
    }

    if character.is_space() {
      start = at + 1
    } else if at + 1 == list.size or not is_mark(list[at + 1]) {
      keys.push(copy list[start..at + 1])
      start = at + 1
    }
  }

  keys
}

// Returns the keys in a list that the font has shapes for.
pub fn plain_keys(list: Str) -> Text {
  claim every key: Key {
    key == space or result.bytes.has(key) == stands_alone(key, list.char_list())
  }

  keys = split(list.char_list())
  var plain = ""
  for at, key in keys {
    invariant every found: Key {
      found == space or plain.bytes.has(found) == keys[..at].has([Char(found)])
    }

    if key is [only] and only is '!'..='~' { plain.push(u8(Int(only))) }
  }

  plain
}

// Returns the keys that are listed and not broken, once each and in ASCII order. The space bar is
// always among them.
pub fn usable_keys(listed: Str, broken: Str) -> List<Key> {
  claim every key: Key {
    result.has(key) == (key == space or (listed.bytes.has(key) and not broken.bytes.has(key)))
  }

  claim are_in_order(result)

  var keys: List<Key> = [space]
  for key in space + 1..='~' {
    if listed.bytes.has(key) and not broken.bytes.has(key) { keys.push(key) }
  }

  keys
}

// Returns the keys in a list that we can't use, such as ½, because the font has no shape for them.
pub fn shapeless_keys(list: Str) -> List<Text> {
  split(list.char_list())
    .filter(key => key is not ['!'..='~'])
    .map(key => key.map(character => "{character}").join(""))
}
