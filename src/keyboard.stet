// The keys that the owner's machine has, going by the lists on the command line.
import cli
import unicode
import ./font { Key, space }

// What an American office machine of the 1960s could type.
const usual_characters =
  "ABCDEFGHIJKLMNOPQRSTUVWXYZabcdefghijklmnopqrstuvwxyz0123456789" + `!"#$%&'()*+,-./:;=?@_`

pub const usual_keys: List<Key> = usual_characters.bytes.map(byte => Key(byte))

fn is_mark(character: Char) -> Bool {
  character > '~'
    and unicode.category(character) is :nonspacing_mark | :spacing_mark | :enclosing_mark
}

// The keys in some lists. A key is a character and all the combining marks after it. The font has
// no shape for one such as ½ or g̃, so only its spelling is kept, for a warning.
pub data Keys { usable: List<Key> = [], shapeless: List<Text> = [] }

// Spaces are left out, so marks that follow one are a key by themselves.
fn Keys.add_list(edit self, list: [Char]) {
  claim every key: Key {
    key == space or @usable.has(key) == ((old @usable).has(key) or stands_alone(key, list))
  }

  var start = 0
  for at, character in list {
    invariant start == at or (start < at < list.size and is_mark(list[at]))
    invariant every key: Key {
      key == space
        or @usable.has(key)
          == ((old @usable).has(key) or any i in 0..at { is_alone_at(key, list, i) })
    }

    if character.is_space() {
      start = at + 1
    } else if at + 1 == list.size or not is_mark(list[at + 1]) {
      match list[start..at + 1] {
        ['!'..='~'] => @usable.push(Key(Int(character)))
        spelling => @shapeless.push(spelling.map(part => "{part}").join(""))
      }

      start = at + 1
    }
  }
}

// Each list is read by itself, so that a mark at its start doesn't join another's last key. In NFC,
// é is the same key however it's spelled.
fn Keys.read(lists: [cli.AnyText]) -> Keys {
  claim every key: Key {
    key == space or result.usable.has(key) == mentions(lists, key)
  }

  var keys = Keys {}
  for list in lists { keys.add_list(unicode.nfc(list.text()).char_list()) }

  keys
}

// Returns the keys that are listed and not broken, once each and in ASCII order. The space bar is
// always among them.
pub fn usable_keys(listed: [Key], broken: [Key]) -> List<Key> {
  claim every key: Key {
    result.has(key) == (key == space or (listed.has(key) and not broken.has(key)))
  }

  claim are_in_order(result)

  var keys: List<Key> = [space]
  for key in space + 1..='~' {
    if listed.has(key) and not broken.has(key) { keys.push(key) }
  }

  keys
}

// Returns the machine's keys, from the lists in --keys and --without.
pub fn choose(listed: [cli.AnyText], broken: [cli.AnyText]) -> Keys {
  claim every key: Key { result.usable.has(key) == can_press(listed, broken, key) }
  claim result.usable == working_keys(listed, broken)

  found = if listed.is_empty() { Keys { usable: usual_keys } } else { Keys.read(listed) }
  usable = usable_keys(found.usable, Keys.read(broken).usable)
  proof same_members_sorted(usable, working_keys(listed, broken), (a, b) => a < b)
  Keys { ..found, usable }
}

// The rest is for claims.

// In ASCII order, with none twice.
pub spec fn are_in_order(keys: [Key]) -> Bool {
  every j in 0..keys.size {
    every i in 0..j { keys[i] < keys[j] }
  }
}

spec fn is_alone_at(key: Key, list: [Char], at: Int) -> Bool {
  list.get(at) == Char(key) and not (list.get(at + 1) is some(next) and is_mark(next))
}

// Rule 3. Whether a list has this key with no combining mark after it.
spec fn stands_alone(key: Key, list: [Char]) -> Bool {
  any at in 0..list.size { is_alone_at(key, list, at) }
}

spec fn mentions(lists: [cli.AnyText], key: Key) -> Bool {
  any list in lists { stands_alone(key, unicode.nfc(list.text()).char_list()) }
}

pub spec fn can_press(listed: [cli.AnyText], broken: [cli.AnyText], key: Key) -> Bool {
  is_listed = if listed.is_empty() { usual_keys.has(key) } else { mentions(listed, key) }
  key == space or (is_listed and not mentions(broken, key))
}

// This depends only on which keys can be pressed, and not on how they were listed (rule 6).
pub spec fn working_keys(listed: [cli.AnyText], broken: [cli.AnyText]) -> [Key] {
  claim every key: Key { result.has(key) == can_press(listed, broken, key) }
  claim are_in_order(result)

  all = range_list(0, 95).map(at => Key(space + at))
  prove every key: Key { all[key - space] == key }
  all.filter(key => can_press(listed, broken, key))
}
