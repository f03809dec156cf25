expect shape(space) == patch.blank

test "every key has a shape of its own" {
  for a in space..='~' {
    for b in space..a { expect shape(a) != shape(b) }
  }
}

fn ink_in_rows(key: Key, top: Int, bottom: Int) -> Int {
  shape(key)[top * patch.width..bottom * patch.width].sum(ink => Int(ink))
}

test "letters stand on the baseline, and only some hang below it" {
  for letter in "ABCDEFGHIJKLMNOPQRSTUVWXYZabcdefghijklmnopqrstuvwxyz".bytes {
    expect ink_in_rows(letter, 14, 16) > 0
    expect (ink_in_rows(letter, 17, 20) > 0) == "Qgjpqy".has(letter)
  }
}
