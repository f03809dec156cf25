part of typing

pub spec fn is_gap(text: [u8]) -> Bool {
  every byte in text { byte == ' ' or byte == '\n' }
}

pub spec fn is_word(text: [u8]) -> Bool {
  text.size > 0 and every byte in text { byte > ' ' }
}

proof fn one_word(gap: [u8], word: [u8]) {
  require is_gap(gap), is_word(word)
  claim (gap + word).word_list() == [word]
}

proof fn no_word_starts_line(words: [List<u8>]) {
  require every word in words { word != "Line" }
  claim lines_after(words).size == 0
}

pub proof fn nothing_is_typed(text: [u8]) {
  require not text.has('L')
  claim follow(text).size == 0

  no_word_starts_line(text.word_list())
}

// The line that the typist is on at the end of some text.
pub spec fn current(text: [u8]) -> Line {
  follow(text).last() else Line { ..new_line(), next: :lost }
}

// Whether the typist is still on the same line after the longer text.
pub spec fn is_same_line(text: [u8], longer: [u8]) -> Bool {
  (before, after) = (follow(text), follow(longer))
  after.size == before.size
    and before.size > 0
    and after[..after.size - 1] == before[..before.size - 1]
}

pub proof fn skips_gap(text: [u8], gap: [u8]) {
  require is_gap(gap), gap.size > 0
  claim follow(text + gap) == follow(text)
}

pub proof fn starts_line(text: [u8]) {
  claim follow(text + "\nLine") == follow(text) + [new_line()]
}

pub proof fn reads_word(text: [u8], gap: [u8], word: [u8]) {
  require follow(text).size > 0, is_gap(gap), gap.size > 0, is_word(word), word != "Line"
  claim is_same_line(text, text + gap + word)
  claim current(text + gap + word) == current(text).read(word)

  one_word(gap, word)
}

proof fn lines_join(a: [List<u8>], b: [List<u8>]) {
  require b.size > 0, b[0] == "Line"
  claim lines_after(b).size > 0
  claim lines_after(a + b) == lines_after(a) + lines_after(b)

  if b.size > 1 { lines_join(a, b[..b.size - 1]) }
}

// Instructions that start with a line mean the same wherever they're put.
pub proof fn parts_join(a: [u8], b: [u8]) {
  require b.starts_with("\nLine ")
  claim follow(a + b) == follow(a) + follow(b)

  lines_join(a.word_list(), b.word_list())
}

pub proof fn number_is_word(number: Int) {
  require number >= 0
  claim is_word(signed_decimal(number)) and parsed_int(signed_decimal(number)) == number
  claim every byte in signed_decimal(number) { '0' <= byte <= '9' }
}

// How a step is written.
pub spec fn step_word(key: Key, count: Int) -> [u8] {
  (if count > 1 { signed_decimal(count) + "×" } else { [] })
    + (if key == space { "␣".bytes } else { [key] })
}

pub proof fn step_reads_back(key: Key, count: Int) {
  require count >= 1

  spec word = step_word(key, count)
  claim is_word(word) and word != "Line" and word != "pass" and word != "col"
  claim read_step(word) == range_list(0, count).map(_ => key)

  number_is_word(count)
}
