part of typing

pub spec fn is_gap(text: [u8]) -> Bool {
  every byte in text { byte == ' ' or byte == '\n' }
}

pub spec fn is_word(text: [u8]) -> Bool {
  text.size > 0 and every byte in text { byte > ' ' }
}

proof fn words_join(a: [u8], b: [u8]) {
  require b.size > 0, b[0] == ' ' or b[0] == '\n'
  decreases a.size
  claim (a + b).word_list() == a.word_list() + b.word_list()

  start = a.word_start(0)
  if start == a.size {
    gap_is_skipped(a, b)
  } else {
    end = a.word_end(start + 1)
    prove (a + b).word_start(0) == start
    prove (a + b).word_end(start + 1) == end
    prove (a + b)[end..] == a[end..] + b and (a + b)[start..end] == a[start..end]
    words_join(a[end..], b)
  }
}

proof fn gap_is_skipped(gap: [u8], rest: [u8]) {
  require gap.word_start(0) == gap.size
  claim (gap + rest).word_list() == rest.word_list()

  start = rest.word_start(0)
  prove (gap + rest).word_start(0) == gap.size + start
  if start < rest.size {
    end = rest.word_end(start + 1)
    prove (gap + rest).word_end(gap.size + start + 1) == gap.size + end
    prove (gap + rest)[gap.size + end..] == rest[end..]
    prove (gap + rest)[gap.size + start..gap.size + end] == rest[start..end]
  }
}

proof fn one_word(gap: [u8], word: [u8]) {
  require is_gap(gap), is_word(word)
  claim (gap + word).word_list() == [word]

  gap_is_skipped(gap, word)
  prove word.word_start(0) == 0 and word.word_end(1) == word.size
}

proof fn no_word_starts_line(words: [List<u8>]) {
  require every word in words { word != "Line" }
  claim lines_after(words).size == 0
}

proof fn no_word_has(text: [u8], byte: u8) {
  require not text.has(byte)
  decreases text.size
  claim every word in text.word_list() { not word.has(byte) }

  start = text.word_start(0)
  if start < text.size { no_word_has(text[text.word_end(start + 1)..], byte) }
}

pub proof fn nothing_is_typed(text: [u8]) {
  require not text.has('L')
  claim follow(text).size == 0

  no_word_has(text, 'L')
  prove "Line".bytes.has('L')
  no_word_starts_line(text.word_list())
}

// The line that the typist is on at the end of some text.
pub spec fn current(text: [u8]) -> Line {
  follow(text).last() else Line { ..new_line(), next: :lost }
}

// Whether the typist is still on the same line after the longer text.
pub spec fn is_same_line(text: [u8], longer: [u8]) -> Bool {
  (before, after) = (follow(text), follow(longer))
  after.size == before.size
    and before.size > 0
    and after[..after.size - 1] == before[..before.size - 1]
}

pub proof fn skips_gap(text: [u8], gap: [u8]) {
  require is_gap(gap), gap.size > 0
  claim follow(text + gap) == follow(text)

  words_join(text, gap)
}

pub proof fn starts_line(text: [u8]) {
  claim follow(text + "\nLine") == follow(text) + [new_line()]

  words_join(text, "\nLine")
  one_word("\n", "Line")
}

pub proof fn reads_word(text: [u8], gap: [u8], word: [u8]) {
  require follow(text).size > 0, is_gap(gap), gap.size > 0, is_word(word), word != "Line"
  claim is_same_line(text, text + gap + word)
  claim current(text + gap + word) == current(text).read(word)

  words_join(text, gap + word)
  one_word(gap, word)
  prove text + gap + word == text + (gap + word)
}

proof fn lines_join(a: [List<u8>], b: [List<u8>]) {
  require b.size > 0, b[0] == "Line"
  claim lines_after(b).size > 0
  claim lines_after(a + b) == lines_after(a) + lines_after(b)

  prove (a + b)[..(a + b).size - 1] == a + b[..b.size - 1]

  if b.size > 1 { lines_join(a, b[..b.size - 1]) }
}

// Instructions that start with a line mean the same wherever they're put.
pub proof fn parts_join(a: [u8], b: [u8]) {
  require b.starts_with("\nLine ")
  claim follow(a + b) == follow(a) + follow(b)

  words_join(a, b)
  prove b == "\nLine" + b[5..]
  words_join("\nLine", b[5..])
  one_word("\n", "Line")
  lines_join(a.word_list(), b.word_list())
}

pub proof fn number_is_word(number: Int) {
  require number >= 0
  claim is_word(signed_decimal(number)) and parsed_int(signed_decimal(number)) == number
  claim every byte in signed_decimal(number) { '0' <= byte <= '9' }

  int_reads_back(number, 0)
}

// How a step is written.
pub spec fn step_word(key: Key, count: Int) -> [u8] {
  (if count > 1 { signed_decimal(count) + "×" } else { [] })
    + (if key == space { "␣".bytes } else { [key] })
}

pub proof fn step_reads_back(key: Key, count: Int) {
  require count >= 1

  spec word = step_word(key, count)
  claim is_word(word) and word != "Line" and word != "pass" and word != "col"
  claim read_step(word) == range_list(0, count).map(_ => key)

  number_is_word(count)
  before = if count > 1 { signed_decimal(count) + "×" } else { [] }
  prove if count > 1 { without_end(before, "×") == signed_decimal(count) }
  prove if key == space { without_end(word, "␣") == before }
  prove if key != space {
    without_end(word, "␣") is none
      and word[..word.size - 1] == before
      and word[word.size - 1] == key
  }
}

pub proof fn line_number_reads_back(number: Int) {
  require number >= 0
  claim new_line().read(signed_decimal(number)) == Line { ..new_line(), number, next: :label }
  claim new_line().read(signed_decimal(number) + ":") == Line { ..new_line(), number, next: :label }

  number_is_word(number)
  prove without_end(signed_decimal(number), ":") is none
  prove without_end(signed_decimal(number) + ":", ":") == signed_decimal(number)
}
