// Lemmas that say which changes to a text leave its words as they are.

pub spec fn is_blank(c: u8) -> Bool { c is ' ' | '\t' | '\n' | '\r' | 0x0c }

pub spec fn is_gap(text: [u8]) -> Bool {
  every c in text { is_blank(c) }
}

proof fn words_after_blank(text: [u8]) {
  require text.size > 0, is_blank(text[0])
  claim text.word_list() == text[1..].word_list()

  rest = text[1..]
  start = rest.word_start(0)
  prove text.word_start(0) == start + 1
  if start < rest.size {
    end = rest.word_end(start + 1)
    prove text.word_end(start + 2) == end + 1
    prove text[end + 1..] == rest[end..]
    prove text[start + 1..end + 1] == rest[start..end]
  }
}

// Two texts keep their own words when they're joined, if the second opens with a blank.
proof fn words_joined(first: [u8], second: [u8]) {
  require second.size == 0 or is_blank(second[0])
  decreases first.size
  claim (first + second).word_list() == first.word_list() + second.word_list()

  if first.size == 0 { return }
  both = first + second
  if is_blank(first[0]) {
    words_after_blank(first)
    words_after_blank(both)
    prove both[1..] == first[1..] + second
    words_joined(first[1..], second)
  } else {
    end = first.word_end(1)
    prove both.word_start(0) == 0 and first.word_start(0) == 0
    prove both.word_end(1) == end
    prove both[end..] == first[end..] + second
    prove both[0..end] == first[0..end]
    words_joined(first[end..], second)
  }
}

proof fn words_after_gap(gap: [u8], text: [u8]) {
  require is_gap(gap)
  decreases gap.size
  claim (gap + text).word_list() == text.word_list()

  if gap.size == 0 { return }
  words_after_blank(gap + text)
  prove (gap + text)[1..] == gap[1..] + text
  words_after_gap(gap[1..], text)
}

pub proof fn words_around(before: [u8], gap: [u8], after: [u8]) {
  require is_gap(gap), gap.size > 0 or after.size == 0
  claim (before + gap + after).word_list() == before.word_list() + after.word_list()

  prove before + gap + after == before + (gap + after)

  words_joined(before, gap + after)
  words_after_gap(gap, after)
}

pub proof fn words_replaced(text: [u8], gap: [u8], other: [u8]) {
  require is_gap(gap), is_gap(other), gap.size > 0, other.size > 0
  decreases text.size
  claim text.replace(gap, other).word_list() == text.word_list()

  at = text.find_bytes(gap) else return
  rest = text[at + gap.size..]
  prove text == text[..at] + gap + rest
  words_around(text[..at], gap, rest)
  words_around(text[..at], other, rest.replace(gap, other))
  words_replaced(rest, gap, other)
}

pub proof fn words_trimmed(text: [u8]) {
  claim text.trim().word_list() == text.word_list()

  start = spaces_from(text, 0)
  end = spaces_back(text, start, text.size)
  skips_blanks(text, 0)
  skips_blanks_back(text, start, text.size)
  prove text == text[..start] + text[start..]
  prove text[start..] == text[start..end] + text[end..] + []
  words_after_gap(text[..start], text[start..])
  words_around(text[start..end], text[end..], [])
}

proof fn skips_blanks(text: [u8], start: Int) {
  require 0 <= start <= text.size
  decreases text.size - start
  claim every i in start..spaces_from(text, start) { is_blank(text[i]) }

  if start < text.size { skips_blanks(text, start + 1) }
}

proof fn skips_blanks_back(text: [u8], start: Int, end: Int) {
  require 0 <= start <= end <= text.size
  decreases end
  claim every i in spaces_back(text, start, end)..end { is_blank(text[i]) }

  if end > start { skips_blanks_back(text, start, end - 1) }
}

pub proof fn words_of_lines(text: [u8]) {
  decreases text.size
  claim text.parts('\n').flat_map(line => line.word_list()) == text.word_list()

  end = text.find_or_end('\n')
  if end == text.size { return }
  prove text == text[..end] + text[end..end + 1] + text[end + 1..]
  words_around(text[..end], text[end..end + 1], text[end + 1..])
  words_of_lines(text[end + 1..])
}
