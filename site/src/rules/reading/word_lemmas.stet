// Lemmas that say which changes to a text leave its words as they are.

spec fn is_blank(c: u8) -> Bool { c is ' ' | '\t' | '\n' | '\r' | 0x0c }

pub spec fn is_gap(text: [u8]) -> Bool {
  every c in text { is_blank(c) }
}

proof fn words_around(before: [u8], gap: [u8], after: [u8]) {
  require is_gap(gap), gap.size > 0 or after.size == 0
  claim (before + gap + after).word_list() == before.word_list() + after.word_list()
}

pub proof fn words_replaced(text: [u8], gap: [u8], other: [u8]) {
  require is_gap(gap), is_gap(other), gap.size > 0, other.size > 0
  decreases text.size
  claim text.replace(gap, other).word_list() == text.word_list()

  at = text.find_bytes(gap) else return
  rest = text[at + gap.size..]
  words_around(text[..at], gap, rest)
  words_replaced(rest, gap, other)
}

pub proof fn words_trimmed(text: [u8]) {
  claim text.trim().word_list() == text.word_list()

  start = spaces_from(text, 0)
  end = spaces_back(text, start, text.size)
  prove text[start..] == text[start..end] + text[end..] + []
}

pub proof fn words_of_lines(text: [u8]) {
  decreases text.size
  claim text.parts('\n').flat_map(line => line.word_list()) == text.word_list()

  end = text.find_or_end('\n')
  if end == text.size { return }
  prove text == text[..end] + text[end..end + 1] + text[end + 1..]
  words_of_lines(text[end + 1..])
}
