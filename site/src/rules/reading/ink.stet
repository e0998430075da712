// What the claims mean when they say that nothing is lost, added or reordered.

// Reflowing adds and takes away white space and hyphens. Everything else is ink.
pub spec fn is_ink(c: Int) -> Bool { c is not ' ' | '\t' | '\n' | '\r' | 0x0c | 0xfeff | '-' }

// A text's letters, digits and punctuation, in order.
pub spec fn ink(text: [u8]) -> List<Int> { utf8_chars(text).filter(is_ink) }

pub proof fn ink_of_lines(text: [u8]) {
  require is_utf8(text)
  decreases text.size
  claim text.parts('\n').flat_map(line => ink(line)) == ink(text)

  end = text.find_or_end('\n')
  if end == text.size { return }
  utf8_chars_around(text, end, is_ink)
  ink_of_lines(text[end + 1..])
}
