// What the claims mean when they say that Markdown keeps a text's words.
import ../reading/ink { is_ink }

// The characters of a footnote's call or label, as it's pasted or as Markdown writes it.
pub spec fn is_in_note_mark(c: Int) -> Bool {
  c is '0'..='9' | '[' | ']' | '^' | ':' | '.' | ')' | '*'
    // These are the raised digits, the daggers and "∗".
    | 0xb9 | 0xb2 | 0xb3 | 0x2070 | 0x2074..=0x2079 | 0x2020 | 0x2021 | 0x2217
}

// Markdown adds backslashes. If the text `has_notes`, it also writes their marks afresh.
pub spec fn is_wording(c: Int, has_notes: Bool) -> Bool {
  is_ink(c) and c != '\\' and not (has_notes and is_in_note_mark(c))
}

pub spec fn wording(text: [u8], has_notes: Bool) -> List<Int> {
  utf8_chars(text).filter(c => is_wording(c, has_notes))
}

pub proof fn wording_joined(first: [u8], second: [u8], has_notes: Bool) {
  require is_utf8(first)
  claim wording(first + second, has_notes) == wording(first, has_notes) + wording(second, has_notes)
}

pub proof fn wording_trimmed(text: [u8], has_notes: Bool) {
  require is_utf8(text)
  claim wording(text.trim(), has_notes) == wording(text, has_notes)

  utf8_chars_trimmed(text, c => is_wording(c, has_notes))
}

pub proof fn wording_of_words(text: [u8], has_notes: Bool) {
  require is_utf8(text)
  decreases text.size
  claim text.parts(' ').flat_map(word => wording(word, has_notes)) == wording(text, has_notes)

  end = text.find_or_end(' ')
  if end == text.size { return }
  utf8_chars_around(text, end, c => is_wording(c, has_notes))
  wording_of_words(text[end + 1..], has_notes)
}

pub proof fn digits_are_marks(digits: [u8]) {
  require every c in digits { '0' <= c <= '9' }
  decreases digits.size
  claim wording(digits, true) == []

  if digits.size > 0 { digits_are_marks(digits[1..]) }
}

// Two texts that have the same characters of some kind have the same ones of any narrower kind.
pub proof fn narrowed(chars: [Int], has_notes: Bool) {
  decreases chars.size
  claim chars.filter(is_ink).filter(c => is_wording(c, has_notes))
    == chars.filter(c => is_wording(c, has_notes))
  claim chars.filter(c => is_wording(c, false)).filter(c => is_wording(c, has_notes))
    == chars.filter(c => is_wording(c, has_notes))

  if chars.size > 0 { narrowed(chars[1..], has_notes) }
}
