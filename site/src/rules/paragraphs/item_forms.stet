// The ways that an item may open whatever follows, written apart from the code that recognizes
// them.

pub spec fn is_written_as_item(text: [u8]) -> Bool {
  word = text.cut(' ').0
  opens_with_bullet(text)
    or word == "-"
    or word == "–"
    or word == "—"
    or word == "*"
    or word == "+"
    or is_framed_label(word)
}

// "•", "‣", "·", the geometric shapes, and the private characters that Word's bullets are copied
// as.
pub spec fn opens_with_bullet(text: [u8]) -> Bool {
  utf8_chars(text) is [0x2022 | 0x2023 | 0xb7 | 0x25a0..=0x25ff | 0xf000..=0xf0ff, ..]
}

// Whether a marker says no more than that an item starts, unlike a tick, a number or a plus sign.
pub spec fn is_mere_bullet(marker: [u8]) -> Bool {
  match utf8_chars(marker) {
    ['-' | '*' | 'o' | 0x2013 | 0x2014] => true
    // These are the dots, the shapes, the stars, the heavy arrows and Word's bullets.
    [0x2022 | 0x2023 | 0x2043 | 0xb7 | 0x2219 | 0x30fb] => true
    [0x25a0..=0x25ff | 0x2605 | 0x2666 | 0x2756 | 0x2798..=0x27be | 0xf000..=0xf0ff] => true
    else => false
  }
}

// As in "3.", "b)", "(iv)", "[7]" and "(aa)".
pub spec fn is_framed_label(word: [u8]) -> Bool {
  if word.size < 2 { return false }
  (unclosed, inside) = (word[..word.size - 1], word[1..word.size - 1])
  match (word[0], word[word.size - 1]) {
    ('(', ')') =>
      is_label(inside) or (inside is [first, second] and first == second and is_letter(first))
    ('[', ']') => is_number(inside)
    (_, '.' | ')') => is_label(unclosed)
    else => false
  }
}

pub spec fn is_label(label: [u8]) -> Bool {
  is_roman = 1 <= label.size <= 6 and every c in label { c is 'i' | 'v' | 'x' | 'I' | 'V' | 'X' }
  is_number(label) or is_roman or (label is [letter] and is_letter(letter))
}

// Up to three digits, and then perhaps a letter.
pub spec fn is_number(label: [u8]) -> Bool {
  digits = if label is [.., last] and is_letter(last) { label.size - 1 } else { label.size }
  1 <= digits <= 3 and every i in 0..digits { '0' <= label[i] <= '9' }
}

spec fn is_letter(c: u8) -> Bool { c is 'a'..='z' | 'A'..='Z' }

// A line that opens with a plain word of two or more letters is no item.
pub spec fn opens_with_word(text: [u8]) -> Bool {
  word = text.cut(' ').0
  word.size >= 2 and every c in word { is_letter(c) }
}
