// Recognizes the bullets and numbers that open list items.
import ../decisions { Guess, sure, unsure }
import ../reading/prose
import ./item_forms { is_mere_bullet, is_written_as_item, opens_with_word }

const digits = ascii_set("0123456789")
const letters = ascii_set_where(c => c is 'a'..='z' | 'A'..='Z')
const roman_letters = ascii_set("ivxIVX")

// Ticks, circled numbers and the other dingbats open items too, but may say something besides.
fn is_bullet(c: Char) -> Bool {
  is_plain_bullet(c) or c is '→' | '⇒' | '☐'..='☒' | '①'..='⑳' | '✓'..='❖' | '❶'..='➾'
}

fn is_plain_bullet(c: Char) -> Bool {
  match c {
    '•' | '‣' | '⁃' | '·' | '∙' | '・' | '★' | '♦' | '❖' => true
    // These are the geometric shapes and the heavy arrows.
    '■'..='◿' | '➘'..='➾' => true
    // Word's bullets are copied as characters of the private use area.
    '\u{f000}'..='\u{f0ff}' => true
    else => false
  }
}

// The bullet or number at the start of a line, such as "•", "3." or "(iv)".
pub fn marker_of(text: Str) -> Str? {
  if is_bullet(try prose.first_char(text)) { return text.first_chars(1) }
  (word, rest) = text.cut(' ')
  is_marker = word is "-" | "–" | "—" | "*" | "+"
    or is_counter(word)
    or ((word == "o" or is_section_number(word)) and prose.starts_upper(rest else ""))
  if is_marker { word } else { tight_marker_of(word) }
}

// The space after a marker is sometimes lost, as in "3.Dredge".
fn tight_marker_of(word: Str) -> Str? {
  size = (try word.bytes.find_where(c => c is '.' | ')' | '-')) + 1
  (marker, rest) = (word.first_bytes(size), word.last_bytes(word.size - size))
  is_initial = marker.ends_with(".") and not marker[0].is_digit()
  if (marker == "-" or is_counter(marker)) and not is_initial and prose.starts_upper(rest) {
    marker
  } else {
    none
  }
}

pub fn has_marker(text: Str) -> Bool {
  claim if is_written_as_item(text) { result }
  claim if opens_with_word(text) { not result }

  marker_of(text) is not none
}

// Word's second bullet is copied as "o", which is also a word in Spanish and Portuguese. So a line
// that goes on from it in lower case may or may not be an item.
pub fn opens_with_o(text: Str) -> Bool {
  text.strip_prefix("o ") is some(rest) and prose.starts_lower(rest)
}

// The marker of a line that's taken for an item.
pub fn item_marker_of(text: Str) -> Str? {
  if opens_with_o(text) { "o" } else { marker_of(text) }
}

// An item's marker, if any other bullet could take its place. The dash of "-O2" is part of a word.
pub fn plain_bullet_of(text: Str) -> Str? {
  claim if result is some(bullet) { is_mere_bullet(bullet) and item_marker_of(text) == bullet }

  marker = try item_marker_of(text)
  is_option = text.bytes is ['-', 'A'..='Z', ..] and text.get(2) is not some('a'..='z')
  is_plain =
    marker is "-" | "–" | "—" | "*" | "o" or (marker.char_list() is [c] and is_plain_bullet(c))
  if is_plain and not is_option { marker } else { none }
}

// Whether two lines have markers that could belong to one list, as "3)" and "4)" could.
pub fn are_marked_alike(text: Str, other: Str) -> Bool {
  (some(marker), some(other_marker)) =
    (item_marker_of(text), item_marker_of(other)) else return false
  style_of(marker) == style_of(other_marker)
}

fn style_of(marker: Str) -> Char? {
  if is_section_number(marker) { '.' } else { prose.last_char(marker) }
}

fn is_counter(word: Str) -> Bool {
  claim result == item_forms.is_framed_label(word)

  if word.bytes is ['(', first, second, ')'] and first == second and letters.has(first) {
    return true
  }

  if word.strip_prefix("[")?.strip_suffix("]") is some(label) { return is_small_number(label) }
  if word.strip_suffix(")") is some(label) { return is_label(label.trim_prefix("(")) }
  word.strip_suffix(".") is some(label) and is_label(label)
}

fn is_label(label: Str) -> Bool {
  claim result == item_forms.is_label(label)

  is_letter = label.size == 1 and letters.has(label[0])
  is_roman = 1 <= label.size <= 6 and label.trim_chars(roman_letters).is_empty()
  is_letter or is_roman or is_small_number(label)
}

// It may have one letter after it, as "2A" does. Four digits would take in the year that ends a
// sentence.
fn is_small_number(word: Str) -> Bool {
  claim result == item_forms.is_number(word)

  suffix = word.trim_start_chars(digits)
  1 <= word.size - suffix.size <= 3
    and (suffix.is_empty() or (suffix.size == 1 and letters.has(suffix[0])))
}

pub fn is_section_number(word: Str) -> Bool {
  parts = word.trim_suffix(".").split('.').list()
  parts.size >= 2 and parts.all(is_small_number)
}

// What surrounds a line that has a marker. Nothing is `above` it if it follows a blank line, and it
// `is_in_list` if a line near it is marked alike.
pub data ItemSetting { above: Str = "", is_above_full: Bool = false, is_in_list: Bool = false }

// Whether a line that has a marker opens an item. Two items must never merge, so the answer is yes
// even when the marker may be a stray number in a sentence. Such a line is pointed out instead.
pub fn judge_item(setting: ItemSetting) -> Guess {
  claim result.is_yes

  if setting.is_above_full and not setting.is_in_list and not prose.ends_in_stop(setting.above) {
    unsure(true, "It starts like a list item, but the line before seems to run into it.")
  } else {
    sure(true, "It starts with a bullet or a number.")
  }
}
