// Reads the numbers that open headings, captions and the items that look like them.
import unicode
import ../decisions { Level, deepest_level }
import ../paragraphs/lists { is_section_number, marker_of }
import ../reading/contents { is_roman_number }
import ../reading/prose

const most_digits = 2

// The level that a heading's number gives it, if it has one.
pub fn level_by_number(text: Str) -> Level? {
  number = prose.first_word(text)
  if is_section_number(number) {
    return min(number.trim_suffix(".").count(".") + 1, deepest_level)
  }

  if is_chapter_number(number) or is_named_chapter(text) { 1 } else { none }
}

// As in "2.3 Tides" and "2.3.1. Tides".
pub fn opens_like_section(text: Str) -> Bool {
  (number, words) = text.cut(' ')
  is_section_number(number) and prose.starts_upper(words else "")
}

// As in "2 Tides", "12. Tides" and "Part II".
pub fn opens_like_chapter(text: Str) -> Bool {
  (number, words) = text.cut(' ')
  (is_chapter_number(number) and prose.starts_upper(words else "")) or is_named_chapter(text)
}

// As "Table 3" and "Plate IV" have, which are then no headings. It takes much more for a caption to
// end a footnote, which `false_notes.is_caption_below` judges.
pub fn has_caption_label(text: Str) -> Bool {
  word_before_label(text)
    is some("table" | "figure" | "fig." | "plate" | "chart" | "map" | "box" | "listing" | "exhibit")
}

fn is_chapter_number(word: Str) -> Bool {
  digits = word.trim_suffix(".")
  1 <= digits.size <= most_digits and digits.bytes.all(c => c.is_digit())
}

fn is_named_chapter(text: Str) -> Bool {
  word_before_label(text) is some("chapter" | "part" | "appendix")
}

// A line's first word in lower case, if it has a capital and a label such as "2", "II" or "A" is
// next.
fn word_before_label(text: Str) -> Text? {
  (word, some(rest)) = text.cut(' ') else return none
  label = unicode.split_prefix_where(rest, c => c.is_digit() or unicode.is_letter(c)).0
  is_roman = prose.starts_upper(label) and is_roman_number(label.lower_ascii())
  is_label = is_roman or label.bytes is ['0'..='9', ..] | ['A'..='Z']
  if is_label and prose.starts_upper(word) { word.lower_ascii() } else { none }
}

// "4.2a." is counted 2 in the series "4.#.", and has the letter "a".
data ItemNumber { series: Text, count: Int, letter: Text }

fn item_number(text: Str) -> ItemNumber? {
  marker = marker_of(text) else prose.first_word(text)
  (label, stop) = unicode.split_suffix_where(marker, c => c == '.')
  (number, letter) = unicode.split_suffix_where(label, unicode.is_letter)
  (prefix, digits) = unicode.split_suffix_where(number, c => c.is_digit())
  ItemNumber { series: "{prefix}#{stop}", count: try digits.parse_digits(10), letter }
}

// Whether the second line's number comes straight after the first's, in one list.
pub fn counts_on(text: Str, next: Str) -> Bool {
  (some(first), some(second)) = (item_number(text), item_number(next)) else return false
  first.series == second.series
    and (second.count - 1 == first.count
      or (second.count == first.count and second.letter > first.letter))
}
