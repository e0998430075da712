// Reads the two marks of a footnote: the call in the body, and the label that opens the note.
import unicode
import ./prose

const most_digits = 3

// `label` is in plain digits, even if the mark was raised or in brackets.
pub data Opening { label: Text, words: Text }

pub fn opening_of(text: Str) -> Opening? {
  if text.strip_prefix("[")?.cut(']') is some((digits, some(words))) {
    return Opening { label: try number_label(digits), words: words.trim() }
  }

  (mark, after_mark) = unicode.split_prefix_where(text, is_raised_mark)
  if not mark.is_empty() {
    words = after_mark.trim()
    is_ornament = not words.chars.any(unicode.is_word_char)
    return if is_ornament { none } else { Opening { label: plain_label(mark), words } }
  }

  (digits, rest) = unicode.split_prefix_where(text, c => c.is_digit())
  label = try number_label(digits)
  words = (rest.strip_prefix(". ") else rest.strip_prefix(") ") else rest).trim()
  is_one_token = rest == words and not prose.starts_lower(words.slice(1, words.size) else "")
  if is_one_token or not starts_like_note(words) { return none }
  Opening { label, words }
}

// Whether a line opens with asterisks but doesn't go on as a note does, like "*unused is set to 0".
pub fn is_starred_prose(text: Str) -> Bool {
  (stars, words) = unicode.split_prefix_where(text, c => c is '*' | '∗')
  not stars.is_empty() and not starts_like_note(words.trim())
}

fn starts_like_note(words: Str) -> Bool {
  first = prose.first_word(words)
  prose.starts_upper(words)
    or prose.is_address(first)
    or first.cut('.').0 is "ibid" | "cf" | "op" | "see"
}

// A word that calls a note, such as "flood.3" or "marsh[4],", is `before`, a mark and `after`.
pub data Call { before: Text, label: Text, after: Text }

pub fn call_in(word: Str) -> Call? {
  (marked, after) = unicode.split_suffix_where(word, c => is_stop(c) or c == ')')
  if marked.strip_suffix("]")?.cut_last('[') is some((before, some(digits))) {
    return Call { before, label: try number_label(digits), after }
  }

  (stem, mark) = unicode.split_suffix_where(marked, is_raised_mark)
  if not mark.is_empty() {
    is_emphasis = stem.is_empty() or stem.starts_with(mark)
    return if is_emphasis { none } else { Call { before: stem, label: plain_label(mark), after } }
  }

  (before, digits) = unicode.split_suffix_where(marked, c => c.is_digit())
  label = try number_label(digits)
  if takes_call(before) { Call { before, label, after } } else { none }
}

// Copying flattens a raised number, so "flood3" has to be told from "CO2", "p.3" and "2.5".
fn takes_call(before: Str) -> Bool {
  (stem, stops) = unicode.split_suffix_where(before, c => is_stop(c) or prose.is_closer(c))
  if stops.is_empty() {
    return unicode.split_suffix_where(stem, unicode.is_lower).1.size >= 3
  }

  digits = unicode.split_suffix_where(stem, c => c.is_digit()).1
  is_year = digits.size == 4
  stem.size >= 2 and (digits.is_empty() or is_year or stops.size > 1)
}

pub fn is_raised_mark(c: Char) -> Bool { prose.is_raised_digit(c) or prose.is_note_symbol(c) }

fn is_stop(c: Char) -> Bool { c is '.' | ',' | ';' | ':' | '!' | '?' }

fn number_label(digits: Str) -> Text? {
  if digits.size <= most_digits and digits.parse_digits(10) is not none { digits } else { none }
}

fn plain_label(mark: Str) -> Text {
  var label: Text = mark
  for digit, raised in "⁰¹²³⁴⁵⁶⁷⁸⁹".char_list() { label = label.replace("{raised}", "{digit}") }
  label
}
