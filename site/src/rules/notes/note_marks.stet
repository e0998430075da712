// Reads the two marks of a footnote: the call in the body, and the label that opens the note.
import unicode
import ../copies/wording { digits_are_marks, wording, wording_joined, wording_trimmed }
import ../reading/prose

const most_digits = 3

// `label` is in plain digits, even if the mark was raised or in brackets.
pub data Opening { label: Text, words: Text }

pub fn opening_of(text: Str) -> Opening? {
  claim if result is some(opening) { wording(opening.words, true) == wording(text, true) }

  match try prose.first_char(text) {
    '[' => bracketed_opening(text)
    first if is_raised_mark(first) => raised_opening(text)
    else => numbered_opening(text)
  }
}

fn bracketed_opening(text: Str) -> Opening? {
  claim if result is some(opening) { wording(opening.words, true) == wording(text, true) }

  (digits, some(words)) = (try after_mark(text, "[")).cut(']') else return none
  label = try number_label(digits)
  prove text.bytes[1..] == digits.bytes + ("]".bytes + words.bytes)
  proof wording_joined(digits, "]".bytes + words.bytes, true)
  proof wording_joined("]", words, true)
  proof wording_trimmed(words, true)
  Opening { label, words: words.trim() }
}

fn raised_opening(text: Str) -> Opening? {
  claim if result is some(opening) { wording(opening.words, true) == wording(text, true) }

  var rest = text
  while prose.first_char(rest) is some(c) and is_raised_mark(c) {
    invariant wording(rest, true) == wording(text, true)

    _ = rest.next_char()
  }

  is_ornament = not rest.chars.any(unicode.is_word_char)
  if is_ornament { return none }
  proof wording_trimmed(rest, true)
  Opening { label: plain_label(text.first_bytes(text.size - rest.size)), words: rest.trim() }
}

fn numbered_opening(text: Str) -> Opening? {
  claim if result is some(opening) { wording(opening.words, true) == wording(text, true) }

  (digits, rest) = unicode.split_prefix_where(text, c => c.is_digit())
  label = try number_label(digits)
  spaced = after_mark(rest, ". ") else after_mark(rest, ") ") else rest
  words = spaced.trim()
  is_one_token = rest == words and not prose.starts_lower(words.slice(1, words.size) else "")
  if is_one_token or not starts_like_note(words) { return none }
  proof wording_joined(digits, rest, true)
  proof wording_trimmed(spaced, true)
  Opening { label, words }
}

fn after_mark(text: Str, mark: Str) -> Str? {
  proved require wording(mark, true) == []
  claim if result is some(rest) {
    text == mark + rest and wording(rest, true) == wording(text, true)
  }

  rest = try text.strip_prefix(mark)
  rest
}

// Whether a line opens with asterisks but doesn't go on as a note does, like "*unused is set to 0".
pub fn is_starred_prose(text: Str) -> Bool {
  (stars, words) = unicode.split_prefix_where(text, c => c is '*' | '∗')
  not stars.is_empty() and not starts_like_note(words.trim())
}

fn starts_like_note(words: Str) -> Bool {
  first = prose.first_word(words)
  prose.starts_upper(words)
    or prose.is_address(first)
    or first.cut('.').0 is "ibid" | "cf" | "op" | "see"
}

// A word that calls a note, such as "flood.3" or "marsh[4],", is `before`, a mark and `after`.
pub data Call { before: Text, label: Text, after: Text }

// Whether the word is the call's two parts, with nothing between them but a mark's characters.
pub spec fn Call.is_in(self, word: Str) -> Bool {
  word.starts_with(@before)
    and word.bytes[@before.size..].ends_with(@after)
    and wording(word.bytes[@before.size..word.size - @after.size], true) == []
}

pub fn call_in(word: Str) -> Call? {
  claim if result is some(call) { call.is_in(word) }
  claim if result is some(call) {
    wording(call.before, true) + wording(call.after, true) == wording(word, true)
  }

  (marked, after) = unicode.split_suffix_where(word, c => is_stop(c) or c == ')')
  (before, label) = try split_at_mark(marked)
  prove marked.bytes + after.bytes == word.bytes
  Call { before, label, after }
}

// What comes before the mark that a word ends in, and that mark's label.
fn split_at_mark(marked: Str) -> (Str, Text)? {
  claim if result is some((before, _)) {
    marked.starts_with(before) and wording(marked.bytes[before.size..], true) == []
  }

  claim if result is some((before, _)) { wording(before, true) == wording(marked, true) }

  if marked.strip_suffix("]")?.cut_last('[') is some((before, some(digits))) {
    label = try number_label(digits)
    prove marked.bytes == before.bytes + ("[".bytes + (digits.bytes + "]".bytes))
    proof wording_joined(digits, "]", true)
    proof wording_joined("[", digits.bytes + "]".bytes, true)
    proof wording_joined(before, "[".bytes + (digits.bytes + "]".bytes), true)
    return (before, label)
  }

  (stem, mark) = split_at_raised_mark(marked)
  if not mark.is_empty() {
    proof wording_joined(stem, mark, true)
    is_emphasis = stem.is_empty() or stem.starts_with(mark)
    return if is_emphasis { none } else { (stem, plain_label(mark)) }
  }

  (before, digits) = unicode.split_suffix_where(marked, c => c.is_digit())
  label = try number_label(digits)
  prove before.bytes + digits.bytes == marked.bytes
  proof wording_joined(before, digits, true)
  if takes_call(before) { (before, label) } else { none }
}

fn split_at_raised_mark(text: Str) -> (Str, Str) {
  claim result.0.bytes + result.1.bytes == text.bytes
  claim wording(result.1, true) == []

  unicode.split_suffix_where(text, is_raised_mark)
}

// Copying flattens a raised number, so "flood3" has to be told from "CO2", "p.3" and "2.5".
fn takes_call(before: Str) -> Bool {
  (stem, stops) = unicode.split_suffix_where(before, c => is_stop(c) or prose.is_closer(c))
  if stops.is_empty() {
    return unicode.split_suffix_where(stem, unicode.is_lower).1.size >= 3
  }

  digits = unicode.split_suffix_where(stem, c => c.is_digit()).1
  is_year = digits.size == 4
  stem.size >= 2 and (digits.is_empty() or is_year or stops.size > 1)
}

pub fn is_raised_mark(c: Char) -> Bool { prose.is_raised_digit(c) or prose.is_note_symbol(c) }

fn is_stop(c: Char) -> Bool { c is '.' | ',' | ';' | ':' | '!' | '?' }

fn number_label(digits: Str) -> Text? {
  claim result is none or wording(digits, true) == []

  if not (1 <= digits.size <= most_digits and digits.bytes.all(c => c.is_digit())) { return none }
  proof digits_are_marks(digits)
  digits
}

fn plain_label(mark: Str) -> Text {
  var label: Text = mark
  for digit, raised in "⁰¹²³⁴⁵⁶⁷⁸⁹".char_list() { label = label.replace("{raised}", "{digit}") }
  label
}

pub fn is_next_label(label: Str, next: Str) -> Bool {
  label.to_int() is some(number) and next.to_int() == number + 1
}
