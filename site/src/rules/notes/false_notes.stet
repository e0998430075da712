// Recognizes the lines of the body that could pass for a footnote, or for its rest.
import ../outline/heading_numbers { counts_on, opens_like_chapter }
import ../paragraphs/lists
import ../reading/contents { is_contents_line, is_roman_number }
import ../reading/lines { Line }
import ../reading/measures { is_full, is_nearly_full }
import ../reading/prose
import ./dates { is_wrapped_date }
import ./note_marks { is_next_label, is_starred_prose, opening_of }

const most_words_a_reference = 4

// What else a line looks like. It may look like several things at once.
pub data Lookalike {
  // It never opens a footnote, and a footnote stops above it.
  is_contents: Bool = false,
  // A footnote stops above it. It opens one only if it `is_next_note`.
  is_heading: Bool = false,
  // A footnote is cut above it, but only after the lines below have been read for the page's foot.
  is_caption: Bool = false,
  // Neither of these opens a footnote, but a footnote's sentence may wrap onto them.
  is_date: Bool = false,
  is_starred_prose: Bool = false,
}

// `places` are the positions of a page's lines, and `headings` are the text's `numbered_headings`.
pub fn lookalike_at(lines: [Line], places: [Size], row: Size, headings: Set<Size>) -> Lookalike {
  at = places[row]
  Lookalike {
    is_contents: is_contents_line(lines[at].text),
    is_heading: headings.has(at),
    is_caption: row > 0 and is_caption_below(lines[places[row - 1]].text, lines[at].text),
    is_date: is_wrapped_date(lines, at),
    is_starred_prose: is_starred_prose(lines[at].text),
  }
}

// Whether the line's own words rule out a footnote, wherever it stands. The user can still lift it.
pub fn Lookalike.has_false_label(self) -> Bool { @is_contents or @is_starred_prose }

// No footnote is sought past such a line.
pub fn Lookalike.is_barrier(self) -> Bool { @is_contents or @is_heading }

// A footnote's label, and the position of its last line.
pub data NoteAbove { label: Str, last: Size }

// A line with a heading's shape may be a footnote after all, if it's right below the one before it
// in the count. This is the only exception for headings.
pub fn is_next_note(at: Size, label: Str, above: NoteAbove?) -> Bool {
  above is some(note) and note.last == at - 1 and is_next_label(note.label, label)
}

// The lines that open like "2 Methods", and have a heading's shape and place. That only keeps them
// out of the footnotes, and the outline makes its own guess later. Each page is the positions of
// its lines, without its headers.
pub fn numbered_headings(lines: [Line], pages: [List<Size>], measure: Int) -> Set<Size> {
  var headings = Set<Size>()
  for places in pages {
    for row in reverse 1..places.size {
      (at, below) = (places[row - 1], places[row])
      if not is_shaped_as_heading(lines[at], lines[below], measure) { continue }

      is_in_sentence = places.get(row - 2) is some(above)
        and is_nearly_full(lines[above], measure)
        and not prose.ends_in_stop_or_address(lines[above].text)
      if is_in_sentence or is_wrapped_date(lines, at) { continue }
      if headings.has(below) or opens_afresh(lines[below], lines[at].text, measure) {
        headings.add(at)
      }
    }
  }

  headings
}

// A question may be a title.
fn is_shaped_as_heading(line: Line, below: Line, measure: Int) -> Bool {
  text = line.text
  text[0].is_digit()
    and opens_like_chapter(text)
    and not is_full(line, below, measure)
    and (text.ends_with("?") or not prose.ends_in_stop_or_address(text))
    and prose.last_char(text) is not some(',' | ';')
    and not ends_in_reference(text.words().list()[1..])
}

// As "Hale, p 12" and "Hale (1990)" do, but not "Tides, Silt and the Flood of 1953" or "Mean Sea
// Level (MSL)".
fn ends_in_reference(words: [Str]) -> Bool {
  is_in_parentheses = words.last()?.ends_with(")") == true
  ending =
    (if is_in_parentheses { words } else { words.last_items(most_words_a_reference) }).join(" ")
  is_like_citation(ending) and ending.bytes.any(c => c.is_digit())
}

// Whether a line opens a sentence or a section, rather than the next footnote or more of the short
// line `above`. A footnote that's set narrow has no wide lines.
fn opens_afresh(line: Line, above: Str, measure: Int) -> Bool {
  (text, has_marker) = (line.text, lists.has_marker(line.text))
  may_be_next_note = counts_on(above, text) or (opening_of(text) is not none and not has_marker)
  if may_be_next_note or prose.starts_lower(text) { return false }
  is_nearly_full(line, measure)
    or (not prose.ends_in_mid_clause(above) and (prose.starts_upper(text) or has_marker))
}

// Whether a line opens like "Figure 3:" or "Table 2.1.", after one that ends its sentence. This is
// stricter than the outline's `has_caption_label`, since a footnote may wrap before "Table 3 has".
pub fn is_caption_below(above: Str, text: Str) -> Bool {
  (word, some(rest)) = text.cut(' ') else return false
  if word is not "Figure" | "Fig." | "Table" | "FIGURE" | "FIG." | "TABLE" { return false }

  label = prose.first_word(rest)
  number = label.strip_suffix(":") else label.strip_suffix(".") else return false
  is_number = number.bytes is ['0'..='9', ..]
    or (prose.starts_upper(number) and is_roman_number(number.lower_ascii()))
  is_number and prose.ends_in_stop_or_address(above) and not above.ends_with(":")
}

// As "Hale, History, p 12" and "see Hale (1990)" are, which often have no stop.
pub fn is_like_citation(text: Str) -> Bool {
  prose.last_char(text) is some('0'..='9' | ')')
    and (text.has(',')
      or text.has('(')
      or text.words().any(word => word.trim_suffix(".") is "p" | "pp"))
}
