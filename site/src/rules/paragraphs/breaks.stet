// Judges whether a line break was the author's or only the edge of the page.
import unicode
import ../decisions { Guess, sure, unsure }
import ../reading/lines { Line }
import ../reading/measures { is_full, is_narrow, width_with_next_word }
import ../reading/prose
import ./hyphens { may_be_suspended }
import ./lists
import ./pieces { Piece }

// No printed line is this wide, so a wider one is already a whole paragraph.
const widest_printed_line = 180

// What surrounds a break.
pub data Setting {
  // The width of a full line hereabouts.
  measure: Int,
  has_blank: Bool = false,
  is_one_page: Bool = true,
  // How far the left margin moves between the two lines, if a page turns there.
  margin_shift: Int = 0,
  // Whether the upper line has been taken for an item, though its text alone may not show it.
  opens_item: Bool = false,
  // Whether the upper line hangs under a list item, or is inside an indented passage.
  is_hanging: Bool = false,
  are_paragraphs_spaced: Bool = false,
}

// Yes means that the two lines are joined.
pub fn judge_break(last: Line, next: Line, setting: Setting) -> Guess {
  if lists.marker_of(last.text) == last.text {
    sure(true, "The marker was copied on a line of its own.")
  } else if prose.has_dot_leader(last.text) {
    sure(false, "The row of dots belongs to a table of contents.")
  } else if prose.is_ornament(last.text) or prose.is_ornament(next.text) {
    sure(false, "A row of dashes or stars stands by itself.")
  } else if setting.has_blank {
    judge_blank(last, next, setting)
  } else if last.width > widest_printed_line and not prose.runs_on(last.text, next.text) {
    sure(false, "The line is already a whole paragraph.")
  } else if is_full(last, next, setting.measure) {
    judge_full_line(last, next, setting)
  } else {
    judge_short_line(last.text, next.text)
  }
}

fn judge_blank(last: Line, next: Line, setting: Setting) -> Guess {
  if prose.runs_on(last.text, next.text) and is_full(last, next, setting.measure) {
    unsure(true, "A blank line follows, but the sentence carries on after it.")
  } else {
    sure(false, "A blank line follows.")
  }
}

fn judge_full_line(last: Line, next: Line, setting: Setting) -> Guess {
  shift = next.indent - last.indent - setting.margin_shift

  if not prose.ends_in_stop(last.text) {
    sure(true, "The line is full, and stops in mid-sentence.")
  } else if prose.starts_lower(next.text) {
    sure(true, "The line is full, and the next starts in lower case.")
  } else if shift > 0 and (lists.has_marker(last.text) or setting.opens_item) {
    sure(true, "The next line hangs under this list item.")
  } else if shift > 0 {
    sure(false, "A sentence ends, and the next line is indented.")
  } else if shift < 0 and setting.is_hanging {
    sure(false, "A sentence ends, and so does the indent.")
  } else if is_narrow(next, setting.measure) and is_like_title(next.text) {
    sure(false, "A sentence ends, and the next line looks like a heading.")
  } else if setting.are_paragraphs_spaced and setting.is_one_page {
    sure(true, "The line is full, and paragraphs in this text end with a blank line.")
  } else if width_with_next_word(last, next) < setting.measure {
    unsure(false, "A sentence ends, and the next word might just have fitted.")
  } else {
    unsure(true, "A sentence ends, but the line is full, so the paragraph may go on.")
  }
}

fn judge_short_line(last: Str, next: Str) -> Guess {
  if prose.ends_in_stop(last) {
    sure(false, "The line stops short, at the end of a sentence.")
  } else if prose.starts_lower(next) {
    unsure(true, "The line stops short, but the next starts in lower case.")
  } else if prose.ends_in_linking_word(last) or (last.ends_with("-") and closes_up(last, next)) {
    unsure(true, "The line stops short, but on a word that needs another.")
  } else {
    sure(false, "The line stops short, and the next starts afresh.")
  }
}

pub fn is_like_title(text: Str) -> Bool {
  has_stop = prose.ends_in_stop(text) or prose.last_char(text) is some(',' | ';' | '-')
  text.chars.any(unicode.is_letter)
    and not (prose.starts_lower(text) or has_stop or prose.ends_in_linking_word(text))
}

// Yes means that a space comes between two joined lines. The upper one is `text`, which carries on
// `open_address`, unless that's empty.
pub fn judge_space(is_spaced: Bool, text: Str, open_address: Str) -> Guess {
  claim result.is_yes == is_spaced

  if text.ends_with("/") and not address_at_end(text, open_address).is_empty() {
    unsure(is_spaced, "A web address ends the line, and it may or may not go on in the next.")
  } else if is_spaced {
    sure(true, "The line ends between two words.")
  } else {
    sure(false, "The author seems to have put no space here.")
  }
}

// How the web address began that runs on from the last of these pieces into the next line, or else
// nothing. It runs on only where the two lines close up.
pub fn open_address_after(pieces: [Piece]) -> Text {
  last = pieces.last() else return ""
  if last.ending.glue.is_empty() { address_at_end(last.text, last.address) } else { "" }
}

// How the web address at the end of a line begins, or else nothing. The line may all be the rest of
// one that's still `open`. An address may have a bracket before it, or no scheme, as "doi.org/"
// has.
fn address_at_end(text: Str, open: Str) -> Text {
  if not open.is_empty() and not text.has(' ') { return open }

  // Every line of a script with no spaces comes here, and few have a dot or a slash.
  if not (text.has('.') or text.has('/')) { return "" }
  word = prose.last_word(text)
  domain = word.cut('/').0.cut_last('.').1 else ""
  has_domain = domain.size >= 2 and domain.bytes.all(c => c is 'a'..='z')
  if has_domain or prose.is_address(word) { word } else { "" }
}

// Whether two joined lines meet with no space: after a dash, a hyphen or a slash that's part of a
// word, or in a script that's written without spaces.
pub fn closes_up(text: Str, next: Str) -> Bool {
  word = prose.last_word(text)
  match prose.last_char(word) {
    some('—' | '–') => word.char_count() > 1
    some('-') => is_inside_compound(word.trim_suffix("-"), next)
    some('/') =>
      word.size > 1 and (not prose.is_address(word) or is_like_path(prose.first_word(next)))
    last => prose.is_unspaced(last) and prose.is_unspaced(prose.first_char(next))
  }
}

// As in "U.S.-based" and "non-“standard”", but not "as follows:-" or a shell's "2>&-".
fn is_inside_compound(head: Str, next: Str) -> Bool {
  (some(last), some(first)) = (prose.last_char(head), prose.first_char(next)) else return false
  head.chars.any(unicode.is_word_char)
    and last is not ',' | ':' | ';' | '/' | '&' | '='
    and (unicode.is_word_char(first) or first is '"' | '“' | '‘' | '«' | '„' | '$' | '£' | '€')
    and not may_be_suspended(next)
}

fn is_like_path(word: Str) -> Bool {
  word.trim_suffix(".").bytes.any(c => c is '/' | '.' | '-' | '_')
}
