// Small questions about how a line of prose starts and ends.
import unicode

pub fn first_char(text: Str) -> Char? {
  var rest = text
  rest.next_char()
}

pub fn last_char(text: Str) -> Char? {
  var rest = text
  rest.next_back()
}

pub fn first_word(text: Str) -> Str { text.cut(' ').0 }
pub fn last_word(text: Str) -> Str { text.cut_last(' ').1 else text }

pub fn is_raised_digit(c: Char) -> Bool { c is '¹' | '²' | '³' | '⁰' | '⁴'..='⁹' }
pub fn is_note_symbol(c: Char) -> Bool { c is '*' | '∗' | '†' | '‡' }
pub fn is_closer(c: Char) -> Bool { c is ')' | ']' | '"' | '\'' | '”' | '’' | '»' | '」' }

fn is_opener(c: Char) -> Bool { c is '(' | '[' | '"' | '\'' | '“' | '‘' | '«' | '„' }

pub fn starts_lower(text: Str) -> Bool {
  first_char(unicode.split_prefix_where(text, is_opener).1) is some(c) and unicode.is_lower(c)
}

pub fn starts_upper(text: Str) -> Bool {
  first_char(unicode.split_prefix_where(text, is_opener).1) is some(c) and unicode.is_upper(c)
}

// A colon counts, since a paragraph may end in one. The stop may be followed by a closing quote, or
// by the call of a footnote.
pub fn ends_in_stop(text: Str) -> Bool {
  (stem, tail) = unicode.split_suffix_where(text, c => {
    is_closer(c) or c.is_digit() or c == '[' or is_raised_digit(c) or is_note_symbol(c)
  })

  is_decimal =
    first_char(tail)?.is_digit() == true and last_char(stem.trim_suffix("."))?.is_digit() == true
  last_char(stem) is some('.' | '!' | '?' | ':' | '…' | '。' | '！' | '？') and not is_decimal
}

// A footnote often ends in a web address, with no stop after it.
pub fn ends_in_stop_or_address(text: Str) -> Bool {
  ends_in_stop(text) or is_address(last_word(text))
}

// This isn't the opposite of `ends_in_stop`: a colon is a stop, but its sentence goes on.
pub fn leaves_sentence_open(text: Str) -> Bool { not ends_in_stop(text) or text.ends_with(":") }

// Whether a line ends on a word that not even a title would end on. That's enough to join a short
// line to the next, so the list is short: "Where the silt comes from" has to stay a heading.
pub fn ends_in_linking_word(text: Str) -> Bool {
  last_word(text) is "a" | "an" | "the" | "of" | "and" | "or" | "to" | "in" | "for" | "with" | "by"
}

// Whether a line ends on a word or a mark that a sentence seldom ends on, even with its stop left
// out. This asks whether a footnote goes on, and not whether a title does, so it takes more words.
pub fn ends_in_mid_clause(text: Str) -> Bool {
  last_char(text) is some(',' | ';' | ':' | '-' | '–' | '—')
    or ends_in_linking_word(text)
    or last_word(text) is "on" | "at" | "from" | "as" | "that" | "which" | "is" | "was" | "are"
      | "were" | "their" | "its" | "see"
}

// Whether one sentence seems to run from the first line into the second.
pub fn runs_on(text: Str, next: Str) -> Bool { not ends_in_stop(text) and starts_lower(next) }

// A row of dashes or stars, such as underlines a heading or divides two scenes.
pub fn is_ornament(text: Str) -> Bool {
  text.size >= 3 and text.bytes.all(c => c is '-' | '=' | '*' | '_' | '~' | ' ')
}

// A row of dots, such as leads to a page's number in a table of contents.
pub fn has_dot_leader(text: Str) -> Bool { text.contains("....") or text.contains(". . . .") }

pub fn is_address(word: Str) -> Bool { word.contains("://") or word.starts_with("www.") }

// Chinese and Japanese, with their punctuation, are written without spaces.
pub fn is_unspaced(c: Char?) -> Bool {
  c is some('\u{3000}'..='\u{30ff}' | '\u{3400}'..='\u{9fff}' | '\u{ff00}'..='\u{ff9f}')
}
