// Replaces the typesetters' characters that would hide a word's spelling or the end of a line.
import ./word_lemmas { is_gap, words_replaced }

const soft_hyphen = "\u{ad}"

// The words that a reader sees in a text.
pub spec fn words_as_read(pasted: [u8]) -> List<List<u8>> {
  with_soft_hyphens_read(utf8_chars(pasted).flat_map(read_as)).word_list()
}

spec fn read_as(c: Int) -> List<u8> {
  match c {
    0xfb00 => "ff".bytes
    0xfb01 => "fi".bytes
    0xfb02 => "fl".bytes
    0xfb03 => "ffi".bytes
    0xfb04 => "ffl".bytes
    0x2010 | 0x2011 => "-".bytes
    0x0b | 0x85 | 0x2028 => "\n".bytes
    0x2029 => "\n\n".bytes
    0xa0 | 0x1680 | 0x2000..=0x200a | 0x202f | 0x205f | 0x3000 => " ".bytes
    0x200b | 0xfeff => []
    0..=0x10ffff => utf8_of(c)
    else => []
  }
}

// A soft hyphen shows only at the end of a line, where one space may follow it.
spec fn with_soft_hyphens_read(text: [u8]) -> List<u8> {
  shown_before(shown_before(shown_before(text, "\n"), "\r"), "\u{c}").replace("\u{ad}", "")
}

spec fn shown_before(text: [u8], end: [u8]) -> List<u8> {
  text.replace("\u{ad} " + end, "-" + end).replace("\u{ad}" + end, "-" + end)
}

pub fn tidy(pasted: Str) -> Text {
  claim result.word_list() == words_as_read(pasted)

  with_plain_line_ends(without_soft_hyphens(with_plain_characters(pasted)))
}

fn with_plain_characters(pasted: Str) -> Text {
  claim result.bytes == utf8_chars(pasted).flat_map(read_as)

  var text = ""
  for c in pasted.chars {
    if plain_form(c) is some(plain) { text.add(plain) } else { text.push_char(c) }
  }

  text
}

table plain_form(c: Char) -> Str? {
  'ﬀ'                                    => "ff"
  'ﬁ'                                    => "fi"
  'ﬂ'                                    => "fl"
  'ﬃ'                                    => "ffi"
  'ﬄ'                                    => "ffl"
  '\u{2010}' or '\u{2011}'               => "-"
  '\u{b}' or '\u{85}' or '\u{2028}'      => "\n"
  '\u{2029}'                             => "\n\n"
  '\u{a0}' or '\u{202f}'                 => " "
  '\u{2000}'..='\u{200a}'                => " "
  '\u{1680}' or '\u{205f}' or '\u{3000}' => " "
  '\u{200b}' or '\u{feff}'               => ""
  else                                   => none
}

fn without_soft_hyphens(text: Str) -> Text {
  claim result.bytes == with_soft_hyphens_read(text)
  claim text.contains(soft_hyphen) or result == text

  with_hyphens_before(with_hyphens_before(with_hyphens_before(text, "\n"), "\r"), "\u{c}")
    .replace(soft_hyphen, "")
}

fn with_hyphens_before(text: Str, end: Str) -> Text {
  text.replace("{soft_hyphen} {end}", "-{end}").replace("{soft_hyphen}{end}", "-{end}")
}

// A form feed ends a line as well as a page.
fn with_plain_line_ends(text: Str) -> Text {
  claim result.word_list() == text.word_list()

  with_new_lines = with_other_gap(with_other_gap(text, "\r\n", "\n"), "\r", "\n")
  with_other_gap(with_other_gap(with_new_lines, "\u{c}", "\n\u{c}"), "\n\n\u{c}", "\n\u{c}")
}

fn with_other_gap(text: Str, gap: Str, other: Str) -> Text {
  proved require is_gap(gap) and is_gap(other) and gap.size > 0 and other.size > 0
  claim result.word_list() == text.word_list()

  proof words_replaced(text, gap, other)
  text.replace(gap, other)
}
