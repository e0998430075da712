// Reads pasted text into the lines that every other rule works on.
import unicode
import ./ink { ink, ink_of_lines, is_ink }
import ./word_lemmas { words_of_lines, words_replaced, words_trimmed }

const form_feed = "\u{c}"
const tab_width = 4

// A line that has something on it. A blank line only leaves its mark on the line that follows it.
pub data Line {
  // Its place in the pasted text, counting from 1 and including blank lines.
  number: Int,
  text: Text,
  indent: Int,
  // How many columns it took up, from its first character to its last.
  width: Int,
  follows_blank: Bool,
  follows_form_feed: Bool,
  precedes_form_feed: Bool = false,
}

pub fn Line.is_beside_form_feed(self) -> Bool { @follows_form_feed or @precedes_form_feed }

pub fn has_form_feeds(lines: [Line]) -> Bool { lines.any(line => line.is_beside_form_feed()) }

// Whether a line is beside a form feed, or opens or closes the text.
pub fn is_at_edge(lines: [Line], at: Size) -> Bool {
  at == 0 or at + 1 == lines.size or lines[at].is_beside_form_feed()
}

pub fn read_lines(text: Str) -> List<Line> {
  claim result.flat_map(line => ink(line.text)) == ink(text)
  claim result.flat_map(line => line.text.word_list()) == text.word_list()
  claim every line in result {
    1 <= line.number <= text.parts('\n').size
      and line.text.word_list() == text.parts('\n')[line.number - 1].word_list()
  }

  raw_lines = text.split('\n').list()
  var lines = List<Line>(), follows_blank = false, follows_form_feed = false
  for index, raw in raw_lines {
    invariant lines.flat_map(line => ink(line.text))
      == raw_lines[..index].flat_map(line => ink(line))
    invariant lines.flat_map(line => line.text.word_list())
      == raw_lines[..index].flat_map(line => line.word_list())
    invariant every line in lines {
      1 <= line.number <= index and line.text.word_list() == raw_lines[line.number - 1].word_list()
    }

    if raw.contains(form_feed) {
      follows_form_feed = true
      if edit lines.last() is some(last) { last.precedes_form_feed = true }
    }

    squeezed = single_spaced(raw)
    if squeezed.is_empty() {
      follows_blank = true
      continue
    }

    lines.push(Line {
      number: index + 1,
      text: squeezed,
      indent: indent_of(raw),
      width: unicode.display_width(raw.trim()),
      follows_blank,
      follows_form_feed,
    })

    (follows_blank, follows_form_feed) = (false, false)
  }

  proof ink_of_lines(text)
  proof words_of_lines(text)
  lines
}

// Justified text is padded with runs of spaces, which mean nothing once it flows.
fn single_spaced(raw: Str) -> Text {
  claim ink(result) == ink(raw)
  claim result.word_list() == raw.word_list()

  proof words_trimmed(raw)
  proof words_replaced(raw.trim(), "\t", " ")
  proof utf8_chars_trimmed(raw, is_ink)
  proof utf8_chars_replaced(raw.trim(), "\t", " ", is_ink)
  var text = raw.trim().replace("\t", " ")
  while text.contains("  ") {
    proof utf8_chars_replaced(text, "  ", " ", is_ink)
    proof words_replaced(text, "  ", " ")
    text = text.replace("  ", " ")
  }

  text
}

fn indent_of(raw: Str) -> Int {
  margin = raw.first_bytes(raw.size - raw.trim_start().size)
  margin.count(" ") + tab_width * margin.count("\t")
}
