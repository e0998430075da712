// Writes a repair as Markdown, with real lists, and with each footnote linked to its call.
import unicode
import ./lists { item_marker_of }
import ./note_marks { call_in, opening_of }
import ./page_numbers { most_lines_a_page }
import ./pieces { Piece, write }
import ./repair { Repair }

// Labels often restart on each page, so the linked notes are numbered afresh.
type Links {
  // By the line that opens the note.
  notes: Map<Size, Int> = Map(),
  // By the calling word's line, and its place in that line.
  calls: Map<(Size, Size), Int> = Map(),
}

pub fn markdown_of(repair: Repair) -> Text {
  var links = Links {}, pieces = List<Piece>()
  for note in repair.notes { links.add(note, repair.body) }

  for i, piece in repair.body {
    is_first = i == 0 or repair.body[i - 1].ending.is_break
    text = links.with_calls(piece)
    pieces.push(Piece { ..piece, text: if is_first { opened(text, piece) } else { text } })
  }

  for piece in repair.notes {
    ending = if piece.ending.is_break { :new_paragraph } else { piece.ending }
    pieces.push(Piece { ..piece, text: links.with_label(piece), ending })
  }

  write(pieces)
}

// Links a note to the nearest call above it that has no note yet.
fn Links.add(edit self, note: Piece, body: [Piece]) {
  if not note.opens_item() { return }
  opening = opening_of(note.text) else return
  for piece in reverse body[..body.partition_point(above => above.line < note.line)] {
    if note.line - piece.line > most_lines_a_page { return }
    for place, word in piece.text.split(' ').list() {
      if call_in(word)?.label == opening.label and not @calls.has((piece.line, place)) {
        number = @notes.size + 1
        @notes[note.line] = number
        @calls[(piece.line, place)] = number
        return
      }
    }
  }
}

fn Links.with_calls(self, piece: Piece) -> Text {
  var words = List<Text>()
  for place, word in piece.text.split(' ').list() {
    if @calls.get((piece.line, place)) is some(number) and call_in(word) is some(call) {
      words.push("{escaped(call.before)}[^{number}]{call.after}")
    } else {
      words.push(escaped(word))
    }
  }

  words.join(" ")
}

// Markdown hides a footnote that nothing calls, so such a note stays an ordinary paragraph.
fn Links.with_label(self, piece: Piece) -> Text {
  (some(number), some(opening)) =
    (@notes.get(piece.line), opening_of(piece.text)) else return escaped(piece.text)

  "[^{number}]: {escaped(opening.words)}"
}

// Makes a block's first line read as a list item if it's one, and as plain text if it isn't.
fn opened(text: Str, piece: Piece) -> Text {
  (digits, rest) = unicode.split_prefix_where(text, c => c.is_digit())
  is_numbered = not digits.is_empty() and rest.cut(' ').0 is "." | ")"

  if piece.opens_item() {
    if is_numbered { return text }
    bullet = if item_marker_of(piece.text) is some(marker) and marker.char_count() == 1 {
      escaped(marker)
    } else {
      ""
    }

    return "- {text.trim_prefix(bullet).trim()}".trim()
  }

  if is_numbered { return "{digits}\\{rest}" }
  if text.get(0) is some('#' | '>' | '+' | '-' | '~') { "\\{text}" } else { text }
}

fn escaped(text: Str) -> Text { text.split(' ').list().map(escaped_word).join(" ") }

// A backslash in a web address would become part of it.
fn escaped_word(word: Str) -> Text {
  if word.starts_with("https://") or word.starts_with("http://") { return word }
  var safe = ""
  for c in word.chars {
    if c is '\\' | '*' | '_' | '`' | '<' | '[' { safe.push('\\') }
    safe.push_char(c)
  }

  safe
}
