// Writes a repair as Markdown, with real headings and lists, and with each footnote linked to its
// call.
import unicode
import ../decisions { Level }
import ../notes/note_marks { call_in, opening_of }
import ../pages/counts { most_lines_a_page }
import ../paragraphs/item_forms { is_mere_bullet }
import ../paragraphs/lists { item_marker_of, plain_bullet_of }
import ../paragraphs/pieces { Piece, write }
import ../reading/ink { ink }
import ../repair { Repair }
import ./wording {
  digits_are_marks, is_wording, narrowed, wording, wording_joined, wording_of_words,
  wording_trimmed,
}

// A linked note's number, the calling word's line, and that word's place in the line.
pub data Link { number: Size, line: Size, place: Size }

// Labels often restart on each page, so the linked notes are numbered afresh.
pub type Links {
  // By the line that opens the note.
  pub readonly notes: Map<Size, Link> = Map(),
  // By the calling word's line, and its place in that line.
  calls: Map<(Size, Size), Size> = Map(),
}

spec fn Links.has_any(self) -> Bool { @notes.size > 0 or @calls.size > 0 }

pub fn markdown_of(repair: Repair) -> Text {
  spec has_notes = repair.notes.size > 0
  claim wording(result, has_notes)
    == repair.body.flat_map(piece => marked_wording(piece, has_notes))
      + repair.notes.flat_map(piece => wording(piece.text, has_notes))

  links = links_in(repair)
  (body, notes) = (links.body_of(repair), links.notes_of(repair))
  pieces = body + notes
  text = write(pieces)
  proof wording_of_pieces(pieces, has_notes)
  proof narrowed(utf8_chars(text), has_notes)
  text
}

// A line of the body loses its bullet, and gains a "#" for each level of a heading that it opens.
spec fn marked_wording(piece: Piece, has_notes: Bool) -> List<Int> {
  hashes(piece.role.level()) + wording(after_bullet(piece), has_notes)
}

spec fn hashes(level: Level?) -> List<Int> { List.filled(level else 0, Int('#')) }

proof fn wording_of_pieces(pieces: [Piece], has_notes: Bool) {
  decreases pieces.size
  claim pieces.flat_map(piece => ink(piece.text)).filter(c => is_wording(c, has_notes))
    == pieces.flat_map(piece => wording(piece.text, has_notes))

  if pieces.size == 0 { return }
  narrowed(utf8_chars(pieces[0].text), has_notes)
  wording_of_pieces(pieces[1..], has_notes)
}

// Its lines end as they do in the plain text, so items stay apart and compounds keep their hyphens.
fn Links.body_of(self, repair: Repair) -> List<Piece> {
  spec has_notes = repair.notes.size > 0
  proved require repair.notes.size > 0 or not @has_any()
  claim result.flat_map(piece => wording(piece.text, has_notes))
    == repair.body.flat_map(piece => marked_wording(piece, has_notes))
  claim result.map(piece => piece.ending) == repair.body.map(piece => piece.ending)

  var pieces = List<Piece>(), shown: ListNumber? = none
  for i, piece in repair.body {
    invariant pieces.flat_map(done => wording(done.text, has_notes))
      == repair.body[..i].flat_map(done => marked_wording(done, has_notes))

    words = after_bullet(piece)
    var text = @with_calls(words, piece)
    proof narrowed(utf8_chars(words), has_notes)
    proof narrowed(utf8_chars(text), has_notes)
    if piece.role.is_in_heading() {
      shown = none
      text = as_heading(text, piece)
    } else if piece.opens_item() {
      // Markdown's own marker needs its space, even if the user has closed up the item's.
      is_closed_up = piece.ending == :close_up and not piece.text.has(' ')
      shown = if is_closed_up { none } else { number_to_show(piece.text, shown) }
      text = if shown is none { as_item(text, is_closed_up) } else { as_numbered_item(text) }
    } else if opens_block(repair.body, i) {
      if i > 0 and repair.body[i - 1].ending.is_break { shown = none }
      text = as_prose(text)
    }

    prove wording(text, has_notes) == marked_wording(piece, has_notes)
    pieces.push(Piece { ..piece, text })
  }

  pieces
}

fn Links.notes_of(self, repair: Repair) -> List<Piece> {
  claim result.flat_map(piece => wording(piece.text, true))
    == repair.notes.flat_map(piece => wording(piece.text, true))
  claim result.size == repair.notes.size

  var pieces = List<Piece>()
  for i, piece in repair.notes {
    ending = if piece.ending.is_break { :new_paragraph } else { piece.ending }
    text = @with_label(piece)
    pieces.push(Piece {
      ..piece,
      text: if opens_block(repair.notes, i) { as_prose(text) } else { text },
      ending,
    })
  }

  pieces
}

// Whether a piece has its block's first words. An item's marker may have had a line to itself.
fn opens_block(pieces: [Piece], index: Size) -> Bool {
  above = pieces.get(index - 1) else return true
  above.ending.is_break or (above.opens_item() and not above.text.has(' '))
}

pub fn links_in(repair: Repair) -> Links {
  claim repair.notes.size > 0 or not result.has_any()

  var links = Links {}
  for note in repair.notes { links.add(note, repair.body) }

  links
}

// Links a note to the nearest call above it that has no note yet.
fn Links.add(edit self, note: Piece, body: [Piece]) {
  if not note.opens_item() { return }
  opening = opening_of(note.text) else return
  for piece in reverse body[..body.partition_point(above => above.line < note.line)] {
    if note.line - piece.line > most_lines_a_page { return }
    for place, word in after_bullet(piece).split(' ').list() {
      if call_in(word)?.label == opening.label and not @calls.has((piece.line, place)) {
        number = @notes.size + 1
        @notes[note.line] = Link { number, line: piece.line, place }
        @calls[(piece.line, place)] = number
        return
      }
    }
  }
}

// `text` is the words of the `piece` that are to be written.
fn Links.with_calls(self, text: Str, piece: Piece) -> Text {
  spec has_any = @has_any()
  claim wording(result, has_any) == wording(text, has_any)

  words = text.split(' ').list()
  var marked = ""
  for place, word in words {
    invariant wording(marked, has_any) == words[..place].flat_map(done => wording(done, has_any))

    if place > 0 {
      proof wording_joined(marked, " ", has_any)
      marked.add(" ")
    }

    written = if @calls.get((piece.line, place)) is some(number) {
      with_call(word, number)
    } else if place == 0 and is_link(piece.address) {
      copy word
    } else {
      escaped(word)
    }

    proof wording_joined(marked, written, has_any)
    marked.add(written)
  }

  proof wording_of_words(text, has_any)
  marked
}

fn with_call(word: Str, number: Size) -> Text {
  claim wording(result, true) == wording(word, true)

  call = call_in(word) else return escaped(word)
  (before, link) = (escaped(call.before), link_to(number))
  "{before}{link}{call.after}"
}

fn link_to(number: Size) -> Text {
  claim wording(result, true) == []

  digits = "{number}"
  proof digits_are_marks(digits)
  proof wording_joined("[^", digits.bytes + "]".bytes, true)
  proof wording_joined(digits, "]", true)
  "[^{digits}]"
}

// Markdown hides a footnote that nothing calls, so such a note stays an ordinary paragraph.
fn Links.with_label(self, piece: Piece) -> Text {
  claim wording(result, true) == wording(piece.text, true)

  (some(number), some(opening)) = (@notes.get(piece.line)?.number, opening_of(piece.text)) else {
    text = @with_calls(piece.text, piece)
    proof narrowed(utf8_chars(text), true)
    proof narrowed(utf8_chars(piece.text), true)
    return text
  }

  (link, words) = (link_to(number), as_prose(@with_calls(opening.words, piece)))
  proof wording_joined(link, ": ".bytes + words.bytes, true)
  proof wording_joined(": ", words, true)
  "{link}: {words}"
}

// Markdown has a bullet of its own.
fn after_bullet(piece: Piece) -> Str {
  claim result == piece.text
    or (piece.opens_item()
      and item_marker_of(piece.text) is some(marker)
      and is_mere_bullet(marker)
      and piece.text == marker + result)

  if piece.opens_item() and plain_bullet_of(piece.text) is some(bullet) {
    piece.text.trim_prefix(bullet)
  } else {
    piece.text
  }
}

type ListNumber { value: Int, stop: Text }

// The number that Markdown would read at the start of a line.
fn list_number(text: Str) -> ListNumber? {
  (digits, stop) = unicode.split_prefix_where(text.cut(' ').0, c => c.is_digit())
  if stop is "." | ")" { ListNumber { value: try digits.to_int(), stop } } else { none }
}

// Markdown counts on from the item `above`, whatever is written. So a number that's out of step
// has to be written as one of the item's words.
fn number_to_show(text: Str, above: ListNumber?) -> ListNumber? {
  number = try list_number(text)
  is_out_of_step =
    above is some(last) and last.stop == number.stop and last.value != number.value - 1
  if is_out_of_step { none } else { number }
}

fn as_numbered_item(text: Str) -> Text {
  claim is_worded_as(result, text)

  (number, some(words)) = text.cut(' ') else return text
  prose = as_prose(words)
  prove text.bytes == number.bytes + (" ".bytes + words.bytes)

  "{number} {prose}"
}

fn as_item(text: Str, is_closed_up: Bool) -> Text {
  claim is_worded_as(result, text)

  words = as_prose(text.trim())
  item = "- {words}"
  prove every has_notes: Bool { wording(item.trim(), has_notes) == wording(text, has_notes) } by {
    wording_trimmed(text, has_notes)
    wording_joined("- ", words, has_notes)
    wording_trimmed(item, has_notes)
  }

  if is_closed_up { item } else { item.trim() }
}

fn as_heading(text: Str, piece: Piece) -> Text {
  claim every has_notes: Bool {
    wording(result, has_notes) == hashes(piece.role.level()) + wording(text, has_notes)
  }

  marks = heading_marks(piece.role.level())
  words = if piece.ending.is_break { as_last_words(text) } else { text }

  "{marks}{words}"
}

fn heading_marks(level: Level?) -> Text {
  claim wording(result, false) == hashes(level) and wording(result, true) == hashes(level)

  depth = level else return ""
  var marks = ""
  for done in 0..depth {
    invariant wording(marks, false) == List.filled(done, Int('#'))
    invariant wording(marks, true) == List.filled(done, Int('#'))

    proof wording_joined(marks, "#", false)
    proof wording_joined(marks, "#", true)
    marks.add("#")
  }

  proof wording_joined(marks, " ", false)
  proof wording_joined(marks, " ", true)
  "{marks} "
}

// Markdown would hide a heading's last word if it's all "#", as a mark that closes the heading.
fn as_last_words(text: Str) -> Text {
  claim is_worded_as(result, text)

  (words, closing) = unicode.split_suffix_where(text, c => c == '#')
  if closing.is_empty() or not (words.is_empty() or words.ends_with(" ")) { return text }
  prove words.bytes + closing.bytes == text.bytes
  prove every has_notes: Bool {
    wording(words.bytes + ("\\".bytes + closing.bytes), has_notes) == wording(text, has_notes)
  } by {
    wording_joined(words, closing, has_notes)
    wording_joined(words, "\\".bytes + closing.bytes, has_notes)
    wording_joined("\\", closing, has_notes)
  }

  "{words}\\{closing}"
}

// Keeps a block's first words from reading as an item, a heading or a quotation.
fn as_prose(text: Str) -> Text {
  claim is_worded_as(result, text)

  if list_number(text) is none and text.get(0) is not some('#' | '>' | '+' | '-') { return text }
  (digits, rest) = unicode.split_prefix_where(text, c => c.is_digit())
  prove digits.bytes + rest.bytes == text.bytes
  prove every has_notes: Bool {
    wording(digits.bytes + ("\\".bytes + rest.bytes), has_notes) == wording(text, has_notes)
  } by {
    wording_joined(digits, rest, has_notes)
    wording_joined(digits, "\\".bytes + rest.bytes, has_notes)
    wording_joined("\\", rest, has_notes)
  }

  "{digits}\\{rest}"
}

// A backslash in a web address would become part of it.
fn is_link(word: Str) -> Bool { word.starts_with("https://") or word.starts_with("http://") }

fn escaped(word: Str) -> Text {
  claim is_worded_as(result, word)

  if is_link(word) { return word }
  may_be_entity = word.has(';')
  var safe = ""
  for c in word.chars {
    invariant wording(safe, false) + wording(_rest, false) == wording(word, false)

    proof wording_joined(safe, "\\", false)
    if c is '\\' | '*' | '_' | '`' | '<' | '[' | '~' or (c == '&' and may_be_entity) {
      safe.push('\\')
    }

    proof utf8_push(safe, Int(c))
    safe.push_char(c)
  }

  proof narrowed(utf8_chars(safe), true)
  proof narrowed(utf8_chars(word), true)
  safe
}

spec fn is_worded_as(text: [u8], other: [u8]) -> Bool {
  wording(text, false) == wording(other, false) and wording(text, true) == wording(other, true)
}
