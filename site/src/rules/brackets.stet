// Writes the plain copy with each footnote in brackets at its call.
import ./layout { Layout }
import ./markdown { Link, links_in }
import ./note_marks { Call, call_in }
import ./pieces { Piece, write }
import ./repair { Repair }
import ./whole_notes { Footnote, footnotes_of }

// A word of a body line. `gap` is the white space before it, which the rest of a broken word lacks.
data Word { line: Size, gap: Text, text: Text, is_in_heading: Bool, note: Placed? = none }

// A footnote that's written at its call.
data Placed { footnote: Footnote, call: Call, bracketed: Text }

// The body's words, and the footnotes that stay at the end.
data Draft { words: List<Word>, staying: List<Footnote> }

pub fn bracketed_text(repair: Repair, layout: Layout) -> Text {
  draft = draft_of(repair, footnotes_of(repair.notes, layout))
  var text = ""
  for word in draft.words { text.add(word.written()) }
  text.add("\n\n")
  text.add(write(pieces_of(draft.staying)))
  text.trim()
}

fn draft_of(repair: Repair, footnotes: [Footnote]) -> Draft {
  links = links_in(repair)
  var words = words_of(repair.body), staying = List<Footnote>()
  for footnote in footnotes {
    is_placed = links.notes.get(footnote.pieces[0].line) is some(link)
      and place_at(link, footnote, edit words)
    if not is_placed { staying.push(footnote) }
  }

  Draft { words, staying }
}

fn words_of(body: [Piece]) -> List<Word> {
  var words = List<Word>(), gap = ""
  for piece in body {
    for text in piece.words().split(' ') {
      words.push(Word { line: piece.line, gap, text, is_in_heading: piece.role.is_in_heading() })
      gap = " "
    }

    gap = piece.ending.glue
  }

  words
}

// Returns false if the footnote can't be put at its call.
fn place_at(link: Link, footnote: Footnote, edit words: List<Word>) -> Bool {
  edit word = words[words.partition_point(above => above.line < link.line) + link.place]

  // A heading has its line to itself, and an item starts a line.
  if word.is_in_heading or footnote.has_items() { return false }
  call = call_in(word.text) else panic("only a call is linked")
  bracketed = footnote.in_brackets() else panic("only a footnote with a label is linked")
  word.note = Placed { footnote, call, bracketed }
  true
}

fn Word.written(self) -> Text {
  note = @note else return "{@gap}{@text}"

  // A mark that stands alone, as in "surveyed [4], as", belongs to the word before it.
  gap = if note.call.before.is_empty() and @gap == " " { "" } else { @gap[..] }
  kept = "{gap}{note.call.before}{note.call.after}"
  if kept.ends_with("\n") { "{kept}{note.bracketed}" } else { "{kept} {note.bracketed}" }
}

// Only an item may follow another with no blank line, whatever stood between the two.
fn pieces_of(staying: [Footnote]) -> List<Piece> {
  var pieces = staying.flat_map(footnote => footnote.pieces)
  for i in 1..pieces.size {
    if pieces[i - 1].ending == :new_line and not pieces[i].opens_item() {
      pieces[i - 1].ending = :new_paragraph
    }
  }

  pieces
}
