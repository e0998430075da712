// Writes the plain copy with each footnote in brackets at its call.
import ../layout { Layout }
import ../notes/note_marks { Call, call_in }
import ../paragraphs/pieces { Piece, write }
import ../repair { Repair }
import ./markdown { Link, links_in }
import ./whole_notes { Footnote, footnotes_of }

// A word of a body line. `gap` is the white space before it, which the rest of a broken word lacks.
type Word { line: Size, gap: Text, text: Text, is_in_heading: Bool, note: Placed? = none }
  claim if @note is some(note) { note.call.is_in(@text) and not @is_in_heading }

// A footnote that's written at its call.
type Placed { footnote: Footnote, call: Call, bracketed: Text }
  claim @footnote.in_brackets() == @bracketed and not @footnote.has_items()

// The body's words, and the footnotes that stay at the end.
data Draft { words: List<Word>, staying: List<Footnote> }

pub fn bracketed_text(repair: Repair, layout: Layout) -> Text {
  spec drafted = draft_of(repair, footnotes_of(repair.notes, layout))
  claim result.bytes
    == (
      drafted.words.flat_map(word => word.written().bytes)
        + "\n\n".bytes
        + write(pieces_of(drafted.staying)).bytes
    ).trim()

  draft = draft_of(repair, footnotes_of(repair.notes, layout))
  var text = ""
  for word in draft.words { text.add(word.written()) }
  text.add("\n\n")
  text.add(write(pieces_of(draft.staying)))
  text.trim()
}

fn draft_of(repair: Repair, footnotes: [Footnote]) -> Draft {
  claim result.words.map(word => Word { ..word, note: none }) == words_of(repair.body)
  claim every it: Footnote {
    times_placed(it, result.words) + result.staying.count(other => other == it)
      == footnotes.count(other => other == it)
  }

  links = links_in(repair)
  var words = words_of(repair.body), staying = List<Footnote>()
  for i, footnote in footnotes {
    invariant every it: Footnote {
      times_placed(it, words) + staying.count(other => other == it)
        == footnotes[..i].count(other => other == it)
    }

    is_placed = links.notes.get(footnote.pieces[0].line) is some(link)
      and place_at(link, footnote, edit words)
    if not is_placed { staying.push(footnote) }
  }

  Draft { words, staying }
}

spec fn times_placed(footnote: Footnote, words: [Word]) -> Int {
  words.count(word => word.note?.footnote == footnote)
}

fn words_of(body: [Piece]) -> List<Word> {
  claim spelled(result) + (body.last()?.ending.glue else "").bytes
    == body.flat_map(piece => piece.words().bytes + piece.ending.glue.bytes)
  claim every word in result {
    word.note is none and any piece in body {
      piece.line == word.line and piece.role.is_in_heading() == word.is_in_heading
    }
  }

  var words = List<Word>(), gap = ""
  for i, piece in body {
    invariant spelled(words) + gap.bytes
      == body[..i].flat_map(done => done.words().bytes + done.ending.glue.bytes)

    words.append(words_in(piece, gap))
    gap = piece.ending.glue
  }

  words
}

// The words of one line, which comes after a `first_gap`.
fn words_in(piece: Piece, first_gap: Str) -> List<Word> {
  claim spelled(result) == first_gap.bytes + piece.words().bytes
  claim every word in result {
    word.note is none
      and word.line == piece.line
      and word.is_in_heading == piece.role.is_in_heading()
  }

  var words = List<Word>(), gap = first_gap, rest = piece.words()
  loop {
    invariant spelled(words) + gap.bytes + rest.bytes == first_gap.bytes + piece.words().bytes

    (text, more) = rest.cut(' ')
    words.push(Word { line: piece.line, gap, text, is_in_heading: piece.role.is_in_heading() })
    rest = more else return words
    gap = " "
  }
}

spec fn spelled(words: [Word]) -> List<u8> {
  words.flat_map(word => word.gap.bytes + word.text.bytes)
}

// Returns false if the footnote can't be put at its call.
fn place_at(link: Link, footnote: Footnote, edit words: List<Word>) -> Bool {
  claim words.map(word => Word { ..word, note: none })
    == (old words).map(word => Word { ..word, note: none })
  claim every it: Footnote {
    times_placed(it, words)
      == times_placed(it, old words) + if result and it == footnote { 1 } else { 0 }
  }

  edit word = words[words.partition_point(above => above.line < link.line) + link.place]

  // A heading has its line to itself, an item starts a line, and a word calls one footnote.
  if word.is_in_heading or footnote.has_items() or word.note is not none { return false }
  call = call_in(word.text) else panic("only a call is linked")
  bracketed = footnote.in_brackets() else panic("only a footnote with a label is linked")
  word.note = Placed { footnote, call, bracketed }
  true
}

fn Word.written(self) -> Text {
  claim match @note {
    none => result == "{@gap}{@text}"
    some(note) =>
      unspaced(result) == unspaced("{@gap}{note.call.before}{note.call.after}{note.bracketed}")
  }

  note = @note else return "{@gap}{@text}"

  // A mark that stands alone, as in "surveyed [4], as", belongs to the word before it.
  gap = if note.call.before.is_empty() and @gap == " " { "" } else { @gap[..] }
  kept = "{gap}{note.call.before}{note.call.after}"
  if kept.ends_with("\n") { "{kept}{note.bracketed}" } else { "{kept} {note.bracketed}" }
}

spec fn unspaced(text: [u8]) -> List<u8> { text.filter(c => c != ' ') }

// Only an item may follow another with no blank line, whatever stood between the two.
fn pieces_of(staying: [Footnote]) -> List<Piece> {
  spec lifted = staying.flat_map(footnote => footnote.pieces)
  claim result.size == lifted.size and every i, piece in lifted {
    result[i] == piece
      or (piece.ending == :new_line and result[i] == Piece { ..piece, ending: :new_paragraph })
  }

  var pieces = staying.flat_map(footnote => footnote.pieces)
  for i in 1..pieces.size {
    if pieces[i - 1].ending == :new_line and not pieces[i].opens_item() {
      pieces[i - 1].ending = :new_paragraph
    }
  }

  pieces
}
