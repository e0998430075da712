// Gathers the lifted lines into whole footnotes, and writes one as a run of words in brackets.
import ./layout { Layout }
import ./note_marks { opening_of }
import ./pieces { Piece, write }

// It may have several paragraphs. Lines that are lifted and joined to nothing make one too.
pub data Footnote { pieces: List<Piece> } where pieces.size > 0

pub fn footnotes_of(notes: [Piece], layout: Layout) -> List<Footnote> {
  var footnotes = List<Footnote>()
  for i, piece in notes {
    if i > 0 and carries_on(notes[i - 1], piece, layout) {
      footnotes[footnotes.size - 1].pieces.push(piece)
    } else {
      footnotes.push(Footnote { pieces: [piece] })
    }
  }

  footnotes
}

// Whether a line is joined to the one `above`, or the page found both in one footnote.
fn carries_on(above: Piece, piece: Piece, layout: Layout) -> Bool {
  not above.ending.is_break or every at in above.line + 1..=piece.line { layout.is_inside_note(at) }
}

// The first line doesn't count, since a footnote's label opens it as a marker opens an item.
pub fn Footnote.has_items(self) -> Bool { @pieces[1..].any(piece => piece.opens_item()) }

// This is none if the footnote has no label.
pub fn Footnote.in_brackets(self) -> Text? {
  opening = try opening_of(@pieces[0].text)
  var pieces = @pieces.map(piece => Piece {
    ..piece,
    ending: if piece.ending.is_break { :space } else { piece.ending },
  })

  pieces[0].text = without_stop(opening.words, @pieces[0].text)
  "[Note {opening.label}: {write(pieces)}]"
}

// The `words` after the label of a `line` may begin with that label's stop, as in "¹) See Hale."
fn without_stop(words: Str, line: Str) -> Str {
  (first, rest) = words.cut(' ')
  if first is "." | ")" | ":" and not line.ends_with(" {words}") { rest else "" } else { words }
}
