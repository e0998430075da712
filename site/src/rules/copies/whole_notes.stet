// Gathers the lifted lines into whole footnotes, and writes one as a run of words in brackets.
import ../layout { Layout }
import ../notes/note_marks { opening_of }
import ../paragraphs/pieces { Piece, write }
import ../reading/ink { ink }
import ./wording { wording }

// It may have several paragraphs. Lines that are lifted and joined to nothing make one too.
pub data Footnote { pieces: List<Piece> } where pieces.size > 0

pub fn footnotes_of(notes: [Piece], layout: Layout) -> List<Footnote> {
  claim result.flat_map(footnote => footnote.pieces) == notes
  claim every i in 1..result.size { result[i - 1].pieces.last()?.ending.is_break == true }

  var footnotes = List<Footnote>()
  for i, piece in notes {
    invariant footnotes.flat_map(footnote => footnote.pieces) == notes[..i]
    invariant i == 0 or footnotes.last()?.pieces.last() == notes[i - 1]

    if i > 0 and carries_on(notes[i - 1], piece, layout) {
      footnotes[footnotes.size - 1].pieces.push(piece)
    } else {
      footnotes.push(Footnote { pieces: [piece] })
    }
  }

  footnotes
}

// Whether a line is joined to the one `above`, or the page found both in one footnote.
fn carries_on(above: Piece, piece: Piece, layout: Layout) -> Bool {
  not above.ending.is_break or every at in above.line + 1..=piece.line { layout.is_inside_note(at) }
}

// The first line doesn't count, since a footnote's label opens it as a marker opens an item.
pub fn Footnote.has_items(self) -> Bool { @pieces[1..].any(piece => piece.opens_item()) }

// This is none if the footnote has no label.
pub fn Footnote.in_brackets(self) -> Text? {
  claim if result is some(text) {
    opening_of(@pieces[0].text) is some(opening)
      and ink(text)
        == ink("[Note {opening.label}: ")
          + ink(without_stop(opening.words, @pieces[0].text))
          + @pieces[1..].flat_map(piece => ink(piece.text))
          + ink("]")
  }

  opening = try opening_of(@pieces[0].text)
  first = Piece { ..@pieces[0], text: without_stop(opening.words, @pieces[0].text) }
  (head, words) = ("[Note {opening.label}: ", run_together([first] + @pieces[1..]))
  proof utf8_chars_join(head, words.bytes + "]".bytes)
  "{head}{words}]"
}

// Writes the pieces as one paragraph.
fn run_together(pieces: [Piece]) -> Text {
  claim ink(result) == pieces.flat_map(piece => ink(piece.text))

  var joined = List<Piece>()
  for i, piece in pieces {
    invariant joined.flat_map(done => ink(done.text))
      == pieces[..i].flat_map(done => ink(done.text))

    joined.push(Piece {
      ..piece,
      ending: if piece.ending.is_break { :space } else { piece.ending },
    })
  }

  write(joined)
}

// The `words` after the label of a `line` may begin with that label's stop, as in "¹) See Hale."
fn without_stop(words: Str, line: Str) -> Str {
  claim wording(result, true) == wording(words, true)

  (first, rest) = words.cut(' ')
  if first is "." | ")" | ":" and not line.ends_with(" {words}") { rest else "" } else { words }
}
