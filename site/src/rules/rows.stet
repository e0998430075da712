// Sets the copied lines beside the paragraphs that they become.
import unicode
import ./decisions { Answers, Decision, Level }
import ./paragraphs/pieces { Piece, blocks_of }
import ./reading/lines { Line }
import ./repair { Place, Repair, lift_of, removal_of }
import ./survey { Survey }

// A copied line, with all that was decided about it. A removed line has no piece.
pub data MarkedLine {
  key at: Size,
  line: Line,
  place: Place,
  removal: Decision,
  lift: Decision,
  piece: Piece?,
}

pub data Block { key start: Size, place: Place, pieces: List<Piece> }

// A paragraph of the body, with the headers and notes that come before the next one.
pub data Row { key start: Size, lines: List<MarkedLine> = [], blocks: List<Block> = [] }

pub fn rows_of(survey: Survey, answers: Answers, repair: Repair) -> List<Row> {
  var pieces = Map<Size, Piece>(), blocks = Map<Size, Block>()
  for (place, stream) in [(Place.body, repair.body[..]), (Place.notes, repair.notes[..])] {
    for piece in stream { pieces[piece.line] = piece }
    for block in blocks_of(stream) {
      start = block[0].line
      blocks[start] = Block { start, place, pieces: block }
    }
  }

  var rows = List<Row>()
  for at, line in survey.lines {
    block = blocks.swap_remove(at)
    if rows.is_empty() or block?.place == :body { rows.push(Row { start: at }) }
    edit row = rows[rows.size - 1]
    if block is some(opened) { row.blocks.push(opened) }
    row.lines.push(MarkedLine {
      at,
      line,
      place: repair.places[at],
      removal: removal_of(survey, answers, at),
      lift: lift_of(survey, answers, at),
      piece: pieces.swap_remove(at),
    })
  }

  rows
}

// What stands between two blank lines of a copy. It has a level if it's a heading.
pub data Passage { text: Text, level: Level? }

// `copied` is any copy of the repair, since all have the body's blank lines in the same places.
pub fn passages_of(copied: Str, repair: Repair) -> List<Passage> {
  var passages = copied.split_text("\n\n").list().map(text => Passage { text, level: none })
  var index = 0
  for piece in repair.body {
    if piece.role.opens_heading() { passages[index].level = piece.role.level() }
    if piece.ending == :new_paragraph { index += 1 }
  }

  passages
}

// A piece's words in three parts, so that the halves of mended words can be highlighted.
pub data Parts { tail: Text, middle: Text, head: Text }

pub fn Block.parts_of(self, index: Size) -> Parts {
  piece = @pieces[index]
  has_tail = index > 0 and @pieces[index - 1].hyphen is not none
  (tail, rest) = unicode.split_prefix_where(piece.words(), c => has_tail and is_in_compound(c))
  (middle, head) =
    unicode.split_suffix_where(rest, c => piece.hyphen is not none and is_in_compound(c))
  Parts { tail, middle, head }
}

fn is_in_compound(c: Char) -> Bool { c == '-' or unicode.is_word_char(c) }
