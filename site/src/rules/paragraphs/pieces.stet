// Flowing text is a row of pieces: each is one line's words, and what follows them.
import ../decisions { Decision, Level, Rank }
import ../reading/ink { ink, is_ink }

// `fuse` takes the hyphen off the end of the line as it closes up.
pub table Ending | glue: Str | is_break: Bool {
  fuse           | ""        | false
  close_up       | ""        | false
  space          | " "       | false
  new_line       | "\n"      | true
  new_paragraph  | "\n\n"    | true
}

// A line's part in the outline. Every line of the body may open a heading, which then has a rank.
// One that comes next after a heading's line may instead be added to that heading.
pub data Role { opening: Decision? = none, rank: Rank? = none, addition: Decision? = none }

pub fn Role.level(self) -> Level? { @rank?.level }
pub fn Role.opens_heading(self) -> Bool { @rank is not none }
pub fn Role.is_added(self) -> Bool { @addition?.is_yes == true }
pub fn Role.is_in_heading(self) -> Bool { @opens_heading() or @is_added() }

// A decision is none where there was nothing to decide. If the line carries on a web address,
// `address` is how that began. Inside a heading, `join` is the next line's addition to it.
pub data Piece {
  line: Size,
  text: Text,
  ending: Ending,
  address: Text = "",
  item: Decision? = none,
  join: Decision? = none,
  hyphen: Decision? = none,
  space: Decision? = none,
  role: Role = Role {},
}

pub fn Piece.opens_item(self) -> Bool { @item?.is_yes == true }

pub fn Piece.words(self) -> Str {
  claim result == @text or (@ending == :fuse and "{result}-" == @text)

  if @ending == :fuse { @text.strip_suffix("-") else @text } else { @text }
}

pub fn Piece.written(self) -> Text {
  claim ink(result) == ink(@text)
  claim match @ending {
    :fuse => result == @text or "{result}-" == @text
    :close_up => result == @text
    :space => result == "{@text} "
    :new_line => result == "{@text}\n"
    :new_paragraph => result == "{@text}\n\n"
  }

  "{@words()}{@ending.glue}"
}

pub fn write(pieces: [Piece]) -> Text {
  claim result.bytes == pieces.flat_map(piece => piece.written().bytes).trim()
  claim ink(result) == pieces.flat_map(piece => ink(piece.text))

  var text = ""
  for at, piece in pieces {
    invariant text.bytes == pieces[..at].flat_map(done => done.written().bytes)
    invariant ink(text) == pieces[..at].flat_map(done => ink(done.text))

    proof utf8_chars_join(text, piece.written())
    text.add(piece.written())
  }

  proof utf8_chars_trimmed(text, is_ink)
  text.trim()
}

// Gathers the pieces into headings, paragraphs, list items and notes.
pub fn blocks_of(pieces: [Piece]) -> List<List<Piece>> {
  claim result.flat_map(block => block) == pieces

  var blocks = List<List<Piece>>(), block = List<Piece>()
  for piece in pieces {
    block.push(piece)
    if piece.ending.is_break { blocks.push(replace(edit block, [])) }
  }

  if not block.is_empty() { blocks.push(block) }
  blocks
}

test "each ending is written in its own way" {
  parts: List<(Text, Ending)> = [
    ("A sedi-", :fuse), ("ment-", :close_up), ("laden", :space), ("tide:", :new_paragraph),
    ("• in", :new_line), ("• out", :new_paragraph),
  ]
  pieces = parts.map(((text, ending)) => Piece { line: 0, text, ending })
  expect write(pieces) == "A sediment-laden tide:\n\n• in\n• out"
  expect blocks_of(pieces).map(block => block.size) == [4, 1, 1]
}
