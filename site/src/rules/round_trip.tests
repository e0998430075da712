// Typesets generated documents into pages, and checks that the repair gives them back.
import random
import ./helpers { copy_of }

// A bar is where the typesetter may break a word with a hyphen of its own.
const vocabulary: List<Text> = [
  "tide", "wall", "mud", "creek", "rose", "under", "sedi|ment", "es|tu|ary", "har|bour",
  "meas|ure|ment", "com|mis|sion|ers", "long-term", "low-lying", "réser|voir",
]

data Document { paragraphs: List<List<Text>>, measure: Int, lines_a_page: Int }

fn generate(seed: u16) -> Document {
  var rng = random.new(seed)

  // The opening spells each compound in mid-line, which is the evidence that keeps its hyphen.
  var paragraphs: List<List<Text>> = [["A", "long-term", "low-lying", "plan."]]
  for _ in 0..12 {
    opening: List<Text> = if rng.below(3) == 0 { ["•", "Then"] } else { ["Then"] }
    middle = List.filled_by(20 + rng.below(40), _ => vocabulary[rng.below(vocabulary.size)])
    paragraphs.push(opening + middle + ["ends."])
  }

  Document { paragraphs, measure: 45 + rng.below(40), lines_a_page: 8 + rng.below(8) }
}

// Paragraphs are indented, so that even one whose last line is full has a visible end.
fn typeset(words: [Text], measure: Int) -> List<Text> {
  var lines = List<Text>(), line = "   "
  for word in words {
    whole = word.replace("|", "")
    if line.char_count() + whole.char_count() <= measure {
      line.add("{whole} ")
      continue
    }

    (head, tail) = word.cut_in(ascii_set("|-"))
    if tail is some(rest) and line.char_count() + head.char_count() < measure {
      lines.push(replace(edit line, "{rest.replace("|", "")} ") + "{head}-")
    } else {
      lines.push(replace(edit line, "{whole} "))
    }
  }

  lines + [line]
}

fn Document.paged(self) -> Text {
  var text = "", page = 1
  for lines in @paragraphs.flat_map(words => typeset(words, @measure)).chunks(@lines_a_page) {
    if page > 1 { text.add("Estuary Survey\n") }
    text.add("{lines.join("\n")}\n{page}\n")
    page += 1
  }

  text
}

test "a typeset document comes back word for word and paragraph for paragraph" (seed: u16) {
  document = generate(seed)
  mended = copy_of(document.paged())
  expect mended.replace("\n\n", "\n")
    == document.paragraphs.map(words => words.join(" ").replace("|", "")).join("\n")
}
