// Typesets reports whose footnotes end in every way, on pages that may have no numbers.
import random
import ../helpers { repair_of }
import ../survey { Survey }

const measure = 70
const lines_a_page = 20

const vocabulary: List<Text> = [
  "tide", "wall", "creek", "rose", "under", "sediment", "estuary", "harbour", "commissioners",
  "pilots", "dredged", "quarry", "the", "of", "and", "Hale",
]

// How a footnote's last line ends.
type Ending = stop | citation | nothing

fn sentences(count: Int, edit rng: random.Rng) -> Text {
  List.filled_by(count, _ => sentence(edit rng)).join(" ")
}

// It ends in a word of its own, so that no last line is taken for a footer.
fn sentence(edit rng: random.Rng) -> Text {
  middle = List.filled_by(5 + rng.below(20), _ => vocabulary[rng.below(vocabulary.size)])
  last = List.filled_by(6, _ => "{Char(u8(Int('a') + rng.below(26)))}")
  "Then {middle.join(" ")} {last.join("")}."
}

fn typeset(paragraph: Str) -> List<Text> {
  var lines = List<Text>(), line = ""
  for word in paragraph.words() {
    if line.size + word.size > measure { lines.push(replace(edit line, "").trim()) }
    line.add("{word} ")
  }

  lines + [line.trim()]
}

fn with_call(line: Str, label: Int) -> Text {
  var words = line.words().list().map(word => copy word)
  words[words.find_where(word => word != "of") else panic("a line has a longer word")].add(
    "{label}"
  )
  words.join(" ")
}

// Each of `notes` is the positions of one footnote's lines.
data Report { lines: List<Text>, notes: List<List<Size>> }

// Pages have numbers from the `first_numbered` on. A footnote has at most so many `paragraphs`.
fn report(seed: u16, first_numbered: Int, ending: Ending, paragraphs: Int) -> Report {
  var rng = random.new(seed), body = List<Text>(), drawn = Report { lines: [], notes: [] }
  while body.size < lines_a_page * 4 { body.append(typeset(sentences(1 + rng.below(5), edit rng))) }

  for page in 0..4 {
    var text: List<Text> = body[page * lines_a_page..(page + 1) * lines_a_page]
    labels = List.filled_by(rng.below(3), i => drawn.notes.size + 1 + i)
    for i, label in labels { text[2 + i] = with_call(text[2 + i], label) }

    drawn.lines.append(text)

    for label in labels {
      parts = List.filled_by(1 + rng.below(paragraphs), _ => sentences(1 + rng.below(3), edit rng))
      words = "{label} {parts.join("\n")}".trim_suffix(".") + match ending {
        :stop => "."
        :citation => " (Hale, p 12)"
        :nothing => ""
      }

      lines = words.lines().flat_map(part => typeset(part))
      drawn.notes.push(List<Size>.filled_by(lines.size, i => drawn.lines.size + i))
      drawn.lines.append(lines)
    }

    if page + 1 >= first_numbered { drawn.lines.push("Page {page + 1}") }
  }

  drawn
}

test "no line of the body is lifted, however footnotes end and whichever pages have numbers" (
  seed: u16,
  ending: Ending,
) {
  drawn = report(seed, each(1, 2, 5), ending, 2)
  in_notes = Set.of(drawn.notes.flatten())
  mended = repair_of(drawn.lines.join("\n"))
  expect mended.notes.filter(piece => not in_notes.has(piece.line)).map(piece => piece.text) == []
}

test "a footnote that's lifted only in part is a close call" (seed: u16, ending: Ending) {
  drawn = report(seed, each(1, 2, 5), ending, 2)
  for note in Survey(drawn.lines.join("\n")).layout.notes {
    expect drawn.notes.has(note.lines) or not note.guess.is_sure
  }
}

test "on numbered pages, each footnote that ends in a stop is lifted whole" (seed: u16) {
  drawn = report(seed, 1, :stop, 2)
  expect Survey(drawn.lines.join("\n")).layout.notes.map(note => note.lines) == drawn.notes
}

// Each section has its own, since headings that differ only in their numbers may pass for footers.
const titles: List<Text> = [
  "Aims",
  "Methods",
  "Related Work",
  "Tides, Silt and Weather",
  "The Flood of 1953",
  "Why Dig?",
  "Mean Sea Level (MSL)",
  "Where the silt comes from",
  "Costs, Risks and Gains",
  "Results",
  "Sources",
]

// Each page has a few paragraphs under numbered headings, and cites the number of every heading.
// None opens its page, where it could be the footnote that's next in the count.
fn paper(seed: u16, first_numbered: Int) -> Report {
  var rng = random.new(seed), drawn = Report { lines: [], notes: [] }, section = 1 + rng.below(3)
  stop = if rng.below(4) == 0 { "." } else { "" }
  for page in 0..4 {
    sections = List.filled_by(rng.below(3), i => section + i)
    labels = List.filled_by(rng.below(3), i => drawn.notes.size + 1 + i)
    marks = sections.map(number => " [{number}] and") + labels.map(label => " tide{label}")
    drawn.lines.append(typeset("So{marks.join("")} {sentences(1 + rng.below(2), edit rng)}"))
    for number in sections {
      drawn.lines.push("{number}{stop} {titles[number]}")
      if rng.below(3) == 0 { drawn.lines.push("{number}.1 {titles[number - 1]}") }
      drawn.lines.append(typeset(sentences(1 + rng.below(4), edit rng)))
    }

    // The page runs on, so that it's too long to pass for the rest of a footnote.
    drawn.lines.append(typeset(sentences(16, edit rng)))
    for label in labels {
      drawn.add_note("{label} {sentences(1 + rng.below(3), edit rng)}")
    }

    if page + 1 >= first_numbered { drawn.lines.push("Page {page + 1}") }
    section += sections.size
  }

  drawn
}

fn Report.add_note(edit self, text: Str) {
  lines = typeset(text)
  @notes.push(List<Size>.filled_by(lines.size, i => @lines.size + i))
  @lines.append(lines)
}

// Every footnote is found and nothing else is, and one that's cut short is a close call.
fn Report.expect_just_its_notes(self) {
  found = Survey(@lines.join("\n")).layout.notes
  expect found.map(note => @lines[note.lines[0]]) == @notes.map(note => @lines[note[0]])
  for i, note in found {
    expect note.lines.filter(at => not @notes[i].has(at)).map(at => @lines[at]) == []
    expect note.lines == @notes[i] or not note.guess.is_sure
  }
}

test "just the footnotes are lifted from a paper that cites its headings' numbers" (seed: u16) {
  paper(seed, each(1, 2, 5)).expect_just_its_notes()
}

// The body runs on through columns of any height, each of which has its own footnotes. If it
// `has_figures`, a caption may follow any footnote.
fn in_columns(seed: u16, first_numbered: Int, columns: Int, has_figures: Bool = false) -> Report {
  var rng = random.new(seed), body = List<Text>(), drawn = Report { lines: [], notes: [] }
  for page in 0..3 {
    for _ in 0..columns {
      height = 2 + rng.below(lines_a_page)
      while body.size < height { body.append(typeset(sentences(1 + rng.below(5), edit rng))) }

      labels = List.filled_by(1 + rng.below(2), i => drawn.notes.size + 1 + i)
      row = rng.below(height - 1)
      for i, label in labels { body[row + i] = with_call(body[row + i], label) }

      drawn.lines.extend(body[..height])
      body.remove_range(0, height)
      for label in labels {
        drawn.add_note("{label} {sentences(1 + rng.below(3), edit rng)}")
        if has_figures and rng.below(2) == 0 { drawn.lines.append(typeset(caption(edit rng))) }
      }
    }

    if page + 1 >= first_numbered { drawn.lines.push("Page {page + 1}") }
  }

  drawn
}

test "just the footnotes are lifted from columns that each have their own" (seed: u16) {
  in_columns(seed, each(1, 2, 5), each(2, 3)).expect_just_its_notes()
}

fn caption(edit rng: random.Rng) -> Text {
  (word, stop) = (["Figure", "Fig.", "Table"][rng.below(3)], [":", "."][rng.below(2)])
  "{word} {1 + rng.below(20)}{stop} {sentences(1 + rng.below(2), edit rng)}"
}

test "just the footnotes are lifted, though captions are copied after them" (seed: u16) {
  in_columns(seed, each(1, 2, 5), each(1, 2), has_figures: true).expect_just_its_notes()
}
