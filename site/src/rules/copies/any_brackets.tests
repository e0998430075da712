// Draws texts that are full of calls and footnotes, and checks the copy that has them in brackets.
import random
import ../decisions { Answers }
import ../helpers { bracketed_copy_of, decisions_of, letters, one_of }
import ../paragraphs/pieces { blocks_of, write }
import ../repair { repair }
import ../survey { Survey }
import ./brackets { bracketed_text }
import ./markdown { markdown_of }

test "paged paragraphs come back with each footnote at its call" (seed: u16) {
  var rng = random.new(seed), lines = List<Text>(), paragraphs = List<Text>()
  for page, town in ["Orwick", "Hale", "Marsham"] {
    var foot = List<Text>()
    for i, wall in ["north", "south", "east"][..1 + rng.below(3)] {
      (number, raised) = ("{i + 1}", ["¹", "²", "³"][i])
      mark = one_of("{number}|[{number}]|{raised}", edit rng)
      label = one_of("{number}|[{number}]|{raised}", edit rng)
      (stop, after) = (one_of("|,|)", edit rng), one_of("|,|);", edit rng))
      start = "In 1953 the sea rose 2.5 m at {town}, and took the {wall} wall{stop}"
      words = "See p. {rng.below(99)} of the {wall} book of {town}, on the long-term sedi"
      lines.extend(["{start}{mark}{after}", "of {town} away."])
      foot.extend(["{label} {words}-", "ment of the {wall} creek of {town}."])
      paragraphs.push(
        "{start}{after} [Note {number}: {words}ment of the {wall} creek of {town}.] of {town} away."
      )
    }

    lines.extend(foot + ["Page {page + 1}"])
  }

  expect bracketed_copy_of(lines.join("\n")) == paragraphs.join("\n\n")
}

// Each "@" becomes a word that no other line has.
const scraps: List<Text> = [
  "The @ wall fell.1 Then in 1953 all of the long-term sedi-",
  "ment2 at @ rose by 2.5 m, as the old tide book† says,",
  "and @ was lost [1], or so [2] they say (or said¹).",
  "• Item @ is first2",
  "•Item† @",
  "2.1 Tides of @†",
  "1 See the @ harbour book, p. 12, for the whole of the long-",
  "year of the @ flood,1 and for the night of 31 January.",
  "[2] Ibid., @ 14:3.",
  "¹ By @.",
  "† Slowly, at @.",
  "(a) Item @ of a list",
  "Page 2",
  "",
]

fn drawn_text(edit rng: random.Rng) -> Text {
  List
    .filled_by(rng.below(24), at => {
      scraps[rng.below(scraps.size)].replace("@", "Z{"o".repeat(at)}z")
    })
    .join("\n")
}

// A footnote that's read back from the copy, and the count of the body's letters before it.
data Found { letters_before: Int, words: Text }

// Takes the bracketed footnotes out of a copy.
fn read_back(copied: Str) -> (Text, List<Found>) {
  parts = copied.split_text("[Note ").list()
  var rest: Text = parts[0], found = List<Found>()
  for part in parts[1..] {
    var depth = 1, inside = ""
    letters_before = letters(rest).size
    for c in part.chars {
      if depth == 0 { rest.push_char(c) } else { inside.push_char(c) }
      if depth > 0 and c is '[' | ']' {
        depth += if c == '[' { 1 } else { -1 }
      }
    }

    words = inside.cut_text(": ").1 else panic("a footnote has no label")
    found.push(Found { letters_before, words: words[..words.size - 1] })
  }

  (rest, found)
}

test "whatever is flipped, no word is lost or doubled, and each call is Markdown's" (seed: u16) {
  var rng = random.new(seed), answers = Answers {}
  survey = Survey(drawn_text(edit rng))
  for _ in 0..rng.below(8) {
    choices = decisions_of(survey, answers)
    if not choices.is_empty() { answers.flip(choices[rng.below(choices.size)]) }
  }

  mended = repair(survey, answers)
  (on, off) = (bracketed_text(mended, survey.layout), mended.plain_text())
  (rest, found) = read_back(on)
  expect found.size > 0 or on == off
  expect not on.contains("  ") and not on.contains("\n ") and not on.contains(" \n")

  // The body has its letters and its lines, and what's at the end is written as it was.
  body_lines = write(mended.body).lines()
  expect rest.lines()[..body_lines.size].map(letters) == body_lines.map(letters)
  staying = rest.lines()[body_lines.size..].filter(line => not line.is_empty())
  expect staying.all(line => off.lines().has(line))

  // Every footnote is there once, in the words that it has at the end.
  notes = write(mended.notes).words().list().join(" ")
  expect found.all(note => notes.contains(note.words))
  expect letters(rest + found.map(note => note.words).join("")).sorted() == letters(off).sorted()

  // Markdown has a call in the same place, and its footnote opens with the same words.
  markdown = markdown_of(mended)
  for note in found {
    expect any number in 1..=mended.notes.size {
      markdown.cut_text("[^{number}]: ").1 is some(words)
        and letters(markdown.cut_text("[^{number}]").0).size == note.letters_before
        and letters(note.words).starts_with(letters(words.cut('\n').0))
    }
  }

  // Headings have their lines to themselves, and no item is run into a footnote's brackets.
  for block in blocks_of(mended.body).filter(block => block[0].role.opens_heading()) {
    expect on.lines().has(write(block))
  }

  for piece in mended.notes.filter(piece => piece.opens_item() and piece.text.contains("Item")) {
    expect staying.any(line => line.starts_with(piece.words()))
  }
}
