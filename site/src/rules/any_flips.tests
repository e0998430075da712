// Whatever is pasted and whatever is flipped, all that the page shows still adds up.
import ./copies/markdown { markdown_of }
import ./decisions { Answers }
import ./findings
import ./helpers { decisions_of, letters }
import ./repair { repair }
import ./rows { rows_of }
import ./survey { Survey }
import ./tally { tally_of }

const scraps: List<Text> = [
  "",
  "Survey",
  "Page 2",
  "7",
  "8",
  "\u{c}The wall fell.1 Then the sedi-",
  "ment rose, and the long-",
  "term plan, a long-term plan, failed.",
  "• Item one of the list is a long-",
  "2. Item two",
  "1 See the harbour book for the",
  "year of the flood.",
  "-",
  "   été—",
  "潮が満ちる",
  "†",
]

test "no flip loses a word, merges two items or hides a removed line" (
  picks: List<u8>,
  clicks: List<u16>,
) {
  survey = Survey(picks.map(pick => scraps[pick % scraps.size]).join("\n"))
  var answers = Answers {}
  for click in clicks {
    choices = decisions_of(survey, answers)
      .filter(decision => decision.question is not :open_item(_) | :open_heading(_))
    if not choices.is_empty() { answers.flip(choices[click % choices.size]) }
  }

  mended = repair(survey, answers)
  marked = rows_of(survey, answers, mended).flat_map(row => row.lines)
  kept = marked.filter(it => it.place == :body) + marked.filter(it => it.place == :notes)
  for text in [mended.plain_text(), markdown_of(mended)] {
    expect letters(text) == kept.flat_map(it => letters(it.line.text))
    expect text.lines().all(line => line.count("Item") <= 1)
  }

  listed = findings.removals(survey, answers).filter(finding => finding.lead().is_yes)
  expect listed.map(finding => finding.line) == mended.removed
  expect marked.map(it => it.line) == survey.lines

  counts = tally_of(mended)
  expect findings.hyphens(mended).size == counts.dropped_hyphens + counts.kept_hyphens
  expect mended.plain_text().lines().count(line => not line.is_empty())
    == counts.headings + counts.paragraphs + counts.items + counts.notes
}

test "a flip of a space changes that space in the copy, and nothing else" (
  picks: List<u8>,
  click: u16,
) {
  survey = Survey(picks.map(pick => scraps[pick % scraps.size]).join("\n"))
  before = repair(survey, Answers {})
  spaces = (before.body + before.notes).filter_map(piece => piece.space)
  if spaces.is_empty() { return }

  var answers = Answers {}
  space = spaces[click % spaces.size]
  answers.flip(space)
  (text, flipped) = (before.plain_text(), repair(survey, answers).plain_text())
  (spaced, closed) = if space.is_yes { (text, flipped) } else { (flipped, text) }
  at = spaced.bytes.common_prefix(closed.bytes).size
  expect spaced[at] == ' ' and spaced.bytes[at + 1..] == closed.bytes[at..]
}
