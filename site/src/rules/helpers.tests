// What the tests of the rules share. In a text that's given here, a bar stands for a line break.
import random
import unicode
import ./copies/brackets { bracketed_text }
import ./decisions { Answers, Decision, Question }
import ./findings
import ./reading/lines { Line, read_lines }
import ./repair { Repair, repair }
import ./rows { rows_of }
import ./survey { Survey }

// The user's answer to each of some questions.
pub type Flips = List<(Question, Bool)>

fn unbarred(text: Str) -> Text { text.replace("|", "\n") }

pub fn lines_of(text: Str) -> List<Line> { read_lines(unbarred(text)) }
pub fn survey_of(text: Str) -> Survey { Survey(unbarred(text)) }
pub fn answers_of(flips: Flips) -> Answers { Answers { given: Map.of(flips, flip => flip) } }

pub fn repair_of(text: Str, flips: Flips = []) -> Repair {
  repair(survey_of(text), answers_of(flips))
}

pub fn copy_of(text: Str, flips: Flips = []) -> Text { repair_of(text, flips).plain_text() }

pub fn bracketed_copy_of(text: Str, flips: Flips = []) -> Text {
  survey = survey_of(text)
  bracketed_text(repair(survey, answers_of(flips)), survey.layout)
}

// Each removed line after its number, as in "4: Survey". A close call has a "?" after it.
pub fn removed(text: Str) -> List<Text> {
  survey = survey_of(text)
  listed = findings.removals(survey, Answers {})

  // Each is in one group of headers, is left out of the copy, and is listed for restoring.
  places = listed.map(finding => finding.line)
  expect survey.layout.headers.flat_map(header => header.guesses.keys()).sorted() == places
  expect repair(survey, Answers {}).removed == places

  listed.map(finding => {
    doubt = if finding.lead().is_doubtful() { "?" } else { "" }
    "{survey.lines[finding.line].number}: {finding.title}{doubt}"
  })
}

// The lines that have these numbers, as `removed` gives them if none is a close call.
pub fn lines_at(text: Str, numbers: [Int]) -> List<Text> {
  lines = unbarred(text).lines()
  numbers.map(number => "{number}: {lines[number - 1].trim()}")
}

// The numbers of each footnote's first and last lines. A close call has a question mark.
pub fn lifted(text: Str) -> Text {
  survey_of(text).layout.notes
    .map(note => {
      (first, last) = (note.lines[0] + 1, note.lines[note.lines.size - 1] + 1)
      "{first}{if last > first { "-{last}" } else { "" }}{if note.guess.is_sure { "" } else { "?" }}"
    })
    .join(" ")
}

// All that the page offers to flip, but for a line's addition to a heading.
pub fn decisions_of(survey: Survey, answers: Answers) -> List<Decision> {
  rows_of(survey, answers, repair(survey, answers)).flat_map(row => row.lines).flat_map(marked => {
    piece = marked.piece
    [
      some(marked.removal),
      some(marked.lift),
      piece?.role.opening,
      piece?.item,
      piece?.join,
      piece?.hyphen,
      piece?.space,
    ].filter_map(it => it)
  })
}

pub fn letters(text: Str) -> List<Char> { text.char_list().filter(unicode.is_letter) }

// Here the bars come between the choices.
pub fn one_of(choices: Str, edit rng: random.Rng) -> Text {
  parts = choices.split('|').list()
  parts[rng.below(parts.size)]
}
