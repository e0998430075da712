// Whatever is pasted and whatever is chosen, each heading has a line of each copy to itself.
import ../copies/markdown { markdown_of }
import ../decisions { Answers, Level }
import ../findings
import ../helpers { decisions_of, letters }
import ../paragraphs/flow { flow }
import ../paragraphs/pieces { Piece }
import ../repair { repair }
import ../rows { passages_of }
import ../survey { Survey }

const scraps: List<Text> = [
  "",
  "Page 2",
  "2 Tides",
  "2.1 Spring tides†",
  "2.2 Costs of the long-",
  "3. Moorings and",
  "Appendix A",
  "Fees",
  "term moorings",
  "The tide at the harbour mouth is measured twice a day by the pilots",
  "pH and salt are highest at the spring tides, when the long-term sedi-",
  "ment fills the inner basin.",
  "We will:",
  "• Raise the wall",
  "o dredge the channel",
  "•",
  "# of boats #",
  "† As they stood in May.",
  "See https://example.org/",
]

type Click = flip(u16) | flip_heading(u8) | flip_addition(u8) | set_level(u8, Level)

fn survey_of_scraps(picks: [u8]) -> Survey {
  Survey(picks.map(pick => scraps[pick % scraps.size]).join("\n"))
}

fn answers_after(survey: Survey, clicks: [Click]) -> Answers {
  var answers = Answers {}
  for click in clicks {
    mended = repair(survey, answers)
    (pick, offered) = match click {
      :flip(n) =>
        (Int(n), decisions_of(survey, answers).filter(it => it.question is not :open_heading(_)))
      :flip_heading(n) => (Int(n), mended.body.filter_map(piece => piece.role.opening))
      :flip_addition(n) => (Int(n), mended.body.filter_map(piece => piece.role.addition))
      :set_level(n, level) => {
        ranks = mended.body.filter_map(piece => piece.role.rank)
        if not ranks.is_empty() { answers.set_level(ranks[n % ranks.size], level) }
        continue
      }
    }

    if not offered.is_empty() { answers.flip(offered[pick % offered.size]) }
  }

  answers
}

// An "o" may be a bullet, which Markdown leaves out.
fn letters_but_o(text: Str) -> List<Char> { letters(text).filter(c => c != 'o') }

fn draft_of(survey: Survey, answers: Answers) -> List<Piece> {
  flow(survey, answers, repair(survey, answers).body.map(piece => piece.line), :body)
}

test "each heading that's listed is a whole line of both copies, between blank lines" (
  picks: List<u8>,
  clicks: List<Click>,
) {
  set_time_limit(120s)
  survey = survey_of_scraps(picks)
  mended = repair(survey, answers_after(survey, clicks))
  listed = findings.outline(mended).filter_map(it => (try it.rank?.level, it.title))
  (plain, markdown) = (mended.plain_text(), markdown_of(mended))
  expect passages_of(plain, mended).filter_map(it => (try it.level, it.text)) == listed
  expect letters_but_o(markdown) == letters_but_o(plain)

  shown = passages_of(markdown, mended).filter(it => it.level is not none).map(it => it.text)
  expect markdown.lines().filter(line => line.starts_with("#")).map(line => copy line) == shown
  expect shown.size == listed.size
  for i, (level, title) in listed {
    expect shown[i].starts_with("{"#".repeat(level)} ")
      and letters_but_o(shown[i]) == letters_but_o(title)
    expect not title.has('\n') and not shown[i].has('\n') and not shown[i].ends_with(" #")
  }
}

test "with every heading unmade, the text flows as if there were no outline" (
  picks: List<u8>,
  clicks: List<Click>,
) {
  set_time_limit(120s)
  survey = survey_of_scraps(picks)
  var answers = answers_after(survey, clicks)
  before = repair(survey, answers)
  for finding in findings.outline(before) {
    if finding.lead().is_yes { answers.flip(finding.lead()) }
  }

  after = repair(survey, answers)
  expect after.places == before.places and after.notes == before.notes
  expect after.body.map(piece => Piece { ..piece, role: pieces.Role {} })
    == draft_of(survey, answers)
}

test "every item that isn't a heading is still one, on a line of its own" (
  picks: List<u8>,
  clicks: List<Click>,
) {
  set_time_limit(120s)
  survey = survey_of_scraps(picks)
  answers = answers_after(survey, clicks)
  body = repair(survey, answers).body
  for i, drafted in draft_of(survey, answers) {
    expect body[i].opens_item() == (drafted.opens_item() and not body[i].role.opens_heading())
    expect not drafted.opens_item() or i == 0 or body[i - 1].ending.is_break
  }
}
