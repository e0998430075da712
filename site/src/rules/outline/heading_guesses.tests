import ../helpers { Flips, answers_of, survey_of }
import ../paragraphs/flow { flow }

const full = "The tide at the harbour mouth is measured twice a day by the pilots"
const paragraph = "{full}|and sent to the board."

// The text follows a paragraph that sets the measure. A close call has a "?" after it.
fn found(text: Str, flips: Flips = []) -> List<Text> {
  survey = survey_of("{full}|{paragraph}|{text}")
  answers = answers_of(flips)
  draft = flow(survey, answers, survey.layout.streams[0], :body)
  var headings = List<Text>()
  for i, guess in guess_headings(survey, draft) {
    if guess.is_yes {
      headings.push("{draft[i].text}{if guess.is_sure { "" } else { "?" }}")
    }
  }

  headings
}

test "a title with a section number is a heading, whatever comes next" {
  expect found("2.3 Tides{each("", "|Mud.", "|• Mud", "|{paragraph}")}") == ["2.3 Tides"]
}

test "a title has twelve words at most, stops short and has no stop at its end" {
  expect found("2.3 A b c d e f g h i j k").size == 1
  expect found("2.3 A b c d e f g h i j k l").is_empty()
  expect found(
    "2.3 Measurements of extraordinary tides at the Orwick harbour mouth{each("", "|Mud.")}"
  ).is_empty()
  expect found("2.3 Tides{each(".", ",", ";", ":")}|{paragraph}").is_empty()
}

expect found("{each("2.3 Tides . . . . 4", "Tides . . . . iv", "Table 3", "Table B")}|{paragraph}")
  .is_empty()

test "a line that carries on a sentence is no title" {
  above = each(copy full, "It is in sections 2.2 and", "It is told by the Anglo-", "•")
  expect found("{above}|{each("2.3 Tides", "2 Tides", "Tides")}|{paragraph}").is_empty()
}

test "a sentence isn't carried on past its end, a blank line or a line of contents" {
  above = each("{full}.", "{full}|", "1.1 Fees{" .".repeat(29)} 4")
  title = each("2.3 Tides", "2 Tides", "Tides")
  expect found("{above}|{title}|{paragraph}").size == 1
}

test "a line carries on a sentence or not, as the user has joined it" {
  expect found("{full}|Tides|{paragraph}", [(:join(3, 4), false)]) == ["Tides?"]
  expect found("Tides|{paragraph}", [(:join(2, 3), true)]).is_empty()
}

test "a chapter's title needs a full line or a heading next" {
  title = each("2 Tides", "12. Tides", "Chapter 2", "Part II", "Appendix A")
  expect found("{title}|{paragraph}") == ["{title}?"]
  expect found("{title}|2.1 Springs") == ["{title}?", "2.1 Springs"]
  expect found("Part I|{title}|Fees|{paragraph}") == ["Part I?", "{title}?", "Fees?"]
  expect found("Part I|{title}{each("", "|Mud.", "|Mud")}").is_empty()
}

test "a title with no number needs a new paragraph next, that opens with a full line" {
  expect found("Études|{paragraph}") == ["Études?"]
  expect found("Tides{each("", "|Mud.", "|• {paragraph}", "|and {paragraph}")}").is_empty()
}

test "a title with no number is plain words, and no part of an item" {
  title = each(
    "tides",
    "“Go”",
    "Tides 2",
    "Tides (all)",
    "Tides [a]",
    "A = b",
    "A_b",
    "• Tides",
    "B. Tides",
  )
  expect found("{title}|{paragraph}").is_empty()
  expect found("• {full}.|  Ask at the office|{paragraph}").is_empty()
}

test "a numbered line stays an item beside the one before or after it in its list" {
  (first, second) = each(("4.1", "4.2"), ("1.", "2."), ("1", "2"))
  between = each("", "|and the rates", "|Page 4")
  expect found("{first} Pay the rent{between}|{second} Mend the slip|{paragraph}").is_empty()
  expect found("{first} {full}|and the rates|{second} Mend the slip|{paragraph}").is_empty()
}

test "an item of another list, or one that's further off, doesn't hold it" {
  expect found(
    "{each("1. Pay.", "5. Pay.", "2) Pay", "• Pay", "2. Pay|Mud.")}|3. Tides|{paragraph}"
  ) == ["3. Tides?"]
  expect found("2.1 Tides|2.1.1 Gauges") == ["2.1 Tides", "2.1.1 Gauges"]
}

test "a heading that runs into its text is no item for the next one to be beside" {
  expect found("2.1 Springs|pH {paragraph}|2.2 Neaps|pH {paragraph}")
    == ["2.1 Springs", "2.2 Neaps"]
}
