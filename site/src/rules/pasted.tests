// Whole texts, from the paste to the copy.
import ./decisions { Answers }
import ./findings
import ./repair { repair }
import ./survey { Survey }

fn copy_of(text: Str) -> Text { repair(Survey(text), Answers {}).plain_text() }

// The numbers of the lines that are listed for restoring.
fn listed(text: Str) -> List<Int> {
  survey = Survey(text)
  findings.removals(survey, Answers {}).map(finding => survey.lines[finding.line].number)
}

const licence_guide = """
  Harbour Licence Guide
  A request for a mooring is granted if there is a berth to spare
  Refused
  if the boat is longer than the berth that was asked for.
  A request for the slipway is granted if nobody else has booked
  Refused
  if the tide is too low on the day that was asked for.
  Every answer is sent by post, and you may appeal against it at
  1
  Harbour Licence Guide
  any time in the following month.
  A request for the crane is granted if its driver is on the quay
  Refused
  if the load is heavier than the crane is allowed to lift.
  No fee is charged for an appeal.
  2
  """

test "a line that repeats in mid-page stays" {
  expect listed(licence_guide) == [1, 9, 10, 16]
  expect copy_of(licence_guide).count("Refused") == 3
}

test "a line that repeats in mid-page stays, even where it opens a page" {
  turn = "1\nHarbour Licence Guide\n"
  text = licence_guide.replace(turn, "").replace("quay\n", "quay\n{turn}")
  expect listed(text) == [1, 11, 12, 16]
  expect copy_of(text).count("Refused") == 3
}
