import ../decisions { Question }
import ../helpers { Flips, answers_of, survey_of }
import ../repair { repair }

// Each footnote in brackets, or "?" if it has no label.
fn bracketed(text: Str, flips: Flips = []) -> List<Text> {
  survey = survey_of(text)
  notes = repair(survey, answers_of(flips)).notes
  footnotes_of(notes, survey.layout).map(footnote => footnote.in_brackets() else "?")
}

test "the label is in plain digits, with no brackets or stop, and isn't repeated" {
  label = each("12 ", "12", "12. ", "12) ", "[12] ", "[12]: ", "[12]|", "¹² ", "¹²", "¹². ", "¹²) ")
  expect bracketed(
    "It fell.12|{label}See Hale.",
    [(:lift(1), true), (:lift(2), true)] + [(:join(1, 2), true)],
  ) == ["[Note 12: See Hale.]"]
}

expect bracketed("It fell,* and rose.††|* See Hale.|†† Slowly.")
  == ["[Note *: See Hale.]", "[Note ††: Slowly.]"]

expect bracketed("It fell.†|† . . . and so on.") == ["[Note †: . . . and so on.]"]

const two_lines = "It fell.1|1 The wall was lost under the sedi-|ment of the creek.|Page 1"

test "the words follow the flips, with one space between paragraphs" {
  (flip, words) =
    each((Question.keep_hyphen(1, 2), "sedi-ment"), (Question.join(1, 2), "sedi- ment"))
  expect bracketed(two_lines) == ["[Note 1: The wall was lost under the sediment of the creek.]"]
  expect bracketed(two_lines, [(flip, flip is :keep_hyphen(_, _))])
    == ["[Note 1: The wall was lost under the {words} of the creek.]"]
}

test "a line that's lifted by hand goes with a footnote only if it's joined to it" {
  text = "It fell.1|1 See the book for the year of the|Page 1|great flood.|It rose."
  expect bracketed(text, [(:lift(3), true)])
    == ["[Note 1: See the book for the year of the great flood.]"]
  expect bracketed(text, [(:lift(3), true), (:join(1, 3), false)])
    == ["[Note 1: See the book for the year of the]", "?"]
}

test "a footnote's paragraphs stay together when a line between them is removed" {
  text = "It fell.1|1 See the book for the year of the|great flood, and for the year of|the frost."
  expect bracketed(text, [(:remove(2), true), (:join(1, 3), false)])
    == ["[Note 1: See the book for the year of the the frost.]"]
}

test "the rest of a footnote whose first line is put back is no paragraph of the one above" {
  text = "It fell,1 and rose.2|1 See Hale.|2 See the book for the year of the|great flood."
  expect bracketed(text, [(:lift(2), false), (:join(1, 3), false)]) == ["[Note 1: See Hale.]", "?"]
}
