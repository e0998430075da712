import ../helpers { copy_of, lines_at, removed }
import ./sketches { margins_in }

test "a label needs no other evidence, but is then a close call in the middle of the text" {
  label = each("Page 7", "PAGE 7 OF 12", "- 7 -", "— 7 —")
  expect margins_in("It rose.|{label}|It fell.") == "{label}?"
  expect margins_in(each("It rose.|{label}", "{label}|It fell.")) == label
}

test "labels go when pages are skipped or the count starts again, on pages of any length" {
  numbers = each(
    "1 2 5",
    "1 2 5 6",
    "1 5 6",
    "1 2 7 12 13",
    "1 2 5 9",
    "1 2 3 1",
    "8 9 1 2",
    "9 1 2",
    "1 2 1 2 3",
  )
  (form, page) = (each("Page #", "page #", "- # -"), each("~2", ".2", "~30"))
  labels = numbers.split(' ').list().map(number => form.replace("#", number))
  (opening, closing) = each(("", page), ("{page}|", ""), ("{page}|", page))
  text = "{opening}{labels.join("|{page}|")}|{closing}"
  expect margins_in(text).replace("?", "") == labels.join(" ")
}

test "a label that the count skips to is a close call, unless it's in a margin" {
  expect margins_in("~20|Page 1|~20|Page 2|~20|Page 5|~9") == "Page 1 Page 2 Page 5?"
  expect margins_in("~20|Page 1|Survey|~20|Page 2|Survey|~20|Page 5|Survey|~9").count("?") == 0
}

test "labels go from blank pages, from one-page parts, and from both ends of a page" {
  text = each(
    "Report|Page 1|Blank|Page 2|~20|Page 3|Map|Page 4|Chart|Page 5|~20|Page 6",
    "~20|Page 1|~20|Page 1|~20|Page 2|~20|Page 3",
    "Page 1 of 1|~9|Page 1 of 2|~20|Page 2 of 2|~20",
    "Page 1|~20|Page 1|Page 2|~20|Page 2|Page 3|~20|Page 3",
    "~20|Page 1|- 7 -|~20|Page 2|- 8 -|~20|Page 3|- 9 -",
    "~20|Page 1|~20|- 2 -|~20|Page 3|~250|Page 4|~20",
  )
  expect margins_in(text).replace("?", "") == text.split('|').list().filter(is_labeled).join(" ")
}

test "a label that isn't part of the pages' count stays, and marks no turn" {
  stray = each(
    "page 12",
    "Page 12",
    "- 12 -",
    "see|Page 2",
    "turn to|Page 2",
    "Tides|Page 2|Fees|Page 3|Dues|Page 4",
  )
  turn = each("#", "Page #", "Annual Survey #")
  turns = ["1", "2", "3"].map(number => turn.replace("#", number))
  text = "~20|{turns[0]}|~6|Seen|{stray}|~6|{turns[1]}|~6|Seen|{stray}|~6|{turns[2]}"
  expect margins_in(text).replace("?", "") == turns.join(" ")
}

test "a label stays before the first turn and after the last, and beside another page's number" {
  expect margins_in("~9|Page 12|~10|Page 1|~20|Page 2|~20|Page 3") == "Page 1 Page 2 Page 3"
  expect margins_in("Page 1|~20|Page 2|~20|Page 3|~9|{each("Page 4", "Page 12")}|~10")
    == "Page 1 Page 2 Page 3"
  expect margins_in("~20|page 12|1|~20|2|~20|3|~9|page 13") == "1 2 3"
  expect margins_in("Page 1|~3|Page 2|~3|Tides|Page 3|Fees|Page 9") == "Page 1 Page 2"
}

test "between form feeds, a label goes only from a page's head or foot" {
  expect margins_in("~3|page 12|~1|\u{c}A.|~3|Page 2|\u{c}B.|~3") == "Page 2"
  expect margins_in("~9|Page 1|~9|\u{c}A.|~9|Page 2|~9|\u{c}B.|~9|Page 3|~9") == ""
  expect margins_in("~3|page 12|\u{c}A.|~3") == "page 12?"
  expect margins_in("Mud|Page 1|~20|\u{c}Tides|Page 2|~20") == "Page 1 Page 2"
  expect margins_in("A.|Page 1|\u{c}B.|Page 5|\u{c}C.|Page 1") == "Page 1 Page 5 Page 1"
  expect margins_in("A.|\u{c}B.|~20|Page 1|~20|Page 2|~20") == "Page 1 Page 2"
}

test "a label may fill out a count of bare numbers" {
  expect margins_in("~3|- 1 -|~3|2|~3|3") == "- 1 - 2 3"
  expect margins_in("~30|i|~30|ii|~30|Page 1|~9") == "i ii Page 1"
}

// A sentence wraps to a line of just "page 12", and three pages end in these numbers.
fn cross_reference(numbers: Str) -> Text {
  [first, second, third] = numbers.split('|').list() else panic("it takes three numbers")
  """
    The council met in March to agree the budget for the roads, and
    heard that the bridge at the mill would need new bearings before
    the winter. The cost of the work is set out in the table that is on
    page 12
    of the engineer's report, which was sent to all the members of the
    council in the week before the meeting. Members asked whether the
    {first}
    school bus could go round by the old station, and were told that it
    could, though the journey would be much longer. The railway has now
    {second}
    offered to hold the morning train for five whole minutes while the
    lane is shut.
    {third}
    """
}

test "a sentence that wraps to a page's number keeps it, and the pages lose their own" {
  label = each("page 12", "Page 12")
  text = cross_reference(each("1|2|3", "Page 1|Page 2|Page 3", "Page 1|Page 2|Page 5"))
    .replace("page 12", label)
  expect removed(text) == lines_at(text, [7, 10, 13])
  expect copy_of(text).contains("that is on {label} of the engineer's report")
}

const with_contents = """
  Contents
  Tides
  Page 3
  Moorings
  Page 7
  Fees
  Page 12
  The council met in March to agree the budget for the roads, and
  heard that the bridge at the mill would need new bearings before
  1
  the winter. Members asked whether the school bus could go round
  by the old station, and were told that it could, though it would be
  2
  much longer. The railway has offered to hold the morning train for
  five whole minutes while the lane is shut.
  3
  """

test "a list of contents keeps its pages' numbers" {
  expect removed(with_contents) == ["10: 1", "13: 2", "16: 3"]
}

test "where nothing counts the pages, a label is a close call unless it's the first or last line" {
  excerpt = with_contents.lines()[..9].join("\n")
  expect removed(excerpt) == ["3: Page 3?", "5: Page 7?", "7: Page 12?"]
  ends = with_contents.lines()[2..7].join("\n")
  expect removed(ends) == ["1: Page 3", "3: Page 7?", "5: Page 12"]
}
