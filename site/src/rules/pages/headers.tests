import ../helpers { copy_of, removed }

test "a line that repeats beside the page numbers is a header" {
  expect removed("A.|B.|C.|1|Survey|D.|E.|2|Survey|F.|G.|H.")
    == ["4: 1?", "5: Survey", "8: 2?", "9: Survey"]
}

test "form feeds show where pages turn" {
  expect removed("A.|B.|Draft|\u{c}C.|D.|Draft|\u{c}E.|F.") == ["3: Draft", "6: Draft"]
}

test "a header that carries the page number is found by the sentences it interrupts" {
  expect removed("A.|The tide came|Survey 9|in and then it|went out to the|Survey 10|open sea.|B.")
    == ["3: Survey 9?", "6: Survey 10?"]
}

test "a heading with the header's words stays, and the title on the first line is pointed out" {
  expect removed("Birds|A.|B.|1|Birds|C.|D.|Birds|E.|F.|2|Birds|G.|H.")
    == ["1: Birds?", "4: 1?", "5: Birds", "11: 2?", "12: Birds"]
}

test "a heading that every chapter has stays" {
  expect removed("A.|B.|Findings|C.|1|D.|Findings|E.|2|Findings|F.|G.") == ["5: 1?", "9: 2?"]
}

test "repeated footnotes and list items stay" {
  expect removed("A.|B.|3 Ibid.|1|• None|C.|4 Ibid.|2|• None|D.") == ["4: 1?", "8: 2?"]
}

test "a repeated line of a sentence stays" {
  sentence = "It was agreed with the|Harbour Commissioners|that the work should stop."
  expect removed("{sentence}|A.|{sentence}").is_empty()
}

test "with no other sign of pages, a line at even intervals is a doubtful header" {
  page = "it goes on.|".repeat(19)
  expect removed("Draft|{page}Draft|{page}Draft|{page}")
    == ["1: Draft?", "21: Draft?", "41: Draft?"]
  expect removed("Step 1|{page}Step 2|{page}Step 3|{page}").is_empty()
  expect removed("Draft|{page}Draft|{page}{page}Draft|{page}").is_empty()
}

test "a number beside a header goes with it, unless the page already has one" {
  expect removed("A.|The tide came|7|Survey|in and then it|went out to the|Survey|open sea.|B.")
    == ["3: 7?", "4: Survey?", "7: Survey?"]
  expect removed("A.|B.|Page 8|Survey|3|Birds|C.|Page 9|Survey|D.|E.")
    == ["3: Page 8", "4: Survey", "8: Page 9", "9: Survey"]
}

test "the rows of a table that runs over the pages stay" {
  expect removed("A.|Pin 4 12 mm|Page 1|B.|C.|Pin 9 30 mm|Page 2|D.") == ["3: Page 1", "7: Page 2"]
}

test "one sure page number or form feed is enough to keep the lines in mid-page" {
  page = "A berth is|Refused|if it is full.|A crane is|Refused|if it is late."
  expect removed(page) == ["2: Refused?", "5: Refused?"]
  expect removed("{page}|Page 1") == ["7: Page 1"]
  expect removed("{page}|\u{c}").is_empty()
}

test "a line isn't at a turn if a line that stays comes between" {
  expect removed("A.|B.|1|Gulls|Seen|C.|Terns|D.|2|Terns|Seen|E.|Gulls|F.") == ["3: 1?", "9: 2?"]
  expect removed("A.|Birds|B.|1|Birds|C.|D.|2|Birds|E.|F.|Birds|G.")
    == ["4: 1?", "5: Birds?", "8: 2?", "9: Birds?"]
}

test "both sides of one turn aren't two turns" {
  expect removed("Survey|A.|Seen|1|Survey|Seen|B.|C.|2")
    == ["1: Survey?", "4: 1?", "5: Survey?", "9: 2?"]
}

test "a header and a footer of several lines go whole" {
  expect removed("Trust|Survey|A.|B.|Draft|1|Trust|Survey|C.|D.|Draft|2").size == 8
}

test "a line that's common in mid-page is a close call, and stays unless most turns have it" {
  text = "A.|Seen|B.|1|Seen|C.|D.|Seen|E.|2|Seen|F.|G.|Seen|H."
  expect removed(text) == ["4: 1?", "5: Seen?", "10: 2?", "11: Seen?"]
  expect removed("{text}|3|I.|J.|4") == ["4: 1?", "10: 2?", "16: 3?", "19: 4?"]
}

test "a heading at the foot of a page doesn't hide the header overleaf" {
  expect removed("\u{c}Birds|A.|B.|Birds|C.|\u{c}Birds|D.") == ["2: Birds", "7: Birds"]
}

test "figures that count up in mid-page don't say where pages turn" {
  (table, page) = ("Berth|1|B.|C.|Berth|2|D.|E.|Berth|3|", "it goes on.|".repeat(20))
  text = each(
    "{page}11|{page}{table}A.|12",
    "{page}{table}A.|11|{page}12",
    "{page}\u{c}{page}{table}{page}\u{c}{page}",
    "{page}Page 1|{page}{table}A.|Page 2",
  )
  expect not removed(text).any(line => line.contains("Berth"))
}

test "a part that's numbered afresh keeps its turns, though a longer count could leap over it" {
  page = "it goes on.|".repeat(40)
  part = ["vi", "vii", "viii"].map(number => "{page}{number}|Contents|").join("")
  text =
    "{page}1|{page}2|{page}{part}{page}{page}{List.filled_by(20, i => "{i + 4}|{page}").join("")}"
  expect removed(text).count(line => line.contains("Contents")) == 3
}

test "a stray form feed doesn't overrule the numbers of full pages" {
  page = "it goes on.|".repeat(20)
  expect removed("A.|\u{c}{page}1|Survey|{page}2|Survey|{page}").size == 4
}

expect removed("Lesson 1|A.|B.|\u{c}Lesson 2|C.|D.|\u{c}Lesson 3|E.").is_empty()
expect removed("A.|B.|=====|Page 1|C.|D.|=====|Page 2|E.") == ["4: Page 1", "8: Page 2"]
expect removed("Survey|A.|B.|\u{c}Survey|C.|D.") == ["1: Survey?", "4: Survey?"]
expect removed("").is_empty()

const licence_guide = """
  Harbour Licence Guide
  A request for a mooring is granted if there is a berth to spare
  Refused
  if the boat is longer than the berth that was asked for.
  A request for the slipway is granted if nobody else has booked
  Refused
  if the tide is too low on the day that was asked for.
  Every answer is sent by post, and you may appeal against it at
  1
  Harbour Licence Guide
  any time in the following month.
  A request for the crane is granted if its driver is on the quay
  Refused
  if the load is heavier than the crane is allowed to lift.
  No fee is charged for an appeal.
  2
  """

test "a line that repeats in mid-page stays" {
  expect removed(licence_guide)
    == ["1: Harbour Licence Guide?", "9: 1?", "10: Harbour Licence Guide?", "16: 2?"]
  expect copy_of(licence_guide).count("Refused") == 3
}

test "a line that repeats in mid-page stays, even where it opens a page" {
  turn = "1\nHarbour Licence Guide\n"
  text = licence_guide.replace(turn, "").replace("quay\n", "quay\n{turn}")
  expect removed(text)
    == ["1: Harbour Licence Guide?", "11: 1?", "12: Harbour Licence Guide?", "16: 2?"]
  expect copy_of(text).count("Refused") == 3
}
