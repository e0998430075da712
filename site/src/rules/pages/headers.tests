import ../helpers { removed }

test "a line that repeats beside the page numbers is a header" {
  expect removed("A.|B.|C.|1|Survey|D.|E.|2|Survey|F.|G.|H.")
    == ["4: 1?", "5: Survey", "8: 2?", "9: Survey"]
}

test "form feeds show where pages turn" {
  expect removed("A.|B.|Draft|\u{c}C.|D.|Draft|\u{c}E.|F.") == ["3: Draft", "6: Draft"]
}

test "a header that carries the page number is found by the sentences it interrupts" {
  expect removed("A.|The tide came|Survey 9|in and then it|went out to the|Survey 10|open sea.|B.")
    == ["3: Survey 9?", "6: Survey 10?"]
}

test "a heading with the header's words stays, and the title on the first line is pointed out" {
  expect removed("Birds|A.|B.|1|Birds|C.|D.|Birds|E.|F.|2|Birds|G.|H.")
    == ["1: Birds?", "4: 1?", "5: Birds", "11: 2?", "12: Birds"]
}

test "a heading that every chapter has stays" {
  expect removed("A.|B.|Findings|C.|1|D.|Findings|E.|2|Findings|F.|G.") == ["5: 1?", "9: 2?"]
}

test "repeated footnotes and list items stay" {
  expect removed("A.|B.|3 Ibid.|1|• None|C.|4 Ibid.|2|• None|D.") == ["4: 1?", "8: 2?"]
}

test "a repeated line of a sentence stays" {
  sentence = "It was agreed with the|Harbour Commissioners|that the work should stop."
  expect removed("{sentence}|A.|{sentence}").is_empty()
}

test "with no other sign of pages, a line at even intervals is a doubtful header" {
  page = "it goes on.|".repeat(19)
  expect removed("Draft|{page}Draft|{page}Draft|{page}")
    == ["1: Draft?", "21: Draft?", "41: Draft?"]
  expect removed("Step 1|{page}Step 2|{page}Step 3|{page}").is_empty()
  expect removed("Draft|{page}Draft|{page}{page}Draft|{page}").is_empty()
}

test "a footer that counts the pages shows where they turn" {
  expect removed("A.|B.|Annual Survey 2|C.|D.|Annual Survey 3|E.|F.|Annual Survey 4|G.|H.")
    == ["3: Annual Survey 2?", "6: Annual Survey 3?", "9: Annual Survey 4?"]
  expect removed("A.|B.|Example 2|C.|D.|Example 3|E.|F.|Example 4|G.|H.").is_empty()
}

test "a number beside a header goes with it, unless the page already has one" {
  expect removed("A.|The tide came|7|Survey|in and then it|went out to the|Survey|open sea.|B.")
    == ["3: 7?", "4: Survey?", "7: Survey?"]
  expect removed("A.|B.|Page 8|Survey|3|Birds|C.|Page 9|Survey|D.|E.")
    == ["3: Page 8", "4: Survey", "8: Page 9", "9: Survey"]
}

test "the rows of a table that runs over the pages stay" {
  expect removed("A.|Pin 4 12 mm|Page 1|B.|C.|Pin 9 30 mm|Page 2|D.") == ["3: Page 1", "7: Page 2"]
}

test "one sure page number or form feed is enough to keep the lines in mid-page" {
  page = "A berth is|Refused|if it is full.|A crane is|Refused|if it is late."
  expect removed(page) == ["2: Refused?", "5: Refused?"]
  expect removed("{page}|Page 1") == ["7: Page 1"]
  expect removed("{page}|\u{c}").is_empty()
}

test "a line isn't at a turn if a line that stays comes between" {
  expect removed("A.|B.|1|Gulls|Seen|C.|Terns|D.|2|Terns|Seen|E.|Gulls|F.") == ["3: 1?", "9: 2?"]
  expect removed("A.|Birds|B.|1|Birds|C.|D.|2|Birds|E.|F.|Birds|G.")
    == ["4: 1?", "5: Birds?", "8: 2?", "9: Birds?"]
}

test "both sides of one turn aren't two turns" {
  expect removed("Survey|A.|Seen|1|Survey|Seen|B.|C.|2")
    == ["1: Survey?", "4: 1?", "5: Survey?", "9: 2?"]
}

test "a header and a footer of several lines go whole" {
  expect removed("Trust|Survey|A.|B.|Draft|1|Trust|Survey|C.|D.|Draft|2").size == 8
}

test "a line that's common in mid-page is a close call, and stays unless most turns have it" {
  text = "A.|Seen|B.|1|Seen|C.|D.|Seen|E.|2|Seen|F.|G.|Seen|H."
  expect removed(text) == ["4: 1?", "5: Seen?", "10: 2?", "11: Seen?"]
  expect removed("{text}|3|I.|J.|4") == ["4: 1?", "10: 2?", "16: 3?", "19: 4?"]
}

test "a heading at the foot of a page doesn't hide the header overleaf" {
  expect removed("\u{c}Birds|A.|B.|Birds|C.|\u{c}Birds|D.") == ["2: Birds", "7: Birds"]
}

test "figures that count up in mid-page don't say where pages turn" {
  (table, page) = ("Berth|1|B.|C.|Berth|2|D.|E.|Berth|3|", "it goes on.|".repeat(20))
  text = each(
    "{page}11|{page}{table}A.|12",
    "{page}{table}A.|11|{page}12",
    "{page}\u{c}{page}{table}{page}\u{c}{page}",
    "{page}Page 1|{page}{table}A.|Page 2",
  )
  expect not removed(text).any(line => line.contains("Berth"))
}

test "a line that counts up in mid-page stays if something else marks the pages" {
  fees = "A.|Fees for berth 1|B.|C.|Fees for berth 2|D.|E.|Fees for berth 3|F."
  text = each(
    "{fees}|1|G.|H.|2",
    "1|G.|H.|2|{fees}",
    "{fees}|Page 9",
    "1|G.|H.|2|{fees.replace("B.", "B.|3")}",
    "{fees}|\u{c}G.",
    fees
      .replace("B.", "{"it goes on.|".repeat(20)}7")
      .replace("D.", "{"it goes on.|".repeat(20)}8"),
  )
  expect not removed(text).any(line => line.contains("Fees"))
}

test "a footer counts the pages beside front matter, chapters' first pages and tables" {
  pages = "A.|B.|Annual Survey 3|C.|D.|Annual Survey 4|E.|F.|Annual Survey 5|G."
  text =
    each("iii|H.|I.|iv|{pages}", "1|H.|I.|2|{pages}|6|J.|K.|7", pages.replace("C.", "C.|1|H.|I.|2"))
  expect removed(text).count(line => line.contains("Annual")) == 3
}

test "figures from formulas don't hide a footer that counts the pages, or mark turns of their own" {
  page = "it goes on.|".repeat(10)
  text = List.filled_by(6, i => "{page}B|{i % 2}|{page}Annual Survey {i + 20}").join("|")
  (opening, footers) = each(("{page}Annual Survey 19|", 7), ("", 6))
  found = removed("{opening}{text}")
  expect found.count(line => line.contains("Annual")) == footers
  expect not found.any(line => line.contains("B") or line.contains(": 0") or line.contains(": 1"))
}

test "a part that's numbered afresh keeps its turns, though a longer count could leap over it" {
  page = "it goes on.|".repeat(40)
  part = ["vi", "vii", "viii"].map(number => "{page}{number}|Contents|").join("")
  text =
    "{page}1|{page}2|{page}{part}{page}{page}{List.filled_by(20, i => "{i + 4}|{page}").join("")}"
  expect removed(text).count(line => line.contains("Contents")) == 3
}

test "an odd header needs three pages, running or alternate" {
  text = each(
    "A.|1|fonts-conf|B.|C.|2|fonts-conf|D.",
    "A.|1|fonts-conf|B.|C.|2|fonts-conf|D.|E.|3|F.|G.|4|fonts-conf|H.",
    "A.|4. fonts 9|B.|C.|4. fonts 10|D.",
    "A.|4. fonts 9|B.|C.|4. fonts 14|D.|E.|4. fonts 19|F.",
    "A.|4. fonts 9|4. fonts 10|4. fonts 11|F.",
    "A.|4. fonts 2019|B.|C.|4. fonts 2020|D.|E.|4. fonts 2021|F.",
  )
  expect not removed(text).any(line => line.contains("fonts"))
}

test "an odd header goes from the first line too, and is a close call if it reads like the body" {
  pages = "#|A.|B.|1|#|C.|D.|2|#|E.|F.|3|#|G."
  expect removed(pages.replace("#", "conf")).filter(line => line.contains("conf"))
    == ["1: conf?", "5: conf", "9: conf", "13: conf"]
  odd = each("• None", "o none", "and so on", "1 Ibid.", "Chapter 2")
  expect removed(pages.replace("#", odd))
    == ["1: {odd}?", "4: 1?", "5: {odd}?", "8: 2?", "9: {odd}?", "12: 3?", "13: {odd}?"]
}

test "a number at a header's end marks the turn for other lines" {
  expect removed("A.|Draft|Part 1: Mud ix|B.|C.|Draft|Part 1: Mud x|D.|E.|Part 1: Mud xi|F.").size
    == 5
}

test "a stray form feed doesn't overrule the numbers of full pages" {
  page = "it goes on.|".repeat(20)
  expect removed("A.|\u{c}{page}1|Survey|{page}2|Survey|{page}").size == 4
}

expect removed("Lesson 1|A.|B.|\u{c}Lesson 2|C.|D.|\u{c}Lesson 3|E.").is_empty()
expect removed("A.|B.|=====|Page 1|C.|D.|=====|Page 2|E.") == ["4: Page 1", "8: Page 2"]
expect removed("Survey|A.|B.|\u{c}Survey|C.|D.") == ["1: Survey?", "4: Survey?"]
expect removed("").is_empty()
