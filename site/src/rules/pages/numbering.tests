import ../helpers { removed }
import ./number_lines { is_labeled }

// The words of the lines that are removed from a sketch, whose lines are too many to count.
fn margins_in(sketch: Str) -> Text {
  removed(with_prose(sketch).join("|")).filter_map(line => line.cut_text(": ").1).join(" ")
}

// "~20" stands for twenty lines of one long sentence, and ".20" for twenty sentences.
fn with_prose(sketch: Str) -> List<Text> {
  var lines = List<Text>()
  for part in sketch.split('|') {
    count = (part.strip_prefix("~") else part.strip_prefix(".") else "").to_int() else {
      lines.push(part)
      continue
    }

    for _ in 0..count {
      word = "{lines.size}".bytes.map(digit => "{Char(digit - '0' + 'a')}").join("")
      words = "the highest tide came over the {word} wall"
      lines.push(if part.starts_with("~") { "and {words}" } else { "Then {words}." })
    }
  }

  lines
}

const wards = "1|North Quay|Sea wall|2|Mill Lane|Bridge|3|Old Town|Drains"

test "numbers under ten lines apart are close calls, unless one breaks into a sentence" {
  expect margins_in(".8|1|.8|2|.8|3") == "1? 2? 3?"
  expect margins_in(".8|1 of 2|.8|2 of 2") == "1 of 2 2 of 2"
  expect margins_in(".8|1|.8|2|.9|3") == "1 2 3"
  expect margins_in(".8|1|~8|2|~8|3") == "1 2 3"
  expect margins_in(".20|0|Harbour|Crane|{wards}|.20") == "0? 1? 2? 3?"
  expect margins_in("{wards}|.20|1|Terns|Few|2|Gulls|Many|3|Geese|None|4|Swans|Two")
    == "1? 2? 3? 1? 2? 3? 4?"
}

test "the numbers of short pages are sure if form feeds bear them out" {
  expect margins_in(".3|1|\u{c}A.|.2|2|\u{c}B.|.2|3") == "1 2 3"
  expect margins_in("1|A.|B.|\u{c}2|C.|D.|\u{c}3|E.") == "1 2 3"
}

test "a lone figure in a sentence is a close call only where nothing marks the pages" {
  expect margins_in("~3|x|~3|0|~3") == "x? 0?"
  expect margins_in("~3|x|~3|0|~3|Page 1") == "Page 1"
  expect margins_in("~3|x|~3|0|~3|\u{c}A.") == ""
}

test "a table stays before the first page's number and after the last, even if it carries on the count" {
  expect margins_in(".2|{wards}|~12|4|~20|5|~20|6") == "4 5 6"
  expect margins_in("1|~20|2|~9|{wards}|~9") == "1 2"
  expect margins_in("{wards}|~2|Page 4|~2|Page 5") == "Page 4 Page 5"
}

test "a table stays if its cells are wide, or if it runs over a turn" {
  expect margins_in("~30|1|~10|1|.2|2|.2|3|.2|4|.2|~10|2|~30|3") == "1 2 3"
  (turn, gone) = each(("Page 7|", "Page 7?"), ("\u{c}", ""))
  expect margins_in("~9|{wards.replace("3|", "{turn}3|")}|4|Ferry|Steps|~9") == gone
}

test "a cell that comes back in every row isn't taken for a header" {
  rows = "1|Quay|Open|2|Lane|Open|3|Town|Open|4|Ferry|Open"
  expect margins_in("~20|{rows}|~2|11|~20|{rows}|~2|12|~20|13") == "11 12 13"
  expect margins_in("~20|{rows}|11|~20|{rows}|12|~20|13|~20|14") == "11 12 13 14"
}

test "a table's first row stays, though the line above it also closes pages" {
  expect margins_in("~9|See below.|{wards}|~9|See below.|2|~9|See below.|3").count("1") == 0
}

test "a table that opens a page stays, though it's beside the header" {
  expect margins_in("~9|\u{c}Survey|{wards}|~9|\u{c}Survey|~9") == "Survey Survey"
}

test "figures that count up from page to page stay, if something else marks the turns" {
  pages = "~10|1|~10|#|~10|2|~10|#|~10|3|~10"
  expect margins_in(pages.replace("#", "\u{c}")) == ""
  expect margins_in("~10|1|~10|Page 1|~10|2|~10|Page 2|~10|3|~10") == "Page 1 Page 2"

  // Labels that don't count up mark nothing.
  expect margins_in(pages.replace("#", "Page 1")) == "1 2 3"
}

test "a figure that carries on the count stays, if it would cut a page of the usual length" {
  expect margins_in("~10|6|~9|7|~20|8|~20|9") == "7 8 9"
  expect margins_in("7|~20|8|~20|9|~10|10|~9") == "7 8 9"
  expect margins_in("~2|0|~2|1|~5|2|~3|3") == "1 2 3"
  expect margins_in("~2|x|~2|11|~5|12|~3|13") == "11 12 13"
}

test "a page number is a close call if a figure near it has the same value, and no header tells" {
  expect margins_in("~20|1|~10|2|~9|2|~20|3") == "1 2? 3"
  expect margins_in("~20|1|Survey|~10|2|~9|2|Survey|~20|3") == "1 Survey 2 Survey 3"
}

test "pages keep their turns through front matter, a blank page and a missing number" {
  expect margins_in("~20|i|~20|ii|~20|1|~20|2|~20|3") == "i ii 1 2 3"
  expect margins_in("~30|i|~30|ii|~30|Page 1|~30|Page 2") == "i ii Page 1 Page 2"
  expect margins_in("~20|1|~20|2|Blank|3|~20|4|~20") == "1 2 3 4"
  expect margins_in("~20|1|~40|3|~20|4") == "1 3 4"
  expect margins_in(".9|Tides . . . . 3|ii|.20|1|~20|2|~20|3") == "ii? 1 2 3"
}

test "a bare number goes where it takes a header's place, or stands beside a label" {
  expect margins_in(
    "Annual Survey 1|~20|Annual Survey 2|~20|Annual Survey 3|~9|4|~20|Annual Survey 5|~9"
  ) == "Annual Survey 1 Annual Survey 2 Annual Survey 3 4? Annual Survey 5"
  expect margins_in("~20|7|Page 1|~20|8|Page 2") == "7 Page 1 8 Page 2"
}

test "a page's number goes, though a heading comes between it and the form feed" {
  expect margins_in("Mud|1|~20|\u{c}Tides|2|~20|\u{c}Birds|3|~20") == "1 2 3"
}

// Each of these numbers, over the same lines.
fn counted(first: Int, last: Int, below: Str) -> Text {
  List.filled_by(last - first + 1, i => "{first + i}|{below}").join("|")
}

// Sets a text on pages of forty lines, each under `header` and over its number.
fn on_pages(text: Str, header: Str, first: Int) -> Text {
  var pages = List<Text>()
  for page in with_prose(text).chunks(40) {
    pages.push("{header}{page.join("|")}|{first + pages.size}")
  }

  pages.join("|")
}

test "a judgment keeps its paragraphs' numbers, and loses its headers and its pages' numbers" {
  expect margins_in(on_pages(counted(1, 30, ".4"), "Judgment|", 101))
    == "Judgment? 101 Judgment 102 Judgment 103 Judgment 104"
}

test "a table of twenty rows keeps its numbers, wherever the page turns in it" {
  above = each(1..80)
  text = "~{above}|{counted(1, 20, "Ward|Open")}|~{100 - above}"
  expect margins_in(on_pages(text, "", 1)).replace("?", "") == "1 2 3 4"
}

test "a paragraph's number stays at the text's start and beside a form feed" {
  expect margins_in("{counted(1, 5, ".4")}|6|\u{c}A.|.3|{counted(7, 12, ".4")}") == ""
}

test "short pages lose their numbers, though the sections' numbers count up among them" {
  pages =
    "{counted(11, 13, ".8")}|1|.2|{counted(14, 16, ".8")}|2|.2|{counted(17, 20, ".8")}|3|.2|21"
  expect margins_in(".8|{pages}") == "11 12 13 14 15 16 17 18 19 20 21"
}

test "the first page's number goes with its header, though a 2 comes soon after it" {
  figures = each("2|Quay|3|Lane|4|Town", "2")
  expect margins_in("~24|1|Survey|.1|{figures}|~24|2|Survey|~24|3|Survey|~24|4")
    == "1 Survey 2 Survey 3 Survey 4"
}

test "figures that count up stay, if some are near the head of a page and some near the foot" {
  pages = "~30|\u{c}A.|1|~30|\u{c}B.|2|~30|\u{c}C.|~30|3|~2"
  expect margins_in(pages) == ""
}

test "figures that count up stay, though they're nearly as many as the headers of even pages" {
  pages = "# 2|~4|1|~30|# 3|~12|2|~16|3|~5|# 4|~16|5|~18|# 5|~14|6|~20|# 6|~35|# 7|~35"
  expect margins_in(pages.replace("#", "Annual Survey")).replace("Annual Survey", "#")
    == "# 2 # 3 # 4 # 5 # 6 # 7"
}

test "the count doesn't leap from a few figures to the pages' numbers" {
  expect margins_in("~3|1|~26|8|~7|2|~14|3|~7|9|~30|10|~30|11|~30|12") == "8 9 10 11 12"
}

test "a page's number goes, though it counts up with a table that's a few lines from it" {
  cells = "Quay|Lane|Town|Ferry|Steps"
  expect margins_in("~30|3|~9|{counted(1, 3, cells)}|.3|4|~30|5|~30|6") == "3 4 5 6"
}

test "a page's number goes from between two tables that both have a row of that number" {
  (above, below) = (counted(9, 11, "Quay|Lane"), counted(11, 17, "Town|Ferry"))
  expect margins_in("~24|10|~12|{above}|.2|11|.3|{below}|~8|12|~24|13|~24|14") == "10 11 12 13 14"
}

test "a label needs no other evidence, but is then a close call in the middle of the text" {
  label = each("Page 7", "PAGE 7 OF 12", "- 7 -", "— 7 —")
  expect margins_in("It rose.|{label}|It fell.") == "{label}?"
  expect margins_in(each("It rose.|{label}", "{label}|It fell.")) == label
}

test "labels go when pages are skipped or the count starts again, on pages of any length" {
  numbers = each(
    "1 2 5",
    "1 2 5 6",
    "1 5 6",
    "1 2 7 12 13",
    "1 2 5 9",
    "1 2 3 1",
    "8 9 1 2",
    "9 1 2",
    "1 2 1 2 3",
  )
  (form, page) = (each("Page #", "page #", "- # -"), each("~2", ".2", "~30"))
  labels = numbers.split(' ').list().map(number => form.replace("#", number))
  (opening, closing) = each(("", page), ("{page}|", ""), ("{page}|", page))
  text = "{opening}{labels.join("|{page}|")}|{closing}"
  expect margins_in(text).replace("?", "") == labels.join(" ")
}

test "a label that the count skips to is a close call, unless it's in a margin" {
  expect margins_in("~20|Page 1|~20|Page 2|~20|Page 5|~9") == "Page 1 Page 2 Page 5?"
  expect margins_in("~20|Page 1|Survey|~20|Page 2|Survey|~20|Page 5|Survey|~9").count("?") == 0
}

test "labels go from blank pages, from one-page parts, and from both ends of a page" {
  text = each(
    "Report|Page 1|Blank|Page 2|~20|Page 3|Map|Page 4|Chart|Page 5|~20|Page 6",
    "~20|Page 1|~20|Page 1|~20|Page 2|~20|Page 3",
    "Page 1 of 1|~9|Page 1 of 2|~20|Page 2 of 2|~20",
    "Page 1|~20|Page 1|Page 2|~20|Page 2|Page 3|~20|Page 3",
    "~20|Page 1|- 7 -|~20|Page 2|- 8 -|~20|Page 3|- 9 -",
    "~20|Page 1|~20|- 2 -|~20|Page 3|~250|Page 4|~20",
  )
  expect margins_in(text).replace("?", "") == text.split('|').list().filter(is_labeled).join(" ")
}

test "a label that isn't part of the pages' count stays, and marks no turn" {
  stray = each(
    "page 12",
    "Page 12",
    "- 12 -",
    "see|Page 2",
    "turn to|Page 2",
    "Tides|Page 2|Fees|Page 3|Dues|Page 4",
  )
  turn = each("#", "Page #", "Annual Survey #")
  turns = ["1", "2", "3"].map(number => turn.replace("#", number))
  text = "~20|{turns[0]}|~6|Seen|{stray}|~6|{turns[1]}|~6|Seen|{stray}|~6|{turns[2]}"
  expect margins_in(text).replace("?", "") == turns.join(" ")
}

test "a label stays before the first turn and after the last, and beside another page's number" {
  expect margins_in("~9|Page 12|~10|Page 1|~20|Page 2|~20|Page 3") == "Page 1 Page 2 Page 3"
  expect margins_in("Page 1|~20|Page 2|~20|Page 3|~9|{each("Page 4", "Page 12")}|~10")
    == "Page 1 Page 2 Page 3"
  expect margins_in("~20|page 12|1|~20|2|~20|3|~9|page 13") == "1 2 3"
  expect margins_in("Page 1|~3|Page 2|~3|Tides|Page 3|Fees|Page 9") == "Page 1 Page 2"
}

test "between form feeds, a label goes only from a page's head or foot" {
  expect margins_in("~3|page 12|~1|\u{c}A.|~3|Page 2|\u{c}B.|~3") == "Page 2"
  expect margins_in("~9|Page 1|~9|\u{c}A.|~9|Page 2|~9|\u{c}B.|~9|Page 3|~9") == ""
  expect margins_in("~3|page 12|\u{c}A.|~3") == "page 12?"
  expect margins_in("Mud|Page 1|~20|\u{c}Tides|Page 2|~20") == "Page 1 Page 2"
  expect margins_in("A.|Page 1|\u{c}B.|Page 5|\u{c}C.|Page 1") == "Page 1 Page 5 Page 1"
  expect margins_in("A.|\u{c}B.|~20|Page 1|~20|Page 2|~20") == "Page 1 Page 2"
}

test "a label may fill out a count of bare numbers" {
  expect margins_in("~3|- 1 -|~3|2|~3|3") == "- 1 - 2 3"
  expect margins_in("~30|i|~30|ii|~30|Page 1|~9") == "i ii Page 1"
}
