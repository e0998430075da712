import ../helpers { copy_of, lines_at, removed }
import ./sketches { counted, margins_in }

const wards = "1|North Quay|Sea wall|2|Mill Lane|Bridge|3|Old Town|Drains"

test "numbers under ten lines apart are close calls, unless one breaks into a sentence" {
  expect margins_in(".8|1|.8|2|.8|3") == "1? 2? 3?"
  expect margins_in(".8|1 of 2|.8|2 of 2") == "1 of 2 2 of 2"
  expect margins_in(".8|1|.8|2|.9|3") == "1 2 3"
  expect margins_in(".8|1|~8|2|~8|3") == "1 2 3"
  expect margins_in(".20|0|Harbour|Crane|{wards}|.20") == "0? 1? 2? 3?"
  expect margins_in("{wards}|.20|1|Terns|Few|2|Gulls|Many|3|Geese|None|4|Swans|Two")
    == "1? 2? 3? 1? 2? 3? 4?"
}

test "the numbers of short pages are sure if form feeds bear them out" {
  expect margins_in(".3|1|\u{c}A.|.2|2|\u{c}B.|.2|3") == "1 2 3"
  expect margins_in("1|A.|B.|\u{c}2|C.|D.|\u{c}3|E.") == "1 2 3"
}

test "a lone figure in a sentence is a close call only where nothing marks the pages" {
  expect margins_in("~3|x|~3|0|~3") == "x? 0?"
  expect margins_in("~3|x|~3|0|~3|Page 1") == "Page 1"
  expect margins_in("~3|x|~3|0|~3|\u{c}A.") == ""
}

test "a table stays before the first page's number and after the last, even if it carries on the count" {
  expect margins_in(".2|{wards}|~12|4|~20|5|~20|6") == "4 5 6"
  expect margins_in("1|~20|2|~9|{wards}|~9") == "1 2"
  expect margins_in("{wards}|~2|Page 4|~2|Page 5") == "Page 4 Page 5"
}

test "a table stays if its cells are wide, or if it runs over a turn" {
  expect margins_in("~30|1|~10|1|.2|2|.2|3|.2|4|.2|~10|2|~30|3") == "1 2 3"
  (turn, gone) = each(("Page 7|", "Page 7?"), ("\u{c}", ""))
  expect margins_in("~9|{wards.replace("3|", "{turn}3|")}|4|Ferry|Steps|~9") == gone
}

test "a cell that comes back in every row isn't taken for a header" {
  rows = "1|Quay|Open|2|Lane|Open|3|Town|Open|4|Ferry|Open"
  expect margins_in("~20|{rows}|~2|11|~20|{rows}|~2|12|~20|13") == "11 12 13"
  expect margins_in("~20|{rows}|11|~20|{rows}|12|~20|13|~20|14") == "11 12 13 14"
}

test "a table's first row stays, though the line above it also closes pages" {
  expect margins_in("~9|See below.|{wards}|~9|See below.|2|~9|See below.|3").count("1") == 0
}

test "a table that opens a page stays, though it's beside the header" {
  expect margins_in("~9|\u{c}Survey|{wards}|~9|\u{c}Survey|~9") == "Survey Survey"
}

test "figures that count up from page to page stay, if something else marks the turns" {
  pages = "~10|1|~10|#|~10|2|~10|#|~10|3|~10"
  expect margins_in(pages.replace("#", "\u{c}")) == ""
  expect margins_in("~10|1|~10|Page 1|~10|2|~10|Page 2|~10|3|~10") == "Page 1 Page 2"

  // Labels that don't count up mark nothing.
  expect margins_in(pages.replace("#", "Page 1")) == "1 2 3"
}

test "a figure that carries on the count stays, if it would cut a page of the usual length" {
  expect margins_in("~10|6|~9|7|~20|8|~20|9") == "7 8 9"
  expect margins_in("7|~20|8|~20|9|~10|10|~9") == "7 8 9"
  expect margins_in("~2|0|~2|1|~5|2|~3|3") == "1 2 3"
  expect margins_in("~2|x|~2|11|~5|12|~3|13") == "11 12 13"
}

test "a page number is a close call if a figure near it has the same value, and no header tells" {
  expect margins_in("~20|1|~10|2|~9|2|~20|3") == "1 2? 3"
  expect margins_in("~20|1|Survey|~10|2|~9|2|Survey|~20|3") == "1 Survey 2 Survey 3"
}

test "pages keep their turns through front matter, a blank page and a missing number" {
  expect margins_in("~20|i|~20|ii|~20|1|~20|2|~20|3") == "i ii 1 2 3"
  expect margins_in("~30|i|~30|ii|~30|Page 1|~30|Page 2") == "i ii Page 1 Page 2"
  expect margins_in("~20|1|~20|2|Blank|3|~20|4|~20") == "1 2 3 4"
  expect margins_in("~20|1|~40|3|~20|4") == "1 3 4"
  expect margins_in(".9|Tides . . . . 3|ii|.20|1|~20|2|~20|3") == "ii? 1 2 3"
}

test "a bare number goes where it takes a header's place, or stands beside a label" {
  expect margins_in(
    "Annual Survey 1|~20|Annual Survey 2|~20|Annual Survey 3|~9|4|~20|Annual Survey 5|~9"
  ) == "Annual Survey 1 Annual Survey 2 Annual Survey 3 4? Annual Survey 5"
  expect margins_in("~20|7|Page 1|~20|8|Page 2") == "7 Page 1 8 Page 2"
}

test "a page's number goes, though a heading comes between it and the form feed" {
  expect margins_in("Mud|1|~20|\u{c}Tides|2|~20|\u{c}Birds|3|~20") == "1 2 3"
}

test "the first page's number goes with its header, though a 2 comes soon after it" {
  figures = each("2|Quay|3|Lane|4|Town", "2")
  expect margins_in("~24|1|Survey|.1|{figures}|~24|2|Survey|~24|3|Survey|~24|4")
    == "1 Survey 2 Survey 3 Survey 4"
}

test "figures that count up stay, if some are near the head of a page and some near the foot" {
  pages = "~30|\u{c}A.|1|~30|\u{c}B.|2|~30|\u{c}C.|~30|3|~2"
  expect margins_in(pages) == ""
}

test "figures that count up stay, though they're nearly as many as the headers of even pages" {
  pages = "# 2|~4|1|~30|# 3|~12|2|~16|3|~5|# 4|~16|5|~18|# 5|~14|6|~20|# 6|~35|# 7|~35"
  expect margins_in(pages.replace("#", "Annual Survey")).replace("Annual Survey", "#")
    == "# 2 # 3 # 4 # 5 # 6 # 7"
}

test "the count doesn't leap from a few figures to the pages' numbers" {
  expect margins_in("~3|1|~26|8|~7|2|~14|3|~7|9|~30|10|~30|11|~30|12") == "8 9 10 11 12"
}

test "a page's number goes, though it counts up with a table that's a few lines from it" {
  cells = "Quay|Lane|Town|Ferry|Steps"
  expect margins_in("~30|3|~9|{counted(1, 3, cells)}|.3|4|~30|5|~30|6") == "3 4 5 6"
}

test "a page's number goes from between two tables that both have a row of that number" {
  (above, below) = (counted(9, 11, "Quay|Lane"), counted(11, 17, "Town|Ferry"))
  expect margins_in("~24|10|~12|{above}|.2|11|.3|{below}|~8|12|~24|13|~24|14") == "10 11 12 13 14"
}

// A "#" in the label stands for the page's number.
fn repairs(label: Str, first_page: Int) -> Text {
  """
    The council met in March to agree the budget for the roads, and
    heard that the bridge at the mill would need new bearings before
    {label.replace("#", "{first_page}")}
    the winter. The wards that need the most repairs are these:
    {wards}
    The builder has been asked to settle the dates of the work before
    {label.replace("#", "{first_page + 1}")}
    the next meeting, so that the notices can be printed and put up
    in good time.
    {label.replace("#", "{first_page + 2}")}
    """
}

test "a table in mid-page keeps its rows' numbers, even if the pages have the same ones" {
  text = repairs(each("#", "Page # of 40", "- # -"), each(11, 1, 2, 3, 4))
  expect removed(text) == lines_at(text, [3, 15, 18])
  expect copy_of(text).words().list().join(" ").contains(wards.replace("|", " "))
}

const tide_log = """
  The gauge at the harbour mouth is read twice a day, and what it
  shows is written in the log by the officer who is on watch at
  7
  the time. The height of the tide above the mark is written as
  x
  in the tables, and on the lowest tide of the year it falls to
  0
  for about an hour. The log is sent to the county office at the
  8
  end of each month, and a copy is kept at the harbour for anyone
  who asks to see it.
  9
  """

test "a figure in mid-page stays in its sentence" {
  expect removed(tide_log) == ["3: 7", "9: 8", "12: 9"]
  expect copy_of(tide_log).contains(each("written as x in the tables", "falls to 0 for about"))
}

test "a table's numbers are close calls where nothing else numbers the pages" {
  expect removed(wards) == ["1: 1?", "4: 2?", "7: 3?"]
}
