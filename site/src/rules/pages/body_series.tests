import ./sketches { counted, margins_in, with_prose }

// Sets a text on pages of forty lines, each under `header` and over its number.
fn on_pages(text: Str, header: Str, first: Int) -> Text {
  var pages = List<Text>()
  for page in with_prose(text).chunks(40) {
    pages.push("{header}{page.join("|")}|{first + pages.size}")
  }

  pages.join("|")
}

test "a judgment keeps its paragraphs' numbers, and loses its headers and its pages' numbers" {
  expect margins_in(on_pages(counted(1, 30, ".4"), "Judgment|", 101))
    == "Judgment? 101 Judgment 102 Judgment 103 Judgment 104"
}

test "a table of twenty rows keeps its numbers, wherever the page turns in it" {
  above = each(1..80)
  text = "~{above}|{counted(1, 20, "Ward|Open")}|~{100 - above}"
  expect margins_in(on_pages(text, "", 1)).replace("?", "") == "1 2 3 4"
}

test "a paragraph's number stays at the text's start and beside a form feed" {
  expect margins_in("{counted(1, 5, ".4")}|6|\u{c}A.|.3|{counted(7, 12, ".4")}") == ""
}

test "short pages lose their numbers, though the sections' numbers count up among them" {
  pages =
    "{counted(11, 13, ".8")}|1|.2|{counted(14, 16, ".8")}|2|.2|{counted(17, 20, ".8")}|3|.2|21"
  expect margins_in(".8|{pages}") == "11 12 13 14 15 16 17 18 19 20 21"
}
