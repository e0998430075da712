import ../helpers { lines_of }

fn numbers_found(text: Str) -> List<Text> {
  lines = lines_of(text)
  find_page_numbers(lines, []).keys().sorted().map(at => lines[at].text)
}

expect is_labeled(each("Page 7", "PAGE 7 OF 12", "- 7 -", "— 7 —"))

test "lone numbers are page numbers if they count up" {
  expect numbers_found("A.|B.|11|C.|D.|12|E.|450|F.|G.|H.|14") == ["11", "12", "14"]
  expect numbers_found("A.|B.|iii|C.|D.|iv") == ["iii", "iv"]
  expect numbers_found("A.|B.|12|C.|D.|11").is_empty()
}

test "a single number is one only if it interrupts a sentence" {
  expect numbers_found("the tide|12|came in.") == ["12"]
  expect numbers_found("The answer:|12|That's all.").is_empty()
}

test "years and the cells of a table stay" {
  expect numbers_found("2019|A.|B.|2020|C.|D.|2021").is_empty()
  expect numbers_found("1|2|3|4|5|6|7").is_empty()
  expect numbers_found("Terns|1|Gulls|2|Geese|3|Swans|4").is_empty()
}

expect shape_of("Page 12 of 40") == "page#of#"
expect numbers_found("the tide|99999999999999999999999|came in.").is_empty()
