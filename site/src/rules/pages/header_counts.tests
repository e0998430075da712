import ../helpers { removed }

test "a footer that counts the pages shows where they turn" {
  expect removed("A.|B.|Annual Survey 2|C.|D.|Annual Survey 3|E.|F.|Annual Survey 4|G.|H.")
    == ["3: Annual Survey 2?", "6: Annual Survey 3?", "9: Annual Survey 4?"]
  expect removed("A.|B.|Example 2|C.|D.|Example 3|E.|F.|Example 4|G.|H.").is_empty()
}

test "a line that counts up in mid-page stays if something else marks the pages" {
  fees = "A.|Fees for berth 1|B.|C.|Fees for berth 2|D.|E.|Fees for berth 3|F."
  text = each(
    "{fees}|1|G.|H.|2",
    "1|G.|H.|2|{fees}",
    "{fees}|Page 9",
    "1|G.|H.|2|{fees.replace("B.", "B.|3")}",
    "{fees}|\u{c}G.",
    fees
      .replace("B.", "{"it goes on.|".repeat(20)}7")
      .replace("D.", "{"it goes on.|".repeat(20)}8"),
  )
  expect not removed(text).any(line => line.contains("Fees"))
}

test "a footer counts the pages beside front matter, chapters' first pages and tables" {
  pages = "A.|B.|Annual Survey 3|C.|D.|Annual Survey 4|E.|F.|Annual Survey 5|G."
  text =
    each("iii|H.|I.|iv|{pages}", "1|H.|I.|2|{pages}|6|J.|K.|7", pages.replace("C.", "C.|1|H.|I.|2"))
  expect removed(text).count(line => line.contains("Annual")) == 3
}

test "figures from formulas don't hide a footer that counts the pages, or mark turns of their own" {
  page = "it goes on.|".repeat(10)
  text = List.filled_by(6, i => "{page}B|{i % 2}|{page}Annual Survey {i + 20}").join("|")
  (opening, footers) = each(("{page}Annual Survey 19|", 7), ("", 6))
  found = removed("{opening}{text}")
  expect found.count(line => line.contains("Annual")) == footers
  expect not found.any(line => line.contains("B") or line.contains(": 0") or line.contains(": 1"))
}
