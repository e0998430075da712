import ../helpers { copy_of, lines_at, removed, repair_of }

// A "#" in a heading or a footer stands for its number.
fn sea_wall(heading: Str = "Phase # of the works", footer: Str = "Annual Survey #") -> Text {
  """
    The board has agreed to rebuild the sea wall over the next six years,
    and has asked the county to pay for half of the cost.
    {heading.replace("#", "1")}
    The channel will be dredged from the bar up to the old ferry steps, and
    the spoil will be carried out to sea by barges, which are to be hired
    {footer.replace("#", "1")}
    from the county at the usual rate. No work will be done at night, or on
    the days of the regatta.
    {heading.replace("#", "2")}
    The wall will be raised by a metre along the whole of the north shore,
    and will then be faced with stone from the quarry at Gull Corner, which
    {footer.replace("#", "2")}
    is to be opened again for the purpose. The footpath will be closed for
    most of the summer.
    {heading.replace("#", "3")}
    The lights will be replaced, and the new ones will be seen from the bar
    on all but the worst of nights.
    {footer.replace("#", "3")}
    """
}

test "headings that count up stay, where a footer numbers the pages" {
  heading = each("Phase # of the works", "Results for year #", "Day #: Morning session")
  text = sea_wall(heading: heading, footer: each("Annual Survey #", "Page #", "#"))
  expect removed(text) == lines_at(text, [6, 12, 18])

  copied = copy_of(text).lines()
  expect ["1", "2", "3"].all(number => copied.has(heading.replace("#", number)))
}

test "with nothing else to number the pages, a heading that's removed is a close call" {
  expect removed(sea_wall(footer: "").replace("\n\n", "\n"))
    == ["3: Phase 1 of the works?", "8: Phase 2 of the works?", "13: Phase 3 of the works?"]
}

test "so is a line that's removed only for standing beside such a heading" {
  text = sea_wall(heading: "Phase # of the works|Aims", footer: "").replace("\n\n", "\n")
  expect removed(text) == lines_at(text, [3, 4, 9, 10, 15, 16]).map(line => "{line}?")
}

test "a footer breaks into a sentence, though a header or a footnote does so with it" {
  headed = sea_wall(footer: "Annual Survey #|Orwick Trust")
  expect removed(headed) == lines_at(headed, [6, 7, 13, 14, 20, 21])
  text =
    sea_wall().replace("hired\n", "hired\n1 By the day.\n").replace("which\n", "which\n2 Shut.\n")
  expect removed(text) == ["7: Annual Survey 1", "14: Annual Survey 2", "20: Annual Survey 3"]
}

test "two footers that break into sentences are enough to keep the headings" {
  expect removed(sea_wall().trim_suffix("\nAnnual Survey 3"))
    == ["6: Annual Survey 1?", "12: Annual Survey 2?"]
}

test "where no footer breaks into a sentence, the one that closes the text is a close call" {
  text = sea_wall().replace("hired\n", "hired.\n").replace("which\n", "which is shut.\n")
  expect removed(text.replace("\nfrom", "\nFrom").replace("\nis", "\nIt is"))
    == ["6: Annual Survey 1?", "12: Annual Survey 2?", "18: Annual Survey 3?"]
}

test "two labels number the pages, though a heading that counts up opens the text" {
  text = sea_wall(footer: "Page #").lines()[2..].filter(line => line != "Page 3").join("\n")
  expect removed(text) == ["4: Page 1", "10: Page 2"]
}

test "a form feed shows that the line above it is no heading, but not the line below it" {
  expect removed("A.|B.|Annual Survey 1|\u{c}C.|D.|Annual Survey 2|\u{c}E.|F.|Annual Survey 3")
    == ["3: Annual Survey 1", "6: Annual Survey 2", "9: Annual Survey 3"]
  expect removed("\u{c}Day 1 of 3|A.|B.|\u{c}Day 2 of 3|C.|D.|\u{c}Day 3 of 3|E.")
    == ["2: Day 1 of 3?", "5: Day 2 of 3?", "8: Day 3 of 3?"]
}

test "another footer may carry on the count, though it never breaks into a sentence" {
  part = "A.|B.|C.|D.|Harbour Guide 4|E.|F.|G.|H.|Harbour Guide 5|I.|J.|K.|L.|Harbour Guide 6"
  text = "{sea_wall()}|{part}"
  expect removed(text) == lines_at(text, [6, 12, 18, 23, 28, 33])
}

test "a heading can still be removed, and a footer restored" {
  expect repair_of(sea_wall(), [(:remove(2), true), (:remove(5), false)]).removed == [2, 11, 17]
}
