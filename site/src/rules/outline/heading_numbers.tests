test "a section's level is its number's count of parts, six at most" {
  (text, level) = each(("2.3 Tides", 2), ("2.3.1. Tides", 3), ("1.2.3.4.5.6.7 Tides", 6))
  expect opens_like_section(text) and not opens_like_chapter(text)
  expect level_by_number(text) == level
}

test "a chapter is level 1" {
  text = each("2 Tides", "12. Tides", "Chapter 2", "CHAPTER IV: Tides", "Part II", "Appendix A†")
  expect opens_like_chapter(text) and not opens_like_section(text)
  expect level_by_number(text) == 1
}

test "a number that no capital follows opens no heading, but gives a level" {
  (text, level) = each(("2.3 pH", 2), ("2.3", 2), ("2 tides", 1))
  expect not opens_like_section(text) and not opens_like_chapter(text)
  expect level_by_number(text) == level
}

test "other numbers and words give no level" {
  text =
    each("123. Tides", "1953 Floods", "2) Tides", "Part of it", "Part Time", "part 2", "Chapter")
  expect not opens_like_chapter(text) and level_by_number(text) is none
}

expect has_caption_label(each("Table 3", "TABLE II", "Figure B: Tides", "Fig. 2.1"))
expect not has_caption_label(each("Table of Contents", "Map Reading", "Tables"))

test "an item counts on from the one before it in its own list" {
  (first, second) = each(
    ("4.1", "4.2"),
    ("9.", "10."),
    ("1", "2"),
    ("4.1.9.", "4.1.10."),
    ("2.", "2a."),
    ("2b.", "3."),
  )
  expect counts_on("{first} Pay", "{second} Mend") and not counts_on("{second} Pay", "{first} Mend")
}

expect counts_on("1.Pay", "2. Mend")
expect not counts_on("2.1 Pay", "{each("2.1.1", "2.1", "2.3", "3.2", "2.", "•")} Mend")
expect not counts_on("2. Pay", "{each("3", "3)", "2.1", "99999999999999999999.")} Mend")
