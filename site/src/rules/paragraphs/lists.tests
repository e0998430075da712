test "bullets, numbers and letters are markers" {
  marker = each("•", "-", "–", "*", "3.", "12)", "(4)", "b.", "(c)", "iv.", "(XII)", "[7]", "2.1")
  expect marker_of("{marker} Dredge the channel") == marker
}

expect marker_of("•tight against its words") == "•"
expect marker_of("\u{f0b7} from Word") == "\u{f0b7}"
expect marker_of("3.") == "3."
expect marker_of("o Dredge it") == "o"
expect not has_marker(each("U.S. ports", "J.Hale wrote", "o mar"))

test "a marker is found without its space, and in rarer forms" {
  marker = each("3.", "(b)", "-", "◦", "▪", "➤", "✔", "☐", "①")
  expect marker_of("{marker}Dredge it") == marker
}

test "a number may have one letter, and a letter in parentheses may be doubled" {
  marker = each("1a.", "1b)", "(2A)", "[7b]", "2.1a", "2A.1", "(aa)", "(BB)")
  expect marker_of("{marker} Dredge the channel") == marker
}

expect marker_of("1a.Dredge it") == "1a."

expect not has_marker(
  each("1st. Then", "1990s. Then", "2a boats", "(ab) mud", "aa) mud", "pp. 4", "(--) x")
)

expect are_marked_alike("2.1a Dig", "2.1b Fill") and are_marked_alike("o dig", "o Fill")
expect are_marked_alike("3) Dig", "4) Fill") and not are_marked_alike("3. Dig", "• Fill")

test "ordinary prose has no marker" {
  expect not has_marker(
    each("", "2019. The next", "2.5 metres", "e.g. mud", "-5 degrees", "12 boats")
  )
}

test "a marker in the middle of a sentence is pointed out" {
  expect not judge_item("as is shown in Figure", true, false).is_sure
  expect judge_item("the trust will:", true, false).is_sure
  expect judge_item("the first item, and", true, true).is_sure
  expect judge_item("A heading", false, false).is_sure
}
