import ../helpers { copy_of }

test "bullets, numbers and letters are markers" {
  marker = each("•", "-", "–", "*", "3.", "12)", "(4)", "b.", "(c)", "iv.", "(XII)", "[7]", "2.1")
  expect marker_of("{marker} Dredge the channel") == marker
}

expect marker_of("•tight against its words") == "•"
expect marker_of("\u{f0b7} from Word") == "\u{f0b7}"
expect marker_of("3.") == "3."
expect marker_of("o Dredge it") == "o"
expect not has_marker(each("U.S. ports", "J.Hale wrote", "o mar"))

test "a marker is found without its space, and in rarer forms" {
  marker = each("3.", "(b)", "-", "◦", "▪", "➤", "✔", "☐", "①")
  expect marker_of("{marker}Dredge it") == marker
}

test "a number may have one letter, and a letter in parentheses may be doubled" {
  marker = each("1a.", "1b)", "(2A)", "[7b]", "2.1a", "2A.1", "(aa)", "(BB)")
  expect marker_of("{marker} Dredge the channel") == marker
}

expect marker_of("1a.Dredge it") == "1a."

expect not has_marker(
  each("1st. Then", "1990s. Then", "2a boats", "(ab) mud", "aa) mud", "pp. 4", "(--) x")
)

expect are_marked_alike("2.1a Dig", "2.1b Fill") and are_marked_alike("o dig", "o Fill")
expect are_marked_alike("3) Dig", "4) Fill") and not are_marked_alike("3. Dig", "• Fill")

test "ordinary prose has no marker" {
  expect not has_marker(
    each("", "2019. The next", "2.5 metres", "e.g. mud", "-5 degrees", "12 boats")
  )
}

test "a marker in the middle of a sentence is pointed out" {
  expect not judge_item(ItemSetting { above: "as is shown in Figure", is_above_full: true }).is_sure
  expect judge_item(ItemSetting { above: "the trust will:", is_above_full: true }).is_sure
  expect judge_item(ItemSetting {
    above: "the first item, and",
    is_above_full: true,
    is_in_list: true,
  }).is_sure

  expect judge_item(ItemSetting { above: "A heading" }).is_sure
}

test "items stay apart under Word's second bullet and the labels of contracts" {
  (first, second) = each(("o", "o"), ("1a.", "1b."), ("(2A)", "(2B)"), ("(aa)", "(bb)"))
  items = "{first} dredge the channel before the winter\n{second} raise the wall"
  expect copy_of("The board agreed to do these things:\n{items}")
    == "The board agreed to do these things:\n\n{items}"
}

test "items stay apart where a typesetter's space follows their numbers" {
  items = "1. Dredge the main channel before the winter and\n2. Raise the wall"
  expect copy_of(items.replace(". ", ".\u{2002}")) == items
}

test "list items stay apart, even if the break between them is flipped" {
  text = "We will do two things here, to|• dredge the main channel and|its two side creeks, and also|• raise the wall"
  expect copy_of(text, each([], [(:join(0, 1), true), (:join(2, 3), true)]))
    == "We will do two things here, to\n\n• dredge the main channel and its two side creeks, and also\n• raise the wall"
}

test "a number that's no item joins its sentence once the user says so" {
  text = "The breach is drawn in Figure|3. It has not changed since."
  expect copy_of(text) == "The breach is drawn in Figure\n\n3. It has not changed since."
  expect copy_of(text, [(:open_item(1), false)])
    == "The breach is drawn in Figure 3. It has not changed since."
}
