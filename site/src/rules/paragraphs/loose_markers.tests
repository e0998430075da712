import ../helpers { copy_of, lines_of }

fn items_of(text: Str) -> List<Size> {
  lines = lines_of(text)
  items_in_company(lines, List<Size>.filled_by(lines.size, at => at)).keys().sorted()
}

expect items_of("4.1 pay the|rent;|4.2 Dig.|It is|2.5 metres") == [0, 2]
expect items_of("(a) pay|(b)dig") == [0, 1]

test "prose that opens with figures, initials or signs has no items" {
  text = each(
    "4.1 metres|4.3 metres",
    "4.2 metres|4.1 metres",
    "4.1 metres|{"and so on|".repeat(15)}4.2 metres",
    "5 days|6 weeks",
    "2019 The tide|2020 The wall",
    "J.Hale wrote|K.Marsh wrote",
    "e.g. mud|i.e. silt",
    "(UK) ports|(EU) ports",
    "(3), and|(4), or",
    "-5 degrees|-6 degrees",
    "§ 12 says|§ 13 says",
    "über alles|über uns",
  )
  expect items_of(text).is_empty()
}

expect items_of("− 20 lights|− 2 barges|−5 degrees") == [0, 1]
expect items_of("§ 300 tons|§ 20 lights|§ Dredge|» 2 barges") == [0, 1, 2]
expect items_of("− 20 lights|{"and so on|".repeat(15)}− 2 barges").is_empty()

test "a contract's clauses stay apart, though they go on in lower case" {
  clauses = """
    4.1 pay the rent on the first day of every month;
    4.2 keep the garden and the paths in good order; and
    4.3 allow the landlord to enter at any fair time.
    """
  expect copy_of("The tenant must:\n{clauses}") == "The tenant must:\n\n{clauses}"
}

test "an item under a minus sign may open with a figure" {
  opening = "The board has agreed to these works, which will take it six years:"
  (first, last) = each(
    (
      "− raising the wall by a metre along the whole of the north shore,",
      "− dredging the channel.",
    ),
    ("− 300 tons of stone for the wall along the whole of the north shore,", "− 2 barges."),
  )
  items = "{first}\n− 20 new lights, which will be seen from the bar on most nights,\n{last}"
  expect copy_of("{opening}\n{items}") == "{opening}\n\n{items}"
}

test "a minus sign is prose if it's alone, or has no space after it" {
  text = """
    The cold store was kept all through the winter at a steady level of
    −20 degrees, and the ice house, which stands just behind it, was at
    −5 degrees for the most part. The sum that is left in hand comes to 400
    − 20 for the lights, which is enough to pay for the dredging.
    """
  expect copy_of(text) == text.replace("\n", " ")
}

test "a line under a minus sign can be made no item" {
  text =
    "It comes to a sum of about four hundred\n− 20 for the lights, and then as much as\n− 5 more."
  expect copy_of(text).lines().size == 4
  expect copy_of(text, [(:open_item(1), false), (:open_item(2), false)]) == text.replace("\n", " ")
}
