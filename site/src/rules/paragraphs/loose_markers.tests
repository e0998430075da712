import ../helpers { lines_of }

fn items_of(text: Str) -> List<Size> {
  lines = lines_of(text)
  items_in_company(lines, List<Size>.filled_by(lines.size, at => at)).keys().sorted()
}

expect items_of("4.1 pay the|rent;|4.2 Dig.|It is|2.5 metres") == [0, 2]
expect items_of("(a) pay|(b)dig") == [0, 1]

test "prose that opens with figures, initials or signs has no items" {
  text = each(
    "4.1 metres|4.3 metres",
    "4.2 metres|4.1 metres",
    "4.1 metres|{"and so on|".repeat(15)}4.2 metres",
    "5 days|6 weeks",
    "2019 The tide|2020 The wall",
    "J.Hale wrote|K.Marsh wrote",
    "e.g. mud|i.e. silt",
    "(UK) ports|(EU) ports",
    "(3), and|(4), or",
    "-5 degrees|-6 degrees",
    "§ 12 says|§ 13 says",
    "über alles|über uns",
  )
  expect items_of(text).is_empty()
}

expect items_of("− 20 lights|− 2 barges|−5 degrees") == [0, 1]
expect items_of("§ 300 tons|§ 20 lights|§ Dredge|» 2 barges") == [0, 1, 2]
expect items_of("− 20 lights|{"and so on|".repeat(15)}− 2 barges").is_empty()
