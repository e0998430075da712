test "a note may be labeled in many ways" {
  text = each("12 See Hale.", "12See Hale.", "12. See Hale.", "[12] See Hale.", "¹² See Hale.")
  expect opening_of(text) == Opening { label: "12", words: "See Hale." }
}

expect opening_of("† Since died.") == Opening { label: "†", words: "Since died." }

expect opening_of(each("", "12", "12 boats sank", "1953 Flood", "3D Scans", "* * *", "2.1 Scope"))
  is none

test "a call is a mark on the end of a word" {
  word = each("flood.3", "flood3", "flood³", "flood[3]", "[3],", "flood,”3", "1953.3", "flood3).")
  expect call_in(word)?.label == "3"
}

expect call_in("marsh†,") == Call { before: "marsh", label: "†", after: "," }
expect call_in(each("CO2", "m2", "2.5", "p.3", "1,200", "3", "*", "*very*", "flood", "")) is none

expect is_starred_prose(
  "{each("*", "* ", "**", "∗ ")}{each("estimated", "--all", "3 boats", "(p)")}"
)

expect not is_starred_prose(
  "{each("*", "* ", "** ")}{each("A guess.", "“So”", "ibid.", "www.a.org")}"
)

expect not is_starred_prose(each("", "† died", "int *p"))
