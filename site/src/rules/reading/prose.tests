expect ends_in_stop(each("It rose.", "“Why?”", "It rose.12", "It rose.[3]", "It rose.²", "Thus:"))
expect not ends_in_stop(each("", "It rose", "by 2.5", "It rose,", "(see below)", "12"))
expect starts_lower(each("and", "“and", "(été"))
expect not starts_lower(each("", "And", "12 of", "“Été"))
expect first_word("one two") == "one" and last_word("one two") == "two" and last_word("a") == "a"

test "a colon is a stop, but leaves its sentence open" {
  expect ends_in_stop_or_address("Thus:") and leaves_sentence_open("Thus:")
  expect ends_in_stop_or_address("See www.hale.org") and not ends_in_stop("See www.hale.org")
}

test "a title may end on a word that a footnote would go on from" {
  expect ends_in_mid_clause("Where it comes from")
    and not ends_in_linking_word("Where it comes from")
  expect ends_in_mid_clause("Report of the") and ends_in_linking_word("Report of the")
}
