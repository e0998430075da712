import ./helpers { copy_of, repair_of }

const over_a_page = "The wall fell.1 Since then the sedi-|1 See Hale.|Page 4|ment has built up."

test "a word is mended across a footnote and a page number" {
  expect copy_of(over_a_page)
    == "The wall fell.1 Since then the sediment has built up.\n\n1 See Hale."
  expect repair_of(over_a_page).removed == [2]
}

test "a restored line goes back where it was" {
  expect copy_of(over_a_page, [(:remove(2), false)])
    == "The wall fell.1 Since then the sedi-\n\nPage 4\n\nment has built up.\n\n1 See Hale."
}

expect copy_of("") == ""
