import ./repair { repair }

test "a row has a paragraph's lines, and the notes and headers among them" {
  survey =
    Survey("Page 3\nThe wall fell.1 Then the sedi-\n1 See Hale.\nPage 4\nment rose.\nThe end")
  rows = rows_of(survey, Answers {}, repair(survey, Answers {}))
  expect rows.map(row => row.lines.map(marked => marked.at)) == [[0], [1, 2, 3, 4], [5]]
  expect rows.map(row => row.blocks.map(block => block.place)) == [[], [:body, :notes], [:body]]
  expect rows[1].blocks[0].parts_of(0)
    == Parts { tail: "", middle: "The wall fell.1 Then the ", head: "sedi" }
  expect rows[1].blocks[0].parts_of(1) == Parts { tail: "ment", middle: " rose.", head: "" }
}
