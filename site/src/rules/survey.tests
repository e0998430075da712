test "the halves of a word that's broken across a page aren't counted as words" {
  survey = Survey("It was an ir-\nPage 4\nregular tide, and a\nstrange one.")
  expect survey.middles == ["It was an ", "Page 4", " tide, and a", "strange one."]
  expect survey.dictionary.count("regular") == 0 and survey.dictionary.count("strange") == 1
}

test "notes are looked for page by page, and left out of the body's stream" {
  layout = Survey("It fell.1 The\n1 See Hale.\nPage 4\ntide came in.\n1 Introduction").layout
  expect layout.streams == [[0, 3, 4], [1]]
  expect layout.removal_of(2).is_yes and not layout.removal_of(1).is_yes
  expect layout.lift_of(1).is_yes and not layout.lift_of(4).is_yes
}

expect Survey("The tide\n\ncame in\n\nagain.").layout.spacing == :between_lines
expect Survey("The tide\ncame in.\n\nIt went.\n\nIt came.").layout.spacing == :between_paragraphs
expect Survey("The tide\ncame in.\nIt went.").layout.spacing == :tight

test "any text can be surveyed" (text: Text) {
  survey = Survey(text)
  expect survey.middles.size == survey.lines.size
}
