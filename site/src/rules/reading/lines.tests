import ./tidying { tidy }

fn texts_of(pasted: Str) -> List<Text> { read_lines(tidy(pasted)).map(line => line.text) }

test "a line keeps its number, and remembers the blank line or the form feed before it" {
  lines = read_lines(tidy("one\r\n\r\n  two   words \n\u{c}\tthree\nfour"))
  expect lines.map(line => line.text) == ["one", "two words", "three", "four"]
  expect lines.map(line => line.number) == [1, 3, 4, 5]
  expect lines.map(line => line.indent) == [0, 2, 4, 0]
  expect lines.map(line => line.width) == [3, 11, 5, 4]
  expect lines.map(line => line.follows_blank) == [false, true, false, false]
  expect lines.map(line => line.follows_form_feed) == [false, false, true, false]
}

test "ligatures and unusual hyphens become plain ones" {
  expect texts_of("ﬁve ﬂoods, long\u{2011}term") == ["five floods, long-term"]
  expect texts_of("es\u{ad}tu\u{ad}\r\nary") == ["estu-", "ary"]
}

expect texts_of("end of a page\u{c}top of the next") == ["end of a page", "top of the next"]
expect texts_of(" \n\u{a0}\n\t").is_empty()
