expect tidy("o\u{fb00}er \u{fb01}ve \u{fb02}at o\u{fb03}ces, ba\u{fb04}ed")
  == "offer five flat offices, baffled"

expect tidy("\u{feff}long\u{2010}term\u{a0}pl\u{200b}an") == "long-term plan"
expect tidy("a\r\nb\rc\u{2028}d\u{2029}e\u{c}f\n\u{c}g") == "a\nb\nc\nd\n\ne\n\u{c}f\n\u{c}g"

test "a soft hyphen shows at the end of a line, however the line ends" {
  end = each("", " ", "\u{a0}") + each("\n", "\r\n", "\r", "\u{c}", "\u{2028}")
  expect tidy("es\u{ad}tu\u{ad}{end}ary").words().list() == ["estu-", "ary"]
}

test "plain text isn't changed at all" (picks: List<u8>) {
  plain = "fil- \t\n1.é—潮".char_list()
  text = picks.map(pick => "{plain[pick % plain.size]}").join("")
  expect tidy(text) == text
}

test "whatever Unicode calls white space is left as a gap that the other rules can see" {
  for code in 0..=0xffff {
    c = Char.of(code) else continue
    if c.is_space() {
      expect (code, tidy("a{c}b").words().list()) == (code, ["a", "b"])
    }
  }
}
