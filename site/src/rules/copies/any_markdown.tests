// Reads the Markdown copy as CommonMark would, and checks that it shows what the plain copy does.
import unicode
import ../helpers { repair_of }
import ./markdown { markdown_of }

// The number that opens an item of a numbered list, its stop, and the rest of the line.
fn numbered(line: Str) -> (Int, Text, Text)? {
  (word, rest) = line.cut(' ')
  (digits, stop) = unicode.split_prefix_where(word, c => c.is_digit())
  if stop is "." | ")" { (try digits.to_int(), stop, rest else "") } else { none }
}

// A block's words. Markup that's left in them would hide some, so there mustn't be any.
fn shown_words(block: Str) -> Text {
  expect numbered(block) is none
  expect block.get(0) is not some('>' | '#') and block.cut(' ').0 is not "-" | "+"
  var shown = "", is_escaped = false
  for c in block.replace("\\&copy;", "\\&copy\\;").replace("&copy;", "©").chars {
    expect is_escaped or c is not '*' | '_' | '`' | '<' | '[' | '~'
    is_escaped = c == '\\' and not is_escaped
    if not is_escaped { shown.push_char(c) }
  }

  shown
}

// A list counts on from its first number, whatever the others are, even over a blank line.
fn shown_lines(markdown: Str) -> List<Text> {
  var shown = List<Text>(), last: (Int, Text)? = none
  for line in markdown.lines().filter(line => not line.is_empty()) {
    if numbered(line) is some((written, stop, rest)) {
      number = if last is some((before, same)) and same == stop { before + 1 } else { written }
      shown.push("{number}{stop} {shown_words(rest)}")
      last = (number, stop)
    } else {
      words = if line.starts_with("[^") { line.cut(' ').1 else "" } else { line.trim_prefix("- ") }
      shown.push(shown_words(words.replace("[^1]", "1")))
      last = none
    }
  }

  shown
}

type Opening = paragraph | bullet | bullet_alone | number(u8) | bracket(u8) | number_alone(u8)

const starts: List<Text> = [
  "Mud", "> 65 years", "# of visits", "1953. A flood", "~~5~~ m", "AT&T &copy;", "*a* _b_", "- 5 m",
  "+ 5 m",
]

test "each block is shown with its own words and number" (blocks: List<(Opening, u8)>) {
  var pasted = List<Text>()
  for i, (opening, pick) in blocks {
    // A dash or a plus sign at the start of a line would be an item of its own.
    is_on_new_line = opening is :paragraph | :bullet_alone | :number_alone(_)
    words = "{starts[pick % (starts.size - if is_on_new_line { 2 } else { 0 })]} {"a".repeat(i)}."
    pasted.push(match opening {
      :paragraph => words
      :bullet => "• {words}"
      :bullet_alone => "•\n{words}"
      :number(n) => "{n % 3 + 2}. {words}"
      :bracket(n) => "{n % 3 + 2}) {words}"
      :number_alone(n) => "{n % 3 + 2}.\n{words}"
    })
  }

  pasted.push("It fell.1\n¹ {starts[blocks.size % starts.size]}.")
  mended = repair_of(pasted.join("\n\n"))
  plain = mended.plain_text().lines().filter(line => not line.is_empty())
  expect shown_lines(markdown_of(mended))
    == plain.map(line => copy line.trim_prefix("• ").trim_prefix("¹ "))
}
