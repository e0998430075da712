// Writes long texts as sketches, for the tests of which numbers are the pages'.
import ../helpers { removed }

// The words of the lines that are removed from a sketch, whose lines are too many to count.
pub fn margins_in(sketch: Str) -> Text {
  removed(with_prose(sketch).join("|")).filter_map(line => line.cut_text(": ").1).join(" ")
}

// "~20" stands for twenty lines of one long sentence, and ".20" for twenty sentences.
pub fn with_prose(sketch: Str) -> List<Text> {
  var lines = List<Text>()
  for part in sketch.split('|') {
    count = (part.strip_prefix("~") else part.strip_prefix(".") else "").to_int() else {
      lines.push(part)
      continue
    }

    for _ in 0..count {
      word = "{lines.size}".bytes.map(digit => "{Char(digit - '0' + 'a')}").join("")
      words = "the highest tide came over the {word} wall"
      lines.push(if part.starts_with("~") { "and {words}" } else { "Then {words}." })
    }
  }

  lines
}

// Each of these numbers, over the same lines.
pub fn counted(first: Int, last: Int, below: Str) -> Text {
  List.filled_by(last - first + 1, i => "{first + i}|{below}").join("|")
}
