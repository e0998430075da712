// All that can be learned from the text alone. It's worked out once, and no flip changes it.
import ./ink { ink }
import ./layout { Layout }
import ./lines { Line, read_lines }
import ./spelling { Dictionary, is_spelled_in }
import ./tidying { tidy, words_as_read }

pub type Survey {
  pub readonly lines: List<Line>,
  pub readonly layout: Layout,
  // Each line, without the halves of broken words at its ends.
  pub readonly middles: List<Text>,
  pub readonly dictionary: Dictionary,
}
  claim every at, line in @lines { @layout.spares(at, line.text) }
  claim every word: Text {
    (@dictionary.count(word) > 0) == is_spelled_in(@middles, word)
  }

pub fn Survey.new(pasted: Str) -> Survey {
  claim result.lines.flat_map(line => ink(line.text)) == ink(tidy(pasted))
  claim result.lines.flat_map(line => line.text.word_list()) == words_as_read(pasted)

  lines = read_lines(tidy(pasted))
  layout = Layout(lines)
  middles = middles_of(lines, layout)
  dictionary = Dictionary(middles)
  Survey { lines, layout, middles, dictionary }
}

// A word may be broken across a page, so a line's neighbors are those in its own stream.
fn middles_of(lines: [Line], layout: Layout) -> List<Text> {
  var middles = lines.map(line => line.text)
  for stream in layout.streams {
    for i, at in stream {
      previous = if i > 0 { lines[stream[i - 1]].text } else { "" }
      next = if i + 1 < stream.size { lines[stream[i + 1]].text } else { "" }
      middles[at] = spelling.middle_of(lines[at].text, previous, next)
    }
  }

  middles
}
