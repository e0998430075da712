// All that can be learned from the text alone. It's worked out once, and no flip changes it.
import ./layout { Layout }
import ./paragraphs/hyphens { Habit }
import ./paragraphs/spelling { Dictionary, is_middle_of, is_spelled_in }
import ./reading/ink { ink }
import ./reading/lines { Line, read_lines }
import ./reading/tidying { tidy, words_as_read }

pub type Survey {
  pub readonly lines: List<Line>,
  pub readonly layout: Layout,
  // Each line, without the halves of broken words at its ends.
  pub readonly middles: List<Text>,
  pub readonly dictionary: Dictionary,
  pub readonly habit: Habit,
}
  claim every at, line in @lines { @layout.spares(at, line.text) }
  claim are_middles_of(@middles, @lines, @layout.streams)
  claim every word: Text {
    (@dictionary.count(word) > 0) == is_spelled_in(@middles, word)
  }

pub fn Survey.new(pasted: Str) -> Survey {
  claim result.lines.flat_map(line => ink(line.text)) == ink(tidy(pasted))
  claim result.lines.flat_map(line => line.text.word_list()) == words_as_read(pasted)

  lines = read_lines(tidy(pasted))
  layout = Layout(lines)
  middles = middles_of(lines, layout.streams)
  dictionary = Dictionary(middles)
  habit = habit_of(lines, layout.streams, dictionary)
  Survey { lines, layout, middles, dictionary, habit }
}

fn habit_of(lines: [Line], streams: [List<Size>], dictionary: Dictionary) -> Habit {
  var habit = Habit {}
  for stream in streams {
    for i in 1..stream.size {
      habit.add(lines[stream[i - 1]].text, lines[stream[i]].text, dictionary)
    }
  }

  habit
}

// A word may be broken across a page, so a line's neighbors are those in its own stream. A header
// is in no stream, and is all middle.
spec fn are_middles_of(middles: [Text], lines: [Line], streams: [List<Size>]) -> Bool {
  middles.size == lines.size and every at, middle in middles {
    is_middle_in(middle, at, lines, streams)
      or (middle == lines[at].text and not any stream in streams { stream.has(at) })
  }
}

spec fn is_middle_in(middle: Str, at: Size, lines: [Line], streams: [List<Size>]) -> Bool {
  any stream in streams {
    any i, other in stream {
      other == at
        and is_middle_of(
          middle,
          text_in(stream, i, lines),
          text_in(stream, i - 1, lines),
          text_in(stream, i + 1, lines),
        )
    }
  }
}

// Nothing comes before a stream's first line, or after its last.
fn text_in(stream: [Size], i: Int, lines: [Line]) -> Str {
  claim result == if stream.get(i) is some(at) and at < lines.size { lines[at].text } else { "" }

  if stream.get(i) is some(at) and lines.get(at) is some(line) { line.text } else { "" }
}

fn middles_of(lines: [Line], streams: [List<Size>]) -> List<Text> {
  claim are_middles_of(result, lines, streams)

  var middles = lines.map(line => line.text)
  for k, stream in streams {
    invariant middles.size == lines.size and every at, middle in middles {
      is_middle_in(middle, at, lines, streams)
        or (middle == lines[at].text and not any done in 0..k { streams[done].has(at) })
    }

    for i, at in stream {
      invariant middles.size == lines.size and every other, middle in middles {
        is_middle_in(middle, other, lines, streams)
          or (middle == lines[other].text
            and not stream[..i].has(other)
            and not any done in 0..k { streams[done].has(other) })
      }

      (previous, next) = (text_in(stream, i - 1, lines), text_in(stream, i + 1, lines))
      middles[at] = spelling.middle_of(lines[at].text, previous, next)
    }
  }

  middles
}
