// Carries the user's flips over an edit of the text, so that fixing a typo doesn't lose them.
import ./decisions { Answers, Question }
import ./reading/lines { Line }

// The lines in `start..end` were replaced, and those after them moved by `shift`.
type Edit { start: Int, end: Int, shift: Int }

// A flip on a line that was replaced is dropped.
pub fn carry_over(answers: Answers, before: [Line], after: [Line]) -> Answers {
  change = edit_between(before, after)
  var carried = Answers {}
  for question, is_yes in answers.given {
    if change.question_after(question) is some(moved) { carried.given[moved] = is_yes }
  }

  for at, level in answers.levels {
    if change.line_after(at) is some(moved) { carried.levels[moved] = level }
  }

  carried
}

// The flips as they were before an edit that dropped some, and the lines that they were on.
pub data Version { lines: List<Line>, answers: Answers }

// Adds the flips of `earlier` versions whose lines have come back.
pub fn recover(take answers: Answers, earlier: [Version], lines: [Line]) -> Answers {
  for version in reverse earlier {
    carried = carry_over(version.answers, version.lines, lines)
    for question, is_yes in carried.given {
      if not answers.given.has(question) { answers.given[question] = is_yes }
    }

    for at, level in carried.levels {
      if not answers.levels.has(at) { answers.levels[at] = level }
    }
  }

  answers
}

fn edit_between(before: [Line], after: [Line]) -> Edit {
  (shorter, shift) = (min(before.size, after.size), after.size - before.size)
  var start = 0, end: Int = before.size
  while start < shorter and before[start].text == after[start].text { start += 1 }
  while min(end, end + shift) > start and before[end - 1].text == after[end + shift - 1].text {
    end -= 1
  }

  // A single line that was retyped is still the same line.
  is_retyped = shift == 0 and end == start + 1 and shorter > 1
  Edit { start, end: if is_retyped { start } else { end }, shift }
}

fn Edit.line_after(self, at: Size) -> Size? {
  if at < @start { at } else if at < @end { none } else { Size.of(at + @shift) }
}

fn Edit.question_after(self, question: Question) -> Question? {
  match question {
    :remove(at) => :remove(try @line_after(at))
    :lift(at) => :lift(try @line_after(at))
    :open_item(at) => :open_item(try @line_after(at))
    :keep_hyphen(at, next) => :keep_hyphen(try @line_after(at), try @line_after(next))
    :join(at, next) => :join(try @line_after(at), try @line_after(next))
    :space(at, next) => :space(try @line_after(at), try @line_after(next))
    :open_heading(at) => :open_heading(try @line_after(at))
    :extend_heading(at, next) => :extend_heading(try @line_after(at), try @line_after(next))
  }
}
