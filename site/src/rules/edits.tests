import ./decisions { Level }
import ./lines { read_lines }

// The text was "a|b|c|d", with "a" removed and the break after "c" flipped.
fn questions_after(edited: Str) -> List<Question> {
  flips: List<Question> = [:remove(0), :join(2, 3)]
  answers = Answers { given: Map.of(flips, question => (question, true)) }
  carry_over(answers, read_lines("a\nb\nc\nd"), read_lines(edited.replace("|", "\n"))).given.keys()
}

expect questions_after(each("a|b|c|d", "a|b|C|d", "a||b|c|d|e")) == [:remove(0), :join(2, 3)]
expect questions_after("new|a|b|c|d") == [:remove(1), :join(3, 4)]
expect questions_after("a|c|d") == [:remove(0), :join(1, 2)]
expect questions_after("b|c|d") == [:join(1, 2)]
expect questions_after(each("", "w|x|y|z")).is_empty()

test "a flipped space moves with its lines" {
  answers = Answers { given: Map.of([Question.space(0, 1)], question => (question, false)) }
  expect carry_over(answers, read_lines("a\nb"), read_lines("new\na\nb")).given.get(:space(1, 2))
    == false
}

test "a heading and its added line move with their lines" {
  flips: List<Question> = [:open_heading(0), :extend_heading(0, 1)]
  answers = Answers { given: Map.of(flips, question => (question, true)) }
  expect carry_over(answers, read_lines("a\nb"), read_lines("new\na\nb")).given.keys()
    == [:open_heading(1), :extend_heading(1, 2)]
}

test "a level moves with its line, goes with it, and comes back with it" {
  answers = Answers { levels: Map.of([Size(1)], at => (at, Level(3))) }
  lines = read_lines("a\nb")
  expect carry_over(answers, lines, read_lines("new\na\nb")).levels.keys() == [2]
  expect carry_over(answers, lines, read_lines("a")).count() == 0
  expect recover(Answers {}, [Version { lines, answers }], lines) == answers
}
