import ./decisions { Level }
import ./helpers { answers_of, lines_of }

// The text was "a|b|c|d", with "a" removed and the break after "c" flipped.
fn questions_after(edited: Str) -> List<Question> {
  answers = answers_of([(:remove(0), true), (:join(2, 3), true)])
  carry_over(answers, lines_of("a|b|c|d"), lines_of(edited)).given.keys()
}

expect questions_after(each("a|b|c|d", "a|b|C|d", "a||b|c|d|e")) == [:remove(0), :join(2, 3)]
expect questions_after("new|a|b|c|d") == [:remove(1), :join(3, 4)]
expect questions_after("a|c|d") == [:remove(0), :join(1, 2)]
expect questions_after("b|c|d") == [:join(1, 2)]
expect questions_after(each("", "w|x|y|z")).is_empty()

test "a flipped space moves with its lines" {
  answers = answers_of([(:space(0, 1), false)])
  expect carry_over(answers, lines_of("a|b"), lines_of("new|a|b")).given.get(:space(1, 2)) == false
}

test "a heading and its added line move with their lines" {
  answers = answers_of([(:open_heading(0), true), (:extend_heading(0, 1), true)])
  expect carry_over(answers, lines_of("a|b"), lines_of("new|a|b")).given.keys()
    == [:open_heading(1), :extend_heading(1, 2)]
}

test "a level moves with its line, goes with it, and comes back with it" {
  answers = Answers { levels: Map.of([Size(1)], at => (at, Level(3))) }
  lines = lines_of("a|b")
  expect carry_over(answers, lines, lines_of("new|a|b")).levels.keys() == [2]
  expect carry_over(answers, lines, lines_of("a")).count() == 0
  expect recover(Answers {}, [Version { lines, answers }], lines) == answers
}
