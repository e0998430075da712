// All that the page decides, but for a heading's level, is a yes-or-no question. The page guesses
// the answer, and the user may flip it.
import json { Json }

// Each question names its lines by their positions. One about a break names both sides, so that a
// flip doesn't move to another break when a line between the two is restored.
pub type Question =
  | remove(line: Size)
  | lift(line: Size)
  | open_item(line: Size)
  | keep_hyphen(line: Size, next: Size)
  | join(line: Size, next: Size)
  | space(line: Size, next: Size)
  | open_heading(line: Size)
  | extend_heading(line: Size, next: Size)

pub Question is Json

pub const deepest_level = 6

// How deep a heading is in the outline.
pub type Level = Int where 1 <= it <= deepest_level

pub data Guess { is_yes: Bool, is_sure: Bool, why: Text }

pub fn sure(is_yes: Bool, why: Str) -> Guess { Guess { is_yes, is_sure: true, why } }
pub fn unsure(is_yes: Bool, why: Str) -> Guess { Guess { is_yes, is_sure: false, why } }

pub data Decision { question: Question, guess: Guess, is_yes: Bool }

pub fn Decision.is_flipped(self) -> Bool { @is_yes != @guess.is_yes }
pub fn Decision.is_doubtful(self) -> Bool { not @guess.is_sure and not @is_flipped() }
pub fn Decision.is_notable(self) -> Bool { not @guess.is_sure or @is_flipped() }

// The level of the heading that opens on a line.
pub data Rank { line: Size, guess: Level, level: Level }

pub fn Rank.is_changed(self) -> Bool { @level != @guess }

// The user's own answers, which overrule the page's guesses. `levels` is by the heading's line.
pub data Answers { given: Map<Question, Bool> = Map(), levels: Map<Size, Level> = Map() }

pub fn Answers.count(self) -> Int { @given.size + @levels.size }

pub fn Answers.decide(self, question: Question, take guess: Guess) -> Decision {
  claim result.is_yes == (@given.get(question) else guess.is_yes)

  is_yes = @given.get(question) else guess.is_yes
  Decision { question, guess, is_yes }
}

// An answer that agrees with the guess is forgotten, so flipping twice leaves no trace.
pub fn Answers.flip(edit self, decision: Decision) {
  claim @decide(decision.question, decision.guess).is_yes != decision.is_yes
  claim every other: Question {
    other == decision.question or @given.get(other) == (old @given).get(other)
  }

  claim identical(@levels, old @levels)

  if decision.is_flipped() {
    _ = @given.swap_remove(decision.question)
  } else {
    @given[decision.question] = not decision.is_yes
  }
}

pub fn Answers.rank(self, line: Size, guess: Level) -> Rank {
  Rank { line, guess, level: @levels.get(line) else guess }
}

// As with a flip, a level that agrees with the guess is forgotten.
pub fn Answers.set_level(edit self, rank: Rank, level: Level) {
  claim @rank(rank.line, rank.guess).level == level
  claim every other: Size {
    other == rank.line or @levels.get(other) == (old @levels).get(other)
  }

  claim identical(@given, old @given)

  if level == rank.guess { _ = @levels.swap_remove(rank.line) } else { @levels[rank.line] = level }
}
