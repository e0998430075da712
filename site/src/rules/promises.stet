// What the page promises of any run of flowing text, whatever was pasted and whatever was flipped.
import unicode
import ./decisions { Answers }
import ./paragraphs/breaks { closes_up }
import ./paragraphs/item_forms { is_written_as_item }
import ./paragraphs/lists { has_marker, opens_with_o }
import ./paragraphs/pieces { Piece, Role }
import ./paragraphs/spelling { broken_word, is_spelled_in }
import ./survey { Survey }

pub spec fn keeps_promises(pieces: [Piece], survey: Survey, answers: Answers) -> Bool {
  every i in 1..pieces.size {
    is_sound_break(pieces[i - 1], pieces[i].line, survey, answers)
  }
}

// `next` is the position of the line that follows the piece.
pub spec fn is_sound_break(piece: Piece, next: Size, survey: Survey, answers: Answers) -> Bool {
  opaque
  line = survey.lines.get(next) else return false
  keeps_item_apart(piece, next, line.text, survey, answers)
    and is_sound_seam(piece, next, line.text, survey, answers)
}

pub spec fn is_sound_seam(
  piece: Piece,
  next: Size,
  next_text: Str,
  survey: Survey,
  answers: Answers,
) -> Bool {
  opaque
  keeps_compound(piece, next, next_text, survey, answers)
    and follows_habit(piece, next, next_text, survey, answers)
    and keeps_figures_apart(piece, next, next_text, answers)
    and keeps_words_apart(piece, next, next_text, answers)
    and obeys_space(piece, next, answers)
}

// A line that has a bullet or a number starts a new line, unless the user says that it's no item.
spec fn keeps_item_apart(
  piece: Piece,
  next: Size,
  next_text: Str,
  survey: Survey,
  answers: Answers,
) -> Bool {
  is_marked =
    has_marker(next_text) or is_written_as_item(next_text) or survey.layout.has_loose_marker(next)
  if is_marked and answers.given.get(:open_item(next)) != false {
    piece.ending is :new_line | :new_paragraph
  } else {
    true
  }
}

// In the body, a line that opens with "o" and goes on in lower case is an item too, if it follows a
// colon or a part of an item. It starts a new line even if the user makes it a heading.
pub spec fn keeps_o_items_apart(body: [Piece], answers: Answers) -> Bool {
  every i in 1..body.size {
    if opens_with_o(body[i].text)
        and (body[i - 1].text.ends_with(":") or is_part_of_item(body, i - 1))
        and answers.given.get(:open_item(body[i].line)) != false {
      (body[i].opens_item() or body[i].role.opens_heading()) and body[i - 1].ending.is_break
    }
  }
}

pub spec fn is_part_of_item(pieces: [Piece], index: Int) -> Bool {
  any start in 0..=index {
    pieces[start].opens_item() and every k in start..index { not pieces[k].ending.is_break }
  }
}

// A compound that's only hyphenated in mid-line keeps its hyphen, unless the user takes it out. Two
// of its words may make another, as in "day-to-day", but that isn't a spelling of the compound.
spec fn keeps_compound(
  piece: Piece,
  next: Size,
  next_text: Str,
  survey: Survey,
  answers: Answers,
) -> Bool {
  word = broken_word(piece.text, next_text) else return true
  has_more_words = piece.text.ends_with("-{word.head}-") or next_text.starts_with("{word.tail}-")
  is_only_hyphenated = is_spelled_in(survey.middles, word.hyphenated())
    and (has_more_words or not is_spelled_in(survey.middles, word.solid()))
  is_taken_out = answers.given.get(:keep_hyphen(piece.line, next)) == false
  not is_only_hyphenated or is_taken_out or piece.ending != :fuse
}

// Where a text mostly breaks compounds, a word that it never spells solid keeps its hyphen, unless
// the user takes it out.
spec fn follows_habit(
  piece: Piece,
  next: Size,
  next_text: Str,
  survey: Survey,
  answers: Answers,
) -> Bool {
  word = broken_word(piece.text, next_text) else return true
  is_ever_solid = is_spelled_in(survey.middles, word.solid())
    or is_spelled_in(survey.middles, word.without_call().solid())
  is_taken_out = answers.given.get(:keep_hyphen(piece.line, next)) == false
  survey.habit.hyphenated <= survey.habit.solid
    or is_ever_solid
    or is_taken_out
    or piece.ending != :fuse
}

// No figure changes: a hyphen beside a digit stays, unless the user takes it out.
spec fn keeps_figures_apart(piece: Piece, next: Size, next_text: Str, answers: Answers) -> Bool {
  is_after_digit = piece.text.strip_suffix("-") is some(stem)
    and stem.char_list() is [.., last]
    and unicode.is_digit(last)
  is_before_digit = next_text.char_list() is [first, ..] and unicode.is_digit(first)
  is_taken_out = answers.given.get(:keep_hyphen(piece.line, next)) == false
  not (is_after_digit or is_before_digit) or is_taken_out or piece.ending != :fuse
}

// A hyphen is dropped only from a broken word, and two whole words are never run together, unless
// the user takes out their space.
spec fn keeps_words_apart(piece: Piece, next: Size, next_text: Str, answers: Answers) -> Bool {
  is_broken = broken_word(piece.text, next_text) is not none
  is_taken_out = answers.given.get(:space(piece.line, next)) == false
  match piece.ending {
    :fuse => is_broken
    :close_up => is_broken or closes_up(piece.text, next_text) or is_taken_out
    :space | :new_line | :new_paragraph => true
  }
}

// Every join but a dropped hyphen has a space to flip, and follows the user's answer. That answer
// joins nothing: it takes the guess about the break, or the user's answer to that. Inside a
// heading, the question is whether the next line is added to it.
spec fn obeys_space(piece: Piece, next: Size, answers: Answers) -> Bool {
  is_joined = piece.join is some(join)
    and (join.question == :join(piece.line, next)
      or join.question == :extend_heading(piece.line, next))
    and (answers.given.get(join.question) else join.guess.is_yes)
  is_offered = piece.space is some(space)
    and space.question == :space(piece.line, next)
    and space.is_yes == (piece.ending == :space)
    and answers.given.get(space.question) != (not space.is_yes)
  match piece.ending {
    :close_up | :space => is_joined and is_offered
    :fuse => is_joined and piece.space is none
    :new_line | :new_paragraph => not is_joined and piece.space is none
  }
}

// A heading is a line that opens one, and the lines that are added to it. None of them is an item.
pub spec fn keeps_headings_apart(body: [Piece]) -> Bool {
  (body.is_empty() or not body[0].role.is_added()) and every i, piece in body {
    not (piece.role.is_in_heading() and piece.opens_item())
      and is_fenced(piece, if i + 1 < body.size { body[i + 1].role } else { Role {} })
  }
}

// A heading's lines are joined to each other and to nothing else. On each side of them is a blank
// line, with no join to flip.
pub spec fn is_fenced(piece: Piece, next: Role) -> Bool {
  if next.is_added() {
    piece.role.is_in_heading()
      and not next.opens_heading()
      and not piece.ending.is_break
      and piece.join?.question is some(:extend_heading(_, _))
  } else if piece.role.is_in_heading() or next.opens_heading() {
    piece.ending == :new_paragraph and piece.join is none
  } else {
    piece.join?.question is none | some(:join(_, _))
  }
}

// Any line can be made a heading or unmade, and a heading has the level that the user sets.
pub spec fn obeys_outline(role: Role, line: Size, answers: Answers) -> Bool {
  role.opening is some(opening)
    and opening.question == :open_heading(line)
    and opening.is_yes == role.opens_heading()
    and answers.given.get(opening.question) != (not opening.is_yes)
    and (role.rank is none
      or answers.levels.get(line) is none
      or role.level() == answers.levels.get(line))
}
