// Sets the headings apart from the rest of the body, as the page guesses and the user chooses.
import ../decisions { Answers, Decision, Level, deepest_level, sure, unsure }
import ../paragraphs/breaks { open_address_after }
import ../paragraphs/flow { is_drafted, joined_piece }
import ../paragraphs/pieces { Piece, Role }
import ../promises {
  is_fenced, is_part_of_item, is_sound_break, keeps_headings_apart, keeps_o_items_apart,
  keeps_promises, obeys_outline,
}
import ../survey { Survey }
import ./heading_guesses { guess_headings, takes_second_line }
import ./heading_numbers { level_by_number }

// `draft` is the body as it would flow if it had no headings. All else is left as it is there, so a
// heading never changes what another line is.
pub fn with_headings(survey: Survey, answers: Answers, draft: [Piece]) -> List<Piece> {
  proved require every piece in draft { is_drafted(piece, survey, answers) }
  proved require keeps_promises(draft, survey, answers) and keeps_o_items_apart(draft, answers)
  proved require draft.is_empty() or draft[draft.size - 1].ending == :new_paragraph
  claim result.size == draft.size
  claim every i, piece in result { is_same_line(piece, draft[i]) }
  claim keeps_promises(result, survey, answers)
  claim keeps_o_items_apart(result, answers)
  claim keeps_headings_apart(result)
  claim every piece in result { obeys_outline(piece.role, piece.line, answers) }
  claim result.is_empty() or result[result.size - 1].ending == :new_paragraph
  claim (any piece in result { piece.role.is_in_heading() })
    or every i, piece in result { piece.ending == draft[i].ending }

  roles = roles_in(survey, answers, draft)
  var pieces = List<Piece>(), is_below_heading = false
  for i, role in roles {
    invariant pieces.size == i
    invariant every k, done in pieces { done.role == roles[k] and is_same_line(done, draft[k]) }
    invariant every k, done in pieces { ends_soundly(done, k, roles, draft, survey, answers) }
    invariant (any k in 0..i { roles[k].is_in_heading() }) or not is_below_heading
    invariant (any other in roles { other.is_in_heading() })
      or every k, done in pieces { done.ending == draft[k].ending }

    is_below_heading = role.is_in_heading() or (is_below_heading and not draft[i].opens_item())
    piece = piece_at(survey, answers, draft, roles, i, is_below_heading, open_address_after(pieces))
    pieces.push(piece)
  }

  prove every i in 0..pieces.size {
    not is_part_of_item(pieces, i) or is_part_of_item(draft, i)
  } by {
    items_only_shrink(pieces, draft, i)
  }

  pieces
}

// It's an item if it was one, unless it opens a heading.
spec fn is_same_line(piece: Piece, drafted: Piece) -> Bool {
  piece.line == drafted.line
    and piece.text == drafted.text
    and piece.opens_item() == (drafted.opens_item() and not piece.role.opens_heading())
}

spec fn ends_soundly(
  piece: Piece,
  index: Size,
  roles: [Role],
  draft: [Piece],
  survey: Survey,
  answers: Answers,
) -> Bool {
  if index + 1 >= draft.size {
    return piece.ending == :new_paragraph and is_fenced(piece, Role {})
  }

  is_sound_break(piece, draft[index + 1].line, survey, answers)
    and is_fenced(piece, roles[index + 1])
    and (piece.ending.is_break or not draft[index].ending.is_break or roles[index + 1].is_added())
}

fn piece_at(
  survey: Survey,
  answers: Answers,
  draft: [Piece],
  roles: [Role],
  index: Size,
  is_below_heading: Bool,
  address: Str,
) -> Piece {
  proved require are_roles_of(roles, draft, answers) and index < draft.size
  proved require every piece in draft { is_drafted(piece, survey, answers) }
  proved require keeps_promises(draft, survey, answers)
  proved require draft[draft.size - 1].ending == :new_paragraph
  claim result.role == roles[index] and is_same_line(result, draft[index])
  claim ends_soundly(result, index, roles, draft, survey, answers)
  claim is_below_heading
    or (any role in roles { role.is_in_heading() })
    or result.ending == draft[index].ending

  (drafted, role, next) = (draft[index], roles[index], roles.get(index + 1))
  var piece = if next?.addition is some(addition) and addition.is_yes {
    added_to(survey, answers, drafted, draft[index + 1], addition, address)
  } else if role.is_in_heading() or next?.opens_heading() == true {
    Piece { line: drafted.line, text: drafted.text, ending: :new_paragraph }
  } else {
    drafted
  }

  spec unmarked = copy piece
  prove index + 1 >= draft.size or is_sound_break(piece, draft[index + 1].line, survey, answers)

  // What's left of an item below a heading is a paragraph, so a blank line comes after it.
  if is_below_heading and piece.ending == :new_line { piece.ending = :new_paragraph }
  piece.role = role
  piece.item = if role.opens_heading() { none } else { drafted.item }
  piece.address = address

  // The fields that were just set play no part in the promises about a break.
  prove index + 1 >= draft.size
      or is_sound_break(piece, draft[index + 1].line, survey, answers) by {
    if index + 1 < draft.size {
      ends_alike(piece, unmarked, draft[index + 1].line, survey, answers)
    }
  }

  piece
}

fn added_to(
  survey: Survey,
  answers: Answers,
  piece: Piece,
  next: Piece,
  addition: Decision,
  address: Str,
) -> Piece {
  proved require is_drafted(piece, survey, answers) and is_drafted(next, survey, answers)
  proved require not next.opens_item()
    and addition.question == :extend_heading(piece.line, next.line)
  proved require answers.given.get(addition.question) else addition.guess.is_yes
  claim result.line == piece.line and result.text == piece.text
  claim result.join == addition and not result.ending.is_break
  claim is_sound_break(result, next.line, survey, answers)

  joined_piece(survey, answers, piece.line, next.line, addition, address)
}

proof fn ends_alike(piece: Piece, other: Piece, next: Size, survey: Survey, answers: Answers) {
  require is_sound_break(other, next, survey, answers)
  require piece.line == other.line and piece.text == other.text
  require piece.join == other.join and piece.space == other.space
  require piece.ending == other.ending or (piece.ending.is_break and other.ending.is_break)
  claim is_sound_break(piece, next, survey, answers)
}

// A heading may cut an item short, but never adds a line to one.
proof fn items_only_shrink(pieces: [Piece], draft: [Piece], index: Int) {
  require 0 <= index < pieces.size and pieces.size == draft.size and keeps_headings_apart(pieces)
  require every k, piece in pieces {
    is_same_line(piece, draft[k])
      and (piece.ending.is_break or not draft[k].ending.is_break or piece.role.is_in_heading())
  }

  decreases index
  claim if is_part_of_item(pieces, index) {
    is_part_of_item(draft, index) and not pieces[index].role.is_in_heading()
  }

  if index > 0 { items_only_shrink(pieces, draft, index - 1) }
}

spec fn are_roles_of(roles: [Role], draft: [Piece], answers: Answers) -> Bool {
  roles.size == draft.size and every i in 0..roles.size { is_role_at(roles, i, draft, answers) }
}

// Only a line that opens nothing is added, to a heading that's right above it.
spec fn is_role_at(roles: [Role], index: Int, draft: [Piece], answers: Answers) -> Bool {
  role = roles[index]
  if not obeys_outline(role, draft[index].line, answers) { return false }
  addition = role.addition else return true
  index > 0
    and roles[index - 1].is_in_heading()
    and not (role.opens_heading() or draft[index].opens_item())
    and addition.question == :extend_heading(draft[index - 1].line, draft[index].line)
    and addition.is_yes == (answers.given.get(addition.question) else addition.guess.is_yes)
}

fn roles_in(survey: Survey, answers: Answers, draft: [Piece]) -> List<Role> {
  claim are_roles_of(result, draft, answers)

  guesses = guess_headings(survey, draft)
  var roles = List<Role>(), below_numbered: Level = 1
  for i, piece in draft {
    invariant roles.size == i and every k in 0..i { is_role_at(roles, k, draft, answers) }

    opening = answers.decide(:open_heading(piece.line), guesses[i])
    var role = Role { opening }
    if opening.is_yes {
      by_number = level_by_number(piece.text)
      rank = answers.rank(piece.line, by_number else below_numbered)
      if by_number is not none { below_numbered = min(rank.level + 1, deepest_level) }
      role.rank = rank
    } else if roles.last() is some(above) and above.is_in_heading() and not piece.opens_item() {
      guess = if above.opens_heading() and takes_second_line(survey, draft, i - 1) {
        unsure(true, "Its second line carries on from the first, and stops short.")
      } else {
        sure(false, "That seems to be complete.")
      }

      role.addition = answers.decide(:extend_heading(draft[i - 1].line, piece.line), guess)
    }

    roles.push(role)
  }

  roles
}
