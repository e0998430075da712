// Sets the headings apart from the rest of the body, as the page guesses and the user chooses.
import ./breaks { address_at_end }
import ./decisions { Answers, Level, deepest_level, sure, unsure }
import ./flow { joined_piece }
import ./heading_numbers { level_by_number }
import ./pieces { Piece, Role }
import ./survey { Survey }
import ./titles { guess_headings, takes_second_line }

// `draft` is the body as it would flow if it had no headings. All else is left as it is there, so a
// heading never changes what another line is.
pub fn with_headings(survey: Survey, answers: Answers, draft: [Piece]) -> List<Piece> {
  roles = roles_in(survey, answers, draft)
  var pieces = List<Piece>(), open_address = "", is_below_heading = false
  for i, role in roles {
    (drafted, next) = (draft[i], roles.get(i + 1))
    var piece = if next?.addition is some(addition) and addition.is_yes {
      address = address_at_end(drafted.text, open_address)
      joined_piece(survey, answers, drafted.line, draft[i + 1].line, addition, address)
    } else if role.is_in_heading() or next?.opens_heading() == true {
      Piece { line: drafted.line, text: drafted.text, ending: :new_paragraph }
    } else {
      drafted
    }

    // What's left of an item below a heading is a paragraph, so a blank line comes after it.
    is_below_heading = role.is_in_heading() or (is_below_heading and not drafted.opens_item())
    if is_below_heading and piece.ending == :new_line { piece.ending = :new_paragraph }

    piece.role = role
    piece.item = if role.opens_heading() { none } else { drafted.item }
    carried = if piece.ending.glue.is_empty() {
      address_at_end(piece.text, open_address)
    } else {
      ""
    }

    piece.address = replace(edit open_address, carried)
    pieces.push(piece)
  }

  pieces
}

fn roles_in(survey: Survey, answers: Answers, draft: [Piece]) -> List<Role> {
  guesses = guess_headings(survey, draft)
  var roles = List<Role>(), below_numbered: Level = 1
  for i, piece in draft {
    opening = answers.decide(:open_heading(piece.line), guesses[i])
    var role = Role { opening }
    if opening.is_yes {
      by_number = level_by_number(piece.text)
      rank = answers.rank(piece.line, by_number else below_numbered)
      if by_number is not none { below_numbered = min(rank.level + 1, deepest_level) }
      role.rank = rank
    } else if roles.last() is some(above) and above.is_in_heading() and not piece.opens_item() {
      guess = if above.opens_heading() and takes_second_line(survey, draft, i - 1) {
        unsure(true, "Its second line carries on from the first, and stops short.")
      } else {
        sure(false, "That seems to be complete.")
      }

      role.addition = answers.decide(:extend_heading(draft[i - 1].line, piece.line), guess)
    }

    roles.push(role)
  }

  roles
}
