// The whole repair: every line is sent to the body, to the footnotes or to the list of removals.
import ./decisions { Answers, Decision }
import ./notes/note_marks { is_starred_prose }
import ./outline/outline { with_headings }
import ./paragraphs/flow { flow }
import ./paragraphs/pieces { Piece, write }
import ./promises { keeps_headings_apart, keeps_o_items_apart, keeps_promises, obeys_outline }
import ./reading/contents { is_contents_line }
import ./reading/ink { ink }
import ./survey { Survey }

pub type Place = body | notes | removed

pub fn removal_of(survey: Survey, answers: Answers, at: Size) -> Decision {
  answers.decide(:remove(at), survey.layout.removal_of(at))
}

pub fn lift_of(survey: Survey, answers: Answers, at: Size) -> Decision {
  answers.decide(:lift(at), survey.layout.lift_of(at))
}

fn place_of(survey: Survey, answers: Answers, at: Size) -> Place {
  claim if answers.given.get(:remove(at)) is some(is_removed) { (result == :removed) == is_removed }

  if removal_of(survey, answers, at).is_yes { return :removed }
  if lift_of(survey, answers, at).is_yes { :notes } else { :body }
}

// `places` has an entry for each line of the survey.
pub data Repair { places: List<Place>, body: List<Piece>, notes: List<Piece>, removed: List<Size> }

pub fn repair(survey: Survey, answers: Answers) -> Repair {
  claim result.places.size == survey.lines.size
  claim holds_lines(result.body, survey, positions_of(result.places, :body))
  claim holds_lines(result.notes, survey, positions_of(result.places, :notes))
  claim result.removed == positions_of(result.places, :removed)
  claim every at in result.removed { removal_of(survey, answers, at).is_yes }
  claim every at in result.removed { answers.given.get(:remove(at)) != false }
  claim every at, place in result.places { obeys_flips(place, answers, at) }
  claim every piece in result.notes {
    answers.given.get(:lift(piece.line)) == true or may_be_lifted(piece, survey)
  }

  claim result.body.is_empty() or result.body[result.body.size - 1].ending == :new_paragraph
  claim keeps_promises(result.body, survey, answers)
  claim keeps_promises(result.notes, survey, answers)
  claim keeps_o_items_apart(result.body, answers)
  claim keeps_headings_apart(result.body)
  claim every piece in result.body { obeys_outline(piece.role, piece.line, answers) }
  claim every piece in result.notes { not piece.role.is_in_heading() }

  places = List.filled_by(survey.lines.size, at => place_of(survey, answers, at))
  body = with_headings(survey, answers, flow(survey, answers, positions_of(places, :body), :body))
  notes = flow(survey, answers, positions_of(places, :notes), :notes)
  removed = positions_of(places, :removed)
  Repair { places, body, notes, removed }
}

// A line goes where the user sends it.
spec fn obeys_flips(place: Place, answers: Answers, at: Size) -> Bool {
  answers.given.get(:remove(at)) != (place != :removed)
    and (place == :removed or answers.given.get(:lift(at)) != (place != :notes))
}

// The page never lifts a line of a table of contents by itself. It lifts starred prose only as the
// rest of a note that it found on the line above.
spec fn may_be_lifted(piece: Piece, survey: Survey) -> Bool {
  is_rest_of_note = piece.line > 0
    and survey.layout.lift_of(piece.line - 1).is_yes
    and survey.layout.is_inside_note(piece.line)
  not is_contents_line(piece.text) and (is_rest_of_note or not is_starred_prose(piece.text))
}

spec fn holds_lines(pieces: [Piece], survey: Survey, positions: [Size]) -> Bool {
  pieces.size == positions.size and every i, piece in pieces {
    piece.line == positions[i] and survey.lines.get(piece.line)?.text == piece.text
  }
}

// Every line that's in a place, once each and in the order that they were pasted.
fn positions_of(places: [Place], place: Place) -> List<Size> {
  claim every at in result { at < places.size and places[at] == place }
  claim every at, other in places { other != place or result.has(at) }
  claim every i in 1..result.size { result[i - 1] < result[i] }

  var positions = List<Size>()
  for at, other in places {
    if other == place { positions.push(at) }
  }

  positions
}

pub fn Repair.plain_text(self) -> Text {
  claim result.bytes == (@body + @notes).flat_map(piece => piece.written().bytes).trim()
  claim ink(result)
    == @body.flat_map(piece => ink(piece.text)) + @notes.flat_map(piece => ink(piece.text))

  write(@body + @notes)
}
