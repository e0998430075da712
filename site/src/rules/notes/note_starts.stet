// Judges whether a line that opens with a label opens a footnote, and gives the reason.
import ../decisions { Guess, sure, unsure }
import ../paragraphs/lists
import ../reading/prose
import ./false_notes { NoteAbove }
import ./note_ends { Estimate, end_by_shape }
import ./note_marks { is_next_label }
import ./note_pages { Candidate, Page }

// A line that opens a note, unless one below it is its rival.
pub data Start { estimate: Estimate, guess: Guess }

// Only notes and captions come between `body_end` and the candidate. `above` is the last note
// found.
pub fn start_of(candidate: Candidate, body_end: Size, above: NoteAbove?) -> Start? {
  claim if result is some(start) {
    start.estimate.candidate == candidate
      and not (candidate.lookalike().has_false_label() or candidate.lookalike().is_date)
  }

  if is_false_note(candidate, above) { return none }

  // With no call and no raised mark, it has only its number to go by.
  is_in_turn = is_next_label(above?.label else "0", candidate.label)
  if candidate.caller() is none and not is_in_turn and candidate.text()[0].is_digit() {
    return none
  }

  estimate = Estimate(candidate, body_end)
  trial = Trial {
    candidate,
    end: estimate.rough_end(),
    is_closed: estimate.is_closed(),
    has_marker: lists.has_marker(candidate.text()),
    is_evident: estimate.is_evident(),
    is_in_turn,
  }

  if trial.is_contents_entry() or trial.is_heading_or_item() { return none }
  Start { estimate, guess: trial.with_doubts(try trial.evidence()) }
}

fn is_false_note(candidate: Candidate, above: NoteAbove?) -> Bool {
  candidate.lookalike().has_false_label()
    or candidate.lookalike().is_date
    or candidate.page.stays_heading(candidate.row, candidate.label, above)
}

// What a candidate is judged by. That takes in its doubtful lines, down to `end`, though they'd be
// left in the body.
data Trial {
  candidate: Candidate,
  end: Size,
  is_closed: Bool,
  has_marker: Bool,
  is_evident: Bool,
  is_in_turn: Bool,
}

// An entry in a table of contents may wrap, and then only its last line has the dots.
fn Trial.runs_into_contents(self) -> Bool {
  not @is_closed and @candidate.page.lookalike(@end).is_contents
}

fn Trial.is_contents_entry(self) -> Bool {
  @runs_into_contents()
    and (@has_marker or @candidate.page.lookalike(@candidate.row - 1).is_contents)
}

// A numbered heading or a list item may happen to have the number of a call.
fn Trial.is_heading_or_item(self) -> Bool {
  (@has_marker or not @is_closed)
    and not (@is_evident or @candidate.is_foot(row_below(@candidate.page, @end)))
}

// The best reason to lift it, if there is any.
fn Trial.evidence(self) -> Guess? {
  text = @candidate.text()
  if @candidate.caller() is some(row) {
    sure(true, "Line {@candidate.page.lines[row].number} calls it.")
  } else if @has_marker {
    none
  } else if is_only_for_notes(prose.first_word(text)) {
    sure(true, "It opens with a footnote’s mark.")
  } else if prose.first_char(text) is some(c) and prose.is_raised_digit(c) {
    @if_at_foot("It opens with a raised number")
  } else if @is_closed and @is_in_turn {
    @if_at_foot("It’s numbered in turn")
  } else {
    none
  }
}

fn Trial.if_at_foot(self, sign: Str) -> Guess? {
  if not leads_to_foot(@candidate, @end) { return none }
  unsure(true, "{sign} at the foot of a page, but no call to it was found.")
}

fn Trial.with_doubts(self, take guess: Guess) -> Guess {
  if @has_marker {
    guess = unsure(true, "{guess.why} But it may be a list item.")
  }

  if @runs_into_contents() {
    guess = unsure(true, "{guess.why} But it may belong to the table of contents.")
  }

  guess
}

// An asterisk may be a bullet, and a raised number that's part of a word may be an isotope's.
fn is_only_for_notes(word: Str) -> Bool {
  prose.first_char(word) is some('†' | '‡') or word.chars.all(prose.is_raised_digit)
}

// Whether a note that stops at `end` has only notes between it and the foot of the page, or the
// next one that's called. A numbered list has the body below it.
fn leads_to_foot(first: Candidate, end: Size) -> Bool {
  var note = first, row = row_below(first.page, end)
  while note.is_foot(row) {
    note = first.other_at(row) else return true
    if note.has_waiting_call() { return true }
    row = row_below(first.page, end_by_shape(note))
  }

  false
}

// The row after a note that stops at `end`, and after any contents lines that it may run into.
fn row_below(page: Page, end: Size) -> Size {
  var row = end
  while page.is_nearly_full(end - 1) and page.lookalike(row).is_contents { row += 1 }
  row
}

// Of two lines that answer one call, the note is the one that's lower on the page.
pub fn has_later_rival(note: Candidate) -> Bool {
  (page, is_item) = (note.page, lists.has_marker(note.text()))

  // The note before this one in the count, if that's below too.
  var previous: NoteAbove? = none
  for row in note.row + 1..page.limit_below(note.row) {
    if note.other_at(row) is some(other) {
      if other.label == note.label
          and (is_item or not other.lookalike().has_false_label())
          and not other.lookalike().is_date
          and not page.stays_heading(row, other.label, previous) {
        return is_item or not lists.has_marker(other.text())
      }

      if is_next_label(other.label, note.label) and other.has_waiting_call() {
        previous = other.above(end_by_shape(other))
      }
    }

    if page.has_call(row, note.label) { return false }
  }

  false
}
