// A page as the search for footnotes sees it, and a line on it that's being tried as a footnote.
// A *row* is a line's place on its page.
import ../pages/counts { most_lines_a_page }
import ../reading/lines { Line }
import ../reading/measures { is_nearly_full }
import ../reading/prose
import ./false_notes { Lookalike, NoteAbove, is_next_note }
import ./note_marks { call_in, is_next_label }
import ./page_spans { Span }

// A new sentence this near the foot of the page, or the next note, still belongs to a note.
pub const most_lines_to_foot = 5

pub data Page {
  lines: List<Line>,
  // For each row, the line's position in the text, any label that it opens with, and what else it
  // looks like.
  places: List<Size>,
  labels: List<Text?>,
  lookalikes: List<Lookalike>,
  measure: Int,
  span: Span,
  // The next page's first line, if there is one.
  overleaf: Text,
} where lines.size == places.size == labels.size == lookalikes.size

// For each label that's waiting for its note, the row that last called it.
pub type Calls = Map<Text, Size>

pub fn Page.add_calls(self, row: Size, edit calls: Calls) {
  for word in @lines[row].text.words() {
    if call_in(word) is some(call) { calls[call.label] = row }
  }
}

pub fn Page.has_call(self, row: Size, label: Str) -> Bool {
  @lines[row].text.words().any(word => call_in(word)?.label == label)
}

pub fn Page.lookalike(self, row: Int) -> Lookalike { @lookalikes.get(row) else Lookalike {} }

pub fn Page.stays_heading(self, row: Size, label: Str, above: NoteAbove?) -> Bool {
  @lookalike(row).is_heading and not is_next_note(@places[row], label, above)
}

pub fn Page.is_nearly_full(self, row: Size) -> Bool { is_nearly_full(@lines[row], @measure) }

// Whether a line ends as a footnote's last usually does.
pub fn Page.is_closed(self, row: Size) -> Bool { prose.ends_in_stop_or_address(@lines[row].text) }

pub fn Page.wraps(self, row: Size) -> Bool { @is_nearly_full(row) and not @is_closed(row) }

// Any note is sought only this far, so that the search doesn't run on through a text with no turns.
pub fn Page.limit_below(self, row: Size) -> Size { min(@lines.size, row + most_lines_a_page) }

// A line that opens with a label, and the calls that are waiting above it.
pub data Candidate { page: read Page, calls: read Calls, row: Size, label: Str }
  where row < page.lines.size

pub fn Page.candidate_at(self, row: Size, calls: Calls) -> Candidate? {
  some(some(label)) = @labels.get(row) else return none
  Candidate { page: self, calls, row, label }
}

// The line at `row`, tried with the same calls waiting.
pub fn Candidate.other_at(self, row: Size) -> Candidate? { @page.candidate_at(row, @calls) }

pub fn Candidate.text(self) -> Str { @page.lines[@row].text }
pub fn Candidate.lookalike(self) -> Lookalike { @page.lookalike(@row) }
pub fn Candidate.has_waiting_call(self) -> Bool { @calls.has(@label) }

// The row that calls it, if that's near enough to be on the same printed page.
pub fn Candidate.caller(self) -> Size? {
  at = try @calls.get(@label)
  if @row - at <= most_lines_a_page { at } else { none }
}

// Whether a note that's labeled `next` may follow this one.
pub fn Candidate.may_precede(self, next: Str) -> Bool {
  @calls.has(next) or is_next_label(@label, next)
}

// How the line at `end` would see this note, if it ran down to there.
pub fn Candidate.above(self, end: Size) -> NoteAbove {
  NoteAbove { label: @label, last: @page.places[end - 1] }
}

// Whether the page ends at this row, or the note after this one starts there.
pub fn Candidate.is_foot(self, row: Size) -> Bool {
  if row >= @page.lines.size { return true }
  next = @other_at(row) else return false
  if next.lookalike().is_contents { return false }

  // A line such as "* estimated" stays in the body, but it may still be among the notes at the
  // foot.
  is_out_of_place = next.lookalike().is_starred_prose
    and not (@page.is_closed(row - 1) and @page.lines.size - row <= most_lines_to_foot)
  not is_out_of_place
    and @may_precede(next.label)
    and not @page.stays_heading(row, next.label, @above(row))
}
