// Finds the footnotes on each page.
import ../decisions { Guess, sure, unsure }
import ../pages/counts { Number, most_lines_a_page }
import ../paragraphs/lists
import ../reading/contents { is_contents_line }
import ../reading/lines { Line }
import ../reading/measures { is_nearly_full }
import ../reading/prose
import ./dates { is_wrapped_date }
import ./entries { numbered_lists }
import ./false_notes {
  Lookalike, NoteAbove, is_caption_below, is_next_note, lookalike_at, numbered_headings,
}
import ./note_ends { Extent, Run, Stop }
import ./note_marks { call_in, is_next_label, is_starred_prose, opening_of }
import ./page_spans { Span, spans_of }

// A new sentence this near the foot of the page, or the next note, still belongs to a note.
const most_lines_to_foot = 5

pub data Note { label: Text, lines: List<Size>, guess: Guess } where guess.is_yes and lines.size > 0

// A note has no line of a table of contents, and doesn't open with an asterisk and plain prose.
pub spec fn may_be_in_note(text: Str, is_first: Bool) -> Bool {
  not is_contents_line(text) and not (is_first and is_starred_prose(text))
}

// Whether each of these lines comes right after the one before.
pub spec fn is_unbroken(places: [Size]) -> Bool {
  every i in 1..places.size { places[i] == places[i - 1] + 1 }
}

pub spec fn spares_body(note: Note, lines: [Line]) -> Bool {
  every i, at in note.lines { at < lines.size and may_be_in_note(lines[at].text, i == 0) }
}

spec fn spares_captions(note: Note, lines: [Line]) -> Bool {
  every i in 1..note.lines.size {
    not is_caption_below(lines[note.lines[i - 1]].text, lines[note.lines[i]].text)
  }
}

// A heading is in a note only as its first line, right below the note before it in the count.
spec fn spares_headings(notes: [Note], headings: Set<Size>) -> Bool {
  every k, note in notes {
    has_none_inside(note, headings)
      and (not headings.has(note.lines[0]) or (k > 0 and is_right_below(note, notes[k - 1])))
  }
}

spec fn has_none_inside(note: Note, places: Set<Size>) -> Bool {
  every i in 1..note.lines.size { not places.has(note.lines[i]) }
}

spec fn is_right_below(note: Note, above: Note) -> Bool {
  above.lines.last() == note.lines[0] - 1 and is_next_label(above.label, note.label)
}

// Each page is the positions of its lines, without its headers. `marks` are the pages' numbers, in
// order, and `measure` is a full line's width.
pub fn find_notes(lines: [Line], pages: [List<Size>], marks: [Number], measure: Int) -> List<Note> {
  claim every note in result { spares_body(note, lines) }
  claim every note in result { not is_wrapped_date(lines, note.lines[0]) }
  claim every note in result { spares_captions(note, lines) }
  claim spares_headings(result, numbered_headings(lines, pages, measure))
  claim if every places in pages { is_unbroken(places) } {
    every note in result { is_unbroken(note.lines) }
  }

  var notes = List<Note>()
  spans = spans_of(lines, pages, marks)
  headings = numbered_headings(lines, pages, measure)
  for i, places in pages {
    invariant every note in notes { spares_body(note, lines) }
    invariant every note in notes { not is_wrapped_date(lines, note.lines[0]) }
    invariant every note in notes { spares_captions(note, lines) }
    invariant every note in notes { has_none_inside(note, headings) }
    invariant if every other in pages { is_unbroken(other) } {
      every note in notes { is_unbroken(note.lines) }
    }

    overleaf = if pages.get(i + 1)?.first() is some(at) { lines[at].text } else { "" }
    page = Page {
      lines: places.map(at => lines[at]),
      places,
      lookalikes: List.filled_by(places.size, row => lookalike_at(lines, places, row, headings)),
      measure,
      span: spans[i],
      overleaf,
    }

    page.add_notes(edit notes)
  }

  // An entry with a list's marker is a note only if it's called. A list goes whole, or stays whole.
  openings = Set.of(notes.map(note => note.lines[0]))
  torn = numbered_lists(lines, pages, measure).filter(list => not list.all(at => openings.has(at)))
  staying = Set.of(torn.flatten())
  without_lists(notes, staying, headings)
}

// A heading that was taken for the next note stays too, if the one above it is a list's entry.
fn without_lists(notes: [Note], staying: Set<Size>, headings: Set<Size>) -> List<Note> {
  proved require every note in notes { has_none_inside(note, headings) }
  claim every note in result { notes.has(note) }
  claim spares_headings(result, headings)

  var kept = List<Note>()
  for note in notes {
    at = note.lines[0]
    is_heading = headings.has(at) and not is_next_note(at, note.label, last_of(kept))
    if not staying.has(at) and not is_heading { kept.push(note) }
  }

  kept
}

fn last_of(notes: [Note]) -> NoteAbove? {
  note = try notes.last()
  NoteAbove { label: note.label, last: note.lines[note.lines.size - 1] }
}

// `overleaf` is the next page's first line, if there is one.
type Page {
  lines: List<Line>,
  places: List<Size>,
  lookalikes: List<Lookalike>,
  measure: Int,
  span: Span,
  overleaf: Text,
}

// For each label that's waiting for its note, the row of the page that last called it.
type Calls = Map<Text, Size>

spec fn Page.may_lift(self, note: Note) -> Bool {
  (is_unbroken(note.lines) or not is_unbroken(@places)) and every i, at in note.lines {
    any row, lookalike in @lookalikes {
      @places.get(row) == at
        and if i == 0 {
          not (lookalike.has_false_label() or lookalike.is_date)
        } else {
          @places.get(row - 1) == note.lines[i - 1]
            and not (lookalike.is_barrier() or lookalike.is_caption)
        }
    }
  }
}

fn Page.add_notes(self, edit notes: List<Note>) {
  claim every note in notes { (old notes).has(note) or @may_lift(note) }

  var calls = Calls(), row: Size = 0, body_end: Size = 0, caption_end: Size = 0
  while row < @lines.size {
    if @note_at(row, body_end, calls, last_of(notes)) is some(note) {
      _ = calls.swap_remove(note.label)
      row += note.lines.size
      notes.push(note)
      caption_end = @end_of_caption(row)
      continue
    }

    @add_calls(row, edit calls)
    row += 1

    // A caption among the notes says nothing of whether the body's sentence is finished.
    if row > caption_end { body_end = row }
  }
}

// The row after the lines that a caption at `row` wraps onto, or else `row` itself.
fn Page.end_of_caption(self, row: Size) -> Size {
  if not @lookalike(row).is_caption { return row }
  var end = row + 1
  while end < @lines.size
      and @is_nearly_full(end - 1)
      and not prose.ends_in_stop_or_address(@lines[end - 1].text) {
    end += 1
  }

  end
}

fn Page.add_calls(self, row: Size, edit calls: Calls) {
  for word in @lines[row].text.words() {
    if call_in(word) is some(call) { calls[call.label] = row }
  }
}

// Only notes and captions come between `body_end` and `row`.
fn Page.note_at(self, row: Size, body_end: Size, calls: Calls, above: NoteAbove?) -> Note? {
  claim if result is some(note) { @may_lift(note) }

  start = try @start_at(row, body_end, calls, above)
  if @has_later_rival(row, start.label, calls) { return none }

  extent = @extent_above_body(start.run, row, start.label, calls) else start.extent
  end = @cut_at_caption(row, row + extent.size)

  var guess = start.guess
  if not (extent.is_sure or @lookalike(end).is_caption) or @lookalike(end).is_date {
    guess = unsure(true, "{guess.why} But the lines below may belong to it. If so, lift those too.")
  } else if end == @lines.size
      and @is_nearly_full(end - 1)
      and not prose.ends_in_stop_or_address(@lines[end - 1].text) {
    guess = unsure(true, "It stops in mid-sentence. If it goes on overleaf, lift those lines too.")
  }

  Note { label: start.label, lines: @places[row..end], guess }
}

// A line that opens a note, before those below it are searched for a rival or for the body.
data Start { label: Text, guess: Guess, run: Run, extent: Extent }

fn Page.start_at(self, row: Size, body_end: Size, calls: Calls, above: NoteAbove?) -> Start? {
  claim if result is some(start) {
    1 <= start.run.by_shape <= start.run.lines.size
      and 1 <= start.extent.size <= start.run.lines.size
      and not @lookalike(row).has_false_label()
      and not @lookalike(row).is_date
      and every inside in row + 1..row + start.run.lines.size {
        not @lookalike(inside).is_barrier()
      }
  }

  text = @lines[row].text
  label = try @note_label(row)
  if @lookalike(row).is_date or @stays_heading(row, label, above) { return none }

  call = caller_of(row, label, calls)

  // With no call and no raised mark, it has only its number to go by.
  is_in_turn = is_next_label(above?.label else "0", label)
  if call is none and not is_in_turn and text[0].is_digit() { return none }

  by_shape = @end_of_note(row, label, calls)
  reach = @reach_of(row, by_shape, label, calls)
  run = Run {
    lines: @lines[row..reach],
    by_shape: by_shape - row,
    body: @lines[..body_end],
    stop: @stop_at(reach, row, label, calls),
    span: @span,
    measure: @measure,
    is_called: call is not none,
  }

  // Whether it's a note at all is judged with its doubtful lines, though they're left in the body.
  extent = run.extent()
  end = if extent.is_sure { row + extent.size } else { by_shape }
  has_stop = prose.ends_in_stop_or_address(@lines[@cut_at_caption(row, end) - 1].text)
  is_at_foot = @is_foot(@row_below(end), label, calls)

  // An entry in a table of contents may wrap, and then only its last line has the dots.
  runs_into_contents = not has_stop and @lookalike(end).is_contents
  if runs_into_contents and (lists.has_marker(text) or @lookalike(row - 1).is_contents) {
    return none
  }

  // A numbered heading or a list item may happen to have the number of a call.
  if (lists.has_marker(text) or not has_stop) and not (is_at_foot or extent.is_evident) {
    return none
  }

  var guess = if call is some(caller) {
    sure(true, "Line {@lines[caller].number} calls it.")
  } else if lists.has_marker(text) {
    return none
  } else if is_only_for_notes(prose.first_word(text)) {
    sure(true, "It opens with a footnote’s mark.")
  } else if prose.first_char(text) is some(c) and prose.is_raised_digit(c) {
    if not @leads_to_foot(end, label, calls) { return none }
    unsure(
      true,
      "It opens with a raised number at the foot of a page, but no call to it was found.",
    )
  } else if has_stop and is_in_turn and @leads_to_foot(end, label, calls) {
    unsure(true, "It’s numbered in turn at the foot of a page, but no call to it was found.")
  } else {
    return none
  }

  if lists.has_marker(text) {
    guess = unsure(true, "{guess.why} But it may be a list item.")
  }

  if runs_into_contents {
    guess = unsure(true, "{guess.why} But it may belong to the table of contents.")
  }

  Start { label, guess, run, extent }
}

// The extent of the note at `row`, if a line below it shows that the body has resumed.
fn Page.extent_above_body(self, run: Run, row: Size, label: Str, calls: Calls) -> Extent? {
  proved require 1 <= run.by_shape <= run.lines.size
  claim if result is some(extent) { 1 <= extent.size <= run.lines.size }

  reach = row + run.lines.size
  if @only_call_below(row, label, calls) is some(at) {
    return run.extent_above(min(at, reach) - row)
  }

  if not @lookalike(reach).is_heading { return none }
  extent = run.extent_above(run.lines.size)
  is_next = row + extent.size == reach and @is_foot(reach, label, calls)
  if is_next { none } else { extent }
}

// The first line between the note at `row` and the next that a later note needs for its call, as a
// line of the next column is. Of several that seem to call one note, that's the lowest.
fn Page.only_call_below(self, row: Size, label: Str, calls: Calls) -> Size? {
  claim if result is some(at) { at > row }

  limit = min(@lines.size, row + most_lines_a_page)
  var foot = row + 1
  while foot < limit and (@lookalike(foot).is_date or not @is_foot(foot, label, calls)) {
    foot += 1
  }

  var first = foot, calls_below = Calls()
  for below in row + 1..limit {
    if first == row + 1 { break }
    if @note_label(below) is some(next)
        and calls_below.get(next) is some(at)
        and row < at < first
        and caller_of(below, next, calls) is none
        and @start_at(below, below, calls_below, none) is not none {
      first = at
    }

    @add_calls(below, edit calls_below)
  }

  if first < foot { first } else { none }
}

fn Page.cut_at_caption(self, row: Size, end: Size) -> Size {
  proved require row < end
  claim row < result <= end
  claim every inside in row + 1..result { not @lookalike(inside).is_caption }

  for below in row + 1..end {
    if @lookalike(below).is_caption { return below }
  }

  end
}

// How far the note at `row` could run, if its shape doesn't end it at `from`.
fn Page.reach_of(self, row: Size, from: Size, label: Str, calls: Calls) -> Size {
  claim result >= from
  claim every inside in from..result { not @lookalike(inside).is_barrier() }

  limit = max(from, min(@lines.size, row + most_lines_a_page))
  for end in from..limit {
    if @lookalike(end).is_barrier() { return end }
    if @wraps_to_date(end) { continue }

    // A line that isn't taken to open a note may still be one, and mustn't be run into this.
    text = @lines[end].text
    may_open = opening_of(text) is not none or is_awaited(prose.first_word(text), label, calls)
    is_wrapped =
      @is_nearly_full(end - 1) and not prose.ends_in_stop_or_address(@lines[end - 1].text)
    if @is_foot(end, label, calls) or (may_open and not is_wrapped) { return end }
  }

  limit
}

// What's at `end`, below the note at `row`.
fn Page.stop_at(self, end: Size, row: Size, label: Str, calls: Calls) -> Stop {
  if end == @lines.size { return :turn(@overleaf) }
  next = @note_label(end) else return :other
  if @lines[row..end].any(above => is_calling(above, next)) { return :called_within }
  if next != label and calls.has(next) and not @lookalike(end).is_date {
    :called_above
  } else {
    :uncalled_note
  }
}

fn Page.end_of_note(self, row: Size, label: Str, calls: Calls) -> Size {
  // Any line may be tried as a note, so the search mustn't run on through a text that has no turns.
  claim result <= row + most_lines_a_page
  claim every inside in row + 1..result { not @lookalike(inside).is_barrier() }

  limit = min(@lines.size, row + most_lines_a_page)
  for end in row + 1..limit {
    (last, next) = (@lines[end - 1], @lines[end])
    if next.follows_blank or @lookalike(end).is_barrier() { return end }
    if @wraps_to_date(end) { continue }
    if @is_foot(end, label, calls) { return end }
    if not prose.ends_in_stop_or_address(last.text)
        and (@is_nearly_full(end - 1) or prose.starts_lower(next.text)) {
      continue
    }

    is_near_foot = any ahead in end..=end + most_lines_to_foot { @is_foot(ahead, label, calls) }
    if not (@is_nearly_full(end - 1) and is_near_foot) { return end }
  }

  limit
}

// After a line that stops short, a date may as well open the next note.
fn Page.wraps_to_date(self, row: Size) -> Bool {
  @lookalike(row).is_date
    and (@is_nearly_full(row - 1) or prose.ends_in_mid_clause(@lines[row - 1].text))
}

// Whether the page ends at this row, or the note after `label` starts there.
fn Page.is_foot(self, row: Int, label: Str, calls: Calls) -> Bool {
  line = @lines.get(row) else return true
  next = opening_of(line.text) else return false

  // A line such as "* estimated" stays in the body, but it may still be among the notes at the
  // foot.
  is_among_notes =
    prose.ends_in_stop_or_address(@lines[row - 1].text) and @lines.size - row <= most_lines_to_foot
  lookalike = @lookalike(row)
  if lookalike.is_contents or (lookalike.is_starred_prose and not is_among_notes) { return false }

  is_awaited(next.label, label, calls)
    and not @stays_heading(row, next.label, NoteAbove { label, last: @places[row - 1] })
}

// The line that calls a note at `row`, if it's near enough to be on the same page.
fn caller_of(row: Size, label: Str, calls: Calls) -> Size? {
  at = try calls.get(label)
  if row - at <= most_lines_a_page { at } else { none }
}

// Whether a note that's labeled `next` may follow the one with this `label`.
fn is_awaited(next: Str, label: Str, calls: Calls) -> Bool {
  calls.has(next) or is_next_label(label, next)
}

fn is_calling(line: Line, label: Str) -> Bool {
  line.text.words().any(word => call_in(word)?.label == label)
}

// Whether the note that stops at `end` has only notes between it and the foot of the page, or the
// next one that's called. A numbered list has the body below it.
fn Page.leads_to_foot(self, end: Size, label: Str, calls: Calls) -> Bool {
  var row = @row_below(end), above: Text = label
  while @is_foot(row, above, calls) {
    next = opening_of(@lines.get(row)?.text else "") else return true
    if calls.has(next.label) { return true }
    (row, above) = (@row_below(@end_of_note(row, next.label, calls)), next.label)
  }

  false
}

// The row after a note that stops at `end`, and after any contents lines that it may run into.
fn Page.row_below(self, end: Size) -> Size {
  var row = end
  while @is_nearly_full(end - 1) and @lookalike(row).is_contents { row += 1 }
  row
}

// Of two lines that answer one call, the note is the one that's lower on the page.
fn Page.has_later_rival(self, row: Size, label: Str, calls: Calls) -> Bool {
  is_item = lists.has_marker(@lines[row].text)

  // The note before this one in the count, if that's below too.
  var previous: (Text, Size)? = none
  for below in row + 1..min(@lines.size, row + most_lines_a_page) {
    line = @lines[below]
    other = opening_of(line.text)?.label
    if other == label
        and (is_item or @note_label(below) == label)
        and not @lookalike(below).is_date
        and not @stays_heading(below, label, previous.map(it => NoteAbove {
          label: it.0,
          last: it.1,
        })) {
      return is_item or not lists.has_marker(line.text)
    }

    if other is some(before) and is_next_label(before, label) and calls.has(before) {
      previous = (before, @places[@end_of_note(below, before, calls) - 1])
    }

    if is_calling(line, label) { return false }
  }

  false
}

fn Page.is_nearly_full(self, row: Int) -> Bool { is_nearly_full(@lines[row], @measure) }

// An asterisk may be a bullet, and a raised number that's part of a word may be an isotope's.
fn is_only_for_notes(word: Str) -> Bool {
  prose.first_char(word) is some('†' | '‡') or word.chars.all(prose.is_raised_digit)
}

fn Page.lookalike(self, row: Int) -> Lookalike { @lookalikes.get(row) else Lookalike {} }

fn Page.stays_heading(self, row: Int, label: Str, above: NoteAbove?) -> Bool {
  @lookalike(row).is_heading and not is_next_note(@places[row], label, above)
}

fn Page.note_label(self, row: Size) -> Text? {
  opening = try opening_of(@lines[row].text)
  if @lookalike(row).has_false_label() { none } else { opening.label }
}
