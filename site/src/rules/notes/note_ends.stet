// Judges where a footnote ends. The turn below it may be unmarked, and then the next page's body
// follows as if it were more of the note. The steps come in this order, here and in the file:
//
// 1. `end_by_shape` takes the lines that wrap from its first.
// 2. `reach_of` goes on to the last line that could be its own. Those lines are its `Run`.
// 3. `Run.extent` picks the end within the run. The best sign is where the body's sentence goes on.
//
// That much is an `Estimate`, from which note_starts.stet judges whether it's a footnote at all. If
// it is, `Estimate.end` takes two more steps, which cost too much to take for every line:
//
// 4. `extent_above_body` weighs the run again, if a line below is known to be the body's.
// 5. `cut_at_caption` stops it above any caption.
import ../pages/counts { fewest_lines_a_full_page, most_lines_a_page }
import ../paragraphs/breaks
import ../paragraphs/lists
import ../reading/lines { Line }
import ../reading/measures { is_full, is_nearly_full }
import ../reading/prose
import ./false_notes { is_like_citation }
import ./note_pages { Calls, Candidate, Page, most_lines_to_foot }
import ./note_starts { start_of }
import ./page_spans { Span }

const most_lines_an_item = 15

pub type Estimate { pub readonly candidate: Candidate, run: Run, extent: Extent }
  claim 1 <= @run.by_shape <= @run.lines.size and 1 <= @extent.size <= @run.lines.size
  claim every row in @candidate.row + 1..@candidate.row + @run.lines.size {
    not @candidate.page.lookalike(row).is_barrier()
  }

// Only notes and captions come between `body_end` and the candidate.
pub fn Estimate.new(candidate: Candidate, body_end: Size) -> Estimate {
  page = candidate.page
  by_shape = end_by_shape(candidate)
  reach = reach_of(candidate, by_shape)
  run = Run {
    lines: page.lines[candidate.row..reach],
    by_shape: by_shape - candidate.row,
    body: page.lines[..body_end],
    stop: stop_at(candidate, reach),
    span: page.span,
    measure: page.measure,
    is_called: candidate.caller() is not none,
  }

  Estimate { candidate, run, extent: run.extent() }
}

// Whether its end shows that it's no heading or item.
pub fn Estimate.is_evident(self) -> Bool { @extent.is_evident }

// The row below it, counting the doubtful lines that it would leave in the body.
pub fn Estimate.rough_end(self) -> Size {
  @candidate.row + if @extent.is_sure { @extent.size } else { @run.by_shape }
}

// Whether the last of those lines is closed, leaving out any caption.
pub fn Estimate.is_closed(self) -> Bool {
  @candidate.page.is_closed(cut_at_caption(@candidate, @rough_end()) - 1)
}

// The row below a note, and any cause to think that it goes on.
pub data End { row: Size, doubt: Doubt? }
pub type Doubt = may_go_on_below | may_go_on_overleaf

pub fn Estimate.end(self) -> End {
  claim result.row > @candidate.row
  claim every row in @candidate.row + 1..result.row {
    not (@candidate.page.lookalike(row).is_barrier() or @candidate.page.lookalike(row).is_caption)
  }

  page = @candidate.page
  extent = extent_above_body(@candidate, @run) else @extent
  row = cut_at_caption(@candidate, @candidate.row + extent.size)
  below = page.lookalike(row)
  doubt: Doubt? = if not (extent.is_sure or below.is_caption) or below.is_date {
    :may_go_on_below
  } else if row == page.lines.size and page.wraps(row - 1) {
    :may_go_on_overleaf
  } else {
    none
  }

  End { row, doubt }
}

// Step 1 gives the row below the lines that wrap from a note's first.
pub fn end_by_shape(note: Candidate) -> Size {
  claim note.row < result <= note.row + most_lines_a_page
  claim every row in note.row + 1..result { not note.page.lookalike(row).is_barrier() }

  page = note.page
  limit = page.limit_below(note.row)
  for end in note.row + 1..limit {
    next = page.lines[end]
    if next.follows_blank or page.lookalike(end).is_barrier() { return end }
    if wraps_to_date(page, end) { continue }
    if note.is_foot(end) { return end }
    if page.wraps(end - 1) or (not page.is_closed(end - 1) and prose.starts_lower(next.text)) {
      continue
    }

    is_near_foot = any ahead in end..=end + most_lines_to_foot { note.is_foot(ahead) }
    if not (page.is_nearly_full(end - 1) and is_near_foot) { return end }
  }

  limit
}

// After a line that stops short, a date may as well open the next note.
fn wraps_to_date(page: Page, row: Size) -> Bool {
  page.lookalike(row).is_date
    and (page.is_nearly_full(row - 1) or prose.ends_in_mid_clause(page.lines[row - 1].text))
}

// Step 2 gives how far a note could run, if its shape doesn't end it at `from`.
fn reach_of(note: Candidate, from: Size) -> Size {
  claim result >= from
  claim every row in from..result { not note.page.lookalike(row).is_barrier() }

  page = note.page
  limit = max(from, page.limit_below(note.row))
  for end in from..limit {
    if page.lookalike(end).is_barrier() { return end }
    if wraps_to_date(page, end) { continue }

    // A line that isn't taken to open a note may still be one, and mustn't be run into this.
    may_open =
      page.labels[end] is not none or note.may_precede(prose.first_word(page.lines[end].text))
    if note.is_foot(end) or (may_open and not page.wraps(end - 1)) { return end }
  }

  limit
}

fn stop_at(note: Candidate, reach: Size) -> Stop {
  if reach == note.page.lines.size { return :turn(note.page.overleaf) }
  next = note.other_at(reach) else return :other
  if next.lookalike().has_false_label() { return :other }
  if any row in note.row..reach { note.page.has_call(row, next.label) } { return :called_within }
  if next.label != note.label and next.has_waiting_call() and not next.lookalike().is_date {
    :called_above
  } else {
    :uncalled_note
  }
}

// What stops a run. A note that's `called_above` is at the same foot, and one that's
// `called_within` has the body before it.
type Stop = turn(overleaf: Text) | called_above | called_within | uncalled_note | other

// The lines from a note's first to the last that could be its own. By their shapes alone, it would
// have `by_shape` of them. `body` is the page down to the body's last line, and `measure` is a full
// line's width.
data Run {
  lines: [Line],
  by_shape: Size,
  body: [Line],
  stop: Stop,
  span: Span,
  measure: Int,
  is_called: Bool,
}

// How many lines a note has. One that `is_evident` is no heading or item, wherever it ends.
data Extent { size: Size, is_sure: Bool, is_evident: Bool = false }

// Step 3. The functions from here to step 4 are all its parts.
fn Run.extent(self) -> Extent {
  proved require 1 <= @by_shape <= @lines.size
  claim 1 <= result.size <= @lines.size

  whole = @lines.size
  is_foot_shown = @stop == :called_above or @is_joined_overleaf()
  if @resumption(is_foot_shown) is some(size) {
    if size <= @by_shape or (@is_sentence_open() and @may_go_on_to(size)) {
      is_rivaled = is_foot_shown or (@span == :one_page and size < @by_shape)
      is_evident = @is_sentence_open() and not @may_be_item()
      return Extent { size, is_sure: not is_rivaled or @stops_short_and_ends(size), is_evident }
    }
  } else if is_foot_shown or @fills_foot_of_page() {
    if whole == @by_shape or @may_go_on_to(whole, is_firm: is_foot_shown and @span == :one_page) {
      return Extent { size: whole, is_sure: true }
    }
  }

  @cautious_extent()
}

// With nothing to show where it ends, a note has only the lines that can't be the body's.
fn Run.cautious_extent(self) -> Extent {
  proved require 1 <= @by_shape <= @lines.size
  claim 1 <= result.size <= @lines.size

  has_rest = @by_shape < @lines.size
  if @span == :one_page { return Extent { size: @by_shape, is_sure: not has_rest } }

  var size = @by_shape
  for end in 1..@by_shape {
    if @may_end_at(end) and (has_rest or @may_hold_body(end)) {
      size = end
      break
    }
  }

  // A line with no stop is more likely a heading, unless it cites something or a turn is missing.
  is_like_note = @span == :several_pages
    or @lines[0].text.has(',')
    or [size, @by_shape].any(end => is_like_citation(@lines[end - 1].text))
  is_evident = @is_called and is_like_note and not @has_marker()
  Extent { size, is_sure: size == @lines.size, is_evident }
}

// The first line at which the body seems to go on in lower case. A stop on a full line may be an
// abbreviation's, and a line with no stop may belong to a note that's set narrow.
fn Run.resumption(self, is_foot_shown: Bool) -> Size? {
  claim if result is some(end) { 1 <= end < @lines.size }

  for end in 1..@lines.size {
    if not (goes_on(@lines[end].text) and @closes(end)) { continue }
    if @stops_short_and_ends(end) { return end }

    is_likely = if prose.ends_in_stop_or_address(@lines[end - 1].text) {
      not is_foot_shown
    } else {
      @reaches_margin(end) or not (is_foot_shown or @span == :one_page)
    }

    if is_likely and @is_sentence_open() { return end }
  }

  none
}

fn Run.is_joined_overleaf(self) -> Bool {
  @stop is :turn(overleaf) and @is_sentence_open() and goes_on(overleaf) and @closes(@lines.size)
}

// Whether the page's numbers leave no room for a turn, and the run ends as a note would. A column
// of the body would have several paragraphs, and break off in mid-sentence.
fn Run.fills_foot_of_page(self) -> Bool {
  is_one_paragraph = @first_paragraph() == @lines.size and not @has_marker()
  @span == :one_page and @stop != :other and (is_one_paragraph or @closes(@lines.size))
}

fn Run.first_paragraph(self) -> Size {
  for end in 1..@lines.size {
    if not @reaches_margin(end - 1) or (@lines[end].follows_blank and @closes(end)) { return end }
  }

  @lines.size
}

// Whether a note may run past where its shape would end it. Further paragraphs that could fill a
// page or a column need the page's numbers and its sentences to agree, which they do if `is_firm`.
fn Run.may_go_on_to(self, end: Size, is_firm: Bool = false) -> Bool {
  if not @is_called or @is_in_list() or any row in 0..end { @is_like_heading(row) } { return false }
  further = end - @first_paragraph()
  further <= 0 or ((is_firm or further < fewest_lines_a_full_page) and not @may_be_item())
}

// Whether the body could go on at `end`, though nothing says so.
fn Run.may_end_at(self, end: Size) -> Bool {
  (last, next) = (@lines[end - 1].text, @lines[end].text)
  not prose.ends_in_mid_clause(last)
    and not prose.is_address(prose.first_word(next))
    and (@is_sentence_open() or not prose.starts_lower(next))
}

// Whether there's cause to think that a run which reads as one paragraph has the body from `end`.
fn Run.may_hold_body(self, end: Size) -> Bool {
  overleaf = match @stop {
    :turn(overleaf) => overleaf
    :called_within => return true
    else => return false
  }

  if is_like_citation(@lines[end - 1].text) { return true }
  if overleaf.is_empty() { return @span == :several_pages }

  // Among full pages, only the last is likely to be short enough to fit.
  is_too_short = @lines.size < fewest_lines_a_full_page <= @body.size
  not is_too_short and (@span == :several_pages or @is_in_mid_sentence())
}

// Whether the line before `end` could be a note's last.
fn Run.closes(self, end: Size) -> Bool {
  not (@breaks_off(end - 1) or (end > 1 and @is_like_heading(end - 1)))
}

fn Run.stops_short_and_ends(self, end: Size) -> Bool {
  prose.ends_in_stop_or_address(@lines[end - 1].text) and not @reaches_margin(end - 1)
}

// A heading, or a header that wasn't removed.
fn Run.is_like_heading(self, row: Size) -> Bool {
  text = @lines[row].text
  breaks.is_like_title(text)
    and not (@reaches_margin(row) or prose.ends_in_stop_or_address(text) or is_like_citation(text))
    and (row == 0 or not (@breaks_off(row - 1) or lists.has_marker(text)))
}

// This is wider than `Page.wraps`, since a short line breaks off too if it ends in mid-clause.
fn Run.breaks_off(self, row: Size) -> Bool {
  text = @lines[row].text
  prose.ends_in_mid_clause(text)
    or (@reaches_margin(row) and not prose.ends_in_stop_or_address(text))
}

// Either test will do, since the next line may be the note's or the body's.
fn Run.reaches_margin(self, row: Size) -> Bool {
  line = @lines[row]
  is_nearly_full(line, @measure)
    or (@lines.get(row + 1) is some(next) and is_full(line, next, @measure))
}

fn Run.has_marker(self) -> Bool { lists.has_marker(@lines[0].text) }

fn Run.is_in_list(self) -> Bool {
  @body.last_items(most_lines_an_item)
    .any(line => lists.are_marked_alike(line.text, @lines[0].text))
}

// A list doesn't start in the middle of a sentence.
fn Run.may_be_item(self) -> Bool {
  @has_marker() and (@is_in_list() or not @is_in_mid_sentence())
}

fn Run.is_sentence_open(self) -> Bool {
  @body.last() is some(line) and prose.leaves_sentence_open(line.text)
}

// A heading or an item may have no stop, but it seldom fills its line.
fn Run.is_in_mid_sentence(self) -> Bool {
  @body.last() is some(line)
    and not prose.ends_in_stop(line.text)
    and is_nearly_full(line, @measure)
}

fn goes_on(text: Str) -> Bool {
  prose.starts_lower(text)
    and not lists.has_marker(text)
    and not prose.is_address(prose.first_word(text))
}

// Step 4 gives a note's extent, if a line below it shows that the body has resumed.
fn extent_above_body(note: Candidate, run: Run) -> Extent? {
  proved require 1 <= run.by_shape <= run.lines.size
  claim if result is some(extent) { 1 <= extent.size <= run.lines.size }

  reach = note.row + run.lines.size
  if only_call_below(note) is some(row) { return run.extent_above(min(row, reach) - note.row) }
  if not note.page.lookalike(reach).is_heading { return none }

  extent = run.extent_above(run.lines.size)
  is_above_next_note = note.row + extent.size == reach and note.is_foot(reach)
  if is_above_next_note { none } else { extent }
}

// The first line between a note and the next that a later note needs for its call, as a line of the
// next column is. Of several that seem to call one note, that's the lowest.
fn only_call_below(note: Candidate) -> Size? {
  claim if result is some(row) { row > note.row }

  page = note.page
  limit = page.limit_below(note.row)
  var foot = note.row + 1
  while foot < limit and (page.lookalike(foot).is_date or not note.is_foot(foot)) { foot += 1 }

  var first = foot, calls_below = Calls()
  for below in note.row + 1..limit {
    if first == note.row + 1 { break }
    if page.candidate_at(below, calls_below) is some(later)
        and calls_below.get(later.label) is some(row)
        and note.row < row < first
        and note.other_at(below)?.caller() is none
        and start_of(later, below, none) is not none {
      first = row
    }

    page.add_calls(below, edit calls_below)
  }

  if first < foot { first } else { none }
}

// The extent of a note that has a line of the body `body_at` lines below its first. Whatever stops
// the run is then not at this note's foot, and the body may have resumed after any sentence.
fn Run.extent_above(self, body_at: Size) -> Extent {
  proved require 1 <= @by_shape <= @lines.size and body_at >= 1
  claim 1 <= result.size <= min(body_at, @lines.size)

  extent = Run { ..self, stop: :other }.extent()
  is_resumed = extent.is_sure and extent.size < @lines.size
  if is_resumed and extent.size <= body_at { return extent }

  size = min(extent.size, min(@by_shape, body_at))
  for end in 1..size {
    last = @lines[end - 1].text
    may_be_last = prose.ends_in_stop_or_address(last) or is_like_citation(last) or not @closes(size)
    may_resume = prose.ends_in_stop_or_address(last) and @closes(end) and goes_on(@lines[end].text)
    if may_resume or (may_be_last and @may_end_at(end)) {
      return Extent { size: end, is_sure: false }
    }
  }

  Extent { size, is_sure: size == body_at and @closes(size) }
}

// Step 5 gives the row of the first caption above `end`, or else `end` itself.
fn cut_at_caption(note: Candidate, end: Size) -> Size {
  proved require note.row < end
  claim note.row < result <= end
  claim every row in note.row + 1..result { not note.page.lookalike(row).is_caption }

  for row in note.row + 1..end {
    if note.page.lookalike(row).is_caption { return row }
  }

  end
}
