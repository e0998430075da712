// Judges where a footnote ends. The turn below it may be unmarked, and then the next page's body
// follows as if it were more of the note. The best sign is where the body's sentence goes on.
import ../pages/counts { fewest_lines_a_full_page }
import ../paragraphs/breaks
import ../paragraphs/lists
import ../reading/lines { Line }
import ../reading/measures { is_full, is_nearly_full }
import ../reading/prose
import ./page_spans { Span }

const most_lines_an_item = 15

// What stops a run. A note that's `called_above` is at the same foot, and one that's
// `called_within` has the body before it.
pub type Stop = turn(overleaf: Text) | called_above | called_within | uncalled_note | other

// The lines from a note's first to the last that could be its own. By their shapes alone, it would
// have `by_shape` of them. `body` is the page down to the body's last line, and `measure` is a full
// line's width.
pub data Run {
  lines: [Line],
  by_shape: Size,
  body: [Line],
  stop: Stop,
  span: Span,
  measure: Int,
  is_called: Bool,
}

// How many lines a note has. One that `is_evident` is no heading or item, wherever it ends.
pub data Extent { size: Size, is_sure: Bool, is_evident: Bool = false }

pub fn Run.extent(self) -> Extent {
  proved require 1 <= @by_shape <= @lines.size
  claim 1 <= result.size <= @lines.size

  whole = @lines.size
  is_foot_shown = @stop == :called_above or @is_joined_overleaf()
  if @resumption(is_foot_shown) is some(size) {
    if size <= @by_shape or (@is_sentence_open() and @may_go_on_to(size, false)) {
      is_rivaled = is_foot_shown or (@span == :one_page and size < @by_shape)
      is_evident = @is_sentence_open() and not @may_be_item()
      return Extent { size, is_sure: not is_rivaled or @stops_short_and_ends(size), is_evident }
    }
  } else if is_foot_shown or @fills_foot_of_page() {
    if whole == @by_shape or @may_go_on_to(whole, is_foot_shown and @span == :one_page) {
      return Extent { size: whole, is_sure: true }
    }
  }

  @cautious_extent()
}

// The extent of a note that has a line of the body `body_at` lines below its first. Whatever stops
// the run is then not at this note's foot, and the body may have resumed after any sentence.
pub fn Run.extent_above(self, body_at: Size) -> Extent {
  proved require 1 <= @by_shape <= @lines.size and body_at >= 1
  claim 1 <= result.size <= min(body_at, @lines.size)

  extent = Run { ..self, stop: :other }.extent()
  is_resumed = extent.is_sure and extent.size < @lines.size
  if is_resumed and extent.size <= body_at { return extent }

  size = min(extent.size, min(@by_shape, body_at))
  for end in 1..size {
    last = @lines[end - 1].text
    may_be_last = prose.ends_in_stop_or_address(last) or is_like_citation(last) or not @closes(size)
    may_resume = prose.ends_in_stop_or_address(last) and @closes(end) and goes_on(@lines[end].text)
    if may_resume or (may_be_last and @may_end_at(end)) {
      return Extent { size: end, is_sure: false }
    }
  }

  Extent { size, is_sure: size == body_at and @closes(size) }
}

// With nothing to show where it ends, a note has only the lines that can't be the body's.
fn Run.cautious_extent(self) -> Extent {
  proved require 1 <= @by_shape <= @lines.size
  claim 1 <= result.size <= @lines.size

  has_rest = @by_shape < @lines.size
  if @span == :one_page { return Extent { size: @by_shape, is_sure: not has_rest } }

  var size = @by_shape
  for end in 1..@by_shape {
    if @may_end_at(end) and (has_rest or @may_hold_body(end)) {
      size = end
      break
    }
  }

  // A line with no stop is more likely a heading, unless it cites something or a turn is missing.
  is_like_note = @span == :several_pages
    or @lines[0].text.has(',')
    or [size, @by_shape].any(end => is_like_citation(@lines[end - 1].text))
  is_evident = @is_called and is_like_note and not @has_marker()
  Extent { size, is_sure: size == @lines.size, is_evident }
}

// The first line at which the body seems to go on in lower case. A stop on a full line may be an
// abbreviation's, and a line with no stop may belong to a note that's set narrow.
fn Run.resumption(self, is_foot_shown: Bool) -> Size? {
  claim if result is some(end) { 1 <= end < @lines.size }

  for end in 1..@lines.size {
    if not (goes_on(@lines[end].text) and @closes(end)) { continue }
    if @stops_short_and_ends(end) { return end }

    is_likely = if prose.ends_in_stop_or_address(@lines[end - 1].text) {
      not is_foot_shown
    } else {
      @reaches_margin(end) or not (is_foot_shown or @span == :one_page)
    }

    if is_likely and @is_sentence_open() { return end }
  }

  none
}

fn Run.is_joined_overleaf(self) -> Bool {
  @stop is :turn(overleaf) and @is_sentence_open() and goes_on(overleaf) and @closes(@lines.size)
}

// Whether the page's numbers leave no room for a turn, and the run ends as a note would. A column
// of the body would have several paragraphs, and break off in mid-sentence.
fn Run.fills_foot_of_page(self) -> Bool {
  is_one_paragraph = @first_paragraph() == @lines.size and not @has_marker()
  @span == :one_page and @stop != :other and (is_one_paragraph or @closes(@lines.size))
}

fn Run.first_paragraph(self) -> Size {
  for end in 1..@lines.size {
    if not @reaches_margin(end - 1) or (@lines[end].follows_blank and @closes(end)) { return end }
  }

  @lines.size
}

// Whether a note may run past where its shape would end it. Further paragraphs that could fill a
// page or a column need the page's numbers and its sentences to agree, which they do if `is_firm`.
fn Run.may_go_on_to(self, end: Size, is_firm: Bool) -> Bool {
  if not @is_called or @is_in_list() or any row in 0..end { @is_title(row) } { return false }
  further = end - @first_paragraph()
  further <= 0 or ((is_firm or further < fewest_lines_a_full_page) and not @may_be_item())
}

// Whether the body could go on at `end`, though nothing says so.
fn Run.may_end_at(self, end: Size) -> Bool {
  (last, next) = (@lines[end - 1].text, @lines[end].text)
  not prose.ends_in_mid_clause(last)
    and not prose.is_address(prose.first_word(next))
    and (@is_sentence_open() or not prose.starts_lower(next))
}

// Whether there's cause to think that a run which reads as one paragraph has the body from `end`.
fn Run.may_hold_body(self, end: Size) -> Bool {
  overleaf = match @stop {
    :turn(overleaf) => overleaf
    :called_within => return true
    else => return false
  }

  if is_like_citation(@lines[end - 1].text) { return true }
  if overleaf.is_empty() { return @span == :several_pages }

  // Among full pages, only the last is likely to be short enough to fit.
  is_too_short = @lines.size < fewest_lines_a_full_page <= @body.size
  not is_too_short and (@span == :several_pages or @is_in_mid_sentence())
}

// Whether the line before `end` could be a note's last.
fn Run.closes(self, end: Size) -> Bool { not (@wraps(end - 1) or (end > 1 and @is_title(end - 1))) }

fn Run.stops_short_and_ends(self, end: Size) -> Bool {
  prose.ends_in_stop_or_address(@lines[end - 1].text) and not @reaches_margin(end - 1)
}

// A heading, or a header that wasn't removed.
fn Run.is_title(self, row: Size) -> Bool {
  text = @lines[row].text
  breaks.is_like_title(text)
    and not (@reaches_margin(row) or prose.ends_in_stop_or_address(text) or is_like_citation(text))
    and (row == 0 or not (@wraps(row - 1) or lists.has_marker(text)))
}

fn Run.wraps(self, row: Size) -> Bool {
  text = @lines[row].text
  prose.ends_in_mid_clause(text)
    or (@reaches_margin(row) and not prose.ends_in_stop_or_address(text))
}

// Either test will do, since the next line may be the note's or the body's.
fn Run.reaches_margin(self, row: Size) -> Bool {
  line = @lines[row]
  is_nearly_full(line, @measure)
    or (@lines.get(row + 1) is some(next) and is_full(line, next, @measure))
}

fn Run.has_marker(self) -> Bool { lists.has_marker(@lines[0].text) }

fn Run.is_in_list(self) -> Bool {
  @body.last_items(most_lines_an_item)
    .any(line => lists.are_marked_alike(line.text, @lines[0].text))
}

// A list doesn't start in the middle of a sentence.
fn Run.may_be_item(self) -> Bool {
  @has_marker() and (@is_in_list() or not @is_in_mid_sentence())
}

fn Run.is_sentence_open(self) -> Bool {
  @body.last() is some(line) and prose.leaves_sentence_open(line.text)
}

// A heading or an item may have no stop, but it seldom fills its line.
fn Run.is_in_mid_sentence(self) -> Bool {
  @body.last() is some(line)
    and not prose.ends_in_stop(line.text)
    and is_nearly_full(line, @measure)
}

fn goes_on(text: Str) -> Bool {
  prose.starts_lower(text)
    and not lists.has_marker(text)
    and not prose.is_address(prose.first_word(text))
}

// As "Hale, History, p 12" and "see Hale (1990)" are, which often have no stop.
pub fn is_like_citation(text: Str) -> Bool {
  prose.last_char(text) is some('0'..='9' | ')')
    and (text.has(',')
      or text.has('(')
      or text.words().any(word => word.trim_suffix(".") is "p" | "pp"))
}
