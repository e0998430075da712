// The page's guess at how the document was laid out: its headers, its notes and its measures.
import ./decisions { Guess, sure }
import ./notes/dates { is_wrapped_date }
import ./notes/footnotes { Note, find_notes, is_unbroken, may_be_in_note, spares_body }
import ./notes/note_marks { is_starred_prose }
import ./pages/headers { Header, find_headers }
import ./paragraphs/loose_markers { items_in_company }
import ./reading/contents { is_contents_line }
import ./reading/lines { Line }
import ./reading/measures { local_measures, overall_measure }
import ./reading/prose

// What a blank line means in this text.
pub type Spacing = tight | between_paragraphs | between_lines

pub type Layout {
  pub readonly headers: List<Header>,
  pub readonly notes: List<Note>,
  // The positions of the body's lines, and of the footnotes'.
  pub readonly streams: List<List<Size>>,
  pub readonly spacing: Spacing,
  removals: Map<Size, Guess>,
  lifts: Map<Size, Guess>,
  note_starts: Set<Size>,
  loose_items: Set<Size>,
  measures: List<Int>,
  margins: List<Int>,
}
  claim every _, guess in @lifts { guess.is_yes }

// No line of a table of contents is lifted, and starred prose only as the rest of a note.
pub spec fn Layout.spares(self, at: Size, text: Str) -> Bool {
  not @lifts.has(at)
    or (not is_contents_line(text)
      and (not is_starred_prose(text) or (at > 0 and @lifts.has(at - 1) and @is_inside_note(at))))
}

pub fn Layout.new(lines: [Line]) -> Layout {
  claim every at, line in lines { result.spares(at, line.text) }
  claim every at in 0..lines.size {
    if result.lift_of(at).is_yes and is_wrapped_date(lines, at) { result.is_inside_note(at) }
  }

  headers = find_headers(lines)
  removals =
    Map.of(headers.flat_map(header => header.guesses.map((at, guess) => (at, guess))), pair => pair)
  pages = pages_of(lines, removals)
  kept = pages.flat_map(page => page)
  measure = overall_measure(kept.map(at => lines[at].width))

  marks = headers.flat_map(header => header.marks).sorted_by(mark => mark.line)
  notes = find_notes(lines, pages, marks, measure)
  lifts = lifts_of(notes, lines)
  note_starts = starts_of(notes, lines)
  body = kept.filter(at => not lifts.has(at))

  // A footnote's first line is left out, since its label would pass for a marker.
  var loose_items = items_in_company(lines, body)
  for note in notes {
    loose_items.extend(items_in_company(lines, note.lines[1..]).keys())
  }

  spacing = spacing_of(lines, body)
  streams: List<List<Size>> = [body, lifts.keys()]

  var measures = List.filled(lines.size, measure)
  for stream in streams {
    for i, local in local_measures(stream.map(at => lines[at].width)) {
      measures[stream[i]] = local
    }
  }

  margins = margins_of(lines, pages)
  Layout {
    headers,
    notes,
    streams,
    spacing,
    removals,
    lifts,
    note_starts,
    loose_items,
    measures,
    margins,
  }
}

pub fn Layout.removal_of(self, at: Size) -> Guess {
  @removals.get(at) else sure(false, "It isn’t a page number or a running header.")
}

pub fn Layout.lift_of(self, at: Size) -> Guess {
  @lifts.get(at) else sure(false, "It doesn’t look like part of a footnote.")
}

pub fn Layout.is_inside_note(self, at: Size) -> Bool { @lifts.has(at) and not @note_starts.has(at) }
pub fn Layout.has_loose_marker(self, at: Size) -> Bool { @loose_items.has(at) }
pub fn Layout.measure_at(self, at: Size) -> Int { @measures[at] }
pub fn Layout.margin_at(self, at: Size) -> Int { @margins[at] }

fn lifts_of(notes: [Note], lines: [Line]) -> Map<Size, Guess> {
  proved require every note in notes { spares_body(note, lines) and is_unbroken(note.lines) }
  claim every at, guess in result {
    guess.is_yes
      and at < lines.size
      and may_be_in_note(lines[at].text, at == 0 or not result.has(at - 1))
  }

  var lifts = Map<Size, Guess>()
  for note in notes {
    for i, at in note.lines {
      invariant i == 0 or lifts.has(note.lines[i - 1])

      lifts[at] = note.guess
    }
  }

  lifts
}

fn starts_of(notes: [Note], lines: [Line]) -> Set<Size> {
  proved require every note in notes { spares_body(note, lines) }
  claim every at in result { at < lines.size and not is_starred_prose(lines[at].text) }
  claim every at in result {
    any note in notes { note.lines[0] == at }
  }

  Set.of(notes.map(note => note.lines[0]))
}

fn pages_of(lines: [Line], removals: Map<Size, Guess>) -> List<List<Size>> {
  claim every places in result { is_unbroken(places) }

  var pages = List<List<Size>>(), page = List<Size>()
  for at, line in lines {
    is_turn = removals.has(at) or line.follows_form_feed
    if is_turn and not page.is_empty() { pages.push(replace(edit page, [])) }
    if not removals.has(at) { page.push(at) }
  }

  pages.push(page)
  pages
}

// The left margin of each line's page. Facing pages often have different ones.
fn margins_of(lines: [Line], pages: [List<Size>]) -> List<Int> {
  var margins = List.filled(lines.size, 0)
  for page in pages {
    margin = page.map(at => lines[at].indent).min() else continue
    for at in page { margins[at] = margin }
  }

  margins
}

// Some readers copy a blank line after every line, even in the middle of a sentence.
fn spacing_of(lines: [Line], body: [Size]) -> Spacing {
  var blanks = 0, run_ons = 0, blank_run_ons = 0
  for i in 1..body.size {
    if body[i] != body[i - 1] + 1 { continue }
    (last, next) = (lines[body[i - 1]], lines[body[i]])
    is_run_on = prose.runs_on(last.text, next.text)
    if next.follows_blank { blanks += 1 }
    if is_run_on { run_ons += 1 }
    if is_run_on and next.follows_blank { blank_run_ons += 1 }
  }

  if blank_run_ons >= 2 and blank_run_ons * 2 > run_ons { return :between_lines }
  if blanks >= 2 and blanks * 20 >= body.size { :between_paragraphs } else { :tight }
}
