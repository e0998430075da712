// Finds the footnotes on each page. A line that opens with a label is a `Candidate`
// (note_pages.stet). note_starts.stet judges whether it opens a footnote, and note_ends.stet where
// that ends. Both keep out the lines that false_notes.stet recognizes.
import ../decisions { Guess, unsure }
import ../pages/counts { Number }
import ../reading/contents { is_contents_line }
import ../reading/lines { Line }
import ./dates { is_wrapped_date }
import ./entries { numbered_lists }
import ./false_notes { NoteAbove, is_caption_below, is_next_note, lookalike_at, numbered_headings }
import ./note_marks { is_next_label, is_starred_prose, opening_of }
import ./note_pages { Calls, Candidate, Page }
import ./note_starts { has_later_rival, start_of }
import ./page_spans { spans_of }

pub data Note { label: Text, lines: List<Size>, guess: Guess } where guess.is_yes and lines.size > 0

// A note has no line of a table of contents, and doesn't open with an asterisk and plain prose.
pub spec fn may_be_in_note(text: Str, is_first: Bool) -> Bool {
  not is_contents_line(text) and not (is_first and is_starred_prose(text))
}

// Whether each of these lines comes right after the one before.
pub spec fn is_unbroken(places: [Size]) -> Bool {
  every i in 1..places.size { places[i] == places[i - 1] + 1 }
}

pub spec fn spares_body(note: Note, lines: [Line]) -> Bool {
  every i, at in note.lines { at < lines.size and may_be_in_note(lines[at].text, i == 0) }
}

spec fn spares_captions(note: Note, lines: [Line]) -> Bool {
  every i in 1..note.lines.size {
    not is_caption_below(lines[note.lines[i - 1]].text, lines[note.lines[i]].text)
  }
}

// A heading is in a note only as its first line, right below the note before it in the count.
spec fn spares_headings(notes: [Note], headings: Set<Size>) -> Bool {
  every k, note in notes {
    has_none_inside(note, headings)
      and (not headings.has(note.lines[0]) or (k > 0 and is_right_below(note, notes[k - 1])))
  }
}

spec fn has_none_inside(note: Note, places: Set<Size>) -> Bool {
  every i in 1..note.lines.size { not places.has(note.lines[i]) }
}

spec fn is_right_below(note: Note, above: Note) -> Bool {
  above.lines.last() == note.lines[0] - 1 and is_next_label(above.label, note.label)
}

// Each page is the positions of its lines, without its headers. `marks` are the pages' numbers, in
// order, and `measure` is a full line's width.
pub fn find_notes(lines: [Line], pages: [List<Size>], marks: [Number], measure: Int) -> List<Note> {
  claim every note in result { spares_body(note, lines) }
  claim every note in result { not is_wrapped_date(lines, note.lines[0]) }
  claim every note in result { spares_captions(note, lines) }
  claim spares_headings(result, numbered_headings(lines, pages, measure))
  claim if every places in pages { is_unbroken(places) } {
    every note in result { is_unbroken(note.lines) }
  }

  var notes = List<Note>()
  spans = spans_of(lines, pages, marks)
  headings = numbered_headings(lines, pages, measure)
  for i, places in pages {
    invariant every note in notes { spares_body(note, lines) }
    invariant every note in notes { not is_wrapped_date(lines, note.lines[0]) }
    invariant every note in notes { spares_captions(note, lines) }
    invariant every note in notes { has_none_inside(note, headings) }
    invariant if every other in pages { is_unbroken(other) } {
      every note in notes { is_unbroken(note.lines) }
    }

    overleaf = if pages.get(i + 1)?.first() is some(at) { lines[at].text } else { "" }
    page = Page {
      lines: places.map(at => lines[at]),
      places,
      labels: places.map(at => opening_of(lines[at].text)?.label),
      lookalikes: List.filled_by(places.size, row => lookalike_at(lines, places, row, headings)),
      measure,
      span: spans[i],
      overleaf,
    }

    add_notes(page, edit notes)
  }

  // An entry with a list's marker is a note only if it's called. A list goes whole, or stays whole.
  openings = Set.of(notes.map(note => note.lines[0]))
  torn = numbered_lists(lines, pages, measure).filter(list => not list.all(at => openings.has(at)))
  staying = Set.of(torn.flatten())
  without_lists(notes, staying, headings)
}

// A heading that was taken for the next note stays too, if the one above it is a list's entry.
fn without_lists(notes: [Note], staying: Set<Size>, headings: Set<Size>) -> List<Note> {
  proved require every note in notes { has_none_inside(note, headings) }
  claim every note in result { notes.has(note) }
  claim spares_headings(result, headings)

  var kept = List<Note>()
  for note in notes {
    at = note.lines[0]
    is_heading = headings.has(at) and not is_next_note(at, note.label, last_of(kept))
    if not staying.has(at) and not is_heading { kept.push(note) }
  }

  kept
}

fn last_of(notes: [Note]) -> NoteAbove? {
  note = try notes.last()
  NoteAbove { label: note.label, last: note.lines[note.lines.size - 1] }
}

spec fn may_lift(page: Page, note: Note) -> Bool {
  (is_unbroken(note.lines) or not is_unbroken(page.places)) and every i, at in note.lines {
    any row, other in page.places {
      lookalike = page.lookalike(row)
      other == at
        and if i == 0 {
          not (lookalike.has_false_label() or lookalike.is_date)
        } else {
          page.places.get(row - 1) == note.lines[i - 1]
            and not (lookalike.is_barrier() or lookalike.is_caption)
        }
    }
  }
}

fn add_notes(page: Page, edit notes: List<Note>) {
  claim every note in notes { (old notes).has(note) or may_lift(page, note) }

  var calls = Calls(), row: Size = 0, body_end: Size = 0, caption_end: Size = 0
  while row < page.lines.size {
    if page.candidate_at(row, calls) is some(candidate)
        and note_of(candidate, body_end, last_of(notes)) is some(note) {
      _ = calls.swap_remove(note.label)
      row += note.lines.size
      notes.push(note)
      caption_end = end_of_caption(page, row)
      continue
    }

    page.add_calls(row, edit calls)
    row += 1

    // A caption among the notes says nothing of whether the body's sentence is finished.
    if row > caption_end { body_end = row }
  }
}

// The row after the lines that a caption at `row` wraps onto, or else `row` itself.
fn end_of_caption(page: Page, row: Size) -> Size {
  if not page.lookalike(row).is_caption { return row }
  var end = row + 1
  while end < page.lines.size and page.wraps(end - 1) { end += 1 }
  end
}

fn note_of(candidate: Candidate, body_end: Size, above: NoteAbove?) -> Note? {
  claim if result is some(note) { may_lift(candidate.page, note) }

  start = try start_of(candidate, body_end, above)
  if has_later_rival(candidate) { return none }

  end = start.estimate.end()
  guess = match end.doubt {
    none => start.guess
    some(:may_go_on_below) =>
      unsure(true, "{start.guess.why} But the lines below may belong to it. If so, lift those too.")
    some(:may_go_on_overleaf) =>
      unsure(true, "It stops in mid-sentence. If it goes on overleaf, lift those lines too.")
  }

  Note { label: candidate.label, lines: candidate.page.places[candidate.row..end.row], guess }
}
