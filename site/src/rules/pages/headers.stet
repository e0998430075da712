// Decides which lines to remove: the pages' numbers, and the running headers and footers that come
// back whenever a page turns. Start with paging.stet, which finds the turns and maps this folder.
import ../decisions { Guess, unsure }
import ../reading/lines { Line, has_form_feeds }
import ./counts { Number, fewest_lines_a_full_page }
import ./false_headers { opens_like_heading_or_caption }
import ./footers_or_headings
import ./number_lines { interrupts_sentence, shape_of }
import ./numbered_headers { is_common_in_mid_page, maybe_title }
import ./paging { Numbering, Paging, find_paging }
import ./repeats { first_tellings, most_lines_in_margins }

// Lines that are judged together, since they're the same apart from their numbers. `marks` are
// those of their numbers that count the pages.
pub data Header { is_page_number: Bool, guesses: Map<Size, Guess>, marks: List<Number> }

pub fn find_headers(lines: [Line]) -> List<Header> {
  Paging { found, are_numbered, repeats, series, pages } = take find_paging(lines)
  page_marks = Set.of(pages.marks.map(mark => mark.line))
  has_page_marks = page_marks.size >= 2 or are_numbered or has_form_feeds(lines)

  // A number that doesn't count up may still be a page's, unless that page already has one.
  strays = number_lines.lone_numbers(lines, series).map(number => number.line).filter(at => {
    found.get(at)?.is_sure != true
      and not series.has(at)
      and not any near in max(0, at - 2)..=at + 2 { page_marks.has(near) }
  })

  var guesses = numbered_headers.judge(lines, pages.marks, found)
  judged = if has_page_marks {
    settled = guesses.filter((_, guess) => guess.is_sure).keys()
    judge_by_turns(lines, repeats, page_marks, strays + settled)
  } else {
    guess_without_turns(lines, repeats, page_marks, strays)
  }

  for repeat in judged {
    for at, guess in repeat { guesses[at] = guess }
  }

  doubt_if_headings(edit guesses, lines, found, pages)

  var numbers = pages.removals
  for at in strays {
    if (at > 0 and guesses.has(at - 1)) or guesses.has(at + 1) {
      numbers[at] = unsure(true, "It stands alone beside a running header.")
    }
  }

  marks = Map.of(pages.marks, mark => (mark.line, mark))
  groups = guesses.keys().sorted().group_by(at => shape_of(lines[at].text)).values()
  var headers = groups.map(places => Header {
    is_page_number: false,
    guesses: Map.of(places, at => (at, guesses[at])),
    marks: places.filter_map(at => marks.get(at)),
  })

  if not numbers.is_empty() {
    headers.insert(0, Header {
      is_page_number: true,
      guesses: numbers,
      marks: pages.marks.filter(mark => numbers.has(mark.line)),
    })
  }

  headers
}

// Where the pages' only numbers are in lines that could be headings, all that goes by them is a
// close call. Form feeds mark the turns anyway, so with those it's just the lines themselves.
fn doubt_if_headings(
  edit guesses: Map<Size, Guess>,
  lines: [Line],
  found: Map<Size, Guess>,
  pages: Numbering,
) {
  in_headers = pages.marks.filter(mark => not found.has(mark.line))
  if in_headers.is_empty() or pages.removals.any((_, guess) => guess.is_sure) { return }
  if not footers_or_headings.may_be_headings(lines, in_headers) { return }

  if not has_form_feeds(lines) {
    for at in guesses.filter((_, guess) => guess.is_sure).keys() {
      guesses[at] = unsure(true, "It comes back beside a line that may be a footer or a heading.")
    }
  }

  for mark in in_headers {
    guesses[mark.line] = unsure(true, "It counts up as page numbers do, but it may be a heading.")
  }
}

// The lines in `start..end`.
data LineRun { start: Size, end: Size }

fn LineRun.lines(self) -> List<Size> { List<Size>.filled_by(@end - @start, i => @start + i) }

// The unbroken runs of these lines that are short enough to be a footer and a header.
fn runs_of(places: [Size]) -> List<LineRun> {
  var runs = List<LineRun>()
  for at in places.sorted() {
    if edit runs.last() is some(run) and at <= run.end {
      run.end = at + 1
    } else {
      runs.push(LineRun { start: at, end: at + 1 })
    }
  }

  runs.filter(run => run.end - run.start <= most_lines_in_margins)
}

// A turn that has no page number or form feed to mark it is the text's start or its end.
data Turn { start: Size, is_marked: Bool }

// A line stands at a turn only if all between it and the turn goes too. So once a repeated line
// is found to stay, the others are judged again without it.
fn judge_by_turns(
  lines: [Line],
  take repeats: List<List<Size>>,
  page_marks: Set<Size>,
  also_removed: [Size],
) -> List<Map<Size, Guess>> {
  loop {
    var turns = Map<Size, Turn>()
    for run in runs_of(page_marks.keys() + also_removed + repeats.flatten()) {
      is_marked = run.lines().any(at => page_marks.has(at) or lines[at].is_beside_form_feed())
      if is_marked or run.start == 0 or run.end == lines.size {
        for at in run.lines() { turns[at] = Turn { start: run.start, is_marked } }
      }
    }

    turn_count = Set.of(turns.values()).size
    judged = repeats.map(places => judge_repeat(lines, places, turns, turn_count))
    if judged.all(guesses => not guesses.is_empty()) { return judged }
    repeats.retain(places => not judge_repeat(lines, places, turns, turn_count).is_empty())
  }
}

// `turns` has the turn of each line that stands at one.
fn judge_repeat(
  lines: [Line],
  places: [Size],
  turns: Map<Size, Turn>,
  turn_count: Int,
) -> Map<Size, Guess> {
  at_turns = places.filter(at => turns.has(at))
  seen = Set.of(at_turns.map(at => turns[at]))
  marked = seen.count(turn => turn.is_marked)
  if seen.size < 2 or marked == 0 or first_tellings(lines, at_turns).size < 2 { return Map() }

  // In a long text, a line that's common in mid-page falls at a few turns by chance.
  in_mid_page = places.size - at_turns.size
  if in_mid_page > at_turns.size and seen.size * 2 <= turn_count { return Map() }

  Map.of(at_turns, at => {
    guess = if not turns[at].is_marked {
      maybe_title()
    } else if is_common_in_mid_page(at_turns, places) {
      unsure(true, "It comes back where the page turns, but also in mid-page.")
    } else {
      Guess { is_yes: true, is_sure: marked >= 2, why: "It comes back where the page turns." }
    }

    (at, guess)
  })
}

// With nothing to say where pages turn, they may do so wherever repeated lines land in the middle
// of a sentence without being part of it.
fn guess_without_turns(
  lines: [Line],
  repeats: [List<Size>],
  page_marks: Set<Size>,
  strays: [Size],
) -> List<Map<Size, Guess>> {
  runs = runs_of(page_marks.keys() + strays + repeats.flatten()).filter(run => {
    run.lines().any(at => page_marks.has(at)) or intrudes(lines, run)
  })

  margins = Set.of(runs.flat_map(run => run.lines()))
  repeats.map(places => guess_repeat(lines, places, margins))
}

// A line as wide as the one before it may simply be the sentence's next.
fn intrudes(lines: [Line], run: LineRun) -> Bool {
  interrupts_sentence(lines, run.start, run.end)
    and lines[run.start].text.size * 10 < lines[run.start - 1].text.size * 9
}

fn guess_repeat(lines: [Line], places: [Size], margins: Set<Size>) -> Map<Size, Guess> {
  in_margins = places.count(at => margins.has(at))
  firsts = first_tellings(lines, places)
  sightings = firsts.count(at => margins.has(at) or at <= 1 or at + 2 >= lines.size)
  if in_margins > 0 and sightings >= 2 and sightings * 3 >= firsts.size {
    guess = unsure(true, "It comes back in mid-sentence, where a page may have turned.")
    return Map.of(places, at => (at, if margins.has(at) { guess } else { maybe_title() }))
  }

  if firsts.size < 3 or opens_like_heading_or_caption(lines[places[0]].text) { return Map() }
  if not is_roughly_periodic(places) { return Map() }
  Map.of(places, at => (at, unsure(true, "It comes back at even intervals.")))
}

// This is looser than `counts.are_even`, and every removal that rests on it is a close call.
fn is_roughly_periodic(places: [Size]) -> Bool {
  gaps = List.filled_by(places.size - 1, i => places[i + 1] - places[i])
  (some(least), some(most)) = (gaps.min(), gaps.max()) else return false
  least >= fewest_lines_a_full_page and most * 2 <= least * 3
}
