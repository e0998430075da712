// Finds the running headers and footers: lines that come back whenever a page turns.
import ./decisions { Guess, sure, unsure }
import ./lines { Line }
import ./lists
import ./page_numbers { fewest_lines_a_page, interrupts_sentence, numbers_in, shape_of }
import ./prose

// A longer run of repeated lines is a repeated passage, and not a footer followed by a header.
const most_lines_in_margins = 6
const fewest_lines_between_even_repeats = 15

// Lines that are judged together, since they're the same apart from their numbers.
pub data Header { is_page_number: Bool, guesses: Map<Size, Guess> }

pub fn find_headers(lines: [Line]) -> List<Header> {
  var numbers = page_numbers.find_page_numbers(lines)
  strays =
    page_numbers.lone_numbers(lines).map(number => number.line).filter(at => not numbers.has(at))
  repeats = find_repeats(lines, numbers)
  numbered = repeats.filter(places => counts_pages(lines, places)).flat_map(places => places)
  page_marks = Set.of(numbers.keys() + numbered)
  has_page_marks = page_marks.size >= 2 or lines.any(line => line.follows_form_feed)
  margins = find_margins(lines, page_marks, Set.of(repeats.flat_map(places => places) + strays))

  var headers = repeats.map(places => {
    Header { is_page_number: false, guesses: judge_repeat(lines, places, margins, has_page_marks) }
  })

  beside_headers =
    Set.of(headers.flat_map(header => header.guesses.keys()).flat_map(at => [at - 1, at + 1]))
  for at in strays {
    is_page_numbered = any near in max(0, at - 2)..=at + 2 { page_marks.has(near) }
    if beside_headers.has(at) and not is_page_numbered {
      numbers[at] = unsure(true, "It stands alone beside a running header.")
    }
  }

  headers.insert(0, Header { is_page_number: true, guesses: numbers })
  headers.filter(header => header.guesses.size > 0)
}

// Gives the places of each line that comes back, at least a page apart.
fn find_repeats(lines: [Line], numbers: Map<Size, Guess>) -> List<List<Size>> {
  var by_shape = Map<Text, List<Size>>()
  for at, line in lines {
    if numbers.has(at) or not could_be_header(line.text) { continue }
    edit places = by_shape.get_or_insert(shape_of(line.text), [])
    if places.last() is some(last) and at - last < fewest_lines_a_page { continue }
    places.push(at)
  }

  by_shape.values().filter(places => {
    steady = rises(lines, places).count(rise => rise is some(0..=4))
    places.size >= 2 and steady * 2 >= places.size - 1
  })
}

// For each sighting after the first, how far its number has gone up since the one before. That's
// none if several numbers changed, as they do between the rows of a table.
fn rises(lines: [Line], places: [Size]) -> List<Int?> {
  numbers = places.map(at => numbers_in(lines[at].text))
  List.filled_by(places.size - 1, i => rise(numbers[i], numbers[i + 1]))
}

fn rise(before: [Int], after: [Int]) -> Int? {
  if before.size != after.size { return none }
  match List.filled_by(before.size, i => after[i] - before[i]).filter(change => change != 0) {
    [] => 0
    [change] => change
    else => none
  }
}

// Whether a repeated line has the page's number in it. A word and a number, such as "Example 3",
// is more likely a heading.
fn counts_pages(lines: [Line], places: [Size]) -> Bool {
  text = lines[places[0]].text
  if places.size < 3 or text.count(" ") < 2 or is_numbered_heading(text) { return false }
  not prose.ends_sentence(text)
    and rises(lines, places).count(rise => rise is some(1 | 2)) * 3 >= places.size * 2
}

fn could_be_header(text: Str) -> Bool {
  is_mid_sentence = prose.starts_lower(text) and not prose.is_address(prose.first_word(text))
  is_like_note =
    prose.ends_sentence(text) and not prose.starts_upper(text) and not text.contains("©")
  is_figure = page_numbers.lone_value(text) is not none
  not (is_mid_sentence
    or is_like_note
    or is_figure
    or prose.is_ornament(text)
    or lists.has_marker(text))
}

// Gives the repeated lines that stand where a page turns. A run of them does so if it has a page
// number or a form feed, or if it lands in the middle of a sentence without being part of it.
fn find_margins(lines: [Line], page_marks: Set<Size>, repeated: Set<Size>) -> Set<Size> {
  var margins = Set<Size>(), run = List<Size>()
  for end in 0..=lines.size {
    if page_marks.has(end) or repeated.has(end) {
      run.push(end)
      continue
    }

    start = run.first() else continue
    has_form_feed = lines[start..min(end + 1, lines.size)].any(line => line.follows_form_feed)
    is_turn = has_form_feed or run.any(at => page_marks.has(at)) or intrudes(lines, start, end)
    if is_turn and run.size <= most_lines_in_margins {
      for at in run { margins.add(at) }
    }

    run.clear()
  }

  margins
}

// A line as wide as the one before it may simply be the sentence's next.
fn intrudes(lines: [Line], start: Size, end: Size) -> Bool {
  interrupts_sentence(lines, start, end)
    and lines[start].text.size * 10 < lines[start - 1].text.size * 9
}

fn judge_repeat(
  lines: [Line],
  places: [Size],
  margins: Set<Size>,
  has_page_marks: Bool,
) -> Map<Size, Guess> {
  in_margins = places.filter(at => margins.has(at))
  at_ends = places.filter(at => not margins.has(at) and (at <= 1 or at + 2 >= lines.size))
  sightings = in_margins.size + at_ends.size

  if not in_margins.is_empty() and sightings >= 2 and sightings * 3 >= places.size {
    guess = Guess {
      is_yes: true,
      is_sure: in_margins.size >= 2,
      why: "It comes back where the page turns.",
    }

    var guesses = Map.of(in_margins, at => (at, guess))

    // Where pages are marked, the same words in mid-page are a heading. Elsewhere nobody can tell.
    for at in places {
      if not margins.has(at) and (at_ends.has(at) or not has_page_marks) {
        guesses[at] = unsure(true, "It matches a running header, but here it may be a title.")
      }
    }

    return guesses
  }

  if has_page_marks or places.size < 3 or is_numbered_heading(lines[places[0]].text) {
    return Map()
  }

  if not is_evenly_spaced(places) { return Map() }
  Map.of(places, at => (at, unsure(true, "It comes back at even intervals.")))
}

fn is_numbered_heading(text: Str) -> Bool {
  prose.first_word(text).lower_ascii() is "chapter" | "section" | "part" | "article" | "step"
    | "question" | "figure" | "table"
}

fn is_evenly_spaced(places: [Size]) -> Bool {
  gaps = List.filled_by(places.size - 1, i => places[i + 1] - places[i])
  (some(least), some(most)) = (gaps.min(), gaps.max()) else return false
  least >= fewest_lines_between_even_repeats and most * 2 <= least * 3
}
