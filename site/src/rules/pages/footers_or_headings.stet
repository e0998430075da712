// Weighs the repeated lines that count up against each other. A footer such as "Annual Survey 2"
// and a heading such as "Phase 2 of the works" look alike, but the pages have only one count.
import ../notes/note_marks { opening_of }
import ../paragraphs/lists
import ../reading/lines { Line }
import ../reading/prose
import ./counts { Number, are_even, fewest_lines_a_full_page, gaps_between, most_lines_a_page }

// So many repeated lines may stand on each side of a page's number, and as many of footnotes above.
const most_lines_beside = 5
const turns_to_measure = 4

// The numbers in one repeated line. `weight` is how much there is to say that they're the pages',
// and `share` is how many in a hundred break into a sentence.
data Rival { numbers: List<Number>, weight: Int, share: Int }

// A number that's believed to be a page's, and whether any in its count breaks into a sentence.
data Believed { number: Number, is_firm: Bool }

// Each of `rising` is the numbers in one repeated line. This gives those that no likelier line
// shows to be in mid-page. The `pairs` are too short to number the pages, but they may show up a
// line that has little to say for it.
pub fn likeliest(lines: [Line], rising: [List<Number>], pairs: [List<Number>]) -> List<Number> {
  if rising.is_empty() { return [] }
  repeated = repeated_lines(lines, (rising + pairs).flatten())
  rivals = (rising + pairs).map(numbers => Rival(numbers, lines, repeated))
  ranked = rivals
    .filter(it => it.numbers.size > 2 or it.share > 0)
    .sorted_by(it => (-it.weight, -it.share))

  var turns = List<Believed>()
  for peers in ranked.chunks_by(it => (it.weight, it.share)) {
    for rival in peers.filter(it => not it.is_shown_up(turns, repeated)) {
      turns.append(rival.numbers.map(number => Believed { number, is_firm: rival.share > 0 }))
    }

    turns.sort_by(turn => turn.number.line)
  }

  believed = Set.of(turns.map(turn => turn.number))
  rising.flatten().filter(number => believed.has(number))
}

// Whether all of these could as well be headings. A heading never breaks into a sentence, and never
// has a form feed right below it.
pub fn may_be_headings(lines: [Line], numbers: [Number]) -> Bool {
  repeated = repeated_lines(lines, numbers)
  not numbers.any(it => {
    lines[it.line].precedes_form_feed or is_in_sentence(lines, it.line, repeated)
  })
}

// The lines that may be in a margin: those that have these `numbers`, and those that come again
// word for word and don't carry on a sentence.
fn repeated_lines(lines: [Line], numbers: [Number]) -> Set<Size> {
  var repeated = Set.of(numbers.map(number => number.line)), firsts = Map<Text, Size>()
  for at, line in lines {
    first = firsts.get_or_insert(line.text, at)
    if first != at and not prose.starts_lower(line.text) { repeated.extend([first, at]) }
  }

  repeated
}

// The rest of the margins, and the page's footnotes, may break into the sentence too.
fn is_in_sentence(lines: [Line], at: Size, repeated: Set<Size>) -> Bool {
  var start = at, end = at + 1
  while 0 < start and at - start < most_lines_beside and repeated.has(start - 1) { start -= 1 }
  while end - at <= most_lines_beside and repeated.has(end) { end += 1 }

  above = lines[..start].last_items(most_lines_beside)
  (some(last), some(next)) = (above.last(), lines.get(end)) else return false
  prose.starts_lower(next.text)
    and not lists.has_marker(next.text)
    and (not prose.ends_in_stop(last.text) or above.any(it => opening_of(it.text) is not none))
}

fn Rival.new(numbers: [Number], lines: [Line], repeated: Set<Size>) -> Rival {
  in_sentences = numbers.count(it => is_in_sentence(lines, it.line, repeated))
  var weight = weight_of_even_pages(numbers)
  if in_sentences > 0 and numbers.size > 2 { weight += 2 }
  if numbers.last()?.line == lines.size - 1 { weight += 1 }
  Rival { numbers, weight, share: (in_sentences * 100).ceil_div(numbers.size) }
}

// Pages of one length weigh 2. If there are only two, that may well be chance.
fn weight_of_even_pages(numbers: [Number]) -> Int {
  gaps = gaps_between(numbers)
  if gaps.size < 2 or not are_even(gaps, gaps[0]) { return 0 }
  if gaps.size > 2 { 2 } else if gaps[0] >= fewest_lines_a_full_page { 1 } else { 0 }
}

// Whether these `turns` show that it doesn't count the pages. A heading may fall beside a turn by
// chance, so it's judged by its other sightings.
fn Rival.is_shown_up(self, turns: [Believed], repeated: Set<Size>) -> Bool {
  // One footer may be found twice, by its words and by its shape.
  if @numbers.any(it => around(turns, it, 1).any(turn => turn.number == it)) { return false }

  // Another part of the text may be numbered in its own way, if that has as much to show.
  apart = @numbers.filter(number => not is_beside_turn(number, turns, repeated))
  is_disputed = apart.any(number => {
    nearest = around(turns, number, 1)
    is_one_count(nearest) or (@share == 0 and nearest.any(turn => turn.is_firm))
  })

  is_disputed and apart.count(number => is_in_mid_page(number, turns)) * 2 >= apart.size
}

fn is_in_mid_page(number: Number, turns: [Believed]) -> Bool {
  nearest = around(turns, number, 1)
  if is_one_count(nearest) {
    return not (nearest[0].number.value < number.value < nearest[1].number.value)
  }

  page = longest_page(around(turns, number, turns_to_measure))
  nearest.any(turn => (turn.number.line - number.line).abs() <= most_lines_a_page)
    and not nearest.any(turn => carries_on(turn.number, number, page))
}

fn is_one_count(turns: [Believed]) -> Bool {
  turns is [upper, lower] and pages_between(upper.number, lower.number) is not none
}

// So many turns on each side of a number.
fn around(turns: [Believed], number: Number, count: Int) -> [Believed] {
  next = turns.partition_point(turn => turn.number.line < number.line)
  turns[max(0, next - count)..min(turns.size, next + count)]
}

fn is_beside_turn(number: Number, turns: [Believed], repeated: Set<Size>) -> Bool {
  around(turns, number, 1).any(turn => {
    (upper, lower) = (min(number.line, turn.number.line), max(number.line, turn.number.line))
    lower - upper <= most_lines_beside and every at in upper..lower { repeated.has(at) }
  })
}

fn longest_page(turns: [Believed]) -> Int {
  var longest = 0
  for i in 1..turns.size {
    (upper, lower) = (turns[i - 1].number, turns[i].number)
    pages = pages_between(upper, lower) else continue
    longest = max(longest, (lower.line - upper.line) / pages)
  }

  longest
}

// This is none if the count breaks between the two. A page may have its number at its head and at
// its foot, or not at all.
fn pages_between(upper: Number, lower: Number) -> Int? {
  pages = max(1, lower.value - upper.value)
  is_near = upper.value <= lower.value
    and pages <= 2
    and lower.line - upper.line <= pages * most_lines_a_page
  if is_near { pages } else { none }
}

// Whether `other` leads into a count or follows from it, with half a `page` or more for each step.
fn carries_on(number: Number, other: Number, page: Int) -> Bool {
  (upper, lower) = if number.line < other.line { (number, other) } else { (other, number) }
  steps = lower.value - upper.value
  0 < steps <= (lower.line - upper.line) * 2 / max(1, page)
}
