// Finds the lines that come back with only their numbers changed, and so may be running headers.
import ../decisions { Guess }
import ../paragraphs/lists
import ../reading/lines { Line, is_at_edge }
import ../reading/prose
import ./counts { Number, fewest_lines_a_page }
import ./false_headers { are_headings_or_captions, opens_like_heading_or_caption }
import ./number_lines { numbers_in, shape_of }

// A longer run of repeated lines is a repeated passage, and not a footer followed by a header.
pub const most_lines_in_margins = 6

// Gives the places of each line that comes back, at least a page apart. Of two that are closer, the
// one at the page's edge is taken, or else the first.
pub fn find_repeats(
  lines: [Line],
  numbers: Map<Size, Guess>,
  are_numbered: Bool,
) -> List<List<Size>> {
  var by_shape = Map<Text, List<Size>>()
  for at, line in lines {
    if numbers.has(at) or not could_be_header(line.text) { continue }
    edit places = by_shape.get_or_insert(shape_of(line.text), [])
    if places.last() is some(last) and at - last < fewest_lines_a_page {
      if not (numbers.has(at - 1) or numbers.has(at + 1) or is_at_edge(lines, at)) { continue }
      _ = places.pop()
    }

    places.push(at)
  }

  by_shape.values().filter(places => {
    steady = rises(lines, places).count(rise => rise is some(0..=4))
    is_heading = are_headings_or_captions(lines, places, at => {
      not are_numbered and at > 0 and not prose.ends_in_stop(lines[at - 1].text)
    })

    places.size >= 2
      and steady * 2 >= places.size - 1
      and not is_heading
      and first_tellings(lines, places).size >= 2
  })
}

// For each sighting after the first, how far its number has gone up since the one before. That's
// none if several numbers changed, as they do between the rows of a table.
fn rises(lines: [Line], places: [Size]) -> List<Int?> {
  numbers = places.map(at => numbers_in(lines[at].text))
  List.filled_by(places.size - 1, i => rise(numbers[i], numbers[i + 1]))
}

fn rise(before: [Int], after: [Int]) -> Int? {
  if before.size != after.size { return none }
  match List.filled_by(before.size, i => after[i] - before[i]).filter(change => change != 0) {
    [] => 0
    [change] => change
    else => none
  }
}

// The numbers in a repeated line that go up as the pages' do, if any. A word and a number, such as
// "Example 3", is more likely a heading. Two sightings never mark turns, so any two are given.
pub fn rising_numbers(lines: [Line], places: [Size]) -> List<Number> {
  text = lines[places[0]].text
  if (places.size > 2 and text.count(" ") < 2) or opens_like_heading_or_caption(text) { return [] }
  steps = rises(lines, places).map(rise => rise is some(1 | 2))
  is_steady = places.size == 2 or steps.count(it => it) * 3 >= places.size * 2
  if prose.ends_in_stop(text) or not is_steady { return [] }

  step = steps.find(true) else return []
  (before, after) = (numbers_in(lines[places[step]].text), numbers_in(lines[places[step + 1]].text))
  which = before.common_prefix(after).size
  places.filter_map(at => Number { line: at, value: try numbers_in(lines[at].text).get(which) })
}

fn could_be_header(text: Str) -> Bool {
  is_mid_sentence = prose.starts_lower(text) and not prose.is_address(prose.first_word(text))
  is_like_note =
    prose.ends_in_stop(text) and not prose.starts_upper(text) and not text.contains("©")
  is_figure = number_lines.lone_value(text) is not none or number_lines.is_labeled(text)
  not (is_mid_sentence
    or is_like_note
    or is_figure
    or prose.is_ornament(text)
    or lists.has_marker(text))
}

// Leaves out each sighting that has the same lines above it, or below it, as an earlier one. It's
// part of a passage that has come again, and so is no sign of a header.
pub fn first_tellings(lines: [Line], places: [Size]) -> List<Size> {
  var firsts = List<Size>(), aboves = Set<List<Text>>(), belows = Set<List<Text>>()
  for at in places {
    above = lines[..at].last_items(most_lines_in_margins).map(line => line.text)
    below = lines[at + 1..].first_items(most_lines_in_margins).map(line => line.text)
    if not (aboves.has(above) or belows.has(below)) { firsts.push(at) }

    // One line over and over, as on a ruled form, isn't a passage.
    if Set.of(above).size > 1 { aboves.add(above) }
    if Set.of(below).size > 1 { belows.add(below) }
  }

  firsts
}
