// Finds the headers that go with the page's number on three pages, running or alternate. Where they
// stand is evidence enough, so it doesn't matter how they start.
import unicode
import ../decisions { Guess, sure, unsure }
import ../paragraphs/lists
import ../reading/lines { Line, is_at_edge }
import ../reading/prose
import ./counts { Number, counts_up }
import ./false_headers { are_headings_or_captions, is_word_and_number }
import ./number_lines { interrupts_sentence }

// Other sightings may come between those on one page and the next.
const most_sightings_apart = 3

// For each line that may end in the page's number, gives the numbers that it's seen with.
pub fn ending_numbers(
  lines: [Line],
  found: Map<Size, Guess>,
  are_numbered: Bool,
) -> List<List<Number>> {
  var by_words = Map<Text, List<Number>>()
  for at, line in lines {
    (words, some(last)) = line.text.cut_last(' ') else continue
    value = number_lines.lone_value(last) else continue
    if not found.has(at)
        and not number_lines.is_labeled(line.text)
        and words.chars.any(unicode.is_letter) {
      by_words.get_or_insert(words, []).push(Number { line: at, value })
    }
  }

  by_words.values().filter(numbers => {
    places = numbers.map(number => number.line)
    on_three_pages(numbers).size * 2 > numbers.size
      and not are_headings_or_captions(
        lines,
        places,
        at => not are_numbered and interrupts_sentence(lines, at, at + 1),
      )
  })
}

// `marks` are the pages' numbers. Those that weren't `found` on lines of their own are in headers.
pub fn judge(lines: [Line], marks: [Number], found: Map<Size, Guess>) -> Map<Size, Guess> {
  var guesses = Map<Size, Guess>(), pages = Map<Size, Int>()
  for mark in marks {
    if mark.line > 0 { pages[mark.line - 1] = mark.value }
    if mark.line + 1 < lines.size { pages[mark.line + 1] = mark.value }
    if found.has(mark.line) { continue }

    is_doubtful = is_like_body(lines[mark.line].text)
    guesses[mark.line] = guess(is_doubtful, "It comes back with the page’s number in it.")
  }

  var by_text = Map.of(pages.keys(), at => (lines[at].text, List<Size>()))
  for at, line in lines {
    if not found.has(at) and edit by_text.get(line.text) is some(places) { places.push(at) }
  }

  for text, places in by_text {
    running = on_three_pages(places.filter_map(at => Number { line: at, value: try pages.get(at) }))
    if running.is_empty() or number_lines.lone_value(text) is not none { continue }

    // A line that's common in mid-page may fall beside other pages' numbers by chance.
    at_turns = places.filter(at => pages.has(at) or is_at_edge(lines, at))
    is_common = is_common_in_mid_page(at_turns, places)
    for at in at_turns.filter(at => running.has(at) or not is_common) {
      guesses[at] = if pages.has(at) {
        guess(is_common or is_like_body(text), "It comes back beside the page’s number.")
      } else {
        maybe_title()
      }
    }
  }

  guesses
}

// The lines whose numbers are among three pages running, or three alternate pages.
fn on_three_pages(numbers: [Number]) -> Set<Size> {
  var found = Set<Size>()
  for i, middle in numbers {
    nearby =
      numbers[max(0, i - most_sightings_apart)..min(numbers.size, i + most_sightings_apart + 1)]
    for step in [1, 2] {
      before = nearby.last_where(it => middle.value - it.value == step and counts_up(it, middle))
        else continue
      after = nearby.first_where(it => it.value - middle.value == step and counts_up(middle, it))
        else continue
      found.extend([before.line, middle.line, after.line])
    }
  }

  found
}

fn is_like_body(text: Str) -> Bool {
  prose.ends_in_stop(text)
    or is_word_and_number(text)
    or (prose.starts_lower(text) and text.has(' '))
    or lists.item_marker_of(text)?.char_count() == 1
}

fn guess(is_doubtful: Bool, why: Str) -> Guess {
  if is_doubtful { unsure(true, "{why} But it may belong to the body.") } else { sure(true, why) }
}

pub fn is_common_in_mid_page(at_turns: [Size], places: [Size]) -> Bool {
  at_turns.size * 3 < places.size * 2
}

pub fn maybe_title() -> Guess {
  unsure(true, "It matches a running header, but here it may be a title.")
}
