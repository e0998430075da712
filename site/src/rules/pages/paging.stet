// Finds where the pages turn. A page's number may be a *label* such as "Page 3", a *bare* "3", or
// part of a header such as "Annual Survey 3", and the body may have lines that look like all three.
//
// `find_paging` takes these passes, in order:
//
// 1. Pick the labels that are the pages' own. labels.stet reads them, label_counts.stet weighs
//    their counts, and own_labels.stet chooses.
// 2. Guess which bare numbers may be a page's (number_lines.stet).
// 3. Find the lines that come back (repeats.stet), and the numbers that rise in them (repeats.stet
//    and numbered_headers.stet). false_headers.stet keeps headings and captions out.
// 4. Set aside the numbers of paragraphs and rows (body_series.stet), by a first look at the turns
//    (likely_turns.stet). If there are any, pass 2 is taken again without them.
// 5. Pick the bare numbers that stand at turns (bare_numbers.stet).
// 6. Pick the headers that count the pages (header_counts.stet), and of several, the likeliest
//    (footers_or_headings.stet). If there are any, pass 5 is taken again beside them.
//
// Passes 2 to 6 are `paging_by`, which may run twice. Unless the labels have a firm count, pass 1
// weighs them against a trial run that has no labels.
//
// The passes share counts.stet, which has a `Number` and how a count goes up; surroundings.stet,
// whose `Numeral` is a number with what the lines around it say; and chains.stet, which links
// numerals into pages. Afterwards, headers.stet judges the repeated lines by the turns.
import ../decisions { Guess, unsure }
import ../reading/lines { Line, has_form_feeds }
import ./bare_numbers { chains_at_turns }
import ./body_series { SeriesRole, find_series }
import ./counts { Number }
import ./header_counts
import ./labels { read_labels }
import ./likely_turns { LikelyTurns, marked_turns }
import ./number_lines
import ./numbered_headers
import ./own_labels { own_labels }
import ./repeats { find_repeats, rising_numbers }
import ./surroundings { read_numerals }

pub data Paging {
  // The first guess at each number that has a line to itself, and whether any of those is sure.
  found: Map<Size, Guess>,
  are_numbered: Bool,
  // The places of each line that comes back.
  repeats: List<List<Size>>,
  // The numbers of the body's paragraphs and rows.
  series: Map<Size, SeriesRole>,
  pages: Numbering,
}

// `marks` are the numbers that say where pages turn, in order. `removals` has the numbers to remove
// that have a line to themselves.
pub data Numbering { marks: List<Number>, removals: Map<Size, Guess> }

pub fn find_paging(lines: [Line]) -> Paging {
  labels = read_labels(lines)
  own = own_labels(lines, labels, () => paging_by(lines, []).pages.marks)
  var paging = paging_by(lines, if own.lead { own.guesses.keys().sorted() } else { [] })

  // Labels that don't lead were kept out of the other passes, and only fill out their count.
  for label in labels {
    at = label.numeral.line
    guess = own.guesses.get(at) else continue
    if not own.lead { paging.pages.marks.push(label.numeral.number()) }
    paging.found[at] = guess
    paging.pages.removals[at] = guess
  }

  paging.pages.marks.sort_by(mark => mark.line)
  paging
}

// Passes 2 to 6. Only the `labels` on these lines mark turns.
fn paging_by(lines: [Line], labels: [Size]) -> Paging {
  var found = number_lines.find_page_numbers(lines, labels)
  are_numbered = found.any((_, guess) => guess.is_sure)
  repeats = find_repeats(lines, found, are_numbered)
  rising = numbered_headers.ending_numbers(lines, found, are_numbered)
    + repeats.map(places => rising_numbers(lines, places))

  // A page's number may have been hidden by a paragraph's or a row's beside it.
  series = series_in(lines, found, rising)
  if not series.is_empty() {
    found = number_lines.find_page_numbers(lines, labels, series)
  }

  pages = numbering_of(lines, found, series, rising)
  Paging { found, are_numbered, repeats, series, pages }
}

// Pass 4 finds the lines that number the body's paragraphs or rows, over more than one page.
fn series_in(
  lines: [Line],
  found: Map<Size, Guess>,
  rising: [List<Number>],
) -> Map<Size, SeriesRole> {
  labeled = found.keys().filter(at => number_lines.is_labeled(lines[at].text))
  numerals = read_numerals(lines, Set.of(labeled), Map())
  find_series(numerals, LikelyTurns(numerals, labeled + marked_turns(lines, rising)))
}

// Passes 5 and 6 settle which numbers are the pages'. Those that were `found` have a line to
// themselves, and each of `rising` is the numbers in the sightings of one repeated line.
fn numbering_of(
  lines: [Line],
  found: Map<Size, Guess>,
  series: Map<Size, SeriesRole>,
  rising: [List<Number>],
) -> Numbering {
  alone = found.keys().sorted().filter_map(at => {
    text = lines[at].text
    value = number_lines.lone_value(text) else try number_lines.numbers_in(text).first()
    Number { line: at, value }
  })

  var removals = found.filter((at, _) => number_lines.is_labeled(lines[at].text))
  labeled = alone.filter(number => removals.has(number.line))

  // Bare numbers may dispute those in headers. If they don't, they're judged again beside them.
  var chains = chains_at_turns(lines, found, series, labeled)
  in_headers = header_counts.counted_in_headers(lines, found, labeled, chains, rising)
  others = (labeled + in_headers).sorted_by(number => number.line)
  if not in_headers.is_empty() { chains = chains_at_turns(lines, found, series, others) }

  has_other_marks = not others.is_empty() or has_form_feeds(lines)
  if chains.is_empty() and not has_other_marks {
    // Nothing says where pages turn, so they may do so at any of the numbers.
    guesses = Map.of(alone, number => (number.line, doubted(found[number.line])))
    return Numbering { marks: alone, removals: guesses }
  }

  for chain in chains {
    is_like_table = chain.is_like_table() and not has_other_marks
    for numeral in chain.numerals {
      guess = found.get(numeral.line) else continue
      has_total = number_lines.numbers_in(lines[numeral.line].text).size > 1  // As "3 of 40" has.
      is_doubtful = (is_like_table and not has_total) or chain.doubtful.has(numeral.line)
      removals[numeral.line] = if is_doubtful { doubted(guess) } else { guess }
    }
  }

  marks = alone.filter(number => removals.has(number.line)) + in_headers
  Numbering { marks: marks.sorted_by(number => number.line), removals }
}

fn doubted(guess: Guess) -> Guess {
  if not guess.is_sure { return guess }
  unsure(true, "It counts up as page numbers do, but it may belong to a table or a formula.")
}
