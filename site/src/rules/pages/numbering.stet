// Settles which numbers are the pages', whether they're labeled, bare or in a header.
import ../decisions { Guess, unsure }
import ../reading/lines { Line, has_form_feeds }
import ./bare_numbers { chains_at_turns }
import ./body_series { SeriesRole, find_series }
import ./counts { Number }
import ./header_counts
import ./likely_turns { LikelyTurns, marked_turns }
import ./number_lines
import ./surroundings { read_numerals }

// `marks` are the numbers that say where pages turn, in order. `removals` has the numbers to remove
// that have a line to themselves.
pub data Numbering { marks: List<Number>, removals: Map<Size, Guess> }

// The numbers that were `found` have a line to themselves, and each of `rising` is the numbers in
// the sightings of one repeated line.
pub fn numbering_of(
  lines: [Line],
  found: Map<Size, Guess>,
  series: Map<Size, SeriesRole>,
  rising: [List<Number>],
) -> Numbering {
  alone = found.keys().sorted().filter_map(at => {
    text = lines[at].text
    value = number_lines.lone_value(text) else try number_lines.numbers_in(text).first()
    Number { line: at, value }
  })

  var removals = found.filter((at, _) => number_lines.is_labeled(lines[at].text))
  labeled = alone.filter(number => removals.has(number.line))

  // Bare numbers may dispute those in headers. If they don't, they're judged again beside them.
  var chains = chains_at_turns(lines, found, series, labeled)
  in_headers = header_counts.counted_in_headers(lines, found, labeled, chains, rising)
  others = (labeled + in_headers).sorted_by(number => number.line)
  if not in_headers.is_empty() { chains = chains_at_turns(lines, found, series, others) }

  has_other_marks = not others.is_empty() or has_form_feeds(lines)
  if chains.is_empty() and not has_other_marks {
    // Nothing says where pages turn, so they may do so at any of the numbers.
    guesses = Map.of(alone, number => (number.line, doubted(found[number.line])))
    return Numbering { marks: alone, removals: guesses }
  }

  for chain in chains {
    is_like_table = chain.is_like_table() and not has_other_marks
    for numeral in chain.numerals {
      guess = found.get(numeral.line) else continue
      has_total = number_lines.numbers_in(lines[numeral.line].text).size > 1  // As "3 of 40" has.
      is_doubtful = (is_like_table and not has_total) or chain.doubtful.has(numeral.line)
      removals[numeral.line] = if is_doubtful { doubted(guess) } else { guess }
    }
  }

  marks = alone.filter(number => removals.has(number.line)) + in_headers
  Numbering { marks: marks.sorted_by(number => number.line), removals }
}

// The lines that number the body's paragraphs or rows, over more than one page.
pub fn series_in(
  lines: [Line],
  found: Map<Size, Guess>,
  rising: [List<Number>],
) -> Map<Size, SeriesRole> {
  labeled = found.keys().filter(at => number_lines.is_labeled(lines[at].text))
  numerals = read_numerals(lines, Set.of(labeled), Map())
  find_series(numerals, LikelyTurns(numerals, labeled + marked_turns(lines, rising)))
}

fn doubted(guess: Guess) -> Guess {
  if not guess.is_sure { return guess }
  unsure(true, "It counts up as page numbers do, but it may belong to a table or a formula.")
}
