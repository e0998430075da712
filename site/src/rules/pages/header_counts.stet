// Finds the repeated lines whose numbers count the pages, as a header's may. A line of the body may
// count up too, so each is checked against the numbers that have a line to themselves.
import ../decisions { Guess }
import ../reading/lines { Line, has_form_feeds, is_at_edge }
import ./chains { Chain }
import ./counts {
  Count, Number, are_at_one_turn, are_even, count_over, counts_up, fewest_lines_a_page,
  fewest_lines_a_sure_page, gaps_between, leaves_room, most_lines_a_page,
}
import ./footers_or_headings
import ./number_lines

// A page's number, and the count that it's in. That may run through the rows of a table, and is
// adrift if none of its numbers is in a margin.
type PageNumber { number: Number, count: Count, is_in_table: Bool = false, is_adrift: Bool = false }

// Gives those of the `rising` numbers that count the pages. The `labeled` numbers and the `chains`
// of bare ones are their rivals.
pub fn counted_in_headers(
  lines: [Line],
  found: Map<Size, Guess>,
  labeled: List<Number>,
  chains: [Chain],
  rising: [List<Number>],
) -> List<Number> {
  rivals = (at_turns(lines, labeled) + chains.flat_map(pages_of))
    .filter(page => found[page.number.line].is_sure)
    .sorted_by(page => page.number.line)
  must_be_at_edge = has_form_feeds(lines)
  stepping = rising.map(sightings => {
    in_step(sightings).filter(number => not must_be_at_edge or is_at_edge(lines, number.line))
  })

  counting = stepping.map(it => undisputed(lines, it, rivals)).filter(it => not it.is_empty())
  pairs = stepping.filter(it => it.size == 2 and rivals.is_empty())
  in_headers = footers_or_headings.likeliest(lines, counting, pairs)
  if in_headers.is_empty() { return [] }
  alone = rivals.filter(page => not page.is_adrift).map(page => page.number)
  counted = at_turns(lines, alone + in_headers).filter(page => not found.has(page.number.line))

  // A line may have been found twice, by its words and by its shape.
  Map.of(counted, page => (page.number.line, page.number)).values()
}

fn pages_of(chain: Chain) -> List<PageNumber> {
  count = chain.count()
  is_in_table = chain.numerals.all(numeral => numeral.is_row())
  is_adrift = not chain.numerals.any(numeral => numeral.is_in_margin)
  chain.numerals.map(numeral => PageNumber {
    number: numeral.number(),
    count,
    is_in_table,
    is_adrift,
  })
}

// Leaves out each number that a weightier count, or the form feeds, show to be in mid-page.
fn at_turns(lines: [Line], take numbers: List<Number>) -> List<PageNumber> {
  numbers.sort_by(number => number.line)
  counts = counts_of(numbers)
  form_feeds =
    List<Size>.filled_by(lines.size, at => at).filter(at => lines[at].is_beside_form_feed())
  var kept = List<PageNumber>()
  for i, number in numbers {
    (from, to) = (max(0, i - most_lines_a_page), min(counts.size, i + most_lines_a_page))
    is_outweighed = any k in from..to {
      (numbers[k].line - number.line).abs() < counts[k].lines_a_page()
        and counts[k].outweighs(counts[i])
    }

    is_mid_page = is_outweighed or counts[i].is_cramped_between(form_feeds)
    if not is_mid_page or number_lines.is_labeled(lines[number.line].text) {
      kept.push(PageNumber { number, count: counts[i] })
    }
  }

  kept
}

// For each number, the longest count that runs through it.
fn counts_of(numbers: [Number]) -> List<Count> {
  var up_to = numbers.map(number => Count { size: 1, first: number.line, last: number.line })
  var on_from = copy up_to
  for i, number in numbers {
    for k in max(0, i - most_lines_a_page)..i {
      if counts_up(numbers[k], number) and up_to[k].size >= up_to[i].size {
        up_to[i] = Count { size: up_to[k].size + 1, first: up_to[k].first, last: number.line }
      }
    }
  }

  for i, number in reverse numbers {
    for k in i + 1..min(numbers.size, i + most_lines_a_page) {
      if counts_up(number, numbers[k]) and on_from[k].size >= on_from[i].size {
        on_from[i] = Count { size: on_from[k].size + 1, first: number.line, last: on_from[k].last }
      }
    }
  }

  List.filled_by(numbers.size, i => {
    Count {
      size: up_to[i].size + on_from[i].size - 1,
      first: up_to[i].first,
      last: on_from[i].last,
    }
  })
}

// The sightings that go up from the one before, or to the one after.
fn in_step(sightings: [Number]) -> List<Number> {
  var kept = Set<Number>()
  for i in 1..sightings.size {
    if leaves_room(sightings[i - 1], sightings[i], fewest_lines_a_page) {
      kept.extend(sightings[i - 1..=i])
    }
  }

  kept.into_list()
}

// Numbers that stand alone have the last word on where pages turn. If they dispute a quarter of a
// line's sightings, none is believed.
fn undisputed(lines: [Line], sightings: [Number], rivals: [PageNumber]) -> List<Number> {
  kept = sightings.filter(number => {
    next = rivals.partition_point(page => page.number.line < number.line)
    nearest = rivals[max(0, next - 1)..min(rivals.size, next + 1)]
    nearest.any(page => are_at_one_turn(page.number, number))
      or not nearest.any(page => page.disputes(number, sightings, lines))
  })

  if kept.size >= 3 and kept.size * 4 > sightings.size * 3 { kept } else { [] }
}

// Whether this page number shows that `other`, which is one of the `sightings`, isn't one.
fn PageNumber.disputes(self, other: Number, sightings: [Number], lines: [Line]) -> Bool {
  text = lines[@number.line].text
  if (other.line - @number.line).abs() > most_lines_a_page { return false }
  if number_lines.is_labeled(text) { return true }
  if @count.is_on_pages_of(sightings) or @gives_way_to(sightings) { return false }

  // A line that counts up every few lines may lead into the pages' count, or carry it on.
  is_quick =
    count_over(sightings).lines_a_page() < min(fewest_lines_a_sure_page, @count.lines_a_page())
  if is_quick and not @is_adrift { return true }

  half_a_page = @count.lines_a_page() / 2
  if other.line < @number.line { return not leaves_room(other, @number, half_a_page) }

  // The count starts again after the front matter.
  not number_lines.is_roman(text) and not leaves_room(@number, other, half_a_page)
}

// A table or a few figures may also come before the first sighting, or after the last.
fn PageNumber.gives_way_to(self, sightings: [Number]) -> Bool {
  pages = count_over(sightings)
  if pages.lines_a_page() < fewest_lines_a_sure_page {
    return @is_in_table and @count.lines_a_page() < pages.lines_a_page()
  }

  // An excerpt may have one page more than it has numbers, and a line that counts up on each. But
  // that line wouldn't come at even intervals.
  is_outnumbered =
    @count.size + 1 < pages.size or (@count.size < pages.size and has_three_even_pages(sightings))
  @is_in_table or (@is_adrift and is_outnumbered and pages.outweighs(@count))
}

fn has_three_even_pages(sightings: [Number]) -> Bool {
  gaps = gaps_between(sightings)
  gaps.size >= 3 and are_even(gaps, gaps[0])
}
