// Picks the chains of numbers that best divide a text into pages. Labels, bare numbers and those in
// headers all come here. A page has only one number, so no two chains overlap, and whatever else is
// on their pages is a figure.
import ./counts {
  Count, counts_up, fewest_lines_a_sure_page, is_about, leaves_room, most_lines_a_page,
}
import ./surroundings { Numeral, gaps_of }

const most_figures_in_step = 2

// Numbers that count up from page to page. Those on the `doubtful` lines could be figures.
pub data Chain { numerals: List<Numeral>, doubtful: Set<Size> = Set() }

pub fn Chain.first(self) -> Size { @numerals[0].line }
pub fn Chain.last(self) -> Size { @numerals[@numerals.size - 1].line }

pub fn Chain.count(self) -> Count {
  Count { size: @numerals.size, first: @first(), last: @last() }
}

pub fn Chain.is_like_table(self) -> Bool {
  gaps_of(@numerals).all(gap => gap < fewest_lines_a_sure_page)
    and not @numerals.any(numeral => numeral.is_in_sentence)
}

// Whether there's more to say for it than that it counts up.
pub fn Chain.is_like_pages(self) -> Bool {
  @numerals.any(numeral => not numeral.is_row())
    and (not @is_like_table() or @numerals.any(numeral => numeral.is_in_margin))
}

pub fn find_chains(numerals: [Numeral], line_count: Size) -> List<Chain> {
  // Figures make the pages look short, so they're measured again once most have been set aside.
  rough = best_chains(numerals, usual_page(numerals))
  chains = best_chains(numerals, usual_page(rough.flatten()))

  turns: List<Int> =
    chains.flatten().filter(numeral => not numeral.is_row()).map(numeral => numeral.line)
  var found = List<Chain>()
  for linked in chains {
    var chain = Chain { numerals: linked }
    start = turns.get(turns.partition_point(at => at < chain.first()) - 1) else -1
    end = turns.get(turns.partition_point(at => at <= chain.last())) else line_count
    chain.choose_among_twins(numerals, start, end)
    for turn in [end, start] {
      chain.trim(turn)
      chain.numerals.reverse()
    }

    if chain.numerals.size < 2 { continue }

    // What was trimmed may have swayed the choice.
    chain.choose_among_twins(numerals, start, end)
    found.push(chain)
  }

  found
}

// A length such that half of the lines between these numbers are on pages at least that long.
fn usual_page(numerals: [Numeral]) -> Int {
  gaps = gaps_of(numerals.filter(numeral => not numeral.is_row()))
    .filter(gap => gap <= most_lines_a_page)
    .sorted()
  var remaining = gaps.sum() / 2
  for gap in gaps {
    remaining -= gap
    if remaining <= 0 { return gap }
  }

  most_lines_a_page
}

// The best way to number the pages as far as one numeral. It comes after the numeral at `previous`,
// and either counts on from that or starts a new chain.
data Reading { worth: F64 = 0.0, previous: Size? = none, counts_on: Bool = false }

// The chains whose pages are worth the most in all.
fn best_chains(numerals: [Numeral], page: Int) -> List<List<Numeral>> {
  var readings = List<Reading>(), best = Reading {}, by_value = Map<(Int, Bool), List<Size>>()
  for i, numeral in numerals {
    var reading = best
    if best.previous is some(k) { reading.worth -= cost_of_restart(numerals[k], numeral) }
    for step in [1, 2] {
      earlier = by_value.get((numeral.value - step, numeral.is_roman)) else continue
      for k in reverse earlier {
        if numeral.distance_to(numerals[k].line) > step * most_lines_a_page { break }
        if step == 2 and not counts_up(numerals[k].number(), numeral.number()) { continue }
        worth = readings[k].worth + worth_of_page(numerals[k], numeral, page)
        if worth > reading.worth { reading = Reading { worth, previous: k, counts_on: true } }
      }
    }

    if reading.worth > best.worth { best = Reading { worth: reading.worth, previous: i } }
    readings.push(reading)
    by_value.get_or_insert((numeral.value, numeral.is_roman), []).push(i)
  }

  var chains = List<List<Numeral>>()
  while best.previous is some(i) {
    if not best.counts_on { chains.push([]) }
    chains[chains.size - 1].push(numerals[i])
    best = readings[i]
  }

  chains.reversed().map(chain => chain.reversed())
}

// Pages are seldom numbered afresh, and then they usually start from 1. Nor does their count leap
// over pages that there's no room for. Any table may do either.
fn cost_of_restart(last: Numeral, first: Numeral) -> F64 {
  if last.is_row() or first.is_row() { return 0.0 }
  is_likely = last.is_roman != first.is_roman
    or first.value <= 1
    or leaves_room(last.number(), first.number(), fewest_lines_a_sure_page)
  if is_likely { 0.1 } else { 0.5 }
}

// A page of the usual length is worth 1. Cutting it in two loses worth, and so does running two
// together, skipping a number or taking one out of a table. One that runs from margin to margin
// counts for something however short it is.
fn worth_of_page(upper: Numeral, lower: Numeral, page: Int) -> F64 {
  pages = lower.value - upper.value
  length = F64(lower.line - upper.line) / F64(pages * page)
  least = if upper.is_in_margin and lower.is_in_margin { 0.5 } else { 0.0 }
  worth = max(least, min(length * length, 1.0)) / F64(pages)
  if lower.row_above == upper.line { return worth / 100.0 }
  worth * credit(upper, lower) * credit(lower, upper)
}

// How far a numeral is believed to be a page's, if `other` is the next page's or the last one's.
fn credit(numeral: Numeral, other: Numeral) -> F64 {
  if numeral.is_in_margin { return 1.25 }
  if numeral.value == 0 { return 0.0 }
  if not numeral.is_row() { return 1.0 }
  is_inner_row = numeral.row_above is not none and numeral.row_below is not none
  skips_page = (numeral.value - other.value).abs() > 1
  if is_inner_row or skips_page { return 0.0 }
  if not has_row_towards(numeral, other) { return 0.5 }
  if other.is_row() { 0.0 } else { 0.25 }
}

// Whether a numeral's table goes on, in the direction of `other`, with a different row.
fn has_row_towards(numeral: Numeral, other: Numeral) -> Bool {
  row = if other.line < numeral.line { numeral.row_above } else { numeral.row_below }
  row is some(line) and line != other.line
}

// A table or a figure on the page beyond the last number may happen to carry the count on. `turn`
// is where that page ends.
fn Chain.trim(edit self, turn: Int) {
  has_pages = @numerals.count(numeral => not numeral.is_row()) >= 2
  while @numerals is [.., inner, outer]
      and outer.is_row()
      and (has_pages or has_row_towards(outer, inner)) {
    _ = @numerals.pop()
  }

  for size in reverse max(0, @numerals.size - most_figures_in_step)..@numerals.size {
    if @numerals[size].is_in_margin { return }
    if cuts_even_page(@numerals[..size], @numerals[size], turn) { @numerals.truncate(size) }
  }
}

// Whether `outer` is well inside the page from the last of `pages` to `turn`, and that page is as
// long as most of the others.
fn cuts_even_page(pages: [Numeral], outer: Numeral, turn: Int) -> Bool {
  [_, _, .., inner] = pages else return false
  (whole, gaps) = (inner.distance_to(turn), gaps_of(pages))
  usual = median_gap(pages)
  whole >= fewest_lines_a_sure_page
    and gaps.count(gap => is_about(gap, whole)) * 4 >= gaps.size * 3
    and [inner.line, turn].all(
      line => (outer.distance_to(line) - usual).abs() > (whole - usual).abs()
    )
}

fn median_gap(numerals: [Numeral]) -> Int {
  gaps = gaps_of(numerals).sorted()
  gaps.get(gaps.size / 2) else 0
}

// A figure may have the same value as a page number near it. Of the two, the page's is the one in a
// margin, or else the one that isn't in a table, or else the one that makes the pages more even.
fn Chain.choose_among_twins(edit self, all: [Numeral], start: Int, end: Int) {
  @doubtful = Set()
  usual = median_gap(@numerals)
  for i in 0..@numerals.size {
    above = @numerals.get(i - 1)?.line else start
    below = @numerals.get(i + 1)?.line else end
    expected: List<Int> = if @numerals.size > 3 {
      [above + usual, below - usual]
    } else {
      [(above + below) / 2]
    }

    at = @numerals[i].line
    from = all.partition_point(it => it.line <= max(above, at - most_lines_a_page))
    to = all.partition_point(it => it.line < min(below, at + most_lines_a_page))
    twins = all[from..to]
      .filter(it => it.value == @numerals[i].value and it.is_roman == @numerals[i].is_roman)
      .filter(it => it.line == at or not it.is_row())
      .sorted_by(it => (standing(it), expected.map(line => it.distance_to(line)).sorted()))
    @numerals[i] = twins[0]
    if twins is [chosen, next, ..] and standing(chosen) == standing(next) {
      @doubtful.add(chosen.line)
    }
  }
}

fn standing(numeral: Numeral) -> (Bool, Bool) { (not numeral.is_in_margin, numeral.is_row()) }
