// A first look at where pages turn, which takes only the plainest signs. It comes before the body's
// own numbers are set aside, so it can't go by which count is the longest.
import ../reading/lines { Line }
import ./counts { Number, counts_up, fewest_lines_a_full_page }
import ./surroundings { Numeral }

pub const most_lines_a_likely_page = 100

// Of the numbers that have one value, only so many are tried as the next page's or the last one's.
const most_twins = 4

// Each field holds lines. A `firm` turn has more to show than a count that could be chance.
pub type LikelyTurns {
  in_order: List<Size>,
  pub readonly firm: Set<Size>,
  // The bare numbers that count up from one margin to the next.
  pub readonly in_margins: Set<Size>,
}

// At the `marked` lines, something other than a bare number says that a page turns. Bare numbers
// say so if they count three pages of about one length, or a full page that ends in a margin.
pub fn LikelyTurns.new(numerals: [Numeral], marked: [Size]) -> LikelyTurns {
  in_margins = counts_in_margins(numerals)
  by_value = numerals.group_by(numeral => (numeral.value, numeral.is_roman))
  var all = Set.of(marked), firm = Set.of(marked)
  for numeral in numerals {
    (at, nearest, farthest) = (numeral.line, fewest_lines_a_full_page, most_lines_a_likely_page)
    lower = by_value.get((numeral.value - 1, numeral.is_roman)) else continue
    for before in on_lines(lower, at - farthest, at - nearest).last_items(most_twins) {
      if before.is_in_margin or numeral.is_in_margin { all.extend([before.line, at]) }
      higher = by_value.get((numeral.value + 1, numeral.is_roman)) else continue
      for after in on_lines(higher, at + nearest, at + farthest).first_items(most_twins) {
        if are_full_and_alike(at - before.line, after.line - at) {
          all.extend([before.line, at, after.line])
        }

        if at - before.line == after.line - at { firm.extend([before.line, at, after.line]) }
      }
    }
  }

  for numeral in numerals {
    at = numeral.line
    if all.has(at) and (numeral.is_in_prose or in_margins.has(at)) { firm.add(at) }
  }

  LikelyTurns { in_order: all.keys().sorted(), firm, in_margins }
}

pub fn LikelyTurns.between(self, first: Int, last: Int) -> [Size] {
  @in_order[
    @in_order.partition_point(at => at < first)..@in_order.partition_point(at => at <= last)
  ]
}

// The lines that follow a form feed, and the headers whose numbers count three pages of about one
// length. Each of `rising` is the numbers in the sightings of one repeated line.
pub fn marked_turns(lines: [Line], rising: [List<Number>]) -> List<Size> {
  var turns = List<Size>()
  for at, line in lines {
    if line.follows_form_feed { turns.push(at) }
  }

  for sightings in rising {
    for i in 2..sightings.size {
      (before, number, after) = (sightings[i - 2], sightings[i - 1], sightings[i])
      if counts_up(before, number)
          and counts_up(number, after)
          and are_full_and_alike(number.line - before.line, after.line - number.line) {
        turns.extend([before.line, number.line, after.line])
      }
    }
  }

  turns
}

// Whether two pages are both full, and neither is over twice as long as the other.
fn are_full_and_alike(page: Int, next: Int) -> Bool {
  min(page, next) >= fewest_lines_a_full_page and max(page, next) <= min(page, next) * 2
}

fn on_lines(numerals: [Numeral], first: Int, last: Int) -> [Numeral] {
  from = numerals.partition_point(it => it.line < first)
  numerals[from..numerals.partition_point(it => it.line <= last)]
}

fn counts_in_margins(numerals: [Numeral]) -> Set<Size> {
  var found = Set<Size>(), latest = Map<Int, Number>()
  for numeral in numerals.filter(numeral => numeral.is_in_margin) {
    if latest.get(numeral.value - 1) is some(before) and counts_up(before, numeral.number()) {
      found.extend([before.line, numeral.line])
    }

    latest[numeral.value] = numeral.number()
  }

  found
}
