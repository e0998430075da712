// Tells the pages' own labels from the lines of the body that only look like them.
import ../decisions { Guess, unsure }
import ../reading/lines { Line, has_form_feeds, is_at_edge }
import ./chains { Chain }
import ./counts {
  Number, are_at_one_turn, are_even, fewest_lines_a_full_page, fewest_lines_a_sure_page,
}
import ./label_counts { Standing, believed, label_contenders, unlabeled_contender }
import ./labels { Label }
import ./likely_turns { marked_turns }
import ./number_lines { is_labeled, labeled_guess }
import ./surroundings { Numeral, gaps_of }

// A header may come between a label and its page's edge.
const most_lines_to_edge = 3

// The labels to remove. They `lead` unless they only fill out a count of bare numbers or headers.
pub data OwnLabels { guesses: Map<Size, Guess>, lead: Bool }

// `unlabeled_marks` gives the numbers that would be the pages' if there were no labels.
pub fn own_labels(
  lines: [Line],
  labels: [Label],
  unlabeled_marks: fn() -> List<Number>,
) -> OwnLabels {
  labeled = label_contenders(lines, labels)
  is_settled = labels.is_empty() or labeled.any(it => it.standing == :firm)
  unlabeled = if is_settled { none } else { unlabeled_contender(lines, unlabeled_marks()) }
  form_feeds = marked_turns(lines, []).filter(at => at > 0)

  var guesses = Map<Size, Guess>(), turns = List<Numeral>()
  for count in believed(lines, labeled, unlabeled) {
    for numeral in borne_out_by_form_feeds(count.chain, lines, form_feeds) {
      turns.push(numeral)
      guesses[numeral.line] = if count.chain.doubtful.has(numeral.line) {
        unsure(true, "It’s written as a page number, but so is a line near it.")
      } else {
        labeled_guess()
      }
    }
  }

  var lead = true
  if turns.is_empty() and unlabeled is some(count) {
    lead = not (has_form_feeds(lines) or count.standing.beats(standing_alone(labels)))
    if not lead { turns = count.chain.numerals }
  }

  if turns.is_empty() and not has_form_feeds(lines) {
    guesses = Map.of(labels, label => (label.numeral.line, uncounted(lines, label.numeral.line)))
    return OwnLabels { guesses, lead }
  }

  add_uncounted(edit guesses, lines, labels, turns.sorted_by(it => it.line))
  OwnLabels { guesses, lead }
}

fn uncounted(lines: [Line], at: Size) -> Guess {
  if is_at_edge(lines, at) { return labeled_guess() }
  unsure(true, "It’s written as a page number, but nothing counts the pages.")
}

// What there is to say for labels that don't count up, such as the one label of an excerpt.
fn standing_alone(labels: [Label]) -> Standing {
  plain = labels.filter(label => label.is_plain() and not label.is_lower())
  if plain.any(label => label.numeral.is_in_margin) { return :good }
  if plain.is_empty() { :poor } else { :fair }
}

// Leaves out those that the form feeds show to be in mid-page. A few stray ones show nothing.
fn borne_out_by_form_feeds(chain: Chain, lines: [Line], form_feeds: [Size]) -> List<Numeral> {
  if not has_form_feeds(lines) or chain.numerals.size >= (form_feeds.size + 1) * 2 {
    return chain.numerals
  }

  chain.numerals.filter(numeral => {
    next = form_feeds.partition_point(at => at <= numeral.line)
    length = (form_feeds.get(next) else lines.size) - (form_feeds.get(next - 1) else 0)
    is_near_edge(lines, numeral.line) or length * 2 > chain.count().lines_a_page() * 3
  })
}

fn is_near_edge(lines: [Line], at: Size) -> Bool {
  any near in max(0, at - most_lines_to_edge)..min(lines.size, at + most_lines_to_edge + 1) {
    is_at_edge(lines, near)
  }
}

// The turns on either side of a label that's in no count, and the lines to each, or to the text's
// end. `page` is how long a page usually is, and the pages are even if all are about that long.
data Gap {
  above: Numeral?,
  below: Numeral?,
  lines_above: Int,
  lines_below: Int,
  page: Int,
  are_pages_even: Bool,
}

// Adds the labels that belong between the `turns`, though no count runs through them. One may lead
// to the next, in either direction, and those that read as part of the body come last.
fn add_uncounted(
  edit guesses: Map<Size, Guess>,
  lines: [Line],
  labels: [Label],
  take turns: List<Numeral>,
) {
  forms = Set.of(labels.filter(label => guesses.has(label.numeral.line)).map(label => label.form))
  plain = labels.filter(label => label.is_plain())
  page =
    labeled_page(turns, plain.filter(label => forms.has(label.form)).map(label => label.numeral))
  are_pages_even = are_even(gaps_of(turns), page)
  (is_counted, is_fed) = (not turns.is_empty(), has_form_feeds(lines))
  for label in plain + plain.reversed() + labels + labels.reversed() {
    numeral = label.numeral
    is_mid_page = is_fed and not (numeral.is_in_margin and is_near_edge(lines, numeral.line))
    if guesses.has(numeral.line) or is_mid_page { continue }

    next = turns.partition_point(turn => turn.line < numeral.line)
    (above, below) = (turns.get(next - 1), turns.get(next))
    gap = Gap {
      above,
      below,
      lines_above: numeral.distance_to(above?.line else -1),
      lines_below: numeral.distance_to(below?.line else lines.size),
      page,
      are_pages_even,
    }

    if is_counted and not gap.admits(label, forms.has(label.form), lines) { continue }
    turns.insert(next, numeral)
    guesses[numeral.line] = if not is_counted and (label.is_cited or label.is_lower()) {
      unsure(true, "It’s written as a page number, but it may be part of a sentence.")
    } else if numeral.is_in_margin or gap.counts_on_to(numeral) {
      labeled_guess()
    } else {
      unsure(true, "It’s written as a page number, but the count skips or starts again here.")
    }
  }
}

// How long a page usually is. A count may have leapt over some `labels`, so those that count on
// from the one before are measured too.
fn labeled_page(turns: [Numeral], labels: [Numeral]) -> Int {
  lengths = gaps_of(turns).sorted()
  counted = lengths.get((lengths.size - 1) / 2) else return 0
  var steps = List<Int>()
  for i, length in gaps_of(labels) {
    is_step = labels[i + 1].value - labels[i].value == 1
    if is_step and length >= fewest_lines_a_full_page { steps.push(length) }
  }

  min(counted, steps.sorted().get(steps.size / 2) else counted)
}

// A label `is_alike` if it's written as the pages' own are.
fn Gap.admits(self, label: Label, is_alike: Bool, lines: [Line]) -> Bool {
  numeral = label.numeral
  is_likely = is_alike and label.is_plain()
  if label.is_lower() and not is_alike { return false }
  if label.is_plain() and @repeats(numeral, is_alike, lines) { return true }
  if is_likely and @has_page_each_side(numeral) { return true }
  if @rise() == 1 { return false }
  if numeral.is_in_margin { return is_alike or @counts_on_to(numeral) }

  has_room = (@lines_above + @lines_below) * 4 > @page * 5
  if not @counts_on_to(numeral) {
    return is_likely and (@skips_over(numeral) or (has_room and @keeps_order(numeral)))
  }

  // It may be the one that's missing. Otherwise, without room for it, it would cut a page in two.
  if @rise() == 2 {
    return label.is_plain() or (is_alike and (has_room or not @are_pages_even))
  }

  if numeral.is_row() { return is_alike and has_room and @skips_over(numeral) }
  if has_room { return is_alike or label.is_plain() }
  is_likely and (numeral.value == 1 or @skips_over(numeral) or not @are_pages_even)
}

fn Gap.rise(self) -> Int? { (try @below).value - (try @above).value }

// Short pages may be any length, so among them, that shows only where a count starts again.
fn Gap.has_page_each_side(self, numeral: Numeral) -> Bool {
  is_restart = numeral.value == 1 or (@above is none and @below?.value == 1)
  (is_restart or @page >= fewest_lines_a_sure_page)
    and min(@lines_above, @lines_below) * 4 >= @page * 3
}

fn Gap.skips_over(self, numeral: Numeral) -> Bool {
  (@above, @below) is (some(above), some(below)) and above.value < numeral.value < below.value
}

// Whether the count would only go up, or back to 1.
fn Gap.keeps_order(self, numeral: Numeral) -> Bool {
  match (@above?.value, @below?.value) {
    _ if numeral.value == 1 => true
    (some(above), none | some(1)) => above < numeral.value
    (none, some(below)) => numeral.value < below
    else => false
  }
}

// A page may have its number twice.
fn Gap.repeats(self, numeral: Numeral, is_alike: Bool, lines: [Line]) -> Bool {
  is_in_margin = numeral.is_in_margin
    or [numeral.line - 1, numeral.line + 1].any(at => is_labeled(lines.get(at)?.text else ""))
  [@above, @below].any(it => {
    it is some(turn)
      and turn.value == numeral.value
      and ((is_alike and is_in_margin) or are_at_one_turn(turn.number(), numeral.number()))
  })
}

fn Gap.counts_on_to(self, numeral: Numeral) -> Bool {
  (@above is some(above)
      and (numeral.value - above.value == 1 or (above.is_roman and numeral.value == 1)))
    or (@below is some(below) and below.value - numeral.value == 1)
}
