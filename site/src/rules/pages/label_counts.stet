// Finds the labels that count the pages, and weighs them against whatever else seems to.
import ../reading/lines { Line, has_form_feeds, is_at_edge }
import ./chains { Chain, find_chains }
import ./counts { Number, counts_up, fewest_lines_a_full_page, fewest_lines_a_sure_page }
import ./footers_or_headings { may_be_headings }
import ./labels { Label, are_listed }
import ./number_lines { interrupts_sentence }
import ./surroundings { Numeral, gaps_of, read_numerals }

// How much there is to say for a count. A `fair` one could be a few figures, a `good` one divides
// the text as pages would, and a `firm` one has more to show than that.
pub type Standing = poor | fair | good | firm

pub fn Standing.beats(self, other: Standing) -> Bool { Int(self) > Int(other) }

// Numbers of one kind, which count up except where they skip or start again.
pub data Contender { chain: Chain, standing: Standing }

// There's one for each way of writing a label, if any that are written so count up.
pub fn label_contenders(lines: [Line], labels: [Label]) -> List<Contender> {
  labels.group_by(label => (label.form, label.total)).values().filter_map(alike => {
    // Those that read as part of the body are tried only if the others don't count up.
    var chains = chains_among(lines, alike.filter(it => it.is_plain() or it.numeral.is_in_margin))
    if chains.is_empty() { chains = chains_among(lines, alike) }
    if chains.is_empty() { return none }
    chain = Chain {
      numerals: chains.flat_map(it => it.numerals),
      doubtful: Set.of(chains.flat_map(it => it.doubtful.keys())),
    }

    Contender { chain, standing: standing_of(chain, lines, alike) }
  })
}

fn chains_among(lines: [Line], labels: [Label]) -> List<Chain> {
  find_chains(labels.map(label => label.numeral), lines.size).filter(chain => {
    (has_step(chain) or chain.numerals.size >= 3)
      and not chain.numerals.all(numeral => numeral.is_row())
      and (covers(chain, lines) or not is_list(chain, lines))
  })
}

// A label in lower case says less, since that's how a sentence would have it.
fn standing_of(chain: Chain, lines: [Line], labels: [Label]) -> Standing {
  plain_lines = Set.of(labels.filter(it => it.is_plain()).map(it => it.numeral.line))
  plain = chain.numerals.filter(numeral => plain_lines.has(numeral.line))
  is_like_body = labels[0].is_lower() or plain.size < 2
  in_margins = chain.numerals.count(numeral => numeral.is_in_margin)
  if in_margins >= 2 or (in_margins == 1 and not is_like_body) { return :firm }
  if plain.is_empty() { return :poor }

  if gaps_of(plain).count(gap => gap >= fewest_lines_a_full_page) >= 2 {
    if is_like_body { :good } else { :firm }
  } else if covers(chain, lines) {
    if is_like_body { :fair } else { :good }
  } else {
    if is_like_body { :poor } else { :fair }
  }
}

// The `marks` are bare or in headers, and would be the pages' numbers if there were no labels.
pub fn unlabeled_contender(lines: [Line], marks: [Number]) -> Contender? {
  if marks.is_empty() { return none }
  bare = Map.of(read_numerals(lines, Set(), Map()), numeral => (numeral.line, numeral))
  numerals = marks.map(mark => bare.get(mark.line) else in_header(lines, mark))
  chain = Chain { numerals: numerals.filter(numeral => not numeral.is_row()) }
  if not has_step(chain) { return none }

  // A text may well open with a paragraph's number, or with a numbered heading.
  may_open_body = bare.has(0) or may_be_headings(lines, marks)
  has_margin = chain.numerals.any(it => it.is_in_margin and not (it.line == 0 and may_open_body))
  standing: Standing = if has_margin {
    :firm
  } else if chain.count().lines_a_page() >= fewest_lines_a_sure_page
      or (covers(chain, lines) and chain.numerals.any(it => it.is_in_prose)) {
    :good
  } else {
    :fair
  }

  Contender { chain, standing }
}

fn in_header(lines: [Line], mark: Number) -> Numeral {
  Numeral {
    line: mark.line,
    value: mark.value,
    is_roman: false,
    is_in_prose: interrupts_sentence(lines, mark.line, mark.line + 1),
    is_in_margin: is_at_edge(lines, mark.line),
  }
}

// The counts of labels that no other count, and no form feed, shows to be in mid-page.
pub fn believed(lines: [Line], labeled: [Contender], unlabeled: Contender?) -> List<Contender> {
  is_fed = has_form_feeds(lines)
  labeled.filter(it => {
    is_shown_up = labeled.any(rival => rival.shows_up(it)) or unlabeled?.shows_up(it) == true
    not (is_shown_up or (is_fed and Standing.good.beats(it.standing)))
  })
}

// Two parts of a text may each be numbered in their own way.
fn Contender.shows_up(self, other: Contender) -> Bool {
  (pages, others) = (@chain.count(), other.chain.count())
  is_own_part = (others.last < pages.first or pages.last < others.first)
    and others.lines_a_page() * 2 > pages.lines_a_page()
    and other.standing != :poor
  @standing.beats(other.standing) and not is_own_part
}

fn has_step(chain: Chain) -> Bool {
  any i in 1..chain.numerals.size {
    counts_up(chain.numerals[i - 1].number(), chain.numerals[i].number())
  }
}

fn is_list(chain: Chain, lines: [Line]) -> Bool {
  every i in 1..chain.numerals.size {
    are_listed(lines, chain.numerals[i - 1].line, chain.numerals[i].line)
  }
}

// Whether its pages, with one more at each end, would hold most of the text.
fn covers(chain: Chain, lines: [Line]) -> Bool {
  (chain.last() - chain.first() + 2 * chain.count().lines_a_page()) * 4 >= lines.size * 3
}
