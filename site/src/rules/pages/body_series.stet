// Finds the numbers of paragraphs, and of a table's rows, that count on over a page turn. They may
// far outnumber the pages' own. But a page has only one number, so the turns among them tell.
import ./counts { fewest_lines_a_full_page, fewest_lines_a_sure_page }
import ./likely_turns { LikelyTurns, most_lines_a_likely_page }
import ./surroundings { Numeral }

// Fewer figures than this may count up by chance.
const fewest_steps = 5

// Steps that are as long as pages may be pages, but so many seldom all turn between two sentences.
const fewest_long_steps = 10

// A header may come between a turn and the number that's nearest to it.
const most_lines_to_turn = 2

// A `settled` number is the body's. But a page's number may lead into a series or carry it on, and
// is then `disputed`, or it may be the `twin` of one of its numbers. Those are removed only if the
// pages' count needs them.
pub type SeriesRole = settled | disputed | twin

// Gives each line that's in a series.
pub fn find_series(numerals: [Numeral], turns: LikelyTurns) -> Map<Size, SeriesRole> {
  var roles = Map<Size, SeriesRole>()
  for series in all_series(numerals, turns) {
    if not series.is_like_body(turns) { continue }
    among = series.turns_among(turns)
    if series.is_shown_up(among, turns) { series.add_roles(edit roles, among) }
  }

  roles
}

// What a number stands over. At the foot of a page, that's hidden by the margins.
type Below = cell | prose | margin

data Member { numeral: Numeral, below: Below, is_in_margin: Bool, may_be_turn: Bool }

fn Member.new(numeral: Numeral, turns: LikelyTurns) -> Member {
  at = numeral.line
  is_at_foot =
    turns.in_margins.has(at) or not turns.between(at + 1, at + most_lines_to_turn).is_empty()
  Member {
    numeral,
    below: if not numeral.is_above_cell { :prose } else if is_at_foot { :margin } else { :cell },
    is_in_margin: turns.in_margins.has(at),
    may_be_turn: not turns.between(at, at).is_empty(),
  }
}

// The numbers that have one value, in order. One of several may be a page's.
type Step = List<Member>

// Steps that count up by one.
type Series { steps: List<Step> }

fn Series.start_of(self, step: Int) -> Size { @steps[step][0].numeral.line }
fn Series.end_of(self, step: Int) -> Size { @steps[step][@steps[step].size - 1].numeral.line }
fn Series.end(self) -> Size { @end_of(@steps.size - 1) }

fn Series.is_table(self) -> Bool {
  @steps.count(step => step[0].below == :cell) >= @steps.count(step => step[0].below == :prose)
}

fn all_series(numerals: [Numeral], turns: LikelyTurns) -> List<Series> {
  var all = List<Series>(), ending_in = Map<(Int, Bool), Size>()
  for numeral in numerals {
    // Only a table's first row may seem to break into prose.
    if numeral.is_in_prose and not numeral.is_above_cell { continue }

    member = Member(numeral, turns)
    same = (numeral.value, numeral.is_roman)
    previous = (numeral.value - 1, numeral.is_roman)
    if ending_in.get(previous) is some(i) and all[i].reaches(member) {
      all[i].steps.push([member])
      _ = ending_in.swap_remove(previous)
      ending_in[same] = i
    } else if ending_in.get(same) is some(i) and all[i].reaches(member) {
      all[i].steps[all[i].steps.size - 1].push(member)
    } else {
      ending_in[same] = all.size
      all.push(Series { steps: [[member]] })
    }
  }

  all
}

// A paragraph may be as long as a page, but a row may not.
fn Series.reaches(self, next: Member) -> Bool {
  are_pages =
    next.is_in_margin and @steps.last_items(2).all(step => step.all(it => it.is_in_margin))
  @steps[@steps.size - 1].last_items(2).any(last => {
    is_paragraph = last.below != :cell and next.below != :cell and not are_pages
    reach = if is_paragraph { most_lines_a_likely_page } else { fewest_lines_a_full_page }
    next.numeral.line - last.numeral.line < reach
  })
}

fn Series.is_like_body(self, turns: LikelyTurns) -> Bool {
  if @steps.size < fewest_steps { return false }
  like_pages = @steps.count(step => step.all(it => it.numeral.is_in_prose or it.is_in_margin))
  firm = @steps.count(step => step.any(it => turns.firm.has(it.numeral.line)))
  like_pages * 3 < @steps.size and firm * 3 < @steps.size * 2
}

// Whether the turns `among` its steps leave it at least three steps for every two pages. Short
// pages look just like paragraphs, so for those, one of the turns has to be firm.
fn Series.is_shown_up(self, among: [Size], turns: LikelyTurns) -> Bool {
  (pages, length) = (among.size + 1, @end() - @start_of(0))
  firm = among.count(at => turns.firm.has(at))
  are_turns_sure = if length / (@steps.size - 1) >= fewest_lines_a_full_page {
    firm >= 2 and @steps.size >= fewest_long_steps
  } else {
    firm >= 1 or (@is_table() and pages >= 2)
  }

  are_turns_sure and pages * 3 <= @steps.size * 2 and length / pages <= most_lines_a_likely_page
}

// The turns that aren't its own numbers. One that has both a form feed and a number counts once.
fn Series.turns_among(self, turns: LikelyTurns) -> List<Size> {
  var own = Set<Size>(), others = List<Size>()
  for i, step in @steps {
    if step.size == 1 and not (i > 0 and @start_of(i) == @end_of(i - 1) + 1) {
      own.add(@start_of(i))
    }
  }

  for at in turns.between(@start_of(0) - most_lines_to_turn, @end() + most_lines_to_turn) {
    is_counted = others.last() is some(last) and at - last < fewest_lines_a_sure_page
    if not (own.has(at) or is_counted) { others.push(at) }
  }

  others
}

fn Series.add_roles(self, edit roles: Map<Size, SeriesRole>, among: [Size]) {
  is_table = @is_table()
  misfit: Below = if is_table { :prose } else { :cell }
  is_from_one = @steps[0] is [first] and first.numeral.value == 1 and first.below != misfit

  // Between these lines, every page has some other number.
  (from, to) = (if is_from_one { @start_of(0) } else { among[0] }, among[among.size - 1])
  for i, step in @steps {
    has_misfit = step.any(member => not member.fits(misfit))
    for member in step {
      at = member.numeral.line
      is_settled = if step.size > 1 {
        member.fits(misfit) and (has_misfit or not member.may_be_turn)
      } else {
        (member.fits(misfit) and not member.may_be_turn)
          or (i == 0
            and is_from_one
            and (not is_table or @start_of(1) - at < fewest_lines_a_full_page))
          or (not is_table and from < at < to)
          or (@is_hemmed_in(i) and not member.is_in_margin)
      }

      roles[at] = if is_settled { :settled } else if step.size > 1 { :twin } else { :disputed }
    }
  }
}

fn Member.fits(self, misfit: Below) -> Bool { @below != misfit and not @is_in_margin }

// Whether the steps on both sides of this one are less than a page from it.
fn Series.is_hemmed_in(self, step: Size) -> Bool {
  0 < step < @steps.size - 1
    and [step, step + 1].all(i => @start_of(i) - @end_of(i - 1) < fewest_lines_a_full_page)
}
