// Tells the bare numbers that stand where pages turn from the figures of tables and formulas.
import ../decisions { Guess }
import ../reading/lines { Line, has_form_feeds, is_at_edge }
import ../reading/prose
import ./body_series { SeriesRole }
import ./chains { Chain, find_chains }
import ./counts { Number, are_at_one_turn }
import ./number_lines
import ./surroundings { Numeral, read_numerals }

// A header that changes from page to page may come between a page's number and its edge.
const most_lines_to_edge = 2
const lines_a_long_page = 60

// `marks` are the page numbers that aren't bare, in order. Those in headers may be in a chain too,
// since a chapter's first page often has a bare number in place of its header.
pub fn chains_at_turns(
  lines: [Line],
  found: Map<Size, Guess>,
  series: Map<Size, SeriesRole>,
  marks: [Number],
) -> List<Chain> {
  marked = Set.of(marks.map(mark => mark.line))
  if found.all((at, _) => marked.has(at)) { return [] }

  bare = read_numerals(lines, marked, series).filter(numeral => found.has(numeral.line))
  pages = Pages(lines, marks)
  has_known_turns = not marks.is_empty() or has_form_feeds(lines)
  chains = if has_known_turns {
    in_headers = if has_form_feeds(lines) {
      []
    } else {
      marks.filter(mark => not found.has(mark.line))
    }

    pages.chains_between_turns(lines, bare, in_headers) + pages.chains_in_margins(lines, bare)
  } else {
    weightiest(find_chains(bare, lines.size))
  }

  if chains.is_empty() and not has_known_turns { return [] }
  chained = Set.of(chains.flat_map(chain => chain.numerals.map(numeral => numeral.line)))
  loners =
    bare.filter(numeral => pages.has_at_turn(lines, numeral)) + front_matter(lines, bare, chains)
  chains + loners
    .filter(it => not (chained.has(it.line) or series.has(it.line)))
    .map(it => Chain { numerals: [it] })
}

// Leaves out each chain that's shown up by the one that covers the most lines, or by a neighbor.
fn weightiest(chains: [Chain]) -> List<Chain> {
  counts = chains.map(chain => chain.count())
  are_pages = chains.map(chain => chain.is_like_pages())
  places = List.filled_by(chains.size, i => i)
  main = places.max_by(i => (are_pages[i], counts[i].last - counts[i].first)) else return []

  kept = places.filter(i => {
    rivals = [main, i - 1, i + 1].filter(k => k == main or are_pages.get(k) == true)
    is_cramped =
      not counts[i].has_full_pages() and counts[i].lines_a_page() * 2 <= counts[main].lines_a_page()
    is_table = are_pages[main] and (is_cramped or not are_pages[i])
    i == main or not (is_table or rivals.any(k => counts[k].outweighs(counts[i])))
  })

  kept.map(i => chains[i])
}

// A table of contents may have the only roman number, before the count starts at 1.
fn front_matter(lines: [Line], bare: [Numeral], chains: [Chain]) -> List<Numeral> {
  chains.filter(chain => chain.numerals[0].value == 1).filter_map(chain => {
    numeral = try bare.get(bare.partition_point(it => it.line < chain.first()) - 1)
    nearby = lines[max(0, numeral.line - 1)..min(lines.size, numeral.line + 3)]
    is_by_contents = nearby.any(line => prose.has_dot_leader(line.text))
    if numeral.is_roman and is_by_contents and not numeral.is_row() { numeral } else { none }
  })
}

// The lines in `start..end`, which lie between two known turns, and the numbers at those turns.
data Stretch { start: Size, end: Size, above: Number?, below: Number? }

fn Stretch.size(self) -> Int { @end - @start }

fn Stretch.is_one_page(self) -> Bool {
  (@above, @below) is (some(above), some(below)) and below.value - above.value == 1
}

fn Stretch.lines_to_edge(self, numeral: Numeral) -> Int {
  min(numeral.line - @start, @end - 1 - numeral.line)
}

// The text, cut at its form feeds and at the page numbers that aren't bare.
type Pages { stretches: List<Stretch>, longest_page: Int }

fn Pages.new(lines: [Line], marks: [Number]) -> Pages {
  numbers = Map.of(marks, mark => (mark.line, mark))
  var stretches = List<Stretch>(), start: Size = 0
  for at, line in lines {
    if numbers.has(at) {
      start = at + 1
    } else if at + 1 == lines.size or line.precedes_form_feed or numbers.has(at + 1) {
      stretches.push(Stretch {
        start,
        end: at + 1,
        above: numbers.get(start - 1),
        below: numbers.get(at + 1),
      })

      start = at + 1
    }
  }

  lengths = stretches.map(stretch => stretch.size()).sorted()
  usual = if lengths.size >= 2 { lengths[(lengths.size - 1) / 2] } else { 0 }
  Pages { stretches, longest_page: max(lines_a_long_page, usual * 3 / 2) }
}

fn Pages.index_of(self, numeral: Numeral) -> Int {
  @stretches.partition_point(stretch => stretch.end <= numeral.line)
}

fn Pages.around(self, numeral: Numeral) -> Stretch { @stretches[@index_of(numeral)] }

// The chains that number pages which the known turns don't account for.
fn Pages.chains_between_turns(
  self,
  lines: [Line],
  bare: [Numeral],
  in_headers: [Number],
) -> List<Chain> {
  headed = Map.of(in_headers, mark => {
    is_roman = number_lines.is_roman(prose.last_word(lines[mark.line].text))
    (mark.line, Numeral { line: mark.line, value: mark.value, is_roman, is_in_margin: true })
  })

  loose = bare.filter(numeral => not @around(numeral).is_one_page()) + headed.values()
  find_chains(loose.sorted_by(numeral => numeral.line), lines.size).filter(chain => {
    chain.numerals.any(numeral => headed.has(numeral.line)) or @leave_room_for(chain)
  })
}

// Whether the known turns are too few to say that a chain's numbers are in mid-page.
fn Pages.leave_room_for(self, chain: Chain) -> Bool {
  outnumbers_turns = chain.numerals.size >= max(3, @stretches.size * 2 - 1)
  chain.is_like_pages()
    and chain.count().has_full_pages()
    and (outnumbers_turns or chain.numerals.all(numeral => @around(numeral).size() > @longest_page))
}

// The chains that have a number near the head or the foot of each page.
fn Pages.chains_in_margins(self, lines: [Line], bare: [Numeral]) -> List<Chain> {
  near = bare.filter(numeral => @around(numeral).lines_to_edge(numeral) <= most_lines_to_edge)
  find_chains(near, lines.size).filter(chain => {
    (size, in_margins) = (chain.numerals.size, chain.numerals.count(it => it.is_in_margin))
    offsets = Set.of(chain.numerals.map(numeral => numeral.value - @index_of(numeral)))
    keeps_step = offsets.size * 3 <= size
    in_margins == size or (keeps_step and (in_margins >= size / 2 or @has_in_one_place(chain)))
  })
}

// Whether a chain is on full pages, and keeps mostly to their heads or to their feet.
fn Pages.has_in_one_place(self, chain: Chain) -> Bool {
  at_heads = chain.numerals.count(it => it.line - @around(it).start <= most_lines_to_edge)
  chain.count().has_full_pages()
    and min(at_heads, chain.numerals.size - at_heads) * 4 <= chain.numerals.size
}

// Whether a numeral is at the very edge of a page, or gives the page's number a second time.
fn Pages.has_at_turn(self, lines: [Line], numeral: Numeral) -> Bool {
  stretch = @around(numeral)
  is_repeat = [stretch.above, stretch.below].any(mark => {
    mark is some(number) and are_at_one_turn(number, numeral.number())
  })

  not numeral.is_row() and (is_repeat or is_at_edge(lines, numeral.line))
}
