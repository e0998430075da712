// Reads what the lines around a bare number say of it: that it's a table's, or is in a margin.
import ../reading/lines { Line, is_at_edge }
import ../reading/measures { is_narrow, prose_measure }
import ./body_series { SeriesRole }
import ./counts { Number, fewest_lines_a_full_page, fewest_lines_a_sure_page }
import ./number_lines { interrupts_sentence }

// A number that may be a page's, with what the lines around it say.
pub data Numeral {
  line: Size,
  value: Int,
  is_roman: Bool,
  is_in_sentence: Bool = false,
  // Whether that sentence is prose, and not two cells of a table.
  is_in_prose: Bool = false,
  // Whether the next line is narrower than prose.
  is_above_cell: Bool = false,
  // If it seems to number a table's row, these are the lines that number the rows on either side.
  row_above: Size? = none,
  row_below: Size? = none,
  // Whether it's beside a running header, or at a turn that something else marks.
  is_in_margin: Bool = false,
}

pub fn Numeral.number(self) -> Number { Number { line: @line, value: @value } }
pub fn Numeral.is_row(self) -> Bool { @row_above is not none or @row_below is not none }

pub fn Numeral.distance_to(self, line: Int) -> Int { (@line - line).abs() }

pub fn gaps_of(numerals: [Numeral]) -> List<Int> {
  List.filled_by(max(0, numerals.size - 1), i => numerals[i].distance_to(numerals[i + 1].line))
}

// `marks` are the lines of the page numbers that aren't bare. Which of two twins in a `series`
// numbers a row is left for the pages' count to settle.
pub fn read_numerals(
  lines: [Line],
  marks: Set<Size>,
  series: Map<Size, SeriesRole>,
) -> List<Numeral> {
  measure = prose_measure(lines.map(line => line.width))
  var numerals = List<Numeral>()
  for at, line in lines {
    value = number_lines.lone_value(line.text) else continue
    is_in_sentence = interrupts_sentence(lines, at, at + 1)
    numerals.push(Numeral {
      line: at,
      value,
      is_roman: number_lines.is_roman(line.text),
      is_in_sentence,
      is_in_prose: is_in_sentence and not is_narrow(lines[at - 1], measure),
      is_above_cell: lines.get(at + 1) is some(next) and is_narrow(next, measure),
    })
  }

  // A short page may look like a row, but a running header shows that it isn't one.
  rows = find_rows(lines, numerals, marks, measure).filter(row => {
    [row.upper, row.lower].all(i => series.get(numerals[i].line) != :twin)
  })

  settled = series.filter((_, role) => role == :settled).keys()
  in_rows =
    Set.of(settled + rows.flat_map(row => [numerals[row.upper].line, numerals[row.lower].line]))
  headed = beside_headers(lines, numerals, in_rows)
  for row in rows {
    (upper, lower) = (numerals[row.upper].line, numerals[row.lower].line)
    if headed.has(upper) or headed.has(lower) { continue }
    numerals[row.upper].row_below = lower
    numerals[row.lower].row_above = upper
  }

  for edit numeral in numerals {
    at = numeral.line
    is_at_turn = is_at_edge(lines, at) or neighbors(lines, at).any(near => marks.has(near))
    numeral.is_in_margin = headed.has(at) or (is_at_turn and not numeral.is_row())
  }

  numerals
}

// The lines from one numeral to the next higher one. Both are given by their places in the list.
data TableRow { upper: Size, lower: Size, cells: Int, wide_cells: Int }

// A row has only narrow lines. In a table that starts from 1, half of them may be wide, or all if
// the rows are much shorter than the longest run of text.
fn find_rows(lines: [Line], numerals: [Numeral], marks: Set<Size>, measure: Int) -> List<TableRow> {
  candidates = without_prose_at_ends(possible_rows(lines, numerals, marks, measure), numerals)
  uppers = Set.of(candidates.map(row => row.upper))
  [first, .., last] = numerals else return []
  longest_run = (gaps_of(numerals) + [first.line, lines.size - last.line]).max() else return []

  var rows = List<TableRow>(), counted_from_one = Set<Size>()
  for row in candidates {
    (height, carries_on) = (row.cells + 1, counted_from_one.has(row.upper))
    is_short =
      height < fewest_lines_a_sure_page and max(height * 3, fewest_lines_a_full_page) <= longest_run
    is_like_row =
      row.wide_cells * 2 <= row.cells or (is_short and (carries_on or uppers.has(row.lower)))
    is_from_one = is_like_row and (carries_on or numerals[row.upper].value <= 1)
    if is_from_one { counted_from_one.add(row.lower) }
    if is_from_one or row.wide_cells == 0 { rows.push(row) }
  }

  rows
}

// A page's number may be the one before a table's first, or after its last. It stands over prose,
// and there's prose between it and the table's narrow rows.
fn without_prose_at_ends(rows: [TableRow], numerals: [Numeral]) -> List<TableRow> {
  narrow = Set.of(rows.filter(row => row.wide_cells == 0).flat_map(row => [row.upper, row.lower]))
  (uppers, lowers) = (Set.of(rows.map(row => row.upper)), Set.of(rows.map(row => row.lower)))
  rows.filter(row => {
    leads_in =
      narrow.has(row.lower) and not (lowers.has(row.upper) or numerals[row.upper].is_above_cell)
    leads_out =
      narrow.has(row.upper) and not (uppers.has(row.lower) or numerals[row.lower].is_above_cell)
    row.wide_cells < 2 or not (leads_in or leads_out)
  })
}

fn possible_rows(
  lines: [Line],
  numerals: [Numeral],
  marks: Set<Size>,
  measure: Int,
) -> List<TableRow> {
  var rows = List<TableRow>(), latest = Map<(Int, Bool), Size>()
  for lower, numeral in numerals {
    latest[(numeral.value, numeral.is_roman)] = lower
    upper = latest.swap_remove((numeral.value - 1, numeral.is_roman)) else continue
    holds_table = rows.last() is some(inner) and inner.upper > upper
    if holds_table
        or numeral.is_in_prose
        or could_be_page(lines, numerals[upper].line, numeral.line, marks) {
      continue
    }

    cells = lines[numerals[upper].line + 1..numeral.line]
    rows.push(TableRow {
      upper,
      lower,
      cells: cells.size,
      wide_cells: cells.count(cell => not is_narrow(cell, measure)),
    })
  }

  rows
}

// Whether the numbers on these two lines are a full page apart, or have a known turn between them.
fn could_be_page(lines: [Line], upper: Size, lower: Size, marks: Set<Size>) -> Bool {
  lower - upper >= fewest_lines_a_full_page
    or is_at_edge(lines, lower)
    or any at in upper + 1..lower { marks.has(at) or lines[at].follows_form_feed }
}

// The lines of the numerals that have a running header beside them. That's a line which is often
// beside a number, and mostly a new one that's outside any table. The text's ends count as two
// more.
pub fn beside_headers(lines: [Line], numerals: [Numeral], in_rows: Set<Size>) -> Set<Size> {
  var company = Map<Text, Set<(Size, Int)>>(), sightings = Map<Text, Int>()
  for numeral in numerals {
    for at in neighbors(lines, numeral.line) {
      company.get_or_insert(lines[at].text, Set()).add((numeral.line, numeral.value))
    }
  }

  for line in lines {
    if company.has(line.text) { sightings.get_or_insert(line.text, 0) += 1 }
  }

  var headed = Set<Size>()
  for text, beside in company {
    values =
      Set.of(beside.keys().filter(((at, _)) => not in_rows.has(at)).map(((_, value)) => value))
    turns = values.size + [0, lines.size - 1].count(at => lines[at].text == text)
    if turns >= 2 and turns * 2 >= beside.size and 2 <= sightings[text] <= turns * 4 {
      for (at, value) in beside {
        opens_table = value == 1 and in_rows.has(at) and lines.get(at + 1)?.text != text
        if not opens_table { headed.add(at) }
      }
    }
  }

  headed
}

fn neighbors(lines: [Line], at: Size) -> List<Size> {
  [at - 1, at + 1].filter_map(near => if near < lines.size { Size.of(near) } else { none })
}
