// Finds the lines that hold nothing but a number, labeled or bare, and makes a first guess at which
// may be a page's.
import unicode
import ../decisions { Guess, sure, unsure }
import ../reading/lines { Line }
import ../reading/prose
import ./body_series { SeriesRole }
import ./counts { Number, counts_up, most_lines_a_page }

const longest_label = 24

const roman_numerals: List<Text> = [
  "i", "ii", "iii", "iv", "v", "vi", "vii", "viii", "ix", "x", "xi", "xii", "xiii", "xiv", "xv",
  "xvi", "xvii", "xviii", "xix", "xx",
]

// What stays the same from page to page. "Page 12 of 40" has the shape "page#of#".
pub fn shape_of(text: Str) -> Text {
  var shape = "", is_in_number = false
  for c in unicode.lower(text).chars {
    if c.is_digit() and not is_in_number { shape.push('#') }
    if not c.is_digit() and c != ' ' { shape.push_char(c) }
    is_in_number = c.is_digit()
  }

  shape
}

pub fn numbers_in(text: Str) -> List<Int> {
  unicode.split_where(text, c => not c.is_digit()).filter_map(digits => digits.to_int())
}

pub fn lone_numbers(lines: [Line], series: Map<Size, SeriesRole>) -> List<Number> {
  var lone = List<Number>()
  for at, line in lines {
    if lone_value(line.text) is some(value)
        and series.get(at) != :settled
        and not is_among_figures(lines, at, series) {
      lone.push(Number { line: at, value })
    }
  }

  lone
}

// `labels` are the lines of the labels that are taken for the pages' own.
pub fn find_page_numbers(
  lines: [Line],
  labels: [Size],
  series: Map<Size, SeriesRole> = Map(),
) -> Map<Size, Guess> {
  var found = Map.of(labels, at => (at, labeled_guess()))

  lone = lone_numbers(lines, series)
  for i, number in lone {
    before = lone[max(0, i - most_lines_a_page)..i]
    after = lone[i + 1..min(lone.size, i + most_lines_a_page)]
    if before.any(other => counts_up(other, number))
        or after.any(other => counts_up(number, other)) {
      found[number.line] = sure(true, "It stands alone, and counts up from page to page.")
    } else if interrupts_sentence(lines, number.line, number.line + 1) {
      found[number.line] = unsure(true, "It stands alone in the middle of a sentence.")
    }
  }

  found
}

// Whether a sentence runs from the line before `start` to the line at `end`.
pub fn interrupts_sentence(lines: [Line], start: Size, end: Size) -> Bool {
  start > 0 and end < lines.size and prose.runs_on(lines[start - 1].text, lines[end].text)
}

pub fn is_labeled(text: Str) -> Bool {
  text.size <= longest_label
    and shape_of(text) is "page#" | "page#of#" | "page#/#" | "page|#" | "#|page" | "-#-" | "–#–"
      | "—#—"
}

pub fn labeled_guess() -> Guess { sure(true, "It’s written as a page number.") }

pub fn is_roman(text: Str) -> Bool { roman_numerals.has(text) }

pub fn lone_value(text: Str) -> Int? {
  if text.size > longest_label { return none }
  if roman_numerals.find(text) is some(index) { return index + 1 }
  if shape_of(text) is not "#" | "#/#" | "#of#" { return none }
  value = try numbers_in(text).first()
  is_year = 1900 <= value < 2100
  if is_year or value > 9999 { none } else { value }
}

// A table is often copied a cell to a line, and its figures aren't page numbers.
fn is_among_figures(lines: [Line], at: Size, series: Map<Size, SeriesRole>) -> Bool {
  [at - 1, at + 1].any(
    beside => lines.get(beside) is some(line)
      and lone_value(line.text) is not none
      and not series.has(beside)
  )
}
