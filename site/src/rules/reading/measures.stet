// Works out a text's *measure*, which is the width of a full line, and compares lines with it.
import unicode
import ./lines { Line }
import ./prose

// With fewer columns than this, a text is a column of short entries, and none of them is full.
const narrowest_measure = 24
const lines_nearby = 8

// A width that nine lines in ten are within, so that a few very long ones don't count.
pub fn overall_measure(widths: [Int]) -> Int {
  sorted = widths.sorted()
  max(narrowest_measure, sorted.get(sorted.size * 9 / 10) else 0)
}

// The measure of a text's prose, even if most of its lines are a table's cells.
pub fn prose_measure(widths: [Int]) -> Int {
  overall_measure(widths.filter(width => width > narrowest_measure))
}

// A quotation or a column may be narrower than the rest, so each line is compared with those near
// it. Where they're all very short, they're a list or an address, and the overall measure applies.
pub fn local_measures(widths: [Int]) -> List<Int> {
  overall = overall_measure(widths)
  List.filled_by(widths.size, at => {
    nearby =
      overall_measure(widths[max(0, at - lines_nearby)..min(widths.size, at + lines_nearby + 1)])
    if nearby * 2 < overall { overall } else { nearby }
  })
}

// A line is full if the next word wouldn't have fitted on it.
pub fn is_full(line: Line, next: Line, measure: Int) -> Bool {
  fills(width_with_next_word(line, next), measure)
}

// Letters differ in width, so a tenth of the measure is allowed for that.
pub fn fills(width: Int, measure: Int) -> Bool { width * 10 > measure * 9 }

pub fn width_with_next_word(line: Line, next: Line) -> Int {
  is_unspaced = prose.is_unspaced(prose.first_char(next.text))
  next_word = if is_unspaced { "" } else { prose.first_word(next.text) }
  line.width + 1 + unicode.display_width(next_word)
}

// This goes by the line's own width, for where it isn't known which line carries it on.
pub fn is_nearly_full(line: Line, measure: Int) -> Bool { line.width * 10 >= measure * 8 }

// As a table's cell or a heading is. A line may be neither narrow nor nearly full.
pub fn is_narrow(line: Line, measure: Int) -> Bool { line.width * 3 < measure * 2 }

expect overall_measure([]) == 24 and overall_measure([5, 9, 7]) == 24
expect local_measures(List.filled(30, 80) + List.filled(30, 50))[55] == 50
expect local_measures(List.filled(30, 80) + List.filled(30, 20))[55] == 80
expect local_measures(List.filled(10, 60) + [300] + List.filled(10, 60))[9] == 60
