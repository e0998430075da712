// Works out how wide a full line is.

// With fewer columns than this, a text is a column of short entries, and none of them is full.
const narrowest_measure = 24
const lines_nearby = 8

// A width that nine lines in ten are within, so that a few very long ones don't count.
pub fn overall_measure(widths: [Int]) -> Int {
  sorted = widths.sorted()
  max(narrowest_measure, sorted.get(sorted.size * 9 / 10) else 0)
}

// The measure of a text's prose, even if most of its lines are a table's cells.
pub fn prose_measure(widths: [Int]) -> Int {
  overall_measure(widths.filter(width => width > narrowest_measure))
}

// A quotation or a column may be narrower than the rest, so each line is compared with those near
// it. Where they're all very short, they're a list or an address, and the overall measure applies.
pub fn local_measures(widths: [Int]) -> List<Int> {
  overall = overall_measure(widths)
  List.filled_by(widths.size, at => {
    nearby =
      overall_measure(widths[max(0, at - lines_nearby)..min(widths.size, at + lines_nearby + 1)])
    if nearby * 2 < overall { overall } else { nearby }
  })
}

expect overall_measure([]) == 24 and overall_measure([5, 9, 7]) == 24
expect local_measures(List.filled(30, 80) + List.filled(30, 50))[55] == 50
expect local_measures(List.filled(30, 80) + List.filled(30, 20))[55] == 80
expect local_measures(List.filled(10, 60) + [300] + List.filled(10, 60))[9] == 60
