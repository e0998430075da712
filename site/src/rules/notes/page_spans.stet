// Reads the pages' numbers for whether a turn has gone unmarked, as it does below a first page that
// has no number.
import ../pages/counts { Number }
import ../reading/lines { Line }

// How many printed pages lie between two turns that were found.
pub type Span = one_page | several_pages | unknown

// Each page is the positions of its lines, without its headers. `marks` are the pages' numbers, in
// order.
pub fn spans_of(lines: [Line], pages: [List<Size>], marks: [Number]) -> List<Span> {
  are_at_foot = pages.last()?.last() != lines.size - 1
    or (marks.first() is some(mark)
      and mark.value == 1
      and pages[0].first() is some(first)
      and first < mark.line)
  List.filled_by(pages.size, i => {
    (some(first), some(last)) = (pages[i].first(), pages[i].last()) else return :unknown
    start: Int = pages.get(i - 1)?.last() else -1
    end = pages.get(i + 1)?.first() else lines.size
    if lines[last..end].any(line => line.precedes_form_feed) { return :one_page }

    match (number_within(marks, start, first), number_within(marks, last, end)) {
      (some(above), some(below)) if below - above > 1 => :several_pages
      (some(above), some(below)) if below >= above => :one_page
      (some(_), none) if end == lines.size and not are_at_foot => :one_page
      (_, some(1)) => :one_page
      // A 2 at the foot closes the second page, but at the top it would follow the first.
      (none, some(2)) if i == 0 and are_at_foot => :several_pages
      else => :unknown
    }
  })
}

// The first page number that's between these two lines.
fn number_within(marks: [Number], above: Int, below: Int) -> Int? {
  mark = try marks.get(marks.partition_point(it => it.line <= above))
  if mark.line < below { mark.value } else { none }
}
