// What any count of pages is like: how long its pages are, and how its numbers go up.

pub const fewest_lines_a_page = 3

// Numbers that are fewer lines apart than this may well be a table's.
pub const fewest_lines_a_sure_page = 10
pub const fewest_lines_a_full_page = 15
pub const most_lines_a_page = 200

// A number that may be a page's, and the position of its line.
pub data Number { line: Size, value: Int }

// A page may have no number, as a chapter's first often doesn't.
pub fn counts_up(first: Number, second: Number) -> Bool {
  (pages, distance) = (second.value - first.value, second.line - first.line)
  1 <= pages <= 2 and pages * fewest_lines_a_page <= distance <= pages * most_lines_a_page
}

// Whether two numbers go up, with enough lines for the pages between them.
pub fn leaves_room(first: Number, second: Number, lines_a_page: Int) -> Bool {
  pages_between = second.value - first.value - 1
  0 <= pages_between <= (second.line - first.line) / max(fewest_lines_a_page, lines_a_page)
}

// A page may have its number both in its header and at its foot.
pub fn are_at_one_turn(number: Number, other: Number) -> Bool {
  (number.line - other.line).abs() == 1 and (number.value - other.value).abs() <= 1
}

// How many lines each number is from the next.
pub fn gaps_between(numbers: [Number]) -> List<Int> {
  List.filled_by(numbers.size - 1, i => numbers[i + 1].line - numbers[i].line)
}

// Pages are of even length if each is within an eighth of the usual one.
pub fn are_even(lengths: [Int], usual: Int) -> Bool { lengths.all(it => is_about(it, usual)) }
pub fn is_about(length: Int, usual: Int) -> Bool { (length - usual).abs() * 8 <= usual }

// How many numbers count up together, and the positions of the first one's line and the last one's.
pub data Count { size: Int, first: Size, last: Size }

pub fn count_over(numbers: [Number]) -> Count {
  Count { size: numbers.size, first: numbers[0].line, last: numbers[numbers.size - 1].line }
}

pub fn Count.lines_a_page(self) -> Int { (@last - @first) / max(1, @size - 1) }

pub fn Count.has_full_pages(self) -> Bool { @lines_a_page() >= fewest_lines_a_full_page }

// Whether the other count is all on this one's pages, and has fewer numbers or fits on one page.
pub fn Count.outweighs(self, other: Count) -> Bool {
  page = @lines_a_page()
  @first - page < other.first
    and other.last < @last + page
    and (other.size < @size or other.last - other.first < page)
}

// Whether its pages would be short, and none of them would end at one of the text's form feeds.
pub fn Count.is_cramped_between(self, form_feeds: [Size]) -> Bool {
  spanned =
    form_feeds.partition_point(at => at <= @last) - form_feeds.partition_point(at => at < @first)
  not form_feeds.is_empty() and spanned == 0 and not @has_full_pages()
}

// Whether this is a table between two sightings, or a few figures among many full pages.
pub fn Count.is_on_pages_of(self, sightings: [Number]) -> Bool {
  before =
    sightings.get(sightings.partition_point(page => page.line < @first) - 1) else return false
  after = sightings.get(sightings.partition_point(page => page.line <= @last)) else return false
  are_pages_full =
    (after.line - before.line) / fewest_lines_a_full_page >= after.value - before.value
  (after.value - before.value == 1 and counts_up(before, after))
    or (are_pages_full and @size * 2 <= sightings.size)
}

expect are_even([35, 40, 45], 40) and not are_even([40, each(34, 46)], 40)
