// Recognizes the lines of a table of contents.
import unicode

const fewest_dots = 4

// Whether a line ends in a row of dots, spaced or not, and then a page's number.
pub fn is_contents_line(text: Str) -> Bool {
  (entry, page) = unicode.split_suffix_where(text, c => c is '0'..='9' | 'a'..='z' | 'A'..='Z')
  leader = unicode.split_suffix_where(entry, is_in_leader).1
  leader.count(".") + 3 * leader.count("…") >= fewest_dots
    and not page.is_empty()
    and (page.bytes.all(c => c.is_digit()) or is_roman_number(page.lower_ascii()))
}

fn is_in_leader(c: Char) -> Bool { c is '.' | '…' | ' ' }

// The ways to write the hundreds, the tens and the ones, with the longer ways first.
const roman_places: List<Text> = [
  "dccc dcc ccc cm cd dc cc d c",
  "lxxx lxx xxx xc xl lx xx l x",
  "viii vii iii ix iv vi ii v i",
]

pub fn is_roman_number(word: Str) -> Bool {
  var rest = word.trim_start_chars(ascii_set("m"))
  for place in roman_places {
    if place.words().list().first_where(way => rest.starts_with(way)) is some(way) {
      rest = rest.trim_prefix(way)
    }
  }

  rest.is_empty()
}

expect is_contents_line(
  "Tides{each("....", " . . . . ", ". . . .", " .... ", "……")}{each("9", "2024", "iv", "XII", "clxxviii")}"
)

expect not is_contents_line(
  each("", "9", "Tides . . . 9", "Tides . . . .", "It was . . . . mild", "So.... 9 boats")
)
