// Finds the items whose markers could as well be prose, as "4.1" is in "4.1 metres". Such a marker
// is believed only in company: near the one that comes before it in its list, or the one after.
import unicode
import ../pages/number_lines
import ../reading/lines { Line }
import ../reading/prose

const most_lines_apart = 15
const most_digits = 3

// "4.2" is counted 2 in the series "4.#". A marker with no count follows any other of its series.
data Marker { series: Text, count: Int? = none }

// `stream` is the positions of the body's lines, or of a footnote's. The result is positions too.
pub fn items_in_company(lines: [Line], stream: [Size]) -> Set<Size> {
  var items = Set<Size>(), latest = Map<Marker, Size>(), signed = List<Signed>()
  for i, at in stream {
    text = lines[at].text
    marker = counted_marker(text) else framed_marker(text) else {
      if signed_line(text, i) is some(line) { signed.push(line) }
      continue
    }

    before = Marker { ..marker, count: marker.count.map(count => count - 1) }
    if latest.get(before) is some(k) and i - k <= most_lines_apart { items.extend([stream[k], at]) }
    latest[marker] = i
  }

  for list in signed_lists(signed) { items.extend(list.map(line => stream[line.row])) }
  items
}

// As in "4.1 pay", "A.1 pay", "R1 pay", "1: pay", "Step 1: pay" and "1 Pay".
fn counted_marker(text: Str) -> Marker? {
  (first, some(rest)) = text.cut(' ') else return none
  if is_capitalized(first) and prose.first_word(rest).strip_suffix(":") is some(digits) {
    return Marker { series: "{first} #:", count: try count_in(digits) }
  }

  (label, stop) = unicode.split_suffix_where(first, c => c is ':' | '.')
  (prefix, digits) = unicode.split_suffix_where(label, c => c.is_digit())
  is_like_figure = prefix.is_empty() and stop != ":" and not prose.starts_upper(rest)
  if is_like_figure or not is_prefix(prefix) { return none }
  Marker { series: "{prefix}#{stop}", count: try count_in(digits) }
}

fn is_capitalized(word: Str) -> Bool {
  prose.starts_upper(word) and word.chars.all(unicode.is_letter)
}

// It's a section's number, which may open with a capital.
fn is_prefix(prefix: Str) -> Bool {
  numbers = if prefix.bytes is ['A'..='Z', ..] { prefix.bytes[1..] } else { prefix.bytes }
  numbers.all(c => c.is_digit() or c == '.')
}

fn count_in(digits: Str) -> Int? {
  if digits.size > most_digits { none } else { digits.parse_digits(10) }
}

// A label that has lost its space, as in "(a)pay", or is in another script, as "б)" and "二、" are.
fn framed_marker(text: Str) -> Marker? {
  (label, rest) =
    unicode.split_prefix_where(text.trim_prefix("(").trim_prefix("（"), unicode.is_word_char)
  [frame, next] = rest.first_chars(2).char_list() else return none
  if label.is_empty() or not (next == ' ' or unicode.is_letter(next)) { return none }

  is_number = label.char_count() <= most_digits and label.chars.all(is_numeral)
  is_letter = label.char_count() == 1
  is_label = match frame {
    ')' | '）' => is_number or is_letter or number_lines.is_roman(label)
    '、' | '．' => is_number
    // A capital would be an initial, and "e.g." has no space.
    '.' => is_number or (is_letter and next == ' ' and not prose.starts_upper(label))
    else => false
  }

  if is_label { Marker { series: "#{frame}" } } else { none }
}

fn is_numeral(c: Char) -> Bool {
  unicode.is_digit(c) or "一二三四五六七八九十".contains("{c}")
}

// A line that opens with a sign or a picture, and its place in the stream. One like "§ 12" is an
// item only in a list with another that `is_like_item`.
data Signed { sign: Char, row: Size, is_like_item: Bool }

// Word's bullets may be copied as "§", "Ø" and "ü". A figure's own sign has no space after it.
fn signed_line(text: Str, row: Size) -> Signed? {
  var rest = text
  sign = try rest.next_char()
  is_sign = unicode.category(sign) == :other_symbol
    or sign is '-' | '−' | '‒' | '―' | '∗' | '⦁' | '»' | '>' | '§'
    or prose.first_word(text) is "Ø" | "ü"
  words = rest.trim_prefix("\u{fe0f}")
  has_word = unicode.is_letter(try prose.first_char(words.trim()))
  if not (is_sign and (has_word or words.starts_with(" "))) { return none }
  Signed { sign, row, is_like_item: has_word or sign == '−' }
}

// Each list is two or more lines that have one sign, and are each near the last.
fn signed_lists(signed: [Signed]) -> List<List<Signed>> {
  var lists = List<List<Signed>>()
  for line in signed.sorted_by(it => it.sign) {
    if edit lists.last() is some(list)
        and list.last() is some(last)
        and last.sign == line.sign
        and line.row - last.row <= most_lines_apart {
      list.push(line)
    } else {
      lists.push([line])
    }
  }

  lists.filter(list => list.size >= 2 and list.any(line => line.is_like_item))
}
