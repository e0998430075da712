// Finds the numbered lists whose entries could each pass for a footnote, as references can.
import ../paragraphs/breaks { is_like_title }
import ../paragraphs/lists
import ../reading/lines { Line }
import ../reading/measures { is_full, is_nearly_full }
import ../reading/prose
import ./note_marks { call_in }

const most_lines_an_entry = 15
const most_lines_overleaf = 5

// `row` is its place among the lines that are kept, `stop` is its marker's last character, and
// `list` is the place of the list that it's in.
data Entry { row: Size, number: Int, stop: Char, list: Size }

// Gives the lines that open the entries of each list of two or more. Each page is the positions of
// its lines, without its headers. `measure` is a full line's width.
pub fn numbered_lists(lines: [Line], pages: [List<Size>], measure: Int) -> List<List<Size>> {
  kept = pages.flatten()
  var entries = List<Entry>(), found = List<List<Size>>()
  for row, at in kept {
    (number, stop) = numbered_marker(lines[at].text) else continue

    // A reference keeps its number in brackets, though those before it have been left out.
    above = entries.last_items(most_lines_an_entry).last_where(it => {
      it.stop == stop and (it.number + 1 == number or (stop == ']' and it.number < number))
    })

    list = if above is some(entry)
        and found[entry.list].last() == kept[entry.row]
        and reaches(lines, kept[entry.row..row], number, measure) {
      entry.list
    } else {
      found.push([])
      found.size - 1
    }

    found[list].push(at)
    entries.push(Entry { row, number, stop, list })
  }

  found.filter(list => list.size >= 2)
}

fn numbered_marker(text: Str) -> (Int, Char)? {
  marker = try lists.marker_of(text)
  digits = marker.trim_prefix("[").trim_end_chars(ascii_set("].)"))
  (try digits.parse_digits(10), try prose.last_char(marker))
}

// Whether the lines at `places` are all one entry, down to the one with the `next` number. If one
// of them calls that number, the body has come between two footnotes.
fn reaches(lines: [Line], places: [Size], next: Int, measure: Int) -> Bool {
  if places.size > most_lines_an_entry { return false }
  for i in 1..places.size {
    (last, line) = (lines[places[i - 1]], lines[places[i]])
    if line.text.words().any(word => call_in(word)?.label == "{next}") { return false }
    if prose.is_address(prose.first_word(line.text)) { continue }

    is_overleaf = places[i] != places[i - 1] + 1 or line.follows_form_feed
    is_ended = prose.ends_in_stop(last.text)
    resumes_body = is_overleaf
      and (places.size - i > most_lines_overleaf or (is_ended and prose.starts_lower(line.text)))
    opens_paragraph = (is_ended or is_like_title(last.text))
      and not is_full(last, line, measure)
      and is_nearly_full(line, measure)
      and not prose.starts_lower(line.text)
    if resumes_body or opens_paragraph { return false }
  }

  true
}
