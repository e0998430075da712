// Recognizes a date that has wrapped to the start of a line, where its day looks like a label.
import unicode
import ../reading/lines { Line }
import ../reading/prose

const months: List<Text> = [
  "january", "february", "march", "april", "may", "june", "july", "august", "september", "october",
  "november", "december",
]

// Whether a line opens with a date, after one that leaves its sentence unfinished. Above a form
// feed, the page's footnotes may hide whether it does.
pub fn is_wrapped_date(lines: [Line], at: Size) -> Bool {
  opens_with_date(lines[at].text)
    and at > 0
    and (lines[at].follows_form_feed or prose.leaves_sentence_open(lines[at - 1].text))
}

// A month that's cut short needs a figure after it, since "Jan" may be a name.
fn opens_with_date(text: Str) -> Bool {
  (day, some(rest)) = text.cut(' ') else return false
  if day.parse_digits(10) is not some(1..=31) { return false }

  (word, after) = unicode.split_prefix_where(rest, unicode.is_letter)
  name = word.lower_ascii()
  has_figure = prose.first_char(after.trim_prefix(".").trim())?.is_digit() == true
  months.has(name) or (has_figure and name.size >= 3 and months.any(it => it.starts_with(name)))
}

test opens_with_date {
  "2 March 2021, after" => true
  "31 MAY."             => true
  "02 Sept. 1954"       => true
  "2 Jan Smith"         => false
  "2 Mayor’s report"    => false
  "32 March"            => false
  "2. March"            => false
  "2"                   => false
}
