// Reads the lines that are written as page numbers, such as "Page 3", and what stands around them.
import ../paragraphs/breaks { is_like_title }
import ../reading/lines { Line, is_at_edge }
import ../reading/prose
import ./surroundings { Numeral, beside_headers, gaps_of }
import ./number_lines { is_labeled, numbers_in }

const most_lines_a_title = 3

// `form` is the label without its numbers, and `total` is the 40 of "Page 3 of 40". It's cited if
// the line above leads into it, as one that ends in "see" does. An entry in a list of contents has
// a numeral that's a row.
pub data Label { numeral: Numeral, form: Text, total: Int?, is_cited: Bool }

pub fn Label.is_lower(self) -> Bool { prose.starts_lower(@form) }

pub fn Label.is_plain(self) -> Bool { not (@is_cited or @numeral.is_row()) }

pub fn read_labels(lines: [Line]) -> List<Label> {
  var labels = List<Label>()
  for at, line in lines {
    if not is_labeled(line.text) { continue }
    numbers = numbers_in(line.text)
    value = numbers.first() else continue
    labels.push(Label {
      numeral: Numeral { line: at, value, is_roman: false },
      form: Text.from_chars(line.text.char_list().filter(c => not c.is_digit() and c != ' ')),
      total: numbers.get(1),
      is_cited: at > 0
        and prose.last_word(lines[at - 1].text) is "on" | "at" | "to" | "see" | "See",
    })
  }

  for run in listed_runs(lines, labels) {
    if not is_contents(run.map(i => labels[i].numeral)) { continue }
    for k in 1..run.size {
      labels[run[k - 1]].numeral.row_below = labels[run[k]].numeral.line
      labels[run[k]].numeral.row_above = labels[run[k - 1]].numeral.line
    }
  }

  uncited = labels.filter(label => not label.is_cited).map(label => label.numeral)
  in_rows = Set.of(uncited.filter(it => it.is_row()).map(it => it.line))
  headed = beside_headers(lines, uncited, in_rows)
  for edit label in labels {
    at = label.numeral.line
    label.numeral.is_in_margin =
      headed.has(at) or (is_at_edge(lines, at) and label.numeral.row_above is none)
  }

  labels
}

// Gathers the labels that are written alike and are listed together, by their places in `labels`.
fn listed_runs(lines: [Line], labels: [Label]) -> List<List<Size>> {
  var runs = List<List<Size>>(), latest = Map<Text, Size>()
  for i, label in labels {
    if latest.get(label.form) is some(k)
        and runs[k].last() is some(above)
        and are_listed(lines, labels[above].numeral.line, label.numeral.line) {
      runs[k].push(i)
    } else {
      latest[label.form] = runs.size
      runs.push([i])
    }
  }

  runs
}

// Whether no more than an entry's title comes between the labels on these two lines.
pub fn are_listed(lines: [Line], upper: Size, lower: Size) -> Bool {
  between = lines[upper + 1..lower]
  between.size <= most_lines_a_title
    and between.all(line => is_like_entry(line.text))
    and not lines[upper + 1..=lower].any(line => line.follows_form_feed)
}

fn is_like_entry(text: Str) -> Bool {
  is_like_title(text) or text.ends_with("?") or prose.has_dot_leader(text)
}

// Labels that count on by one may be those of nearly blank pages, but few come in a row.
fn is_contents(run: [Numeral]) -> Bool {
  (any i in 1..run.size { run[i].value - run[i - 1].value != 1 })
    or (run.size >= 3 and gaps_of(run).all(gap => gap <= 2))
}
