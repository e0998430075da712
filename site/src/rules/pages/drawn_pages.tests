// Draws paged documents, and says which of their lines were printed in the margins.
import random

pub type Marking = number_at_foot | number_at_top | labeled | form_feed

const titles: List<Text> = ["Harbour Guide", "Orwick Trust · Survey 2024"]

const refrains: List<Text> = [
  "Refused",
  "Possible return values:",
  "BZ_OK",
  "*key)",
  "Hash more data.",
]

pub data Printed { text: Text, is_margin: Bool }

fn body(text: Str) -> Printed { Printed { text, is_margin: false } }
fn margin(text: Str) -> Printed { Printed { text, is_margin: true } }

fn word_for(id: Int) -> Text {
  "{id}".bytes.map(digit => "{Char(digit - '0' + 'a')}").join("")
}

// Each id gives different words, which may open or close a sentence.
fn prose_line(id: Int, edit rng: random.Rng) -> Printed {
  word = word_for(id)
  opening = if rng.below(3) == 0 { "Then" } else { "and" }
  body("{opening} the tide came over the {word} wall{if rng.below(3) == 0 { "." } else { "" }}")
}

// A page's body opens and closes with prose. Between come refrains, the header's own words, and
// lines that count up as page numbers do.
fn bodies(title: Str, edit rng: random.Rng) -> List<List<Printed>> {
  var pages = List<List<Printed>>(), berth = rng.below(12)
  for page in 0..3 + rng.below(6) {
    var lines: List<Printed> = [prose_line(page * 100, edit rng)]
    for row in 1..4 + rng.below(8) {
      match rng.below(8) {
        0 => lines.push(body(title))
        1 | 2 => {
          berth += 1
          lines.push(body("Fees for berth {berth}"))
          lines.push(prose_line(page * 100 + 50 + row, edit rng))
        }
        3..=5 => lines.push(body(refrains[rng.below(refrains.size)]))
        else => {}
      }

      lines.push(prose_line(page * 100 + row, edit rng))
    }

    pages.push(lines)
  }

  // A refrain may fall on either side of one turn, or on both.
  turn = 1 + rng.below(pages.size - 1)
  if rng.below(2) == 0 { pages[turn - 1].push(body(refrains[0])) }
  if rng.below(2) == 0 { pages[turn].insert(0, body(refrains[0])) }
  pages
}

fn printed(lines: List<Printed>, title: Str, number: Int, marking: Marking) -> List<Printed> {
  match marking {
    :number_at_foot => [margin(title)] + lines + [margin("{number}")]
    :number_at_top => [margin("{number}"), margin(title)] + lines
    :labeled => lines + [margin(title), margin("Page {number}")]
    :form_feed => [margin("\u{c}{title}")] + lines
  }
}

pub fn with_refrains(seed: u16, marking: Marking) -> List<Printed> {
  var rng = random.new(seed), lines = List<Printed>()
  (title, first) = (titles[rng.below(titles.size)], 1 + rng.below(12))
  for i, page in bodies(title, edit rng) { lines.append(printed(page, title, first + i, marking)) }
  lines
}

// On the longest page, a line keeps coming with a number that goes up from near the page's own.
pub fn with_quick_count(seed: u16, marking: Marking) -> List<Printed> {
  var rng = random.new(seed), lines = List<Printed>()
  (first, pages) = (6 + rng.below(12), 3 + rng.below(3))
  (counted, from) = (rng.below(pages), rng.below(9) - 5)
  for page in 0..pages {
    length = if page == counted { 40 } else { 12 + rng.below(10) }
    var text = List.filled_by(length, row => prose_line(page * 100 + row, edit rng))
    for i in 0..(if page == counted { 3 + rng.below(3) } else { 0 }) {
      text[1 + i * 8] = body("Fees for berth {first + page + from + i}")
    }

    lines.append(printed(text, titles[0], first + page, marking))
  }

  lines
}

// The same pages come two or three times over. Their numbers start again each time, or go on.
pub fn with_repeated_pages(seed: u16, marking: Marking) -> List<Printed> {
  var rng = random.new(seed), lines = List<Printed>()
  pages = List.filled_by(3 + rng.below(3), page => {
    List.filled_by(15 + rng.below(20), row => prose_line(page * 100 + row, edit rng))
  })

  stride = pages.size * rng.below(2)
  for telling in 0..2 + rng.below(2) {
    for i, page in pages {
      lines.append(printed(page, titles[0], 1 + telling * stride + i, marking))
    }
  }

  lines
}

// These start as headings, list items, sentences and notes do.
const odd_titles: List<Text> = [
  "Chapter 4: Function reference", "Table of fees", "4. Roads and Rail", "4.2. ROADS AND RAIL",
  "(b) Moorings", "fonts-conf manual", "• Orwick Trust", "1 Cor. xiii",
]

pub type NumberPlace = above | below | at_end

pub fn with_odd_headers(seed: u16, place: NumberPlace, has_facing_pages: Bool) -> List<Printed> {
  var rng = random.new(seed), lines = List<Printed>()
  (pick, first) = (rng.below(odd_titles.size), 1 + rng.below(300))
  for page in 0..(3 + rng.below(3)) * (if has_facing_pages { 2 } else { 1 }) {
    title = odd_titles[(pick + (if has_facing_pages { page % 2 } else { 0 })) % odd_titles.size]
    lines.append(match place {
      :above => [margin("{first + page}"), margin(title)]
      :below => [margin(title), margin("{first + page}")]
      :at_end => [margin("{title} {first + page}")]
    })

    // A caption may open the page, and the chapter's own heading may come in the middle of it.
    if rng.below(2) == 0 { lines.push(body("Table {page + 1}")) }
    for row in 0..3 + rng.below(20) {
      if row == 2 and rng.below(3) == 0 { lines.push(body(title)) }
      if row > 0 and rng.below(4) == 0 { lines.push(body(refrains[rng.below(refrains.size)])) }
      lines.push(prose_line(page * 100 + row, edit rng))
    }
  }

  lines
}

pub fn with_unmarked_pages(seed: u16) -> List<Printed> {
  var rng = random.new(seed)
  lines = bodies(titles[0], edit rng).flat_map(page => [margin(titles[0])] + page)

  // With nothing else to number the pages, a line that counts up would do so.
  lines.filter(line => not line.text.starts_with("Fees"))
}

// A line of prose that's much wider than a table's cell.
fn wide_line(id: Int, edit rng: random.Rng) -> Printed {
  body(prose_line(id, edit rng).text.replace("tide", "highest tide of the winter"))
}

// A table that's copied a cell to a line. Its rows are numbered, and a cell may wrap.
fn numbered_table(id: Int, edit rng: random.Rng) -> List<Printed> {
  romans = ["i", "ii", "iii", "iv", "v", "vi", "vii", "viii"]
  (is_roman, first) = (rng.below(5) == 0, if rng.below(3) == 0 { rng.below(15) } else { 1 })
  (word, columns) = (if rng.below(3) == 0 { "ward" } else { "Ward" }, 1 + rng.below(5))
  var lines = List<Printed>()
  for row in 0..3 + rng.below(6) {
    lines.push(body(if is_roman { romans[row] } else { "{first + row}" }))
    for _ in 0..columns + rng.below(4) / 3 {
      lines.push(body("{word} {word_for(id + lines.size)}"))
    }
  }

  lines
}

pub type Numbering = printed(Marking) | beside_form_feed | in_header | in_footer | with_no_header

fn numbered(lines: List<Printed>, number: Int, numbering: Numbering) -> List<Printed> {
  match numbering {
    :printed(marking) => printed(lines, titles[0], number, marking)
    :beside_form_feed => [margin("\u{c}{titles[0]}"), margin("{number}")] + lines
    :in_header => [margin("{titles[0]} {number}")] + lines
    :in_footer => lines + [margin("{titles[0]} {number}")]
    :with_no_header => lines + [margin("{number}")]
  }
}

pub fn with_tables(seed: u16, numbering: Numbering) -> List<Printed> {
  var rng = random.new(seed), lines = List<Printed>()
  (first, length) = (1 + rng.below(12), 12 + rng.below(30))
  for page in 0..3 + rng.below(6) {
    var text = List.filled_by(length + rng.below(6), row => wide_line(page * 100 + row, edit rng))
    if rng.below(2) == 0 {
      at = 1 + rng.below(text.size - 1)
      text = text[..at] + numbered_table(page * 100, edit rng) + text[at..]
    }

    lines.append(numbered(text, first + page, numbering))
  }

  lines
}

pub fn with_figures(seed: u16, numbering: Numbering) -> List<Printed> {
  var rng = random.new(seed), lines = List<Printed>()
  (first, length) = (1 + rng.below(12), 20 + rng.below(30))
  for page in 0..6 + rng.below(4) {
    var text = List.filled_by(length, row => wide_line(page * 100 + row, edit rng))
    for _ in 0..rng.below(3) {
      figures: List<Text> = ["x", "i", "v", "0", "1", "2", "3", "{first + page + rng.below(3) - 1}"]
      text[1 + rng.below(length - 2)] = body(figures[rng.below(figures.size)])
    }

    lines.append(numbered(text, first + page, numbering))
  }

  lines
}

// Cuts a body into pages wherever they fill up, even inside a table or under a paragraph's number.
fn paged(text: [Printed], length: Int, first: Int, numbering: Numbering) -> List<Printed> {
  var lines = List<Printed>(), number = first
  for page in text.chunks(length) {
    lines.append(numbered(page, number, numbering))
    number += 1
  }

  lines
}

// Each paragraph is under its number, as in a court's judgment. Some fill over half a `page`.
fn numbered_paragraphs(count: Int, page: Int, edit rng: random.Rng) -> List<Printed> {
  var lines = List<Printed>()
  (shortest, spread) = (2 + rng.below(3), 1 + rng.below(page / 2))
  for number in 1..=count {
    lines.push(body("{number}"))
    lines.push(
      body("The court has heard that the {word_for(lines.size)} wall was built long before")
    )
    for _ in 2..shortest + rng.below(spread) { lines.push(wide_line(lines.size, edit rng)) }
    lines.push(body("the {"very ".repeat(rng.below(8))}great {word_for(lines.size)} flood."))
  }

  lines
}

pub fn judgment(seed: u16, numbering: Numbering) -> List<Printed> {
  var rng = random.new(seed)
  (first, length) = (if rng.below(2) == 0 { 101 } else { 1 + rng.below(12) }, 25 + rng.below(21))
  paged(numbered_paragraphs(46 + rng.below(20), length, edit rng), length, first, numbering)
}

// A long table runs over the end of one of the first pages.
pub fn with_table_over_turn(seed: u16, numbering: Numbering) -> List<Printed> {
  var rng = random.new(seed), table = List<Printed>()
  (first, length) = (if rng.below(2) == 0 { 1 } else { 1 + rng.below(30) }, 25 + rng.below(21))
  (word, columns) = (if rng.below(3) == 0 { "ward" } else { "Ward" }, 1 + rng.below(5))
  for row in 1..=10 + rng.below(21) {
    table.push(body("{row}"))
    for _ in 0..columns + rng.below(4) / 3 { table.push(body("{word} {word_for(table.size)}")) }
  }

  start = length * (1 + rng.below(3)) - 1 - rng.below(min(length, table.size) - 1)
  prose = List.filled_by(length * 3 + rng.below(length * 2), row => wide_line(row, edit rng))
  paged(prose[..start] + table + prose[start..], length, first, numbering)
}

// Lines of the body that are written as page numbers: a reference that has wrapped, or a list of
// contents. They may name any page, and may count up. None has the very words of one of `own`.
fn false_labels(id: Int, own: [Text], edit rng: random.Rng) -> List<Printed> {
  forms: List<Text> = ["page #", "Page #", "- # -", "Page # of 40"]
  (form, entries) =
    (forms[rng.below(forms.size)], if rng.below(3) == 0 { 2 + rng.below(4) } else { 0 })
  var number = 1 + rng.below(12), lines = List<Printed>()
  if entries == 0 {
    while own.has(form.replace("#", "{number}")) { number += 1 }
    return [body("as is shown by the {word_for(id)} map on"), body(form.replace("#", "{number}"))]
  }

  for entry in 0..entries {
    lines.extend([body("Tides at {word_for(id + entry)}"), body(form.replace("#", "{number}"))])

    // Two entries that count on by one would be just like the labels around a blank page.
    number += (if entries == 2 { 2 } else { 1 }) + rng.below(4)
  }

  lines
}

// Half of these pages have false labels in the middle.
fn among_false_labels(count: Int, own: [Text], edit rng: random.Rng) -> List<List<Printed>> {
  length = 16 + rng.below(30)
  List.filled_by(count, page => {
    text = List.filled_by(length, row => wide_line(page * 100 + row, edit rng))
    if rng.below(2) == 0 { return text }
    (labels, at) = (false_labels(page * 100, own, edit rng), 3 + rng.below(length - 15))
    text[..at] + labels + text[at + labels.size..]
  })
}

pub fn with_false_labels(seed: u16, numbering: Numbering) -> List<Printed> {
  var rng = random.new(seed), lines = List<Printed>()
  first = 1 + rng.below(12)
  for i, page in among_false_labels(3 + rng.below(6), [], edit rng) {
    lines.append(numbered(page, first + i, numbering))
  }

  lines
}

// The pages have labels and no header. After the second, some are skipped or the count starts
// again.
pub fn with_broken_count(seed: u16, is_at_top: Bool) -> List<Printed> {
  var rng = random.new(seed), labels = List<Text>(), lines = List<Printed>()
  var number = 1 + rng.below(12)
  form = if rng.below(2) == 0 { "Page #" } else { "- # -" }
  for page in 0..3 + rng.below(6) {
    labels.push(form.replace("#", "{number}"))
    number = match if page == 0 { 2 } else { rng.below(5) } {
      0 if number > 2 => 1
      1 => number + 2 + rng.below(9)
      else => number + 1
    }
  }

  for i, page in among_false_labels(labels.size, labels, edit rng) {
    lines.append(if is_at_top { [margin(labels[i])] + page } else { page + [margin(labels[i])] })
  }

  lines
}

const counting_headings: List<Text> = [
  "Phase # of the works",
  "Results for year #",
  "Day #: Morning session",
  "Minutes of the meeting on # March 2021",
]

// Paragraphs that fill so many lines. Over some of them is a heading that counts up.
fn under_counting_headings(size: Int, edit rng: random.Rng) -> List<Printed> {
  var lines = List<Printed>(), number = 1 + rng.below(3)
  (heading, rarity) = (counting_headings[rng.below(counting_headings.size)], 1 + rng.below(8))
  while lines.size < size {
    if rng.below(rarity) == 0 {
      lines.push(body(heading.replace("#", "{number}")))
      number += 1
    }

    lines.push(body("The board has heard that the {word_for(lines.size)} wall was built before"))
    for _ in 0..rng.below(6) {
      lines.push(body("the highest tide of the winter came over the {word_for(lines.size)} and"))
    }

    lines.push(body("the great {word_for(lines.size)} flood."))
  }

  lines
}

pub fn with_counting_headings(seed: u16, numbering: Numbering) -> List<Printed> {
  var rng = random.new(seed)
  (first, length) = (1 + rng.below(3), 20 + rng.below(25))
  text = under_counting_headings(length * (4 + rng.below(8)) + length / 2, edit rng)
  paged(text, length, first, numbering)
}

pub fn with_only_headings(seed: u16) -> List<Printed> {
  var rng = random.new(seed)
  under_counting_headings(20 + rng.below(300), edit rng)
}
