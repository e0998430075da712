// The bodies of these documents are full of lines that look like headers and page numbers. Just the
// lines that were printed in the margins have to go.
import ../decisions { Answers }
import ../helpers { repair_of }
import ../repair { repair }
import ../survey { Survey }
import ./drawn_pages { Marking, NumberPlace, Numbering, Printed }

fn survey_of_printed(lines: [Printed]) -> Survey { Survey(lines.map(line => line.text).join("\n")) }

fn expect_just_margins_removed(lines: [Printed], may_stay: Int? = none) {
  places = repair(survey_of_printed(lines), Answers {}).places
  for at, line in lines {
    if at == may_stay { continue }
    expect (at, line.text, places[at] == :removed) == (at, line.text, line.is_margin)
  }
}

test "where pages are marked, just the margins are removed" (seed: u16, marking: Marking) {
  expect_just_margins_removed(drawn_pages.with_refrains(seed, marking))
}

test "lines that count up on the first or last page stay" {
  (seed, marking) = each((38814, Marking.number_at_top), (13080, Marking.number_at_foot))
  expect_just_margins_removed(drawn_pages.with_refrains(u16(seed), marking))
}

test "a line that counts up faster than the pages stays, on any page" (
  seed: u16,
  marking: Marking,
) {
  expect_just_margins_removed(drawn_pages.with_quick_count(seed, marking))
}

test "pages that come again lose just their margins" (seed: u16, marking: Marking) {
  lines = drawn_pages.with_repeated_pages(seed, marking)
  expect_just_margins_removed(lines)
  expect_just_margins_removed(lines.filter(line => not line.is_margin))
}

test "a header goes, though the lines on both sides of it come again" {
  expect_just_margins_removed(drawn_pages.with_repeated_pages(6845, :form_feed))
}

test "a header goes however it starts, on every page or on alternate ones" (
  seed: u16,
  place: NumberPlace,
  has_facing_pages: Bool,
) {
  expect_just_margins_removed(drawn_pages.with_odd_headers(seed, place, has_facing_pages))
}

test "where pages aren't marked, every removal is a close call" (seed: u16) {
  survey = survey_of_printed(drawn_pages.with_unmarked_pages(seed))
  expect repair(survey, Answers {}).removed.all(at => not survey.layout.removal_of(at).is_sure)
}

test "headings that count up stay in mid-page, however the pages are numbered" (
  seed: u16,
  numbering: Numbering,
) {
  lines = drawn_pages.with_counting_headings(seed, numbering)
  places = repair(survey_of_printed(lines), Answers {}).places
  for at, line in lines {
    // A heading that tops several pages may be taken for a header.
    is_at_turn = at == 0 or lines[at - 1].is_margin or lines.get(at + 1)?.is_margin == true
    if line.is_margin or not is_at_turn {
      expect (at, line.text, places[at] == :removed) == (at, line.text, line.is_margin)
    }
  }
}

test "where only headings count up, every removal is a close call" (seed: u16) {
  survey = survey_of_printed(drawn_pages.with_only_headings(seed))
  expect repair(survey, Answers {}).removed.all(at => not survey.layout.removal_of(at).is_sure)
}

test "tables in mid-page keep their numbers, however the pages are numbered" (
  seed: u16,
  numbering: Numbering,
) {
  lines = drawn_pages.with_tables(seed, numbering)

  // With no header beside it, the first page's number may pass for a row or a figure, and stay.
  may_stay = if numbering == :with_no_header {
    lines.find_where(line => line.is_margin)
  } else {
    none
  }

  expect_just_margins_removed(lines, may_stay: may_stay)
}

test "figures in mid-page stay, even those that count up with the pages' numbers" (
  seed: u16,
  numbering: Numbering,
) {
  expect_just_margins_removed(drawn_pages.with_figures(seed, numbering))
}

test "labels in mid-page stay, however the pages are marked" (seed: u16, numbering: Numbering) {
  expect_just_margins_removed(drawn_pages.with_false_labels(seed, numbering))
}

test "just the pages' own labels go, though pages are skipped and the count starts again" (
  seed: u16,
  is_at_top: Bool,
) {
  expect_just_margins_removed(drawn_pages.with_broken_count(seed, is_at_top))
}

// A page's number may be right beside a twin in the body, and then it's no matter which one goes.
fn expect_just_body_kept(lines: [Printed]) {
  mended = repair(survey_of_printed(lines), Answers {})
  expect mended.body.map(piece => piece.text)
    == lines.filter(line => not line.is_margin).map(line => line.text)
}

test "paragraphs keep their numbers, though they far outnumber the pages" (
  seed: u16,
  numbering: Numbering,
) {
  expect_just_body_kept(drawn_pages.judgment(seed, numbering))
}

test "a table that runs over a turn keeps its numbers" (seed: u16, numbering: Numbering) {
  expect_just_body_kept(drawn_pages.with_table_over_turn(seed, numbering))
}

test "long paragraphs keep their numbers, though many are as long as the one before" {
  expect_just_body_kept(drawn_pages.judgment(each(5211, 14241), :printed(each(Marking.all))))
}

const scraps: List<Text> = [
  "Survey",
  "Survey",
  "Draft",
  "fonts-conf",
  "Table 2",
  "1",
  "2",
  "3",
  "x",
  "It fell.",
  "and the highest tide of the winter came over the",
]

// No generator says what's right here, but wherever a page turns, there's a number or an edge.
test "in any jumble, only removed lines come between a removed header and a turn" (
  picks: List<u8>,
  turns: List<u8>,
) {
  var lines = picks.map(pick => scraps[pick % scraps.size])
  for page, turn in turns.sorted() { lines.insert(lines.size * turn / 256, "Page {page + 1}") }
  lines.push("Page {turns.size + 1}")

  places = repair_of(lines.join("\n")).places
  for run in List.filled_by(lines.size, at => at).chunks_by(at => places[at]) {
    if places[run[0]] != :removed { continue }
    expect run[0] == 0 or run.any(at => lines[at].starts_with("Page") or lines[at].size == 1)
  }
}
