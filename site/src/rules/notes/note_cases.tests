// Whole texts in which a footnote is hard to tell from the body around it.
import ../copies/markdown { markdown_of }
import ../helpers { bracketed_copy_of, copy_of, repair_of, survey_of }

// The numbers of each footnote's first and last lines. A close call has a question mark.
fn lifted(text: Str) -> Text {
  survey_of(text).layout.notes
    .map(note => {
      (first, last) = (note.lines[0] + 1, note.lines[note.lines.size - 1] + 1)
      "{first}{if last > first { "-{last}" } else { "" }}{if note.guess.is_sure { "" } else { "?" }}"
    })
    .join(" ")
}

const paid_on = """
  The wall was raised after the flood,1 and the basin was dredged.2 The
  commissioners met at the Ship and agreed to pay for the works on
  2 March 2021, after a long debate.
  The pilots were not asked, and have since complained to the board.
  1. The flood of 1953.
  2. By the county.
  Page 1
  """

const new_basin = """
  The new basin covers 400 m², and the commissioners agreed to it on
  2 March 2021, after a long debate.
  The pilots were not asked, and have since complained to the board.
  Page 1
  """

test "a date stays in its sentence, and the real footnotes are lifted" {
  expect lifted(paid_on) == "5? 6?"
  expect copy_of(paid_on).contains("for the works on 2 March 2021, after a long debate.")
  expect bracketed_copy_of(paid_on).contains("dredged. [Note 2: By the county.] The commissioners")
}

test "a date stays in its sentence, though a unit seems to call it" {
  expect lifted(new_basin) == ""
  written =
    each(copy_of(new_basin), bracketed_copy_of(new_basin), markdown_of(repair_of(new_basin)))
  expect written.contains("400 m², and the commissioners agreed to it on 2 March 2021")
}

test "a date stays after a colon, and at the top of a page" {
  expect lifted(new_basin.replace("it on", "it on these days:")) == ""
  turn = each("Page 1|", "\u{c}")
  expect lifted("The wall was raised,1 as was agreed on|1 See Hale.|{turn}2 March 2021.") == "2"
}

test "a date stays in its footnote, and doesn't take the place of the next" {
  text = """
    The wall was raised after the flood,1 and the basin was dredged.2 The
    pilots were not asked, and have since complained to the board that
    1 The works were agreed by the commissioners at their meeting on
    {each(1, 2)} March 1954, after a long debate.
    2 By the county.
    Page 1
    the channel is now too narrow for the larger boats.
    Page 2
    """
  expect lifted(text) == "3-4 5"
}

test "a footnote may open with a date after a finished sentence, or with what only looks like one" {
  expect lifted("It fell.2|2 March 2021 was the day.|Page 1") == "2"
  (label, words) = each(("2", "Marchant, The Wall."), ("2", "Jan Smith."), ("32", "May, The Wall."))
  expect lifted("It fell,{label} and|{label} {words}|Page 1") == "2"
}

test "a footnote with no stop is a close call, if a date that may be the next one stays below it" {
  opening = "The wall was raised after the flood,1 and the basin was dredged.2"
  expect lifted("{opening}|1 Hale, p 12|2 March 2021 was the day.|Page 1") == "2?"
}

test "a line that opens with a date can still be lifted" {
  expect bracketed_copy_of(new_basin, [(:lift(1), true)]).contains("[Note 2: March 2021,")
}

const complained = """
  The wall was raised after the flood,1 and the basin was dredged. The
  pilots were not asked, and have since complained to the board that
  """

const too_narrow = """
  the channel is now too narrow for the larger boats, which have to wait
  outside the bar until the tide has risen.
  """

// The first page has no number, and the second opens with the `rest`.
fn on_unnumbered_page(note: Str, above: Str = complained, rest: Str = too_narrow) -> Text {
  last_page = "The board has not yet answered them, and does not meet again until the|spring."
  "{above}|{note}|{rest}|Page 2|{last_page}|Page 3"
}

test "a footnote with no stop leaves the next page's body alone" {
  (note, lines) = each(
    ("1 Hale, History of the Harbour, p 12", "3"),
    ("1 Hale, History of the Harbour, p. 12.", "3"),
    (
      "1 The works were agreed by the commissioners at their meeting in the|spring of 1954 (Hale, p 12)",
      "3-4",
    ),
    ("1 The works were agreed by the commissioners at their meeting in May.", "3"),
    ("† Hale, History of the Harbour, p 12", "3"),
    ("1. Hale, History of the Harbour, p 12", "3?"),
  )
  text = on_unnumbered_page(note)
  expect lifted(text) == lines
  expect copy_of(text).contains("complained to the board that the channel is now")
}

test "it does so if no page has a number, or if the numbers start on the second" {
  text = on_unnumbered_page("1 Hale, History of the Harbour, p 12")
  expect lifted(text.replace("|Page 2", "").replace("|Page 3", "")) == "3"
  expect lifted(text.replace("Page 2", "Page 1").replace("Page 3", "Page 2")) == "3?"
}

test "where a footnote's end doesn't show, the rest stays in the body, and it's a close call" {
  (above, rest) =
    (complained.replace(" that", "."), too_narrow.replace("the channel", "The channel"))
  full = each(
    "1 Hale, History of the Harbour and of Its Commissioners, volume 2, p 12",
    "1 The clerk to the commissioners said so in a letter to the harbourmaster",
  )
  expect lifted(on_unnumbered_page(full)) == "3?"

  note = each(full, "1 Hale, History of the Harbour, p 12", "1 See Hale.", "{full}.")
  expect lifted(on_unnumbered_page(note, above: above, rest: rest)) == "3?"
}

test "a footnote that's set narrow is lifted whole from a numbered page" {
  expect lifted("{complained}|1 Hale, History|of the Harbour.|Page 1|Hale is wrong.") == "3-4"
}

test "a heading with a call's number stays in the body, on a page with no number" {
  expect lifted("{complained.replace(" that", ".")}|1 Methods|We dug.") == ""
}

const long_note = """
  1 The works were agreed by the commissioners at their meeting in May.
  They were let to a builder from the county town, who had never worked
  on a tidal site before, and who failed within the year. The board then
  took the work into its own hands, and hired the men by the day, at a
  rate that was well above what the farmers were paying at the time, so
  that the harvest was got in late. The whole story is told by Hale, who
  had it from the clerk.
  """

const two_paragraphs = """
  1 The works were agreed in May.
  Hale gives the date as June, but he is wrong.
  """

fn on_numbered_page(note: Str) -> Text { "{complained}|{note}|Page 1|{too_narrow}|Page 2" }

test "a long footnote is lifted whole, and the body's sentence joins up" {
  (note, lines) = each((long_note, "3-9"), (two_paragraphs, "3-4"))
  text = each(on_numbered_page(note), on_numbered_page(note).replace("Page 1|", ""))
  expect lifted(text) == lines
  expect copy_of(text).lines()[0] == "{complained} {too_narrow}".replace("\n", " ")
}

test "a footnote's second paragraph goes into its brackets, even after a blank line" {
  expect bracketed_copy_of(on_numbered_page(two_paragraphs.replace("\n", each("\n", "\n\n"))))
    .contains(
      "flood, [Note 1: The works were agreed in May. Hale gives the date as June, but he is wrong.] and"
    )
}

test "a long footnote may have a list's marker, no last stop, or an abbreviation at a line's end" {
  expect lifted(on_numbered_page(long_note.replace("1 The", each("1. The", "[1] The")))) == "3-9?"
  expect lifted(on_numbered_page(long_note.trim_suffix("."))) == "3-9"
  expect lifted(on_numbered_page(long_note.trim_suffix(", who\nhad it from the clerk."))) == "3-8?"
  expect lifted(on_numbered_page(long_note.replace("May.\nThey", "1954 etc.\nand"))) == "3-9"
}

test "a footnote runs to the next one, or to the foot of a numbered page, whatever the sentences do" {
  above = complained.replace("board that", "board.2")
  expect lifted("{above}|{two_paragraphs}|2 See Hale.") == "3-4 5"
  expect lifted("{above}|{long_note}|2 See Hale.|He is wrong.|Page 1|It rose.") == "3-9 10-11"
}

test "the last page is whole if its number is at its top, but not if the numbers just stop" {
  (first_page, last_page) = ("It rose.|So did we.", "It fell.1|1 See Hale.|He is wrong.")
  expect lifted("Page 1|{first_page}|Page 2|{last_page}") == "6-7"
  expect lifted("{first_page}|Page 1|{last_page}") == "5?"
}

test "a footnote doesn't run on into a heading, a column of the body or another footnote" {
  column = "It rose.|".repeat(15)
  expect lifted("{complained}|1 See Hale.|{each("Methods|We dug.|", column)}Page 1") == "3?"
  expect lifted(on_numbered_page("1 See Hale.|2 van Dyke is wrong.")) == "3"
}

test "a list's last item doesn't take the body with it, though a pointer seems to call it" {
  items = "* Raise the wall|* Dredge the channel from the bar up to the old ferry steps, and more"
  expect lifted("It takes an int* value.|{items}|* Mend the lights.|We dug.|Page 1|and so on.")
    == ""
}

test "a line of a long footnote can still be put back" {
  expect repair_of(on_numbered_page(two_paragraphs), [(:lift(3), false)]).notes.size == 1
}

test "the items of a list in a footnote stay apart" {
  items = "# raising the wall,\n# facing it with stone.".replace("#", each("•", "−"))
  note = "1 The works had two parts:\n{items}"
  expect lifted(on_numbered_page(note)) == "3-5"
  expect copy_of(on_numbered_page(note)).ends_with(note)
}

const paper = """
  1 Introduction
  Small harbours silt up faster than large ones [1], and dredging is their
  greatest cost [2]. We ask whether a sea wall makes that any worse.
  2 Related Work
  Hale surveyed the basin after the flood, and found that the channel had
  moved some way to the north. Roe came to the same view, though he also
  thought that the wall was to blame, and said so to the commissioners
  Page 2
  at their meeting in the spring. Nobody has measured it since then.
  Page 3
  """

const two_calls = "The wall was raised after the flood,1 and the basin was dredged.2"

const not_asked = """
  The pilots were not asked, and have since complained to the board that
  the channel is too narrow for the larger boats.
  """

const sounded = """
  We sounded the channel at every tide for a month, from the bar up to the
  old ferry steps.
  """

const unanswered = "Page 2|The board has not yet answered them.|Page 3"

test "a numbered heading stays, though a citation seems to call it" {
  heading = each(
    "2 Related Work",
    "2 Tides, Silt and Weather",
    "2 Tides, Silt and the Flood of 1953",
    "2 Mean Sea Level (MSL)",
    "2 Where the silt comes from",
    "2 Why Does It Silt Up?",
  )
  numbered = paper.replace("2 Related Work", heading)
  text = each(numbered, numbered.replace("Page 2\n", "").replace("\nPage 3", ""))
  expect lifted(text) == ""
  expect markdown_of(repair_of(text)).lines().has("# {heading}")
  expect not markdown_of(repair_of(text)).contains("[^")
}

test "a heading may be below a short line, or above another heading or any new sentence" {
  above = each("", "• The cost of it|")
  below = each(
    "|",
    "2.1 Surveys|",
    "3 Surveys|",
    "• Roe was first.|",
    "[1] Was the first.|",
    "40 years after the wall was raised, the board sent for a surveyor, and|",
  )
  expect lifted(paper.replace("2 Related Work\n", "{above}2 Related Work|{below}")) == ""
}

test "a heading takes no call from a real footnote" {
  text = """
    {two_calls} The
    pilots were not asked, and have since complained to the board that
    1 The flood of 1953.
    2 By the county.
    {too_narrow}
    2 Methods
    {sounded}
    Page 2
    The soundings are in the appendix.
    Page 3
    """
  expect lifted(text) == "3 4"
  expect markdown_of(repair_of(text)).lines().has("# 2 Methods")
  expect copy_of(text).contains("complained to the board that the channel is now")
  expect bracketed_copy_of(text).contains("dredged. [Note 2: By the county.] The pilots")
}

const covers = "The wall was raised after the flood,1 and the basin now covers 400 m²."

test "a heading doesn't show where the footnote above it ends" {
  note = each(
    "1 The flood of 1953.",
    "1 Hale, History of the Harbour, p 12",
    "1 The works were agreed by the commissioners at their meeting in May.",
    "1 Hale, History of the Harbour and of Its Commissioners, volume 2, p 12",
  )
  heading = each("2 Methods", "2. Methods", "5 Methods")
  text = "{covers}|{note}|{not_asked}|{heading}|{sounded}{each("", "|Page 1")}"
  expect lifted(text) == "2?"
  expect markdown_of(repair_of(text)).lines().has("# {heading}")
}

test "a footnote may end right above a heading" {
  note = "1 The works were agreed by the commissioners at their meeting in May."
  expect lifted("{covers}|{note}|5 Methods|{sounded}|Page 1") == "2"
}

test "a heading doesn't make footnotes of the list above it" {
  (cited, items) = each(("[1]", "1. Dig it."), ("[2]", "1. Dig it.|2. Fill it."))
  expect lifted("It was dug {cited} and filled [3].|{items}|3 Results|{sounded}|{unanswered}") == ""
}

test "a line right below the footnote before it in the count may be the next" {
  (notes, lines) = each(
    ("1 The flood of 1953.|2 By the county", "2 3?"),
    (
      "1 The flood of 1953, which was the worst that anyone in the town could|remember.|2 By the county",
      "2-3 4?",
    ),
    ("2 Boats were lost.|1 The flood of 1953.|2 By the county", "3 4?"),
  )
  expect lifted("{two_calls}|{notes}|{not_asked}|{unanswered}") == lines
}

test "a line that reads as a citation is no heading" {
  source =
    each("Hale, History of the Harbour, p 12", "Hale (1990)", "Ibid., 12", "See www.hale.org")
  expect lifted("{two_calls}|1 {source}|{not_asked}|{unanswered}") == "2?"
}

test "a footnote with no stop is lifted if it's not in a heading's place" {
  expect lifted("{two_calls}|1 The flood|2 By the county{each(".", "")}|Page 1|{sounded}") == "2 3"
  expect lifted("{two_calls}|2 By the county|{each("Page 1|", "\u{c}")}{sounded}") == "2"
  expect lifted("{complained}|1 By the county|{sounded}|{unanswered}") == "3?"
  expect lifted("{two_calls}|1 Hale, History of the|Harbour.|Page 1|{sounded}") == "2-3"
}

test "a heading can still be lifted" {
  expect bracketed_copy_of(paper, [(:lift(3), true)]).contains("[Note 2: Related Work]")
}

const first_column =
  "The wall was raised after the flood,1 and the|basin was dredged in the same year."

const second_column = """
  The pilots were not asked, and have since
  complained to the board.2 They say that the
  channel is too narrow for the larger boats.
  """

const by_a_letter = "2 By a letter from their clerk."

fn in_columns(note: Str, second: Str = second_column, first: Str = first_column) -> Text {
  "{first}|{note}|{second}|{by_a_letter}|Page 1|The board has not yet answered them.|Page 2"
}

test "a footnote leaves the next column alone, and that column's footnote keeps its call" {
  text = in_columns("1 The flood of 1953.")
  expect lifted(text) == "3? 7"
  expect bracketed_copy_of(text).contains("flood, [Note 1: The flood of 1953.] and")
  expect bracketed_copy_of(text).contains("board. [Note 2: By a letter from their clerk.] They")
}

test "it does so however it ends, and whatever it seems to call itself" {
  (note, lines) = each(
    ("1 The flood of 1953, as told by the old clerk.", "3? 7"),
    ("1 Hale, History of the Harbour, p 12", "3? 7"),
    ("1 The flood of 1953, as told by the old clerk", "3? 7"),
    ("1 The flood of 1953, which rose over the quay and|covered 400 m².", "3-4? 8"),
  )
  expect lifted(in_columns(note)) == lines
}

test "the lines above the call stay too, though a list comes between" {
  second = "The pilots asked for this.|7. A light.|They wrote to the board.2"
  expect lifted(in_columns("1 The flood of 1953.", second: second)) == "3? 7"
}

test "a column's footnote is no close call if its end shows" {
  note = "1 The flood of 1953."
  expect lifted(in_columns(note, second: "They wrote to the board.2|It has not met.")) == "3 6"
  expect lifted(in_columns(note, second: "5 Pilots|{second_column}")) == "3 8"

  (first, second) =
    ("{first_column.trim_suffix(".")}, but", second_column.replace("The p", "the p"))
  expect lifted(in_columns(note, second: second, first: first)) == "3 7"
  expect lifted(in_columns("{note}|Hale says 1954.", second: second, first: first)) == "3-4 8"
}

test "a footnote keeps a line whose call isn't the only one, or has no footnote on the page" {
  note = "1 The flood of 1953.|It covered 400 m²."
  expect lifted("{first_column}2|{note}|{by_a_letter}|Page 1") == "3-4 5"
  expect lifted("{first_column}|{note}|Page 1|It fell.2|{by_a_letter}|Page 2") == "3-4 7"
  expect lifted("{first_column}|{note}|2. Dig it.||So we did.|Page 1") == "3-4"
}

test "a line of the next column can still be lifted" {
  expect repair_of(in_columns("1 The flood of 1953."), [(:lift(4), true)]).notes.map(it => it.line)
    == [2, 4, 6]
}

const caption =
  "Figure 3: The basin at low water, seen from the top of the old wall by|the ferry steps."

fn over_caption(
  note: Str,
  below: Str = caption,
  above: Str = complained.replace(" that", "."),
) -> Text {
  "{above}|{note}|{below}|Page 1|The board has not yet answered them.|Page 2"
}

test "a footnote ends above a caption, which is a paragraph of the body" {
  below = caption.replace(
    "Figure 3:",
    each("Figure 3:", "Fig. 3.", "Table 3.", "Table 2.1:", "Figure 3a.", "TABLE II."),
  )
  above = complained.replace(" that", each(".", " in May.", " that"))
  text = over_caption("1 The flood of 1953.", below: below, above: above)
  expect lifted(text) == "3"
  expect copy_of(text).lines().has(below.replace("|", " "))
}

test "it does so however long the footnote is, and however the caption ends" {
  (note, lines) = each(("1 See Hale.", "3"), (two_paragraphs, "3-4"), (long_note, "3-9"))
  below = each(caption, "Table 3.|Its rows are overleaf.", caption.cut('|').0)

  // Lines that break off at the page's foot may be a column, which may follow any sentence.
  is_doubtful = lines != "3" and not below.ends_with(".")
  expect lifted(over_caption(note, below: below)) == if is_doubtful { "3?" } else { lines }
}

test "a caption shows where a footnote ends, on a page with no number" {
  expect lifted(on_unnumbered_page("1 The flood of 1953.|{caption}")) == "3"
  note = each("1 The flood of 1953.", long_note.lines()[0])
  expect lifted("{covers}|{note}|Figure 3: The basin|{sounded}") == "2"
}

test "a line that only opens like a caption is more of its footnote" {
  note = each(
    "1 The flood of 1953, whose height at each of the quays is given in",
    "1 The height of the flood at each of the quays is given in one place:",
  )
  worst = "Table 3. It was the worst that anyone in the town could remember."
  expect lifted(over_caption(note, below: worst)) == "3-4"

  below = each("Table 3 has more.", "Table 3.2 has more.", "Figure it out.", "Map 3: The wall.")
  expect lifted(over_caption("1 The flood of 1953.", below: below)) == "3-4"
}

test "a caption can still be lifted" {
  expect repair_of(over_caption("1 The flood of 1953."), [(:lift(3), true), (:lift(4), true)]).notes
      .map(it => it.line)
    == [2, 3, 4]
}

test "a caption between two footnotes doesn't hide the body's unfinished sentence" {
  above = "{two_calls} The|pilots were not asked, and say that|1 The flood of 1953."
  below = "{long_note.lines()[0].replace("1 The", "2 The")}|{too_narrow}"
  expect lifted("{above}|{caption}|{below}|Page 1") == "3 6?"

  figure = each(caption, "{caption.cut('|').0.replace("wall by", "wall.")}|It was new.")
  expect lifted("{above}|{figure}|{below}|They wrote again.3|3 In May.|Page 1") == "3 6? 10"
}
