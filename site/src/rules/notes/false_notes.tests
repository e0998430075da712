import ../copies/markdown { markdown_of }
import ../helpers { bracketed_copy_of, copy_of, lifted, repair_of }
import ./note_cases {
  complained, covers, long_note, on_unnumbered_page, sounded, too_narrow, two_calls, two_paragraphs,
}

const paid_on = """
  The wall was raised after the flood,1 and the basin was dredged.2 The
  commissioners met at the Ship and agreed to pay for the works on
  2 March 2021, after a long debate.
  The pilots were not asked, and have since complained to the board.
  1. The flood of 1953.
  2. By the county.
  Page 1
  """

const new_basin = """
  The new basin covers 400 m², and the commissioners agreed to it on
  2 March 2021, after a long debate.
  The pilots were not asked, and have since complained to the board.
  Page 1
  """

test "a date stays in its sentence, and the real footnotes are lifted" {
  expect lifted(paid_on) == "5? 6?"
  expect copy_of(paid_on).contains("for the works on 2 March 2021, after a long debate.")
  expect bracketed_copy_of(paid_on).contains("dredged. [Note 2: By the county.] The commissioners")
}

test "a date stays in its sentence, though a unit seems to call it" {
  expect lifted(new_basin) == ""
  written =
    each(copy_of(new_basin), bracketed_copy_of(new_basin), markdown_of(repair_of(new_basin)))
  expect written.contains("400 m², and the commissioners agreed to it on 2 March 2021")
}

test "a date stays after a colon, and at the top of a page" {
  expect lifted(new_basin.replace("it on", "it on these days:")) == ""
  turn = each("Page 1|", "\u{c}")
  expect lifted("The wall was raised,1 as was agreed on|1 See Hale.|{turn}2 March 2021.") == "2"
}

test "a date stays in its footnote, and doesn't take the place of the next" {
  text = """
    The wall was raised after the flood,1 and the basin was dredged.2 The
    pilots were not asked, and have since complained to the board that
    1 The works were agreed by the commissioners at their meeting on
    {each(1, 2)} March 1954, after a long debate.
    2 By the county.
    Page 1
    the channel is now too narrow for the larger boats.
    Page 2
    """
  expect lifted(text) == "3-4 5"
}

test "a footnote may open with a date after a finished sentence, or with what only looks like one" {
  expect lifted("It fell.2|2 March 2021 was the day.|Page 1") == "2"
  (label, words) = each(("2", "Marchant, The Wall."), ("2", "Jan Smith."), ("32", "May, The Wall."))
  expect lifted("It fell,{label} and|{label} {words}|Page 1") == "2"
}

test "a footnote with no stop is a close call, if a date that may be the next one stays below it" {
  opening = "The wall was raised after the flood,1 and the basin was dredged.2"
  expect lifted("{opening}|1 Hale, p 12|2 March 2021 was the day.|Page 1") == "2?"
}

test "a line that opens with a date can still be lifted" {
  expect bracketed_copy_of(new_basin, [(:lift(1), true)]).contains("[Note 2: March 2021,")
}

const paper = """
  1 Introduction
  Small harbours silt up faster than large ones [1], and dredging is their
  greatest cost [2]. We ask whether a sea wall makes that any worse.
  2 Related Work
  Hale surveyed the basin after the flood, and found that the channel had
  moved some way to the north. Roe came to the same view, though he also
  thought that the wall was to blame, and said so to the commissioners
  Page 2
  at their meeting in the spring. Nobody has measured it since then.
  Page 3
  """

const not_asked = """
  The pilots were not asked, and have since complained to the board that
  the channel is too narrow for the larger boats.
  """

const unanswered = "Page 2|The board has not yet answered them.|Page 3"

test "a numbered heading stays, though a citation seems to call it" {
  heading = each(
    "2 Related Work",
    "2 Tides, Silt and Weather",
    "2 Tides, Silt and the Flood of 1953",
    "2 Mean Sea Level (MSL)",
    "2 Where the silt comes from",
    "2 Why Does It Silt Up?",
  )
  numbered = paper.replace("2 Related Work", heading)
  text = each(numbered, numbered.replace("Page 2\n", "").replace("\nPage 3", ""))
  expect lifted(text) == ""
  expect markdown_of(repair_of(text)).lines().has("# {heading}")
  expect not markdown_of(repair_of(text)).contains("[^")
}

test "a heading may be below a short line, or above another heading or any new sentence" {
  above = each("", "• The cost of it|")
  below = each(
    "|",
    "2.1 Surveys|",
    "3 Surveys|",
    "• Roe was first.|",
    "[1] Was the first.|",
    "40 years after the wall was raised, the board sent for a surveyor, and|",
  )
  expect lifted(paper.replace("2 Related Work\n", "{above}2 Related Work|{below}")) == ""
}

test "a heading takes no call from a real footnote" {
  text = """
    {two_calls} The
    pilots were not asked, and have since complained to the board that
    1 The flood of 1953.
    2 By the county.
    {too_narrow}
    2 Methods
    {sounded}
    Page 2
    The soundings are in the appendix.
    Page 3
    """
  expect lifted(text) == "3 4"
  expect markdown_of(repair_of(text)).lines().has("# 2 Methods")
  expect copy_of(text).contains("complained to the board that the channel is now")
  expect bracketed_copy_of(text).contains("dredged. [Note 2: By the county.] The pilots")
}

test "a heading doesn't show where the footnote above it ends" {
  note = each(
    "1 The flood of 1953.",
    "1 Hale, History of the Harbour, p 12",
    "1 The works were agreed by the commissioners at their meeting in May.",
    "1 Hale, History of the Harbour and of Its Commissioners, volume 2, p 12",
  )
  heading = each("2 Methods", "2. Methods", "5 Methods")
  text = "{covers}|{note}|{not_asked}|{heading}|{sounded}{each("", "|Page 1")}"
  expect lifted(text) == "2?"
  expect markdown_of(repair_of(text)).lines().has("# {heading}")
}

test "a footnote may end right above a heading" {
  note = "1 The works were agreed by the commissioners at their meeting in May."
  expect lifted("{covers}|{note}|5 Methods|{sounded}|Page 1") == "2"
}

test "a heading doesn't make footnotes of the list above it" {
  (cited, items) = each(("[1]", "1. Dig it."), ("[2]", "1. Dig it.|2. Fill it."))
  expect lifted("It was dug {cited} and filled [3].|{items}|3 Results|{sounded}|{unanswered}") == ""
}

test "a line right below the footnote before it in the count may be the next" {
  (notes, lines) = each(
    ("1 The flood of 1953.|2 By the county", "2 3?"),
    (
      "1 The flood of 1953, which was the worst that anyone in the town could|remember.|2 By the county",
      "2-3 4?",
    ),
    ("2 Boats were lost.|1 The flood of 1953.|2 By the county", "3 4?"),
  )
  expect lifted("{two_calls}|{notes}|{not_asked}|{unanswered}") == lines
}

test "a line that reads as a citation is no heading" {
  source =
    each("Hale, History of the Harbour, p 12", "Hale (1990)", "Ibid., 12", "See www.hale.org")
  expect lifted("{two_calls}|1 {source}|{not_asked}|{unanswered}") == "2?"
}

test "a footnote with no stop is lifted if it's not in a heading's place" {
  expect lifted("{two_calls}|1 The flood|2 By the county{each(".", "")}|Page 1|{sounded}") == "2 3"
  expect lifted("{two_calls}|2 By the county|{each("Page 1|", "\u{c}")}{sounded}") == "2"
  expect lifted("{complained}|1 By the county|{sounded}|{unanswered}") == "3?"
  expect lifted("{two_calls}|1 Hale, History of the|Harbour.|Page 1|{sounded}") == "2-3"
}

test "a heading can still be lifted" {
  expect bracketed_copy_of(paper, [(:lift(3), true)]).contains("[Note 2: Related Work]")
}

const caption =
  "Figure 3: The basin at low water, seen from the top of the old wall by|the ferry steps."

fn over_caption(
  note: Str,
  below: Str = caption,
  above: Str = complained.replace(" that", "."),
) -> Text {
  "{above}|{note}|{below}|Page 1|The board has not yet answered them.|Page 2"
}

test "a footnote ends above a caption, which is a paragraph of the body" {
  below = caption.replace(
    "Figure 3:",
    each("Figure 3:", "Fig. 3.", "Table 3.", "Table 2.1:", "Figure 3a.", "TABLE II."),
  )
  above = complained.replace(" that", each(".", " in May.", " that"))
  text = over_caption("1 The flood of 1953.", below: below, above: above)
  expect lifted(text) == "3"
  expect copy_of(text).lines().has(below.replace("|", " "))
}

test "it does so however long the footnote is, and however the caption ends" {
  (note, lines) = each(("1 See Hale.", "3"), (two_paragraphs, "3-4"), (long_note, "3-9"))
  below = each(caption, "Table 3.|Its rows are overleaf.", caption.cut('|').0)

  // Lines that break off at the page's foot may be a column, which may follow any sentence.
  is_doubtful = lines != "3" and not below.ends_with(".")
  expect lifted(over_caption(note, below: below)) == if is_doubtful { "3?" } else { lines }
}

test "a footnote that ends in an address and no stop ends above a caption too" {
  text = """
    The wall was raised after the flood,1 and the basin was dredged. The
    pilots were not asked, and have since complained to the board.
    1 See https://example.org/flood
    Figure 3: The basin at low water, seen from the top of the old wall by
    the ferry steps.
    Page 1
    The board has not yet answered them.
    Page 2
    """
  expect lifted(text) == "3"
  markdown = markdown_of(repair_of(text))
  expect markdown.split_text("\n\n").list().has(caption.replace("|", " "))
  expect markdown.ends_with("\n[^1]: See https://example.org/flood")
}

test "a caption shows where a footnote ends, on a page with no number" {
  expect lifted(on_unnumbered_page("1 The flood of 1953.|{caption}")) == "3"
  note = each("1 The flood of 1953.", long_note.lines()[0])
  expect lifted("{covers}|{note}|Figure 3: The basin|{sounded}") == "2"
}

test "a line that only opens like a caption is more of its footnote" {
  note = each(
    "1 The flood of 1953, whose height at each of the quays is given in",
    "1 The height of the flood at each of the quays is given in one place:",
  )
  worst = "Table 3. It was the worst that anyone in the town could remember."
  expect lifted(over_caption(note, below: worst)) == "3-4"

  below = each("Table 3 has more.", "Table 3.2 has more.", "Figure it out.", "Map 3: The wall.")
  expect lifted(over_caption("1 The flood of 1953.", below: below)) == "3-4"
}

test "a caption can still be lifted" {
  expect repair_of(over_caption("1 The flood of 1953."), [(:lift(3), true), (:lift(4), true)]).notes
      .map(it => it.line)
    == [2, 3, 4]
}

test "a caption between two footnotes doesn't hide the body's unfinished sentence" {
  above = "{two_calls} The|pilots were not asked, and say that|1 The flood of 1953."
  below = "{long_note.lines()[0].replace("1 The", "2 The")}|{too_narrow}"
  expect lifted("{above}|{caption}|{below}|Page 1") == "3 6?"

  figure = each(caption, "{caption.cut('|').0.replace("wall by", "wall.")}|It was new.")
  expect lifted("{above}|{figure}|{below}|They wrote again.3|3 In May.|Page 1") == "3 6? 10"
}

test "a table of contents stays in the body, though a word seems to call one of its entries" {
  entries = """
    1. Introduction . . . . . . . . . . . . . . . . . . . . 1
    2. How to read the tables . . . . . . . . . . . . . . . 4
    3. Spring tides . . . . . . . . . . . . . . . . . . . . 9
    """.replace(" .", each(" .", "."))
  (opening, closing) = (
    "This guide is about the program tide2, and how to use it.",
    "The tables give the height of the tide for every hour.",
  )
  expect copy_of("{opening}\nContents\n{entries}\nPage 1\n{closing}\nPage 2")
    == "{opening}\n\nContents\n\n{entries}\n\n{closing}"
}

test "a sentence that opens with a pointer's asterisk keeps its place" {
  text = """
    The function takes a pointer of the type int* as its last argument.
    *unused is set to the number of bytes that were left over.
    Page 1
    The caller has to free the buffer when the stream is closed.
    Page 2
    """
  expect copy_of(text).words().list()
    == text.replace("Page 1", "").replace("Page 2", "").words().list()
}
