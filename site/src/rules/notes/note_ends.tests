import ../helpers { bracketed_copy_of, copy_of, lifted, repair_of }
import ./note_cases { complained, long_note, on_unnumbered_page, too_narrow, two_paragraphs }

test "a footnote with no stop leaves the next page's body alone" {
  (note, lines) = each(
    ("1 Hale, History of the Harbour, p 12", "3"),
    ("1 Hale, History of the Harbour, p. 12.", "3"),
    (
      "1 The works were agreed by the commissioners at their meeting in the|spring of 1954 (Hale, p 12)",
      "3-4",
    ),
    ("1 The works were agreed by the commissioners at their meeting in May.", "3"),
    ("† Hale, History of the Harbour, p 12", "3"),
    ("1. Hale, History of the Harbour, p 12", "3?"),
  )
  text = on_unnumbered_page(note)
  expect lifted(text) == lines
  expect copy_of(text).contains("complained to the board that the channel is now")
}

test "it does so if no page has a number, or if the numbers start on the second" {
  text = on_unnumbered_page("1 Hale, History of the Harbour, p 12")
  expect lifted(text.replace("|Page 2", "").replace("|Page 3", "")) == "3"
  expect lifted(text.replace("Page 2", "Page 1").replace("Page 3", "Page 2")) == "3?"
}

test "where a footnote's end doesn't show, the rest stays in the body, and it's a close call" {
  (above, rest) =
    (complained.replace(" that", "."), too_narrow.replace("the channel", "The channel"))
  full = each(
    "1 Hale, History of the Harbour and of Its Commissioners, volume 2, p 12",
    "1 The clerk to the commissioners said so in a letter to the harbourmaster",
  )
  expect lifted(on_unnumbered_page(full)) == "3?"

  note = each(full, "1 Hale, History of the Harbour, p 12", "1 See Hale.", "{full}.")
  expect lifted(on_unnumbered_page(note, above: above, rest: rest)) == "3?"
}

test "a footnote that's set narrow is lifted whole from a numbered page" {
  expect lifted("{complained}|1 Hale, History|of the Harbour.|Page 1|Hale is wrong.") == "3-4"
}

test "a heading with a call's number stays in the body, on a page with no number" {
  expect lifted("{complained.replace(" that", ".")}|1 Methods|We dug.") == ""
}

fn on_numbered_page(note: Str) -> Text { "{complained}|{note}|Page 1|{too_narrow}|Page 2" }

test "a long footnote is lifted whole, and the body's sentence joins up" {
  (note, lines) = each((long_note, "3-9"), (two_paragraphs, "3-4"))
  text = each(on_numbered_page(note), on_numbered_page(note).replace("Page 1|", ""))
  expect lifted(text) == lines
  expect copy_of(text).lines()[0] == "{complained} {too_narrow}".replace("\n", " ")
}

test "a footnote's second paragraph goes into its brackets, even after a blank line" {
  expect bracketed_copy_of(on_numbered_page(two_paragraphs.replace("\n", each("\n", "\n\n"))))
    .contains(
      "flood, [Note 1: The works were agreed in May. Hale gives the date as June, but he is wrong.] and"
    )
}

test "a long footnote may have a list's marker, no last stop, or an abbreviation at a line's end" {
  expect lifted(on_numbered_page(long_note.replace("1 The", each("1. The", "[1] The")))) == "3-9?"
  expect lifted(on_numbered_page(long_note.trim_suffix("."))) == "3-9"
  expect lifted(on_numbered_page(long_note.trim_suffix(", who\nhad it from the clerk."))) == "3-8?"
  expect lifted(on_numbered_page(long_note.replace("May.\nThey", "1954 etc.\nand"))) == "3-9"
}

test "a footnote runs to the next one, or to the foot of a numbered page, whatever the sentences do" {
  above = complained.replace("board that", "board.2")
  expect lifted("{above}|{two_paragraphs}|2 See Hale.") == "3-4 5"
  expect lifted("{above}|{long_note}|2 See Hale.|He is wrong.|Page 1|It rose.") == "3-9 10-11"
}

test "the last page is whole if its number is at its top, but not if the numbers just stop" {
  (first_page, last_page) = ("It rose.|So did we.", "It fell.1|1 See Hale.|He is wrong.")
  expect lifted("Page 1|{first_page}|Page 2|{last_page}") == "6-7"
  expect lifted("{first_page}|Page 1|{last_page}") == "5?"
}

test "a footnote doesn't run on into a heading, a column of the body or another footnote" {
  column = "It rose.|".repeat(15)
  expect lifted("{complained}|1 See Hale.|{each("Methods|We dug.|", column)}Page 1") == "3?"
  expect lifted(on_numbered_page("1 See Hale.|2 van Dyke is wrong.")) == "3"
}

test "a list's last item doesn't take the body with it, though a pointer seems to call it" {
  items = "* Raise the wall|* Dredge the channel from the bar up to the old ferry steps, and more"
  expect lifted("It takes an int* value.|{items}|* Mend the lights.|We dug.|Page 1|and so on.")
    == ""
}

test "a line of a long footnote can still be put back" {
  expect repair_of(on_numbered_page(two_paragraphs), [(:lift(3), false)]).notes.size == 1
}

test "the items of a list in a footnote stay apart" {
  items = "# raising the wall,\n# facing it with stone.".replace("#", each("•", "−"))
  note = "1 The works had two parts:\n{items}"
  expect lifted(on_numbered_page(note)) == "3-5"
  expect copy_of(on_numbered_page(note)).ends_with(note)
}

const first_column =
  "The wall was raised after the flood,1 and the|basin was dredged in the same year."

const second_column = """
  The pilots were not asked, and have since
  complained to the board.2 They say that the
  channel is too narrow for the larger boats.
  """

const by_a_letter = "2 By a letter from their clerk."

fn in_columns(note: Str, second: Str = second_column, first: Str = first_column) -> Text {
  "{first}|{note}|{second}|{by_a_letter}|Page 1|The board has not yet answered them.|Page 2"
}

test "a footnote leaves the next column alone, and that column's footnote keeps its call" {
  text = in_columns("1 The flood of 1953.")
  expect lifted(text) == "3? 7"
  expect bracketed_copy_of(text).contains("flood, [Note 1: The flood of 1953.] and")
  expect bracketed_copy_of(text).contains("board. [Note 2: By a letter from their clerk.] They")
}

test "it does so however it ends, and whatever it seems to call itself" {
  (note, lines) = each(
    ("1 The flood of 1953, as told by the old clerk.", "3? 7"),
    ("1 Hale, History of the Harbour, p 12", "3? 7"),
    ("1 The flood of 1953, as told by the old clerk", "3? 7"),
    ("1 The flood of 1953, which rose over the quay and|covered 400 m².", "3-4? 8"),
  )
  expect lifted(in_columns(note)) == lines
}

test "the lines above the call stay too, though a list comes between" {
  second = "The pilots asked for this.|7. A light.|They wrote to the board.2"
  expect lifted(in_columns("1 The flood of 1953.", second: second)) == "3? 7"
}

test "a column's footnote is no close call if its end shows" {
  note = "1 The flood of 1953."
  expect lifted(in_columns(note, second: "They wrote to the board.2|It has not met.")) == "3 6"
  expect lifted(in_columns(note, second: "5 Pilots|{second_column}")) == "3 8"

  (first, second) =
    ("{first_column.trim_suffix(".")}, but", second_column.replace("The p", "the p"))
  expect lifted(in_columns(note, second: second, first: first)) == "3 7"
  expect lifted(in_columns("{note}|Hale says 1954.", second: second, first: first)) == "3-4 8"
}

test "a footnote keeps a line whose call isn't the only one, or has no footnote on the page" {
  note = "1 The flood of 1953.|It covered 400 m²."
  expect lifted("{first_column}2|{note}|{by_a_letter}|Page 1") == "3-4 5"
  expect lifted("{first_column}|{note}|Page 1|It fell.2|{by_a_letter}|Page 2") == "3-4 7"
  expect lifted("{first_column}|{note}|2. Dig it.||So we did.|Page 1") == "3-4"
}

test "a line of the next column can still be lifted" {
  expect repair_of(in_columns("1 The flood of 1953."), [(:lift(4), true)]).notes.map(it => it.line)
    == [2, 4, 6]
}
