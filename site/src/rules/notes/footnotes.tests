import ../helpers { copy_of, lines_of }

// The text is one page, on which a full line has 30 columns.
fn notes_on(text: Str) -> List<Text> {
  lines = lines_of(text)
  page = List<Size>.filled_by(lines.size, at => at)
  find_notes(lines, [page], [], 30).map(note => {
    words = note.lines.map(at => lines[at].text).join("|")
    if note.guess.is_sure { words } else { "{words} (doubtful)" }
  })
}

test "a called note is lifted, with the lines that carry it on" {
  expect notes_on(
    "The wall fell.1 It was|rebuilt2 and|1 See the harbour book of the|year 1953.|2 Ibid."
  ) == ["1 See the harbour book of the|year 1953.", "2 Ibid."]
}

test "a note's second sentence may start a line" {
  expect notes_on("It fell.1|1 See the old harbour book too.|It is lost.")
    == ["1 See the old harbour book too.|It is lost."]
}

test "the body resumes after a note, even if nothing marks the new page" {
  expect notes_on("It fell.1 The|1 See Hale.|tide came in.") == ["1 See Hale."]
}

test "a heading or a list item with a call's number stays in the body" {
  expect notes_on("It fell.2|2 Methods|We dug.|2 See Hale.") == ["2 See Hale."]
  expect notes_on("It fell.1|1. Dig it.|2. Fill it.|So we did.|1 See Hale.") == ["1 See Hale."]
  expect notes_on("We will:|1. Dig it.|2. Fill it.").is_empty()
}

test "a list stays whole if one entry isn't called, or the body goes on below it" {
  expect notes_on("It fell [2].|[1] Hale.|[2] Orme.").is_empty()
  expect notes_on("It fell [4].|[1] Hale.|[4] Orme.").is_empty()
  expect notes_on("It fell.1|1. Hale, The book of the old|walls, vol.|19. Orwick.|2. Orme.")
    .is_empty()
  expect notes_on("It fell [1] twice [2].|[1] Hale.|[2] Orme.||It rose.").is_empty()
}

test "a footnote is lifted, though there's a list above it that it doesn't carry on" {
  (above, note) = each(
    ("1. Dig it.|2. Fill it.", "[3] See Hale."),
    ("1. Dig it.|2. Fill it.", "3 See Hale."),
    ("3. Dig it.|4. Fill it.|So we did.3", "3. See Hale."),
    ("2. Fill it.|So we did.3", "3. See Hale."),
    ("2. Fill it.|So we did, and the wall held.", "3. See Hale."),
  )
  expect notes_on("It fell.3|{above}|{note}").map(it => it.cut(' ').0 == note.cut(' ').0) == [true]
}

test "a sentence that wraps at a number stays in the body" {
  expect notes_on("The wall fell on the night of|12 March and was rebuilt.").is_empty()
}

test "a note without a call, or without an end, is doubtful" {
  expect notes_on("It fell.|1 See Hale.") == ["1 See Hale. (doubtful)"]
  expect notes_on("It fell.4|4 See the harbour book of the")
    == ["4 See the harbour book of the (doubtful)"]
}

expect notes_on("It fell.|³ See Hale.") == ["³ See Hale."]
expect notes_on("It fell.|³See Hale.") == ["³See Hale. (doubtful)"]

expect notes_on("It fell.2|1 See Hale.|2 Ibid.|It rose.")
  == ["1 See Hale. (doubtful)", "2 Ibid. (doubtful)"]

expect notes_on("It fell.2 It|1 See Hale.|2 Ibid.|rose.") == ["1 See Hale. (doubtful)", "2 Ibid."]
expect notes_on("It fell.*|* See Hale.") == ["* See Hale. (doubtful)"]
expect notes_on("").is_empty()

test "a note stops short of a table of contents" {
  expect notes_on("It fell.1|1 See the old harbour book too.|Tides . . . . 9")
    == ["1 See the old harbour book too."]
  expect notes_on("It fell.1|1 See the harbour book of the|tides . . . . 9")
    == ["1 See the harbour book of the (doubtful)"]
}

test "an entry that wraps stays in its table of contents" {
  opening = each("2.", "1 Mud . . . . 1|2")
  expect notes_on("On tide2|{opening} How to read the tables of the|harbour . . . . 4").is_empty()
}

test "a line that can't open a note doesn't take the call from one that can" {
  expect notes_on("It fell.1|1 See Hale.|1 Tides . . . . 9") == ["1 See Hale."]
  expect notes_on("It fell.*|* estimated|*See Hale.") == ["*See Hale."]
  expect notes_on("It fell.*|*See Hale.|*p is set.") == ["*See Hale."]
  expect notes_on("It fell* twice.**|* See Hale.|** estimated") == ["* See Hale. (doubtful)"]
}

test "a note's sentence may wrap before an asterisk" {
  note = "1 The count is returned in the|*unused argument."
  expect notes_on("It takes int* too.1|{note}") == [note]
}

test "an asterisk and a capital open a footnote" {
  text = """
    The fee for a mooring* is paid in April, and the harbour office
    sends a reminder in the month before to every owner who has not
    * Visitors pay by the night.
    Page 1
    yet paid it.
    Page 2
    """
  expect copy_of(text).lines() is [_, "", "* Visitors pay by the night."]
  expect copy_of(text).contains("who has not yet paid it.\n")
}

test "a numbered list keeps its order, though its numbers have no stops" {
  text = "We will:\n1 Pay the rent.\n2 Keep the garden.\n3 Let them in.\nThat is all."
  expect copy_of("{text}\nPage 1").words().list() == text.words().list()
}

test "a line that opens with an isotope stays in its sentence" {
  text = "The samples were dated in the usual way, and the\n¹⁴C ages are given in the table below this one."
  expect copy_of("{text}\n\nThey agree.") == "{text.replace("\n", " ")}\n\nThey agree."
}

test "a list with TeX's asterisks keeps its order" {
  text = "We will:\n∗ Pay the rent.\n∗ Keep the garden.\nThat is all."
  expect copy_of(text).words().list() == text.words().list()
}

test "a long table with no page numbers doesn't hold the page up" {
  rows = "12 High Street, Orwick, paid in full\n".repeat(20_000)
  expect copy_of(rows).words().list() == rows.words().list()
}
