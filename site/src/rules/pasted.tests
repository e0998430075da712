// Whole texts, from the paste to the copy.
import ./findings
import ./helpers { copy_of, repair_of }

test "items stay apart under Word's second bullet and the labels of contracts" {
  (first, second) = each(("o", "o"), ("1a.", "1b."), ("(2A)", "(2B)"), ("(aa)", "(bb)"))
  items = "{first} dredge the channel before the winter\n{second} raise the wall"
  expect copy_of("The board agreed to do these things:\n{items}")
    == "The board agreed to do these things:\n\n{items}"
}

test "the Spanish word o stays in its sentence" {
  text = "El consejo puede reparar el puente viejo antes del invierno\no construir uno nuevo junto al molino."
  expect copy_of(text) == text.replace("\n", " ")
}

test "a table of contents stays in the body, though a word seems to call one of its entries" {
  entries = """
    1. Introduction . . . . . . . . . . . . . . . . . . . . 1
    2. How to read the tables . . . . . . . . . . . . . . . 4
    3. Spring tides . . . . . . . . . . . . . . . . . . . . 9
    """.replace(" .", each(" .", "."))
  (opening, closing) = (
    "This guide is about the program tide2, and how to use it.",
    "The tables give the height of the tide for every hour.",
  )
  expect copy_of("{opening}\nContents\n{entries}\nPage 1\n{closing}\nPage 2")
    == "{opening}\n\nContents\n\n{entries}\n\n{closing}"
}

test "a sentence that opens with a pointer's asterisk keeps its place" {
  text = """
    The function takes a pointer of the type int* as its last argument.
    *unused is set to the number of bytes that were left over.
    Page 1
    The caller has to free the buffer when the stream is closed.
    Page 2
    """
  expect copy_of(text).words().list()
    == text.replace("Page 1", "").replace("Page 2", "").words().list()
}

test "an asterisk and a capital open a footnote" {
  text = """
    The fee for a mooring* is paid in April, and the harbour office
    sends a reminder in the month before to every owner who has not
    * Visitors pay by the night.
    Page 1
    yet paid it.
    Page 2
    """
  expect copy_of(text).lines() is [_, "", "* Visitors pay by the night."]
  expect copy_of(text).contains("who has not yet paid it.\n")
}

test "a range keeps its hyphen, though its digits make a number that the text has" {
  expect copy_of("Of the 35 patients, most took the tablets for 3-\n5 days.")
    == "Of the 35 patients, most took the tablets for 3-5 days."
}

test "an address keeps its hyphen, though its halves make a word that the text has" {
  expect copy_of("The saltmarsh report is at https://example.org/salt-\nmarsh today.")
    == "The saltmarsh report is at https://example.org/salt-marsh today."
}

test "a compound of three words keeps its hyphens, though two of them make a word" {
  expect copy_of("Today our day-to-day work is done, and today the day-to-\nday costs are paid.")
    == "Today our day-to-day work is done, and today the day-to-day costs are paid."
}

test "a hyphen at the end of a line has a space after it only where the author put one" {
  (upper, space, lower) = each(
    ("One U.S.-based firm buys from another U.S.-", "", "based firm."),
    ("It is a how-to book, and a good how-", "", "to step-by-step guide."),
    ("We have made a survey of the pre-", " ", "and postwar walls."),
  )
  expect copy_of("{upper}\n{lower}") == "{upper}{space}{lower}"
}

test "items stay apart where a typesetter's space follows their numbers" {
  items = "1. Dredge the main channel before the winter and\n2. Raise the wall"
  expect copy_of(items.replace(". ", ".\u{2002}")) == items
}

test "a numbered list keeps its order, though its numbers have no stops" {
  text = "We will:\n1 Pay the rent.\n2 Keep the garden.\n3 Let them in.\nThat is all."
  expect copy_of("{text}\nPage 1").words().list() == text.words().list()
}

test "a line that opens with an isotope stays in its sentence" {
  text = "The samples were dated in the usual way, and the\n¹⁴C ages are given in the table below this one."
  expect copy_of("{text}\n\nThey agree.") == "{text.replace("\n", " ")}\n\nThey agree."
}

test "a list with TeX's asterisks keeps its order" {
  text = "We will:\n∗ Pay the rent.\n∗ Keep the garden.\nThat is all."
  expect copy_of(text).words().list() == text.words().list()
}

test "a long table with no page numbers doesn't hold the page up" {
  rows = "12 High Street, Orwick, paid in full\n".repeat(20_000)
  expect copy_of(rows).words().list() == rows.words().list()
}

test "a contract's clauses stay apart, though they go on in lower case" {
  clauses = """
    4.1 pay the rent on the first day of every month;
    4.2 keep the garden and the paths in good order; and
    4.3 allow the landlord to enter at any fair time.
    """
  expect copy_of("The tenant must:\n{clauses}") == "The tenant must:\n\n{clauses}"
}

// The broken words that are close calls, as they're copied.
fn doubtful_words(text: Str) -> List<Text> {
  found = findings.hyphens(repair_of(text))
  found.filter(finding => finding.lead().is_doubtful()).map(finding => finding.title)
}

const bearings = """
  The board wants a long-term plan for the bridge, and asked for long-
  term costs. The engineer said that new bearings were the most cost-
  effective way to keep the lane open for the buses and the lorries.
  """

const grant = """
  The government has been asked for a grant, but so far no govern-
  ment has paid for work on a bridge that is as small as this one.
  """

const letter = """
  The council will write again in May, and every member of the coun-
  cil will sign the letter.
  """

test "a word that's spelled nowhere else keeps its hyphen, if the text breaks compounds" {
  expect copy_of(bearings).contains(each("long-term costs", "most cost-effective way"))
  expect doubtful_words(bearings) == ["cost-effective"]
}

test "it loses its hyphen as a close call, if the text splits as many words at a syllable" {
  text = "{bearings}\n{grant}"
  expect copy_of(text).contains(each("long-term costs", "costeffective", "no government"))
  expect doubtful_words(text) == ["costeffective"]
}

test "it loses its hyphen with no warning, if the text splits more words at a syllable" {
  text = "{bearings}\n{grant}\n{letter}"
  expect copy_of(text).contains(each("costeffective", "of the council"))
  expect doubtful_words(text).is_empty()
}

const references = """
  [1] A. Smith, The Mill Bridge, 1921.
  [2] B. Jones, Bridges of the Vale, 1930.
  [3] C. Brown, After the Flood, 1954.
  [4] D. Green, Bearings, 1960.
  """

const cites_two = """
  The bridge was first surveyed in 1921 [1], and again after the great
  flood of 1953 [3], when its bearings were found to be badly worn.
  References
  """

test "a list of references stays whole, though its page cites some of them" {
  text = "{cites_two}\n{references}\nPage 1"
  expect repair_of(text).notes.is_empty()
  expect copy_of(text).ends_with("References\n\n{references}")
}

test "footnotes in brackets are lifted if all are called" {
  text = """
    The bridge was first surveyed in 1921 [1], and again after the great
    flood of 1953 [2], when its bearings were found to be so badly worn
    [1] By the county surveyor.
    [2] The worst on record.
    Page 1
    that the lane had to be shut for a month.
    Page 2
    """
  lines = text.lines()
  expect copy_of(text) == "{lines[0]} {lines[1]} {lines[5]}\n\n{lines[2]}\n{lines[3]}"
}

test "a list of references stays whole over a turn, though all on its first page are cited" {
  cites = cites_two.replace("[3]", "[2]")
  split =
    references.replace("\n[3]", each("\nPage 1\n[3]", "\nPage 1\nVale Press.\n[3]", "\n\u{c}[3]"))
  expect repair_of("{cites}\n{split}").notes.is_empty()
}

test "footnotes that count on from page to page are each lifted, if the body comes between" {
  (opening, lifted) = each(("that the lane [2] was shut.", 2), ("that the lane was shut.", 1))
  text = "It was [1] so worn\n[1] By the surveyor.\nPage 1\n{opening}\n[2] For a month.\nPage 2"
  expect repair_of(text).notes.size == lifted
}

test "an entry in a list of references can still be lifted" {
  mended = repair_of("{cites_two}\n{references}\nPage 1", [(:lift(5), true)])
  expect mended.notes.map(piece => piece.text) == [references.lines()[2]]
}

test "the guess about the space after an address stands, as the one close call" {
  (rest, space) = each(
    (
      "report and may be read there by anyone who wants to see it, as may\nthe minutes of the last meeting.",
      " ",
    ),
    (
      "e.g. under the name of the bridge, and may be read there by anyone\nwho wants to see it.",
      "",
    ),
  )
  opening = "The whole of the engineer's report is kept at https://example.org/"
  mended = repair_of("{opening}\n{rest}")
  expect mended.plain_text() == "{opening}{space}{rest.replace("\n", " ")}"
  expect findings.breaks(mended).map(it => (it.lead().question, it.lead().is_doubtful()))
    == [(:space(0, 1), true)]
}

test "an item under a minus sign may open with a figure" {
  opening = "The board has agreed to these works, which will take it six years:"
  (first, last) = each(
    (
      "− raising the wall by a metre along the whole of the north shore,",
      "− dredging the channel.",
    ),
    ("− 300 tons of stone for the wall along the whole of the north shore,", "− 2 barges."),
  )
  items = "{first}\n− 20 new lights, which will be seen from the bar on most nights,\n{last}"
  expect copy_of("{opening}\n{items}") == "{opening}\n\n{items}"
}

test "a minus sign is prose if it's alone, or has no space after it" {
  text = """
    The cold store was kept all through the winter at a steady level of
    −20 degrees, and the ice house, which stands just behind it, was at
    −5 degrees for the most part. The sum that is left in hand comes to 400
    − 20 for the lights, which is enough to pay for the dredging.
    """
  expect copy_of(text) == text.replace("\n", " ")
}

test "a line under a minus sign can be made no item" {
  text =
    "It comes to a sum of about four hundred\n− 20 for the lights, and then as much as\n− 5 more."
  expect copy_of(text).lines().size == 4
  expect copy_of(text, [(:open_item(1), false), (:open_item(2), false)]) == text.replace("\n", " ")
}
