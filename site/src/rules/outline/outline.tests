import ../copies/markdown { markdown_of }
import ../decisions { Question }
import ../helpers { Flips, copy_of, repair_of }
import ../paragraphs/pieces { blocks_of, write }
import ../repair { repair }
import ./outline_cases { appendix, costs, dues, moorings, tides, tides_in_markdown }

// Each heading follows its level, and a close call has a "?" after it.
fn outline(text: Str, flips: Flips = []) -> List<Text> {
  blocks_of(repair_of(text, flips).body).filter_map(block => {
    level = try block[0].role.level()
    is_doubtful = block.any(it => (it.role.addition else it.role.opening)?.is_doubtful() == true)
    "{level}: {write(block)}{if is_doubtful { "?" } else { "" }}"
  })
}

fn items_in(text: Str, flips: Flips = []) -> List<Size> {
  repair_of(text, flips).body.filter(piece => piece.opens_item()).map(piece => piece.line)
}

test "each heading is a line by itself, with its number" {
  expect outline(tides)
    == ["1: 2 Tides?", "2: 2.1 Spring tides", "3: 2.1.1. Gauges", "4: Accuracy?"]
  expect copy_of(tides) == tides_in_markdown.replace("# ", "").replace("#", "").replace("- ", "• ")
  expect items_in(tides) == [7, 8]
}

test "an unmade heading is an item again, and the others stay" {
  flips: Flips = [(:open_heading(3), false)]
  expect outline(tides, flips) == ["1: 2 Tides?", "3: 2.1.1. Gauges", "4: Accuracy?"]
  expect copy_of(tides, flips).contains("\n\n2.1 Spring tides pH and salt")
  expect items_in(tides, flips) == [3, 7, 8]
  expect outline(appendix, [(:open_heading(4), false)]) == ["1: Summary?", "1: Appendix A?"]
}

const duties = """
  The board agreed that the tenant of the boat yard should do the work
  that is listed here.
  4.1 Pay the rent
  4.2 Mend the slip
  The board will do two things in return, and will begin on them when
  the first rent is paid.
  1. Dredge the channel, from the harbour mouth up to the ferry steps,
  to a depth of ten feet
  2. Raise the wall
  Neither job will close the harbour, though the ferry may have to use
  the pier for a week.
  """

test "numbered items that are beside each other stay items" {
  expect outline(duties).is_empty() and items_in(duties) == [2, 3, 6, 8]
  expect copy_of(duties).lines()
    is [_, "", "4.1 Pay the rent", "4.2 Mend the slip", "", _, "", _, "2. Raise the wall", "", _]
  expect items_in(duties, [(:open_heading(2), true)]) == [3, 6, 8]
}

test "contents, a caption and the end of a sentence are no headings" {
  text = """
    2.1 Spring tides . . . . . . . . 4
    3.1 Fees . . . . . . . . 7
    Table 3
    The heights in this table were taken by the pilots at the harbour bar,
    and the way that they took them is set out at some length in section
    5.2 Spring Tides
    """
  lines = text.lines()
  expect outline(text).is_empty()
  expect copy_of(text) == "{lines[0]}\n{lines[1]}\n\nTable 3\n\n{lines[3]} {lines[4]}\n\n{lines[5]}"
}

test "a heading looks past a footnote and a header, and a restored line is none" {
  expect repair_of(moorings).removed == [0, 5, 6, 9]
  expect repair_of(moorings).notes.map(piece => piece.line) == [4]
  expect outline(moorings, each([], [(:remove(0), false)])) == ["1: 3. Moorings†?"]
  expect copy_of(moorings, [(:remove(0), false)]).starts_with("Harbour Survey\n\nThe")
}

test "a removed or lifted line is no heading, even if the user made it one" {
  made: Flips = [(:open_heading(0), true), (:open_heading(4), true)]
  expect copy_of(moorings, made) == copy_of(moorings)
  expect outline(moorings, made + [(:remove(0), false)])
    == ["1: Harbour Survey", "1: 3. Moorings†?"]
}

test "a heading takes in its second line, but never an item" {
  flips: Flips = each([], [(:extend_heading(4, 5), true)])
  expect outline(costs, flips)
    == ["2: 5.2 Costs of the long-term moorings?", "2: 5.3 Work for the year"]
  expect items_in(costs, flips) == [5, 6]
}

test "it takes in just one line, which has to be joined, short and without a stop" {
  (second, taken) = each(
    ("term moorings\nin the basin", "term moorings?"),
    ("term moorings.", ""),
    ("\nTerm moorings", ""),
  )
  expect outline(costs.replace("\nterm moorings", "\n{second}"))[0]
    == "2: 5.2 Costs of the long-{taken}"
}

test "a heading's hyphen and space are flipped as a paragraph's are" {
  expect outline(costs, [(:keep_hyphen(0, 1), false)])[0]
    == "2: 5.2 Costs of the longterm moorings?"
  expect outline(costs, [(:space(0, 1), true)])[0] == "2: 5.2 Costs of the long- term moorings?"
  expect copy_of(costs, [(:extend_heading(0, 1), false)])
    .starts_with("5.2 Costs of the long-\n\nterm moorings\n\nThe")
}

test "a line that's made a heading leaves its paragraph, and takes the lines that are added" {
  expect outline(dues).is_empty() and copy_of(dues).contains("at the Ship Fees and dues")
  made: Flips = [(:open_heading(1), true), (:join(0, 1), true), (:join(2, 3), true)]
  expect outline(dues, made) == ["1: Fees and dues"]
  expect copy_of(dues, made + [(:extend_heading(1, 2), true)])
    .contains("at the Ship\n\nFees and dues (Schedule B)\n\nEvery")
}

test "a line that opens a heading isn't added to the one above" {
  expect outline(appendix, each([], [(:extend_heading(3, 4), true)]))
    == ["1: Summary?", "1: Appendix A?", "2: Fees?"]
}

test "a new heading's level goes by its number, or by the nearest numbered one above" {
  text = "Mud.\n2.3 pH.\nSand.\nSilt.\n1.2.3.4.5.6 clay.\nPeat.\n4 loam.\nRock."
  all = List.filled_by(8, at => (Question.open_heading(at), true))
  expect repair_of(text, all).body.filter_map(piece => piece.role.level())
    == [1, 2, 3, 3, 6, 6, 1, 2]
}

test "the text that a heading ran into is a paragraph, with a blank line before a list" {
  text = tides.replace("2.1.1. Gauges\n", "")
  expect copy_of(text).contains("the inner basin.\n\n• One is on the pier\n• One")
}

test "a level that's set is followed, and so are the plain headings below a numbered one" {
  (line, levels) = each((9, [1, 2, 3, 5]), (6, [1, 2, 5, 6]), (3, [1, 5, 3, 4]))
  (survey, guessed) =
    (Survey(tides), repair_of(tides).body[line].role.rank else panic("no heading"))
  var answers = Answers {}
  answers.set_level(guessed, 5)
  expect repair(survey, answers).body.filter_map(piece => piece.role.level()) == levels
  answers.set_level(guessed, guessed.level)
  expect answers == Answers {}
}

test "a heading may end on a word such as from" {
  text = """
    The board met in March to agree the cost of dredging the inner basin, and
    heard a report from the pilots.
    Where the silt comes from
    Most of it is carried in by the spring tides, and settles behind the wall
    at slack water.
    """
  expect outline(text) == ["1: Where the silt comes from?"]
  expect markdown_of(repair_of(text)).lines() is [_, "", "# Where the silt comes from", "", _]
}

test "a caption's word opens a heading only if no label follows it" {
  text = """
    The board met in March to agree the cost of dredging the inner basin, and
    heard a report from the pilots.
    Plate IV
    The basin is shown here at low water, as it was seen from the top of the
    old wall.
    Plate Girders
    The new bridge rests on two of these, which were brought up the river by
    barge.
    """
  expect outline(text) == ["1: Plate Girders?"]
  expect markdown_of(repair_of(text)).split_text("\n\n").list()
    is [_, "Plate IV", _, "# Plate Girders", _]
}
