import ../helpers { Flips, bracketed_copy_of, copy_of }
import ../outline/outline_cases { moorings, tides }
import ./bracket_cases { basin, harbour, pilots }

// The copy with the switch on, and with it off.
fn copies(text: Str, flips: Flips = []) -> (Text, Text) {
  (bracketed_copy_of(text, flips), copy_of(text, flips))
}

test "each footnote goes to its own call, even if each page starts again from 1" {
  expect bracketed_copy_of(harbour) == "{pilots}\n\n{basin}"
}

test "a call's mark goes, and its stops and closing bracket stay" {
  text = """
    The channel runs past the salt marsh[4], and then along the old wall†
    to the ferry steps (which the board owns⁵). The water there holds more
    CO2 than the sea does.
    [4] Drained in 1890.
    † Rebuilt after the flood.
    ⁵ By a deed of gift.
    Page 1
    """
  expect bracketed_copy_of(text)
    == "The channel runs past the salt marsh, [Note 4: Drained in 1890.] and then along the old wall [Note †: Rebuilt after the flood.] to the ferry steps (which the board owns). [Note 5: By a deed of gift.] The water there holds more CO2 than the sea does."
}

test "an item takes its footnote, and stays apart from the next" {
  text = """
    The board will do two things this year, and will begin on both of them
    as soon as the long-term loan is agreed:
    • Dredge the channel2
    • Raise the wall
    2 The dredger is hired from the county, which asks for a new and long-
    term lease of the slip in return.
    Page 1
    """
  expect bracketed_copy_of(text).lines()[2..] == [
    "• Dredge the channel [Note 2: The dredger is hired from the county, which asks for a new and long-term lease of the slip in return.]",
    "• Raise the wall",
  ]
}

test "a footnote's paragraphs go together, and one that nothing calls stays at the end" {
  text = """
    The ferry ran on all but nine days of the year,1 and it carried more
    people than in any year before.
    1 It was stopped by ice. The pilots kept a count of the days in the log.
    The log is at the Ship.
    † Figures are for the calendar year.
    Page 1
    """
  expect bracketed_copy_of(text, each([], [(:join(2, 3), false)]))
    == "The ferry ran on all but nine days of the year, [Note 1: It was stopped by ice. The pilots kept a count of the days in the log. The log is at the Ship.] and it carried more people than in any year before.\n\n† Figures are for the calendar year."
}

test "a call whose footnote is put back keeps its mark" {
  (on, off) = copies(harbour, [(:lift(2), false)])
  expect on.contains("pilots,1 who") and on.contains("They use the gauge")
  expect on == "{off.cut_text("There are forty").0}{basin}"
}

test "a footnote whose call is removed stays at the end" {
  expect bracketed_copy_of(harbour, [(:remove(0), true)])
    == "who send their figures to the board every month.\n\n{basin}\n\n1 They use the gauge on the pier."
}

test "a footnote that a heading calls stays at the end, until the heading is unmade" {
  (on, off) = copies(moorings)
  expect on == off and on.lines().has("3. Moorings†")
  expect bracketed_copy_of(moorings, [(:open_heading(3), false)])
    .contains("3. Moorings [Note †: As they stood in May.]")
}

test "a footnote that has a list stays whole at the end, unless its items are said to be none" {
  text = "It fell.1|1 The pilots give two causes for the fall of the wall, namely|(a) the frost of that winter, which was a very hard one, and|(b) the tide.|Page 1"
  (on, off) = copies(text)
  expect on == off and on.ends_with("hard one, and\n(b) the tide.")
  expect bracketed_copy_of(text, [(:open_item(2), false), (:open_item(3), false)])
    == "It fell. [Note 1: The pilots give two causes for the fall of the wall, namely (a) the frost of that winter, which was a very hard one, and (b) the tide.]"
}

test "a mark that stands alone leaves no stray space" {
  (body, copied) = each(
    ("It was surveyed [4] in May.", "It was surveyed # in May."),
    ("It was surveyed [4], in May.", "It was surveyed, # in May."),
    ("It was surveyed by the|[4], in May.", "It was surveyed by the, # in May."),
    ("It was surveyed (see [4]).", "It was surveyed (see). #"),
    ("[4] was surveyed.", "# was surveyed."),
    ("It fell.|[4] was surveyed.", "It fell.\n\n# was surveyed."),
  )
  at = body.count("|") + 1
  expect bracketed_copy_of("{body}|[4] By Hale.", [(:lift(at - 1), false), (:lift(at), true)])
    == copied.replace("#", "[Note 4: By Hale.]")
}

test "a call may follow a bullet that has lost its space, or end a broken word" {
  expect bracketed_copy_of("•Dredge2 it|•Fill it|2 By hand.")
    == "•Dredge [Note 2: By hand.] it\n•Fill it"
  expect bracketed_copy_of("It left some sedi-|ment.2 It rose.|2 Mud.")
    == "It left some sediment. [Note 2: Mud.] It rose."
}

test "of two calls with one label, the one that Markdown links is replaced" {
  expect bracketed_copy_of("It fell,1 and the|wall,1 and the tower,1 too.|1 See Hale.")
    == "It fell,1 and the wall, [Note 1: See Hale.] and the tower,1 too."
}

test "what stays at the end keeps its own paragraphs" {
  text = "It fell.1|† Slowly.|1 See Hale.|Page 1|A line of mine.|‡ At last."
  expect bracketed_copy_of(text).ends_with("mine.\n\n† Slowly.\n‡ At last.")
  expect bracketed_copy_of(text, [(:lift(4), true), (:join(2, 4), false)])
    == "It fell. [Note 1: See Hale.]\n\n† Slowly.\n\nA line of mine.\n\n‡ At last."
}

test "a text with nothing to put in brackets is copied as it is with the switch off" {
  (on, off) = copies(each("", "Page 3", "† Alone.", "It fell.|† Slowly.", copy tides))
  expect on == off
}
