import test_tabs { css }
import ../page_helpers { copied, go_to, mended, open_step }

with test_tabs

test "Next walks through the steps, and each says what it did" {
  tab = open_step("Paste")
  tab.click("Start the repair")
  expect tab.texts(css(".summary")) == ["4 lines removed"]
  tab.click("Next: Footnotes")
  expect tab.texts(css(".summary")) == ["1 footnote lifted out"]
  tab.click("Next: Outline")
  expect tab.texts(css(".summary")) == ["0 headings"]
  tab.click("Next: Hyphens")
  expect tab.texts(css(".summary")) == ["1 hyphen dropped, 1 kept"]
  tab.click("Next: Lines")
  expect tab.texts(css(".summary")) == ["4 breaks joined"]
  tab.click("Back")
  expect tab.is_visible("Mend the broken words")
}

test "every removed line is listed, including one that the user removed" {
  tab = open_step("Headers")
  tab.click("Remove line 14: That is all.")
  expect tab.texts(css(".finding .title"))
    == ["Page 1", "Survey", "Page 2", "Survey", "That is all."]
  tab.click("Restore (line 14)")
  expect tab.count(css(".finding")) == 4 and copied(tab) == mended
}

test "a header is restored on every page at once, even if some were restored already" {
  tab = open_step("Headers")
  tab.click("Restore (line 7)")
  tab.click("Restore all 2: Survey")
  expect tab.texts(css(".outcome"))
    == ["Line 6 · Removed", "Line 7 · Restored", "Line 12 · Removed", "Line 13 · Restored"]
  expect copied(tab).count("Survey") == 2
  tab.click("Remove all 2: Survey")
  expect copied(tab) == mended
}

test "headers that carry the page's number are listed, and restored together" {
  titles = List.filled_by(3, i => "Chapter 4: Roads {i + 9}")
  tab = open_step("Headers", "A.\n{titles[0]}\nB.\nC.\n{titles[1]}\nD.\nE.\n{titles[2]}\nF.")
  expect tab.texts(css(".finding .title")) == titles

  // None of them breaks into a sentence, so each is a close call.
  expect tab.count(css(".finding .badge")) == 3
  tab.click("Restore all 3: Chapter 4: Roads 9")
  expect copied(tab).count("Chapter 4") == 3
}

test "a footnote is put back whole" {
  tab = open_step("Footnotes")
  expect tab.texts(css(".why")) == ["Line 3 calls it."]
  tab.click("Put back (line 4)")
  expect tab.count(css(".is-notes")) == 0 and tab.is_visible("0 footnotes lifted out")
  tab.click("Lift out (line 4)")
  expect copied(tab) == mended
}

test "each mended word is listed as it will be written, with its evidence" {
  tab = open_step("Hyphens")
  expect tab.texts(css(".finding .title")) == ["sediment", "long-term"]
  expect tab.texts(css(".why"))[1] == "The text has “long-term” once, and never “longterm”."
  tab.click("Keep (line 2)")
  expect tab.is_visible("0 hyphens dropped, 2 kept")
  tab.click("Only close calls and flips")
  expect tab.texts(css(".finding .title")) == ["sedi-ment"]
  tab.click("Drop (line 2)")
  expect tab.texts(css(".finding .title")) == ["sediment", "long-term"]
}

test "only the doubtful breaks are listed" {
  tab = open_step("Lines")
  expect tab.texts(css(".finding .title")) == ["… small, as we expected. Nobody has objected to …"]
  expect tab.texts(css(".badge")) == ["close call"]
  tab.click("Break (line 8)")
  expect tab.texts(css(".badge")) == ["your flip"] and tab.is_visible("3 breaks joined")
}

test "a click on a finding scrolls to its line" {
  filler = each(
    "The tide came in, and went out.\nIt did.\n",
    "and the tide came in, and it\nwent out again to the sea\n",
  )
  tab = open_step(
    "Hyphens",
    "{filler.repeat(150)}It left a layer of fine sedi-\nment.\n{filler.repeat(30)}",
  )

  // In a narrow window the galley has only the top half, and its lines wrap.
  tab.resize(each(1280, 170), 800)
  tab.click("Show line 301: sediment.")
  expect tab.texts(css(".line.lit .line-number")) == ["301"]
  expect 0.0 < tab.bounding_box(css(".line.lit")).y < 500.0
}

test "a step with nothing to do says so" {
  tab = open_step("Headers", "Mud.")
  for step in ["Headers", "Footnotes", "Outline", "Hyphens", "Lines"] {
    go_to(tab, step)
    expect tab.count(css(".review .empty")) == 1 and tab.count(css(".finding")) == 0
  }
}

test "a line that's lifted by hand joins the list of footnotes" {
  tab = open_step("Footnotes")
  tab.click("Lift out line 14: That is all.")
  expect tab.texts(css(".finding .title"))
    == ["1 See the harbour book for the year …", "That is all."]
  expect tab.is_visible("2 footnotes lifted out")
}

test "numbers that may be a table's are close calls, and are restored together" {
  tab = open_step("Headers", "1\nQuay\nWall\n2\nLane\nBridge\n3\nTown\nDrains")
  expect tab.texts(css(".finding .title")) == ["1", "2", "3"]
  expect tab.texts(css(".finding .badge")) == ["close call", "close call", "close call"]
  tab.click("Restore all 3: Page numbers")
  expect copied(tab).words().list().join(" ") == "1 Quay Wall 2 Lane Bridge 3 Town Drains"
}

test "a figure, a contents line and a starred line stay until they're clicked" {
  tab = open_step(
    "Headers",
    "The fee* for tide2 is\nx\nat most.\n2 Fees . . . . 4\n*estimated\nPage 1\nSo ends it.",
  )
  expect tab.texts(css(".finding .title")) == ["Page 1"]
  tab.click("Remove line 2: x")
  go_to(tab, "Footnotes")
  expect tab.is_visible("0 footnotes lifted out")
  tab.click("Lift out line 4: 2 Fees . . . . 4")
  tab.click("Lift out line 5: *estimated")
  expect copied(tab)
    == "The fee* for tide2 is at most.\n\nSo ends it.\n\n2 Fees . . . . 4\n*estimated"
}

test "a footnote whose end doesn't show is a close call, and its rest can be lifted" {
  tab = open_step("Footnotes", "The wall was raised after the flood.1\n1 See Hale.\nHe is wrong.")
  expect tab.texts(css(".why"))
    == ["Line 1 calls it. But the lines below may belong to it. If so, lift those too."]
  expect tab.count(css(".finding .badge")) == 1
  expect copied(tab).ends_with("He is wrong.\n\n1 See Hale.")
  tab.click("Lift out line 3: He is wrong.")
  expect copied(tab).ends_with("1 See Hale.\n\nHe is wrong.")
}

test "lines that count up say that they may be headings, and can be restored" {
  tab = open_step("Headers", "Day 1 of 3\nA.\nB.\nDay 2 of 3\nC.\nD.\nDay 3 of 3\nE.")
  why = "It counts up as page numbers do, but it may be a heading."
  expect tab.texts(css(".why")) == [why, why, why] and tab.count(css(".finding .badge")) == 3
  tab.click("Restore all 3: Day 1 of 3")
  expect copied(tab).count("Day") == 3
}

const two_columns = """
  The wall was raised after the flood,1 and the
  basin was dredged, as Hale has told us [3].
  1 The flood of 1953.
  The pilots were not asked, and have since
  complained to the board.2
  3 Methods
  We sounded the channel at every tide for a
  month.
  2 By a letter from their clerk.
  Figure 1: The basin at low water.
  Page 1
  """

test "a second column, a heading and a caption stay in the body until they're lifted" {
  tab = open_step("Footnotes", two_columns)
  expect tab.texts(css(".finding .title"))
    == ["1 The flood of 1953.", "2 By a letter from their clerk."]
  expect tab.texts(css(".why")) == [
    "Line 1 calls it. But the lines below may belong to it. If so, lift those too.",
    "Line 5 calls it.",
  ]
  expect copied(tab).lines().has("3 Methods")
  expect copied(tab).lines().has("Figure 1: The basin at low water.")

  for number in [4, 6, 10] {
    tab.click("Lift out line {number}: {two_columns.lines()[number - 1]}")
  }

  expect tab.count(css(".finding")) == 5
  expect copied(tab).ends_with("from their clerk. Figure 1: The basin at low water.")
}
