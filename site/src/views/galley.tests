import test_tabs { css }
import ../page_helpers { copied, items, mended, note, open_step, paragraph }
import ../rules/outline/outline_cases { tides }

with test_tabs

test "each line is shown by its number, beside the text that it becomes" {
  tab = open_step("Headers")
  expect tab.texts(css(".line-number")) == List.filled_by(13, i => "{i + 2}")
  expect tab.texts(css(".is-removed .words")) == ["Page 1", "Survey", "Page 2", "Survey"]
  expect tab.texts(css(".is-notes .line-number")) == ["4", "5"]
  expect tab.texts(css(".block")).join("\n") == "{paragraph}\n{note}\n{items}\nThat is all."
  expect copied(tab) == mended
}

test "a click on a line removes it or restores it" {
  tab = open_step("Headers")
  tab.click("Remove line 14: That is all.")
  tab.click("Restore line 13: Survey")
  expect copied(tab) == mended.replace("That is all.", "Survey")
}

test "a click on a line lifts it out or puts it back" {
  tab = open_step("Footnotes")
  tab.click("Lift out line 14: That is all.")
  expect copied(tab) == "{paragraph}\n\n{items}\n\n{note}\n\nThat is all."
  tab.click("Put back line 14: That is all.")
  expect copied(tab) == mended
}

test "a click on a hyphen keeps it or drops it" {
  tab = open_step("Hyphens")
  expect tab.texts(css(".hyphen")) == ["", "-"]
  tab.click("Keep hyphen on line 2")
  tab.click("Drop hyphen on line 3")
  expect tab.texts(css(".hyphen")) == ["-", ""]
  expect copied(tab)
    == mended.replace("sediment", "sedi-ment").replace("The long-term", "The longterm")
}

test "a click on a break splits the paragraph or joins it again" {
  tab = open_step("Lines")
  tab.click("Break after line 8")
  expect copied(tab) == mended.replace("expected. ", "expected.\n\n")
  tab.click("Join after line 8")
  expect copied(tab) == mended
}

test "the break before an item can't be flipped while it's an item" {
  tab = open_step("Lines")
  expect tab.count(css(".locked")) == 2
  expect not tab.is_visible("Join after line 10") and not tab.is_visible("Break after line 10")
  tab.click("Not an item: line 11")
  expect tab.is_visible("Break after line 10")
  expect copied(tab) == mended.replace("year\n•", "year •")
}

test "the halves of mended words are highlighted, in a paragraph that's still whole" {
  tab = open_step("Hyphens")
  expect tab.texts(css(".block"))[0] == paragraph
  expect tab.texts(css("mark")).filter(half => not half.is_empty())
    == ["sedi", "ment", "long-", "term"]
}

test "the marks show which breaks are kept, doubtful and flipped" {
  tab = open_step("Lines")
  expect tab.texts(css(".join")) == ["", "", "", "", "¶"]
  expect tab.attribute(css(".doubtful"), "aria-label") == "Break after line 8"
  tab.click("Break after line 8")
  expect tab.texts(css(".flipped")) == ["¶"] and tab.count(css(".doubtful")) == 0
}

test "an item under o or a lettered label is locked and flipped like any other" {
  (first, second) = each(("o", "o"), ("1a.", "1b."))
  item = "{first} dredge the channel before the winter"
  tab = open_step("Lines", "We will:\n{item}\n{second} raise the wall")
  expect tab.count(css(".locked")) == 2 and tab.count(css(".doubtful")) == 0
  tab.click("Not an item: line 3")
  expect copied(tab) == "We will:\n\n{item} {second} raise the wall"
  tab.click("Make an item: line 3")
  expect copied(tab) == "We will:\n\n{item}\n{second} raise the wall"
}

test "each join but a dropped hyphen has a space to flip, and one click still breaks it" {
  tab = open_step("Lines")
  expect tab.count(css(".space")) == 3 and not tab.is_visible("Remove space after line 2")
  tab.click("Add space after line 3")
  tab.click("Remove space after line 8")
  flipped = paragraph.replace("The long-", "The long- ").replace("expected. ", "expected.")
  expect tab.texts(css(".block"))[0] == flipped
    and copied(tab) == mended.replace(paragraph, flipped)
  tab.click("Break after line 8")
  expect copied(tab).contains("expected.\n\nNobody")
    and not tab.is_visible("Add space after line 8")
}

test "a heading flows as one, and the breaks on both sides of it are locked" {
  tab = open_step("Lines", tides.lines()[..6].join("\n"))
  expect tab.texts(css(".block[role=heading]")) == ["2 Tides", "2.1 Spring tides"]
  expect tab.texts(css(".line:has(.locked) .line-number")) == ["1", "3", "4"]
  expect tab.count(css(".locked[aria-label^='A heading']")) == 3
  expect tab.count(css(".join")) == 2 and tab.count(css(".tag.item")) == 0
}
