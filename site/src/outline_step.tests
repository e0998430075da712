// The Outline step, from a click to the copy.
import test_tabs { BrowserTab, css }
import ./page_helpers { copied, go_to, open_step }
import ./rules/outline/outline_cases { costs, dues, moorings, tides, tides_in_markdown }

with test_tabs

fn open_outline(text: Str) -> BrowserTab {
  tab = open_step("Copy", text)
  tab.click("Markdown")
  go_to(tab, "Outline")
  tab
}

fn headings_in(tab: BrowserTab) -> List<Text> {
  copied(tab).lines().filter(line => line.starts_with("#")).map(line => copy line)
}

test "the headings are listed, indented by level, with their reasons and close calls" {
  tab = open_outline(tides)
  titles: List<Text> = ["2 Tides", "2.1 Spring tides", "2.1.1. Gauges", "Accuracy"]
  expect tab.texts(css(".finding .title")) == titles and tab.is_visible("4 headings")
  expect tab.texts(css(".finding:has(.close-call) .title")) == ["2 Tides", "Accuracy"]
  expect tab.texts(css(".why"))[1] == "It’s a short line that opens with a section number."
  indents = titles.map(title => tab.bounding_box(css(".finding .title", text: title)).x)
  expect indents[0] < indents[1] < indents[2] < indents[3]
  expect tab.count(css(".line")) == 12 and copied(tab) == tides_in_markdown
}

const changed = tides_in_markdown
  .replace("#### Accuracy", "## Accuracy")
  .replace("## 2.1 Spring tides\n\n", "- 2.1 Spring tides ")

test "a level and an unmade heading outlast a reload and an edit" {
  set_time_limit(120s)
  tab = open_outline(tides)
  tab.type("Level (line 10)", "2")
  tab.click("Not a heading (line 4)")
  expect copied(tab) == changed
  expect tab.texts(css(".finding .badge")) == ["close call", "your flip", "your flip", "close call"]
  tab.reload()
  expect copied(tab) == changed and tab.value("Level of line 10") == "2"
  go_to(tab, "Paste")
  tab.press_in("Copied text", "control+end")
  for name in ["enter", "enter", "o", "k", "!"] { tab.press(name) }
  expect copied(tab) == "{changed}\n\nok!"
  tab.press_in("Copied text", "control+home")
  for name in ["h", "i", "!", "enter"] { tab.press(name) }
  expect copied(tab) == "hi!\n\n{changed}\n\nok!"
}

test "Undo and Redo cover a level and an unmade heading" {
  tab = open_outline(tides)
  tab.type("Level of line 10", "2")
  tab.click("Not a heading: line 4: 2.1 Spring tides")
  tab.click("Undo")
  tab.click("Undo")
  expect copied(tab) == tides_in_markdown and tab.value("Level (line 10)") == "4"
  tab.click("Redo")
  tab.click("Redo")
  expect copied(tab) == changed
}

test "the text box's own undo brings back a level" {
  tab = open_outline(tides)
  tab.type("Level (line 10)", "2")
  go_to(tab, "Paste")
  tab.press_in("Copied text", "control+a")
  tab.press("backspace")
  tab.press("control+z")
  expect headings_in(tab)[3] == "## Accuracy"
}

test "a heading is made, added to, cut back and removed" {
  tab = open_outline(dues)
  expect tab.is_visible("No headings were found.")
  tab.click("Make a heading: line 2: Fees and dues")
  expect copied(tab).contains("at the Ship\n\n# Fees and dues\n\n(Schedule B)")
  (add, take_off) = each(
    ("Add line 3 to the heading", "Take line 3 off the heading"),
    ("Add next line (line 2)", "Take off last line (line 2)"),
  )
  tab.click(add)
  expect headings_in(tab) == ["# Fees and dues (Schedule B)"]
  go_to(tab, "Lines")
  expect tab.texts(css(".line:has(.locked) .line-number")) == ["1", "3"]
  go_to(tab, "Outline")
  tab.click(take_off)
  expect headings_in(tab) == ["# Fees and dues"]
  go_to(tab, "Headers")
  tab.click("Remove line 2: Fees and dues")
  expect headings_in(tab).is_empty() and tab.is_visible("Restore (line 2)")
}

test "a second line is a close call of the outline's, and an item can't be added" {
  tab = open_outline(costs)
  expect tab.texts(css(".finding:has(.close-call) .title"))
    == ["5.2 Costs of the long-term moorings"]
  expect tab.texts(css(".line:has(.addition) .line-number")) == ["2", "3"]
  expect tab.is_visible("Add next line (line 1)") and not tab.is_visible("Add next line (line 5)")
  go_to(tab, "Lines")
  expect tab.count(css(".finding")) == 0
  tab.click("End heading after line 1")
  expect headings_in(tab) == ["## 5.2 Costs of the long-", "## 5.3 Work for the year"]
}

test "only a line of the body can be made a heading" {
  tab = open_outline(moorings)
  expect tab.texts(css(".line:has([aria-label*='a heading']) .line-number"))
    == ["2", "3", "4", "8", "9"]
}

test "work that was saved before there were headings still opens" {
  tab = test_tabs.open_tab("/")
  tab.store(
    :session,
    "bench",
    `{"step":"hyphens","format":"markdown","text":"2.1 Mud\n\nIt left some sedi-\nment.","flips":[[{"keep_hyphen":[1,2]},true]]}`,
  )
  tab.reload()
  expect tab.is_visible("Mend the broken words")
  expect copied(tab) == "## 2.1 Mud\n\nIt left some sedi-ment."
}
