import test_tabs { BrowserTab, css }
import ../page_helpers { copied, go_to, open_step }
import ../rules/copies/bracket_cases { basin, harbour, pilots }
import ../rules/outline/outline_cases { moorings }

with test_tabs

const switch = "Footnotes in brackets"
const bracketed = "{pilots}\n\n{basin}"
const pilots_as_called = pilots.replace(" [Note 1: They use the gauge on the pier.]", "1")
const basin_as_called = basin.replace(" [Note 1: As they stood in May.]", "1")
const notes = "1 They use the gauge on the pier.\n1 As they stood in May."
const at_end = "{pilots_as_called}\n\n{basin_as_called}\n\n{notes}"

fn switched_on(text: Str = harbour) -> BrowserTab {
  tab = open_step("Copy", text)
  tab.click(switch)
  tab
}

test "the switch is off at first, and the flowing text, both buttons and Download follow it" {
  tab = open_step("Copy", harbour)
  for (is_on, text) in [(false, at_end), (true, bracketed), (false, at_end)] {
    expect tab.is_checked(switch) == is_on
    expect tab.texts(css(".paragraph")).join("\n\n") == text.replace("pier.\n1", "pier. 1")
    tab.click("Copy the flowing text")
    expect tab.copied() == text and copied(tab) == text
    tab.click("Download")
    expect tab.downloads().last()?.text() == text
    expect tab.texts(css(".summary")) == ["2 paragraphs and 0 list items"]
    expect tab.is_visible("2 footnotes lifted out")
    tab.click(switch)
  }
}

test "Markdown has no switch and doesn't change, and the switch outlasts it and a reload" {
  tab = switched_on()
  tab.click("Markdown")
  expect not tab.is_visible(switch)
  expect copied(tab)
    == "{pilots_as_called.replace(",1", ",[^1]")}\n\n{basin_as_called.replace(".1", ".[^2]")}\n\n[^1]: They use the gauge on the pier.\n\n[^2]: As they stood in May."
  tab.click("Plain text")
  expect tab.is_checked(switch) and copied(tab) == bracketed
  tab.reload()
  expect tab.is_checked(switch) and copied(tab) == bracketed
}

test "a text with no footnotes has no switch, but the choice outlasts the edit" {
  tab = switched_on()
  go_to(tab, "Paste")
  tab.type("Copied text", "It fell.")
  go_to(tab, "Copy")
  expect not tab.is_visible(switch) and copied(tab) == "It fell."
  go_to(tab, "Paste")
  tab.type("Copied text", "It fell.1\n1 See Hale.")
  expect copied(tab) == "It fell. [Note 1: See Hale.]"
}

test "the copy follows the flips, and Undo leaves the switch alone" {
  tab = open_step("Footnotes", harbour)
  tab.click("Put back (line 3)")
  go_to(tab, "Copy")
  above = "{pilots_as_called}\n\n1 They use the gauge on the pier."
  expect copied(tab) == "{above} {basin_as_called}\n\n1 As they stood in May."
  tab.click(switch)
  expect copied(tab) == "{above} {basin}"
  tab.click("Undo")
  expect copied(tab) == bracketed
  go_to(tab, "Headers")
  tab.click("Remove line 1: {harbour.lines()[0]}")
  expect copied(tab) == "{harbour.lines()[1]}\n\n{basin}\n\n1 They use the gauge on the pier."
}

test "the other steps don't change" {
  tab = open_step(each("Paste", "Footnotes", "Lines"), harbour)
  step = tab.texts(css("[role=tab][aria-selected=true]"))[0]
  before = tab.texts(css(".panel"))
  go_to(tab, "Copy")
  tab.click(switch)
  go_to(tab, step)
  expect tab.texts(css(".panel")) == before
}

test "a heading is still shown as one, with its call and no footnote" {
  tab = switched_on(moorings.replace("pilots,", "pilots,‡").replace("Page 1", "‡ Both.\nPage 1"))
  expect tab.texts(css(".flowing [role=heading]")) == ["3. Moorings†"]
  expect tab.texts(css(".paragraph")) is [first, _, "† As they stood in May."]
    and first.contains("pilots, [Note ‡: Both.] who")
}

test "work that was saved before there was a switch still opens, with it off" {
  tab = test_tabs.open_tab("/")
  tab.store(
    :session,
    "bench",
    `{"step":"result","format":"plain","text":"2.1 Mud\n\nIt left some sedi-\nment.1\n1 See Hale.","flips":[[{"keep_hyphen":[1,2]},true]],"levels":[]}`,
  )
  tab.reload()
  expect not tab.is_checked(switch)
  expect copied(tab) == "2.1 Mud\n\nIt left some sedi-ment.1\n\n1 See Hale."
}
