import test_tabs { css }
import ./page_helpers { copied, mended, open_step, two_pages }

with test_tabs

test "Undo takes back a flip, and shows the step where it was made" {
  tab = open_step("Hyphens")
  tab.click("Keep (line 2)")
  tab.click("Next: Lines")
  tab.click("Undo")
  expect tab.is_visible("1 hyphen dropped, 1 kept") and copied(tab) == mended
  tab.press("control+shift+z")
  expect copied(tab) == mended.replace("sediment", "sedi-ment") and tab.is_disabled("Redo")
  tab.press("control+z")
  tab.press("control+z")
  expect tab.value("Copied text") == "" and tab.is_disabled("Undo")
}

test "a text that was cleared by mistake comes back with its flips" {
  tab = open_step("Hyphens")
  tab.click("Keep (line 2)")
  page_helpers.go_to(tab, "Paste")
  tab.click("Clear")
  tab.type("Copied text", "The sedi-\nment")
  expect copied(tab) == "The sediment"
  tab.click("Undo")
  tab.click("Undo")
  expect copied(tab) == mended.replace("sediment", "sedi-ment")
}

test "a flip stays with its word when a line is added above it" {
  tab = open_step("Hyphens")
  tab.click("Keep (line 2)")
  page_helpers.go_to(tab, "Paste")
  tab.add_file("longer.txt", "text/plain", "A title\n{two_pages}".bytes)
  tab.drop_files("Copied text", ["longer.txt"])
  expect copied(tab) == "A title\n\n{mended.replace("sediment", "sedi-ment")}"
}

test "the text, the flips and the step outlast a reload, and another tab starts empty" {
  tab = open_step("Hyphens")
  tab.click("Keep (line 2)")
  tab.reload()
  expect tab.is_visible("0 hyphens dropped, 2 kept")
  expect copied(tab) == mended.replace("sediment", "sedi-ment")
  expect test_tabs.open_tab("/").value("Copied text") == ""
}

test "Undo brings back a text that was typed and then wiped out" {
  tab = test_tabs.open_tab("/")
  tab.type("Copied text", "My own words")
  tab.press_in("Copied text", "control+a")
  tab.press("backspace")
  tab.click("Undo")
  expect tab.value("Copied text") == "My own words"
}

test "the text box's own undo brings back the flips with the text" {
  tab = open_step("Hyphens")
  tab.click("Keep (line 2)")
  page_helpers.go_to(tab, "Paste")
  tab.press_in("Copied text", "control+a")
  tab.press("backspace")
  tab.press("control+z")
  expect copied(tab) == mended.replace("sediment", "sedi-ment")
}

type Slip = delete | type_over | paste_over

test "however the text is wiped, either undo brings back the corrections and the flips" {
  set_time_limit(120s)
  tab = open_step("Hyphens")
  tab.click("Keep (line 2)")
  page_helpers.go_to(tab, "Paste")
  tab.press_in("Copied text", "control+end")
  tab.press("!")
  tab.press("control+a")
  match each(Slip.all) {
    :delete => tab.press("backspace")
    :type_over => tab.press("x")
    :paste_over => tab.paste("Copied text", "Mud.")
  }

  expect not tab.value("Copied text").contains("Survey")
  if each(true, false) { tab.click("Undo") } else { tab.press("control+z") }
  expect copied(tab) == mended.replace("sediment", "sedi-ment").replace("all.", "all.!")
}

const address = "The whole of the engineer's report is kept at https://example.org/"

test "the space after an address is a close call, and its flip is kept like any other" {
  (rest, verb, guessed, flipped) = each(
    ("report and may be read there by anyone who wants to see it.", "Remove space", " ", ""),
    ("e.g. under the name of the bridge, and may be read by anyone.", "Add space", "", " "),
  )
  tab = open_step("Lines", "{address}\n{rest}")
  expect tab.texts(css(".finding .badge")) == ["close call"]
  expect tab.attribute(css(".doubtful"), "aria-label") == "{verb} after line 1"
  tab.click("{verb} (line 1)")
  expect tab.texts(css(".finding .badge")) == ["your flip"]
  tab.click("Undo")
  expect copied(tab) == "{address}{guessed}{rest}"
  tab.click("Redo")
  tab.reload()
  expect copied(tab) == "{address}{flipped}{rest}"
  page_helpers.go_to(tab, "Copy")
  tab.click("Markdown")
  expect copied(tab) == "{address}{flipped}{rest}"
}
