import test_tabs { css, open_tab, role }

with test_tabs

test "there's nothing to do until there's some text" {
  tab = open_tab("/")
  expect tab.is_disabled("Copy text") and tab.is_disabled(role(:tab, "Copy"))
  tab.type("Copied text", " \n ")
  expect tab.is_disabled("Copy text") and not tab.is_visible("Start the repair")
  tab.type("Copied text", "Mud.")
  expect not tab.is_disabled("Copy text") and tab.is_visible("Start the repair")
  tab.click("Clear")
  expect tab.value("Copied text") == "" and tab.is_disabled("Copy text")
}

test "the page does what its illustration shows" {
  set_time_limit(120s)
  tab = open_tab("/")
  (before, after) = (tab.texts(css(".before p")), tab.texts(css(".after p")))

  // A header has to repeat, so the excerpt is followed by the turn of the next page.
  tab.type("Copied text", "{before.join("\n")}\n15\n{before[4]}")
  expect tab.texts(css(".paragraph")) == after
  tab.click("Copy text")
  expect tab.copied() == after.join("\n\n") and tab.is_visible("Copied the flowing text.")
}

test "a dropped text file is read, and a PDF is refused" {
  tab = open_tab("/")
  tab.add_file("report.txt", "text/plain", "The sedi-\nment rose.".bytes)
  tab.add_file("report.pdf", "application/pdf", "%PDF-1.7".bytes)
  tab.drop_files("Copied text", ["report.txt"])
  expect tab.texts(css(".paragraph")) == ["The sediment rose."]
  tab.drop_files("Copied text", ["report.pdf"])
  expect tab.has_text(css(".toast"), "That isn’t a UTF-8 text file.")
  expect tab.value("Copied text") == "The sedi-\nment rose."
}

test "every step fits a phone" {
  tab = open_tab("/")
  tab.resize(each(360, 320), 740)
  tab.click("Try a sample report")
  for step in Step.all {
    tab.click(role(:tab, step.label))
    expect not tab.overflows_horizontally(css("html"))
    expect not tab.overflows_horizontally(css(".panel"))
    expect not tab.overflows_horizontally(css(".steps"))
    if tab.count(css("#galley")) > 0 { expect not tab.overflows_horizontally(css("#galley")) }
  }
}

test "clicking at random never breaks the page" {
  set_time_limit(120s)
  tab = open_tab("/")
  tab.click("Try a sample report")
  tab.click(role(:tab, each("Headers", "Outline", "Lines")))
  tab.run_random_steps(40)
}

test "the example in README.md is copied as it shows" {
  tab = open_tab("/")
  pasted = """
    The wall was raised after the flood,1 and the basin was dredged. The
    long-term plan is to clear the sediment from the channel, as the sedi-
    1 See Hale, History of the Harbour.
    Page 1
    ment has made it too narrow for the larger boats. That is a long-
    term task, and the board will:
    • hire a dredger
    • mend the lights
    Page 2
    """
  tab.paste("Copied text", pasted)
  tab.click("Copy text")
  expect tab.is_visible("Start the repair")
  expect tab.copied() == """
    The wall was raised after the flood,1 and the basin was dredged. The long-term plan is to clear the sediment from the channel, as the sediment has made it too narrow for the larger boats. That is a long-term task, and the board will:

    • hire a dredger
    • mend the lights

    1 See Hale, History of the Harbour.
    """
}
