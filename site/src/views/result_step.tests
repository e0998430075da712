import test_tabs { css }
import ../page_helpers { copied, mended, open_step }
import ../rules/outline/outline_cases { tides, tides_in_markdown }

with test_tabs

test "what's shown is what's copied and downloaded, in either format" {
  as_markdown =
    mended.replace("again.1", "again.[^1]").replace("1 See", "[^1]: See").replace("•", "-")
  (format, name, text) =
    each(("Plain text", "reflowed.txt", copy mended), ("Markdown", "reflowed.md", as_markdown))
  tab = open_step("Copy")
  tab.click(format)
  expect tab.count(css(".paragraph")) == 4 and tab.texts(css(".paragraph"))[0] == text.lines()[0]
  tab.click("Copy the flowing text")
  expect tab.copied() == text
  tab.click("Download")
  expect tab.downloads().map(file => (file.name, file.text())) == [(name, text)]
}

test "the recap counts what each step did, and leads back to it" {
  tab = open_step("Copy", "{page_helpers.two_pages}\nThe End")
  expect tab.texts(css(".summary")) == ["3 paragraphs and 2 list items"]
  expect tab.texts(css(".recap button")) == [
    "4 lines removed",
    "1 footnote lifted out",
    "0 headings",
    "1 hyphen dropped, 1 kept",
    "4 breaks joined",
  ]
  expect tab.texts(css(".recap .badge")) == ["1 close call"]
  tab.click("4 breaks joined")
  expect tab.is_visible("Join the lines")
}

test "the removed lines are listed once more, and can still be restored" {
  tab = open_step("Copy")
  expect tab.texts(css("td.wrap")) == ["Page 1", "Survey", "Page 2", "Survey"]
  tab.click("Restore line 12")
  expect tab.texts(css("td.wrap")) == ["Page 1", "Survey", "Survey"]
  expect copied(tab) == mended.replace("That is all.", "Page 2\n\nThat is all.")
}

test "a text that's all page number says why it's empty" {
  tab = open_step("Copy", "Page 3")
  expect tab.is_visible("Every line has been removed.")
  expect tab.is_disabled("Copy text") and tab.is_disabled("Copy the flowing text")
  tab.click("Restore line 1")
  expect tab.is_visible("No lines were removed.") and copied(tab) == "Page 3"
}

test "headings are shown as headings in either format, and are counted apart" {
  tab = open_step("Copy", tides)
  expect tab.texts(css(".summary")) == ["4 headings, 3 paragraphs and 2 list items"]
  for i, title in ["2 Tides", "2.1 Spring tides", "2.1.1. Gauges", "Accuracy"] {
    expect tab.texts(css(".flowing [role=heading]"))[i] == title
    expect tab.attribute(css(".heading", text: title), "aria-level") == "{i + 1}"
  }

  tab.click("Markdown")
  expect tab.texts(css(".flowing [role=heading]"))
    == ["# 2 Tides", "## 2.1 Spring tides", "### 2.1.1. Gauges", "#### Accuracy"]
  expect tab.count(css(".paragraph")) == 4 and copied(tab) == tides_in_markdown
}
