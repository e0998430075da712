import test_tabs { css }
import ../page_helpers { mended, open_step }

with test_tabs

test "what's shown is what's copied and downloaded, in either format" {
  as_markdown =
    mended.replace("again.1", "again.[^1]").replace("1 See", "[^1]: See").replace("•", "-")
  (format, name, text) =
    each(("Plain text", "reflowed.txt", copy mended), ("Markdown", "reflowed.md", as_markdown))
  tab = open_step("Copy")
  tab.click(format)
  expect tab.count(css(".paragraph")) == 4 and tab.texts(css(".paragraph"))[0] == text.lines()[0]
  tab.click("Copy the flowing text")
  expect tab.copied() == text
  tab.click("Download")
  expect tab.downloads().map(file => (file.name, file.text())) == [(name, text)]
}
