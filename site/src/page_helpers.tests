import test_tabs { BrowserTab, open_tab, role }

// Two pages, with something for every step to decide. The blank line makes the numbers that are
// shown differ from the lines' positions.
pub const two_pages = """

  Our long-term plan is for the sedi-
  ment to build up again.1 The long-
  1 See the harbour book for the year
  of the great flood.
  Page 1
  Survey
  term cost is small, as we expected.
  Nobody has objected to it. We will:
  • Dredge the Sediment Pool this year
  • Raise the wall
  Page 2
  Survey
  That is all.
  """

pub const paragraph = "Our long-term plan is for the sediment to build up again.1 The long-term cost is small, as we expected. Nobody has objected to it. We will:"
pub const items = "• Dredge the Sediment Pool this year\n• Raise the wall"
pub const note = "1 See the harbour book for the year of the great flood."
pub const mended = "{paragraph}\n\n{items}\n\nThat is all.\n\n{note}"

pub fn open_step(step: Str, text: Str = two_pages) -> BrowserTab {
  tab = open_tab("/")
  tab.paste("Copied text", text)
  go_to(tab, step)
  tab
}

pub fn go_to(tab: BrowserTab, step: Str) { tab.click(role(:tab, step)) }

pub fn copied(tab: BrowserTab) -> Text {
  tab.click("Copy text")
  tab.copied() else panic("nothing was copied")
}
