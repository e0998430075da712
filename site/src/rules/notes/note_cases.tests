// Texts that the tests of footnotes share. A bar stands for a line break.

pub const complained = """
  The wall was raised after the flood,1 and the basin was dredged. The
  pilots were not asked, and have since complained to the board that
  """

pub const too_narrow = """
  the channel is now too narrow for the larger boats, which have to wait
  outside the bar until the tide has risen.
  """

// The first page has no number, and the second opens with the `rest`.
pub fn on_unnumbered_page(note: Str, above: Str = complained, rest: Str = too_narrow) -> Text {
  last_page = "The board has not yet answered them, and does not meet again until the|spring."
  "{above}|{note}|{rest}|Page 2|{last_page}|Page 3"
}

pub const long_note = """
  1 The works were agreed by the commissioners at their meeting in May.
  They were let to a builder from the county town, who had never worked
  on a tidal site before, and who failed within the year. The board then
  took the work into its own hands, and hired the men by the day, at a
  rate that was well above what the farmers were paying at the time, so
  that the harvest was got in late. The whole story is told by Hale, who
  had it from the clerk.
  """

pub const two_paragraphs = """
  1 The works were agreed in May.
  Hale gives the date as June, but he is wrong.
  """

pub const two_calls = "The wall was raised after the flood,1 and the basin was dredged.2"

pub const sounded = """
  We sounded the channel at every tide for a month, from the bar up to the
  old ferry steps.
  """

pub const covers = "The wall was raised after the flood,1 and the basin now covers 400 m²."
