// Texts that the tests of the outline share.

pub const tides = """
  2 Tides
  The tide at the harbour mouth is measured twice a day by the pilots,
  who send their figures to the board every month.
  2.1 Spring tides
  pH and salt are highest at the spring tides, when the sea comes over
  the bar and fills the inner basin.
  2.1.1. Gauges
  • One is on the pier
  • One is on the bar
  Accuracy
  The gauges agree to within an inch, except in a strong wind from the
  west, when the one on the bar reads high.
  """

pub const tides_in_markdown = """
  # 2 Tides

  The tide at the harbour mouth is measured twice a day by the pilots, who send their figures to the board every month.

  ## 2.1 Spring tides

  pH and salt are highest at the spring tides, when the sea comes over the bar and fills the inner basin.

  ### 2.1.1. Gauges

  - One is on the pier
  - One is on the bar

  #### Accuracy

  The gauges agree to within an inch, except in a strong wind from the west, when the one on the bar reads high.
  """

pub const moorings = """
  Harbour Survey
  The tide at the harbour mouth is measured twice a day by the pilots,
  who send their figures to the board every month.
  3. Moorings†
  † As they stood in May.
  Page 1
  Harbour Survey
  There are forty moorings in the inner basin, and all but three of them
  are let by the year.
  Page 2
  """

pub const costs = """
  5.2 Costs of the long-
  term moorings
  The long-term moorings cost more to keep than the board had expected,
  since the chains wear through in three years.
  5.3 Work for the year
  o dredge the channel
  o raise the wall
  """

pub const dues = """
  The pilots keep their own log of the tides, and a copy is at the Ship
  Fees and dues
  (Schedule B)
  Every boat over twenty feet pays by the night, and the smaller ones pay
  by the week.
  """

pub const appendix = """
  Summary
  The board has had a quiet year, and has put some money by for the work
  on the wall.
  Appendix A
  Fees
  Every boat over twenty feet pays by the night, and the smaller ones pay
  by the week.
  FEE = length x nights
  The harbour master may waive the fee for any boat that has come in from
  a storm.
  """
