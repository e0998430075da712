// Texts that the tests of footnotes in brackets share.

pub const harbour = """
  The tide at the harbour mouth is measured twice a day by the pilots,1
  who send their figures to the board every month.
  1 They use the gauge on the pier.
  Page 1
  There are forty moorings in the inner basin.1 All but three of them
  are let by the year.
  1 As they stood in May.
  Page 2
  """

pub const pilots = "The tide at the harbour mouth is measured twice a day by the pilots, [Note 1: They use the gauge on the pier.] who send their figures to the board every month."
pub const basin = "There are forty moorings in the inner basin. [Note 1: As they stood in May.] All but three of them are let by the year."
