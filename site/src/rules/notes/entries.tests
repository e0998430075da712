import ../helpers { copy_of, repair_of }

const references = """
  [1] A. Smith, The Mill Bridge, 1921.
  [2] B. Jones, Bridges of the Vale, 1930.
  [3] C. Brown, After the Flood, 1954.
  [4] D. Green, Bearings, 1960.
  """

const cites_two = """
  The bridge was first surveyed in 1921 [1], and again after the great
  flood of 1953 [3], when its bearings were found to be badly worn.
  References
  """

test "a list of references stays whole, though its page cites some of them" {
  text = "{cites_two}\n{references}\nPage 1"
  expect repair_of(text).notes.is_empty()
  expect copy_of(text).ends_with("References\n\n{references}")
}

test "footnotes in brackets are lifted if all are called" {
  text = """
    The bridge was first surveyed in 1921 [1], and again after the great
    flood of 1953 [2], when its bearings were found to be so badly worn
    [1] By the county surveyor.
    [2] The worst on record.
    Page 1
    that the lane had to be shut for a month.
    Page 2
    """
  lines = text.lines()
  expect copy_of(text) == "{lines[0]} {lines[1]} {lines[5]}\n\n{lines[2]}\n{lines[3]}"
}

test "a list of references stays whole over a turn, though all on its first page are cited" {
  cites = cites_two.replace("[3]", "[2]")
  split =
    references.replace("\n[3]", each("\nPage 1\n[3]", "\nPage 1\nVale Press.\n[3]", "\n\u{c}[3]"))
  expect repair_of("{cites}\n{split}").notes.is_empty()
}

test "footnotes that count on from page to page are each lifted, if the body comes between" {
  (opening, lifted) = each(("that the lane [2] was shut.", 2), ("that the lane was shut.", 1))
  text = "It was [1] so worn\n[1] By the surveyor.\nPage 1\n{opening}\n[2] For a month.\nPage 2"
  expect repair_of(text).notes.size == lifted
}

test "an entry in a list of references can still be lifted" {
  mended = repair_of("{cites_two}\n{references}\nPage 1", [(:lift(5), true)])
  expect mended.notes.map(piece => piece.text) == [references.lines()[2]]
}
