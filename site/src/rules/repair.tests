import ./helpers { copy_of, repair_of }

const over_a_page = "The wall fell.1 Since then the sedi-|1 See Hale.|Page 4|ment has built up."

test "a word is mended across a footnote and a page number" {
  expect copy_of(over_a_page)
    == "The wall fell.1 Since then the sediment has built up.\n\n1 See Hale."
  expect repair_of(over_a_page).removed == [2]
}

test "a restored line goes back where it was" {
  expect copy_of(over_a_page, [(:remove(2), false)])
    == "The wall fell.1 Since then the sedi-\n\nPage 4\n\nment has built up.\n\n1 See Hale."
}

test "a compound keeps its hyphen until the user takes it out" {
  text = "A long-term plan needs a long-|term budget."
  expect copy_of(text) == "A long-term plan needs a long-term budget."
  expect copy_of(text, [(:keep_hyphen(0, 1), false)]) == "A long-term plan needs a longterm budget."
}

test "half of a broken word isn't evidence against a compound" {
  expect copy_of(
    "We re-cover chairs, and in recover-|ing costs, and in recover-|ing time, we re-|cover sofas."
  ).ends_with("we re-cover sofas.")
}

expect copy_of("It is true of both the pre-|and post-war walls.")
  == "It is true of both the pre- and post-war walls."

test "list items stay apart, even if the break between them is flipped" {
  text = "We will do two things here, to|• dredge the main channel and|its two side creeks, and also|• raise the wall"
  expect copy_of(text, each([], [(:join(0, 1), true), (:join(2, 3), true)]))
    == "We will do two things here, to\n\n• dredge the main channel and its two side creeks, and also\n• raise the wall"
}

test "a number that's no item joins its sentence once the user says so" {
  text = "The breach is drawn in Figure|3. It has not changed since."
  expect copy_of(text) == "The breach is drawn in Figure\n\n3. It has not changed since."
  expect copy_of(text, [(:open_item(1), false)])
    == "The breach is drawn in Figure 3. It has not changed since."
}

test "o is a bullet after a colon or an item, even across a footnote and a restored page number" {
  text = "It fell.1 We will:|1 See Hale.|Page 4|o dredge the channel|Page 5|o raise the wall|o rest"
  expect copy_of(text)
    == "It fell.1 We will:\n\no dredge the channel\no raise the wall\no rest\n\n1 See Hale."
  expect copy_of(text, [(:remove(4), false)])
    .contains("channel\n\nPage 5\n\no raise the wall\no rest")
}

test "o follows what the user says of the line before it" {
  expect copy_of("We will:|Survey|o dig|o fill", [(:remove(1), true)])
    == "We will:\n\no dig\no fill"
  expect copy_of(
    "Puede elegir el modelo de la figura|3. Puede reparar el puente viejo|o construir uno.",
    [(:open_item(1), false)],
  ).lines().size == 1
}

test "o is prose once the list has ended, and in a footnote" {
  sentence = "El consejo puede reparar el puente|o construir uno."
  expect copy_of("{each("• Uno.|", "Cayó el muro.1|1 ")}{sentence}")
    .ends_with("puente o construir uno.")
}

test "lines hang under an o as they do under any bullet" {
  text = "We will:|• dredge the channel this year.|  It has silted up since the war.|The wall will have to wait a year."
  expect copy_of(text.replace("•", "o")) == copy_of(text).replace("•", "o")
  expect copy_of(text).lines().size == 5
}

test "each footnote has a line to itself" {
  expect copy_of("It fell,1 and it was rebuilt.2|1 See the book for the night of|12 March.|2 Ibid.")
    == "It fell,1 and it was rebuilt.2\n\n1 See the book for the night of 12 March.\n2 Ibid."
}

expect copy_of("The tide came over the old||wall and it ran across the||fields.")
  == "The tide came over the old wall and it ran across the fields."

expect copy_of("") == ""

test "an indent at the top of a page starts a paragraph, unless the whole page is indented" {
  last = "The tide came over the old wall.|Page 4"
  expect copy_of("{last}|   It stayed there for nearly|three days.").lines().size == 3
  expect copy_of("{last}|   It stayed there for nearly|   three days.").lines().size == 1
}

test "a space can be flipped either way, beside a hyphen that stays too" {
  (text, is_spaced, flipped) = each(
    ("It was out on the salt|marsh.", false, "It was out on the saltmarsh."),
    ("It was the old sea wall—|and it fell.", true, "It was the old sea wall— and it fell."),
    ("It was all built by non-|European firms.", true, "It was all built by non- European firms."),
    (
      "It is true of both the pre-|and post-war walls.",
      false,
      "It is true of both the pre-and post-war walls.",
    ),
  )
  expect copy_of(text) != flipped and copy_of(text, [(:space(0, 1), is_spaced)]) == flipped
}

test "a flipped space does nothing at a dropped hyphen, or where lines are apart" {
  text = each("It left some sedi-|ment.", "It fell.|It rose.", "• Dig the creek and|• fill it")
  expect copy_of(text, [(:space(0, 1), each(true, false))]) == copy_of(text)
  expect copy_of("It was out on the salt|marsh.", [(:space(0, 1), false), (:join(0, 1), false)])
      .lines().size
    == 3
}

// The lines after which the space is a close call.
fn doubtful_spaces(text: Str) -> List<Size> {
  body = repair_of(text).body
  body.filter(piece => piece.space?.is_doubtful() == true).map(piece => piece.line)
}

test "a join after a web address that ends in a slash is a close call" {
  address = each("https://example.org/", "(http://example.org/a/", "(www.example.org/", "doi.org/")
  expect doubtful_spaces("It is kept at {address}|{each("report", "e.g. here")}") == [0]
  expect doubtful_spaces("It is kept at https://example.org/|reports/2024/|may for all") == [0, 1]
  expect doubtful_spaces("It is kept {each("and/", "at https://example.org/a", "at 5 km/")}|or not")
    .is_empty()
}
