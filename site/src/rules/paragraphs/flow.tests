import ../findings
import ../helpers { copy_of, decisions_of, removed, repair_of, survey_of }

test "the Spanish word o stays in its sentence" {
  text = "El consejo puede reparar el puente viejo antes del invierno\no construir uno nuevo junto al molino."
  expect copy_of(text) == text.replace("\n", " ")
}

test "o is a bullet after a colon or an item, even across a footnote and a restored page number" {
  text = "It fell.1 We will:|1 See Hale.|Page 4|o dredge the channel|Page 5|o raise the wall|o rest"
  expect copy_of(text)
    == "It fell.1 We will:\n\no dredge the channel\no raise the wall\no rest\n\n1 See Hale."
  expect copy_of(text, [(:remove(4), false)])
    .contains("channel\n\nPage 5\n\no raise the wall\no rest")
}

test "o follows what the user says of the line before it" {
  expect copy_of("We will:|Survey|o dig|o fill", [(:remove(1), true)])
    == "We will:\n\no dig\no fill"
  expect copy_of(
    "Puede elegir el modelo de la figura|3. Puede reparar el puente viejo|o construir uno.",
    [(:open_item(1), false)],
  ).lines().size == 1
}

test "o is prose once the list has ended, and in a footnote" {
  sentence = "El consejo puede reparar el puente|o construir uno."
  expect copy_of("{each("• Uno.|", "Cayó el muro.1|1 ")}{sentence}")
    .ends_with("puente o construir uno.")
}

test "lines hang under an o as they do under any bullet" {
  text = "We will:|• dredge the channel this year.|  It has silted up since the war.|The wall will have to wait a year."
  expect copy_of(text.replace("•", "o")) == copy_of(text).replace("•", "o")
  expect copy_of(text).lines().size == 5
}

test "each footnote has a line to itself" {
  expect copy_of("It fell,1 and it was rebuilt.2|1 See the book for the night of|12 March.|2 Ibid.")
    == "It fell,1 and it was rebuilt.2\n\n1 See the book for the night of 12 March.\n2 Ibid."
}

test "an indent at the top of a page starts a paragraph, unless the whole page is indented" {
  last = "The tide came over the old wall.|Page 4"
  expect copy_of("{last}|   It stayed there for nearly|three days.").lines().size == 3
  expect copy_of("{last}|   It stayed there for nearly|   three days.").lines().size == 1
}

expect copy_of("The tide came over the old||wall and it ran across the||fields.")
  == "The tide came over the old wall and it ran across the fields."

test "a space can be flipped either way, beside a hyphen that stays too" {
  (text, is_spaced, flipped) = each(
    ("It was out on the salt|marsh.", false, "It was out on the saltmarsh."),
    ("It was the old sea wall—|and it fell.", true, "It was the old sea wall— and it fell."),
    ("It was all built by non-|European firms.", true, "It was all built by non- European firms."),
    (
      "It is true of both the pre-|and post-war walls.",
      false,
      "It is true of both the pre-and post-war walls.",
    ),
  )
  expect copy_of(text) != flipped and copy_of(text, [(:space(0, 1), is_spaced)]) == flipped
}

test "a flipped space does nothing at a dropped hyphen, or where lines are apart" {
  text = each("It left some sedi-|ment.", "It fell.|It rose.", "• Dig the creek and|• fill it")
  expect copy_of(text, [(:space(0, 1), each(true, false))]) == copy_of(text)
  expect copy_of("It was out on the salt|marsh.", [(:space(0, 1), false), (:join(0, 1), false)])
      .lines().size
    == 3
}

// The lines after which the space is a close call.
fn doubtful_spaces(text: Str) -> List<Size> {
  body = repair_of(text).body
  body.filter(piece => piece.space?.is_doubtful() == true).map(piece => piece.line)
}

test "a join after a web address that ends in a slash is a close call" {
  address = each("https://example.org/", "(http://example.org/a/", "(www.example.org/", "doi.org/")
  expect doubtful_spaces("It is kept at {address}|{each("report", "e.g. here")}") == [0]
  expect doubtful_spaces("It is kept at https://example.org/|reports/2024/|may for all") == [0, 1]
  expect doubtful_spaces("It is kept {each("and/", "at https://example.org/a", "at 5 km/")}|or not")
    .is_empty()
}

test "the guess about the space after an address stands, as the one close call" {
  (rest, space) = each(
    (
      "report and may be read there by anyone who wants to see it, as may\nthe minutes of the last meeting.",
      " ",
    ),
    (
      "e.g. under the name of the bridge, and may be read there by anyone\nwho wants to see it.",
      "",
    ),
  )
  opening = "The whole of the engineer's report is kept at https://example.org/"
  mended = repair_of("{opening}\n{rest}")
  expect mended.plain_text() == "{opening}{space}{rest.replace("\n", " ")}"
  expect findings.breaks(mended).map(it => (it.lead().question, it.lead().is_doubtful()))
    == [(:space(0, 1), true)]
}

fn has_close_call(text: Str) -> Bool {
  decisions_of(survey_of(text), Answers {}).any(decision => decision.is_doubtful())
}

test "a blank line after every line parts neither a paragraph nor a list" {
  text = """
    The wall was raised after the flood, and the basin was dredged in the

    same year. The pilots were not asked, and have since complained to the

    Page 1

    board, which has agreed to do these things:

    • dredge the channel from the bar up to the old ferry steps, before the

    winter comes

    • mend the lights

    Page 2
    """
  expect removed(text) == ["5: Page 1", "15: Page 2"] and not has_close_call(text)
  expect copy_of(text).lines() == [
    "The wall was raised after the flood, and the basin was dredged in the same year. The pilots were not asked, and have since complained to the board, which has agreed to do these things:",
    "",
    "• dredge the channel from the bar up to the old ferry steps, before the winter comes",
    "• mend the lights",
  ]
}

test "Chinese is joined with no spaces, and its items stay apart" {
  text = """
    港湾委员会于三月开会，商定了疏浚内港的费用，并听取了引航
    员的报告。报告指出，大部分泥沙是由大潮带入港内的，并在平
    - 1 -
    潮时沉积在海堤后面。
    一、疏浚航道
    二、加高海堤
    - 2 -
    """
  lines = text.lines()
  expect removed(text) == ["3: - 1 -", "7: - 2 -"] and not has_close_call(text)
  expect copy_of(text) == "{lines[0]}{lines[1]}{lines[3]}\n\n一、疏浚航道\n二、加高海堤"
}
