// Draws pages whose bodies are full of false calls and of lines that seem to answer them, and
// checks that just the footnotes are lifted.
import random
import ../helpers { one_of, repair_of }
import ../paragraphs/lists { has_marker }

fn contents_line(edit rng: random.Rng) -> Text {
  label = one_of("|1 |2. |2 |3) |[1] |* |† |² |2.1. ", edit rng)
  leader = one_of("....| . . . . | ............ ", edit rng)
  "{label}Spring tides{leader}{one_of("4|120|ix|clxiii|XL", edit rng)}"
}

fn starred_line(edit rng: random.Rng) -> Text {
  one_of("*|* |**|** ", edit rng)
    + one_of("unused is set to zero.|estimated|--all is the default.", edit rng)
}

test "just the footnotes are lifted, whatever seems to call the body's lines" (seed: u16) {
  var rng = random.new(seed), lines = List<(Text, Bool)>()

  // Each page has its own words, so that none of its prose is taken for a header.
  for page, town in ["Orwick", "Hale", "Marsham"] {
    lines.push(("Both tide1 and tide2 take an int* or char** value,3 in {town}.7", false))
    for _ in 0..rng.below(6) {
      lines.push(
        (if rng.below(2) == 0 { contents_line(edit rng) } else { starred_line(edit rng) }, false)
      )
    }

    if rng.below(2) == 0 {
      lines.push(("That is all for {town}.", false))
      ending = one_of("flood.|flood and", edit rng)
      lines.push(("7 See the harbour book for {town}, the year of the great {ending}", true))
      for _ in 0..rng.below(3) { lines.push((contents_line(edit rng), false)) }
    }

    lines.push(("Page {page + 1}", false))
  }

  places = repair_of(lines.map(line => line.0).join("\n")).places
  for at, (text, is_note) in lines {
    expect (at, text, places[at] == :notes) == (at, text, is_note)
  }
}

// Each line opens as a note might, and counts up from the page's last note.
fn uncalled_lines(last_note: Int, edit rng: random.Rng) -> List<Text> {
  (form, ending) = (one_of("# |#. |#) |[#] |* |∗ |¹⁴|²³⁵", edit rng), one_of(".|;", edit rng))
  List.filled_by(1 + rng.below(4), i => {
    "{form.replace("#", "{last_note + 1 + i}")}C is the letter for wall {i + 1}{ending}"
  })
}

test "lines that nothing calls stay in the body, if the body goes on below them" (seed: u16) {
  var rng = random.new(seed), lines = List<(Text, Bool)>(), notes = 0
  for page, town in ["Orwick", "Hale", "Marsham"] {
    lines.push(("The walls of {town} have letters{one_of(":|.| and", edit rng)}", false))
    for text in uncalled_lines(notes, edit rng) { lines.push((text, false)) }
    lines.push(("", false))
    lines.push(("That is all for {town}.", false))

    // These have lost their calls, but they're numbered in turn down to the foot of the page.
    for _ in 0..rng.below(3) {
      notes += 1
      lines.push(("{notes} See the book for {town}.", true))
    }

    lines.push(("Page {page + 1}", false))
  }

  mended = repair_of(lines.map(line => line.0).join("\n"))
  expect mended.notes.map(piece => piece.text) == lines.filter(line => line.1).map(line => line.0)
}

// An entry may wrap, and may open in lower case as no footnote does.
fn reference(marker: Str, id: Int, edit rng: random.Rng) -> List<Text> {
  name = "{one_of("Smith|Smith|Smith|van Dyke", edit rng)}{"e".repeat(id)}"
  one_of(
    "# A book.|# A book|# The walls and the bridges of the vale, and of all the@old towns of %.|# A book.@The Press of %, 1930.",
    edit rng,
  )
    .replace("#", "{marker} {name},")
    .replace("%", name)
    .split('@')
    .list()
    .map(line => copy line)
}

test "a numbered list is lifted whole or not at all, and only if every entry is called" (
  seed: u16,
) {
  var rng = random.new(seed), lines = List<Text>(), entries = List<Text>(), are_all_called = true
  (form, first) = (one_of("[#]|#.|#)", edit rng), 1 + rng.below(20))
  for number in first..first + 2 + rng.below(4) {
    is_called = rng.below(3) > 0
    lines.push(
      "The bridge was surveyed{if is_called { " [{number}]" } else { "" }}, as the {"o".repeat(number)}ld book says."
    )
    entries.append(reference(form.replace("#", "{number}"), entries.size, edit rng))
    are_all_called = are_all_called and is_called
  }

  // The page may turn anywhere in the list, and the body goes on below it.
  turn = rng.below(entries.size + 1)
  lines.extend(entries[..turn] + ["Page 1"] + entries[turn..])
  lines.extend([one_of("Page 2|", edit rng), "That is all."])

  notes = repair_of(lines.join("\n")).notes.map(piece => piece.text)
  openings = entries.filter(line => has_marker(line))
  expect notes.is_empty() or (are_all_called and openings.all(line => notes.has(line)))
}

fn date_line(day: Int, edit rng: random.Rng) -> Text {
  month = one_of(
    "January|February|March|April|May|June|July|August|September|October|November|December",
    edit rng,
  )

  one_of("{day} {month}|{day} {month.upper_ascii()}|{day} {month.first_bytes(3)} 1954", edit rng)
    + one_of(".|, after a long debate.| at noon, as the clerk has told us.", edit rng)
}

test "a sentence that wraps before a date keeps it, in the body or in a footnote" (seed: u16) {
  var rng = random.new(seed), lines = List<(Text, Bool)>(), label = 1 + rng.below(26)
  for page, town in ["Orwick", "Hale", "Marsham"] {
    lines.push(
      ("The wall at {town} was raised,{label} and its basin was dredged.{label + 1} Then", false)
    )
    for topic in ["pilots", "trustees"].first_items(rng.below(3)) {
      lines.push(("the {topic} of {town} met at the Ship and agreed to pay for it on", false))
      lines.push((date_line(label + rng.below(2), edit rng), false))
    }

    // Each call's footnote may be missing, as it is where the call is a unit or a name.
    lines.push(("That is all for {town}.", false))
    for number in label..label + rng.below(3) {
      lines.push(
        (
          "{number} The {"very ".repeat(number % 2)}old works at {town} were agreed at the meeting on",
          true,
        )
      )
      lines.push((date_line(label + rng.below(2), edit rng), true))
    }

    lines.push(("Page {page + 1}", false))
    label += 2
  }

  mended = repair_of(lines.map(line => line.0).join("\n"))
  expect mended.notes.map(piece => piece.text) == lines.filter(line => line.1).map(line => line.0)
  expect not mended.notes.any(piece => piece.opens_item() and not piece.text.ends_with(" on"))
}
