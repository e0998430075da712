// Draws lists with every form of label, and checks that each item comes back on a line of its own.
// The labels are built here, so this doesn't lean on the code that recognizes them, as proofs do.
import random
import ../helpers { copy_of }
import ../pages/sketches { counted }

type Counter = number | letter | roman | number_and_letter
type Frame = stop | bracket | parentheses
type Style = counted(Counter, Frame) | doubled_letter | section | bullet | letter_o

data Item { wraps: Bool, follows_page_turn: Bool }
type Items = List<Item> where 1 <= it.size <= 6

const places: List<Text> = ["main", "east", "west", "north", "south", "ferry"]
const romans: List<Text> = ["i", "ii", "iii", "iv", "v", "vi"]

fn label(style: Style, index: Size) -> Text {
  letter = "abcdef".char_list()[index]
  match style {
    :bullet => "•"
    :letter_o => "o"
    :doubled_letter => "({letter}{letter})"
    :section => "4.2{letter}"
    :counted(counter, frame) => {
      count = match counter {
        :number => "{index + 9}"
        :letter => "{letter}"
        :roman => romans[index]
        :number_and_letter => "{index / 2 + 99}{letter}"
      }

      match frame {
        :stop => "{count}."
        :bracket => "{count})"
        :parentheses => "({count})"
      }
    }
  }
}

// `start_of` gives an item's marker and its first word.
fn expect_items_apart(items: [Item], start_of: fn(Size) -> Text) {
  opening = "The harbour board has agreed to do these things:"
  var pasted: List<Text> = [opening], expected = List<Text>()
  for index, item in items {
    // The same line beside three pages' numbers would be a header, so each item has its own words.
    place = places[index]
    var lines: List<Text> = ["{start_of(index)} the {place} channel before the winter and"]
    if item.wraps {
      lines.push("clear the mud from the {place} creek beside it and")
    }

    if item.follows_page_turn { pasted.push("Page {index + 1}") }
    pasted.extend(lines)
    expected.push(lines.join(" "))
  }

  expect copy_of(pasted.join("\n")) == "{opening}\n\n{expected.join("\n")}"
}

test "each item keeps a line to itself, though every line is full" (
  style: Style,
  in_capitals: Bool,
  items: Items,
) {
  expect_items_apart(items, index => {
    marker = if in_capitals and style != :letter_o {
      label(style, index).upper_ascii()
    } else {
      label(style, index)
    }

    "{marker} {if style == :section { "Dredge" } else { "dredge" }}"
  })
}

// One such line might be prose, but two are a list. Each "#" is filled from the counts after it.
const loose_starts: List<(Text, Text)> = [
  ("4.# dredge", "123456"), ("4.1.# dredge", "456789"), ("A.# Dredge", "123456"),
  ("R# Dredge", "123456"), ("# Dredge", "456789"), ("#: dredge", "123456"),
  ("Step #: Dredge", "123456"), ("(#)dredge", "abcdef"), ("#.dredge", "123456"),
  ("#) dredge", "абвгде"), ("(#) dredge", "αβγδεζ"), ("#. dredge", "가나다라마바"),
  ("（#）疏浚", "123456"), ("#、疏浚", "一二三四五六"), ("#dredge", "------"),
  ("# dredge", "−−−−−−"), ("# dredge", "∗∗∗∗∗∗"), ("# Dredge", "§§§§§§"), ("# Dredge", "ØØØØØØ"),
  ("# Dredge", "🔹🔹🔹🔹🔹🔹"),
]

test "items stay apart under markers that only their company shows to be markers" (
  first: Item,
  others: Items,
) {
  (form, counts) = each(loose_starts)
  items = [first] + others.first_items(5)
  expect_items_apart(items, index => form.replace("#", "{counts.char_list()[index]}"))
}

const signs: List<Text> = ["−", "‒", "―", "∗", "⦁", "»", "§", "Ø", "🔹"]

const openings: List<Text> = [
  "dredge", "20 yards of", "£300 for", "“Gull”, or", "(in May) dredge", "½ of",
]

// Lines that all open like "§ 12" may well be prose, so one item has a word, unless the sign is
// "−".
test "items stay apart whatever comes after their sign" (first: Item, others: Items, seed: u16) {
  var rng = random.new(seed)
  (sign, items) = (each(signs), [first] + others.first_items(5))
  var starts = items.map(_ => "{sign} {openings[rng.below(openings.size)]}")
  if sign != "−" { starts[rng.below(starts.size)] = "{sign} dredge" }
  expect_items_apart(items, index => starts[index])
}
