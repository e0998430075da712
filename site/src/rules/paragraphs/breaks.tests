import ../reading/lines { read_lines }

const full = "The tide came over the old wall"
const plain = Setting { measure: 32 }

fn verdict(last: Str, next: Str, setting: Setting = plain) -> Text {
  lines = read_lines("{last}\n{next}")
  guess = judge_break(lines[0], lines[1], setting)
  "{if guess.is_yes { "join" } else { "break" }}{if guess.is_sure { "" } else { "?" }}"
}

test "a full line is joined, unless a sentence ends and the layout changes" {
  expect verdict(full, "Hale had built there in 1820.") == "join"
  expect verdict("{full} etc.", "and so on.") == "join"
  expect verdict("{full}.", "It stayed for three days.") == "join?"
  expect verdict("{full}.", "It stayed.", Setting { ..plain, are_paragraphs_spaced: true })
    == "join"
  expect verdict("{full}.", "   It stayed.") == "break"
  expect verdict("{full}.", "   It stayed.", Setting { ..plain, margin_shift: 3 }) == "join?"
  expect verdict("The tide came over the wall.", "It stayed.") == "break?"
  expect verdict("{full}.", "The repairs") == "break"
}

test "a list item keeps the lines that hang under it" {
  expect verdict("• {full}.", "  It stayed.") == "join"
  expect verdict("  {full}.", "It stayed.", Setting { ..plain, is_hanging: true }) == "break"
  expect verdict(each("•", "a)"), "Dredge it.") == "join"
}

test "a short line ends its paragraph, unless its sentence goes on" {
  expect verdict("It fell.", full) == "break"
  expect verdict("The repairs", full) == "break"
  expect verdict("It fell", "in the night.") == "join?"
  expect verdict("Report of the", "Harbour Trust") == "join?"
}

test "a line isn't short if the next word couldn't have fitted" {
  expect verdict("It is set out at", "https://example.org/report") == "join"
}

test "a blank line ends a paragraph, unless it's in mid-sentence" {
  expect verdict("{full}.", "It stayed.", Setting { ..plain, has_blank: true }) == "break"
  expect verdict(full, "and stayed.", Setting { ..plain, has_blank: true }) == "join?"
}

expect verdict("Methods .................... 12", "Results .................... 19") == "break"
expect verdict("{full}. ".repeat(6), "It stayed.", Setting { measure: 198 }) == "break"
expect verdict(full, "-".repeat(31)) == "break"
expect closes_up(each("the wall—", "1990–", "and/"), "or")
expect not closes_up(each("the wall —", "the wall", "https://example.org/"), "or")
expect closes_up("https://example.org/", "tides.html") and closes_up("潮が", "満ちる")
expect not closes_up(each("the wall -", "the wall --", "as follows:-", "for £5/-", "2>&-"), "then")
expect not closes_up("pre-", "(and post)")
