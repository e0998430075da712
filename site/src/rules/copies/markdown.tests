import ../helpers { repair_of }
import ../outline/outline_cases { appendix, costs, moorings, tides, tides_in_markdown }

fn written(text: Str) -> Text { markdown_of(repair_of(text)) }

test "notes are linked to their calls, even if each page starts again from 1" {
  expect written("It fell.1|1 See Hale.|Page 1|It rose†, and held.1|1 Ibid.|† Slowly.")
    == "It fell.[^1]\n\nIt rose[^3], and held.[^2]\n\n[^1]: See Hale.\n\n[^2]: Ibid.\n\n[^3]: Slowly."
}

test "a note that nothing calls stays visible" {
  expect written("It fell.|³ See Hale.") == "It fell.\n\n³ See Hale."
}

test "every kind of item becomes a Markdown item" {
  expect written("• Dig|* Fill|–|Rest|3. Wait|(b) Go") == "- Dig\n- Fill\n- Rest\n3. Wait\n- (b) Go"
}

expect written("-Dig|-O2 is faster") == "- Dig\n- \\-O2 is faster"
expect written("We will:|o dig|o fill|1a. wait") == "We will:\n\n- dig\n- fill\n- 1a. wait"

test "a tick, a circled number or a sign stays with its item" {
  expect written("☒ I agree|☐ I object|① First|+ £50")
    == "- ☒ I agree\n- ☐ I object\n- ① First\n- \\+ £50"
}

test "text that only looks like Markdown is escaped" {
  expect written("# of <b> is 2*3 at https://example.org/a_b")
    == `\# of \<b> is 2\*3 at https://example.org/a_b`
  expect written("1953. A flood.") == `1953\. A flood.`
}

test "an item's words aren't read as Markdown, and its number isn't changed" {
  expect written("• > 65 years|1. # of visits") == "- \\> 65 years\n1. \\# of visits"
  expect written("4. Fees|1. Rent|2. Rates") == "4. Fees\n- 1\\. Rent\n2. Rates"
}

const scraps: List<Text> = [
  "In 1953 it fell,1 by 2.5 m (at 3:10).", "I saw it[2] on 4_5 [sic] and 6^7.", "A tide* came²:",
  "1 See p. 12.", "[2] Ibid., 14:3.", "* Hale (1961).", "² 30 boats.", "Page 4",
]

// The claim leaves out digits and some stops where there are notes, since their marks have those.
test "each word is as it is in the plain copy, but for the marks that are linked" (
  picks: List<u8>,
) {
  mended = repair_of(picks.map(pick => scraps[pick % scraps.size]).join("\n"))
  markdown = markdown_of(mended).replace("\\", "").replace("- [", "[")
  plain = mended.plain_text()
  (words, plain_words) = (markdown.words().list(), plain.words().list())
  expect words.size == plain_words.size
  for i, word in words {
    expect word == plain_words[i] or word.contains("[^") or (word == "-" and plain_words[i] == "*")
  }

  // Markdown would hide a note that had no call.
  for label in words.filter(word => word.starts_with("[^")) {
    expect markdown.count(label.trim_suffix(":")) == 2
  }
}

// The Markdown copy, once the space after each of these lines is taken out.
fn closed_up(text: Str, lines: [Size]) -> Text {
  markdown_of(repair_of(text, lines.map(at => (:space(at, at + 1), false))))
}

test "an address that's mended has no backslash in it, in the body or in a note" {
  (opening, first) = each(("", Size(0)), ("It fell.|† ", Size(1)))
  text = "{opening}See all of it at https://example.org/|~hale/old_maps/|a_b and my_notes."
  expect closed_up(text, [first]).ends_with(`https://example.org/~hale/old_maps/a_b and my\_notes.`)
  expect written("{opening}See all of it at https://example.org/|a_b.").ends_with("org/a_b.")
  expect written("{opening}See all of it at https://example.org/|a*b*.").ends_with(`org/ a\*b\*.`)
}

test "a marker that's closed up with its words is still an item's" {
  marker = each("•", "2.", "(b)")
  expect closed_up("• Dig|{marker}|Fill", [1]).replace("\\", "")
    == "- Dig\n- {marker.replace("•", "")}Fill"
}

test "a heading has a mark for each level, and keeps its number" {
  expect written(tides) == tides_in_markdown
  expect written("{tides}|1.2.3.4.5 Tides|1.2.3.4.5.6.7 Fees")
    == "{tides_in_markdown}\n\n##### 1.2.3.4.5 Tides\n\n###### 1.2.3.4.5.6.7 Fees"
  expect written(appendix).lines().filter(line => not line.is_empty())
    is ["# Summary", _, "# Appendix A", "## Fees", _, "FEE = length x nights", _]
}

test "a heading's call is linked, and its broken word is mended" {
  expect written(moorings).lines()
    is [_, "", "# 3. Moorings[^1]", "", _, "", "[^1]: As they stood in May."]
  expect written(costs).starts_with("## 5.2 Costs of the long-term moorings\n\nThe")
  expect written(costs)
    .ends_with("## 5.3 Work for the year\n\n- dredge the channel\n- raise the wall")
}

test "a heading's words aren't read as Markdown" {
  expect written("2.1 A *b* <c>") == `## 2.1 A \*b\* \<c>`
  expect written("2.1 Press ##") == `## 2.1 Press \##` and written("2.1 In C#") == "## 2.1 In C#"
  expect written("2.1 Press the|#") == `## 2.1 Press the \#`
}

test "a list starts afresh below a heading" {
  expect written("4. Fees.|2.1 Dues|1. Rent.") == "4. Fees.\n\n## 2.1 Dues\n\n1. Rent."
}
