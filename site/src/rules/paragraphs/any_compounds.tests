// Rule 3, from the paste to the copy. The compounds are built here, so this doesn't share the
// proofs' idea of a word.
import unicode
import ../copies/markdown { markdown_of }
import ../decisions { Answers }
import ../helpers { repair_of }
import ../repair { repair }
import ../survey { Survey }

// Each would lose its hyphen if the text didn't spell it.
const compounds: List<(Text, Text)> = [
  ("long", "term"), ("re", "cover"), ("peut", "être"), ("кто", "то"), ("state-of-the", "art"),
]

// What may stand around a word, which is the "#". Some are the calls of footnotes.
const settings: List<Text> = ["#", "(#),", "“#”", "#’s", "#/plan", "#.2", "#2", "#12,", "#²", "#†"]

// The text spells a compound in its first line, and then breaks it, with `between` its halves.
fn copies_of(spelled: Str, head: Str, between: Str, tail: Str) -> List<Text> {
  text = "We read {spelled} in the book.\nThen we all read {head}-\n{between}{tail} in the other."
  mended = repair_of(text)
  [mended.plain_text(), markdown_of(mended)]
}

test "a compound keeps its hyphen, whatever stands around it in either place" {
  (head, tail) = each(compounds)
  spelled = each(settings).replace("#", "{head}-{tail}")
  (before, after) = each(settings).cut('#')
  for text in copies_of(spelled, before + head, "", tail + (after else "")) {
    expect text.contains("all read {before}{head}-{tail}")
  }
}

test "a compound keeps its hyphen, whatever comes between its halves, and only if it's spelled so" {
  (head, tail) = each(compounds)
  (between, joint) = (each("", "\n", "Page 4\n", "\u{c}", "¹ See Hale.\nPage 4\n"), each("-", ""))
  spelled = "{head}{joint}{tail}"
  for text in copies_of(each(spelled, unicode.upper(spelled)), head, between, tail) {
    expect text.contains("all read {spelled} in")
  }
}

// A typesetter adds no hyphen to a figure or an address, so any that's there is the author's.
const exact_words: List<Text> = [
  "3-5", "20-25%", "SHA-256", "4-door", "٣-٥", "https://example.org/salt-marsh",
  "www.salt-marsh.org", "jane.salt-marsh@example.org", "jane@salt-marsh.org",
]

test "a figure or an address keeps its hyphen, whatever else the text spells" {
  word = each("#", "(#),", "<#>").replace("#", each(exact_words))
  (head, some(tail)) = word.cut('-') else panic("it has no hyphen")
  for text in copies_of(each("nothing", word.replace("-", "")), head, "", tail) {
    expect text.replace("\\", "").contains("all read {word} in")
  }
}

test "a longer compound keeps every hyphen, whatever words its parts make" {
  parts = each("day-to-day", "up-to-date", "mother-in-law", "state-of-the-art").split('-').list()
  at = 1 + each(0..3) % (parts.size - 1)
  (compound, solid) = (parts.join("-"), parts[at - 1] + parts[at])
  spelled = "{compound}{" or {solid}".repeat(each(0..4))}"
  for text in copies_of(spelled, parts[..at].join("-"), "", parts[at..].join("-")) {
    expect text.contains("all read {compound} in")
  }
}

const odd_compounds: List<Text> = [
  "U.S.-based", "5%-level", "C++-like", "“free”-range", "(un)-tied", "non-“standard”", "$5-$10",
  "Ca²⁺-free", "so--but", "how-to", "either-or",
]

test "a compound is closed up, whatever stands beside its hyphen and whatever follows it" {
  (compound, rest) = (each(odd_compounds), each("", " well-made"))
  (head, some(tail)) = compound.cut_last('-') else panic("it has no hyphen")
  for text in copies_of(compound, head, each("", "Page 4\n"), tail + rest) {
    expect text.contains("all read {compound}{rest} in")
  }
}

test "a suspended hyphen keeps its space, however the word that it waits for is spelled" {
  head = each("pre", "short", "32", "U.S.")
  tail = "{each("and", "or", "and/or")} {each("post-war", "postwar")}"
  for text in copies_of("nothing", head, "", tail) {
    expect text.contains("all read {head}- {tail} in")
  }
}

// What a text says elsewhere of a word that it breaks.
type Evidence = hyphenated | solid | both | nowhere | figure | address

// The word's halves, and how the text spells it. Each id gives a different word.
fn drawn_word(evidence: Evidence, id: Int) -> (Text, Text, Text) {
  head = "{if evidence == :address { "www." } else { "" }}mud{"a".repeat(id)}"
  tail = if evidence == :figure { "9" } else { "flat" }
  spelled = match evidence {
    :hyphenated => "{head}-{tail}"
    :solid => "{head}{tail}"
    :both => "{head}-{tail} or {head}{tail}"
    :nowhere => "nothing"
    :figure | :address => if id % 2 == 0 { "{head}-{tail}" } else { "{head}{tail}" }
  }

  (head, tail, spelled)
}

test "a word that's spelled nowhere else goes by the text's habit, whatever is flipped" (
  words: List<(Evidence, Bool)>,
  is_in_notes: Bool,
) {
  var lines: List<Text> = ["It is the most cost-", "effective way."], answers = Answers {}
  for id, (evidence, is_kept) in words {
    (head, tail, spelled) = drawn_word(evidence, id)
    answers.given[:keep_hyphen(lines.size, lines.size + 1)] = is_kept
    opening = if is_in_notes { "† " } else { "" }
    lines.extend([
      "{opening}We read {spelled} and then {head}-",
      "{tail} in book {"b".repeat(id)}.",
    ])
  }

  mended = repair(Survey(lines.join("\n")), answers)
  (hyphenated, solid) = (words.count(it => it.0 == :hyphenated), words.count(it => it.0 == :solid))
  expect mended.plain_text()
    .contains(if hyphenated > solid { "cost-effective" } else { "costeffective" })
  expect mended.body[0].hyphen?.is_doubtful() == (hyphenated >= solid)
}
