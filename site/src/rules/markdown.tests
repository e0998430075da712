import ./decisions { Answers }
import ./repair { repair }
import ./survey { Survey }

// The lines are written with bars between them.
fn written(text: Str) -> Text {
  markdown_of(repair(Survey(text.replace("|", "\n")), Answers {}))
}

test "notes are linked to their calls, even if each page starts again from 1" {
  expect written("It fell.1|1 See Hale.|Page 1|It rose†, and held.1|1 Ibid.|† Slowly.")
    == "It fell.[^1]\n\nIt rose[^3], and held.[^2]\n\n[^1]: See Hale.\n\n[^2]: Ibid.\n\n[^3]: Slowly."
}

test "a note that nothing calls stays visible" {
  expect written("It fell.|³ See Hale.") == "It fell.\n\n³ See Hale."
}

test "every kind of item becomes a Markdown item" {
  expect written("• Dig|* Fill|–|Rest|3. Wait|(b) Go") == "- Dig\n- Fill\n- Rest\n3. Wait\n- (b) Go"
}

expect written("We will:|o dig|o fill|1a. wait") == "We will:\n\n- dig\n- fill\n- 1a. wait"

test "text that only looks like Markdown is escaped" {
  expect written("# of <b> is 2*3 at https://example.org/a_b")
    == `\# of \<b> is 2\*3 at https://example.org/a_b`
  expect written("1953. A flood.") == `1953\. A flood.`
}
