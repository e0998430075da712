// The text on the bench, the user's flips, and all that follows from the two.
import ./rules/decisions { Answers, Decision }
import ./rules/repair
import ./rules/rows { rows_of }
import ./rules/survey { Survey }
import ./rules/tally { tally_of }

pub table Step | label: Str  | title: Str {
  paste        | "Paste"     | "Give copied text its paragraphs back."
  headers      | "Headers"   | "Take out the headers"
  footnotes    | "Footnotes" | "Lift out the footnotes"
  hyphens      | "Hyphens"   | "Mend the broken words"
  lines        | "Lines"     | "Join the lines"
  result       | "Copy"      | "Ready to copy"
}

pub var step = Step.paste
pub var text = ""
pub var answers = Answers {}

pub live surveyed = Survey(@text)
pub live repaired = repair.repair(@surveyed, @answers)
pub live rows = rows_of(@surveyed, @answers, @repaired)
pub live counts = tally_of(@repaired)
pub live output = @repaired.plain_text()
pub live is_empty = @surveyed.lines.is_empty()

pub fn go_to(next: Step) { @step = next }

pub fn set_text(changed: Str) { @text = changed }

pub fn flip(chosen: [Decision]) {
  for decision in chosen { @answers.flip(decision) }
}

pub fn is_last_of_stream(at: Size) -> Bool {
  @repaired.body.last()?.line == at or @repaired.notes.last()?.line == at
}
