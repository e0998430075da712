// The text on the bench, the user's flips, and all that follows from the two.
import ./rules/decisions { Answers }
import ./rules/repair
import ./rules/survey { Survey }

pub table Step | label: Str {
  paste        | "Paste"
  result       | "Copy"
}

pub var step = Step.paste
pub var text = ""
pub var answers = Answers {}

pub live surveyed = Survey(@text)
pub live repaired = repair.repair(@surveyed, @answers)
pub live output = @repaired.plain_text()
pub live is_empty = @surveyed.lines.is_empty()

pub fn go_to(next: Step) { @step = next }

pub fn set_text(changed: Str) { @text = changed }
