// The text on the bench, the user's flips, and all that follows from the two.
import json { Json }
import storage
import extra/undo
import ./rules/copies/brackets { bracketed_text }
import ./rules/copies/markdown { markdown_of }
import ./rules/decisions { Answers, Decision, Level, Question, Rank }
import ./rules/edits { Version, carry_over, recover }
import ./rules/repair
import ./rules/rows { rows_of }
import ./rules/survey { Survey }
import ./rules/tally { tally_of }

const most_bytes_a_key = 4

pub table Step | label: Str  | title: Str {
  paste        | "Paste"     | "Give copied text its paragraphs back."
  headers      | "Headers"   | "Take out the headers"
  footnotes    | "Footnotes" | "Lift out the footnotes"
  outline      | "Outline"   | "Find the headings"
  hyphens      | "Hyphens"   | "Mend the broken words"
  lines        | "Lines"     | "Join the lines"
  result       | "Copy"      | "Ready to copy"
}

pub table Format | label: Str   | file_name: Str {
  plain          | "Plain text" | "reflowed.txt"
  markdown       | "Markdown"   | "reflowed.md"
}

// The step is part of the work, so that Undo goes back to where a change can be seen.
data Work { step: Step, text: Text, answers: Answers }

data Saved {
  step: Step = :paste,
  format: Format = :plain,
  wants_brackets: Bool = false,
  text: Text = "",
  flips: List<(Question, Bool)> = [],
  levels: List<(Size, Level)> = [],
}

Saved is Json

// The work outlasts a reload. It goes when the tab closes, since a pasted text may be private.
live saved = storage.slot("bench", Saved {}, area: :session)

pub var step = @saved.value.step
pub var text = @saved.value.text

pub var answers = Answers {
  given: Map.of(@saved.value.flips, pair => pair),
  levels: Map.of(@saved.value.levels, pair => pair),
}

pub var format = @saved.value.format
pub var wants_brackets = @saved.value.wants_brackets
var history = undo.History<Work>.new(max_steps: 200)
var is_typing = false

// The text box has an undo of its own, which knows nothing of flips. It lasts until the step
// changes.
var before_losses = List<Version>()

pub live surveyed = Survey(@text)
pub live repaired = repair.repair(@surveyed, @answers)
pub live rows = rows_of(@surveyed, @answers, @repaired)
pub live counts = tally_of(@repaired)

pub live with_notes_at_end = match @format {
  :plain => @repaired.plain_text()
  :markdown => markdown_of(@repaired)
}

pub live offers_brackets = @format == :plain and not @repaired.notes.is_empty()

pub live output = if @offers_brackets and @wants_brackets {
  bracketed_text(@repaired, @surveyed.layout)
} else {
  @with_notes_at_end
}

pub live is_empty = @surveyed.lines.is_empty()
pub live has_output = @repaired.removed.size < @surveyed.lines.size
pub live can_undo = @history.can_undo()
pub live can_redo = @history.can_redo()

task save {
  restart on @step, @format, @wants_brackets, @text, @answers

  @saved.set(Saved {
    step: @step,
    format: @format,
    wants_brackets: @wants_brackets,
    text: @text,
    flips: @answers.given.map((question, is_yes) => (question, is_yes)),
    levels: @answers.levels.map((at, level) => (at, level)),
  })
}

pub fn go_to(next: Step) {
  if next != @step { @before_losses.clear() }
  @step = next
}

pub fn set_format(chosen: Format) { @format = chosen }
pub fn set_brackets(is_on: Bool) { @wants_brackets = is_on }

pub fn flip(chosen: [Decision]) {
  remember()
  for decision in chosen { @answers.flip(decision) }
}

pub fn set_level(rank: Rank, level: Level) {
  remember()
  @answers.set_level(rank, level)
}

pub fn replace_text(changed: Str) {
  remember()
  set_text(changed)
}

// A run of typing is undone as one change. Deleting more than a character starts a new one.
pub fn type_text(changed: Str) {
  if not @is_typing or changed.size < @text.size - most_bytes_a_key { remember() }
  @is_typing = true
  set_text(changed)
}

// Follows the text box's own undo or redo.
pub fn revert_text(changed: Str) {
  type_text(changed)
  @answers = recover(@answers, @before_losses, @surveyed.lines)
}

pub fn take_back() {
  var work = current_work()
  if @history.undo(edit work) { return_to(work) }
}

pub fn do_again() {
  var work = current_work()
  if @history.redo(edit work) { return_to(work) }
}

pub fn is_last_of_stream(at: Size) -> Bool {
  @repaired.body.last()?.line == at or @repaired.notes.last()?.line == at
}

pub fn is_above_heading(at: Size) -> Bool {
  next = @repaired.body.partition_point(piece => piece.line <= at)
  @repaired.places.get(at) == :body and @repaired.body.get(next)?.role.opens_heading() == true
}

fn set_text(changed: Str) {
  before = @surveyed.lines
  @text = changed
  carried = carry_over(@answers, before, @surveyed.lines)
  if carried.count() < @answers.count() {
    @before_losses.push(Version { lines: before, answers: @answers })
  }

  @answers = carried
}

fn current_work() -> Work { Work { step: @step, text: @text, answers: @answers } }

fn remember() {
  @history.record(current_work())
  @is_typing = false
}

fn return_to(work: Work) {
  go_to(work.step)
  (@text, @answers, @is_typing) = (work.text, work.answers, false)
}
