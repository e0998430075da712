// What the page calls each step and each decision.
import ../bench { Step }
import ../rules/decisions { Decision, Question }
import ../rules/tally { Tally }

pub fn summary(step: Step, counts: Tally) -> Text {
  headings = counts.headings.with_noun("heading", "headings")
  match step {
    :headers => "{counts.removed.with_noun("line", "lines")} removed"
    :footnotes => "{counts.notes.with_noun("footnote", "footnotes")} lifted out"
    :outline => headings
    :hyphens => "{counts.dropped_hyphens.with_noun("hyphen", "hyphens")} dropped, {counts.kept_hyphens.with_commas()} kept"
    :lines => "{counts.joins.with_noun("break", "breaks")} joined"
    :paste | :result => {
      paragraphs = counts.paragraphs.with_noun("paragraph", "paragraphs")
      rest = "{paragraphs} and {counts.items.with_noun("list item", "list items")}"
      if counts.headings == 0 { rest } else { "{headings}, {rest}" }
    }
  }
}

pub table advice(step: Step) -> Str {
  :headers          => "Click any line of the text to remove it or restore it."
  :footnotes        => "Notes move to the end. Click any line to lift it out or put it back."
  :outline          => "Click any line of the body to make it a heading or unmake it."
  :hyphens          => "The text is its own dictionary. Click a hyphen to keep it or drop it."
  :lines            => "Click the mark at the end of any line to flip it, or point at the line to flip its space. These are the close calls."
  :paste or :result => ""
}

pub table nothing_found(step: Step) -> Str {
  :headers          => "No page numbers or running headers were found."
  :footnotes        => "No footnotes were found."
  :outline          => "No headings were found."
  :hyphens          => "There are no broken words to mend."
  :lines            => "Every break was an easy call."
  :paste or :result => ""
}

pub table outcome(question: Question, is_yes: Bool) -> Str {
  :remove(_)            | true  => "Removed"
  :remove(_)            | false => "Restored"
  :lift(_)              | true  => "Lifted out"
  :lift(_)              | false => "Left in the body"
  :open_item(_)         | true  => "List item"
  :open_item(_)         | false => "Plain text"
  :keep_hyphen(_, _)    | true  => "Hyphen kept"
  :keep_hyphen(_, _)    | false => "Hyphen dropped"
  :join(_, _)           | true  => "Joined"
  :join(_, _)           | false => "New paragraph"
  :space(_, _)          | true  => "Joined with a space"
  :space(_, _)          | false => "Joined with no space"
  :open_heading(_)      | true  => "Heading"
  :open_heading(_)      | false => "No heading"
  :extend_heading(_, _) | true  => "Added to the heading"
  :extend_heading(_, _) | false => "Not added to the heading"
}

pub fn flip_verb(decision: Decision) -> Str {
  (to_no, to_yes) = match decision.question {
    :remove(_) => ("Restore", "Remove")
    :lift(_) => ("Put back", "Lift out")
    :open_item(_) => ("Not an item", "Make an item")
    :keep_hyphen(_, _) => ("Drop", "Keep")
    :join(_, _) => ("Break", "Join")
    :space(_, _) => ("Remove space", "Add space")
    :open_heading(_) => ("Not a heading", "Make a heading")
    :extend_heading(_, _) => ("End heading", "Extend heading")
  }

  if decision.is_yes { to_no } else { to_yes }
}

pub fn flip_label(decision: Decision, number: Int) -> Text {
  link = match decision.question {
    :remove(_) | :lift(_) => ""
    :open_item(_) | :open_heading(_) => ":"
    :keep_hyphen(_, _) => " hyphen on"
    :join(_, _) | :space(_, _) | :extend_heading(_, _) => " after"
  }

  "{flip_verb(decision)}{link} line {number}"
}
