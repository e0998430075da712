// What the page calls each decision, and the button that flips it.
import ../rules/decisions { Decision, Question }

pub table outcome(question: Question, is_yes: Bool) -> Str {
  :remove(_)         | true  => "Removed"
  :remove(_)         | false => "Restored"
  :lift(_)           | true  => "Lifted out"
  :lift(_)           | false => "Left in the body"
  :open_item(_)      | true  => "List item"
  :open_item(_)      | false => "Plain text"
  :keep_hyphen(_, _) | true  => "Hyphen kept"
  :keep_hyphen(_, _) | false => "Hyphen dropped"
  :join(_, _)        | true  => "Joined"
  :join(_, _)        | false => "New paragraph"
}

pub fn flip_label(decision: Decision, number: Int) -> Text {
  label_for(decision.question, decision.is_yes, "line {number}")
}

table label_for(question: Question, is_yes: Bool, line: Str) -> Text {
  :remove(_)         | true  | _ => "Restore {line}"
  :remove(_)         | false | _ => "Remove {line}"
  :lift(_)           | true  | _ => "Put back {line}"
  :lift(_)           | false | _ => "Lift out {line}"
  :open_item(_)      | true  | _ => "Not an item: {line}"
  :open_item(_)      | false | _ => "Make an item of {line}"
  :keep_hyphen(_, _) | true  | _ => "Drop hyphen on {line}"
  :keep_hyphen(_, _) | false | _ => "Keep hyphen on {line}"
  :join(_, _)        | true  | _ => "Break after {line}"
  :join(_, _)        | false | _ => "Join after {line}"
}
