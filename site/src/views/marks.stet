// The marks on a copied line. Each is a button that flips one decision.
import icons { Icon }
import ../bench
import ../rules/decisions { Decision, Level, Rank, deepest_level }
import ../rules/paragraphs/pieces { Piece, Role }
import ../rules/reading/lines { Line }
import ./wording { flip_label, outcome }

pub view WholeLineMark(line: Line, decision: Decision) {
  <Mark
    class="whole-line"
    label="{flip_label(decision, line.number)}: {line.text}"
    decision={decision}
  >
    {line.text}
  </Mark>
}

pub view OutlineMarks(line: Line, role: Role) {
  if role.opening is some(opening) {
    <WholeLineMark line={line} decision={opening}/>
  } else {
    {line.text}
  }
  if role.rank is some(rank) {
    <LevelPicker
      class="tag level"
      class.flipped={rank.is_changed()}
      aria-label="Level of line {line.number}"
      rank={rank}
    />
  }
  if role.addition is some(addition) {
    label = if addition.is_yes {
      "Take line {line.number} off the heading"
    } else {
      "Add line {line.number} to the heading"
    }

    <Mark class="tag addition" label={label} decision={addition}>
      <Icon name={icons.corner_right_up}/>
    </Mark>
  }
}

pub view LevelPicker(rank: Rank, ...select) {
  <select ... value={rank.level} on.change={bench.set_level(rank, value)}>
    for level in 1..=deepest_level { <option value="{level}">"Level {level}"</option> }
  </select>
}

pub view HyphenMarks(number: Int, piece: Piece) {
  if piece.hyphen is some(hyphen) {
    <span>{piece.text.trim_suffix("-")}</span>
    <Mark class="tag hyphen" label={flip_label(hyphen, number)} decision={hyphen}>
      if hyphen.is_yes { "-" } else { <Icon name={icons.scissors}/> }
    </Mark>
  } else {
    {piece.text}
  }
}

pub view BreakMarks(number: Int, piece: Piece) {
  if piece.item is some(item) {
    <Mark class="tag item" label={flip_label(item, number)} decision={item}>"item"</Mark>
  }
  <span>{piece.text}</span>
  if piece.join is some(join) {
    <Mark class="tag join" label={flip_label(join, number)} decision={join}>
      if join.is_yes { <Icon name={icons.link_2}/> } else { "¶" }
    </Mark>
    if piece.space is some(space) {
      <Mark class="tag space" label={flip_label(space, number)} decision={space}>
        <Icon name={if space.is_yes { icons.space } else { icons.chevrons_right_left }}/>
      </Mark>
    }
  } else if not bench.is_last_of_stream(piece.line) {
    reason = if piece.role.is_in_heading() or bench.is_above_heading(piece.line) {
      "A heading has a line to itself. You can change it in the Outline step."
    } else {
      "List items never merge. If the next line isn’t one, click its “item” tag."
    }

    <span class="tag locked" role="img" aria-label={reason} data-tip={reason}>
      <Icon name={icons.lock}/>
    </span>
  }
}

view Mark(label: Str, decision: Decision, children: view(), ...button) {
  is_remarkable =
    decision.guess.is_yes or decision.question is not :remove(_) | :lift(_) | :open_heading(_)
  <button
    ...
    class="plain mark"
    class.yes={decision.is_yes}
    class.doubtful={decision.is_doubtful()}
    class.flipped={decision.is_flipped()}
    aria-label={label}
    data-tip={if is_remarkable { tip_for(decision) } else { none }}
    on.click={bench.flip([decision])}
  >
    children()
  </button>
}

fn tip_for(decision: Decision) -> Text {
  done = outcome(decision.question, decision.is_yes)
  if decision.is_flipped() { "{done}, as you chose." } else { "{done}. {decision.guess.why}" }
}
