// Turns a stream of lines, either the body or the footnotes, into flowing pieces.
import ../decisions { Answers, Decision, Guess, sure }
import ../notes/false_notes { is_caption_below }
import ../notes/note_marks { opening_of }
import ../promises {
  is_part_of_item, is_sound_break, is_sound_seam, keeps_o_items_apart, keeps_promises,
}
import ../reading/measures { is_full }
import ../reading/prose
import ../survey { Survey }
import ./breaks { Setting, closes_up, judge_break, judge_space, open_address_after }
import ./hyphens { is_suspended, judge_hyphen }
import ./item_forms { is_written_as_item }
import ./lists { ItemSetting, has_marker, judge_item, opens_with_o }
import ./pieces { Ending, Piece }
import ./spelling { broken_word }

// Markers this close together are taken to be one list.
const most_lines_an_item = 5

pub type StreamKind = body | notes

// What a line is part of. Each footnote is an item, which its label opens.
pub type Within = paragraph | item

// What the lines so far say of the next one. `within` is what it would carry on.
data Context { kind: StreamKind, within: Within = :paragraph, is_o_a_bullet: Bool = false }

// `stream` is the positions of its lines.
pub fn flow(survey: Survey, answers: Answers, stream: [Size], kind: StreamKind) -> List<Piece> {
  claim result.size == stream.size
  claim every i, piece in result {
    piece.line == stream[i] and piece.text == survey.lines[stream[i]].text
  }

  claim keeps_promises(result, survey, answers)
  claim every piece in result { is_drafted(piece, survey, answers) }
  claim kind == :notes or keeps_o_items_apart(result, answers)
  claim if result.size > 0 { result[result.size - 1].ending == :new_paragraph }

  var pieces = List<Piece>(), context = Context { kind }
  for i, at in stream {
    invariant pieces.size == i and context.kind == kind
    invariant every k, done in pieces {
      done.line == stream[k] and done.text == survey.lines[stream[k]].text
    }

    invariant every k, done in pieces {
      if k + 1 < stream.size {
        is_sound_break(done, stream[k + 1], survey, answers)
      } else {
        done.ending == :new_paragraph
      }
    }

    invariant every done in pieces { is_drafted(done, survey, answers) }

    invariant if i > 0 and is_part_of_item(pieces, i - 1) and not pieces[i - 1].ending.is_break {
      context.within == :item
    }

    invariant if i > 0 and (pieces[i - 1].text.ends_with(":") or is_part_of_item(pieces, i - 1)) {
      kind == :notes or context.is_o_a_bullet
    }

    invariant if 0 < i < stream.size
        and decide_item(survey, answers, stream[i], context)?.is_yes == true {
      pieces[i - 1].ending.is_break
    }

    item = decide_item(survey, answers, at, context)
    if item?.is_yes == true { context.within = :item }
    context.is_o_a_bullet = is_o_a_bullet_after(survey, at, context)

    address = open_address_after(pieces)
    var piece = if i + 1 < stream.size {
      piece_before(survey, answers, at, stream[i + 1], context, address)
    } else {
      Piece { line: at, text: survey.lines[at].text, ending: :new_paragraph }
    }

    piece.item = item
    piece.address = address
    if piece.ending.is_break { context.within = :paragraph }
    pieces.push(piece)
  }

  pieces
}

// In the body, an "o" is a bullet after a colon or a line of an item. A header that's restored in
// the middle of a list doesn't end it.
fn is_o_a_bullet_after(survey: Survey, at: Size, context: Context) -> Bool {
  is_restored_in_list = context.is_o_a_bullet and survey.layout.removal_of(at).is_yes
  context.kind == :body
    and (context.within == :item or survey.lines[at].text.ends_with(":") or is_restored_in_list)
}

// A piece has no part in the outline yet, and a line with a marker is an item unless it's flipped.
pub spec fn is_drafted(piece: Piece, survey: Survey, answers: Answers) -> Bool {
  is_item = has_marker(piece.text)
    or is_written_as_item(piece.text)
    or survey.layout.has_loose_marker(piece.line)
  survey.lines.get(piece.line)?.text == piece.text
    and not piece.role.is_in_heading()
    and piece.join?.question is none | some(:join(_, _))
    and (piece.opens_item() or not is_item or answers.given.get(:open_item(piece.line)) == false)
}

// The piece for the line `at`, when the line `next` follows it. It may carry on an `address`.
fn piece_before(
  survey: Survey,
  answers: Answers,
  at: Size,
  next: Size,
  context: Context,
  address: Str,
) -> Piece {
  claim result.line == at and result.text == survey.lines[at].text
  claim is_sound_break(result, next, survey, answers)
  claim not result.role.is_in_heading() and result.join?.question is none | some(:join(_, _))

  text = survey.lines[at].text
  if decide_item(survey, answers, next, context)?.is_yes == true {
    ending: Ending = if context.within == :item { :new_line } else { :new_paragraph }
    return Piece { line: at, text, ending }
  }

  join = answers.decide(:join(at, next), guess_join(survey, at, next, context.within))
  if not join.is_yes {
    return Piece { line: at, text, ending: :new_paragraph, join }
  }

  joined_piece(survey, answers, at, next, join, address)
}

pub fn joined_piece(
  survey: Survey,
  answers: Answers,
  at: Size,
  next: Size,
  join: Decision,
  address: Str,
) -> Piece {
  proved require join.question == :join(at, next) or join.question == :extend_heading(at, next)
  proved require answers.given.get(join.question) else join.guess.is_yes
  claim result.line == at and result.text == survey.lines[at].text
  claim result.join == join and not result.ending.is_break and not result.role.is_in_heading()
  claim is_sound_seam(result, next, survey.lines[next].text, survey, answers)

  (text, next_text) = (survey.lines[at].text, survey.lines[next].text)
  var hyphen: Decision? = none, is_spaced = not closes_up(text, next_text)
  if broken_word(text, next_text) is some(word) {
    guess = judge_hyphen(word, text, next_text, survey.dictionary, survey.habit)
    hyphen = answers.decide(:keep_hyphen(at, next), guess)
    if hyphen?.is_yes == false { return Piece { line: at, text, ending: :fuse, join, hyphen } }
    is_spaced = is_suspended(word, next_text, survey.dictionary)
  }

  space = answers.decide(:space(at, next), judge_space(is_spaced, text, address))
  ending: Ending = if space.is_yes { :space } else { :close_up }
  Piece { line: at, text, ending, join, hyphen, space }
}

fn decide_item(survey: Survey, answers: Answers, at: Size, context: Context) -> Decision? {
  claim if has_item_marker(survey, at) and answers.given.get(:open_item(at)) != false {
    result?.is_yes == true
  }

  text = survey.lines[at].text
  if has_item_marker(survey, at) or (context.is_o_a_bullet and opens_with_o(text)) {
    return answers.decide(:open_item(at), guess_item(survey, at))
  }

  if context.kind == :body or opening_of(text) is none or survey.layout.is_inside_note(at) {
    return none
  }

  answers.decide(:open_item(at), sure(true, "It starts with a footnote’s label."))
}

fn guess_item(survey: Survey, at: Size) -> Guess {
  claim result.is_yes

  lines = survey.lines
  if at == 0 or lines[at].follows_blank { return judge_item(ItemSetting {}) }
  is_in_list = any near in max(0, at - most_lines_an_item)..min(
    lines.size,
    at + most_lines_an_item + 1,
  ) {
    near != at and lists.are_marked_alike(lines[at].text, lines[near].text)
  }

  is_above_full = is_full(lines[at - 1], lines[at], survey.layout.measure_at(at - 1))
  judge_item(ItemSetting { above: lines[at - 1].text, is_above_full, is_in_list })
}

// The line `at` is `within` a paragraph or an item.
pub fn guess_join(survey: Survey, at: Size, next: Size, within: Within) -> Guess {
  (upper, lower) = (survey.lines[at], survey.lines[next])
  setting = setting_of(survey, at, next, within)
  is_broken = broken_word(upper.text, lower.text) is not none

  if survey.layout.removal_of(at).is_yes or survey.layout.removal_of(next).is_yes {
    sure(false, "A restored line stands by itself.")
  } else if is_caption_after_note(survey, at, next) {
    sure(false, "The next line opens a caption.")
  } else if is_broken and (prose.starts_lower(lower.text) or not setting.has_blank) {
    sure(true, "A word is split across the break.")
  } else if survey.layout.lift_of(at).is_yes and survey.layout.is_inside_note(next) {
    sure(true, "Both lines belong to one footnote.")
  } else {
    judge_break(upper, lower, setting)
  }
}

// The footnote that's lifted from between two lines may have ended above a caption.
fn is_caption_after_note(survey: Survey, at: Size, next: Size) -> Bool {
  at + 1 < next
    and survey.layout.lift_of(next - 1).is_yes
    and is_caption_below(survey.lines[next - 1].text, survey.lines[next].text)
}

fn setting_of(survey: Survey, at: Size, next: Size, within: Within) -> Setting {
  lines = survey.lines
  is_one_page = next == at + 1 and not lines[next].follows_form_feed
  Setting {
    measure: survey.layout.measure_at(at),
    has_blank: is_one_page
      and lines[next].follows_blank
      and survey.layout.spacing != :between_lines,
    is_one_page,
    margin_shift: survey.layout.margin_at(next) - survey.layout.margin_at(at),
    opens_item: within == :item and has_indenting_marker(survey, at, within),
    is_hanging: has_indenting_marker(survey, at, within)
      or (at > 0
        and (has_indenting_marker(survey, at - 1, within)
          or lines[at - 1].indent == lines[at].indent)),
    are_paragraphs_spaced: survey.layout.spacing == :between_paragraphs,
  }
}

// Whether lines may hang under this one. `Context.is_o_a_bullet` can't say whether its "o" counts,
// since that has moved on to the next line. But an "o" that was taken for a bullet has opened an
// item, so here one counts just within an item. That takes in a footnote, where it only sways how
// an indent is read.
fn has_indenting_marker(survey: Survey, at: Size, within: Within) -> Bool {
  has_item_marker(survey, at) or (within == :item and opens_with_o(survey.lines[at].text))
}

// This leaves out an "o" that goes on in lower case, which depends on the lines before it.
fn has_item_marker(survey: Survey, at: Size) -> Bool {
  has_marker(survey.lines[at].text) or survey.layout.has_loose_marker(at)
}
