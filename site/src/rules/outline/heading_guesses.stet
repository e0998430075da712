// Guesses which lines of the body are headings. It reads a *draft*, which is the body as it would
// flow if it had none. So a choice about one heading never makes or unmakes another.
import unicode
import ../decisions { Guess }
import ../paragraphs/flow { guess_join }
import ../paragraphs/pieces { Piece }
import ../reading/contents { is_contents_line }
import ../reading/measures { fills, is_full }
import ../reading/prose
import ../survey { Survey }
import ./heading_numbers { counts_on, has_caption_label, opens_like_chapter, opens_like_section }

const most_words = 12

table Verdict  | is_yes: Bool | is_sure: Bool | why: Str {
  section      | true         | true          | "It’s a short line that opens with a section number."
  chapter      | true         | false         | "It opens like a chapter, and a full line comes next."
  over_heading | true         | false         | "It opens like a chapter, and a heading comes next."
  unnumbered   | true         | false         | "It reads like a title, and a new paragraph comes next."
  plain        | false        | true          | "It doesn’t look like a heading."
}

// A guess for each piece. Yes means that it opens a heading.
pub fn guess_headings(survey: Survey, draft: [Piece]) -> List<Guess> {
  // `item` is the first line of the item that the last piece was in, or else nothing.
  var verdicts = List<Verdict>(), item = ""
  for i, piece in draft {
    is_in_item = piece.opens_item() or (not item.is_empty() and not draft[i - 1].ending.is_break)
    verdict = if is_title(survey, draft, i) {
      judge_title(survey, draft, i, item, is_in_item)
    } else {
      :plain
    }

    if not is_in_item or verdict is :section | :chapter {
      item = ""
    } else if piece.opens_item() {
      item = piece.text
    }

    verdicts.push(verdict)
  }

  for i in reverse 0..verdicts.size {
    if verdicts[i] == :over_heading and verdicts.get(i + 1)?.is_yes != true { verdicts[i] = :plain }
  }

  verdicts.map(it => Guess { is_yes: it.is_yes, is_sure: it.is_sure, why: it.why })
}

// Whether a heading that `draft[index]` opens takes in the next line too.
pub fn takes_second_line(survey: Survey, draft: [Piece], index: Size) -> Bool {
  not draft[index].ending.is_break and is_short_with_no_stop(survey, draft, index + 1)
}

// The caller has to confirm `over_heading`, once it has judged the next line.
fn judge_title(
  survey: Survey,
  draft: [Piece],
  index: Size,
  item_above: Str,
  is_in_item: Bool,
) -> Verdict {
  text = draft[index].text
  is_next_full = index + 1 < draft.size and not stops_short(survey, draft, index + 1)
  if not opens_like_section(text) and not opens_like_chapter(text) {
    is_over_paragraph =
      is_next_full and draft[index].ending.is_break and not draft[index + 1].opens_item()
    return if is_over_paragraph and not is_in_item and is_plain_title(text) {
      :unnumbered
    } else {
      :plain
    }
  }

  below = draft.get(index + if takes_second_line(survey, draft, index) { 2 } else { 1 })
  is_over_next_item = below is some(next) and next.opens_item() and counts_on(text, next.text)
  if is_over_next_item or counts_on(item_above, text) { return :plain }
  if opens_like_section(text) { :section } else if is_next_full { :chapter } else { :over_heading }
}

fn is_plain_title(text: Str) -> Bool {
  prose.first_char(text) is some(first) and unicode.is_upper(first) and not text.chars.any(c => {
    unicode.is_digit(c) or c is '(' | ')' | '[' | ']' | '{' | '}' | '<' | '>' | '=' | '_'
  })
}

fn is_title(survey: Survey, draft: [Piece], index: Size) -> Bool {
  piece = draft[index]
  is_short_with_no_stop(survey, draft, index)
    and piece.text.count(" ") < most_words
    and not (is_contents_line(piece.text) or has_caption_label(piece.text))
    and not survey.layout.removal_of(piece.line).is_yes
    and not (index > 0 and carries_on(survey, draft[index - 1], piece))
}

// No join is decided before an item, so there it's the one that would have been guessed.
fn carries_on(survey: Survey, above: Piece, piece: Piece) -> Bool {
  if above.join is some(join) and join.is_flipped() { return join.is_yes }
  not prose.ends_in_stop(above.text)
    and guess_join(survey, above.line, piece.line, :paragraph).is_yes
}

fn is_short_with_no_stop(survey: Survey, draft: [Piece], index: Size) -> Bool {
  prose.last_char(draft[index].text) is not some('.' | ',' | ';' | ':')
    and stops_short(survey, draft, index)
}

// The body's last line has no next word to go by.
fn stops_short(survey: Survey, draft: [Piece], index: Size) -> Bool {
  at = draft[index].line
  (line, measure) = (survey.lines[at], survey.layout.measure_at(at))
  next = draft.get(index + 1) else return not fills(line.width, measure)
  not is_full(line, survey.lines[next.line], measure)
}
