// The lists of decisions that each step offers for review.
import ./decisions { Answers, Decision, Rank }
import ./paragraphs/pieces { Piece, write }
import ./reading/prose { first_word, last_word }
import ./repair { Repair, lift_of, removal_of }
import ./survey { Survey }

const words_of_context = 4

// Decisions that are shown and flipped together, such as those on the lines of one footnote. A
// heading also has a rank, and a decision on each line that's added to it or could be next.
pub data Finding {
  line: Size,
  title: Text,
  decisions: List<Decision>,
  rank: Rank? = none,
  additions: List<Decision> = [],
} where decisions.size > 0

// The decision that stands for the rest. A finding is a yes while any part of it is.
pub fn Finding.lead(self) -> Decision { @decisions.first_where(it => it.is_yes) else @decisions[0] }

pub fn Finding.is_doubtful(self) -> Bool {
  @lead().is_doubtful() or @additions.any(it => it.is_doubtful())
}

pub fn Finding.is_flipped(self) -> Bool {
  @lead().is_flipped() or @additions.any(it => it.is_flipped()) or @rank?.is_changed() == true
}

pub fn Finding.is_notable(self) -> Bool { @is_doubtful() or @is_flipped() }

pub fn Finding.to_flip(self) -> List<Decision> {
  is_yes = @lead().is_yes
  @decisions.filter(decision => decision.is_yes == is_yes)
}

// A finding for each running header that's on several pages.
pub fn header_groups(survey: Survey, answers: Answers) -> List<Finding> {
  survey.layout.headers.filter(header => header.guesses.size > 1).map(header => {
    places = header.guesses.keys().sorted()
    Finding {
      line: places[0],
      title: if header.is_page_number { "Page numbers" } else { survey.lines[places[0]].text },
      decisions: places.map(at => removal_of(survey, answers, at)),
    }
  })
}

// A finding for each line that's removed, or that was until the user restored it.
pub fn removals(survey: Survey, answers: Answers) -> List<Finding> {
  claim every at, line in survey.lines {
    if removal_of(survey, answers, at).is_yes {
      any finding in result { offers_back(finding, at, line.text) }
    }
  }

  var found = List<Finding>()
  for at, line in survey.lines {
    decision = removal_of(survey, answers, at)
    if decision.is_yes or decision.is_flipped() {
      found.push(Finding { line: at, title: line.text, decisions: [decision] })
    }
  }

  found
}

spec fn offers_back(finding: Finding, at: Size, text: Str) -> Bool {
  decision = finding.decisions[0]
  finding.title == text and decision.question == :remove(at) and decision.is_yes
}

pub fn notes(survey: Survey, answers: Answers, repair: Repair) -> List<Finding> {
  by_hand = repair.notes.filter(piece => not survey.layout.lift_of(piece.line).is_yes)
  var groups =
    survey.layout.notes.map(note => note.lines.filter(at => repair.places[at] != :removed))
  for piece in by_hand { groups.push([piece.line]) }

  groups.filter(places => not places.is_empty()).sorted().map(places => Finding {
    line: places[0],
    title: "{survey.lines[places[0]].text}{if places.size > 1 { " …" } else { "" }}",
    decisions: places.map(at => lift_of(survey, answers, at)),
  })
}

// A finding for each heading, and for each line that was one until the user unmade it.
pub fn outline(repair: Repair) -> List<Finding> {
  body = repair.body
  var found = List<Finding>()
  for i, piece in body {
    opening = piece.role.opening else continue
    if not opening.is_yes and not opening.is_flipped() { continue }
    var finding = Finding { line: piece.line, title: piece.text, decisions: [opening] }
    if opening.is_yes {
      var end = i + 1
      while body.get(end)?.role.is_added() == true { end += 1 }
      finding.title = write(body[i..end])
      finding.rank = piece.role.rank
      finding.additions = body[i + 1..min(end + 1, body.size)].filter_map(it => it.role.addition)
    }

    found.push(finding)
  }

  found
}

pub fn hyphens(repair: Repair) -> List<Finding> {
  (hyphens_in(repair.body) + hyphens_in(repair.notes)).sorted_by(finding => finding.line)
}

fn hyphens_in(pieces: [Piece]) -> List<Finding> {
  var found = List<Finding>()
  for i, piece in pieces {
    hyphen = piece.hyphen else continue
    title = "{last_word(piece.words())}{piece.ending.glue}{first_word(pieces[i + 1].text)}"
    found.push(Finding { line: piece.line, title, decisions: [hyphen] })
  }

  found
}

// There's a decision at every break, so only the close calls and the user's flips are listed. A
// heading's added lines belong to the outline.
pub fn breaks(repair: Repair) -> List<Finding> {
  (breaks_in(repair.body) + breaks_in(repair.notes)).sorted_by(finding => finding.line)
}

fn breaks_in(pieces: [Piece]) -> List<Finding> {
  var found = List<Finding>()
  for i, piece in pieces {
    if piece.item is some(item) and item.is_notable() {
      found.push(Finding {
        line: piece.line,
        title: "{opening_words(piece.text)} …",
        decisions: [item],
      })
    }

    for asked in [piece.join, piece.space] {
      decision = asked else continue
      if not decision.is_notable() or decision.question is :extend_heading(_, _) { continue }
      seam = if piece.ending.is_break {
        " ¶ "
      } else if piece.ending == :close_up {
        ""
      } else {
        " "
      }

      title = "… {closing_words(piece.text)}{seam}{opening_words(pieces[i + 1].text)} …"
      found.push(Finding { line: piece.line, title, decisions: [decision] })
    }
  }

  found
}

fn opening_words(text: Str) -> Text {
  words = text.words().list()
  words[..min(words.size, words_of_context)].join(" ")
}

fn closing_words(text: Str) -> Text {
  words = text.words().list()
  words[max(0, words.size - words_of_context)..].join(" ")
}
