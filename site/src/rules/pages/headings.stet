// Recognizes numbered headings and captions, which come back as running headers do.
import ../reading/lines { Line }
import ../reading/prose

pub fn is_numbered_heading(text: Str) -> Bool {
  prose.first_word(text).lower_ascii() is "chapter" | "section" | "part" | "article" | "step"
    | "question" | "figure" | "table"
}

pub fn is_word_and_number(text: Str) -> Bool {
  (word, some(number)) = text.cut(' ') else return false
  not word.chars.any(c => c.is_digit())
    and not number.has(' ')
    and number.chars.any(c => c.is_digit())
}

// Whether the lines at these places are headings or captions that are only a word and a number. A
// footer such as "Survey 9" looks the same, so with an unknown word it takes `is_like_footer` to
// tell.
pub fn are_bare_headings(lines: [Line], places: [Size], is_like_footer: fn(Size) -> Bool) -> Bool {
  text = lines[places[0]].text
  if not is_word_and_number(text) { return false }

  is_known = is_numbered_heading(text)
    or prose.first_word(text).lower_ascii() is "appendix" | "annex" | "schedule" | "example"
      | "exercise" | "exhibit" | "fig." | "plate" | "chart" | "map" | "box" | "listing"
  is_known or (places.any(at => lines[at].text != text) and not places.any(is_like_footer))
}
