// Recognizes the headings and captions that could pass for running headers, since they come back
// with only their numbers changed.
import ../reading/lines { Line }
import ../reading/prose

// As "Chapter 2" and "Figure 3" do. It goes by the first word alone, so "2 Methods" doesn't.
pub fn opens_like_heading_or_caption(text: Str) -> Bool {
  prose.first_word(text).lower_ascii() is "chapter" | "section" | "part" | "article" | "step"
    | "question" | "figure" | "table"
}

pub fn is_word_and_number(text: Str) -> Bool {
  (word, some(number)) = text.cut(' ') else return false
  not word.chars.any(c => c.is_digit())
    and not number.has(' ')
    and number.chars.any(c => c.is_digit())
}

// Whether the lines at these places are headings or captions that are only a word and a number. A
// footer such as "Survey 9" looks the same, so with an unknown word it takes `is_like_footer` to
// tell.
pub fn are_headings_or_captions(
  lines: [Line],
  places: [Size],
  is_like_footer: fn(Size) -> Bool,
) -> Bool {
  text = lines[places[0]].text
  if not is_word_and_number(text) { return false }

  // These further words count only in a line that has nothing else but its number.
  is_known = opens_like_heading_or_caption(text)
    or prose.first_word(text).lower_ascii() is "appendix" | "annex" | "schedule" | "example"
      | "exercise" | "exhibit" | "fig." | "plate" | "chart" | "map" | "box" | "listing"
  is_known or (places.any(at => lines[at].text != text) and not places.any(is_like_footer))
}
