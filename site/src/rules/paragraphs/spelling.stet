// Counts how the document spells its words, so that it can serve as its own dictionary.
import unicode { is_word_char }
import ./words { end_of_word, is_word_at, start_of_word }

// The two halves of a word that a hyphen splits over two lines.
pub data BrokenWord { head: Text, tail: Text }

pub fn BrokenWord.solid(self) -> Text { unicode.lower("{@head}{@tail}") }
pub fn BrokenWord.hyphenated(self) -> Text { unicode.lower("{@head}-{@tail}") }

// The call of a footnote is copied as plain digits, as in "term2".
pub fn BrokenWord.without_call(self) -> BrokenWord {
  stem = @tail.trim_end_chars(ascii_set("0123456789"))
  BrokenWord { head: @head, tail: if stem.is_empty() { @tail } else { stem } }
}

// A word is broken if one line ends in a word and a hyphen, and the next opens with a word.
pub fn broken_word(text: Str, next: Str) -> BrokenWord? {
  claim (result is not none)
    == (text.strip_suffix("-") is some(stem)
      and stem.char_list() is [.., last]
      and is_word_char(last)
      and next.char_list() is [first, ..]
      and is_word_char(first))
  claim if result is some(word) {
    text.strip_suffix("-") is some(stem)
      and is_last_word(word.head, stem.char_list())
      and is_first_word(word.tail, next.char_list())
  }

  (upper, lower) = ((try text.strip_suffix("-")).char_list(), next.char_list())
  (start, end) = (start_of_word(upper, upper.size), end_of_word(lower, 0))
  if start == upper.size or end == 0 { return none }
  BrokenWord { head: Text.from_chars(upper[start..]), tail: Text.from_chars(lower[..end]) }
}

spec fn is_first_word(word: Str, chars: [Char]) -> Bool {
  any end in 0..=chars.size {
    is_word_at(chars, 0, end) and word == Text.from_chars(chars[..end])
  }
}

spec fn is_last_word(word: Str, chars: [Char]) -> Bool {
  any start in 0..chars.size {
    is_word_at(chars, start, chars.size) and word == Text.from_chars(chars[start..])
  }
}

// A line without the halves of any broken words at its ends, which prove nothing about spelling.
pub spec fn is_middle_of(middle: Str, text: Str, previous: Str, next: Str) -> Bool {
  start = broken_word(previous, text)?.tail.size else 0
  end = if broken_word(text, next) is some(word) {
    text.size - word.head.size - 1
  } else {
    text.size
  }

  if start < end { middle == text.bytes[start..end] } else { middle == "" }
}

pub fn middle_of(text: Str, previous: Str, next: Str) -> Text {
  claim is_middle_of(result, text, previous, next)

  var start: Int = 0, end: Int = text.size
  if broken_word(previous, text) is some(word) { start = word.tail.size }
  if broken_word(text, next) is some(word) { end -= word.head.size + 1 }
  if start >= end { return "" }
  text.slice(start, end) else panic("a word ends inside a character")
}

// What a text spells, in lower case. "Low-lying" gives "low", "lying", "low-lying" and "low-".
pub fn spellings_in(text: Str) -> List<Text> {
  spec lowered = unicode.lower(text).char_list()
  claim every start in 0..lowered.size { has_spellings_at(result, lowered, start) }
  claim every spelling in result { is_spelling_of(spelling, lowered) }

  chars = unicode.lower(text).char_list()
  var found = List<Text>()
  for start, c in chars {
    if is_word_char(c) and (start == 0 or not is_word_char(chars[start - 1])) {
      add_spellings(edit found, chars, start)
    }
  }

  found
}

fn add_spellings(edit found: List<Text>, chars: [Char], start: Size) {
  proved require start < chars.size
    and is_word_char(chars[start])
    and (start == 0 or not is_word_char(chars[start - 1]))
  claim has_spellings_at(found, chars, start)
  claim every spelling in old found { found.has(spelling) }
  claim every spelling in found { (old found).has(spelling) or is_spelling_of(spelling, chars) }

  end = end_of_word(chars, start)
  found.push(Text.from_chars(chars[start..end]))
  if chars.get(end) != '-' { return }
  last = end_of_word(chars, end + 1)
  if last == end + 1 { return }
  found.push(Text.from_chars(chars[start..last]))
  found.push(Text.from_chars(chars[start..end + 1]))

  // The call of a footnote is copied as plain digits, as in "long-term2".
  var stem = last
  while stem > end + 1 and chars[stem - 1].is_digit() { stem -= 1 }
  if end + 1 < stem < last { found.push(Text.from_chars(chars[start..stem])) }
}

// Whether they have any word that starts here, and any compound that it makes with the next word.
spec fn has_spellings_at(spellings: [Text], chars: [Char], start: Int) -> Bool {
  every end in 0..=chars.size {
    if is_word_at(chars, start, end) {
      spellings.has(Text.from_chars(chars[start..end])) and every last in 0..=chars.size {
        if is_word_at(chars, end + 1, last) and chars[end] == '-' {
          spellings.has(Text.from_chars(chars[start..last]))
        }
      }
    }
  }
}

// A spelling is a whole word, unless it goes on with that word's hyphen.
spec fn is_spelling_of(spelling: Str, chars: [Char]) -> Bool {
  any start in 0..chars.size {
    any end in 0..=chars.size {
      is_word_at(chars, start, end) and any last in end..=chars.size {
        (last == end or chars[end] == '-') and spelling == Text.from_chars(chars[start..last])
      }
    }
  }
}

pub spec fn is_spelled_in(texts: [Text], spelling: Str) -> Bool {
  any text in texts { spellings_in(text).has(spelling) }
}

pub type Dictionary { counts: Map<Text, Size> }

pub fn Dictionary.new(texts: [Text]) -> Dictionary {
  claim every spelling: Text {
    (result.count(spelling) > 0) == is_spelled_in(texts, spelling)
  }

  var counts = Map<Text, Size>()
  for text in texts {
    for spelling in spellings_in(text) { counts.get_or_insert(spelling, 0) += 1 }
  }

  Dictionary { counts }
}

pub fn Dictionary.count(self, spelling: Str) -> Size { @counts.get(spelling) else 0 }
