// Counts how the document spells its words, so that it can serve as its own dictionary.
import unicode

// The two halves of a word that a hyphen splits over two lines.
pub data BrokenWord { head: Text, tail: Text }

pub fn BrokenWord.solid(self) -> Text { unicode.lower("{@head}{@tail}") }
pub fn BrokenWord.hyphenated(self) -> Text { unicode.lower("{@head}-{@tail}") }

pub fn broken_word(text: Str, next: Str) -> BrokenWord? {
  claim if result is not none { text.ends_with("-") }

  head = unicode.split_suffix_where(try text.strip_suffix("-"), unicode.is_word_char).1
  tail = unicode.split_prefix_where(next, unicode.is_word_char).0
  if head.is_empty() or tail.is_empty() { return none }
  BrokenWord { head, tail }
}

// A line without the halves of any broken words at its ends, which prove nothing about spelling.
pub fn middle_of(text: Str, previous: Str, next: Str) -> Text {
  var middle = text
  if broken_word(previous, text) is some(word) { middle = middle.trim_prefix(word.tail) }
  if broken_word(text, next) is some(word) { middle = middle.trim_suffix("{word.head}-") }
  middle
}

// What a text spells, in lower case. "Low-lying" gives "low", "lying", "low-lying" and "low-".
pub fn spellings_in(text: Str) -> List<Text> {
  var found = List<Text>()
  lowered = unicode.lower(text)
  for compound in unicode.split_where(lowered, c => c != '-' and not unicode.is_word_char(c)) {
    var previous: Str = ""
    for part in compound.split('-') {
      if not part.is_empty() {
        found.push(part)
        if not previous.is_empty() { found.extend(["{previous}-{part}", "{previous}-"]) }
      }

      previous = part
    }
  }

  found
}

pub spec fn is_spelled_in(texts: [Text], spelling: Str) -> Bool {
  any text in texts { spellings_in(text).has(spelling) }
}

pub type Dictionary { counts: Map<Text, Size> }

pub fn Dictionary.new(texts: [Text]) -> Dictionary {
  claim every spelling: Text {
    (result.count(spelling) > 0) == is_spelled_in(texts, spelling)
  }

  var counts = Map<Text, Size>()
  for text in texts {
    for spelling in spellings_in(text) { counts.get_or_insert(spelling, 0) += 1 }
  }

  Dictionary { counts }
}

pub fn Dictionary.count(self, spelling: Str) -> Size { @counts.get(spelling) else 0 }
