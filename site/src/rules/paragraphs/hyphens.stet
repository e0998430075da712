// Judges whether the hyphen at the end of a line belongs to its word or only to the line break.
import unicode
import ../decisions { Guess, sure, unsure }
import ../reading/prose
import ./spelling { BrokenWord, Dictionary, broken_word }

// How many of a text's broken words it spells elsewhere only with the hyphen, and only solid.
pub data Habit { hyphenated: Int = 0, solid: Int = 0 }

// Counts the word that's broken between these two lines, if there is one.
pub fn Habit.add(edit self, text: Str, next: Str, dictionary: Dictionary) {
  broken = broken_word(text, next) else return
  if is_beside_digit(text, next) or is_in_address(text, next) { return }

  is_spelled = dictionary.count(broken.hyphenated()) + dictionary.count(broken.solid()) > 0
  word = if is_spelled { broken } else { broken.without_call() }
  match (dictionary.count(word.hyphenated()) > 0, dictionary.count(word.solid()) > 0) {
    (true, false) => @hyphenated += 1
    (true, true) if has_more_words(word, text, next) => @hyphenated += 1
    (false, true) => @solid += 1
    else => {}
  }
}

// Yes means that the hyphen stays.
pub fn judge_hyphen(
  word: BrokenWord,
  text: Str,
  next: Str,
  dictionary: Dictionary,
  habit: Habit,
) -> Guess {
  spec is_seen_hyphenated = dictionary.count(word.hyphenated()) > 0
  spec is_seen_solid = dictionary.count(word.solid()) > 0
  claim if is_seen_hyphenated and (not is_seen_solid or has_more_words(word, text, next)) {
    result.is_yes
  }

  claim if is_beside_digit(text, next) { result.is_yes }
  claim if is_seen_solid and not is_seen_hyphenated {
    result.is_yes == (is_beside_digit(text, next) or is_in_address(text, next))
  }

  claim if not is_seen_hyphenated
      and not is_seen_solid
      and dictionary.count(word.without_call().solid()) == 0 {
    result.is_yes
      or habit.hyphenated < habit.solid
      or (habit.hyphenated == habit.solid and not result.is_sure)
  }

  // That the text has a 35 says nothing about "3-5".
  if is_beside_digit(text, next) {
    return sure(true, "A hyphen beside a digit isn’t a break between syllables.")
  }

  if is_in_address(text, next) { return unsure(true, "It’s part of an address.") }

  (hyphenated, solid) = (dictionary.count(word.hyphenated()), dictionary.count(word.solid()))
  with_hyphen = "“{word.hyphenated()}” {times(hyphenated)}"
  without = "“{word.solid()}” {times(solid)}"
  is_longer = has_more_words(word, text, next)
  match (hyphenated > 0, solid > 0) {
    (true, false) => sure(true, "The text has {with_hyphen}, and never “{word.solid()}”.")
    (false, true) if is_longer and dictionary.count(unicode.lower(word.head)) > 0 =>
      unsure(false, "The text has {without}, but this may be two words of a longer compound.")
    (false, true) => sure(false, "The text has {without}, and never “{word.hyphenated()}”.")
    (true, true) =>
      unsure(is_longer or hyphenated >= solid, "The text has {with_hyphen} and {without}.")
    (false, false) => judge_unseen(word, next, dictionary, habit)
  }
}

// Whether the two halves are part of a longer compound, as "to" and "day" are of "day-to-day".
fn has_more_words(word: BrokenWord, text: Str, next: Str) -> Bool {
  text.ends_with("-{word.head}-") or next.starts_with("{word.tail}-")
}

fn is_beside_digit(text: Str, next: Str) -> Bool {
  (text.strip_suffix("-") is some(stem)
      and stem.char_list() is [.., last]
      and unicode.is_digit(last))
    or (next.char_list() is [first, ..] and unicode.is_digit(first))
}

fn is_in_address(text: Str, next: Str) -> Bool {
  whole = "{prose.last_word(text)}{prose.first_word(next)}"
  whole.contains("://") or whole.contains("www.") or whole.has('@')
}

// Many reports never split a word at a syllable, so a text's habit can overrule a word's shape.
fn judge_unseen(word: BrokenWord, next: Str, dictionary: Dictionary, habit: Habit) -> Guess {
  guess = judge_shape(word, next, dictionary)
  if guess.is_yes or dictionary.count(word.without_call().solid()) > 0 { return guess }

  if habit.hyphenated > habit.solid {
    compounds = habit.hyphenated.with_noun("compound", "compounds")
    splits = habit.solid.with_noun("word", "words")
    unsure(
      true,
      "It appears nowhere else, but this text breaks {compounds} at a hyphen and {splits} at a syllable.",
    )
  } else if habit.hyphenated == habit.solid and guess.is_sure {
    unsure(false, "It appears nowhere else, and the text’s other broken words don’t settle it.")
  } else {
    guess
  }
}

// What a word's shape and its halves say, if there's no other sighting of it.
fn judge_shape(word: BrokenWord, next: Str, dictionary: Dictionary) -> Guess {
  (head, tail) = (unicode.lower(word.head), unicode.lower(word.tail))
  is_tail_a_word = tail.size >= 4 and dictionary.count(tail) > 0
  stem = word.without_call()

  if dictionary.count(stem.hyphenated()) > 0 and dictionary.count(stem.solid()) == 0 {
    sure(true, "The text has “{stem.hyphenated()}”, and never “{stem.solid()}”.")
  } else if leads_to_compound(next) {
    sure(true, "It shares its ending with the compound that follows.")
  } else if may_be_suspended(next) {
    unsure(is_often_suspended(head), "It may share its ending with the word after “{tail}”.")
  } else if prose.starts_upper(word.tail) and not is_all_capitals("{word.head}{word.tail}") {
    sure(true, "The second half starts with a capital.")
  } else if head is "self" | "well" {
    unsure(true, "Words that start with “{head}-” usually keep the hyphen.")
  } else if is_tail_a_word and dictionary.count("{head}-") > 0 {
    unsure(true, "“{head}-” starts other compounds here, and “{tail}” is a word.")
  } else if head.size >= 3 and dictionary.count("{head}-") > 0 {
    unsure(false, "It appears nowhere else, but “{head}-” starts other compounds here.")
  } else if is_tail_a_word and head.size >= 3 and dictionary.count(head) > 0 {
    unsure(false, "“{head}” and “{tail}” are both words, so it may be a compound.")
  } else {
    sure(false, "It appears nowhere else, and looks like one word split at a syllable.")
  }
}

// Whether a hyphen that stays has a space after it, as in "pre- and post-war".
pub fn is_suspended(word: BrokenWord, next: Str, dictionary: Dictionary) -> Bool {
  may_be_suspended(next) and dictionary.count(word.hyphenated()) == 0
}

pub fn may_be_suspended(next: Str) -> Bool {
  prose.first_word(next) is "and" | "or" | "and/or" or leads_to_compound(next)
}

fn leads_to_compound(next: Str) -> Bool {
  ["and" | "or" | "and/or" | "to", compound, ..] = next.words_n(3) else return false
  compound.trim_suffix("-").has('-')
}

fn is_often_suspended(head: Str) -> Bool {
  head is "pre" | "post" | "inter" | "intra" | "micro" | "macro" | "over" | "under" | "short"
    | "long" | "low" | "high"
}

fn is_all_capitals(word: Str) -> Bool { unicode.upper(word) == word }

table times(count: Int) -> Text {
  1    => "once"
  2    => "twice"
  else => "{count} times"
}
