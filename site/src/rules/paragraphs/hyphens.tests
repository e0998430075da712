import ./spelling { middle_of }

const splits_words = Habit { solid: 1 }

fn judge(text: Str, next: Str, elsewhere: Text = "", habit: Habit = splits_words) -> Guess {
  word = broken_word(text, next) else panic("the lines don't break a word")
  judge_hyphen(word, text, next, Dictionary([elsewhere]), habit)
}

test "a compound that's only hyphenated elsewhere keeps its hyphen" {
  elsewhere = each("a long-term plan", "(Long-Term),", "its long-term-care", "the long-term’s end")
  expect judge("the long-", "term view", elsewhere)
    == sure(true, "The text has “long-term” once, and never “longterm”.")
}

expect judge("state-of-the-", "art", "a state-of-the-art pump").is_yes
expect judge("c'est peut-", "être vrai", "Peut-Être que").is_yes

test "a word that's only solid elsewhere loses its hyphen" {
  expect judge("the Mc-", "Kay farm", "McKay and McKay")
    == sure(false, "The text has “mckay” twice, and never “mc-kay”.")
}

test "a word that's spelled both ways goes with the majority, and is pointed out" {
  expect judge("co-", "operate", "cooperate cooperate cooperate co-operate")
    == unsure(false, "The text has “co-operate” once and “cooperate” 3 times.")
  expect judge("co-", "operate", "cooperate co-operate").is_yes
}

test "a word that may be two of a longer compound is pointed out" {
  expect judge("day-to-", "day", "go to it today") is Guess { is_yes: false, is_sure: false, .. }
  expect judge("non-inter-", "active", "interactive") is Guess { is_yes: false, is_sure: true, .. }
}

test "a word that appears nowhere else is judged by its shape" {
  expect not judge("sedi-", "ment").is_yes
  expect not judge("SEDI-", "MENT").is_yes
  expect judge("a thous-", "and boats") is Guess { is_yes: false, is_sure: false, .. }
  expect judge("non-", "European").is_yes
  expect judge("in 1990-", "95").is_yes
  expect judge("pre-", "and post-war").is_yes
  expect judge("self-", "seeded").is_yes
  expect judge("see https://example.org/salt-", "marsh").is_yes
  expect judge("low-", "cost", "the cost of low-lying land").is_yes
  expect judge("low-", "est", "low-lying") is Guess { is_yes: false, is_sure: false, .. }
  expect judge("how-", "ever", "how did it ever") is Guess { is_yes: false, is_sure: false, .. }
}

test "a habit of breaking compounds keeps a hyphen that would go, and says why" {
  (text, next, elsewhere) =
    each(("cost-", "effective", ""), ("how-", "ever", "how did it ever"), ("cost-", "and time", ""))
  expect judge(text, next, elsewhere, habit: Habit { hyphenated: 2, solid: 1 }) == unsure(
    true,
    "It appears nowhere else, but this text breaks 2 compounds at a hyphen and 1 word at a syllable.",
  )
}

test "no habit changes a word that's spelled elsewhere, or one that keeps its hyphen anyway" {
  (text, next, elsewhere) = each(
    ("sedi-", "ment", "sediment"),
    ("sedi-", "ment2", "sediment"),
    ("co-", "operate", "cooperate cooperate co-operate"),
    ("non-", "European", ""),
  )
  habit = each(Habit {}, Habit { hyphenated: 9 })
  expect judge(text, next, elsewhere, habit: habit) == judge(text, next, elsewhere)
}

test "a word counts towards the habit each time it's broken, with a footnote's call or without" {
  dictionary = Dictionary(["long-term day-to-day today sediment"])
  var habit = Habit {}
  for (text, next) in [
    ("long-", "term"), ("long-", "term2"), ("day-to-", "day"), ("sedi-", "ment3"),
  ] {
    habit.add(text, next, dictionary)
  }

  expect habit == Habit { hyphenated: 3, solid: 1 }
}

expect broken_word(each("a dash -", "a dash--", "no hyphen", "-"), "then") is none
expect broken_word("pre-", "(and post)") is none
expect middle_of("cover the re-", "un-", "mains") == " the "
expect middle_of("cover the rest", "they", "of it") == "cover the rest"
