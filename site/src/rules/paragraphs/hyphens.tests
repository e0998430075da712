import ../findings
import ../helpers { copy_of, removed, repair_of }
import ./spelling { middle_of }

const splits_words = Habit { solid: 1 }

fn judge(text: Str, next: Str, elsewhere: Text = "", habit: Habit = splits_words) -> Guess {
  word = broken_word(text, next) else panic("the lines don't break a word")
  judge_hyphen(word, text, next, Dictionary([elsewhere]), habit)
}

test "a compound that's only hyphenated elsewhere keeps its hyphen" {
  elsewhere = each("a long-term plan", "(Long-Term),", "its long-term-care", "the long-term’s end")
  expect judge("the long-", "term view", elsewhere)
    == sure(true, "The text has “long-term” once, and never “longterm”.")
}

expect judge("state-of-the-", "art", "a state-of-the-art pump").is_yes
expect judge("c'est peut-", "être vrai", "Peut-Être que").is_yes

test "a word that's only solid elsewhere loses its hyphen" {
  expect judge("the Mc-", "Kay farm", "McKay and McKay")
    == sure(false, "The text has “mckay” twice, and never “mc-kay”.")
}

test "a word that's spelled both ways goes with the majority, and is pointed out" {
  expect judge("co-", "operate", "cooperate cooperate cooperate co-operate")
    == unsure(false, "The text has “co-operate” once and “cooperate” 3 times.")
  expect judge("co-", "operate", "cooperate co-operate").is_yes
}

test "a word that may be two of a longer compound is pointed out" {
  expect judge("day-to-", "day", "go to it today") is Guess { is_yes: false, is_sure: false, .. }
  expect judge("non-inter-", "active", "interactive") is Guess { is_yes: false, is_sure: true, .. }
}

test "a word that appears nowhere else is judged by its shape" {
  expect not judge("sedi-", "ment").is_yes
  expect not judge("SEDI-", "MENT").is_yes
  expect judge("a thous-", "and boats") is Guess { is_yes: false, is_sure: false, .. }
  expect judge("non-", "European").is_yes
  expect judge("in 1990-", "95").is_yes
  expect judge("pre-", "and post-war").is_yes
  expect judge("self-", "seeded").is_yes
  expect judge("see https://example.org/salt-", "marsh").is_yes
  expect judge("low-", "cost", "the cost of low-lying land").is_yes
  expect judge("low-", "est", "low-lying") is Guess { is_yes: false, is_sure: false, .. }
  expect judge("how-", "ever", "how did it ever") is Guess { is_yes: false, is_sure: false, .. }
}

test "a habit of breaking compounds keeps a hyphen that would go, and says why" {
  (text, next, elsewhere) =
    each(("cost-", "effective", ""), ("how-", "ever", "how did it ever"), ("cost-", "and time", ""))
  expect judge(text, next, elsewhere, habit: Habit { hyphenated: 2, solid: 1 }) == unsure(
    true,
    "It appears nowhere else, but this text breaks 2 compounds at a hyphen and 1 word at a syllable.",
  )
}

test "no habit changes a word that's spelled elsewhere, or one that keeps its hyphen anyway" {
  (text, next, elsewhere) = each(
    ("sedi-", "ment", "sediment"),
    ("sedi-", "ment2", "sediment"),
    ("co-", "operate", "cooperate cooperate co-operate"),
    ("non-", "European", ""),
  )
  habit = each(Habit {}, Habit { hyphenated: 9 })
  expect judge(text, next, elsewhere, habit: habit) == judge(text, next, elsewhere)
}

test "a word counts towards the habit each time it's broken, with a footnote's call or without" {
  dictionary = Dictionary(["long-term day-to-day today sediment"])
  var habit = Habit {}
  for (text, next) in [
    ("long-", "term"), ("long-", "term2"), ("day-to-", "day"), ("sedi-", "ment3"),
  ] {
    habit.add(text, next, dictionary)
  }

  expect habit == Habit { hyphenated: 3, solid: 1 }
}

expect broken_word(each("a dash -", "a dash--", "no hyphen", "-"), "then") is none
expect broken_word("pre-", "(and post)") is none
expect middle_of("cover the re-", "un-", "mains") == " the "
expect middle_of("cover the rest", "they", "of it") == "cover the rest"

test "a compound keeps its hyphen until the user takes it out" {
  text = "A long-term plan needs a long-|term budget."
  expect copy_of(text) == "A long-term plan needs a long-term budget."
  expect copy_of(text, [(:keep_hyphen(0, 1), false)]) == "A long-term plan needs a longterm budget."
}

test "half of a broken word isn't evidence against a compound" {
  expect copy_of(
    "We re-cover chairs, and in recover-|ing costs, and in recover-|ing time, we re-|cover sofas."
  ).ends_with("we re-cover sofas.")
}

test "a range keeps its hyphen, though its digits make a number that the text has" {
  expect copy_of("Of the 35 patients, most took the tablets for 3-\n5 days.")
    == "Of the 35 patients, most took the tablets for 3-5 days."
}

test "an address keeps its hyphen, though its halves make a word that the text has" {
  expect copy_of("The saltmarsh report is at https://example.org/salt-\nmarsh today.")
    == "The saltmarsh report is at https://example.org/salt-marsh today."
}

test "a compound of three words keeps its hyphens, though two of them make a word" {
  expect copy_of("Today our day-to-day work is done, and today the day-to-\nday costs are paid.")
    == "Today our day-to-day work is done, and today the day-to-day costs are paid."
}

test "a hyphen at the end of a line has a space after it only where the author put one" {
  (upper, space, lower) = each(
    ("One U.S.-based firm buys from another U.S.-", "", "based firm."),
    ("It is a how-to book, and a good how-", "", "to step-by-step guide."),
    ("We have made a survey of the pre-", " ", "and postwar walls."),
  )
  expect copy_of("{upper}\n{lower}") == "{upper}{space}{lower}"
}

expect copy_of("It is true of both the pre-|and post-war walls.")
  == "It is true of both the pre- and post-war walls."

// The broken words that are close calls, as they're copied.
fn doubtful_words(text: Str) -> List<Text> {
  found = findings.hyphens(repair_of(text))
  found.filter(finding => finding.lead().is_doubtful()).map(finding => finding.title)
}

const bearings = """
  The board wants a long-term plan for the bridge, and asked for long-
  term costs. The engineer said that new bearings were the most cost-
  effective way to keep the lane open for the buses and the lorries.
  """

const grant = """
  The government has been asked for a grant, but so far no govern-
  ment has paid for work on a bridge that is as small as this one.
  """

const letter = """
  The council will write again in May, and every member of the coun-
  cil will sign the letter.
  """

test "a word that's spelled nowhere else keeps its hyphen, if the text breaks compounds" {
  expect copy_of(bearings).contains(each("long-term costs", "most cost-effective way"))
  expect doubtful_words(bearings) == ["cost-effective"]
}

test "it loses its hyphen as a close call, if the text splits as many words at a syllable" {
  text = "{bearings}\n{grant}"
  expect copy_of(text).contains(each("long-term costs", "costeffective", "no government"))
  expect doubtful_words(text) == ["costeffective"]
}

test "it loses its hyphen with no warning, if the text splits more words at a syllable" {
  text = "{bearings}\n{grant}\n{letter}"
  expect copy_of(text).contains(each("costeffective", "of the council"))
  expect doubtful_words(text).is_empty()
}

test "a header that's removed still shows how a compound is spelled" {
  text = """
    The council met in March to agree the budget for the roads, and for
    Page 1
    Long-Term Plan
    the bridge at the mill. The government has offered to meet the long-
    term cost of the sediment, though no sum was named by the govern-
    Page 2
    Long-Term Plan
    ment when it wrote.
    Page 3
    """
  expect removed(text).map(line => line.cut(':').0.to_int()) == [2, 3, 6, 7, 9]
  expect copy_of(text)
    == "The council met in March to agree the budget for the roads, and for the bridge at the mill. The government has offered to meet the long-term cost of the sediment, though no sum was named by the government when it wrote."
  expect findings.hyphens(repair_of(text))[0].lead().guess
    == sure(true, "The text has “long-term” twice, and never “longterm”.")
}
