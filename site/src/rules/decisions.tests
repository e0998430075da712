test "a flip overrules the guess, and a second one forgets the first" (is_yes: Bool) {
  guess = unsure(is_yes, "It's a close call.")
  var answers = Answers {}
  first = answers.decide(:join(1, 2), guess)
  expect first.is_yes == is_yes and first.is_doubtful()

  answers.flip(first)
  second = answers.decide(:join(1, 2), guess)
  expect second.is_yes != is_yes and second.is_flipped() and not second.is_doubtful()
  expect answers.decide(:join(1, 3), guess).is_yes == is_yes

  answers.flip(second)
  expect answers == Answers {}
}
