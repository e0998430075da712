import ../helpers { copy_of, lines_at, removed }

// Three pages turn, each under this header. A "#" in it stands for the page's number.
fn minutes(header: Str) -> Text {
  """
    The council met in March to agree the budget for the roads, and
    heard that the bridge at the mill would need new bearings before
    the winter, and that the work could not be done without closing
    {header.replace("#", "9")}
    the lane for a month. Members asked whether the school bus could
    go round by the station, and were told that it could, though the
    journey would be longer.
    {header.replace("#", "10")}
    The railway company has now offered to hold the early morning
    train for five minutes while the lane is shut, and the clerk will
    write to accept the offer.
    {header.replace("#", "11")}
    The builder has been asked to settle the dates of the work before
    the next meeting, so that the notices can be printed and put up
    in good time.
    """
}

fn minutes_as_paragraphs() -> Text {
  minutes("#")
    .replace("\n", " ")
    .replace(" 9 ", " ")
    .replace(" 10 ", "\n\n")
    .replace(" 11 ", "\n\n")
}

test "a header that ends in the page's number goes, however it starts" {
  text = minutes(each("Chapter 4: Roads and rail #", "4.2. ROADS AND RAIL #"))
  expect removed(text) == lines_at(text, [4, 8, 12])
  expect copy_of(text) == minutes_as_paragraphs()
}

test "a header beside the page's number goes, however it starts" {
  text = minutes(each("#\nroads-report", "#\n4.2. ROADS #", "#\n4. Roads and Rail"))
  expect removed(text).map(line => line.replace("?", "")) == lines_at(text, [4, 5, 9, 10, 14, 15])
  expect copy_of(text) == minutes_as_paragraphs()
}

test "a caption that's a word and a number stays, even beside the page's number" {
  expect removed(minutes(each("#\nTable #", "#\nExercise #", "#\nLesson #")))
    == ["4: 9?", "9: 10?", "14: 11?"]
  expect removed(minutes("Table #")).is_empty()
}

test "a heading that's a word and a number stands by itself" {
  text = """
    Chapter 1
    The council met in March to agree the budget for the roads, and
    heard that the bridge at the mill would need new bearings before
    the winter.
    Chapter 2
    Members asked whether the school bus could go round by the old
    station, and were told that it could, though the journey would be
    much longer.
    Chapter 3
    The railway has offered to hold the morning train for five whole
    minutes.
    """
  expect removed(text).is_empty()
  expect copy_of(text).split_text("\n\n").list() is ["Chapter 1", _, "Chapter 2", _, "Chapter 3", _]
}

test "an odd header needs three pages, running or alternate" {
  text = each(
    "A.|1|fonts-conf|B.|C.|2|fonts-conf|D.",
    "A.|1|fonts-conf|B.|C.|2|fonts-conf|D.|E.|3|F.|G.|4|fonts-conf|H.",
    "A.|4. fonts 9|B.|C.|4. fonts 10|D.",
    "A.|4. fonts 9|B.|C.|4. fonts 14|D.|E.|4. fonts 19|F.",
    "A.|4. fonts 9|4. fonts 10|4. fonts 11|F.",
    "A.|4. fonts 2019|B.|C.|4. fonts 2020|D.|E.|4. fonts 2021|F.",
  )
  expect not removed(text).any(line => line.contains("fonts"))
}

test "an odd header goes from the first line too, and is a close call if it reads like the body" {
  pages = "#|A.|B.|1|#|C.|D.|2|#|E.|F.|3|#|G."
  expect removed(pages.replace("#", "conf")).filter(line => line.contains("conf"))
    == ["1: conf?", "5: conf", "9: conf", "13: conf"]
  odd = each("• None", "o none", "and so on", "1 Ibid.", "Chapter 2")
  expect removed(pages.replace("#", odd))
    == ["1: {odd}?", "4: 1?", "5: {odd}?", "8: 2?", "9: {odd}?", "12: 3?", "13: {odd}?"]
}

test "a number at a header's end marks the turn for other lines" {
  expect removed("A.|Draft|Part 1: Mud ix|B.|C.|Draft|Part 1: Mud x|D.|E.|Part 1: Mud xi|F.").size
    == 5
}
