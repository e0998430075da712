// Finds the ends of words, which are runs of letters and digits in any script.
import unicode { is_word_char }

// Whether the characters in `start..end` are one whole word.
pub spec fn is_word_at(chars: [Char], start: Int, end: Int) -> Bool {
  0 <= start < end <= chars.size
    and (start == 0 or not is_word_char(chars[start - 1]))
    and (end == chars.size or not is_word_char(chars[end]))
    and every i in start..end { is_word_char(chars[i]) }
}

pub fn end_of_word(chars: [Char], start: Size) -> Size {
  proved require start <= chars.size
  claim start <= result <= chars.size and (result == chars.size or not is_word_char(chars[result]))
  claim every i in start..result { is_word_char(chars[i]) }

  var end = start
  while end < chars.size and is_word_char(chars[end]) { end += 1 }
  end
}

pub fn start_of_word(chars: [Char], end: Size) -> Size {
  proved require end <= chars.size
  claim result <= end and (result == 0 or not is_word_char(chars[result - 1]))
  claim every i in result..end { is_word_char(chars[i]) }

  var start = end
  while start > 0 and is_word_char(chars[start - 1]) { start -= 1 }
  start
}
