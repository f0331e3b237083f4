part of syntax

pub proof fn words_join(text: [u8], first: [List<u8>], second: [List<u8>]) {
  claim after_words(text, first + second)
    == if after_words(text, first) is some(rest) { after_words(rest, second) } else { none }

  if second.size > 0 {
    words_join(text, first, second[..second.size - 1])
    prove (first + second)[..first.size + second.size - 1] == first + second[..second.size - 1]
  }
}

proof fn spaces_join(text: [u8], more: [u8]) {
  claim after_spaces(text + more)
    == if after_spaces(text).size == 0 { after_spaces(more) } else { after_spaces(text) + more }
}

// More text doesn't change how the words before it are read.
pub proof fn more_text(text: [u8], more: [u8], words: [List<u8>], rest: [u8]) {
  require after_words(after_spaces(text), words) == rest
  claim after_words(after_spaces(text + more), words)
    == if rest.size == 0 { after_spaces(more) } else { rest + more }

  spaces_join(text, more)
  if words.last() is some(last)
      and after_words(after_spaces(text), words[..words.size - 1]) is some(before) {
    more_text(text, more, words[..words.size - 1], before)
    spaces_join(before[last.size..], more)
    prove (before + more)[last.size..] == before[last.size..] + more
  }
}

// Nor does cutting off text that they don't reach.
pub proof fn less_text(text: [u8], more: [u8], words: [List<u8>], rest: [u8]) {
  require after_words(after_spaces(text + more), words) == rest, rest.size >= more.size
  claim after_words(after_spaces(text), words) == rest[..rest.size - more.size]

  spaces_join(text, more)
  if words.last() is some(last)
      and after_words(after_spaces(text + more), words[..words.size - 1]) is some(before) {
    less_text(text, more, words[..words.size - 1], before)
    spec kept = before[..before.size - more.size]
    prove before == kept + more
    prove before[last.size..] == kept[last.size..] + more
    spaces_join(kept[last.size..], more)
  }
}
