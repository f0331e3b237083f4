part of syntax

pub proof fn words_join(text: [u8], first: [List<u8>], second: [List<u8>]) {
  claim after_words(text, first + second)
    == if after_words(text, first) is some(rest) { after_words(rest, second) } else { none }

  if second.size > 0 { words_join(text, first, second[..second.size - 1]) }
}

proof fn spaces_join(text: [u8], more: [u8]) {
  claim after_spaces(text + more)
    == if after_spaces(text).size == 0 { after_spaces(more) } else { after_spaces(text) + more }
}

// More text doesn't change how the words before it are read.
pub proof fn more_text(text: [u8], more: [u8], words: [List<u8>], rest: [u8]) {
  require after_words(after_spaces(text), words) == rest
  claim after_words(after_spaces(text + more), words)
    == if rest.size == 0 { after_spaces(more) } else { rest + more }

  spaces_join(text, more)
  if words.last() is some(last)
      and after_words(after_spaces(text), words[..words.size - 1]) is some(before) {
    more_text(text, more, words[..words.size - 1], before)
    spaces_join(before[last.size..], more)
    prove (before + more)[last.size..] == before[last.size..] + more
  }
}

// Nor does cutting off text that they don't reach.
pub proof fn less_text(text: [u8], more: [u8], words: [List<u8>], rest: [u8]) {
  require after_words(after_spaces(text + more), words) == rest, rest.size >= more.size
  claim after_words(after_spaces(text), words) == rest[..rest.size - more.size]

  if words.last() is some(last)
      and after_words(after_spaces(text + more), words[..words.size - 1]) is some(before) {
    less_text(text, more, words[..words.size - 1], before)
    spec kept = before[..before.size - more.size]
    spaces_join(kept[last.size..], more)
  }
}

pub proof fn texts_join(
  first: [u8],
  first_words: [List<u8>],
  second: [u8],
  second_words: [List<u8>],
) {
  require consists_of(first, first_words), consists_of(second, second_words)
  claim consists_of(first + second, first_words + second_words)

  more_text(first, second, first_words, [])
  words_join(after_spaces(first + second), first_words, second_words)
}

// Adds a word to a text, with or without a space before it.
pub proof fn one_more_word(text: [u8], words: [List<u8>], word: [u8]) {
  require consists_of(text, words), has_no_spaces(word)
  claim consists_of(text + word, words + [word]) and consists_of(text + " " + word, words + [word])

  texts_join(text, words, word, [word])
  texts_join(text, words, " ", [])
}

pub spec fn characters(pieces: [Piece], total: Total) -> [u8] {
  opaque

  (words_of_all(pieces) + words_of_total(total)).flat_map(without_spaces)
}

// Two lines with the same pieces differ only in their spaces.
pub proof fn pieces_fix_the_characters(line: [u8], pieces: [Piece], total: Total) {
  about spells_with_total(line, pieces, total)
  claim if spells_with_total(line, pieces, total) {
    without_spaces(line) == characters(pieces, total)
  }

  if spells_with_total(line, pieces, total) {
    only_spaces_are_dropped(line, words_of_all(pieces) + words_of_total(total), [])
  }
}

proof fn only_spaces_are_dropped(text: [u8], words: [List<u8>], rest: [u8]) {
  require after_words(after_spaces(text), words) == rest
  claim without_spaces(text) == words.flat_map(without_spaces) + without_spaces(rest)

  if words.last() is some(last)
      and after_words(after_spaces(text), words[..words.size - 1]) is some(before) {
    only_spaces_are_dropped(text, words[..words.size - 1], before)
    prove words == words[..words.size - 1] + [last] and before == last + before[last.size..]
    skipping_drops_spaces(before[last.size..])
  }
}

proof fn skipping_drops_spaces(text: [u8]) {
  claim without_spaces(after_spaces(text)) == without_spaces(text)

  spec start = text.skip(0, spaces)
  prove text == text[..start] + text[start..] and without_spaces(text[..start]).size == 0
}
