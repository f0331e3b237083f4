part of receipt

// A piece's words, with the spaces that a receipt has between them.
spec fn spelled(piece: Piece) -> [u8] {
  words = syntax.words_of(piece)
  match piece {
    :flight(hop) if hop.is_connection => words[0] + " " + words[1] + words[2]
    :flight(_) => words[0] + " " + words[1]
    :fare(fare) if fare.name.size > 0 => words[0] + " " + words[1]
    :fare(_) | :gap(_) | :surcharge(_) => words[0] + words[1]
    :origin(_) | :open_side_trip | :close_side_trip => words[0]
  }
}

proof fn spelled_has_its_words(piece: Piece) {
  require syntax.is_valid(piece)
  claim consists_of(spelled(piece), syntax.words_of(piece))

  spec words = syntax.words_of(piece)
  syntax.one_more_word([], [], words[0])
  if words.size > 1 { syntax.one_more_word(words[0], [words[0]], words[1]) }
  if words.size > 2 {
    syntax.one_more_word(words[0] + " " + words[1], [words[0], words[1]], words[2])
  }
}

proof fn one_more_piece(line: [u8], pieces: [Piece], at: Int) {
  require 0 <= at < pieces.size,
    syntax.is_valid(pieces[at]),
    consists_of(line, syntax.words_of_all(pieces[..at]))
  claim consists_of(line + spelled(pieces[at]), syntax.words_of_all(pieces[..at + 1]))
  claim consists_of(line + " " + spelled(pieces[at]), syntax.words_of_all(pieces[..at + 1]))

  spec before = syntax.words_of_all(pieces[..at])
  spelled_has_its_words(pieces[at])
  syntax.texts_join(line, before, " ", [])
}

proof fn total_ends_the_line(line: [u8], words: [List<u8>], total: Total) {
  require consists_of(line, words), syntax.is_code(total.currency)

  spec amount = syntax.amount_word(total.amount)
  claim consists_of(
    line + " " + total.currency + amount + " END",
    words + syntax.words_of_total(total),
  )

  syntax.one_more_word(line + " " + total.currency, words + [total.currency[..]], amount)
  syntax.one_more_word(
    line + " " + total.currency + amount,
    words + [total.currency[..]] + [amount],
    "END",
  )
}

proof fn breaks_are_skipped(text: [u8], wrapped: [u8]) {
  require breaks_only_at_spaces(text, wrapped)
  claim breaks_only_at_spaces(syntax.after_spaces(text), syntax.after_spaces(wrapped))
}

proof fn breaks_keep_the_words(text: [u8], wrapped: [u8], words: [List<u8>], rest: [u8]) {
  require breaks_only_at_spaces(text, wrapped), syntax.after_words(text, words) == rest
  require every word in words { syntax.has_no_spaces(word) }
  claim syntax.after_words(wrapped, words) is some(other) and breaks_only_at_spaces(rest, other)

  if words.last() is some(last)
      and syntax.after_words(text, words[..words.size - 1]) is some(before) {
    breaks_keep_the_words(text, wrapped, words[..words.size - 1], before)
    if syntax.after_words(wrapped, words[..words.size - 1]) is some(other) {
      prove other[..last.size] == last
      breaks_are_skipped(before[last.size..], other[last.size..])
    }
  }
}

proof fn words_have_no_spaces(pieces: [Piece]) {
  require syntax.are_valid(pieces)
  claim every word in syntax.words_of_all(pieces) { syntax.has_no_spaces(word) }

  if pieces.last() is some(last) { words_have_no_spaces(pieces[..pieces.size - 1]) }
}

pub proof fn breaks_keep_the_pieces(text: [u8], wrapped: [u8], pieces: [Piece], total: Total) {
  require breaks_only_at_spaces(text, wrapped), syntax.spells_with_total(text, pieces, total)
  claim syntax.spells_with_total(wrapped, pieces, total)

  words_have_no_spaces(pieces)
  breaks_keep_the_words(
    syntax.after_spaces(text),
    syntax.after_spaces(wrapped),
    syntax.words_of_all(pieces) + syntax.words_of_total(total),
    [],
  )
}

proof fn break_keeps_utf8(text: [u8], at: Int) {
  require is_utf8(text), 0 <= at < text.size, text[at] < 128
  claim is_utf8(text.with_item_at(at, '\n'))
}
