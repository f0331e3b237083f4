part of receipt

// A piece's words, with the spaces that a receipt has between them.
spec fn spelled(piece: Piece) -> [u8] {
  words = syntax.words_of(piece)
  match piece {
    :flight(hop) if hop.is_connection => words[0] + " " + words[1] + words[2]
    :flight(_) => words[0] + " " + words[1]
    :fare(fare) if fare.name.size > 0 => words[0] + " " + words[1]
    :fare(_) | :gap(_) | :surcharge(_) => words[0] + words[1]
    :origin(_) | :open_side_trip | :close_side_trip => words[0]
  }
}

proof fn spelled_has_its_words(piece: Piece) {
  require syntax.is_valid(piece)
  claim consists_of(spelled(piece), syntax.words_of(piece))

  spec words = syntax.words_of(piece)
  syntax.one_more_word([], [], words[0])
  if words.size > 1 { syntax.one_more_word(words[0], [words[0]], words[1]) }
  if words.size > 2 {
    syntax.one_more_word(words[0] + " " + words[1], [words[0], words[1]], words[2])
  }
}

proof fn one_more_piece(line: [u8], pieces: [Piece], at: Int) {
  require 0 <= at < pieces.size,
    syntax.is_valid(pieces[at]),
    consists_of(line, syntax.words_of_all(pieces[..at]))
  claim consists_of(line + spelled(pieces[at]), syntax.words_of_all(pieces[..at + 1]))
  claim consists_of(line + " " + spelled(pieces[at]), syntax.words_of_all(pieces[..at + 1]))

  spec before = syntax.words_of_all(pieces[..at])
  spec words = syntax.words_of(pieces[at])
  prove pieces[..at + 1] == pieces[..at] + [pieces[at]]
  prove syntax.words_of_all(pieces[..at + 1]) == before + words
  spelled_has_its_words(pieces[at])
  syntax.texts_join(line, before, spelled(pieces[at]), words)
  syntax.texts_join(line, before, " ", [])
  syntax.texts_join(line + " ", before, spelled(pieces[at]), words)
}

proof fn total_ends_the_line(line: [u8], words: [List<u8>], total: Total) {
  require consists_of(line, words), syntax.is_code(total.currency)

  spec amount = syntax.amount_word(total.amount)
  claim consists_of(
    line + " " + total.currency + amount + " END",
    words + syntax.words_of_total(total),
  )

  syntax.one_more_word(line, words, total.currency)
  syntax.one_more_word(line + " " + total.currency, words + [total.currency[..]], amount)
  syntax.one_more_word(
    line + " " + total.currency + amount,
    words + [total.currency[..]] + [amount],
    "END",
  )
}
