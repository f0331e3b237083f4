// How a line is written, for claims to use. It follows README.md's account of the dialect, and
// calls none of the code that reads or writes a line.

part proofs/syntax

import ./dialect { Amount, Piece, Total }

pub const spaces = ascii_set(" \t\n\r\u{c}")

// Spaces may go between words, but never inside one. Each amount and each code is a word.
pub spec fn words_of(piece: Piece) -> [List<u8>] {
  match piece {
    :origin(city) => [city[..]]
    :flight(hop) if hop.is_connection => [hop.carrier[..], "X/", hop.to[..]]
    :flight(hop) => [hop.carrier[..], hop.to[..]]
    :gap(crossing) => [if crossing.is_in_fare { "//" } else { "/-" }, crossing.to[..]]
    :surcharge(amount) => ["Q", amount_word(amount)]
    :fare(fare) => [fare.name.bytes, amount_word(fare.amount)]
    :open_side_trip => ["("]
    :close_side_trip => [")"]
  }
}

pub spec fn amount_word(amount: Amount) -> [u8] {
  opaque

  claim result.size >= 4 and every byte in result { byte is '0'..='9' | '.' }

  fixed_point_text(amount.units, 2)
}

pub spec fn is_valid(piece: Piece) -> Bool {
  match piece {
    :origin(city) => is_code(city)
    :flight(hop) => is_carrier(hop.carrier) and is_code(hop.to)
    :gap(crossing) => is_code(crossing.to)
    :fare(fare) => is_fare_name(fare.name.bytes)
    :surcharge(_) | :open_side_trip | :close_side_trip => true
  }
}

spec fn is_capital(byte: u8) -> Bool { 'A' <= byte <= 'Z' }

spec fn is_alphanumeric(word: [u8]) -> Bool {
  every byte in word { is_capital(byte) or '0' <= byte <= '9' }
}

pub spec fn is_code(code: [u8; 3]) -> Bool {
  is_capital(code[0]) and is_capital(code[1]) and is_capital(code[2])
}

pub spec fn is_carrier(code: [u8; 2]) -> Bool {
  is_alphanumeric(code) and (is_capital(code[0]) or is_capital(code[1]))
}

pub spec fn is_fare_name(name: [u8]) -> Bool {
  name.size == 0 or (name.size <= 8 and is_capital(name[0]) and is_alphanumeric(name))
}

// A fare named Q has the same words as a surcharge, and only some calls allow one.
pub spec fn is_allowed(piece: Piece, allows_q: Bool) -> Bool {
  allows_q or not (piece is :fare(fare) and fare.name.bytes == "Q")
}

pub spec fn are_allowed(pieces: [Piece], allows_q: Bool) -> Bool {
  every piece in pieces { is_allowed(piece, allows_q) }
}

pub spec fn after_spaces(text: [u8]) -> [u8] { text.trim_start_chars(spaces) }

pub spec fn without_spaces(text: [u8]) -> [u8] { text.filter(byte => not spaces.has(byte)) }

pub spec fn has_no_spaces(word: [u8]) -> Bool {
  every byte in word { not spaces.has(byte) }
}

// What follows the word and any spaces after it, or none if the text doesn't begin with that word.
pub spec fn after_word(text: [u8], word: [u8]) -> [u8]? {
  claim if result is some(rest) {
    rest.size + word.size <= text.size and rest == text[text.size - rest.size..]
  }

  after_spaces(try text.strip_prefix(word))
}

pub spec fn after_words(text: [u8], words: [List<u8>]) -> [u8]? {
  claim if result is some(rest) {
    rest.size <= text.size and rest == text[text.size - rest.size..]
  }

  last = words.last() else return text
  after_word(try after_words(text, words[..words.size - 1]), last)
}

pub spec fn after_piece(text: [u8], piece: Piece) -> [u8]? {
  claim if result is some(rest) {
    rest.size < text.size and rest == text[text.size - rest.size..]
  }

  if is_valid(piece) { after_words(text, words_of(piece)) } else { none }
}

pub spec fn words_of_total(total: Total) -> [List<u8>] {
  [total.currency[..], amount_word(total.amount), "END"]
}

pub spec fn is_total(text: [u8], total: Total) -> Bool {
  is_code(total.currency)
    and after_words(text, words_of_total(total)) is some(rest)
    and rest.size == 0
}

pub spec fn has_total_at(line: [u8], cut: Int) -> Bool {
  0 <= cut <= line.size and any total: Total { is_total(line[cut..], total) }
}

// Whether the text is those words, each whole and in order, and nothing else but spaces.
pub spec fn consists_of(text: [u8], words: [List<u8>]) -> Bool {
  after_words(after_spaces(text), words) is some(rest) and rest.size == 0
}

pub spec fn words_of_all(pieces: [Piece]) -> [List<u8>] { pieces.flat_map(words_of) }

pub spec fn are_valid(pieces: [Piece]) -> Bool {
  every piece in pieces { is_valid(piece) }
}

// Whether a line without its total can be divided into these pieces.
pub spec fn spells(body: [u8], pieces: [Piece]) -> Bool {
  are_valid(pieces) and consists_of(body, words_of_all(pieces))
}

// Whether a whole line can be divided into these pieces and this total.
pub spec fn spells_with_total(line: [u8], pieces: [Piece], total: Total) -> Bool {
  are_valid(pieces)
    and is_code(total.currency)
    and consists_of(line, words_of_all(pieces) + words_of_total(total))
}
