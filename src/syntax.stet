// How a line is written, for claims to use. It follows README.md's account of the dialect, and
// calls none of the code that reads or writes a line.

import ./dialect { Amount, Piece, Total }

pub const spaces = ascii_set(" \t\n\r\u{c}")

// Spaces may go between words, but never inside one. Each amount and each code is a word.
pub spec fn words_of(piece: Piece) -> [List<u8>] {
  match piece {
    :origin(city) => [city[..]]
    :flight(hop) if hop.is_connection => [hop.carrier[..], "X/", hop.to[..]]
    :flight(hop) => [hop.carrier[..], hop.to[..]]
    :gap(crossing) => [if crossing.is_in_fare { "//" } else { "/-" }, crossing.to[..]]
    :surcharge(amount) => ["Q", amount_word(amount)]
    :fare(fare) => [fare.name.bytes, amount_word(fare.amount)]
    :open_side_trip => ["("]
    :close_side_trip => [")"]
  }
}

pub spec fn amount_word(amount: Amount) -> [u8] { fixed_point_text(amount.units, 2) }

pub spec fn is_valid(piece: Piece) -> Bool {
  match piece {
    :origin(city) => is_code(city)
    :flight(hop) => is_carrier(hop.carrier) and is_code(hop.to)
    :gap(crossing) => is_code(crossing.to)
    :fare(fare) => is_fare_name(fare.name.bytes)
    :surcharge(_) | :open_side_trip | :close_side_trip => true
  }
}

spec fn is_capital(byte: u8) -> Bool { 'A' <= byte <= 'Z' }

spec fn is_alphanumeric(word: [u8]) -> Bool {
  every byte in word { is_capital(byte) or '0' <= byte <= '9' }
}

pub spec fn is_code(code: [u8; 3]) -> Bool {
  is_capital(code[0]) and is_capital(code[1]) and is_capital(code[2])
}

pub spec fn is_carrier(code: [u8; 2]) -> Bool {
  is_alphanumeric(code) and (is_capital(code[0]) or is_capital(code[1]))
}

pub spec fn is_fare_name(name: [u8]) -> Bool {
  name.size == 0
    or (name.size <= 8 and is_capital(name[0]) and is_alphanumeric(name) and name != "Q")
}

// What follows the word and any spaces after it, or none if the text doesn't begin with that word.
pub spec fn after_word(text: [u8], word: [u8]) -> [u8]? {
  (try text.strip_prefix(word)).trim_start_chars(spaces)
}

pub spec fn after_words(text: [u8], words: [List<u8>]) -> [u8]? {
  last = words.last() else return text
  after_word(try after_words(text, words[..words.size - 1]), last)
}

pub spec fn after_piece(text: [u8], piece: Piece) -> [u8]? {
  if is_valid(piece) { after_words(text, words_of(piece)) } else { none }
}
