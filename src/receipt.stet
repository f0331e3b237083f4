// Writes a line for a receipt, with spaces between its pieces and breaks only at those spaces.

import ./dialect { Piece, Total }

// A word of the line doesn't fit. This is the narrowest width that would do.
pub data TooNarrow { needed: Size }

// Writes the line with single spaces, in a way that has no other reading. No space is inside an
// amount or a code.
pub fn spaced_line(pieces: [Piece], total: Total) -> Text {
  var line = ""
  for piece in pieces {
    hugs_last = line.is_empty() or line.ends_with("(") or piece is :close_side_trip
    if not hugs_last { line.push(' ') }
    line.add(spelling(piece))
  }

  "{line} {letters(total.currency)}{total.amount} END"
}

fn spelling(piece: Piece) -> Text {
  match piece {
    :origin(city) => letters(city)
    :flight(hop) if hop.is_connection => "{letters(hop.carrier)} X/{letters(hop.to)}"
    :flight(hop) => "{letters(hop.carrier)} {letters(hop.to)}"
    :gap(crossing) if crossing.is_in_fare => "//{letters(crossing.to)}"
    :gap(crossing) => "/-{letters(crossing.to)}"
    :surcharge(amount) => "Q{amount}"
    :fare(fare) if fare.name.is_empty() => "{fare.amount}"
    :fare(fare) => "{fare.name} {fare.amount}"
    :open_side_trip => "("
    :close_side_trip => ")"
  }
}

fn letters(code: [u8]) -> Text { Text.from_latin1(code) }

// Turns spaces into line feeds, as late as it can, so that no row has more than `width` bytes.
pub fn wrap(text: Str, width: Int) -> Text {
  var wrapped = copy text.bytes, row_start = 0, word_start = 0
  for at, byte in text.bytes {
    if byte == ' ' { word_start = at + 1 }
    if at - row_start < width { continue }

    if word_start == row_start { fail TooNarrow { needed: longest_word_size(text) } }
    wrapped[word_start - 1] = '\n'
    row_start = word_start
  }

  wrapped.into_text() else panic("only spaces were replaced")
}

fn longest_word_size(text: Str) -> Size {
  var longest: Size = 0
  for word in text.split(' ') { longest = max(longest, word.size) }
  longest
}
