// Writes a line for a receipt, with spaces between its pieces and breaks only at those spaces.

part proofs/receipt

import ./dialect { Piece, Total }
import ./syntax { consists_of }

// A word of the line doesn't fit. This is the narrowest width that would do.
pub data TooNarrow { needed: Size }

// Writes the line with single spaces, in a way that has no other division unless a fare may be
// named Q. No space is inside an amount or a code.
pub fn spaced_line(pieces: [Piece], total: Total) -> Text {
  proved require syntax.are_valid(pieces) and syntax.is_code(total.currency)
  claim syntax.spells_with_total(result.bytes, pieces, total)

  var line = ""
  for at, piece in pieces {
    // The line so far is the words of the pieces so far, each of them whole.
    invariant consists_of(line.bytes, syntax.words_of_all(pieces[..at]))

    proof one_more_piece(line.bytes, pieces, at)
    hugs_last = line.is_empty() or line.ends_with("(") or piece is :close_side_trip
    if not hugs_last { line.push(' ') }
    line.add(spelling(piece))
  }

  proof total_ends_the_line(line.bytes, syntax.words_of_all(pieces), total)
  "{line} {letters(total.currency)}{total.amount} END"
}

fn spelling(piece: Piece) -> Text {
  proved require syntax.is_valid(piece)
  claim result.bytes == spelled(piece)

  match piece {
    :origin(city) => letters(city)
    :flight(hop) if hop.is_connection => "{letters(hop.carrier)} X/{letters(hop.to)}"
    :flight(hop) => "{letters(hop.carrier)} {letters(hop.to)}"
    :gap(crossing) if crossing.is_in_fare => "//{letters(crossing.to)}"
    :gap(crossing) => "/-{letters(crossing.to)}"
    :surcharge(amount) => "Q{amount}"
    :fare(fare) if fare.name.is_empty() => "{fare.amount}"
    :fare(fare) => "{fare.name} {fare.amount}"
    :open_side_trip => "("
    :close_side_trip => ")"
  }
}

fn letters(code: [u8]) -> Text {
  proved require every byte in code { byte < 128 }
  claim result.bytes == code

  Text.from_latin1(code)
}

// Nothing is lost, moved or divided: the only change is that some spaces become line feeds.
pub spec fn breaks_only_at_spaces(text: [u8], wrapped: [u8]) -> Bool {
  wrapped.size == text.size and every i in 0..text.size {
    wrapped[i] == text[i] or (text[i] == ' ' and wrapped[i] == '\n')
  }
}

// Whether more than `width` bytes in a row go by without the `separator`.
pub spec fn has_run_over(width: Int, text: [u8], separator: u8) -> Bool {
  any start in 0..text.size - width { is_run(text, start, start + width + 1, separator) }
}

pub spec fn is_longest_word_size(size: Int, text: [u8]) -> Bool {
  has_run_over(size - 1, text, ' ') and not has_run_over(size, text, ' ')
}

spec fn is_run(text: [u8], start: Int, end: Int, separator: u8) -> Bool {
  0 <= start and end <= text.size and every i in start..end { text[i] != separator }
}

// Turns spaces into line feeds, as late as it can, so that no row has more than `width` bytes.
pub fn wrap(text: Str, width: Int) -> Text {
  spec room = max(width, 0)
  claim if succeeds { breaks_only_at_spaces(text.bytes, result.bytes) }
  claim if succeeds { not has_run_over(room, result.bytes, '\n') }
  claim if fails { has_run_over(room, text.bytes, ' ') }
  claim if fails TooNarrow(narrow) { is_longest_word_size(narrow.needed, text.bytes) }

  var wrapped = copy text.bytes, row_start = 0, word_start = 0
  for at, byte in text.bytes {
    invariant 0 <= row_start <= word_start <= at and at - row_start <= room
    invariant is_run(text.bytes, word_start, at, ' ')
    invariant word_start == 0 or text.bytes[word_start - 1] == ' '
    invariant is_utf8(wrapped) and breaks_only_at_spaces(text.bytes, wrapped)

    // The rows that are finished all fit.
    invariant every start in 0..row_start { not is_run(wrapped, start, start + room + 1, '\n') }

    if byte == ' ' { word_start = at + 1 }
    if at - row_start < width { continue }

    if word_start == row_start { fail TooNarrow { needed: longest_word_size(text) } }
    proof break_keeps_utf8(wrapped, word_start - 1)
    wrapped[word_start - 1] = '\n'
    row_start = word_start
  }

  wrapped.into_text() else panic("only spaces were replaced")
}

fn longest_word_size(text: Str) -> Size {
  claim is_longest_word_size(result, text.bytes)

  var longest: Size = 0, word_start = 0
  for at, byte in text.bytes {
    invariant 0 <= word_start <= at
      and at - word_start <= longest
      and is_run(text.bytes, word_start, at, ' ')

    if byte == ' ' { word_start = at + 1 }
    longest = max(longest, at + 1 - word_start)
  }

  longest
}
