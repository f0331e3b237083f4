// How the pieces of a line are spelled. Spaces are optional, so the same bytes can often be read as
// several pieces, and nothing here chooses among them.
//
// A line is a body and then a total. A division is one way to cut the whole body into pieces, and
// is held as a list of them.

part proofs/dialect

import ./syntax { after_piece, after_word, amount_word, is_total }

// Three capital letters.
pub type City = [u8; 3]

// Two capital letters or digits, of which at least one is a letter.
pub type Carrier = [u8; 2]

// Three capital letters.
pub type Currency = [u8; 3]

// Use `Amount` for what's read from a line or worked out from it. Use `Money` in a reading, which a
// backend may change and pass back. There a negative `Amount` would abort the process.
pub type Money = Decimal(2)
pub type Amount = Money where it >= 0

// A flight as the line spells it, which doesn't say where it leaves from. A reading's `Leg` adds
// that, from the pieces before it.
pub data Hop { carrier: Carrier, to: City, is_connection: Bool }

// An overland stretch as the line spells it. A reading's `Gap` adds where it starts, and which
// flight comes next.
pub data Crossing { to: City, is_in_fare: Bool }

// A fare as the line spells it. A reading's `Journey` adds the flights that it covers.
pub data Fare { name: Text, amount: Amount }

pub type Piece =
  | origin(City)
  | flight(Hop)
  | gap(Crossing)
  | surcharge(Amount)
  | fare(Fare)
  | open_side_trip
  | close_side_trip

// A piece that some text may begin with, and the text that would be left after it.
pub data Candidate { piece: Piece, rest: [u8] }

// The end of a line, as in `USD450.00END`.
pub data Total { currency: Currency, amount: Amount }

const max_fare_name_size = 8
const digits = ascii_set("0123456789")
const digits_and_point = ascii_set("0123456789.")

// Returns what the piece adds to the total.
pub fn Piece.amount(self) -> Amount {
  match self {
    :surcharge(amount) => amount
    :fare(fare) => fare.amount
    :origin(_) | :flight(_) | :gap(_) | :open_side_trip | :close_side_trip => 0
  }
}

// What the pieces add up to, in hundredths.
pub spec fn sum_of(pieces: [Piece]) -> Int { pieces.sum(piece => piece.amount().units) }

// Whether these are the pieces that the text may begin with, all of them and once each.
pub spec fn are_candidates(found: [Candidate], text: [u8], allows_q: Bool) -> Bool {
  (every each in found { is_at_start(each, text) }) and every piece: Piece {
    found.count(each => each.piece == piece) == if may_begin(text, piece, allows_q) { 1 } else { 0 }
  }
}

// Returns each piece that the text may begin with. `allows_q` says whether a fare may be named Q.
pub fn candidates(text: [u8], allows_q: Bool) -> List<Candidate> {
  claim are_candidates(result, text, allows_q)

  var found = List<Candidate>()
  if read_code(text) is some((city, rest)) { found.push(Candidate { piece: :origin(city), rest }) }
  if read_flight(text) is some(flight) { found.push(flight) }
  if read_gap(text) is some(gap) { found.push(gap) }
  if read_surcharge(text) is some(surcharge) { found.push(surcharge) }
  if after(text, "(") is some(rest) { found.push(Candidate { piece: :open_side_trip, rest }) }
  if after(text, ")") is some(rest) { found.push(Candidate { piece: :close_side_trip, rest }) }

  for name_size in 0..max_fare_name_size + 1 {
    invariant every piece: Piece {
      is_to_come = piece is :fare(fare) and fare.name.size >= name_size
      found.count(each => each.piece == piece)
        == if is_to_come or not may_begin(text, piece, allows_q) { 0 } else { 1 }
    }

    if read_fare(text, name_size, allows_q) is some(fare) { found.push(fare) }
  }

  found
}

// Returns the part of the line before its total, and that total. A currency ends in a letter, so
// there's only one way to read it.
pub fn cut_total(line: [u8]) -> ([u8], Total)? {
  claim every pieces: List<Piece> {
    every total: Total {
      syntax.spells_with_total(line, pieces, total)
        == (result is some((body, stated)) and stated == total and syntax.spells(body, pieces))
    }
  } by {
    line_is_body_and_total(line, pieces, total)
  }

  claim if result is some((body, total)) {
    body.size < line.size and is_total(line[body.size..], total)
  } by {
    if result is some((body, total)) { total_reads_forward(line, body, total) }
  }

  claim every start in 0..=line.size {
    every total: Total {
      if is_total(line[start..], total) { result is not none }
    }
  } by {
    total_reads_backward(line, start, total)
  }

  before_end = (try line.trim_end().strip_suffix("END")).trim_end()
  last_other = try before_end.find_last_where(byte => not digits_and_point.has(byte))
  (amount, extra) = try read_amount(before_end[last_other + 1..])
  if not extra.is_empty() { return none }

  before_amount = before_end[..=last_other].trim_end()
  (currency, _) = try read_code(before_amount.last_items(3))
  (try before_amount.strip_suffix(currency), Total { currency, amount })
}

pub fn is_code(code: [u8; 3]) -> Bool { code.all(is_capital) }

pub fn is_carrier(code: Carrier) -> Bool { code.all(is_capital_or_digit) and code.any(is_capital) }

fn is_capital(byte: u8) -> Bool { byte is 'A'..='Z' }

fn is_capital_or_digit(byte: u8) -> Bool { is_capital(byte) or byte.is_digit() }

spec fn may_begin(text: [u8], piece: Piece, allows_q: Bool) -> Bool {
  after_piece(text, piece) is not none and syntax.is_allowed(piece, allows_q)
}

spec fn is_at_start(found: Candidate, text: [u8]) -> Bool {
  after_piece(text, found.piece) == found.rest
}

spec fn is_not_missed(piece: Piece, text: [u8], found: Candidate?) -> Bool {
  after_piece(text, piece) is none or found?.piece == piece
}

spec fn is_fare_with(piece: Piece, name_size: Int, allows_q: Bool) -> Bool {
  piece is :fare(fare) and fare.name.size == name_size and syntax.is_allowed(piece, allows_q)
}

// Each reader below skips the spaces after what it has read, so none begins at a space.

fn after(text: [u8], mark: [u8]) -> [u8]? {
  claim result == after_word(text, mark)

  (try text.strip_prefix(mark)).trim_start()
}

fn read_code(text: [u8]) -> ([u8; 3], [u8])? {
  claim if result is some((code, rest)) { syntax.is_code(code) and after_word(text, code) == rest }
  claim every code: [u8; 3] {
    if syntax.is_code(code) and text.starts_with(code) {
      result is some((found, _)) and found == code
    }
  }

  [a, b, c, ..] = text else return none
  if not is_code([a, b, c]) { return none }
  ([a, b, c], text[3..].trim_start())
}

fn read_carrier(text: [u8]) -> (Carrier, [u8])? {
  claim if result is some((code, rest)) {
    syntax.is_carrier(code) and after_word(text, code) == rest
  }

  claim every code: Carrier {
    if syntax.is_carrier(code) and text.starts_with(code) {
      result is some((found, _)) and found == code
    }
  }

  [a, b, ..] = text else return none
  if not is_carrier([a, b]) { return none }
  ([a, b], text[2..].trim_start())
}

// A leading zero is refused, or `Y2050.00` would be 50.00 under both the names Y2 and Y20, and no
// total could settle it.
fn read_amount(text: [u8]) -> (Amount, [u8])? {
  claim if result is some((amount, rest)) { after_word(text, amount_word(amount)) == rest }
  claim every amount: Amount {
    if text.starts_with(amount_word(amount)) { result is some((found, _)) and found == amount }
  }

  point = text.skip(0, digits)
  if point == 0 or (point > 1 and text[0] == '0') { return none }
  ['.', tenths, hundredths, ..] = text[point..] else return none
  if not tenths.is_digit() or not hundredths.is_digit() { return none }

  whole = try text[..point].parse_digits(10)
  cents = Int(tenths - '0') * 10 + Int(hundredths - '0')
  units = try (try whole.checked_mul(100)).checked_add(cents)
  proof has_one_spelling(text[..point], tenths, hundredths)
  prove text[..point + 3] == text[..point] + ['.', tenths, hundredths]
  prove text[..point + 3] == fixed_point_text(units, 2)
  (Money.units(units), text[point + 3..].trim_start())
}

fn read_flight(text: [u8]) -> Candidate? {
  claim if result is some(found) { found.piece is :flight(_) and is_at_start(found, text) }
  claim every piece: Piece {
    if piece is :flight(_) { is_not_missed(piece, text, result) }
  }

  (carrier, after_carrier) = try read_carrier(text)
  after_mark = after(after_carrier, "X/")
  (to, rest) = try read_code(after_mark else after_carrier)
  Candidate { piece: :flight(Hop { carrier, to, is_connection: after_mark is not none }), rest }
}

fn read_gap(text: [u8]) -> Candidate? {
  claim if result is some(found) { found.piece is :gap(_) and is_at_start(found, text) }
  claim every piece: Piece {
    if piece is :gap(_) { is_not_missed(piece, text, result) }
  }

  (to, rest) = try read_code(try (after(text, "//") else after(text, "/-")))
  Candidate { piece: :gap(Crossing { to, is_in_fare: text.starts_with("//") }), rest }
}

fn read_surcharge(text: [u8]) -> Candidate? {
  claim if result is some(found) { found.piece is :surcharge(_) and is_at_start(found, text) }
  claim every piece: Piece {
    if piece is :surcharge(_) { is_not_missed(piece, text, result) }
  }

  (amount, rest) = try read_amount(try after(text, "Q"))
  Candidate { piece: :surcharge(amount), rest }
}

fn read_fare(text: [u8], name_size: Size, allows_q: Bool) -> Candidate? {
  require name_size <= max_fare_name_size
  claim if result is some(found) {
    is_fare_with(found.piece, name_size, allows_q) and is_at_start(found, text)
  }

  claim every piece: Piece {
    if is_fare_with(piece, name_size, allows_q) { is_not_missed(piece, text, result) }
  }

  if name_size > text.size { return none }
  name = text[..name_size]
  if not may_name_a_fare(name, allows_q) { return none }

  (amount, rest) = try read_amount(text[name_size..].trim_start())
  Candidate { piece: :fare(Fare { name: try name.utf8(), amount }), rest }
}

// A fare named Q is spelled just like a surcharge, so it's only read where the booking allows it.
fn may_name_a_fare(name: [u8], allows_q: Bool) -> Bool {
  is_fare_name(name) and (allows_q or name != "Q")
}

// A fare needn't have a name.
pub fn is_fare_name(name: [u8]) -> Bool {
  first = name.first() else return true
  if name.size > max_fare_name_size { return false }
  is_capital(first) and name.all(is_capital_or_digit)
}
