// A slow, plain reader, written from README.md's account of the dialect. It lists every division of
// a line, and only then judges each as a whole. It uses the library's types, but none of its code.

import ../src/booking { Details }
import ../src/dialect { Money }
import ../src/reading { Gap, Journey, Leg, Reading, Surcharge }

type Kind = flight | connection | gap_in_fare | gap_between | surcharge | fare | open | close

// `name` is a flight's carrier, or a fare's name.
data Token { kind: Kind, city: Text = "", name: Text = "", cents: Int = 0 }

// The first tokens of what may become a division, and the text that's still to be cut.
data Beginning { tokens: List<Token> = [], rest: Text }

// Returns a reading for each division of the body that follows the itinerary. Each has the total
// that its own amounts come to. A fare may be named Q only if some flight is given that name.
pub fn readings(
  body: Str,
  currency: Str,
  flights: [(Text, Text)],
  is_q_given: Bool = false,
) -> List<Reading> {
  (origin, rest) = city_at(body.trim()) else return []
  divisions(rest, is_q_given)
    .filter(tokens => follows(origin, tokens, flights) and is_well_formed(tokens))
    .map(tokens => reading_of(origin, tokens, currency, flights))
}

// Returns whether a reading agrees with the details of the first flights.
pub fn agrees(reading: Reading, details: [Details]) -> Bool {
  for i, given in details {
    carriers = given.carriers.filter(carrier => carrier is not none)
    if not carriers.is_empty() and not carriers.has(reading.legs[i].carrier) { return false }
  }

  reading.journeys.all(journey => {
    var names = Set<List<u8>>()
    names.add(journey.fare_name.bytes)
    for flight in journey.flights {
      if flight < details.size { names.add(details[flight].fare_name) }
    }

    names.count(name => not name.is_empty()) <= 1
  })
}

// Returns the lowest N for which no reading agrees with the details of flights 0 to N.
pub fn disagreement(all: [Reading], details: [Details]) -> Int? {
  for last in 0..details.size {
    if not all.any(reading => agrees(reading, details[..=last])) { return last }
  }

  none
}

// Returns each flight's price in cents. A fare is dealt to its flights a cent at a time, like
// cards.
pub fn prices(reading: Reading) -> List<Int> {
  List.filled_by(reading.legs.size, flight => {
    var cents = 0
    for journey in reading.journeys {
      for cent in 0..journey.amount.units {
        if journey.flights[cent % journey.flights.size] == flight { cents += 1 }
      }
    }

    for extra in reading.surcharges {
      if extra.flight == flight { cents += extra.amount.units }
    }

    cents
  })
}

pub fn decimal(cents: Int) -> Text { "{cents / 100}.{(cents % 100).zero_pad(2)}" }

fn is_letter(byte: u8) -> Bool { 'A' <= byte <= 'Z' }

fn is_alphanumeric(word: Str) -> Bool { word.bytes.all(byte => is_letter(byte) or byte.is_digit()) }

fn cut(text: Str, size: Int) -> (Str, Str)? {
  if size > text.size { none } else { (text[..size], text[size..].trim()) }
}

fn city_at(text: Str) -> (Str, Str)? {
  (word, rest) = try cut(text, 3)
  if word.bytes.all(is_letter) { (word, rest) } else { none }
}

fn amount_at(text: Str) -> (Int, Str)? {
  (word, rest) = try cut(text, (try text.find('.')) + 3)
  cents = try word.replace(".", "").parse_digits(10)
  if word == decimal(cents) { (cents, rest) } else { none }
}

// Tries each prefix of the text as a carrier, a mark and a fare's name.
fn first_tokens(text: Str, is_q_given: Bool) -> List<(Token, Text)> {
  var found = List<(Token, Text)>()
  for size in 0..=8 {
    (word, rest) = cut(text, size) else continue
    if word == "(" { found.push((Token { kind: :open }, rest)) }
    if word == ")" { found.push((Token { kind: :close }, rest)) }

    is_carrier = size == 2 and is_alphanumeric(word) and word.bytes.any(is_letter)
    if city_at(rest) is some((city, after)) {
      if word == "//" { found.push((Token { kind: :gap_in_fare, city }, after)) }
      if word == "/-" { found.push((Token { kind: :gap_between, city }, after)) }
      if is_carrier {
        found.push((Token { kind: :flight, city, name: word }, after))
      }
    }

    if is_carrier and rest.starts_with("X/") and city_at(rest[2..].trim()) is some((city, after)) {
      found.push((Token { kind: :connection, city, name: word }, after))
    }

    (cents, after) = amount_at(rest) else continue
    if word == "Q" { found.push((Token { kind: :surcharge, cents }, after)) }
    if word == "Q" and not is_q_given { continue }
    if size == 0 or (is_letter(word[0]) and is_alphanumeric(word)) {
      found.push((Token { kind: :fare, name: word, cents }, after))
    }
  }

  found
}

fn divisions(text: Str, is_q_given: Bool) -> List<List<Token>> {
  var whole = List<List<Token>>(), unfinished: List<Beginning> = [Beginning { rest: text }]
  while unfinished.pop() is some(beginning) {
    if beginning.rest.is_empty() { whole.push(beginning.tokens) }
    for (token, rest) in first_tokens(beginning.rest, is_q_given) {
      unfinished.push(Beginning { tokens: beginning.tokens + [token], rest })
    }
  }

  whole
}

fn Token.is_flown(self) -> Bool { @kind is :flight | :connection }

fn Token.is_gap(self) -> Bool { @kind is :gap_in_fare | :gap_between }

fn follows(origin: Str, tokens: [Token], flights: [(Text, Text)]) -> Bool {
  var here: Text = origin, fork = "", flown = List<(Text, Text)>(), came_by_air = false
  for token in tokens {
    if token.kind is :open { fork = here }
    if token.kind is :close and here != fork { return false }
    if token.is_gap() and (not came_by_air or token.city == here) { return false }
    if token.is_flown() { flown.push((here, token.city)) }
    if token.is_flown() or token.is_gap() { (here, came_by_air) = (token.city, token.is_flown()) }
  }

  came_by_air and flown == flights
}

// Returns each token's trip, which is 0 on the main route and counts up for the side trips.
fn trip_numbers(tokens: [Token]) -> List<Int> {
  List.filled_by(tokens.size, i => {
    opened = tokens[..=i].count(token => token.kind is :open)
    if opened == tokens[..i].count(token => token.kind is :close) { 0 } else { opened }
  })
}

fn is_well_formed(tokens: [Token]) -> Bool {
  brackets = tokens.filter(token => token.kind is :open | :close)
  if brackets.size % 2 != 0 { return false }
  for i, bracket in brackets {
    if (bracket.kind is :open) != (i % 2 == 0) { return false }
  }

  for i, token in tokens {
    has_flight = i > 0 and tokens[i - 1].kind is :flight | :connection | :surcharge
    if token.kind is :surcharge and not has_flight { return false }
  }

  trips = trip_numbers(tokens)
  for trip in 0..=brackets.size / 2 {
    var kinds = List<Kind>()
    for i, token in tokens {
      if trips[i] == trip and token.kind is not :surcharge | :open | :close {
        kinds.push(token.kind)
      }
    }

    if not is_run_of_journeys(kinds) or (trip > 0 and not kinds.has(:fare)) { return false }
  }

  true
}

fn is_run_of_journeys(kinds: [Kind]) -> Bool {
  var last: Kind = :fare
  for kind in kinds {
    is_between = last is :fare | :gap_between
    if kind is :fare and last is not :flight { return false }
    if (kind is :gap_between and not is_between) or (kind is :gap_in_fare and is_between) {
      return false
    }

    last = kind
  }

  last is :fare | :gap_between
}

// A flight is covered by the next fare in its own trip. Returns the flights for each fare's token.
fn covered_flights(tokens: [Token]) -> Map<Int, List<Size>> {
  trips = trip_numbers(tokens)
  var covered = Map<Int, List<Size>>(), flown = 0
  for i, token in tokens {
    if not token.is_flown() { continue }
    var payer = i
    while tokens[payer].kind is not :fare or trips[payer] != trips[i] { payer += 1 }
    covered.get_or_insert(payer, []).push(flown)
    flown += 1
  }

  covered
}

fn code(word: Str) -> [u8; 3] { [word[0], word[1], word[2]] }

// The cities come from the itinerary, and the rest from the line.
fn reading_of(origin: Str, tokens: [Token], currency: Str, flights: [(Text, Text)]) -> Reading {
  cents = tokens.sum(token => token.cents)
  spaced = "{origin} {tokens.map(token => token.text()).join(" ")} {currency}{decimal(cents)} END"
  var reading = Reading {
    currency: code(currency),
    total: Money.units(cents),
    spaced_line: spaced.replace("( ", "(").replace(" )", ")"),
  }

  (trips, covered) = (trip_numbers(tokens), covered_flights(tokens))
  for i, token in tokens {
    flown = tokens[..i].count(each => each.is_flown())
    amount = Money.units(token.cents)
    match token.kind {
      :flight | :connection => reading.legs.push(Leg {
        carrier: [token.name[0], token.name[1]],
        from: code(flights[flown].0),
        to: code(flights[flown].1),
        is_connection: token.kind is :connection,
      })
      :gap_in_fare | :gap_between => reading.gaps.push(Gap {
        from: code(flights[flown - 1].1),
        to: code(flights[flown].0),
        next_flight: flown,
        is_in_fare: token.kind is :gap_in_fare,
      })
      :surcharge => reading.surcharges.push(Surcharge { flight: flown - 1, amount })
      :fare => reading.journeys.push(Journey {
        from: code(flights[covered[i][0]].0),
        to: code(flights[covered[i][covered[i].size - 1]].1),
        flights: covered[i],
        fare_name: token.name,
        amount,
        is_side_trip: trips[i] > 0,
      })
      :open | :close => {}
    }
  }

  reading
}

fn Token.text(self) -> Text {
  match @kind {
    :flight => "{@name} {@city}"
    :connection => "{@name} X/{@city}"
    :gap_in_fare => "//{@city}"
    :gap_between => "/-{@city}"
    :surcharge => "Q{decimal(@cents)}"
    :fare => "{@name} {decimal(@cents)}".trim()
    :open => "("
    :close => ")"
  }
}
