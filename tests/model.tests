// A slow, plain reader, written from README.md's account of the dialect. It lists every division of
// a line, and only then judges each as a whole. It calls none of the library's code.

type Kind = flight | connection | gap_in_fare | gap_between | surcharge | fare | open | close
data Token { kind: Kind, city: Text = "", name: Text = "", cents: Int = 0 }
data Division { tokens: List<Token> = [], rest: Text }

// `charges` has a line for each amount, with the flights that it covers, sorted.
pub data ModelReading { cents: Int, charges: List<Text> }

// Returns every reading of a line, without its total, that follows the itinerary.
pub fn readings(body: Str, flights: [(Text, Text)]) -> List<ModelReading> {
  (origin, rest) = city_at(body.trim()) else return []
  divisions(rest)
    .filter(tokens => follows(origin, tokens, flights) and is_well_formed(tokens))
    .map(tokens => ModelReading {
      cents: tokens.sum(token => token.cents),
      charges: charges(tokens),
    })
}

fn is_letter(byte: u8) -> Bool { 'A' <= byte <= 'Z' }

fn is_alphanumeric(word: Str) -> Bool { word.bytes.all(byte => is_letter(byte) or byte.is_digit()) }

fn cut(text: Str, size: Int) -> (Str, Str)? {
  if size > text.size { none } else { (text[..size], text[size..].trim()) }
}

fn city_at(text: Str) -> (Str, Str)? {
  (word, rest) = try cut(text, 3)
  if word.bytes.all(is_letter) { (word, rest) } else { none }
}

fn amount_at(text: Str) -> (Int, Str)? {
  (word, rest) = try cut(text, (try text.find('.')) + 3)
  cents = try word.replace(".", "").parse_digits(10)
  if word == "{cents / 100}.{(cents % 100).zero_pad(2)}" { (cents, rest) } else { none }
}

// Tries each prefix of the text as a carrier, a mark and a fare's name.
fn first_tokens(text: Str) -> List<(Token, Text)> {
  var found = List<(Token, Text)>()
  for size in 0..=8 {
    (word, rest) = cut(text, size) else continue
    if word == "(" { found.push((Token { kind: :open }, rest)) }
    if word == ")" { found.push((Token { kind: :close }, rest)) }

    is_carrier = size == 2 and is_alphanumeric(word) and word.bytes.any(is_letter)
    if city_at(rest) is some((city, after)) {
      if word == "//" { found.push((Token { kind: :gap_in_fare, city }, after)) }
      if word == "/-" { found.push((Token { kind: :gap_between, city }, after)) }
      if is_carrier { found.push((Token { kind: :flight, city }, after)) }
    }

    if is_carrier and rest.starts_with("X/") and city_at(rest[2..].trim()) is some((city, after)) {
      found.push((Token { kind: :connection, city }, after))
    }

    (cents, after) = amount_at(rest) else continue
    if word == "Q" {
      found.push((Token { kind: :surcharge, cents }, after))
    } else if size == 0 or (is_letter(word[0]) and is_alphanumeric(word)) {
      found.push((Token { kind: :fare, name: word, cents }, after))
    }
  }

  found
}

fn divisions(text: Str) -> List<List<Token>> {
  var whole = List<List<Token>>(), partial: List<Division> = [Division { rest: text }]
  while partial.pop() is some(division) {
    if division.rest.is_empty() { whole.push(division.tokens) }
    for (token, rest) in first_tokens(division.rest) {
      partial.push(Division { tokens: division.tokens + [token], rest })
    }
  }

  whole
}

fn Token.is_flown(self) -> Bool { @kind is :flight | :connection }

fn Token.is_gap(self) -> Bool { @kind is :gap_in_fare | :gap_between }

fn follows(origin: Str, tokens: [Token], flights: [(Text, Text)]) -> Bool {
  var here: Text = origin, fork = "", flown = List<(Text, Text)>(), came_by_air = false
  for token in tokens {
    if token.kind is :open { fork = here }
    if token.kind is :close and here != fork { return false }
    if token.is_gap() and (not came_by_air or token.city == here) { return false }
    if token.is_flown() { flown.push((here, token.city)) }
    if token.is_flown() or token.is_gap() { (here, came_by_air) = (token.city, token.is_flown()) }
  }

  came_by_air and flown == flights
}

// Returns each token's trip, which is 0 on the main route and counts up for the side trips.
fn trip_numbers(tokens: [Token]) -> List<Int> {
  List.filled_by(tokens.size, i => {
    opened = tokens[..=i].count(token => token.kind is :open)
    if opened == tokens[..i].count(token => token.kind is :close) { 0 } else { opened }
  })
}

fn is_well_formed(tokens: [Token]) -> Bool {
  brackets = tokens.filter(token => token.kind is :open | :close)
  if brackets.size % 2 != 0 { return false }
  for i, bracket in brackets {
    if (bracket.kind is :open) != (i % 2 == 0) { return false }
  }

  for i, token in tokens {
    has_flight = i > 0 and tokens[i - 1].kind is :flight | :connection | :surcharge
    if token.kind is :surcharge and not has_flight { return false }
  }

  trips = trip_numbers(tokens)
  for trip in 0..=brackets.size / 2 {
    var kinds = List<Kind>()
    for i, token in tokens {
      if trips[i] == trip and token.kind is not :surcharge | :open | :close {
        kinds.push(token.kind)
      }
    }

    if not is_run_of_journeys(kinds) or (trip > 0 and not kinds.has(:fare)) { return false }
  }

  true
}

fn is_run_of_journeys(kinds: [Kind]) -> Bool {
  var last: Kind = :fare
  for kind in kinds {
    is_between = last is :fare | :gap_between
    if kind is :fare and last is not :flight { return false }
    if (kind is :gap_between and not is_between) or (kind is :gap_in_fare and is_between) {
      return false
    }

    last = kind
  }

  last is :fare | :gap_between
}

// A flight is covered by the next fare in its own trip.
fn charges(tokens: [Token]) -> List<Text> {
  trips = trip_numbers(tokens)
  var lines = List<Text>(), covered = Map<Int, List<Int>>(), flown = 0
  for i, token in tokens {
    if token.is_flown() {
      var payer = i
      while tokens[payer].kind is not :fare or trips[payer] != trips[i] { payer += 1 }
      covered.get_or_insert(payer, []).push(flown)
      flown += 1
    }

    if token.kind is :surcharge { lines.push("surcharge {token.cents} on {flown - 1}") }
    if token.kind is :fare {
      lines.push("{token.name} {token.cents} {covered[i]} {trips[i] > 0}")
    }
  }

  lines.sorted()
}
