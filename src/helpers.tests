// Short ways for tests to write itineraries, details, bookings and pieces.

import ./booking { BookedFlight, Details, Flight }
import ./dialect { City, Piece }

pub fn city(code: Str) -> City { [code[0], code[1], code[2]] }

// In "LON-NYC-BOS CHI-LON" there are three flights, and a gap between BOS and CHI.
pub fn itinerary(text: Str) -> List<Flight> {
  var flights = List<Flight>()
  for stretch in text.words() {
    cities = stretch.split('-').map(city)
    for i in 1..cities.size { flights.push(Flight { from: cities[i - 1], to: cities[i] }) }
  }

  flights
}

// Reads a word for each flight, as in "Y26 Y26:BA,AA :BA :", where the last gives nothing.
pub fn details(text: Str) -> List<Details> {
  var all = List<Details>()
  for word in text.words() {
    (name, carriers) = word.cut(':')
    var given = Details { fare_name: name.bytes }
    for i, code in (carriers else "").split(',').list() {
      if not code.is_empty() { given.carriers[i] = [code[0], code[1]] }
    }

    all.push(given)
  }

  all
}

// Pairs each flight with its details. Nothing is known of any flights after the last of those.
pub fn book(flights: [Flight], take known: List<Details>) -> List<BookedFlight> {
  from known

  List.filled_by(flights.size, i => {
    BookedFlight { flight: flights[i], details: known.get(i) else Details {} }
  })
}

// Books a route that's written as for `itinerary`, with what's given written as for `details`.
pub fn booked(route: Str, given: Str = "") -> List<BookedFlight> {
  book(itinerary(route), details(given))
}

// Reads pieces that have commas between them, as in "LON, BA NYC, Y 1.00".
pub fn pieces(text: Str) -> List<Piece> {
  text.split(',').map(part => {
    whole = dialect.candidates(part.trim(), allows_q: false)
      .filter(candidate => candidate.rest.is_empty())
    (whole.first() else panic("{part} isn't a piece")).piece
  })
}
