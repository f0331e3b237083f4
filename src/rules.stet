// The order in which pieces may come, for claims to use. It follows README.md, and judges each
// piece by looking back over those before it. It shares nothing with the running summary in
// route.stet.

import ./booking { Flight }
import ./dialect { City, Piece }

// Whether the pieces are a whole line for this itinerary, with every flight flown and paid for.
pub spec fn follow(pieces: [Piece], itinerary: [Flight]) -> Bool {
  may_begin_line(pieces, itinerary)
    and flight_count(pieces) == itinerary.size
    and trip(pieces) == 0
    and not is_under_way(last_move(pieces, 0))
}

pub spec fn may_begin_line(pieces: [Piece], itinerary: [Flight]) -> Bool {
  last = pieces.last() else return true
  before = pieces[..pieces.size - 1]
  may_begin_line(before, itinerary) and may_come_next(before, last, itinerary)
}

pub proof fn each_comes_next(pieces: [Piece], at: Int, itinerary: [Flight]) {
  require may_begin_line(pieces, itinerary), 0 <= at < pieces.size
  claim may_come_next(pieces[..at], pieces[at], itinerary)

  if at < pieces.size - 1 { each_comes_next(pieces[..pieces.size - 1], at, itinerary) }
}

pub spec fn may_come_next(before: [Piece], piece: Piece, itinerary: [Flight]) -> Bool {
  next = itinerary.get(flight_count(before))
  here = last_city(before) else return piece is :origin(city) and next?.from == city
  move = last_move(before, trip(before))

  match piece {
    :origin(_) => false
    :flight(hop) => next == Flight { from: here, to: hop.to }
    :gap(crossing) => crossing.to != here
      and next?.from == crossing.to
      and crossing.is_in_fare == is_under_way(move)
    :surcharge(_) => before.last() is some(:flight(_) | :surcharge(_))
    :fare(_) => move is some(:flight(hop)) and not hop.is_connection
    :open_side_trip => trip(before) == 0
    :close_side_trip => {
      outside = before_side_trip(before)
      trip(before) != 0
        and not is_under_way(move)
        and flight_count(before) > flight_count(outside)
        and last_city(outside) == here
    }
  }
}

pub spec fn flight_count(pieces: [Piece]) -> Int { pieces.count(piece => piece is :flight(_)) }

pub spec fn side_trip_count(pieces: [Piece]) -> Int {
  pieces.count(piece => piece is :open_side_trip)
}

// The trip that the pieces end in, which is 0 for the main route and counts up for the side trips.
pub spec fn trip(pieces: [Piece]) -> Int {
  claim 0 <= result <= side_trip_count(pieces)

  match pieces.last() {
    none | some(:close_side_trip) => 0
    some(:open_side_trip) => side_trip_count(pieces)
    else => trip(pieces[..pieces.size - 1])
  }
}

pub spec fn last_city(pieces: [Piece]) -> City? {
  match try pieces.last() {
    :origin(city) => city
    :flight(hop) => hop.to
    :gap(crossing) => crossing.to
    else => last_city(pieces[..pieces.size - 1])
  }
}

// The last flight, gap or fare in one trip.
pub spec fn last_move(pieces: [Piece], in_trip: Int) -> Piece? {
  claim if in_trip > side_trip_count(pieces) { result is none }

  last = try pieces.last()
  if trip(pieces) == in_trip and last is :flight(_) | :gap(_) | :fare(_) { return last }
  last_move(pieces[..pieces.size - 1], in_trip)
}

// Whether a journey awaits its fare after this move.
pub spec fn is_under_way(move: Piece?) -> Bool {
  move is some(:flight(_)) or (move is some(:gap(crossing)) and crossing.is_in_fare)
}

// The indexes of one trip's flights since its last fare. Its next fare covers just these.
pub spec fn awaiting_fare(pieces: [Piece], in_trip: Int) -> [Int] {
  claim if in_trip > side_trip_count(pieces) { result.size == 0 }

  last = pieces.last() else return []
  before = pieces[..pieces.size - 1]
  match last {
    :fare(_) if trip(pieces) == in_trip => []
    :flight(_) if trip(pieces) == in_trip => awaiting_fare(before, in_trip) + [flight_count(before)]
    else => awaiting_fare(before, in_trip)
  }
}

// The pieces before the last opening bracket.
pub spec fn before_side_trip(pieces: [Piece]) -> [Piece] {
  last = pieces.last() else return []
  before = pieces[..pieces.size - 1]
  if last is :open_side_trip { before } else { before_side_trip(before) }
}
