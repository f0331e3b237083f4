// What a reading has to say about the pieces of its line, for claims to use.

import ./dialect { Piece }
import ./reading { Reading }
import ./route { Flight }
import ./rules

// Whether the reading has an entry for each piece, in order, and no others.
pub spec fn lists(reading: Reading, pieces: [Piece], itinerary: [Flight]) -> Bool {
  reading.legs.size == rules.flight_count(pieces)
    and reading.gaps.size == gap_count(pieces)
    and reading.surcharges.size == surcharge_count(pieces)
    and reading.journeys.size == fare_count(pieces)
    and every at, piece in pieces { has_entry(reading, pieces[..at], piece, itinerary) }
}

pub spec fn has_entry(
  reading: Reading,
  before: [Piece],
  piece: Piece,
  itinerary: [Flight],
) -> Bool {
  flown = rules.flight_count(before)
  match piece {
    :flight(hop) => reading.legs.get(flown) is some(leg)
      and leg.carrier == hop.carrier
      and leg.from == rules.last_city(before)
      and leg.to == hop.to
      and leg.is_connection == hop.is_connection
    :gap(crossing) => reading.gaps.get(gap_count(before)) is some(gap)
      and gap.from == rules.last_city(before)
      and gap.to == crossing.to
      and gap.next_flight == flown
      and gap.is_in_fare == crossing.is_in_fare
    :surcharge(amount) => reading.surcharges.get(surcharge_count(before)) is some(surcharge)
      and surcharge.flight == flown - 1
      and surcharge.amount == amount
    :fare(fare) => reading.journeys.get(fare_count(before)) is some(journey)
      and journey.flights == rules.awaiting_fare(before, rules.trip(before))
      and journey.flights.first() is some(first)
      and itinerary.get(first)?.from == journey.from
      and journey.flights.last() is some(last)
      and itinerary.get(last)?.to == journey.to
      and journey.fare_name == fare.name
      and journey.amount == fare.amount
      and journey.is_side_trip == (rules.trip(before) != 0)
    :origin(_) | :open_side_trip | :close_side_trip => true
  }
}

spec fn gap_count(pieces: [Piece]) -> Int { pieces.count(piece => piece is :gap(_)) }

spec fn surcharge_count(pieces: [Piece]) -> Int { pieces.count(piece => piece is :surcharge(_)) }

spec fn fare_count(pieces: [Piece]) -> Int { pieces.count(piece => piece is :fare(_)) }
