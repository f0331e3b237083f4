// What a reading has to say about the pieces of its line, for claims to use.

import ./agreement
import ./booking { Details, Flight }
import ./dialect { Piece }
import ./reading { Reading }
import ./rules

// Whether the reading has an entry for each piece, in order, and no others.
pub spec fn lists(reading: Reading, pieces: [Piece], itinerary: [Flight]) -> Bool {
  reading.legs.size == rules.flight_count(pieces)
    and reading.gaps.size == gap_count(pieces)
    and reading.surcharges.size == surcharge_count(pieces)
    and reading.journeys.size == fare_count(pieces)
    and every at, piece in pieces { has_entry(reading, pieces[..at], piece, itinerary) }
}

pub spec fn has_entry(
  reading: Reading,
  before: [Piece],
  piece: Piece,
  itinerary: [Flight],
) -> Bool {
  flown = rules.flight_count(before)
  match piece {
    :flight(hop) => reading.legs.get(flown) is some(leg)
      and leg.carrier == hop.carrier
      and leg.from == rules.last_city(before)
      and leg.to == hop.to
      and leg.is_connection == hop.is_connection
    :gap(crossing) => reading.gaps.get(gap_count(before)) is some(gap)
      and gap.from == rules.last_city(before)
      and gap.to == crossing.to
      and gap.next_flight == flown
      and gap.is_in_fare == crossing.is_in_fare
    :surcharge(amount) => reading.surcharges.get(surcharge_count(before)) is some(surcharge)
      and surcharge.flight == flown - 1
      and surcharge.amount == amount
    :fare(fare) => reading.journeys.get(fare_count(before)) is some(journey)
      and journey.flights == rules.awaiting_fare(before, rules.trip(before))
      and journey.flights.first() is some(first)
      and itinerary.get(first)?.from == journey.from
      and journey.flights.last() is some(last)
      and itinerary.get(last)?.to == journey.to
      and journey.fare_name == fare.name
      and journey.amount == fare.amount
      and journey.is_side_trip == (rules.trip(before) != 0)
    :origin(_) | :open_side_trip | :close_side_trip => true
  }
}

// A reading agrees with the details just if its pieces do.
pub proof fn agrees_as_its_pieces_do(
  reading: Reading,
  pieces: [Piece],
  itinerary: [Flight],
  details: [Details],
) {
  require lists(reading, pieces, itinerary)
  claim reading.agrees_with(details) == agreement.agree(pieces, details)

  first_entries_agree(reading, pieces, pieces.size, itinerary, details)
}

proof fn first_entries_agree(
  reading: Reading,
  pieces: [Piece],
  count: Int,
  itinerary: [Flight],
  details: [Details],
) {
  require lists(reading, pieces, itinerary), 0 <= count <= pieces.size
  decreases count
  claim agreement.agree(pieces[..count], details)
    == ((every i, leg in reading.legs {
      i >= rules.flight_count(pieces[..count]) or leg.agrees_with(details.get(i))
    })
      and every i, journey in reading.journeys {
        i >= fare_count(pieces[..count]) or journey.agrees_with(details)
      })

  if count > 0 {
    spec before = pieces[..count - 1]
    first_entries_agree(reading, pieces, count - 1, itinerary, details)
    entry_agrees(reading, before, pieces[count - 1], itinerary, details)
  }
}

proof fn entry_agrees(
  reading: Reading,
  before: [Piece],
  piece: Piece,
  itinerary: [Flight],
  details: [Details],
) {
  require has_entry(reading, before, piece, itinerary)

  spec flown = rules.flight_count(before)
  claim agreement.agrees_next(before, piece, details) == match piece {
    :flight(_) => reading.legs[flown].agrees_with(details.get(flown))
    :fare(_) => reading.journeys[fare_count(before)].agrees_with(details)
    else => true
  }
}

spec fn gap_count(pieces: [Piece]) -> Int { pieces.count(piece => piece is :gap(_)) }

spec fn surcharge_count(pieces: [Piece]) -> Int { pieces.count(piece => piece is :surcharge(_)) }

spec fn fare_count(pieces: [Piece]) -> Int { pieces.count(piece => piece is :fare(_)) }
