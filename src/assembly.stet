// Turns a division into its reading.

part proofs/assembly

import ./booking { Flight }
import ./dialect { City, Crossing, Fare, Hop, Piece, Total }
import ./meaning
import ./reading { Gap, Journey, Leg, Reading, Surcharge, times_listed }
import ./receipt
import ./rules
import ./syntax

// The reading of a division's first pieces, and what the rest need to know of them.
type Draft {
  reading: Reading,
  // Where the passenger has got to.
  city: City,
  is_in_side_trip: Bool = false,
  // The flights that the next fare will cover.
  unpaid: List<Int> = [],
  // The main route's unpaid flights, while a side trip interrupts it.
  interrupted: List<Int> = [],
}

// The pieces are known to follow the itinerary, so only the claims need to see it.
pub fn assemble(pieces: [Piece], total: Total, itinerary: ProofOnly<[Flight]>) -> Reading {
  proved require itinerary.size > 0 and rules.follow(pieces, itinerary)
  proved require syntax.are_valid(pieces) and syntax.is_code(total.currency)
  claim syntax.spells_with_total(result.spaced_line.bytes, pieces, total)
  claim meaning.lists(result, pieces, itinerary) and result.currency == total.currency
  claim result.ends_no_fare_at_a_connection() and result.shows_each_gap(itinerary)
  claim result.follows(itinerary) and result.pays_once_for_each_flight()
  claim every extra in result.surcharges { 0 <= extra.flight < result.legs.size }
  claim result.has_no_negative_amount() and result.lists_flights_in_order()
  claim result.charged() == dialect.sum_of(pieces) and result.total == total.amount

  proof rules.each_comes_next(pieces, 0, itinerary)
  [:origin(origin), ..] = pieces else panic("a division begins with its first city")
  spaced_line = receipt.spaced_line(pieces, total)
  var draft = Draft {
    reading: Reading { currency: total.currency, total: total.amount, spaced_line },
    city: origin,
  }

  for at, piece in pieces {
    invariant meaning.lists(draft.reading, pieces[..at], itinerary)
    invariant draft.remembers(pieces[..at], itinerary)
    invariant draft.keeps_to_the_route(itinerary)
    invariant draft.ends_journeys_at_stops(pieces[..at])
    invariant draft.charges_each_once(pieces[..at])

    proof rules.each_comes_next(pieces, at, itinerary)
    prove pieces[..at + 1] == pieces[..at] + [piece] and pieces[..at + 1][..at] == pieces[..at]
    draft.add(piece)
  }

  draft.reading
}

// This and its helpers are inline so that the proof of `assemble` can see what they do.
inline fn Draft.add(edit self, piece: Piece) {
  proved require piece is not :fare(_) or @unpaid.size > 0
  proved require every flight in @unpaid { 0 <= flight < @reading.legs.size }

  match piece {
    :origin(_) => {}
    :flight(hop) => @add_leg(hop)
    :gap(crossing) => @add_gap(crossing)
    :surcharge(amount) => {
      @reading.surcharges.push(Surcharge { flight: @reading.legs.size - 1, amount })
    }
    :fare(fare) => @add_journey(fare)
    :open_side_trip | :close_side_trip => {
      @is_in_side_trip = piece is :open_side_trip
      swap(edit @unpaid, edit @interrupted)
    }
  }
}

inline fn Draft.add_leg(edit self, hop: Hop) {
  Hop { carrier, to, is_connection } = hop
  @unpaid.push(@reading.legs.size)
  @reading.legs.push(Leg { carrier, from: @city, to, is_connection })
  @city = to
}

inline fn Draft.add_gap(edit self, crossing: Crossing) {
  Crossing { to, is_in_fare } = crossing
  @reading.gaps.push(Gap { from: @city, to, next_flight: @reading.legs.size, is_in_fare })
  @city = to
}

inline fn Draft.add_journey(edit self, fare: Fare) {
  proved require @unpaid.size > 0 and every flight in @unpaid { 0 <= flight < @reading.legs.size }

  flights = replace(edit @unpaid, [])
  @reading.journeys.push(Journey {
    from: @reading.legs[flights[0]].from,
    to: @reading.legs[flights[flights.size - 1]].to,
    flights,
    fare_name: fare.name,
    amount: fare.amount,
    is_side_trip: @is_in_side_trip,
  })
}
