part of assembly

// What it keeps beside the reading is as the rules say.
spec fn Draft.remembers(self, pieces: [Piece], itinerary: [Flight]) -> Bool {
  (if pieces.size == 0 { itinerary.first()?.from } else { rules.last_city(pieces) }) == @city
    and @is_in_side_trip == (rules.trip(pieces) != 0)
    and @unpaid == rules.awaiting_fare(pieces, rules.trip(pieces))
    and @interrupted == if @is_in_side_trip { rules.awaiting_fare(pieces, 0) } else { [] }
}

// The legs are the itinerary's first flights, and the city changes between them only by a gap.
spec fn Draft.keeps_to_the_route(self, itinerary: [Flight]) -> Bool {
  flown = @reading.legs.size
  flown <= itinerary.size
    and @reading.follows(itinerary[..flown])
    and @reading.shows_each_gap(itinerary)
    and (@reading.legs.last()?.to == @city
      or (itinerary.get(flown)?.from == @city
        and (flown == 0 or @reading.gaps.last()?.next_flight == flown)))
}

spec fn Draft.ends_journeys_at_stops(self, pieces: [Piece]) -> Bool {
  @reading.ends_no_fare_at_a_connection()
    and @may_follow(rules.last_move(pieces, rules.trip(pieces)), @unpaid)
    and (not @is_in_side_trip or @may_follow(rules.last_move(pieces, 0), @interrupted))
}

// A trip has unpaid flights just while a journey is under way, and if its last move lets a fare
// come next, then the last of them lands at a stop.
spec fn Draft.may_follow(self, move: Piece?, unpaid: [Int]) -> Bool {
  may_end = move is some(:flight(hop)) and not hop.is_connection
  (unpaid.size > 0) == rules.is_under_way(move) and (not may_end or @reading.is_stop(unpaid.last()))
}

// Each amount so far has been charged, and each flight is in one fare or awaits one.
spec fn Draft.charges_each_once(self, pieces: [Piece]) -> Bool {
  flown = @reading.legs.size
  waiting = @unpaid + @interrupted
  @reading.charged() == dialect.sum_of(pieces)
    and @reading.has_no_negative_amount()
    and (flown > 0 or pieces.last() is not some(:flight(_) | :surcharge(_)))
    and (every extra in @reading.surcharges { 0 <= extra.flight < flown })
    and (every flight in waiting { 0 <= flight < flown })
    and (every flight: Int {
      times_listed(@reading.journeys, flight) + waiting.count(each => each == flight)
        == if 0 <= flight < flown { 1 } else { 0 }
    })
    and @reading.lists_flights_in_order()
    and @unpaid.is_sorted()
    and @interrupted.is_sorted()
}
