// What one division of a line means. A flight is known by its index in the itinerary.
//
// A backend may change a reading and pass it back, and a value outside its type's range would abort
// the backend. So indexes and amounts have no range here, and `assemble` claims their limits.

import ./booking { Details }
import ./dialect { Carrier, City, Currency, Money, Piece, Total }
import ./meaning
import ./receipt
import ./route { Flight, Progress }
import ./rules
import ./syntax

// A flight, as the line gives it. At a connection the passenger only changes planes.
pub data Leg { carrier: Carrier, from: City, to: City, is_connection: Bool }

// A stretch that the passenger crosses overland, before the flight `next_flight`. It's either
// inside a journey or between two.
pub data Gap { from: City, to: City, next_flight: Int, is_in_fare: Bool }

// One fare, and the flights that it covers, in order. Those skip any side trip on the way.
pub data Journey {
  from: City,
  to: City,
  flights: List<Int>,
  // This is empty if the line gives none.
  fare_name: Text,
  amount: Money,
  is_side_trip: Bool,
}

// An amount that's charged for one flight, on top of its fare.
pub data Surcharge { flight: Int, amount: Money }

// An explained line. Each list is in the line's order, so a side trip's journeys come before the
// journey that it interrupts.
pub data Reading {
  // There's one for each flight of the itinerary.
  legs: List<Leg> = [],
  gaps: List<Gap> = [],
  journeys: List<Journey> = [],
  surcharges: List<Surcharge> = [],
  currency: Currency,
  total: Money,
  // The line with spaces between its pieces. Written this way, it's never ambiguous, except
  // that spaces don't tell a fare named Q from a surcharge.
  spaced_line: Text,
}

// What the fares and surcharges add up to, in hundredths.
pub spec fn Reading.charged(self) -> Int {
  @journeys.sum(journey => journey.amount.units) + @surcharges.sum(extra => extra.amount.units)
}

pub spec fn Reading.has_no_negative_amount(self) -> Bool {
  @total >= 0
    and (every journey in @journeys { journey.amount >= 0 })
    and every extra in @surcharges { extra.amount >= 0 }
}

pub spec fn Reading.follows(self, itinerary: [Flight]) -> Bool {
  @legs.map(leg => Flight { from: leg.from, to: leg.to }) == itinerary
}

// How many times the fares list a flight.
spec fn Reading.times_paid(self, flight: Int) -> Int {
  @journeys.sum(journey => journey.flights.count(each => each == flight))
}

// Each flight is in exactly one fare, and no fare has a flight that doesn't exist.
pub spec fn Reading.pays_once_for_each_flight(self) -> Bool {
  every flight: Int {
    @times_paid(flight) == if 0 <= flight < @legs.size { 1 } else { 0 }
  }
}

pub spec fn Reading.lists_flights_in_order(self) -> Bool {
  every journey in @journeys { journey.flights.is_sorted() }
}

// Every fare covers a flight, and the passenger stops where its last one lands.
pub spec fn Reading.ends_no_fare_at_a_connection(self) -> Bool {
  every journey in @journeys { @is_stop(journey.flights.last()) }
}

spec fn Reading.is_stop(self, flight: Int?) -> Bool {
  flight is some(index) and @legs.get(index) is some(leg) and not leg.is_connection
}

// A gap is shown just where a flight leaves from somewhere other than where the last one landed.
pub spec fn Reading.shows_each_gap(self, itinerary: [Flight]) -> Bool {
  (every gap in @gaps { gap.is_in(itinerary) }) and every next in 1..@legs.size {
    @legs[next - 1].to == @legs[next].from or @gaps.any(gap => gap.next_flight == next)
  }
}

spec fn Gap.is_in(self, itinerary: [Flight]) -> Bool {
  @from != @to
    and itinerary.get(@next_flight - 1)?.to == @from
    and itinerary.get(@next_flight)?.from == @to
}

// It contradicts no carrier or fare name that's given.
pub spec fn Reading.agrees_with(self, details: [Details]) -> Bool {
  (every flight, leg in @legs { leg.agrees_with(details.get(flight)) })
    and every journey in @journeys { journey.agrees_with(details) }
}

pub spec fn Leg.agrees_with(self, details: Details?) -> Bool {
  given = details else return true
  (every carrier in given.carriers { carrier is none })
    or any carrier in given.carriers { carrier == @carrier }
}

pub spec fn Journey.agrees_with(self, details: [Details]) -> Bool {
  every flight in @flights {
    name = details.get(flight)?.fare_name
    not differ(name, @fare_name.bytes)
      and every other in @flights { not differ(name, details.get(other)?.fare_name) }
  }
}

// Whether both names are known, and aren't the same.
spec fn differ(first: [u8]?, second: [u8]?) -> Bool {
  first is some(one) and second is some(other) and one.size > 0 and other.size > 0 and one != other
}

// It follows the route once more, to know where the side trips are.
pub fn assemble(pieces: [Piece], total: Total, itinerary: [Flight]) -> Reading {
  proved require rules.follow(pieces, itinerary)
  proved require syntax.are_valid(pieces) and syntax.is_code(total.currency)
  claim syntax.spells_with_total(result.spaced_line.bytes, pieces, total)
  claim meaning.lists(result, pieces, itinerary) and result.currency == total.currency
  claim result.ends_no_fare_at_a_connection() and result.shows_each_gap(itinerary)
  claim result.follows(itinerary) and result.pays_once_for_each_flight()
  claim every extra in result.surcharges { 0 <= extra.flight < result.legs.size }
  claim result.has_no_negative_amount() and result.lists_flights_in_order()
  claim result.charged() == dialect.sum_of(pieces) and result.total == total.amount

  spaced_line = receipt.spaced_line(pieces, total)
  var reading = Reading { currency: total.currency, total: total.amount, spaced_line }
  var progress = Progress.start(), city: City = [0; 3]

  // These are the flights that await a fare, and the main route's while a side trip interrupts it.
  var unpaid = List<Int>(), interrupted = List<Int>()

  for at, piece in pieces {
    invariant progress.sums_up(pieces[..at]) and reading.currency == total.currency

    // Each piece so far has its entry, and the flights that await a fare are as the rules say.
    invariant meaning.lists(reading, pieces[..at], itinerary)
    invariant unpaid == rules.awaiting_fare(pieces[..at], rules.trip(pieces[..at]))
    invariant interrupted
      == if progress.fork is none { [] } else { rules.awaiting_fare(pieces[..at], 0) }

    // A journey may end only at a stop, and the city changes between flights only by a gap.
    invariant reading.ends_no_fare_at_a_connection() and reading.shows_each_gap(itinerary)
    invariant if progress.journey is :may_end { reading.is_stop(unpaid.last()) }
    invariant if progress.fork?.journey is some(:may_end) { reading.is_stop(interrupted.last()) }
    invariant progress.city is none
      or reading.legs.last()?.to == city
      or (itinerary.get(progress.flown)?.from == city
        and (progress.flown == 0 or reading.gaps.last()?.next_flight == progress.flown))

    // Each amount so far has been charged, and each flight is in one fare or awaits one.
    invariant reading.charged() == dialect.sum_of(pieces[..at]) and reading.total == total.amount
    invariant progress.flown <= itinerary.size and reading.follows(itinerary[..progress.flown])
    invariant progress.city is none or progress.city == city
    invariant unpaid.is_empty() == (progress.journey is :not_begun)
    invariant interrupted.is_empty() == (progress.fork?.journey is none | some(:not_begun))
    invariant every flight in unpaid + interrupted { flight < reading.legs.size }
    invariant every flight: Int {
      reading.times_paid(flight) + (unpaid + interrupted).count(each => each == flight)
        == if 0 <= flight < reading.legs.size { 1 } else { 0 }
    }

    invariant reading.lists_flights_in_order() and unpaid.is_sorted() and interrupted.is_sorted()

    proof rules.each_comes_next(pieces, at, itinerary)
    proof route.step_keeps_the_rules(progress, pieces[..at], piece, itinerary)
    prove pieces[..at + 1] == pieces[..at] + [piece] and pieces[..at + 1][..at] == pieces[..at]
    progress = progress.after(piece, itinerary) else panic("a division follows the route")
    match piece {
      :origin(origin) => city = origin
      :flight(hop) => {
        unpaid.push(reading.legs.size)
        reading.legs.push(Leg {
          carrier: hop.carrier,
          from: city,
          to: hop.to,
          is_connection: hop.is_connection,
        })

        city = hop.to
      }
      :gap(crossing) => {
        next_flight = reading.legs.size
        reading.gaps.push(Gap {
          from: city,
          to: crossing.to,
          next_flight,
          is_in_fare: crossing.is_in_fare,
        })

        city = crossing.to
      }
      :surcharge(amount) => {
        reading.surcharges.push(Surcharge { flight: reading.legs.size - 1, amount })
      }
      :fare(fare) => {
        flights = replace(edit unpaid, [])
        reading.journeys.push(Journey {
          from: reading.legs[flights[0]].from,
          to: reading.legs[flights[flights.size - 1]].to,
          flights,
          fare_name: fare.name,
          amount: fare.amount,
          is_side_trip: progress.fork is not none,
        })
      }
      :open_side_trip | :close_side_trip => swap(edit unpaid, edit interrupted)
    }
  }

  if not progress.is_complete(itinerary) { panic("a division completes the route") }
  reading
}
