// A reading is what the library returns: what one division of a line means for the passenger. A
// flight is known by its index in the itinerary.
//
// A backend may change a reading and pass it back, and a value outside its type's range would abort
// the backend. So indexes and amounts have no range here, and assembly.stet claims their limits.

import ./booking { Details, Flight }
import ./dialect { Carrier, City, Currency, Money }

// A flight, as the line gives it. At a connection the passenger only changes planes.
pub data Leg { carrier: Carrier, from: City, to: City, is_connection: Bool }

// A stretch that the passenger crosses overland, before the flight `next_flight`. It's either
// inside a journey or between two.
pub data Gap { from: City, to: City, next_flight: Int, is_in_fare: Bool }

// One fare, and the flights that it covers, in order. Those skip any side trip on the way.
pub data Journey {
  from: City,
  to: City,
  flights: List<Int>,
  // This is empty if the line gives none.
  fare_name: Text,
  amount: Money,
  is_side_trip: Bool,
}

// An amount that's charged for one flight, on top of its fare.
pub data Surcharge { flight: Int, amount: Money }

// An explained line. Each list is in the line's order, so a side trip's journeys come before the
// journey that it interrupts.
pub data Reading {
  // There's one for each flight of the itinerary.
  legs: List<Leg> = [],
  gaps: List<Gap> = [],
  journeys: List<Journey> = [],
  surcharges: List<Surcharge> = [],
  currency: Currency,
  total: Money,
  // The line with spaces between its pieces. Written this way, it's never ambiguous, except
  // that spaces don't tell a fare named Q from a surcharge.
  spaced_line: Text,
}

// What the fares and surcharges add up to, in hundredths.
pub spec fn Reading.charged(self) -> Int {
  @journeys.sum(journey => journey.amount.units) + @surcharges.sum(extra => extra.amount.units)
}

pub spec fn Reading.has_no_negative_amount(self) -> Bool {
  @total >= 0
    and (every journey in @journeys { journey.amount >= 0 })
    and every extra in @surcharges { extra.amount >= 0 }
}

pub spec fn Reading.follows(self, itinerary: [Flight]) -> Bool {
  @legs.map(leg => Flight { from: leg.from, to: leg.to }) == itinerary
}

// How many times the fares list a flight.
pub spec fn times_listed(journeys: [Journey], flight: Int) -> Int {
  journeys.sum(journey => journey.flights.count(each => each == flight))
}

// Each flight is in exactly one fare, and no fare has a flight that doesn't exist.
pub spec fn Reading.pays_once_for_each_flight(self) -> Bool {
  every flight: Int {
    times_listed(@journeys, flight) == if 0 <= flight < @legs.size { 1 } else { 0 }
  }
}

pub spec fn Reading.lists_flights_in_order(self) -> Bool {
  every journey in @journeys { journey.flights.is_sorted() }
}

// Every fare covers a flight, and the passenger stops where its last one lands.
pub spec fn Reading.ends_no_fare_at_a_connection(self) -> Bool {
  every journey in @journeys { @is_stop(journey.flights.last()) }
}

pub spec fn Reading.is_stop(self, flight: Int?) -> Bool {
  flight is some(index) and @legs.get(index) is some(leg) and not leg.is_connection
}

// A gap is shown just where a flight leaves from somewhere other than where the last one landed.
pub spec fn Reading.shows_each_gap(self, itinerary: [Flight]) -> Bool {
  (every gap in @gaps { gap.is_in(itinerary) }) and every next in 1..@legs.size {
    @legs[next - 1].to == @legs[next].from or @gaps.any(gap => gap.next_flight == next)
  }
}

spec fn Gap.is_in(self, itinerary: [Flight]) -> Bool {
  @from != @to
    and itinerary.get(@next_flight - 1)?.to == @from
    and itinerary.get(@next_flight)?.from == @to
}

// It contradicts no carrier or fare name that's given.
pub spec fn Reading.agrees_with(self, details: [Details]) -> Bool {
  (every flight, leg in @legs { leg.agrees_with(details.get(flight)) })
    and every journey in @journeys { journey.agrees_with(details) }
}

pub spec fn Leg.agrees_with(self, details: Details?) -> Bool {
  given = details else return true
  (every carrier in given.carriers { carrier is none })
    or any carrier in given.carriers { carrier == @carrier }
}

pub spec fn Journey.agrees_with(self, details: [Details]) -> Bool {
  every flight in @flights {
    name = details.get(flight)?.fare_name
    not differ(name, @fare_name.bytes)
      and every other in @flights { not differ(name, details.get(other)?.fare_name) }
  }
}

// Whether both names are known, and aren't the same.
spec fn differ(first: [u8]?, second: [u8]?) -> Bool {
  first is some(one) and second is some(other) and one.size > 0 and other.size > 0 and one != other
}
