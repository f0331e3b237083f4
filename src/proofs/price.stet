part of price

spec fn share_at(journey: Journey, place: Int) -> Int {
  claim if journey.amount >= 0 { result >= 0 }

  (cents, count) = (journey.amount.units, max(journey.flights.size, 1))
  cents / count + if place < cents % count { 1 } else { 0 }
}

// What the shares of a journey's first `places` flights add up to.
spec fn first_shares(journey: Journey, places: Int) -> Int {
  spec (cents, count) = (journey.amount.units, max(journey.flights.size, 1))
  claim if cents >= 0 and places >= 0 {
    result == places * (cents / count) + min(places, cents % count)
  }

  claim if cents >= 0 and places <= count { 0 <= result <= cents }
  claim if cents >= 0 and places == count { result == cents }

  if places <= 0 {
    0
  } else {
    first_shares(journey, places - 1) + share_at(journey, places - 1)
  }
}

// How much of that is for one flight.
spec fn first_shares_on(journey: Journey, places: Int, flight: Int) -> Int {
  if places <= 0 { return 0 }
  first_shares_on(journey, places - 1, flight)
    + if journey.flights.get(places - 1) == flight { share_at(journey, places - 1) } else { 0 }
}

spec fn fares_on(journeys: [Journey], flight: Int) -> Int {
  journeys.sum(journey => first_shares_on(journey, journey.flights.size, flight))
}

// A journey charges a flight nothing if it doesn't list it, and one share if it lists it once.
proof fn journey_charges_its_own(journey: Journey, places: Int, flight: Int) {
  require 0 <= places <= journey.flights.size
  decreases places

  spec times = journey.flights[..places].count(each => each == flight)
  claim if times == 0 { first_shares_on(journey, places, flight) == 0 }
  claim every place in 0..places {
    if journey.flights[place] == flight {
      times > 1
        or (times == 1 and first_shares_on(journey, places, flight) == share_at(journey, place))
    }
  }

  if places > 0 { journey_charges_its_own(journey, places - 1, flight) }
}

proof fn unlisted_flight_pays_nothing(journeys: [Journey], flight: Int) {
  require times_listed(journeys, flight) == 0
  decreases journeys.size
  claim fares_on(journeys, flight) == 0

  if journeys.last() is some(last) {
    unlisted_flight_pays_nothing(journeys[..journeys.size - 1], flight)
  }
}

proof fn flight_pays_one_share(journeys: [Journey], at: Int, place: Int) {
  require 0 <= at < journeys.size, 0 <= place < journeys[at].flights.size

  spec flight = journeys[at].flights[place]

  require times_listed(journeys, flight) <= 1

  claim fares_on(journeys, flight) == share_at(journeys[at], place)

  journey_charges_its_own(journeys[at], journeys[at].flights.size, flight)
  unlisted_flight_pays_nothing(journeys[..at], flight)
  unlisted_flight_pays_nothing(journeys[at + 1..], flight)
}

proof fn shares_add_up(journey: Journey, shares: [Int]) {
  require every place, cents in shares { cents == share_at(journey, place) }
  decreases shares.size
  claim shares.sum() == first_shares(journey, shares.size)

  if shares.size > 0 { shares_add_up(journey, shares[..shares.size - 1]) }
}

proof fn shares_are_even(journey: Journey, shares: [Int]) {
  require shares.size == journey.flights.size > 0, journey.amount >= 0
  require every place, cents in shares { cents == share_at(journey, place) }
  claim is_even_split(shares, journey.amount.units)

  shares_add_up(journey, shares)
}

proof fn each_fare_is_shared(prices: [Amount], explained: Reading) {
  require is_priceable(explained), prices.size == explained.legs.size
  require every i, price in prices {
    price.units == fares_on(explained.journeys, i) + surcharges_on(explained.surcharges, i)
  }

  claim share_each_fare(prices, explained)

  prove every at, journey in explained.journeys {
    is_even_split(
      journey.flights.map(flight => share_in(prices, explained, flight)),
      journey.amount.units,
    )
  } by {
    prove every place, flight in journey.flights {
      share_in(prices, explained, flight) == share_at(journey, place)
    } by {
      flight_pays_one_share(explained.journeys, at, place)
    }

    shares_are_even(journey, journey.flights.map(flight => share_in(prices, explained, flight)))
  }
}

proof fn fares_cover_real_flights(explained: Reading) {
  require explained.pays_once_for_each_flight()
  claim every journey in explained.journeys {
    every flight in journey.flights { 0 <= flight < explained.legs.size }
  } by {
    prove times_listed(explained.journeys, flight) > 0
  }
}
