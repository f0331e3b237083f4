// What each flight of a reading costs.

part proofs/price

import ./dialect { Amount, Money }
import ./reading { Journey, Reading, Surcharge, times_listed }

// The reading isn't as `explain` returned it. An amount is negative, or covers no flight or one
// that doesn't exist, or the amounts don't add up to the total. Or a flight isn't listed exactly
// once, or a fare's flights are out of order.
pub data BadReading {}

// Whether each fare is shared equally among its flights, as nearly as whole cents allow.
pub spec fn share_each_fare(prices: [Amount], explained: Reading) -> Bool {
  every journey in explained.journeys {
    is_even_split(
      journey.flights.map(flight => share_in(prices, explained, flight)),
      journey.amount.units,
    )
  }
}

// What's left of a flight's price without all of its own surcharges, in cents.
spec fn share_in(prices: [Amount], explained: Reading, flight: Int) -> Int {
  (prices.get(flight)?.units else 0) - surcharges_on(explained.surcharges, flight)
}

spec fn surcharges_on(surcharges: [Surcharge], flight: Int) -> Int {
  surcharges.sum(extra => if extra.flight == flight { extra.amount.units } else { 0 })
}

// The shares add up to the fare, each is less than a cent from its exact part, and none is more
// than an earlier one. That leaves only one way to split it.
spec fn is_even_split(shares: [Int], fare: Int) -> Bool {
  shares.sum() == fare
    and (every cents in shares { (cents - 1) * shares.size < fare < (cents + 1) * shares.size })
    and every place in 1..shares.size { shares[place] <= shares[place - 1] }
}

// Every amount is for flights that exist, none is negative, and they add up to the total. Each
// flight is listed once, and each fare has its flights in the itinerary's order.
pub spec fn is_priceable(explained: Reading) -> Bool {
  explained.charged() == explained.total.units
    and explained.has_no_negative_amount()
    and explained.pays_once_for_each_flight()
    and explained.lists_flights_in_order()
    and (every extra in explained.surcharges { 0 <= extra.flight < explained.legs.size })
    and every journey in explained.journeys { journey.flights.size > 0 }
}

pub fn by_flight(explained: Reading) -> List<Amount> fails BadReading {
  claim succeeds == is_priceable(explained)
  claim if succeeds { result.size == explained.legs.size }
  claim if succeeds { result.sum(price => price.units) == explained.total.units }
  claim if succeeds { share_each_fare(result, explained) }

  if not can_be_priced(explained) { fail BadReading {} }

  proof fares_cover_real_flights(explained)
  var prices = List<Amount>.filled(explained.legs.size, 0)
  for at, journey in explained.journeys {
    spec done = explained.journeys[..at]

    invariant prices.sum(price => price.units) == done.sum(each => each.amount.units)
    invariant every i, price in prices { price.units == fares_on(done, i) }

    for place, flight in journey.flights {
      invariant prices.sum(price => price.units)
        == done.sum(each => each.amount.units) + first_shares(journey, place)
      invariant every i, price in prices {
        price.units == fares_on(done, i) + first_shares_on(journey, place, i)
      }

      prices[flight] += share(journey, place)
    }
  }

  for at, extra in explained.surcharges {
    spec done = explained.surcharges[..at]

    invariant prices.sum(price => price.units)
      == explained.journeys.sum(each => each.amount.units) + done.sum(each => each.amount.units)
    invariant every i, price in prices {
      price.units == fares_on(explained.journeys, i) + surcharges_on(done, i)
    }

    prices[extra.flight] += extra.amount
  }

  proof each_fare_is_shared(prices, explained)
  prices
}

// A caller in C can fill in a reading as it likes.
fn can_be_priced(explained: Reading) -> Bool {
  claim result == is_priceable(explained)

  flight_count = explained.legs.size
  fares = explained.journeys.sum(journey => i128(journey.amount.units))
  surcharges = explained.surcharges.sum(extra => i128(extra.amount.units))

  fares + surcharges == explained.total.units
    and explained.surcharges.all(extra => extra.amount >= 0 and 0 <= extra.flight < flight_count)
    and explained.journeys.all(journey => {
      journey.amount >= 0 and not journey.flights.is_empty() and journey.flights.is_sorted()
    })
    and lists_each_flight_once(explained)
}

fn lists_each_flight_once(explained: Reading) -> Bool {
  claim result == explained.pays_once_for_each_flight()

  var is_listed = List.filled(explained.legs.size, false)
  for at, journey in explained.journeys {
    spec done = explained.journeys[..at]

    for place, flight in journey.flights {
      invariant every i: Int {
        times_listed(done, i) + journey.flights[..place].count(each => each == i)
          == if is_listed.get(i) == true { 1 } else { 0 }
      }

      // So a flight that's been seen already is listed at least twice.
      prove times_listed(explained.journeys, flight)
        > times_listed(done, flight) + journey.flights[..place].count(each => each == flight)
      if not 0 <= flight < is_listed.size or is_listed[flight] { return false }
      is_listed[flight] = true
    }
  }

  not is_listed.has(false)
}

// Returns the share of the flight at this place in the journey. Rounding each share alike would
// lose or invent cents, so those that are left over go to the earliest flights, one each.
fn share(journey: Journey, place: Size) -> Amount {
  require place < journey.flights.size, journey.amount >= 0
  claim result.units == share_at(journey, place)

  (cents, count) = (journey.amount.units, journey.flights.size)
  Money.units(cents / count + if place < cents % count { 1 } else { 0 })
}
