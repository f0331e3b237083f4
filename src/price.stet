// What each flight of a reading costs.

import ./dialect { Amount, Money }
import ./reading { Journey, Reading }

// The reading isn't as `explain` returned it. An amount covers no flight or one that doesn't exist,
// or the amounts don't add up to the total.
pub data BadReading {}

pub fn by_flight(explained: Reading) -> List<Amount> fails BadReading {
  if not can_be_priced(explained) { fail BadReading {} }

  var prices = List<Amount>.filled(explained.legs.size, 0)
  for journey in explained.journeys {
    for place, flight in journey.flights { prices[flight] += share(journey, place) }
  }

  for extra in explained.surcharges { prices[extra.flight] += extra.amount }
  prices
}

// A caller in C can fill in a reading as it likes.
fn can_be_priced(explained: Reading) -> Bool {
  flight_count = explained.legs.size
  fares = explained.journeys.sum(journey => i128(journey.amount.units))
  surcharges = explained.surcharges.sum(extra => i128(extra.amount.units))

  fares + surcharges == explained.total.units
    and explained.surcharges.all(extra => extra.flight < flight_count)
    and explained.journeys.all(journey => {
      not journey.flights.is_empty() and journey.flights.all(flight => flight < flight_count)
    })
}

// Returns the share of the flight at this place in the journey. Rounding each share alike would
// lose or invent cents, so those that are left over go to the earliest flights, one each.
fn share(journey: Journey, place: Size) -> Amount {
  require place < journey.flights.size

  (cents, count) = (journey.amount.units, journey.flights.size)
  Money.units(cents / count + if place < cents % count { 1 } else { 0 })
}
