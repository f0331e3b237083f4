// Claims about the library that are kept off its exports.

import ./fareline { explain, explain_with_details, price_each_flight }
import ./src/agreement
import ./src/booking { BookedFlight, Booking, Flight }
import ./src/budget { steps_asked }
import ./src/dialect { Piece }
import ./src/meaning
import ./src/price
import ./src/promises
import ./src/reading { Reading }

// `explain` gives up only when it has taken all its steps, and never takes more. On `explain`
// itself, a claim about calls makes Stet wrongly write in the C header that all its claims are
// weak.
pub fn explain_keeps_to_its_steps(line: [u8], itinerary: [Flight], max_steps: Int) -> Reading {
  claim if fails :too_complex {
    steps_asked() == max(max_steps, 0) + 1
  } else {
    steps_asked() <= max(max_steps, 0)
  }

  explain(line, itinerary, max_steps)
}

// The same goes with details, including the steps that it takes to find the flight at fault.
pub fn details_keep_to_the_steps(line: [u8], flights: [BookedFlight], max_steps: Int) -> Reading {
  claim if fails :too_complex {
    steps_asked() == max(max_steps, 0) + 1
  } else {
    steps_asked() <= max(max_steps, 0)
  }

  explain_with_details(line, flights, max_steps)
}

pub proof fn no_details_change_nothing(line: [u8], flights: [BookedFlight], max_steps: Int) {
  require agreement.are_blank(Booking(flights).details())

  spec itinerary = Booking(flights).itinerary()
  claim if explain(line, itinerary, max_steps) returns found {
    explain_with_details(line, flights, max_steps) == found
  }

  claim if explain(line, itinerary, max_steps) fails problem {
    explain_with_details(line, flights, max_steps) fails problem
  }

  prove itinerary.map(flight => BookedFlight { flight }) == flights
}

// Valid details that agree with the reading of `explain` give that same reading, unless they give
// the name Q or the steps run out.
pub proof fn agreeing_details_keep_the_reading(
  line: [u8],
  flights: [BookedFlight],
  found: Reading,
  max_steps: Int,
  other_max_steps: Int,
) {
  spec itinerary = Booking(flights).itinerary()
  spec details = Booking(flights).details()

  require if explain(line, itinerary, max_steps) returns plain { plain == found } else { false }
  require found.agrees_with(details), not agreement.give_the_name_q(details)

  claim if explain_with_details(line, flights, other_max_steps) returns checked { checked == found }
  claim if explain_with_details(line, flights, other_max_steps) fails problem {
    problem is :too_complex | :bad_detail(_)
  }

  prove every pieces: List<Piece> {
    if meaning.lists(found, pieces, itinerary) { agreement.agree(pieces, details) }
  } by {
    meaning.agrees_as_its_pieces_do(found, pieces, itinerary, details)
  }
}

// Every line that's explained has its prices, whether or not details were given.
pub proof fn explained_lines_are_priced(
  line: [u8],
  itinerary: [Flight],
  flights: [BookedFlight],
  max_steps: Int,
) {
  claim if explain(line, itinerary, max_steps) returns found { is_priced(found, itinerary.size) }
  claim if explain_with_details(line, flights, max_steps) returns found {
    is_priced(found, flights.size)
  }

  if explain(line, itinerary, max_steps) returns found {
    fair_readings_are_priced(found, line, Booking(itinerary.map(flight => BookedFlight { flight })))
  }

  if explain_with_details(line, flights, max_steps) returns found {
    // Details only choose among divisions, so this reading is as fair as any other.
    fair_readings_are_priced(found, line, Booking(flights))
  }
}

proof fn fair_readings_are_priced(found: Reading, line: [u8], booking: Booking) {
  require promises.is_fair(found, line, booking)
  claim is_priced(found, booking.itinerary().size)
}

spec fn is_priced(found: Reading, flight_count: Int) -> Bool {
  price_each_flight(found) returns prices
    and prices.size == flight_count
    and prices.sum(each => each.units) == found.total.units
    and price.share_each_fare(prices, found)
}
