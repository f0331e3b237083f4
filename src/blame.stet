// Where a line has no division that agrees with the details, finds out what's at fault.

import ./agreement
import ./booking { Booking }
import ./budget { Budget, OutOfSteps }
import ./lattice { Lattice, Stuck }

// The first flight whose details, with those before it, leave the line with no division.
pub data Disagreement { flight: Size }

// This is `lattice.build`, except that it's only `Stuck` if no division follows the itinerary, and
// then at an offset that the details don't affect. A sound line is read just once.
pub fn lattice_or_fault(body: [u8], booking: Booking, edit budget: Budget) -> Lattice {
  require not booking.itinerary.is_empty()

  lattice.build(body, booking, edit budget) catch Stuck(stuck) {
    if booking.details.all(given => given.is_blank()) { fail stuck }

    // If the line is unreadable even with no details, this fails.
    _ = lattice.build(body, booking.with_first_details(0), edit budget)
    fail Disagreement { flight: first_disagreement(body, booking, edit budget) }
  }
}

// More details never allow more divisions, so it bisects. Where the line gets stuck wouldn't say
// which flight it is, since a fare's name may come long after its flights, and after a side trip's.
fn first_disagreement(body: [u8], booking: Booking, edit budget: Budget) -> Size {
  require not booking.itinerary.is_empty()

  // Some division agrees with the first `met` flights' details, and none with the first `unmet`.
  var met: Size = 0, unmet: Size = booking.details.size
  while unmet - met > 1 {
    middle = (met + unmet) / 2
    if can_divide(body, booking.with_first_details(middle), edit budget) {
      met = middle
    } else {
      unmet = middle
    }
  }

  met
}

fn can_divide(body: [u8], booking: Booking, edit budget: Budget) -> Bool {
  require not booking.itinerary.is_empty()

  _ = lattice.build(body, booking, edit budget) catch Stuck(_) { return false }
  true
}
