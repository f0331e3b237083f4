// Where a line has no division that agrees with the details, finds out what's at fault.

import ./booking { Booking }
import ./budget { Budget, OutOfSteps }
import ./dialect { Piece }
import ./lattice { Lattice, Stuck }

// The first flight whose details, with those before it, leave the line with no division.
pub data Disagreement { flight: Size }

// Whether some division follows the itinerary, and agrees with the first `count` flights' details.
pub spec fn has_division(body: [u8], booking: Booking, count: Int) -> Bool {
  0 <= count <= booking.detail_count and any pieces: List<Piece> {
    lattice.is_division(pieces, body, booking.with_first_details(count))
  }
}

// This is `lattice.build`, except that it's only `Stuck` if no division follows the itinerary, and
// then at an offset that the details only affect by `allows_q`. A sound line is read just once.
pub fn lattice_or_fault(body: [u8], booking: Booking, edit budget: Budget) -> Lattice {
  proved require booking.itinerary().size > 0
  claim budget.is_kept(old budget, ran_out: fails OutOfSteps(_))

  claim if succeeds {
    every pieces: List<Piece> {
      result.times_held(pieces) == if lattice.is_division(pieces, body, booking) { 1 } else { 0 }
    }
  }

  claim if succeeds {
    any pieces: List<Piece> { lattice.is_division(pieces, body, booking) }
  }

  claim if fails Stuck(_) or fails Disagreement(_) {
    every pieces: List<Piece> { not lattice.is_division(pieces, body, booking) }
  }

  claim if fails Stuck(stuck) {
    stuck.at <= body.size
      and not has_division(body, booking, 0)
      and lattice.is_furthest(stuck.at, body, booking)
  }

  claim if fails Disagreement(fault) {
    fault.flight < booking.detail_count
      and has_division(body, booking, fault.flight)
      and not has_division(body, booking, fault.flight + 1)
  }

  lattice.build(body, booking, edit budget) catch Stuck(stuck) {
    if not booking.has_details() { fail stuck }

    // If the line is unreadable even with no details, this fails.
    _ = lattice.build(body, booking.with_first_details(0), edit budget)
    fail Disagreement { flight: first_disagreement(body, booking, edit budget) }
  }
}

// More details never allow more divisions, so it bisects. Where the line gets stuck wouldn't say
// which flight it is, since a fare's name may come long after its flights, and after a side trip's.
fn first_disagreement(body: [u8], booking: Booking, edit budget: Budget) -> Size {
  proved require booking.itinerary().size > 0
  proved require has_division(body, booking, 0)
    and not has_division(body, booking, booking.detail_count)
  claim budget.is_kept(old budget, ran_out: fails OutOfSteps(_))

  claim if succeeds {
    result < booking.detail_count
      and has_division(body, booking, result)
      and not has_division(body, booking, result + 1)
  }

  var met: Size = 0, unmet: Size = booking.detail_count
  while unmet - met > 1 {
    decreases unmet - met
    invariant budget.is_left_of(old budget) and met < unmet <= booking.detail_count

    // Some division agrees with the first `met` flights' details, and none with the first `unmet`.
    invariant has_division(body, booking, met) and not has_division(body, booking, unmet)

    middle = (met + unmet) / 2
    if can_divide(body, booking.with_first_details(middle), edit budget) {
      met = middle
    } else {
      unmet = middle
    }
  }

  met
}

fn can_divide(body: [u8], booking: Booking, edit budget: Budget) -> Bool {
  proved require booking.itinerary().size > 0
  claim budget.is_kept(old budget, ran_out: fails OutOfSteps(_))

  claim if succeeds {
    result == any pieces: List<Piece> { lattice.is_division(pieces, body, booking) }
  }

  _ = lattice.build(body, booking, edit budget) catch Stuck(_) { return false }
  true
}
