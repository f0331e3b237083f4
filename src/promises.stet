// What `explain` and `explain_with_details` promise of each answer, for claims to use.

import ../fareline { Problem, Rivals }
import ./agreement
import ./assembly { assemble }
import ./booking { Booking, Details, Flight }
import ./dialect { Amount, Piece, Total }
import ./lattice
import ./meaning
import ./reading { Reading }
import ./rules
import ./syntax

// A reading is never a guess: it's of the only division that passes.
pub spec fn is_right_reading(found: Reading, line: [u8], booking: Booking) -> Bool {
  flaw_in(booking) is none and is_fair(found, line, booking) and any only: DividedLine {
    only.passes(line, booking)
      and only.is_shown_by(found, booking)
      and only.is_assembled_as(found, booking)
      and every other: DividedLine { other == only or not other.passes(line, booking) }
  }
}

// A problem blames what's really at fault, and a flaw in the booking comes before any in the line.
pub spec fn is_right_problem(problem: Problem, line: [u8], booking: Booking) -> Bool {
  if flaw_in(booking) is some(flaw) { return problem == flaw }
  match problem {
    :no_flights | :bad_flight(_) | :bad_detail(_) => false
    :no_total => none_passes(line, booking) and has_no_total(line)
    :unreadable(at) => none_passes(line, booking) and is_unreadable_at(at, line, booking)
    :disagreement(flight) => none_passes(line, booking) and first_disagrees(flight, line, booking)
    :wrong_total(stated) => none_passes(line, booking) and is_stated_total(stated, line, booking)
    :ambiguous(rivals) => both_pass(rivals, line, booking)
    // proved.stet claims that this comes only when the steps run out.
    :too_complex => true
  }
}

// What a passenger relies on in any reading that's shown, whatever the dialect's rules are.
pub spec fn is_fair(found: Reading, line: [u8], booking: Booking) -> Bool {
  found.charged() == found.total.units
    and found.has_no_negative_amount()
    and found.follows(booking.itinerary())
    and found.pays_once_for_each_flight()
    and found.lists_flights_in_order()
    and found.ends_no_fare_at_a_connection()
    and found.shows_each_gap(booking.itinerary())
    and found.agrees_with(booking.details())
    and syntax.without_spaces(found.spaced_line.bytes) == syntax.without_spaces(line)
    and every extra in found.surcharges { 0 <= extra.flight < booking.itinerary().size }
}

// A whole line, as one division and the total that comes after it.
pub data DividedLine { pieces: List<Piece>, total: Total }

pub spec fn DividedLine.is_spelled_by(self, text: [u8]) -> Bool {
  syntax.spells_with_total(text, @pieces, @total)
}

// The line spells it, it has no fare named Q unless the booking allows that, and its cities follow
// the itinerary.
spec fn DividedLine.fits(self, line: [u8], booking: Booking) -> Bool {
  @is_spelled_by(line)
    and syntax.are_allowed(@pieces, booking.allows_q)
    and rules.follow(@pieces, booking.itinerary())
}

// It fits, and agrees with the details of the first `count` flights.
spec fn DividedLine.agrees_up_to(self, count: Int, line: [u8], booking: Booking) -> Bool {
  0 <= count <= booking.details().size
    and @fits(line, booking)
    and agreement.agree(@pieces, booking.details()[..count])
}

// It fits, and agrees with all the details.
spec fn DividedLine.agrees(self, line: [u8], booking: Booking) -> Bool {
  @fits(line, booking) and agreement.agree(@pieces, booking.details())
}

// It fits and agrees, and its amounts add up to its total.
pub spec fn DividedLine.passes(self, line: [u8], booking: Booking) -> Bool {
  @agrees(line, booking) and dialect.sum_of(@pieces) == @total.amount.units
}

spec fn DividedLine.is_shown_by(self, found: Reading, booking: Booking) -> Bool {
  meaning.lists(found, @pieces, booking.itinerary())
    and found.currency == @total.currency
    and found.total == @total.amount
    and @is_spelled_by(found.spaced_line.bytes)
}

// The reading depends on nothing else, so two calls that choose one division return the same.
spec fn DividedLine.is_assembled_as(self, found: Reading, booking: Booking) -> Bool {
  booking.itinerary().size > 0
    and rules.follow(@pieces, booking.itinerary())
    and syntax.are_valid(@pieces)
    and syntax.is_code(@total.currency)
    and assemble(@pieces, @total, booking.itinerary()) returns _
    and assemble(@pieces, @total, booking.itinerary()) == found
}

// The first thing that's wrong with the booking itself.
pub spec fn flaw_in(booking: Booking) -> Problem? {
  if booking.itinerary().size == 0 { return :no_flights }
  if booking.itinerary().find_where(has_bad_code) is some(index) { return :bad_flight(index) }
  if booking.details().find_where(has_bad_detail) is some(index) { return :bad_detail(index) }
  none
}

spec fn has_bad_code(flight: Flight) -> Bool {
  not (syntax.is_code(flight.from) and syntax.is_code(flight.to))
}

spec fn has_bad_detail(given: Details) -> Bool {
  not syntax.is_fare_name(given.fare_name)
    or any carrier in given.carriers { carrier is some(code) and not syntax.is_carrier(code) }
}

spec fn none_passes(line: [u8], booking: Booking) -> Bool {
  every divided: DividedLine { not divided.passes(line, booking) }
}

spec fn has_no_total(line: [u8]) -> Bool {
  every cut in 0..=line.size { not syntax.has_total_at(line, cut) }
}

// No division fits, and this is as far as the line can be read.
spec fn is_unreadable_at(at: Int, line: [u8], booking: Booking) -> Bool {
  at < line.size
    and (every divided: DividedLine { not divided.fits(line, booking) })
    and any cut in 0..=line.size {
      syntax.has_total_at(line, cut) and lattice.is_furthest(at, line[..cut], booking)
    }
}

// Some division agrees up to this flight, and none agrees with this flight too.
spec fn first_disagrees(flight: Int, line: [u8], booking: Booking) -> Bool {
  flight < booking.details().size
    and (any divided: DividedLine { divided.agrees_up_to(flight, line, booking) })
    and every divided: DividedLine { not divided.agrees_up_to(flight + 1, line, booking) }
}

// Some division fits and agrees, and this is the total that the line states.
spec fn is_stated_total(stated: Amount, line: [u8], booking: Booking) -> Bool {
  any divided: DividedLine {
    divided.agrees(line, booking) and divided.total.amount == stated
  }
}

// The readings are fair, and are of two different divisions that pass.
spec fn both_pass(rivals: Rivals, line: [u8], booking: Booking) -> Bool {
  is_fair(rivals.first, line, booking)
    and is_fair(rivals.second, line, booking)
    and any first: DividedLine {
      any second: DividedLine {
        first != second
          and first.passes(line, booking)
          and second.passes(line, booking)
          and first.is_shown_by(rivals.first, booking)
          and second.is_shown_by(rivals.second, booking)
      }
    }
}
