// Explains the fare calculation line of an air ticket, for a booking backend in C.

// A panic would end the backend, so every index and sum has to be proved in range.
must only panic explicitly

import ./src/agreement
import ./src/assembly { assemble }
import ./src/blame { Disagreement }
import ./src/booking { Booking, Details }
import ./src/budget { Budget, OutOfSteps }
import ./src/dialect { Amount, Piece, Total }
import ./src/lattice { Stuck }
import ./src/meaning
import ./src/price { BadReading }
import ./src/reading { Reading }
import ./src/receipt { TooNarrow }
import ./src/route { Flight }
import ./src/rules
import ./src/search
import ./src/syntax

// A value for `max_steps`. A line that takes them all may cost about a second.
export const default_max_steps = 1_000_000

// One flight of the itinerary, and what the booking knows of it.
pub data BookedFlight { flight: Flight, details: Details = Details {} }

// Two readings that both pass. There may be more.
pub data Rivals { first: Reading, second: Reading }

pub type Problem =
  | no_flights
  // The flight at this index has a city code that isn't three capital letters.
  | bad_flight(Size)
  // The line doesn't end with a currency, a total and END.
  | no_total
  // At this offset in bytes, the line stops following the dialect or the itinerary.
  | unreadable(Size)
  // Some readings follow the itinerary and agree with any details, but none of those adds up to
  // this, the stated total.
  | wrong_total(Amount)
  | ambiguous(Rivals)
  // `max_steps` ran out before the line was settled.
  | too_complex
  // The flight at this index is given a fare name or a carrier that the dialect doesn't allow.
  | bad_detail(Size)
  // Some readings follow the itinerary, but none agrees with the details. This is the lowest index
  // for which none agrees with those of the flights up to and including it.
  | disagreement(Size)

// Says what's wrong, in a sentence for a log or for staff.
export fn Problem.message(self) -> Text {
  match self {
    :no_flights => "the itinerary has no flights"
    :bad_flight(index) => "the flight at index {index} has a code that isn't three capital letters"
    :no_total => "the line doesn't end with a currency, a total and END"
    :unreadable(at) => "the line stops following the dialect or the itinerary at offset {at}"
    :wrong_total(total) => "no reading of the line adds up to {total}"
    :ambiguous(_) => "the line is ambiguous: more than one reading adds up to its total"
    :too_complex => "the line couldn't be settled within max_steps"
    :bad_detail(index) =>
      "the flight at index {index} has a fare name or carrier that the dialect doesn't allow"
    :disagreement(index) =>
      "the line disagrees with the fare name or carriers of the flight at index {index}"
  }
}

// One way to read a whole line. Only the claims use it.
data Division { pieces: List<Piece>, total: Total }

spec fn Division.is_spelled_by(self, text: [u8]) -> Bool {
  syntax.spells_with_total(text, @pieces, @total)
}

// The line spells it, it has no fare named Q unless that's allowed, and its cities follow the
// itinerary.
spec fn Division.fits(self, line: [u8], itinerary: [Flight], allows_q: Bool) -> Bool {
  @is_spelled_by(line)
    and syntax.are_allowed(@pieces, allows_q)
    and rules.follow(@pieces, itinerary)
}

// It fits, and its amounts add up to its total.
spec fn Division.passes(self, line: [u8], itinerary: [Flight], allows_q: Bool) -> Bool {
  @fits(line, itinerary, allows_q) and dialect.sum_of(@pieces) == @total.amount.units
}

// It passes, and agrees with the booking's details too.
spec fn Division.passes_with(self, line: [u8], booking: Booking) -> Bool {
  @passes(line, booking.itinerary, agreement.give_the_name_q(booking.details))
    and agreement.agree(@pieces, booking.details)
}

spec fn Division.is_shown_by(self, found: Reading, itinerary: [Flight]) -> Bool {
  meaning.lists(found, @pieces, itinerary)
    and found.currency == @total.currency
    and found.total == @total.amount
    and @is_spelled_by(found.spaced_line.bytes)
}

// The reading depends on nothing else, so two calls that choose one division return the same.
spec fn Division.is_assembled_as(self, found: Reading, itinerary: [Flight]) -> Bool {
  itinerary.size > 0
    and rules.follow(@pieces, itinerary)
    and syntax.are_valid(@pieces)
    and syntax.is_code(@total.currency)
    and assemble(@pieces, @total, itinerary) returns _
    and assemble(@pieces, @total, itinerary) == found
}

spec fn has_bad_code(flight: Flight) -> Bool {
  not (syntax.is_code(flight.from) and syntax.is_code(flight.to))
}

spec fn has_bad_detail(given: Details) -> Bool {
  not syntax.is_fare_name(given.fare_name)
    or any carrier in given.carriers { carrier is some(code) and not syntax.is_carrier(code) }
}

// What a passenger relies on in any reading that's shown, whatever the dialect's rules are.
spec fn is_fair(found: Reading, line: [u8], itinerary: [Flight]) -> Bool {
  found.charged() == found.total.units
    and found.has_no_negative_amount()
    and found.follows(itinerary)
    and found.pays_once_for_each_flight()
    and found.lists_flights_in_order()
    and found.ends_no_fare_at_a_connection()
    and found.shows_each_gap(itinerary)
    and syntax.without_spaces(found.spaced_line.bytes) == syntax.without_spaces(line)
    and every extra in found.surcharges { 0 <= extra.flight < itinerary.size }
}

// Returns the only reading of the line that follows the itinerary and adds up to the stated total.
// The line may hold any bytes. `max_steps` limits the time and memory that the call takes, apart
// from some time in proportion to the sizes of the line and the itinerary.
export fn explain(line: [u8], itinerary: [Flight], max_steps: Int = default_max_steps) -> Reading
    fails Problem {
  claim terminates
  claim never panics

  // A reading is never a guess.
  claim if succeeds {
    any only: Division {
      only.passes(line, itinerary, allows_q: false)
        and only.is_shown_by(result, itinerary)
        and only.is_assembled_as(result, itinerary)
        and every other: Division {
          other == only or not other.passes(line, itinerary, allows_q: false)
        }
    }
  }

  // A line is called ambiguous only if it is.
  claim if fails :ambiguous(rivals) {
    any first: Division {
      any second: Division {
        first != second
          and first.passes(line, itinerary, allows_q: false)
          and second.passes(line, itinerary, allows_q: false)
          and first.is_shown_by(rivals.first, itinerary)
          and second.is_shown_by(rivals.second, itinerary)
      }
    }
  }

  // Nor is a line refused if it has a reading, unless the steps run out or the itinerary is bad.
  claim if fails :no_total or fails :unreadable(_) or fails :wrong_total(_) {
    every division: Division { not division.passes(line, itinerary, allows_q: false) }
  }

  // A problem blames what's really at fault.
  claim (fails :no_flights) == itinerary.is_empty()
  claim (fails :bad_flight(_)) == itinerary.any(has_bad_code)
  claim if fails :bad_flight(index) { itinerary.find_where(has_bad_code) == index }
  claim not (fails :bad_detail(_) or fails :disagreement(_))
  claim if fails :no_total {
    every cut in 0..=line.size { not syntax.has_total_at(line, cut) }
  }

  claim if fails :unreadable(at) {
    at < line.size
      and every division: Division { not division.fits(line, itinerary, allows_q: false) }
  }

  claim if fails :unreadable(at) {
    any cut in 0..=line.size {
      syntax.has_total_at(line, cut)
        and lattice.is_furthest(at, line[..cut], itinerary, allows_q: false)
    }
  }

  claim if fails :wrong_total(stated) {
    any division: Division {
      division.fits(line, itinerary, allows_q: false) and division.total.amount == stated
    }
  }

  claim if succeeds { is_fair(result, line, itinerary) }
  claim if fails :ambiguous(rivals) {
    is_fair(rivals.first, line, itinerary) and is_fair(rivals.second, line, itinerary)
  }

  explain_with_details(line, itinerary.map(flight => BookedFlight { flight }), max_steps)
}

// This is `explain`, but a reading also has to agree with the fare names and carriers that are
// given. If none does, the line is read again about log2(flights) times to find the flight at
// fault, and those steps count toward `max_steps` too. A fare named Q is taken for a surcharge
// unless some flight is given that name.
export fn explain_with_details(
  line: [u8],
  flights: [BookedFlight],
  max_steps: Int = default_max_steps,
) -> Reading fails Problem {
  claim terminates
  claim never panics

  spec booking =
    Booking(flights.map(booked => booked.flight), flights.map(booked => booked.details))
  spec allows_q = agreement.give_the_name_q(booking.details)

  // A reading is never a guess.
  claim if succeeds {
    any only: Division {
      only.passes_with(line, booking)
        and only.is_shown_by(result, booking.itinerary)
        and only.is_assembled_as(result, booking.itinerary)
        and every other: Division { other == only or not other.passes_with(line, booking) }
    }
  }

  // A line is called ambiguous only if it is.
  claim if fails :ambiguous(rivals) {
    any first: Division {
      any second: Division {
        first != second
          and first.passes_with(line, booking)
          and second.passes_with(line, booking)
          and first.is_shown_by(rivals.first, booking.itinerary)
          and second.is_shown_by(rivals.second, booking.itinerary)
      }
    }
  }

  // Nor is a line refused if it has a reading, unless the steps run out or the booking is bad.
  claim if fails :no_total
      or fails :unreadable(_)
      or fails :disagreement(_)
      or fails :wrong_total(_) {
    every division: Division { not division.passes_with(line, booking) }
  }

  // A problem blames what's really at fault.
  claim (fails :no_flights) == flights.is_empty()
  claim (fails :bad_flight(_)) == booking.itinerary.any(has_bad_code)
  claim if fails :bad_flight(index) { booking.itinerary.find_where(has_bad_code) == index }
  claim (fails :bad_detail(_))
    == (booking.details.any(has_bad_detail) and not booking.itinerary.any(has_bad_code))
  claim if fails :bad_detail(index) { booking.details.find_where(has_bad_detail) == index }
  claim if fails :no_total {
    every cut in 0..=line.size { not syntax.has_total_at(line, cut) }
  }

  claim if fails :unreadable(at) {
    at < line.size
      and every division: Division { not division.fits(line, booking.itinerary, allows_q) }
  }

  claim if fails :unreadable(at) {
    any cut in 0..=line.size {
      syntax.has_total_at(line, cut)
        and lattice.is_furthest(at, line[..cut], booking.itinerary, allows_q)
    }
  }

  // Some division agrees up to the flight that's blamed, and none agrees with that flight too.
  claim if fails :disagreement(index) {
    index < flights.size and any division: Division {
      division.fits(line, booking.itinerary, allows_q)
        and agreement.agree(division.pieces, booking.details[..index])
    }
  }

  claim if fails :disagreement(index) {
    every division: Division {
      not (division.fits(line, booking.itinerary, allows_q)
        and agreement.agree(division.pieces, booking.details[..index + 1]))
    }
  }

  claim if fails :wrong_total(stated) {
    any division: Division {
      division.fits(line, booking.itinerary, allows_q)
        and agreement.agree(division.pieces, booking.details)
        and division.total.amount == stated
    }
  }

  // No reading that's shown is unfair, or contradicts a detail.
  claim if succeeds {
    is_fair(result, line, booking.itinerary) and result.agrees_with(booking.details)
  }

  claim if fails :ambiguous(rivals) {
    is_fair(rivals.first, line, booking.itinerary)
      and is_fair(rivals.second, line, booking.itinerary)
      and rivals.first.agrees_with(booking.details)
      and rivals.second.agrees_with(booking.details)
  }

  itinerary = flights.map(booked => booked.flight)
  details = flights.map(booked => booked.details)
  if itinerary.is_empty() { fail :no_flights }
  if itinerary.find_where(flight => not flight.has_valid_codes()) is some(index) {
    fail :bad_flight(index)
  }

  if details.find_where(given => not given.is_valid()) is some(index) { fail :bad_detail(index) }

  (body, total) = dialect.cut_total(line) else fail :no_total
  var budget = Budget(max_steps)
  divisions = {
    search.matching_divisions(
      blame.lattice_or_fault(body, Booking(itinerary, details), edit budget),
      total.amount.units,
      edit budget,
    )
  } catch e {
    match e {
      Stuck(stuck) => fail :unreadable(stuck.at)
      Disagreement(disagreement) => fail :disagreement(disagreement.flight)
      OutOfSteps(_) => fail :too_complex
    }
  }

  prove every pieces in divisions { Division { pieces, total }.passes_with(line, booking) }
  prove every pieces in divisions {
    every shown: Reading {
      if meaning.lists(shown, pieces, itinerary) { shown.agrees_with(details) }
    }
  } by {
    meaning.agrees_as_its_pieces_do(shown, pieces, itinerary, details)
  }

  match divisions {
    [] => fail :wrong_total(total.amount)
    [only] => assemble(only, total, proof_only(itinerary))
    [first, second, ..] => fail :ambiguous(Rivals {
      first: assemble(first, total, proof_only(itinerary)),
      second: assemble(second, total, proof_only(itinerary)),
    })
  }
}

// Returns a price for each flight, in the itinerary's order: its share of the fare that covers it,
// plus its own surcharges. A fare is shared equally, and any cents left over go to its earliest
// flights, one each, so the prices add up to the total. It never fails for a reading as `explain`
// or `explain_with_details` returned it.
export fn price_each_flight(explained: Reading) -> List<Amount> fails BadReading {
  claim terminates
  claim never panics

  claim succeeds == price.is_priceable(explained)
  claim if succeeds { result.size == explained.legs.size }
  claim if succeeds { result.sum(each => each.units) == explained.total.units }
  claim if succeeds { price.share_each_fare(result, explained) }

  price.by_flight(explained)
}

// Returns the reading's `spaced_line` in rows of at most `width` characters, with a line feed
// between rows. It never divides an amount or a city code, so it fails if the paper is too narrow
// for one. The reading's indexes and amounts make no difference.
export fn wrap_for_receipt(explained: Reading, width: Int) -> Text fails TooNarrow {
  claim terminates
  claim never panics

  spec line = explained.spaced_line.bytes
  claim if succeeds { receipt.breaks_only_at_spaces(line, result.bytes) }
  claim if succeeds { not receipt.has_run_over(max(width, 0), result.bytes, '\n') }
  claim if fails { receipt.has_run_over(max(width, 0), line, ' ') }
  claim if fails TooNarrow(narrow) { receipt.is_longest_word_size(narrow.needed, line) }

  // The receipt still spells the reading's pieces, so no amount or code is divided or lost.
  claim if succeeds {
    every division: Division {
      if division.is_spelled_by(line) { division.is_spelled_by(result.bytes) }
    }
  }

  wrapped = receipt.wrap(explained.spaced_line, width)
  prove every division: Division {
    if division.is_spelled_by(line) { division.is_spelled_by(wrapped.bytes) }
  } by {
    receipt.breaks_keep_the_pieces(line, wrapped.bytes, division.pieces, division.total)
  }

  wrapped
}
