// Explains the fare calculation line of an air ticket, for a booking backend in C.
//
// A division is one way to cut the line, up to its total, into pieces. It passes if it follows the
// itinerary, agrees with any details and adds up to the total. A reading is what we return for one.

// A panic would end the backend, so every index and sum has to be proved in range.
must only panic explicitly

import ./src/assembly { assemble }
import ./src/blame { Disagreement }
import ./src/booking { BookedFlight, Booking, Flight }
import ./src/budget { Budget, OutOfSteps }
import ./src/dialect { Amount }
import ./src/lattice { Stuck }
import ./src/meaning
import ./src/price { BadReading }
import ./src/promises { DividedLine }
import ./src/reading { Reading }
import ./src/receipt { TooNarrow }
import ./src/search

// A value for `max_steps`. A line that takes them all may cost about a second.
export const default_max_steps = 1_000_000

// The readings of two divisions that both pass. There may be more.
pub data Rivals { first: Reading, second: Reading }

// Why a line has no reading. A division is one way to cut the line, up to its total, into pieces.
pub type Problem =
  | no_flights
  // The flight at this index has a city code that isn't three capital letters.
  | bad_flight(Size)
  // The line doesn't end with a currency, a total and END.
  | no_total
  // At this offset in bytes, the line stops following the dialect or the itinerary.
  | unreadable(Size)
  // Some divisions follow the itinerary and agree with any details, but none of those adds up to
  // this, the stated total.
  | wrong_total(Amount)
  // More than one division follows the itinerary, agrees with any details and adds up.
  | ambiguous(Rivals)
  // `max_steps` ran out before the line was settled.
  | too_complex
  // The flight at this index is given a fare name or a carrier that the dialect doesn't allow.
  | bad_detail(Size)
  // Some divisions follow the itinerary, but none agrees with the details. This is the lowest index
  // for which none agrees with those of the flights up to and including it.
  | disagreement(Size)

// Says what's wrong, in a sentence for a log or for staff.
export fn Problem.message(self) -> Text {
  // Backends already have these words, so they still say "reading" for a division.
  match self {
    :no_flights => "the itinerary has no flights"
    :bad_flight(index) => "the flight at index {index} has a code that isn't three capital letters"
    :no_total => "the line doesn't end with a currency, a total and END"
    :unreadable(at) => "the line stops following the dialect or the itinerary at offset {at}"
    :wrong_total(total) => "no reading of the line adds up to {total}"
    :ambiguous(_) => "the line is ambiguous: more than one reading adds up to its total"
    :too_complex => "the line couldn't be settled within max_steps"
    :bad_detail(index) =>
      "the flight at index {index} has a fare name or carrier that the dialect doesn't allow"
    :disagreement(index) =>
      "the line disagrees with the fare name or carriers of the flight at index {index}"
  }
}

// Returns the line's reading, if just one division follows the itinerary and adds up to the total.
// The line may hold any bytes. `max_steps` limits the time and memory that the call takes, apart
// from some time in proportion to the sizes of the line and the itinerary.
export fn explain(line: [u8], itinerary: [Flight], max_steps: Int = default_max_steps) -> Reading
    fails Problem {
  claim terminates
  claim never panics

  // It promises what `explain_with_details` does, for a booking with no details.
  spec booking = Booking(itinerary.map(flight => BookedFlight { flight }))
  claim if succeeds { promises.is_right_reading(result, line, booking) }
  claim if fails problem { promises.is_right_problem(problem, line, booking) }
  claim not (fails :bad_detail(_) or fails :disagreement(_))

  explain_with_details(line, itinerary.map(flight => BookedFlight { flight }), max_steps)
}

// This is `explain`, but a division also has to agree with the fare names and carriers that are
// given. If none does, the line is read again about log2(flights) times to find the flight at
// fault, and those steps count toward `max_steps` too. A fare named Q is taken for a surcharge
// unless some flight is given that name.
export fn explain_with_details(
  line: [u8],
  flights: [BookedFlight],
  max_steps: Int = default_max_steps,
) -> Reading fails Problem {
  claim terminates
  claim never panics

  // A reading is never a guess, and a problem blames what's really at fault.
  claim if succeeds { promises.is_right_reading(result, line, Booking(flights)) }
  claim if fails problem { promises.is_right_problem(problem, line, Booking(flights)) }

  if flights.is_empty() { fail :no_flights }
  if flights.find_where(booked => not booked.flight.has_valid_codes()) is some(index) {
    fail :bad_flight(index)
  }

  if flights.find_where(booked => not booked.details.is_valid()) is some(index) {
    fail :bad_detail(index)
  }

  booking = Booking(flights)
  prove promises.flaw_in(booking) is none
  (body, total) = dialect.cut_total(line) else fail :no_total
  var budget = Budget(max_steps)
  divisions = {
    search.matching_divisions(
      blame.lattice_or_fault(body, booking, edit budget),
      total.amount.units,
      edit budget,
    )
  } catch e {
    match e {
      Stuck(stuck) => fail :unreadable(stuck.at)
      Disagreement(disagreement) => fail :disagreement(disagreement.flight)
      OutOfSteps(_) => fail :too_complex
    }
  }

  spec itinerary = booking.itinerary()
  prove every pieces in divisions { DividedLine { pieces, total }.passes(line, booking) }
  prove every pieces in divisions {
    every shown: Reading {
      if meaning.lists(shown, pieces, itinerary) { shown.agrees_with(booking.details()) }
    }
  } by {
    meaning.agrees_as_its_pieces_do(shown, pieces, itinerary, booking.details())
  }

  match divisions {
    [] => fail :wrong_total(total.amount)
    [only] => assemble(only, total, proof_only(itinerary))
    [first, second, ..] => fail :ambiguous(Rivals {
      first: assemble(first, total, proof_only(itinerary)),
      second: assemble(second, total, proof_only(itinerary)),
    })
  }
}

// Returns a price for each flight, in the itinerary's order: its share of the fare that covers it,
// plus its own surcharges. A fare is shared equally, and any cents left over go to its earliest
// flights, one each, so the prices add up to the total. It never fails for a reading as `explain`
// or `explain_with_details` returned it.
export fn price_each_flight(explained: Reading) -> List<Amount> fails BadReading {
  claim terminates
  claim never panics

  claim succeeds == price.is_priceable(explained)
  claim if succeeds { result.size == explained.legs.size }
  claim if succeeds { result.sum(each => each.units) == explained.total.units }
  claim if succeeds { price.share_each_fare(result, explained) }

  price.by_flight(explained)
}

// Returns the reading's `spaced_line` in rows of at most `width` characters, with a line feed
// between rows. It never divides an amount or a city code, so it fails if the paper is too narrow
// for one. The reading's indexes and amounts make no difference.
export fn wrap_for_receipt(explained: Reading, width: Int) -> Text fails TooNarrow {
  claim terminates
  claim never panics

  spec line = explained.spaced_line.bytes
  claim if succeeds { receipt.breaks_only_at_spaces(line, result.bytes) }
  claim if succeeds { not receipt.has_run_over(max(width, 0), result.bytes, '\n') }
  claim if fails { receipt.has_run_over(max(width, 0), line, ' ') }
  claim if fails TooNarrow(narrow) { receipt.is_longest_word_size(narrow.needed, line) }

  // The receipt still spells the reading's pieces, so no amount or code is divided or lost.
  claim if succeeds {
    every divided: DividedLine {
      if divided.is_spelled_by(line) { divided.is_spelled_by(result.bytes) }
    }
  }

  wrapped = receipt.wrap(explained.spaced_line, width)
  prove every divided: DividedLine {
    if divided.is_spelled_by(line) { divided.is_spelled_by(wrapped.bytes) }
  } by {
    receipt.breaks_keep_the_pieces(line, wrapped.bytes, divided.pieces, divided.total)
  }

  wrapped
}
