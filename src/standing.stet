// Which piece may come next in a line, given the fare names and carriers that the booking knows.

part proofs/standing

import ./agreement
import ./booking { Booking, Details, Flight }
import ./dialect { Carrier, Piece }
import ./route { Progress }
import ./rules

// A standing is hashed at every step, and optional indexes would slow down lines with no details.
const no_flight = -1

// The progress along the route, and the names that the fares still to come have to agree with.
pub type Standing {
  pub readonly progress: Progress = Progress.start(),
  // The current journey's latest flight that's given a name. Its others have that name, or none.
  named_flight: Int = no_flight,
  // The same for the journey that a side trip interrupts.
  interrupted: Int = no_flight,
}

pub fn Standing.start() -> Standing { Standing {} }

// Returns the standing after one more piece, or none if the route or the details rule it out.
pub fn Standing.after(self, piece: Piece, booking: Booking) -> Standing? {
  next = Standing { ..self, progress: try @progress.after(piece, booking) }
  match piece {
    :flight(hop) => next.with_flight(@progress.flown, hop.carrier, booking)
    :fare(fare) if not @allows_name(fare.name.bytes, booking) => none
    :fare(_) => Standing { ..next, named_flight: no_flight }
    :open_side_trip => Standing { ..next, named_flight: no_flight, interrupted: @named_flight }
    :close_side_trip => Standing { ..next, named_flight: @interrupted, interrupted: no_flight }
    :origin(_) | :gap(_) | :surcharge(_) => next
  }
}

pub spec fn standing_after(pieces: [Piece], booking: Booking) -> Standing? {
  last = pieces.last() else return Standing.start()
  (try standing_after(pieces[..pieces.size - 1], booking)).after(last, booking)
}

// Taking the pieces one at a time accepts just the lines that follow the rules and agree.
pub proof fn accepts_just_what_agrees(pieces: [Piece], booking: Booking) {
  claim (rules.follow(pieces, booking.itinerary()) and agreement.agree(pieces, booking.details()))
    == (standing_after(pieces, booking) is some(standing)
      and standing.progress.is_complete(booking))
  claim if agreement.are_blank(booking.details()) {
    (standing_after(pieces, booking) is not none)
      == rules.may_begin_line(pieces, booking.itinerary())
  }

  steps_keep_agreement(pieces, booking)
  route.agrees_with_the_rules(pieces, booking)
  if rules.may_begin_line(pieces, booking.itinerary()) {
    none_awaits_between_journeys(pieces, 0, booking.itinerary())
  }
}

fn Standing.with_flight(self, flight: Size, carrier: Carrier, booking: Booking) -> Standing? {
  given = booking.details_of(flight) else return self
  if given.has_carriers() and not given.carriers.has(carrier) { return none }
  if not @allows_name(given.fare_name, booking) { return none }
  if given.fare_name.is_empty() { self } else { Standing { ..self, named_flight: flight } }
}

// Whether the current journey may have a fare or a flight with this name, which may be empty.
fn Standing.allows_name(self, name: [u8], booking: Booking) -> Bool {
  given = booking.details_of(@named_flight) else return true
  name.is_empty() or given.fare_name == name
}
