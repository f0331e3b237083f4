// Which piece may come next in a line, given the fare names and carriers that the booking knows.

part proofs/booking

import ./agreement
import ./dialect { Carrier, Piece }
import ./route { Flight, Progress }
import ./rules

// What the booking knows of one flight. An empty name is unknown, and so is the carrier if neither
// is given. A codeshare has two, and the line may show either.
pub data Details { fare_name: [u8] = [], carriers: [Carrier?; 2] = [none, none] }

fn Details.is_blank(self) -> Bool { @fare_name.is_empty() and not @has_carriers() }

pub fn Details.is_valid(self) -> Bool {
  dialect.is_fare_name(@fare_name)
    and @carriers.all(given => if given is some(code) { dialect.is_carrier(code) } else { true })
}

fn Details.has_carriers(self) -> Bool { @carriers[0] is not none or @carriers[1] is not none }

// One flight of the itinerary, and what the booking knows of it.
pub data BookedFlight { flight: Flight, details: Details = Details {} }

// The flights that a call was given, which it borrows as they are.
pub type Booking {
  flights: [BookedFlight],
  // Only this many of the first flights have their details checked.
  pub readonly detail_count: Size,
  // Whether a fare may be named Q. All the call's details decide that, even those that
  // `with_first_details` leaves out, so that fewer details never allow fewer divisions.
  pub readonly allows_q: Bool,
} where detail_count <= flights.size

// Claims see a booking as an itinerary, and the details of its first flights.
pub spec fn Booking.itinerary(self) -> [Flight] { @flights.map(booked => booked.flight) }

pub spec fn Booking.details(self) -> [Details] {
  @flights[..@detail_count].map(booked => booked.details)
}

pub fn Booking.new(flights: [BookedFlight]) -> Booking {
  claim result.itinerary().size == flights.size and result.details().size == flights.size
  claim every i, booked in flights {
    result.itinerary()[i] == booked.flight and result.details()[i] == booked.details
  }

  claim result.allows_q == agreement.give_the_name_q(result.details())

  allows_q = flights.any(booked => booked.details.fare_name == "Q")
  Booking { flights, detail_count: flights.size, allows_q }
}

pub fn Booking.with_first_details(self, count: Size) -> Booking {
  claim result.itinerary() == @itinerary() and result.allows_q == @allows_q
  claim result.details() == @details()[..min(count, @detail_count)]

  Booking { ..self, detail_count: min(count, @detail_count) }
}

pub fn Booking.has_details(self) -> Bool {
  claim result == not agreement.are_blank(@details())

  @flights[..@detail_count].any(booked => not booked.details.is_blank())
}

pub fn Booking.flight_count(self) -> Size { @flights.size }

pub fn Booking.flight(self, index: Int) -> Flight? {
  claim result == @itinerary().get(index)

  @flights.get(index)?.flight
}

fn Booking.details_of(self, index: Int) -> Details? {
  claim result == @details().get(index)

  @flights[..@detail_count].get(index)?.details
}

// A standing is hashed at every step, and optional indexes would slow down lines with no details.
const no_flight = -1

// The progress along the route, and the names that the fares still to come have to agree with.
pub type Standing {
  pub readonly progress: Progress = Progress.start(),
  // The current journey's latest flight that's given a name. Its others have that name, or none.
  named_flight: Int = no_flight,
  // The same for the journey that a side trip interrupts.
  interrupted: Int = no_flight,
}

pub fn Standing.start() -> Standing { Standing {} }

// Returns the standing after one more piece, or none if the route or the details rule it out.
pub fn Standing.after(self, piece: Piece, booking: Booking) -> Standing? {
  next = Standing { ..self, progress: try @progress.after(piece, booking) }
  match piece {
    :flight(hop) => next.with_flight(@progress.flown, hop.carrier, booking)
    :fare(fare) if not @allows_name(fare.name.bytes, booking) => none
    :fare(_) => Standing { ..next, named_flight: no_flight }
    :open_side_trip => Standing { ..next, named_flight: no_flight, interrupted: @named_flight }
    :close_side_trip => Standing { ..next, named_flight: @interrupted, interrupted: no_flight }
    :origin(_) | :gap(_) | :surcharge(_) => next
  }
}

pub spec fn standing_after(pieces: [Piece], booking: Booking) -> Standing? {
  last = pieces.last() else return Standing.start()
  (try standing_after(pieces[..pieces.size - 1], booking)).after(last, booking)
}

// Taking the pieces one at a time accepts just the lines that follow the rules and agree.
pub proof fn accepts_just_what_agrees(pieces: [Piece], booking: Booking) {
  claim (rules.follow(pieces, booking.itinerary()) and agreement.agree(pieces, booking.details()))
    == (standing_after(pieces, booking) is some(standing)
      and standing.progress.is_complete(booking))
  claim if agreement.are_blank(booking.details()) {
    (standing_after(pieces, booking) is not none)
      == rules.may_begin_line(pieces, booking.itinerary())
  }

  steps_keep_agreement(pieces, booking)
  route.agrees_with_the_rules(pieces, booking)
  if rules.may_begin_line(pieces, booking.itinerary()) {
    none_awaits_between_journeys(pieces, 0, booking.itinerary())
  }
}

fn Standing.with_flight(self, flight: Size, carrier: Carrier, booking: Booking) -> Standing? {
  given = booking.details_of(flight) else return self
  if given.has_carriers() and not given.carriers.has(carrier) { return none }
  if not @allows_name(given.fare_name, booking) { return none }
  if given.fare_name.is_empty() { self } else { Standing { ..self, named_flight: flight } }
}

// Whether the current journey may have a fare or a flight with this name, which may be empty.
fn Standing.allows_name(self, name: [u8], booking: Booking) -> Bool {
  given = booking.details_of(@named_flight) else return true
  name.is_empty() or given.fare_name == name
}
