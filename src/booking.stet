// What the backend knows of a ticket: its flights, and any of their fare names and carriers.

import ./agreement
import ./dialect { Carrier, City }

// One flight of the itinerary. If it leaves from somewhere other than where the last one landed,
// the passenger goes there overland.
pub data Flight { from: City, to: City }

pub fn Flight.has_valid_codes(self) -> Bool { dialect.is_code(@from) and dialect.is_code(@to) }

// What the booking knows of one flight. An empty name is unknown, and so is the carrier if neither
// is given. A codeshare has two, and the line may show either.
pub data Details { fare_name: [u8] = [], carriers: [Carrier?; 2] = [none, none] }

fn Details.is_blank(self) -> Bool { @fare_name.is_empty() and not @has_carriers() }

pub fn Details.is_valid(self) -> Bool {
  dialect.is_fare_name(@fare_name)
    and @carriers.all(given => if given is some(code) { dialect.is_carrier(code) } else { true })
}

pub fn Details.has_carriers(self) -> Bool { @carriers[0] is not none or @carriers[1] is not none }

// One flight of the itinerary, and what the booking knows of it.
pub data BookedFlight { flight: Flight, details: Details = Details {} }

// The flights that a call was given, which it borrows as they are.
pub type Booking {
  flights: [BookedFlight],
  // Only this many of the first flights have their details checked.
  pub readonly detail_count: Size,
  // Whether a fare may be named Q. All the call's details decide that, even those that
  // `with_first_details` leaves out, so that fewer details never allow fewer divisions.
  pub readonly allows_q: Bool,
} where detail_count <= flights.size

// Claims see a booking as an itinerary, and the details of its first flights.
pub spec fn Booking.itinerary(self) -> [Flight] { @flights.map(booked => booked.flight) }

pub spec fn Booking.details(self) -> [Details] {
  @flights[..@detail_count].map(booked => booked.details)
}

pub fn Booking.new(flights: [BookedFlight]) -> Booking {
  claim result.itinerary().size == flights.size and result.details().size == flights.size
  claim every i, booked in flights {
    result.itinerary()[i] == booked.flight and result.details()[i] == booked.details
  }

  claim result.allows_q == agreement.give_the_name_q(result.details())

  allows_q = flights.any(booked => booked.details.fare_name == "Q")
  Booking { flights, detail_count: flights.size, allows_q }
}

pub fn Booking.with_first_details(self, count: Size) -> Booking {
  claim result.itinerary() == @itinerary() and result.allows_q == @allows_q
  claim result.details() == @details()[..min(count, @detail_count)]

  Booking { ..self, detail_count: min(count, @detail_count) }
}

pub fn Booking.has_details(self) -> Bool {
  claim result == not agreement.are_blank(@details())

  @flights[..@detail_count].any(booked => not booked.details.is_blank())
}

pub fn Booking.flight_count(self) -> Size { @flights.size }

pub fn Booking.flight(self, index: Int) -> Flight? {
  claim result == @itinerary().get(index)

  @flights.get(index)?.flight
}

pub fn Booking.details_of(self, index: Int) -> Details? {
  claim result == @details().get(index)

  @flights[..@detail_count].get(index)?.details
}
