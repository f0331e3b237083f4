// When pieces agree with a booking's details, for claims to use. It follows README.md, and judges
// each fare by all the flights that it covers. It shares no code with standing.stet.

import ./booking { Details }
import ./dialect { Carrier, Piece }
import ./rules

// Nothing is known of the flights past the end of `details`.
pub spec fn agree(pieces: [Piece], details: [Details]) -> Bool {
  claim result or not are_blank(details)

  last = pieces.last() else return true
  before = pieces[..pieces.size - 1]
  agree(before, details) and agrees_next(before, last, details)
}

// So if some division agrees up to a flight, and none with it, no earlier flight is at fault.
pub proof fn fewer_details_agree_too(pieces: [Piece], details: [Details], count: Int) {
  require 0 <= count <= details.size, agree(pieces, details)
  claim agree(pieces, details[..count])

  if pieces.size > 0 {
    fewer_details_agree_too(pieces[..pieces.size - 1], details, count)
  }
}

pub spec fn agrees_next(before: [Piece], piece: Piece, details: [Details]) -> Bool {
  covered = rules.awaiting_fare(before, rules.trip(before))
  match piece {
    :flight(hop) => may_fly(hop.carrier, rules.flight_count(before), details)
    :fare(fare) => may_cover(fare.name.bytes, covered, details)
    else => true
  }
}

pub spec fn may_fly(carrier: Carrier, flight: Int, details: [Details]) -> Bool {
  given = details.get(flight) else return true
  has_no_carriers(given) or given.carriers[0] == carrier or given.carriers[1] == carrier
}

// Whether a fare with this name, which may be empty, can cover these flights.
pub spec fn may_cover(name: [u8], flights: [Int], details: [Details]) -> Bool {
  have_one_name(flights, details) and (name.size == 0 or have_only(name, flights, details))
}

// Whether no two of the flights are given different names.
pub spec fn have_one_name(flights: [Int], details: [Details]) -> Bool {
  every flight in flights {
    name_of(flight, details).size == 0 or have_only(name_of(flight, details), flights, details)
  }
}

pub spec fn have_only(name: [u8], flights: [Int], details: [Details]) -> Bool {
  every flight in flights {
    name_of(flight, details).size == 0 or name_of(flight, details) == name
  }
}

pub spec fn name_of(flight: Int, details: [Details]) -> [u8] {
  if details.get(flight) is some(given) { given.fare_name } else { [] }
}

// If any flight is given that name, a fare may have it anywhere in the line.
pub spec fn give_the_name_q(details: [Details]) -> Bool {
  any given in details { given.fare_name == "Q" }
}

pub spec fn are_blank(details: [Details]) -> Bool {
  every given in details { given.fare_name.size == 0 and has_no_carriers(given) }
}

spec fn has_no_carriers(given: Details) -> Bool {
  given.carriers[0] is none and given.carriers[1] is none
}
