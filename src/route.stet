// Which piece may come next in a line, given the itinerary and the pieces so far.

part proofs/route

import ./booking { Booking }
import ./dialect { City, Crossing, Hop, Piece }
import ./rules

// How far the current journey has got.
pub type Stage =
  | not_begun
  | may_end
  // It's at a connection or has just crossed a gap, so it needs another flight before its fare.
  | must_fly_on

// Where a side trip left the main route, and how things stood there.
pub data Fork { city: City, flown: Size, journey: Stage }

// All that has to be remembered about the pieces so far. It leaves out their amounts and names, so
// that divisions which differ only in those can share the work on the rest of the line.
pub type Progress {
  pub readonly city: City? = none,
  pub readonly flown: Size = 0,
  pub readonly journey: Stage = :not_begun,
  pub readonly may_surcharge: Bool = false,
  pub readonly fork: Fork? = none,
}

pub fn Progress.start() -> Progress { Progress {} }

// Returns the progress after one more piece, or none if that piece can't come next.
pub fn Progress.after(self, piece: Piece, booking: Booking) -> Progress? {
  next = try match piece {
    :origin(city) => @after_origin(city, booking)
    :flight(hop) => @after_flight(hop, booking)
    :gap(crossing) => @after_gap(crossing, booking)
    :surcharge(_) => if @may_surcharge { self } else { none }
    :fare(_) => @after_fare()
    :open_side_trip => @after_opening()
    :close_side_trip => @after_closing()
  }

  Progress { ..next, may_surcharge: piece is :flight(_) | :surcharge(_) }
}

// Returns whether the line may end here, with every flight flown and paid for.
pub fn Progress.is_complete(self, booking: Booking) -> Bool {
  @flown == booking.flight_count() and @journey is :not_begun and @fork is none
}

pub spec fn progress_after(pieces: [Piece], booking: Booking) -> Progress? {
  last = pieces.last() else return Progress.start()
  (try progress_after(pieces[..pieces.size - 1], booking)).after(last, booking)
}

// Taking the pieces one at a time accepts just the lines that the rules do.
pub proof fn agrees_with_the_rules(pieces: [Piece], booking: Booking) {
  claim rules.follow(pieces, booking.itinerary())
    == (progress_after(pieces, booking) is some(progress) and progress.is_complete(booking))

  steps_keep_the_rules(pieces, booking)
}

fn Progress.after_origin(self, city: City, booking: Booking) -> Progress? {
  first = try booking.flight(0)
  if @city is not none or city != first.from { return none }
  Progress { ..self, city }
}

fn Progress.after_flight(self, hop: Hop, booking: Booking) -> Progress? {
  flight = try booking.flight(@flown)
  if @city != flight.from or hop.to != flight.to { return none }
  journey: Stage = if hop.is_connection { :must_fly_on } else { :may_end }
  Progress { ..self, city: hop.to, flown: @flown + 1, journey }
}

fn Progress.after_gap(self, crossing: Crossing, booking: Booking) -> Progress? {
  next = try booking.flight(@flown)
  if crossing.to == (try @city) or crossing.to != next.from { return none }
  if crossing.is_in_fare == (@journey is :not_begun) { return none }
  journey: Stage = if crossing.is_in_fare { :must_fly_on } else { :not_begun }
  Progress { ..self, city: crossing.to, journey }
}

fn Progress.after_fare(self) -> Progress? {
  if @journey is not :may_end { return none }
  Progress { ..self, journey: :not_begun }
}

fn Progress.after_opening(self) -> Progress? {
  if @fork is not none { return none }
  fork = Fork { city: try @city, flown: @flown, journey: @journey }
  Progress { ..self, journey: :not_begun, fork }
}

// A side trip has at least one flight, pays its own fares, and comes back to where it began.
fn Progress.after_closing(self) -> Progress? {
  fork = try @fork
  if @flown == fork.flown or @journey is not :not_begun or @city != fork.city { return none }
  Progress { ..self, journey: fork.journey, fork: none }
}
