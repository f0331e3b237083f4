part of standing

// The pieces agree, and no journey that awaits its fare has flights with different names.
spec fn may_yet_agree(pieces: [Piece], details: [Details]) -> Bool {
  agreement.agree(pieces, details)
    and agreement.have_one_name(rules.awaiting_fare(pieces, rules.trip(pieces)), details)
    and agreement.have_one_name(rules.awaiting_fare(pieces, 0), details)
}

// Whether `named` is one of the flights and has their only name, or is none and they have none.
spec fn speaks_for(named: Int, flights: [Int], details: [Details]) -> Bool {
  name = agreement.name_of(named, details)
  agreement.have_only(name, flights, details)
    and (named == no_flight or (flights.has(named) and name.size > 0))
}

spec fn Standing.sums_up(self, pieces: [Piece], details: [Details]) -> Bool {
  speaks_for(@named_flight, rules.awaiting_fare(pieces, rules.trip(pieces)), details)
    and (rules.trip(pieces) == 0
      or speaks_for(@interrupted, rules.awaiting_fare(pieces, 0), details))
}

proof fn none_awaits_between_journeys(pieces: [Piece], trip: Int, itinerary: [Flight]) {
  require rules.may_begin_line(pieces, itinerary)
  claim rules.is_under_way(rules.last_move(pieces, trip))
    or rules.awaiting_fare(pieces, trip).size == 0

  if pieces.size > 0 {
    none_awaits_between_journeys(pieces[..pieces.size - 1], trip, itinerary)
  }
}

// So it's safe to refuse a flight for its name before its fare has come.
proof fn a_clash_is_never_mended(before: [Piece], piece: Piece, booking: Booking) {
  require rules.may_begin_line(before, booking.itinerary())
  require rules.may_come_next(before, piece, booking.itinerary())
  claim may_yet_agree(before, booking.details())
    or not may_yet_agree(before + [piece], booking.details())

  none_awaits_between_journeys(before, rules.trip(before), booking.itinerary())
}

proof fn step_keeps_agreement(standing: Standing, before: [Piece], piece: Piece, booking: Booking) {
  require standing.sums_up(before, booking.details()), may_yet_agree(before, booking.details())
  require standing.progress.flown == rules.flight_count(before)
  require standing.progress.after(piece, booking) is not none
  require rules.may_come_next(before, piece, booking.itinerary())
  claim (standing.after(piece, booking) is not none)
      == may_yet_agree(before + [piece], booking.details()) by {
    cases piece
  }

  claim if standing.after(piece, booking) is some(next) {
    next.sums_up(before + [piece], booking.details())
  } by {
    cases piece
  }

  prove (before + [piece])[..before.size] == before
}

proof fn steps_keep_agreement(pieces: [Piece], booking: Booking) {
  claim (standing_after(pieces, booking) is not none)
    == (rules.may_begin_line(pieces, booking.itinerary())
      and may_yet_agree(pieces, booking.details()))
  claim if standing_after(pieces, booking) is some(standing) {
    route.progress_after(pieces, booking) == standing.progress
      and standing.sums_up(pieces, booking.details())
  }

  if pieces.last() is some(last) {
    spec before = pieces[..pieces.size - 1]
    steps_keep_agreement(before, booking)
    route.steps_keep_the_rules(before, booking)
    if rules.may_begin_line(pieces, booking.itinerary()) {
      a_clash_is_never_mended(before, last, booking)
      if standing_after(before, booking) is some(standing) {
        step_keeps_agreement(standing, before, last, booking)
      }
    }
  }
}
