part of route

spec fn stage_after(move: Piece?) -> Stage {
  if not rules.is_under_way(move) { return :not_begun }
  if move is some(:flight(hop)) and not hop.is_connection { :may_end } else { :must_fly_on }
}

// Whether the progress remembers all that the rules could ask about these pieces.
pub spec fn Progress.sums_up(self, pieces: [Piece]) -> Bool {
  outside = rules.before_side_trip(pieces)
  @city == rules.last_city(pieces)
    and (@city is not none or pieces.size == 0)
    and @flown == rules.flight_count(pieces)
    and @journey == stage_after(rules.last_move(pieces, rules.trip(pieces)))
    and @may_surcharge == (pieces.last() is some(:flight(_) | :surcharge(_)))
    and (@fork is none) == (rules.trip(pieces) == 0)
    and if @fork is some(fork) {
      fork.city == rules.last_city(outside)
        and fork.flown == rules.flight_count(outside)
        and fork.flown <= @flown
        and fork.journey == stage_after(rules.last_move(pieces, 0))
    } else {
      true
    }
}

pub proof fn steps_keep_the_rules(pieces: [Piece], booking: Booking) {
  claim (progress_after(pieces, booking) is not none)
    == rules.may_begin_line(pieces, booking.itinerary())
  claim if progress_after(pieces, booking) is some(progress) { progress.sums_up(pieces) }

  if pieces.last() is some(last) {
    spec before = pieces[..pieces.size - 1]
    steps_keep_the_rules(before, booking)
  }
}
