import ./helpers { booked }

fn lattice_or_fault_of(body: Str, route: Str, given: Str, max_steps: Int = 1000) -> Lattice {
  var budget = Budget(max_steps)
  lattice_or_fault(body, Booking(booked(route, given)), edit budget)
}

test "the flight at fault is found wherever it is" {
  wrong = each(0..7)
  given = "Y:BA ".repeat(wrong) + each("J", "Y:AA") + " Y:BA".repeat(6 - wrong)
  expect lattice_or_fault_of(
    "LON" + "BALONY1.00".repeat(7),
    "LON" + "-LON".repeat(7),
    given,
  ) fails Disagreement { flight: wrong }
}

test "a wrong name is blamed before a later carrier, though the line has the carrier first" {
  expect lattice_or_fault_of(
    "LON BA NYC AA CHI Y 1.00",
    "LON-NYC-CHI",
    "J :UA",
  ) fails Disagreement { flight: 0 }
}

test "the division that agrees for longest decides which flight is blamed" {
  // Q25.00 has to be a fare for Q2, and a surcharge for Y.
  (body, route) = ("LONBANYCQ25.00AACHIY1.00", "LON-NYC-CHI")
  expect lattice_or_fault_of(body, route, each("Q2 Y", "Y Y")) succeeds
  expect lattice_or_fault_of(body, route, each("Q2 J", "Y J", "Q2 Q2")) fails Disagreement {
    flight: 1,
  }

  expect lattice_or_fault_of(body, route, "J Y") fails Disagreement { flight: 0 }
}

test "details don't move the offset at which a line is unreadable" {
  given = each(":", "Y:BA", "J", ":AA")
  expect lattice_or_fault_of("LON BA NYC Y 1.00 ?", "LON-NYC", given) fails Stuck { at: 18 }
}

test "a later flight's name Q still allows such a fare while the fault is sought" {
  // A surcharge can't end a journey, so this line needs its fare named Q.
  (body, route) = ("LON BA NYC Q 1.00 /-BOS BA LON Y 1.00", "LON-NYC BOS-LON")
  expect lattice_or_fault_of(body, route, ": Y") fails Stuck { at: 18 }
  expect lattice_or_fault_of(body, route, ": Q") fails Disagreement { flight: 1 }
  expect lattice_or_fault_of(body, route, "J Q") fails Disagreement { flight: 0 }
  expect lattice_or_fault_of("{body} ?", route, "J Q") fails Stuck { at: 38 }
}

test "a line is read again only if it's refused and has details, and that takes steps" {
  expect lattice_or_fault_of("LON BA NYC Y 1.00", "LON-NYC", "Y:BA", 3) succeeds
  expect lattice_or_fault_of("LON BA NYC Y 1.00 ?", "LON-NYC", ":", 3) fails Stuck { at: 18 }
  expect lattice_or_fault_of("LON BA NYC Y 1.00", "LON-NYC", "J", 4) fails OutOfSteps {}
  expect lattice_or_fault_of("LON BA NYC Y 1.00", "LON-NYC", "J", 5) fails Disagreement {
    flight: 0,
  }
}
