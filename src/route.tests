import ./helpers { booked, pieces }

fn fits(line: Str, route: Str) -> Bool {
  flights = booked(route)
  booking = Booking(flights)
  var progress = Progress.start()
  for piece in pieces(line) { progress = progress.after(piece, booking) else return false }
  progress.is_complete(booking)
}

test "the cities are the itinerary's, all of them and in order" {
  line = "LON, BA NYC, AA CHI, 1.00"
  expect fits(line, "LON-NYC-CHI")
  expect not fits(line, each("PAR-NYC-CHI", "LON-BOS-CHI", "LON-NYC", "LON-NYC-CHI-DEN"))
  expect not fits(line, each("LON-CHI-NYC", "LON-NYC BOS-CHI"))
  expect not fits(each("BA NYC, 1.00", "LON, LON, BA NYC, 1.00", "/-LON, BA NYC, 1.00"), "LON-NYC")
}

test "every flight has a fare, and every fare has a flight" {
  expect fits("LON, BA NYC, 1.00, AA CHI, 1.00", "LON-NYC-CHI")
  expect not fits("LON, BA NYC, 1.00, AA CHI", "LON-NYC-CHI")
  expect not fits(each("LON, 1.00, BA NYC, 1.00", "LON, BA NYC, 1.00, 1.00"), "LON-NYC")
}

test "a journey can't end at a connection" {
  expect fits("LON, BA X/NYC, AA CHI, 1.00", "LON-NYC-CHI")
  expect not fits("LON, BA X/NYC, 1.00, AA CHI, 1.00", "LON-NYC-CHI")
  expect not fits("LON, BA X/NYC, 1.00", "LON-NYC")
}

test "surcharges come straight after a flight" {
  expect fits("LON, BA X/NYC, Q1.00, Q2.00, AA CHI, Q3.00, 1.00", "LON-NYC-CHI")
  expect not fits(each("LON, Q1.00, BA NYC, 1.00", "LON, BA NYC, 1.00, Q1.00"), "LON-NYC")
}

test "a gap is inside a journey or between two, as its mark says" {
  route = "LON-NYC BOS-LON"
  expect fits("LON, BA NYC, //BOS, BA LON, 1.00", route)
  expect fits("LON, BA NYC, 1.00, /-BOS, BA LON, 1.00", route)
  expect not fits("LON, BA NYC, /-BOS, BA LON, 1.00", route)
  expect not fits("LON, BA NYC, 1.00, //BOS, BA LON, 1.00", route)
  expect not fits("LON, BA NYC, //BOS, 1.00, BA LON, 1.00", route)
  expect not fits("LON, BA NYC, //CHI, //BOS, BA LON, 1.00", route)
  expect not fits("LON, BA NYC, //NYC, BA LON, 1.00", "LON-NYC-LON")
}

test "a side trip pays its own fares, and comes back to where it began" {
  route = "LON-BKK-HKT-BKK-SYD"
  expect fits("LON, BA BKK, (, TG HKT, TG BKK, 1.00, ), QF SYD, 1.00", route)
  expect fits("LON, BA BKK, (, TG HKT, 1.00, /-BKK, ), QF SYD, 1.00", "LON-BKK-HKT BKK-SYD")
  expect not fits("LON, BA BKK, (, TG HKT, TG BKK, ), QF SYD, 1.00", route)
  expect not fits("LON, BA BKK, (, TG HKT, 1.00, ), TG BKK, QF SYD, 1.00", route)
  expect not fits("LON, BA BKK, (, TG HKT, TG BKK, 1.00, QF SYD, 1.00", route)
}

test "brackets are paired, hold a flight, and don't nest" {
  expect not fits(each("LON, BA BKK, 1.00, )", "LON, BA BKK, (, ), 1.00"), "LON-BKK")
  expect not fits("LON, (, (, BA BKK, BA LON, 1.00, ), )", "LON-BKK-LON")
}
