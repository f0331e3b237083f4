import ./helpers { booked, pieces }

fn agrees(line: Str, route: Str, given: Str) -> Bool {
  flights = booked(route, given)
  booking = Booking(flights)
  var standing = Standing.start()
  for piece in pieces(line) { standing = standing.after(piece, booking) else return false }
  standing.progress.is_complete(booking)
}

test "a flight is shown with one of the carriers that it's given" {
  line = "LON, BA NYC, AA CHI, 1.00"
  expect agrees(line, "LON-NYC-CHI", each("", ": :", ":BA :AA", ":BA,IB :IB,AA", ":,BA :AA,AA"))
  expect not agrees(line, "LON-NYC-CHI", each(":AA :", ": :BA", ":IB,AA :AA", ":,AA :"))
}

test "a named fare has just the name that's given for each of its flights" {
  line = "LON, BA NYC, AA CHI, AA DEN, Y2 1.00"
  expect agrees(line, "LON-NYC-CHI-DEN", each("Y2 Y2 Y2", "Y2 : :", ": Y2 :", ": : Y2"))
  expect not agrees(line, "LON-NYC-CHI-DEN", each("Y : :", ": Y26 :", ": : J", "J : Y2", "J J J"))
}

test "an unnamed fare agrees with any one name, but not with two" {
  line = "LON, BA NYC, AA CHI, AA DEN, 1.00"
  expect agrees(line, "LON-NYC-CHI-DEN", each("Y Y Y", "J : J", ": : M"))
  expect not agrees(line, "LON-NYC-CHI-DEN", each("Y J :", "Y : J"))
}

test "a name is forgotten once its fare is paid" {
  line = "LON, BA NYC, Y 1.00, AA CHI, J 1.00"
  expect agrees(line, "LON-NYC-CHI", each("Y J", "Y :", ": J"))
  expect not agrees(line, "LON-NYC-CHI", each("Y Y", "J J"))
}

test "a side trip's flights answer to their own fares" {
  line = "LON, BA BKK, (, TG HKT, TG BKK, M 1.00, ), QF SYD, Y 1.00"
  route = "LON-BKK-HKT-BKK-SYD"
  expect agrees(line, route, each("Y M M Y", "Y : : :", ": M : :"))
  expect not agrees(line, route, each("Y Y Y Y", "M M M :", "J : : :", "J : : Y"))
}
