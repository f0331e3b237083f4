import ./src/helpers { city, itinerary }
import ./src/reading { Gap, Journey, Leg, Surcharge }

// Lists each amount with the flights that it covers.
fn Reading.summary(self) -> Text {
  fares = @journeys.map(journey => "{journey.fare_name} {journey.amount} {journey.flights}")
  surcharges = @surcharges.map(surcharge => "Q {surcharge.amount} [{surcharge.flight}]")
  (fares + surcharges).join("; ")
}

fn summary(line: Str, route: Str) -> Text { explain(line, itinerary(route)).summary() }

test "a cramped line is explained in full" {
  line = "LONBAX/NYCQ25.00AACHI//DENUALONY26450.00USD475.00END"
  found = explain(line, itinerary("LON-NYC-CHI DEN-LON"))
  (lon, nyc, chi, den) = (city("LON"), city("NYC"), city("CHI"), city("DEN"))

  expect found.legs == [
    Leg { carrier: ['B', 'A'], from: lon, to: nyc, is_connection: true },
    Leg { carrier: ['A', 'A'], from: nyc, to: chi, is_connection: false },
    Leg { carrier: ['U', 'A'], from: den, to: lon, is_connection: false },
  ]
  expect found.gaps == [Gap { from: chi, to: den, next_flight: 2, is_in_fare: true }]
  expect found.journeys == [
    Journey {
      from: lon,
      to: lon,
      flights: [0, 1, 2],
      fare_name: "Y26",
      amount: 450,
      is_side_trip: false,
    },
  ]
  expect found.surcharges == [Surcharge { flight: 0, amount: 25 }]
  expect found.currency == ['U', 'S', 'D'] and found.total == 475
}

test "the total settles where a fare's name ends" {
  expect summary("LONBANYCY26450.00USD450.00END", "LON-NYC") == "Y26 450.00 [0]"
  expect summary("LONBANYCY26450.00USD6450.00END", "LON-NYC") == "Y2 6450.00 [0]"
  expect summary("LONBANYCY26450.00USD0.00END", "LON-NYC") == "Y2645 0.00 [0]"
}

test "the total settles whether an amount is a surcharge or a fare" {
  body = "LONBANYCQ25.00AACHIY 400.00"
  expect summary("{body}USD425.00END", "LON-NYC-CHI") == "Y 400.00 [0, 1]; Q 25.00 [0]"
  expect summary("{body}USD405.00END", "LON-NYC-CHI") == "Q2 5.00 [0]; Y 400.00 [1]"
}

test "a fare skips the side trips on its way" {
  line = "LONBABKK(TGHKTM51.00TGBKKM62.00)(/-DMKFDBKK7.00)QFSYDJ900.00NUC1020.00END"
  found = explain(line, itinerary("LON-BKK-HKT-BKK DMK-BKK-SYD"))
  expect found.summary() == "M 51.00 [1]; M 62.00 [2];  7.00 [3]; J 900.00 [0, 4]"
  expect found.journeys.map(journey => journey.is_side_trip) == [true, true, true, false]
  expect found.journeys[3].from == city("LON") and found.journeys[3].to == city("SYD")
  expect found.gaps
    == [Gap { from: city("BKK"), to: city("DMK"), next_flight: 3, is_in_fare: false }]
}

test "each journey has its own ends, and a side trip has its own connections" {
  line = "LONBABKKY400.00(TGX/HKTTGBKKM90.00)QFSYDJ900.00NUC1390.00END"
  found = explain(line, itinerary("LON-BKK-HKT-BKK-SYD"))
  expect found.journeys.map(journey => [journey.from, journey.to])
    == [[city("LON"), city("BKK")], [city("BKK"), city("BKK")], [city("BKK"), city("SYD")]]
  expect found.legs.map(leg => leg.is_connection) == [false, true, false, false]
}

test "the reading and the receipt are in the line's currency" {
  currency = each("USD", "NUC", "END")
  found = explain("LONBANYC4.00{currency}4.00END", itinerary("LON-NYC"))
  expect found.currency == city(currency)
  expect wrap_for_receipt(found, 40) == "LON BA NYC 4.00 {currency}4.00 END"
}

test "a side trip doesn't let a fare end at a connection or a gap" {
  ending = "(TG HKT TG BKK M 90.00) Y 400.00 USD490.00 END"
  flights = itinerary("LON-BKK-HKT-BKK")
  expect summary("LON BA BKK {ending}", "LON-BKK-HKT-BKK") == "M 90.00 [1, 2]; Y 400.00 [0]"
  expect explain("LON BA X/BKK {ending}", flights) fails :unreadable(37)
  expect explain("LON BA DMK //BKK {ending}", itinerary("LON-DMK BKK-HKT-BKK")) fails :unreadable(
    41
  )
}

test "a side trip may come before the main route's first flight" {
  found = explain("LON(BAPARAFLONM80.00)BANYCY400.00USD480.00END", itinerary("LON-PAR-LON-NYC"))
  expect found.journeys.map(journey => journey.is_side_trip) == [true, false]
  expect price_each_flight(found) == [40.00, 40.00, 400.00]
  expect wrap_for_receipt(found, 80) == "LON (BA PAR AF LON M 80.00) BA NYC Y 400.00 USD480.00 END"
}

test "a side trip can't come back overland if the route goes on overland, or ends there" {
  goes_on = "LON BA BKK (TG HKT 1.00 /-BKK) //SIN BA LON Y 500.00 USD501.00 END"
  expect explain(goes_on, itinerary("LON-BKK-HKT SIN-LON")) fails :unreadable(24)

  ends = "LON BA BKK Y 500.00 (TG HKT 1.00 /-BKK) USD501.00 END"
  expect explain(ends, itinerary("LON-BKK-HKT")) fails :unreadable(33)
}

test "a gap may come straight after a connection" {
  found = explain("LONBAX/NYC//BOSBALONY100.01USD100.01END", itinerary("LON-NYC BOS-LON"))
  expect found.summary() == "Y 100.01 [0, 1]" and found.legs[0].is_connection
  expect found.gaps
    == [Gap { from: city("NYC"), to: city("BOS"), next_flight: 1, is_in_fare: true }]
  expect price_each_flight(found) == [50.01, 50.00]
}

test "a form feed counts as a space, but a vertical tab doesn't" {
  (line, flights) = ("LON BA NYC Y 450.00 USD450.00 END", itinerary("LON-NYC"))
  expect explain(line.replace(" ", "\u{c}"), flights) == explain(line, flights)
  expect explain(line.replace("LON ", "LON\u{b}"), flights) fails :unreadable(3)
}

test "a line with two readings is ambiguous, until a space settles it" {
  flights = itinerary("LON-NYC-LON")
  expect explain("LONBANYCY1375.00BALONY1375.00USD1750.00END", flights) fails :ambiguous(_)
  _ = explain("LONBANYCY1375.00BALONY1375.00USD1750.00END", flights) catch :ambiguous(rivals) {
    expect [rivals.first.summary(), rivals.second.summary()].sorted()
      == ["Y 1375.00 [0]; Y1 375.00 [1]", "Y1 375.00 [0]; Y 1375.00 [1]"]
  }

  expect explain("LONBANYCY1 375.00BALONY1375.00USD1750.00END", flights) succeeds
}

test "each kind of bad input has its own problem" {
  line = "LONBANYCY450.00USD450.00END"
  flights = itinerary("LON-NYC")
  expect explain(line, []) fails :no_flights
  expect explain(line, itinerary(each("LON-NYC-chi", "LON-NYC N1C-CHI"))) fails :bad_flight(1)
  expect explain(each("", "LONBANYCY450.00"), flights) fails :no_total
  expect explain(line, itinerary("LON-BOS")) fails :unreadable(3)
  expect explain("LONBANYCY450.00USD450.01END", flights) fails :wrong_total(450.01)
  expect explain(line, flights, 1) fails :too_complex
}

test Problem.message {
  :no_flights  => "the itinerary has no flights"
  :too_complex => "the line couldn't be settled within max_steps"
}

test "running out of steps never turns an ambiguous line into a guess" {
  line = "LONBANYCY1375.00BALONY1375.00USD1750.00END"
  var was_settled = false
  for max_steps in -1..40 {
    _ = explain(line, itinerary("LON-NYC-LON"), max_steps) catch problem {
      expect problem is :ambiguous(_) or (problem is :too_complex and not was_settled)
      was_settled = problem is :ambiguous(_)
      continue
    }

    panic("it guessed, with {max_steps} steps")
  }

  expect was_settled
}

test "a long ticket in a currency with large amounts is explained" {
  line = """
    PARBACHIQ1906300.00J220892200.00QFBKKQ2319400.00Y29058800.00SQTYOQ1596400.00MLXAP21265900.00
    QFJKTQ149000.00Y14228800.00BACHIM1418177900.00GALONQ791900.00M1429005900.00QFCHIY15398300.00
    GALONKLE328735000.00QFSYDY2557500.00QFCHIY23731900.00SQBKKQ1114800.00Y1502900.00
    BANYCMLXAP16249500.00IDR228682400.00END
    """
  found = explain(line, itinerary("PAR-CHI-BKK-TYO-JKT-CHI-LON-CHI-LON-SYD-CHI-BKK-NYC"))
  expect found.journeys.map(journey => journey.fare_name).join(" ")
    == "J2 Y MLXAP Y M14 M14 Y KLE3 Y Y Y MLXAP"
}

test "amounts near the limit of 64 bits don't wrap around to the total" {
  most = "92233720368547758.07"
  expect summary("LON BA NYC {most} USD{most}END", "LON-NYC") == " {most} [0]"
  expect explain(
    "LON BA NYC Q{most} Q{most} Y 0.02 USD0.00END",
    itinerary("LON-NYC"),
  ) fails :wrong_total(0)
}

test "a receipt is the line, spaced and wrapped, and reads back the same" {
  flights = itinerary("LON-NYC-CHI DEN-LON")
  found = explain("LONBAX/NYCQ25.00AACHI//DENUALONY26450.00USD475.00END", flights)
  wrapped = wrap_for_receipt(found, 20)
  expect wrapped == "LON BA X/NYC Q25.00\nAA CHI //DEN UA LON\nY26 450.00 USD475.00\nEND"
  expect explain(wrapped, flights) == found
  expect wrap_for_receipt(found, 8) fails TooNarrow { needed: 9 }
}

test "the largest amount fits on paper that's 23 wide" {
  most = "92233720368547758.07"
  found = explain("LON(BANYCBALONABCDEFGH{most})USD{most}END", itinerary("LON-NYC-LON"))
  expect wrap_for_receipt(found, 23) == "LON (BA NYC BA LON\nABCDEFGH\n{most})\nUSD{most}\nEND"
  expect wrap_for_receipt(found, 22) fails TooNarrow { needed: 23 }
}
