// Checks lines against a booking's fare names and carriers.

import ../fareline {
  default_max_steps, explain, explain_with_details, price_each_flight, wrap_for_receipt,
}
import ../src/helpers { booked, itinerary }
import ../src/reading { Reading }

fn explained(line: Str, route: Str, given: Str, max_steps: Int = default_max_steps) -> Reading {
  explain_with_details(line, booked(route, given), max_steps)
}

fn rivals(line: Str, route: Str, given: Str) -> List<Text> {
  _ = explained(line, route, given) catch :ambiguous(both) {
    return [both.first.spaced_line, both.second.spaced_line].sorted()
  }

  []
}

test "a fare's name settles an ambiguous line" {
  (line, route) = ("LONBANYCY1375.00BALONY1375.00USD1750.00END", "LON-NYC-LON")
  expect explained(line, route, "Y1 :").spaced_line
    == "LON BA NYC Y1 375.00 BA LON Y 1375.00 USD1750.00 END"
  expect explained(line, route, ": :") fails :ambiguous(_)
  expect explained(line, route, "Y1 Y1") fails :wrong_total(1750)
}

test "one name may leave one of three readings, or two" {
  line = "LONBANYCY1375.00BAPARY1375.00BALONY1375.00USD2125.00END"
  route = "LON-NYC-PAR-LON"
  for named in 0..3 {
    found = explained(line, route, ": ".repeat(named) + "Y" + " :".repeat(2 - named))
    expect found.journeys.map(journey => "{journey.fare_name} {journey.amount};").join("")
      == "Y1 375.00;".repeat(named) + "Y 1375.00;" + "Y1 375.00;".repeat(2 - named)
  }

  expect rivals(line, route, "Y1 : :") == [
    "LON BA NYC Y1 375.00 BA PAR Y 1375.00 BA LON Y1 375.00 USD2125.00 END",
    "LON BA NYC Y1 375.00 BA PAR Y1 375.00 BA LON Y 1375.00 USD2125.00 END",
  ]
}

test "a side trip has its own names, and flights are blamed in the itinerary's order" {
  line = "LONBAX/DXBQ25.00EKBKK(TGHKTTGBKKM14180.00)QFSYD//MELQFLONY261450.00USD1655.00END"
  route = "LON-DXB-BKK-HKT-BKK-SYD MEL-LON"
  expect explained(line, route, "Y26 Y26 M14 M14 Y26 Y26") == explain(line, itinerary(route))
  expect explained(line, route, "Y26 ".repeat(6)) fails :disagreement(2)
  expect explained(line, route, "Y26 : : : : Y2") fails :disagreement(5)
  expect explained(line, route, ": J J : : :") fails :disagreement(1)
}

test "a name that's given can't hide a wrong total or a missing flight" {
  (short, extra) = ("LONBANYCY450.00USD50.00END", "LONBANYCAACHIY450.00USD450.00END")
  expect explained(short, "LON-NYC", "Y") fails :wrong_total(50)
  expect explained(extra, "LON-NYC", "Y") fails :disagreement(0)
  expect explained(short, "LON-NYC", ":").journeys[0].fare_name == "Y4"
  expect explained(extra, "LON-NYC", ":").journeys[0].fare_name == "AACHIY"
}

test "an unnamed fare stays unnamed, and its flights' details are still checked" {
  (line, route) = ("LONBAX/NYCAACHI450.00USD450.00END", "LON-NYC-CHI")
  found = explained(line, route, "Y:AA,BA Y")
  expect found.journeys[0].fare_name == ""
  expect wrap_for_receipt(found, 80) == "LON BA X/NYC AA CHI 450.00 USD450.00 END"
  expect explained(line, route, "Y J") fails :disagreement(1)
  expect explained(line, route, ":AA :") fails :disagreement(0)
  expect explained(line, "LON-NYC-BOS", ":AA :") fails :unreadable(10)
}

test "a line may be ambiguous although every name is given" {
  line = "LONBANYCQ25.00BAPARQ25.00BALONQ2100.00USD130.00END"
  expect rivals(line, "LON-NYC-PAR-LON", "Q2 Q2 Q2") == [
    "LON BA NYC Q2 5.00 BA PAR Q25.00 BA LON Q2 100.00 USD130.00 END",
    "LON BA NYC Q25.00 BA PAR Q2 5.00 BA LON Q2 100.00 USD130.00 END",
  ]
}

test "a fare named Q is a fare if the booking gives that name, and otherwise a surcharge" {
  (spaced, route) = ("LON BA NYC Q 300.00 BA LON Y 500.00 USD800.00 END", "LON-NYC-LON")
  line = spaced.replace(" ", each(" ", ""))

  named = explained(line, route, each("Q Y", "Q :"))
  expect named.journeys.size == 2 and named.surcharges.is_empty()
  expect price_each_flight(named) == [300.00, 500.00]
  expect wrap_for_receipt(named, 60) == spaced

  unnamed = explained(line, route, each(": :", "Y Y"))
  expect unnamed.surcharges.size == 1 and price_each_flight(unnamed) == [550.00, 250.00]
  expect explained(line, route, ": Q") fails :disagreement(1)
}

test "a fare named Q may follow a surcharge" {
  line = "LONBANYCQ25.00Q300.00USD325.00END"
  found = explained(line, "LON-NYC", "Q")
  expect found.surcharges.map(extra => extra.amount) == [25.00]
  expect found.journeys.map(journey => "{journey.fare_name} {journey.amount}") == ["Q 300.00"]
  expect wrap_for_receipt(found, 60) == "LON BA NYC Q25.00 Q 300.00 USD325.00 END"
  expect explained(line, "LON-NYC", ":") fails :wrong_total(325)
}

test "Q at a connection is a surcharge, though the flight is given that name" {
  found = explained("LONBAX/PARQ10.00AFROMQ200.00USD210.00END", "LON-PAR-ROM", "Q Q")
  expect found.journeys.map(journey => "{journey.fare_name} {journey.amount}") == ["Q 200.00"]
  expect price_each_flight(found) == [110.00, 100.00]
}

test "a line is ambiguous if Q passes as a fare and as a surcharge, however it's spaced" {
  both: List<Text> = [
    "LON BA NYC Q 300.00 BA LON Q 500.00 USD800.00 END",
    "LON BA NYC Q300.00 BA LON Q 500.00 USD800.00 END",
  ]
  line = both[each(0, 1)].replace(" ", each(" ", ""))
  expect rivals(line, "LON-NYC-LON", "Q Q") == both
}

test "a side trip's fare may be named Q" {
  (line, route) = ("LONBABKK(TGHKTTGBKKQ90.00)QFSYDY900.00USD990.00END", "LON-BKK-HKT-BKK-SYD")
  found = explained(line, route, "Y Q Q Y")
  side_trips = found.journeys.filter(journey => journey.is_side_trip)
  expect side_trips.map(journey => "{journey.fare_name} {journey.amount}") == ["Q 90.00"]
  expect found.surcharges.is_empty()
  expect price_each_flight(found) == [450.00, 45.00, 45.00, 450.00]
  expect explained(line, route, ": : : :") fails :wrong_total(990)
}

test "one flight's name Q allows such a fare for any flight that's given no other name" {
  (line, route) = ("LONBANYCQ300.00BAPARY100.00AFLONQ200.00USD600.00END", "LON-NYC-PAR-LON")
  expect rivals(line, route, ": : Q") == [
    "LON BA NYC Q 300.00 BA PAR Y 100.00 AF LON Q 200.00 USD600.00 END",
    "LON BA NYC Q300.00 BA PAR Y 100.00 AF LON Q 200.00 USD600.00 END",
  ]

  found = explained(line, route, "Y : Q")
  expect found.surcharges.map(extra => extra.amount) == [300.00]
  expect price_each_flight(found) == [350.00, 50.00, 200.00]
}

test "the first bad detail is reported after a bad itinerary, and before the line's faults" {
  bad = each("y", "ABCDEFGHI", ":12")
  expect explained("LON", "LON-NYC-LON", "Y {bad}") fails :bad_detail(1)
  expect explained("LON", "LON-NYC-LON", "{bad} {bad}") fails :bad_detail(0)
  expect explained("LON", "LON-NYC-lon", "{bad} Y") fails :bad_flight(1)
  expect explained("LON", "LON-NYC-LON", "Y Y") fails :no_total
  expect explained("LON", "", "") fails :no_flights
}

test "the default steps settle a thousand named fares, or find the one that's wrong" {
  line = "LON" + "BANYCY1375.00BALONY1375.00".repeat(500) + "USD875000.00END"
  route = "LON" + "-NYC-LON".repeat(500)
  found = explained(line, route, "Y1 Y ".repeat(500))
  expect found.journeys.size == 1000
  expect found.spaced_line
    == "LON " + "BA NYC Y1 375.00 BA LON Y 1375.00 ".repeat(500) + "USD875000.00 END"
  expect explained(line, route, "Y1 Y ".repeat(499) + "Y1 J") fails :disagreement(999)
}

test "running out of steps never blames the wrong flight" {
  line = "LONBANYCY1375.00BAPARY1375.00BALONY1375.00USD2125.00END"
  var was_settled = false
  for max_steps in -1..80 {
    _ = explained(line, "LON-NYC-PAR-LON", "Y1 J Y", max_steps) catch problem {
      expect problem is :disagreement(1) or (problem is :too_complex and not was_settled)
      was_settled = problem is :disagreement(_)
      continue
    }

    panic("it explained the line, with {max_steps} steps")
  }

  expect was_settled
}
