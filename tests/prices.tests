// Checks the price of each flight.

import ../fareline { explain, explain_with_details, price_each_flight }
import ../src/dialect { Money }
import ../src/helpers { booked, itinerary }
import ../src/price { BadReading }

fn prices(line: Str, route: Str) -> Text {
  price_each_flight(explain(line, itinerary(route))).map(price => "{price}").join(" ")
}

test "a side trip's flights share their own fare, and a gap gets no share" {
  line = "LONBAX/DXBQ25.00EKBKK(TGHKTTGBKKM14180.00)QFSYD//MELQFLONY261450.00USD1655.00END"
  expect prices(line, "LON-DXB-BKK-HKT-BKK-SYD MEL-LON")
    == "387.50 362.50 90.00 90.00 362.50 362.50"
}

test "a lone flight pays its whole fare" {
  expect prices("LONBANYCY450.00USD450.00END", "LON-NYC") == "450.00"
}

test "a connection has a share like any flight, and all its own surcharges" {
  line = "LON BA X/PAR AF X/ROM Q10.00 Q5.80 AZ ATH Y 300.03 USD315.83 END"
  expect prices(line, "LON-PAR-ROM-ATH") == "100.01 115.81 100.01"
}

test "a flight that costs nothing still has a price" {
  line = "LON BA NYC Q25.00 AA CHI 0.00 /-BOS BA LON Y 200.00 USD225.00 END"
  expect prices(line, "LON-NYC-CHI BOS-LON") == "25.00 0.00 200.00"
}

test "a line that's settled by a fare's name has prices too" {
  line = "LONBANYCY1375.00BALONY1375.00USD1750.00END"
  found = explain_with_details(line, booked("LON-NYC-LON", "Y1 :"))
  expect price_each_flight(found) == [375.00, 1375.00]
}

test "a thousand flights share one fare" {
  line = "LON{"BANYCBALON".repeat(500)}Y12340.00USD12340.00END"
  expect prices(line, "LON-NYC-LON ".repeat(500)).words().list() == List.filled(1000, "12.34")
}

test "the cents that are left over go to a fare's earliest flights" {
  (body, route) = ("LON BA PAR AF ROM AZ ATH Y", "LON-PAR-ROM-ATH")
  expect prices("{body} 100.00 USD100.00 END", route) == "33.34 33.33 33.33"
  expect prices("{body} 200.00 USD200.00 END", route) == "66.67 66.67 66.66"
  expect prices("{body} 0.01 USD0.01 END", route) == "0.01 0.00 0.00"
}

test "each fare keeps its own odd cents, even around a side trip" {
  line = "LON BA BKK (TG HKT TG BKK M 0.03) QF SYD Q1.00 QF LON Y 0.32 USD1.35 END"
  expect prices(line, "LON-BKK-HKT-BKK-SYD-LON") == "0.11 0.02 0.01 1.11 0.10"
}

test "the largest amount is shared without overflow" {
  most = "92233720368547758.07"
  expect prices("LON BA NYC {most} USD{most}END", "LON-NYC") == most
  expect prices("LON BA NYC Q92233720368547758.06 0.01 USD{most}END", "LON-NYC") == most
  expect prices("LON BA NYC BA LON {most} USD{most}END", "LON-NYC-LON")
    == "46116860184273879.04 46116860184273879.03"
}

test "a reading that a caller has broken is refused, and never panics" {
  var found = explain("LON BA NYC Q1.00 Y 2.00 USD3.00 END", itinerary("LON-NYC"))
  match each(0..5) {
    0 => found.journeys[0].flights = []
    1 => found.journeys[0].flights = [1]
    2 => found.surcharges[0].flight = 1
    3 => found.total = 3.01
    else => found.surcharges[0].amount = Money.units(Int.max_value())
  }

  expect price_each_flight(found) fails BadReading {}
}

test "a fare that repeats a flight, drops one or has them out of order is refused" {
  var found = explain("LONBANYCQ10.00BALONY100.00USD110.00END", itinerary("LON-NYC-LON"))
  changes: List<List<Int>> = [[0, 0], [0], [1, 0]]
  found.journeys[0].flights = each(changes)
  expect price_each_flight(found) fails BadReading {}
}

test "a flight may move to another fare, but can't be in both" {
  var found =
    explain("LON BA PAR AF ROM Y 0.03 AZ ATH Y 0.05 USD0.08 END", itinerary("LON-PAR-ROM-ATH"))
  found.journeys[1].flights = [0, 2]
  expect price_each_flight(found) fails BadReading {}
  found.journeys[0].flights = [0]
  expect price_each_flight(found) fails BadReading {}
  found.journeys[0].flights = [1]
  expect price_each_flight(found) == [0.03, 0.03, 0.02]
}

test "a surcharge that's moved to another flight is priced there" {
  var found = explain("LONBANYCQ10.00BALONY100.00USD110.00END", itinerary("LON-NYC-LON"))
  found.surcharges[0].flight = 1
  expect price_each_flight(found) == [50.00, 60.00]
}
