// Tries the library on made-up tickets, whose codes and names are chosen to look like each other.

import random { Rng }
import ../fareline { Problem, explain, explain_with_details, price_each_flight, wrap_for_receipt }
import ../src/booking { Details, Flight }
import ../src/helpers { book, city }
import ../src/reading { Reading }
import ./model { decimal }

const cities: List<Text> = ["LAX", "QQQ", "END"]
const carriers: List<Text> = ["AA", "Q2", "9W", "XQ"]
const names: List<Text> = ["", "Y", "Y1", "Y1", "Q1", "AAQQQ", "Q2LAXQ"]
const names_with_q: List<Text> = ["", "Y", "Q", "Q", "Q", "Q1"]
const currencies: List<Text> = ["USD", "NUC", "END"]
const spaces: List<Text> = [" ", "  ", "\n", "\r\n", "\t"]
const amounts: List<Int> = [0, 150, 1150, 1150, 1000]
const strays: List<Text> = ["(", ")", "X/", "//LAX", "/-QQQ", "Q1.00", "1.00", "AALAX", "0", "."]

// A line without its total, as the parts that may have spaces between them.
type Ticket {
  parts: List<Text>,
  flights: List<(Text, Text)> = [],
  here: Text,
  cents: Int = 0,
  fare_names: List<Text> = names,
}

fn pick<T: Copy>(edit rng: Rng, items: [T]) -> T { items[rng.below(items.size)] }

fn Ticket.charge(edit self, edit rng: Rng, name: Str) {
  cents = pick(edit rng, amounts)
  @parts.append([name, decimal(cents)])
  @cents += cents
}

fn Ticket.fly(edit self, edit rng: Rng, to: Str, may_connect: Bool) {
  @parts.push(pick(edit rng, carriers))
  if may_connect and rng.chance(0.4) { @parts.push("X/") }
  @parts.push(to)
  @flights.push((@here, to))
  @here = to
  if rng.chance(0.25) { @charge(edit rng, "Q") }
  if rng.chance(0.05) { @charge(edit rng, "Q") }
}

fn Ticket.maybe_cross(edit self, edit rng: Rng, mark: Str) {
  to = pick(edit rng, cities)
  if to == @here or rng.chance(0.6) { return }
  @parts.append([mark, to])
  @here = to
}

fn Ticket.maybe_side_trip(edit self, edit rng: Rng) {
  if rng.chance(0.8) { return }
  fork = copy @here
  @parts.push("(")
  if rng.chance(0.2) {
    @fly(edit rng, pick(edit rng, cities), false)
    @charge(edit rng, pick(edit rng, @fare_names))
  }

  is_under_way = rng.chance(0.5)
  if is_under_way { @fly(edit rng, pick(edit rng, cities), true) }
  @maybe_cross(edit rng, if is_under_way { "//" } else { "/-" })
  @fly(edit rng, fork, false)
  @charge(edit rng, pick(edit rng, @fare_names))
  @parts.push(")")
}

fn make_ticket(edit rng: Rng, fare_names: [Text] = names) -> Ticket {
  origin = pick(edit rng, cities)
  var ticket = Ticket { parts: [origin], here: origin, fare_names }
  for journey in 0..rng.between(1, 2) {
    if journey > 0 { ticket.maybe_cross(edit rng, "/-") }
    if rng.chance(0.5) {
      ticket.fly(edit rng, pick(edit rng, cities), true)
      ticket.maybe_side_trip(edit rng)
      ticket.maybe_cross(edit rng, "//")
    }

    ticket.fly(edit rng, pick(edit rng, cities), false)
    ticket.maybe_side_trip(edit rng)
    ticket.charge(edit rng, pick(edit rng, fare_names))
    ticket.maybe_side_trip(edit rng)
  }

  ticket
}

fn Ticket.damage(edit self, edit rng: Rng) {
  at = rng.below(@parts.size)
  match rng.below(5) {
    0 => _ = @parts.remove(at)
    1 => @parts.insert(at, pick(edit rng, strays))
    2 => @parts.swap(at, rng.below(@parts.size))
    3 => {
      // A flight becomes a connection, whether or not its journey goes on.
      flights = List.filled_by(@parts.size, i => i).filter(i => carriers.has(@parts[i]))
      @parts.insert(pick(edit rng, flights) + 1, "X/")
    }
    else => @flights[at % @flights.size].0 = pick(edit rng, cities)
  }
}

fn Ticket.cramped(self, edit rng: Rng) -> Text {
  @parts
    .map(part => if rng.chance(0.1) { "{part}{pick(edit rng, spaces)}" } else { "{part}" })
    .join("")
}

fn Ticket.itinerary(self) -> List<Flight> {
  @flights.map(((from, to)) => Flight { from: city(from), to: city(to) })
}

// `readings` are the model's for the line's body, and `passing` are those that agree with the
// details and have the line's total.
fn check_problem(problem: Problem, readings: [Reading], details: [Details], passing: [Reading]) {
  match problem {
    :unreadable(_) => expect readings.is_empty()
    :disagreement(flight) => {
      expect not readings.is_empty() and model.disagreement(readings, details) == flight
    }
    :wrong_total(_) => {
      expect passing.is_empty() and readings.any(each => model.agrees(each, details))
    }
    :ambiguous(rivals) => {
      expect passing.size >= 2 and rivals.first != rivals.second
      expect passing.has(rivals.first) and passing.has(rivals.second)
    }
    else => panic("{problem.message()}")
  }
}

test "it agrees with the model, on sound lines and damaged ones" (seed: Int) {
  set_time_limit(120s)
  var rng = random.new(seed)
  for round in 0..6 {
    var ticket = make_ticket(edit rng)
    if round > 1 { ticket.damage(edit rng) }
    body = ticket.cramped(edit rng)
    currency = pick(edit rng, currencies)
    readings = model.readings(body, currency, ticket.flights)

    for total in Set.of(readings.map(each => each.total.units) + [ticket.cents + 1000, 1]) {
      passing = readings.filter(each => each.total.units == total)
      found = explain("{body}{currency}{decimal(total)}END", ticket.itinerary()) catch problem {
        check_problem(problem, readings, [], passing)
        continue
      }

      expect passing == [found]
    }
  }
}

// Most of the details are those of one reading. Some are another's, or made up, or left out.
fn make_details(edit rng: Rng, readings: [Reading], ticket: Ticket) -> List<Details> {
  var details = List.filled(ticket.flights.size, Details {})
  usual = rng.below(max(readings.size, 1))
  for flight in 0..details.size {
    var name = ticket.fare_names[rng.below(ticket.fare_names.size)].bytes
    (code, other) = (pick(edit rng, carriers), pick(edit rng, carriers))
    var carrier = [code[0], code[1]]
    if not readings.is_empty() and rng.chance(0.85) {
      source = readings[if rng.chance(0.8) { usual } else { rng.below(readings.size) }]
      carrier = source.legs[flight].carrier
      for journey in source.journeys {
        if journey.flights.has(flight) and journey.fare_name != "" {
          name = journey.fare_name.bytes
        }
      }
    }

    if rng.chance(0.6) { details[flight].fare_name = name }
    if rng.chance(0.5) {
      slot = rng.below(2)
      details[flight].carriers[slot] = carrier
      if rng.chance(0.5) { details[flight].carriers[1 - slot] = [other[0], other[1]] }
    }
  }

  details
}

test "it agrees with the model, with right details and wrong ones" (seed: Int) {
  set_time_limit(120s)
  var rng = random.new(seed)
  var ticket = make_ticket(edit rng, each(names, names_with_q))
  if rng.chance(0.2) { ticket.damage(edit rng) }
  body = ticket.cramped(edit rng)
  flights = ticket.itinerary()
  all = model.readings(body, "USD", ticket.flights, is_q_given: ticket.fare_names.has("Q"))
  without_q = all.filter(each => each.journeys.all(journey => journey.fare_name != "Q"))

  for _ in 0..8 {
    details = make_details(edit rng, all, ticket)
    booked = book(flights, details)
    is_q_given = details.any(given => given.fare_name == "Q")
    readings = if is_q_given { all } else { without_q }
    agreeing = readings.filter(each => model.agrees(each, details))

    for total in Set.of(agreeing.first_items(8).map(each => each.total.units) + [ticket.cents, 1]) {
      line = "{body}USD{decimal(total)}END"
      passing = agreeing.filter(each => each.total.units == total)
      found = explain_with_details(line, booked) catch problem {
        check_problem(problem, readings, details, passing)
        if problem is :unreadable(at) and not is_q_given {
          expect explain(line, flights) fails :unreadable(at)
        }

        continue
      }

      expect passing == [found]
      expect explain_with_details(wrap_for_receipt(found, 23), booked) == found
    }
  }
}

test "a receipt keeps every character, divides no part, and has only one reading" (seed: Int) {
  var rng = random.new(seed)
  ticket = make_ticket(edit rng)
  parts = ticket.parts + [pick(edit rng, currencies), decimal(ticket.cents), "END"]
  found = explain(parts.join(" "), ticket.itinerary())

  for width in 10..=30 {
    wrapped = wrap_for_receipt(found, width)
    expect wrapped.lines().all(row => 0 < row.size <= width)
    expect explain(wrapped, ticket.itinerary()) == found

    var rest = wrapped[..]
    for part in parts {
      rest = (rest.strip_prefix(part) else panic("{part} was lost")).trim_start()
    }

    expect rest.is_empty()
  }
}

test "each flight's price is the model's, and they add up to the total" (seed: Int) {
  var rng = random.new(seed)
  var ticket = make_ticket(edit rng)

  // The usual amounts are round, and so most would divide evenly.
  for edit part in ticket.parts {
    if not amounts.any(cents => decimal(cents) == part) { continue }
    odd_cents = rng.below(10)
    part = "{part[..part.size - 1]}{odd_cents}"
    ticket.cents += odd_cents
  }

  found = explain("{ticket.parts.join(" ")} USD{decimal(ticket.cents)} END", ticket.itinerary())
  prices = price_each_flight(found).map(price => price.units)
  expect prices == model.prices(found)
  expect prices.sum() == ticket.cents
}

// The claims say that it only gives up after all its steps, but not that it uses them well.
test "a sound ticket takes a few steps for each byte" (seed: Int) {
  var rng = random.new(seed)
  ticket = make_ticket(edit rng)
  line = "{ticket.cramped(edit rng)}USD{decimal(ticket.cents)}END"
  _ = explain(line, ticket.itinerary(), 4 * line.size) catch problem {
    expect problem is :ambiguous(_)
  }
}

// Makes a ticket of up to 16 fares, which have from three digits, as in dollars, to nine.
fn make_long_ticket(edit rng: Rng) -> Ticket {
  dearest = rng.between(2, 9) * 10.pow(rng.between(2, 8))
  var ticket = Ticket { parts: ["LAX"], here: "LAX" }
  for _ in 0..rng.between(8, 16) {
    ticket.fly(edit rng, pick(edit rng, cities), false)
    cents = 100 * rng.between(1, dearest)
    name = if rng.chance(0.2) { "Y{rng.between(1, 9)}" } else { "Y" }
    ticket.parts.append([name, decimal(cents)])
    ticket.cents += cents
  }

  ticket
}

// The sample is fixed, because matching a total is a subset-sum problem, and a rare ticket will
// always be too hard.
test "the default steps settle a thousand long tickets, whatever their currency" {
  set_time_limit(120s)
  var rng = random.new(1)
  for _ in 0..1000 {
    ticket = make_long_ticket(edit rng)
    line = "{ticket.parts.join("")}IDR{decimal(ticket.cents)}END"
    _ = explain(line, ticket.itinerary()) catch problem { expect problem is :ambiguous(_) }
  }
}

test "any bytes in a line are refused or read, and never panic" (seed: Int, noise: List<u8>) {
  var rng = random.new(seed)
  ticket = make_ticket(edit rng)
  var line = "{ticket.cramped(edit rng)}USD{decimal(ticket.cents)}END".into_bytes()
  for byte in noise.first_items(3) { line[rng.below(line.size)] = byte }

  found = explain(each(line, noise), ticket.itinerary()) catch _ { return }
  expect found.legs.size == ticket.flights.size
}
