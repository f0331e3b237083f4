import ./budget { OutOfSteps }
import ./helpers { booked }

fn lattice_of(body: Str, route: Str, given: Str = "", max_steps: Int = 1000) -> Lattice {
  var budget = Budget(max_steps)
  build(body, Booking(booked(route, given)), edit budget)
}

fn Lattice.path_count(self) -> Int {
  var counts: List<Int> = [1]
  for links in @nodes[1..] { counts.push(links.sum(link => counts[link.from])) }
  counts[counts.size - 1]
}

test "there's a path for each division" {
  expect lattice_of(" LON BA NYC Y 450.00 ", "LON-NYC").path_count() == 1
  expect lattice_of("LONBANYCY450.00", "LON-NYC").path_count() == 3
  expect lattice_of("LONBANYCY450.00BALONM75.00", "LON-NYC-LON").path_count() == 6
}

test "the itinerary tells a flight from a fare's name" {
  expect lattice_of("LONBANYCAACHIY 1.00", "LON-NYC").path_count() == 1
  expect lattice_of("LONBANYCAACHIY 1.00", "LON-NYC-CHI").path_count() == 1
}

test "there's no path for a division that disagrees with the details" {
  (body, route) = ("LONBANYCY450.00BALONM75.00", "LON-NYC-LON")
  expect lattice_of(body, route, ":BA :").path_count() == 6
  expect lattice_of(body, route, "Y4 :").path_count() == 2
  expect lattice_of(body, route, "Y4 M").path_count() == 1
  expect lattice_of(body, route, each("Y J", ": :AA")) fails Stuck { .. }
}

test "divisions that differ only in their amounts share their nodes" {
  lattice = lattice_of("LON" + "BANYCY450.00BALONY450.00".repeat(10), "LON" + "-NYC-LON".repeat(10))
  expect lattice.path_count() == 3.pow(20)
  expect lattice.nodes.size < 100
}

test "a line with no division says how far it could be read" {
  expect lattice_of("PAR BA NYC 1.00", "LON-NYC") fails Stuck { at: 0 }
  expect lattice_of("LON BA BOS 1.00", "LON-NYC") fails Stuck { at: 4 }
  expect lattice_of("LON BA NYC 1.00 ?", "LON-NYC") fails Stuck { at: 16 }
  expect lattice_of("LON BA NYC 1.00", "LON-NYC-LON") fails Stuck { at: 15 }
  expect lattice_of("", "LON-NYC") fails Stuck { at: 0 }
}

test "each link takes a step" {
  expect lattice_of("LON BA NYC 1.00", "LON-NYC", max_steps: 3) succeeds
  expect lattice_of("LON BA NYC 1.00", "LON-NYC", max_steps: each(2, 0, -1)) fails OutOfSteps {}
}
