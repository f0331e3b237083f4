import ./budget { OutOfSteps }
import ./dialect { Money }

// Makes a lattice that has one surcharge for each row, which may be any amount in that row.
fn choices(rows: [List<Int>]) -> Lattice {
  var nodes: List<List<Link>> = [[]]
  for from, row in rows {
    nodes.push(row.map(units => Link { from, piece: :surcharge(Money.units(units)) }))
  }

  Lattice(nodes)
}

fn matches(rows: [List<Int>], total: Int, max_steps: Int = 100_000) -> List<List<Int>> {
  var budget = Budget(max_steps)
  divisions = matching_divisions(choices(rows), total, edit budget)
  divisions.map(pieces => pieces.map(piece => piece.amount().units))
}

test "the total picks out no division, or one, or two of several" {
  expect matches([[1, 11], [2, 32]], 14).is_empty()
  expect matches([[1, 11], [2, 32]], 33) == [[1, 32]]
  expect matches([[1, 11], [1, 11]], 12).sorted() == [[1, 11], [11, 1]]
  expect matches([[1, 11], [1, 11], [1, 11]], 13).size == 2
}

test "two divisions are told apart even if they differ only at one end" {
  expect matches([[1, 11], [1, 11], [5]], 17).size == 2
  expect matches([[5], [1, 11], [1, 11]], 17).size == 2
}

test "a sum that led nowhere isn't tried again" {
  expect matches(List.filled(40, [0, 10, 1000]), 39_005).is_empty()

  // This total is within the range and the stride of the sums, so only a search can rule it out.
  expect matches(List.filled(40, [0, 10, 1000]), 20_500).is_empty()
}

test "a total that's out of range or off the stride takes no search" {
  rows: List<List<Int>> = List.filled_by(30, i => [7, 7 + 1000 * (i + 1)])
  expect matches(rows, each(30 * 7 - 10, 30 * 7 + 200_001, 30 * 7 + 1_000_000), 2).is_empty()
}

test "running out of steps isn't mistaken for an answer" {
  for max_steps in 0..20 {
    found = matches([[1, 11], [1, 11]], 12, max_steps) catch OutOfSteps(_) { continue }
    expect found.size == 2
  }

  expect matches([[1, 11], [1, 11]], 12, 2) fails OutOfSteps {}
}

type Small = Int where 0 <= it <= 12

test "it agrees with trying every choice" (rows: [[Small; 2]; 4], scale: Small) {
  lists = rows.map(row => row.map(units => units * scale + 1))
  var sums: List<Int> = [0]
  for row in lists { sums = sums.flat_map(sum => row.map(units => sum + units)) }

  for total in sums.flat_map(sum => [sum - 1, sum, sum + scale]) {
    found = matches(lists, total)
    expect found.size == min(2, sums.count(sum => sum == total))
    expect found.all(amounts => amounts.sum() == total)
  }
}
