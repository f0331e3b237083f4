// Estimates what the paths to each node can add up to, so that the search can skip sums that none
// has. An estimate may allow too much, but mustn't leave out a sum that's within the total.

import ./lattice { Lattice }

// The numbers from `low` to `high` that are `low` plus a multiple of `stride`, which may be 0. The
// ways to divide an amount all end in the same digits, so the stride finds a wrong cent at once.
pub type Sums { low: Int, high: Int, stride: Int } where 0 <= low <= high and stride >= 0

pub fn Sums.allows(self, sum: Int) -> Bool {
  @low <= sum <= @high and (sum == @low or (@stride > 0 and (sum - @low) % @stride == 0))
}

// Returns an estimate for each node, or none where every path is already over `total`.
pub fn estimate(lattice: Lattice, total: Int) -> List<Sums?> {
  require total >= 0
  claim result.size == lattice.nodes.size

  var estimates: List<Sums?> = [Sums { low: 0, high: 0, stride: 0 }]
  for links in lattice.nodes[1..] {
    var merged: Sums? = none
    for link in links {
      before = estimates[link.from] else continue
      after = before.plus(link.piece.amount().units, total) else continue
      merged = if merged is some(others) { others.union(after) } else { after }
    }

    estimates.push(merged)
  }

  estimates
}

// Adds an amount to each sum, and leaves out those that go over the total.
fn Sums.plus(self, amount: Int, total: Int) -> Sums? {
  require amount >= 0, total >= 0

  room = total - amount
  if @low > room { return none }
  Sums { low: @low + amount, high: min(@high, room) + amount, stride: @stride }
}

fn Sums.union(self, other: Sums) -> Sums {
  stride = @stride.gcd(other.stride).gcd(@low - other.low)
  Sums { low: min(@low, other.low), high: max(@high, other.high), stride }
}
