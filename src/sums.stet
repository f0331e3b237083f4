// Estimates what the paths to each node can add up to, so that the search can skip sums that none
// has. An estimate may allow too much, but mustn't leave out a sum that's within the total.

import ./lattice { Lattice }

// The numbers from `low` to `high` that are `low` plus a multiple of `stride`, which may be 0. The
// ways to divide an amount all end in the same digits, so the stride finds a wrong cent at once.
type Sums { low: Int, high: Int, stride: Int } where 0 <= low <= high and stride >= 0

fn Sums.allows(self, sum: Int) -> Bool {
  claim result == allows(self, sum)

  @low <= sum <= @high and (sum == @low or (@stride > 0 and (sum - @low) % @stride == 0))
}

spec fn allows(range: Sums?, sum: Int) -> Bool {
  range is some(sums) and sums.low <= sum <= sums.high and divides(sums.stride, sum - sums.low)
}

spec fn divides(stride: Int, n: Int) -> Bool { n == 0 or (stride > 0 and n % stride == 0) }

// Each sum is in one of two ranges, which may be the same. Reading a name's last digit as part of
// its amount can give sums far above the others. A single range would allow all those in between,
// and on a real ticket the search could take millions of steps to rule them out.
pub type Estimate { first: Sums, second: Sums }

pub fn Estimate.allows(self, sum: Int) -> Bool {
  claim result == covers(self, sum)

  @first.allows(sum) or @second.allows(sum)
}

pub spec fn covers(estimate: Estimate?, sum: Int) -> Bool {
  estimate is some(both) and (allows(both.first, sum) or allows(both.second, sum))
}

// Returns an estimate for each node, or none where every path is already over `total`.
pub fn estimate(lattice: Lattice, total: Int) -> List<Estimate?> {
  require total >= 0
  claim result.size == lattice.nodes.size
  claim every node, each in result {
    every sum in 0..=total {
      if lattice.paths(node, sum, 0) > 0 { covers(each, sum) }
    }
  }

  var estimates: List<Estimate?> = [widened(none, Sums { low: 0, high: 0, stride: 0 })]
  for node in 1..lattice.nodes.size {
    invariant estimates.size == node
    invariant every done, each in estimates {
      every sum in 0..=total {
        if lattice.paths(done, sum, 0) > 0 { covers(each, sum) }
      }
    }

    var merged: Estimate? = none
    for at, link in lattice.nodes[node] {
      invariant every sum in 0..=total {
        if lattice.paths(node, sum, 0) > lattice.paths(node, sum, at) { covers(merged, sum) }
      }

      before = estimates[link.from] else continue
      amount = link.piece.amount().units
      if before.first.plus(amount, total) is some(after) { merged = widened(merged, after) }
      if before.second.plus(amount, total) is some(after) { merged = widened(merged, after) }
    }

    estimates.push(merged)
  }

  estimates
}

// Adds a third range, and joins the two that are closest.
fn widened(estimate: Estimate?, more: Sums) -> Estimate {
  claim every sum: Int {
    if covers(estimate, sum) or allows(more, sum) { covers(result, sum) }
  }

  Estimate { first, second } = estimate else return Estimate { first: more, second: more }
  if first.distance(second) <= min(first.distance(more), second.distance(more)) {
    Estimate { first: first.union(second), second: more }
  } else if first.distance(more) <= second.distance(more) {
    Estimate { first: first.union(more), second }
  } else {
    Estimate { first, second: second.union(more) }
  }
}

// This is negative if the ranges overlap.
fn Sums.distance(self, other: Sums) -> Int { max(@low, other.low) - min(@high, other.high) }

// Adds an amount to each sum, and leaves out those that go over the total.
fn Sums.plus(self, amount: Int, total: Int) -> Sums? {
  require amount >= 0, total >= 0
  claim every sum in 0..=total {
    if allows(self, sum - amount) { allows(result, sum) }
  }

  room = total - amount
  if @low > room { return none }
  Sums { low: @low + amount, high: min(@high, room) + amount, stride: @stride }
}

fn Sums.union(self, other: Sums) -> Sums {
  claim every sum: Int {
    if allows(self, sum) or allows(other, sum) { allows(result, sum) }
  }

  low = min(@low, other.low)
  stride = @stride.gcd(other.stride).gcd(max(@low, other.low) - low)
  merged = Sums { low, high: max(@high, other.high), stride }
  proof stays_within(self, merged)
  proof stays_within(other, merged)
  merged
}

// A wider range with a finer stride keeps every sum.
proof fn stays_within(part: Sums, whole: Sums) {
  require whole.low <= part.low, part.high <= whole.high
  require divides(whole.stride, part.stride), divides(whole.stride, part.low - whole.low)
  claim every sum: Int {
    if allows(part, sum) { allows(whole, sum) }
  }
}
