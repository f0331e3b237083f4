// Uses the stated total to choose among a line's divisions.

part proofs/search

import ./budget { Budget, OutOfSteps }
import ./dialect { Piece }
import ./lattice { Lattice, Link }
import ./sums

// The question of whether a path from the start to `node` adds up to `sum`, in hundredths.
data Goal { node: Size, sum: Int }

// A goal that the search is working on. `found_before` is how many divisions it had when it began.
data Attempt { goal: Goal, links_tried: Size = 0, found_before: Size }

// Returns the divisions that add up to `total` hundredths. It stops at two, since that's enough to
// make the line ambiguous.
//
// It works back from the line's end. It keeps its own stack, because the line decides the depth and
// the stack of a C thread may be small.
pub fn matching_divisions(lattice: Lattice, total: Int, edit budget: Budget) -> List<List<Piece>> {
  require total >= 0
  claim budget.is_kept(old budget, ran_out: fails OutOfSteps(_))

  claim if succeeds {
    every pieces in result { dialect.sum_of(pieces) == total }
  }

  spec matching = lattice.paths(lattice.nodes.size - 1, total, 0)
  claim if succeeds { result.size == min(matching, 2) }

  // Each is one of the lattice's paths, and none is left out unless there are two.
  claim if succeeds {
    every pieces: List<Piece> { result.count_of(pieces) <= lattice.times_held(pieces) }
  }

  claim if succeeds and result.size < 2 {
    every pieces: List<Piece> {
      if lattice.times_held(pieces) > 0 and dialect.sum_of(pieces) == total { result.has(pieces) }
    }
  }

  estimates = sums.estimate(lattice, total)
  var found = List<List<Piece>>(), hopeless = Set<Goal>()
  var attempts: List<Attempt> = [
    Attempt { goal: Goal { node: lattice.nodes.size - 1, sum: total }, found_before: 0 },
  ]

  // These are the pieces between the attempts, so the line's last piece comes first.
  var trail = List<Piece>()

  while found.size < 2 and attempts.pop() is some(attempt) {
    decreases (max(budget.steps_left, 0), attempts.size)
    invariant budget.is_left_of(old budget)
    invariant every each in attempts { each.goal.node < lattice.nodes.size and each.goal.sum >= 0 }

    // Each matching path has been found, or is still to be tried.
    invariant found.size <= 2 and found.size + untried(lattice, attempts) == matching
    invariant every each in hopeless { lattice.paths(each.node, each.sum, 0) == 0 }
    invariant every each in attempts { each.goal.sum <= total }

    // So an attempt that ends with nothing new found had no matching path.
    invariant every i, each in attempts {
      each.found_before
          + lattice.paths(each.goal.node, each.goal.sum, 0)
          + untried(lattice, attempts[..i])
        == matching
    }

    invariant attempts.is_empty() or trail.size == attempts.size - 1
    invariant every i, each in attempts { each.goal.sum + dialect.sum_of(trail[..i]) == total }

    // No path is found twice.
    invariant every pieces: List<Piece> {
      found.count_of(pieces) + untried_ways(lattice, attempts, trail, pieces)
        <= lattice.times_held(pieces)
    }

    link = lattice.nodes[attempt.goal.node].get(attempt.links_tried) else {
      if attempt.goal == Goal { node: 0, sum: 0 } { found.push(trail.reversed()) }
      if found.size == attempt.found_before { hopeless.add(attempt.goal) }
      _ = trail.pop()
      continue
    }

    budget.spend_step()
    attempts.push(Attempt { ..attempt, links_tried: attempt.links_tried + 1 })
    goal = Goal { node: link.from, sum: attempt.goal.sum - link.piece.amount().units }
    is_in_reach = estimates[goal.node] is some(estimate) and estimate.allows(goal.sum)
    if is_in_reach and not hopeless.has(goal) {
      attempts.push(Attempt { goal, found_before: found.size })
      trail.push(link.piece)
    }
  }

  // A matching path that wasn't found would be one more than the count.
  prove every pieces: List<Piece> {
    if found.size < 2 and not found.has(pieces) and dialect.sum_of(pieces) == total {
      lattice.times_held(pieces) == 0
    }
  } by {
    paths_cover_ways(lattice, lattice.nodes.size - 1, total, 0, found.first(), pieces)
  }

  found
}
