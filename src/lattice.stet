// Finds every division of a line that follows the itinerary, whatever it adds up to. There can be
// exponentially many, so they're kept as the paths of a graph.

import ./budget { Budget }
import ./dialect { Piece }
import ./route { Flight, Progress }

// A piece, and the earlier node that it follows.
pub data Link { from: Size, piece: Piece }

// A node is a position in the line together with the progress made by then, and is kept as the
// links that arrive at it. The first node is the line's start, and the last is its end.
pub data Lattice { nodes: List<List<Link>> }
  where nodes.size > 0 and every node, links in nodes {
    every link in links { link.from < node }
  }

// Counts the paths from the start to `node` that add up to `sum` hundredths, apart from those that
// arrive by one of its first `skipped` links.
pub spec fn Lattice.paths(self, node: Int, sum: Int, skipped: Int) -> Int {
  decreases (
    max(node, 0),
    if 0 <= node < @nodes.size { max(@nodes[node].size - skipped, 0) } else { 0 },
  )
  claim result >= 0 and (sum >= 0 or result == 0)

  links = @nodes.get(node) else return 0
  link = links.get(skipped) else return if node == 0 and sum == 0 { 1 } else { 0 }
  @paths(link.from, sum - link.piece.amount().units, 0) + @paths(node, sum, skipped + 1)
}

// No division gets past this offset in the line.
pub data Stuck { at: Size }

// The links that arrive at one position, grouped by the progress that they make.
type Arrivals = Map<Progress, List<Link>>

spec fn come_before(links: [Link], node: Int) -> Bool {
  every link in links { link.from < node }
}

spec fn all_come_before(arrivals: Arrivals, node: Int) -> Bool {
  every _, links in arrivals { come_before(links, node) }
}

// `body` is the line without its total.
pub fn build(body: [u8], itinerary: [Flight], edit budget: Budget) -> Lattice {
  var nodes = List<List<Link>>(), last_links = List<Link>(), furthest: Size = 0
  var waiting = Map<Int, Arrivals>()
  waiting[body.size - body.trim_start().size] = Map.of_pairs([(Progress.start(), List<Link>())])

  for at in 0..body.size + 1 {
    invariant every _, later in waiting { all_come_before(later, nodes.size) }

    arrivals = waiting.swap_remove(at) else continue
    furthest = at
    candidates = dialect.candidates(body[at..])

    for progress, links in arrivals {
      invariant all_come_before(arrivals, nodes.size)

      if at == body.size and progress.is_complete(itinerary) { last_links.extend(links) }

      for candidate in candidates {
        invariant every _, later in waiting { all_come_before(later, nodes.size + 1) }

        next = progress.after(candidate.piece, itinerary) else continue
        budget.spend_step()
        edit later = waiting.get_or_insert(body.size - candidate.rest.size, Map())
        later.get_or_insert(next, []).push(Link { from: nodes.size, piece: candidate.piece })
      }

      nodes.push(links)
    }
  }

  if last_links.is_empty() { fail Stuck { at: furthest } }
  nodes.push(last_links)
  Lattice { nodes }
}
