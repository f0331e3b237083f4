part of search

// Counts the matching paths that the attempts have yet to try.
spec fn untried(lattice: Lattice, attempts: [Attempt]) -> Int {
  attempts.sum(each => lattice.paths(each.goal.node, each.goal.sum, each.links_tried))
}

// Counts the paths with just these pieces that the attempts have yet to try.
spec fn untried_ways(
  lattice: Lattice,
  attempts: [Attempt],
  trail: [Piece],
  pieces: [Piece],
) -> Int {
  claim result >= 0

  last = attempts.last() else return 0
  depth = attempts.size - 1
  earlier =
    untried_ways(lattice, attempts[..depth], trail[..min(max(depth - 1, 0), trail.size)], pieces)
  if not pieces_end_in(trail, pieces) { return earlier }
  earlier + lattice.ways(last.goal.node, pieces[..pieces.size - trail.size], last.links_tried)
}

spec fn pieces_end_in(trail: [Piece], pieces: [Piece]) -> Bool {
  trail.size <= pieces.size and every i, piece in trail { piece == pieces[pieces.size - 1 - i] }
}

// Paths with different pieces are different paths.
proof fn paths_cover_ways(
  lattice: Lattice,
  node: Int,
  sum: Int,
  skipped: Int,
  first: [Piece]?,
  second: [Piece]?,
) {
  require first is none or first != second
  decreases (
    max(node, 0),
    if 0 <= node < lattice.nodes.size { max(lattice.nodes[node].size - skipped, 0) } else { 0 },
  )
  claim ways_to_sum(lattice, node, sum, skipped, first)
      + ways_to_sum(lattice, node, sum, skipped, second)
    <= lattice.paths(node, sum, skipped)

  if lattice.nodes.get(node) is some(links) and links.get(skipped) is some(link) {
    paths_cover_ways(lattice, node, sum, skipped + 1, first, second)
    paths_cover_ways(
      lattice,
      link.from,
      sum - link.piece.amount().units,
      0,
      without_last(first, link.piece),
      without_last(second, link.piece),
    )
  }
}

spec fn ways_to_sum(lattice: Lattice, node: Int, sum: Int, skipped: Int, pieces: [Piece]?) -> Int {
  if pieces is some(all) and dialect.sum_of(all) == sum {
    lattice.ways(node, all, skipped)
  } else {
    0
  }
}

spec fn without_last(pieces: [Piece]?, last: Piece) -> [Piece]? {
  claim if result is some(before) { pieces == before + [last] }

  all = try pieces
  if all.last() == last { all[..all.size - 1] } else { none }
}
