// Finds every division of a line that follows the itinerary and agrees with the details, whatever
// it adds up to. There can be exponentially many, so they're kept as the paths of a graph.

part proofs/lattice

import ./agreement
import ./booking { Booking }
import ./budget { Budget, OutOfSteps }
import ./dialect { Candidate, Piece }
import ./rules
import ./standing { Standing, accepts_just_what_agrees, standing_after }
import ./syntax

// A piece, and the earlier node that it follows.
pub data Link { from: Size, piece: Piece }

// A node is a position in the line together with the standing reached by then, and is kept as the
// links that arrive at it. The first node is the line's start, and the last is its end.
pub type Lattice { pub readonly nodes: List<List<Link>> }
  claim are_in_order(@nodes)

pub fn Lattice.new(take nodes: List<List<Link>>) -> Lattice {
  proved require are_in_order(nodes)
  claim result.nodes == nodes

  Lattice { nodes }
}

// There's a first node, and each link comes from an earlier one.
pub spec fn are_in_order(nodes: [List<Link>]) -> Bool {
  nodes.size > 0 and every node, links in nodes {
    every link in links { link.from < node }
  }
}

// Counts the paths from the start to `node` that add up to `sum` hundredths, apart from those that
// arrive by one of its first `skipped` links.
pub spec fn Lattice.paths(self, node: Int, sum: Int, skipped: Int) -> Int {
  decreases (
    max(node, 0),
    if 0 <= node < @nodes.size { max(@nodes[node].size - skipped, 0) } else { 0 },
  )
  claim result >= 0 and (sum >= 0 or result == 0)

  links = @nodes.get(node) else return 0
  link = links.get(skipped) else return if node == 0 and sum == 0 { 1 } else { 0 }
  @paths(link.from, sum - link.piece.amount().units, 0) + @paths(node, sum, skipped + 1)
}

// Counts the paths from the start to `node` that have just these pieces, apart from those that
// arrive by one of its first `skipped` links.
pub spec fn Lattice.ways(self, node: Int, pieces: [Piece], skipped: Int) -> Int {
  decreases (
    pieces.size,
    if 0 <= node < @nodes.size { max(@nodes[node].size - skipped, 0) } else { 0 },
  )
  claim result >= 0

  links = @nodes.get(node) else return 0
  link = links.get(skipped) else return one_if(node == 0 and pieces.size == 0)
  by_later_links = @ways(node, pieces, skipped + 1)
  if pieces.last() != link.piece { return by_later_links }
  @ways(link.from, pieces[..pieces.size - 1], 0) + by_later_links
}

// Counts the paths from start to end that have just these pieces.
pub spec fn Lattice.times_held(self, pieces: [Piece]) -> Int { @ways(@nodes.size - 1, pieces, 0) }

pub spec fn is_division(pieces: [Piece], body: [u8], booking: Booking) -> Bool {
  syntax.spells(body, pieces)
    and syntax.are_allowed(pieces, booking.allows_q)
    and rules.follow(pieces, booking.itinerary())
    and agreement.agree(pieces, booking.details())
}

// The offset after these pieces, if the body begins with them and the rules allow that. It doesn't
// ask whether they agree with the details.
spec fn offset_after(pieces: [Piece], body: [u8], booking: Booking) -> Int? {
  if not syntax.are_valid(pieces) or not syntax.are_allowed(pieces, booking.allows_q) {
    return none
  }

  if not rules.may_begin_line(pieces, booking.itinerary()) { return none }
  rest = try syntax.after_words(syntax.after_spaces(body), syntax.words_of_all(pieces))
  body.size - rest.size
}

// Whether the body can be read up to this offset, and no further.
pub spec fn is_furthest(at: Int, body: [u8], booking: Booking) -> Bool {
  opaque

  (any pieces: List<Piece> { offset_after(pieces, body, booking) == at })
    and every pieces: List<Piece> { (offset_after(pieces, body, booking) else 0) <= at }
}

spec fn one_if(condition: Bool) -> Int {
  if condition { 1 } else { 0 }
}

// No division gets past this offset in the line.
pub data Stuck { at: Size }

// The links that arrive at one position, grouped by the standing that they lead to.
type Arrivals = Map<Standing, List<Link>>

// The links that have yet to become nodes, by the position that they arrive at.
type Waiting = Map<Int, Arrivals>

// `body` is the line without its total.
pub fn build(body: [u8], booking: Booking, edit budget: Budget) -> Lattice {
  proved require booking.itinerary().size > 0
  claim budget.is_kept(old budget, ran_out: fails OutOfSteps(_))

  // It holds each division once, and nothing else.
  claim if succeeds {
    every pieces: List<Piece> {
      result.times_held(pieces) == one_if(is_division(pieces, body, booking))
    }
  }

  claim if fails Stuck(stuck) {
    stuck.at <= body.size and every pieces: List<Piece> { not is_division(pieces, body, booking) }
  }

  claim if fails Stuck(stuck) and agreement.are_blank(booking.details()) {
    is_furthest(stuck.at, body, booking)
  }

  claim if succeeds {
    any pieces: List<Piece> { is_division(pieces, body, booking) }
  }

  var nodes = List<List<Link>>(), last_links = List<Link>(), furthest: Size = 0
  var waiting = Waiting()
  waiting[body.size - body.trim_start().size] = Map.of_pairs([(Standing.start(), List<Link>())])

  // What each node stands for.
  spec var places: [Place] = []
  proof start_is_reached(body, booking)

  for at in 0..body.size + 1 {
    invariant budget.is_left_of(old budget)
    invariant is_built_before(at, places, nodes, last_links, waiting, body, booking)
    invariant are_all_reached(waiting, body, booking)
    invariant every place in places { place.is_reached(body, booking) and place.at <= furthest }
    invariant places.size == 0 or places.last()?.at == furthest

    arrivals = waiting.swap_remove(at) else continue
    prove every standing, _ in arrivals { Place { at, standing }.is_reached(body, booking) }
    furthest = at
    candidates = dialect.candidates(body[at..], booking.allows_q)

    for standing, links in arrivals {
      invariant budget.is_left_of(old budget)
      invariant is_being_built(
        at, arrivals, _rest, places, nodes, last_links, waiting, body, booking,
      )
      invariant are_all_reached(waiting, body, booking)
      invariant every place in places { place.is_reached(body, booking) and place.at <= at }
      invariant _rest.size() == arrivals.size or places.last()?.at == at

      if at == body.size and standing.progress.is_complete(booking) { last_links.extend(links) }

      prove Place { at, standing }.is_reached(body, booking)
      link_onward(edit waiting, nodes.size, at, standing, candidates, body, booking, edit budget)
      nodes.push(links)
      spec places = places + [Place { at, standing }]
    }
  }

  prove is_finished(places, nodes, last_links, body, booking)
  prove every pieces: List<Piece> {
    if is_division(pieces, body, booking) { last_links.size > 0 }
  } by {
    division_has_a_last_link(places, nodes, last_links, pieces, body, booking)
  }

  proof last_place_is_furthest(places, nodes, last_links, furthest, body, booking)
  proof last_link_ends_a_division(places, nodes, last_links, body, booking)
  if last_links.is_empty() { fail Stuck { at: furthest } }
  nodes.push(last_links)
  lattice = Lattice(nodes)
  proof holds_each_division(lattice, places, body, booking)
  lattice
}

// Adds a link from the node `from` for each of the candidates that may come next there.
fn link_onward(
  edit waiting: Waiting,
  from: Size,
  at: Size,
  standing: Standing,
  candidates: [Candidate],
  body: [u8],
  booking: Booking,
  edit budget: Budget,
) {
  proved require at <= body.size
    and dialect.are_candidates(candidates, body[at..], booking.allows_q)
  proved require are_all_from_before(waiting, from)
  spec here = Place { at, standing }
  proved require here.is_reached(body, booking) and are_all_reached(waiting, body, booking)
  claim are_all_from_before(waiting, from + 1) and are_all_reached(waiting, body, booking)
  claim budget.is_kept(old budget, ran_out: fails OutOfSteps(_))

  claim if succeeds {
    has_gained(waiting, old waiting, from, here, candidates, body, booking)
  }

  for done, candidate in candidates {
    invariant budget.is_left_of(old budget) and are_all_reached(waiting, body, booking)

    // The candidates so far have each added their link.
    invariant has_gained(waiting, old waiting, from, here, candidates[..done], body, booking)

    proof unfold here.after(candidate.piece, body, booking)
    proof next_is_reached(here, candidate.piece, body, booking)
    next = standing.after(candidate.piece, booking) else continue
    budget.spend_step()
    end = body.size - candidate.rest.size
    add_link(edit waiting, end, next, Link { from, piece: candidate.piece })
  }
}

fn add_link(edit waiting: Waiting, at: Int, standing: Standing, take link: Link) {
  proved require are_all_from_before(waiting, link.from + 1)
  claim are_all_from_before(waiting, (old link).from + 1)
  claim every place: Place {
    waiting_at(waiting, place)
      == waiting_at(old waiting, place)
        + if place == Place { at, standing } { [old link] } else { [] }
  }

  waiting.get_or_insert(at, Map()).get_or_insert(standing, []).push(link)
}
