part of lattice

// What a node stands for. The lattice doesn't keep these, but the proof does.
spec data Place { at: Int, standing: Standing }

spec fn start_of(body: [u8]) -> Place {
  Place { at: body.size - syntax.after_spaces(body).size, standing: Standing.start() }
}

spec fn Place.after(self, piece: Piece, body: [u8], booking: Booking) -> Place? {
  opaque

  claim if result is some(next) { 0 <= @at < next.at <= body.size }

  if not 0 <= @at <= body.size or not syntax.is_allowed(piece, booking.allows_q) { return none }
  rest = try syntax.after_piece(body[@at..], piece)
  Place { at: body.size - rest.size, standing: try @standing.after(piece, booking) }
}

spec fn Place.is_end(self, body: [u8], booking: Booking) -> Bool {
  @at == body.size and @standing.progress.is_complete(booking)
}

// Where a link leads, if it's from one of these places and its piece may come next there.
spec fn target(link: Link, places: [Place], body: [u8], booking: Booking) -> Place? {
  (try places.get(link.from)).after(link.piece, body, booking)
}

// Whether these are all the links from `places` to `to`, once each.
spec fn are_links_to(
  to: Place,
  links: [Link],
  places: [Place],
  body: [u8],
  booking: Booking,
) -> Bool {
  every link: Link {
    links.count_of(link) == one_if(target(link, places, body, booking) == to)
  }
}

spec fn arriving(arrivals: Arrivals?, standing: Standing) -> [Link] {
  if arrivals is some(all) and all.get(standing) is some(links) { links } else { [] }
}

spec fn waiting_at(waiting: Waiting, place: Place) -> [Link] {
  arriving(waiting.get(place.at), place.standing)
}

spec fn are_distinct(places: [Place]) -> Bool {
  every i in 0..places.size {
    every j in 0..i { places[i] != places[j] }
  }
}

spec fn come_before(links: [Link], node: Int) -> Bool {
  every link in links { link.from < node }
}

spec fn all_come_before(arrivals: Arrivals, node: Int) -> Bool {
  every _, links in arrivals { come_before(links, node) }
}

spec fn are_all_from_before(waiting: Waiting, node: Int) -> Bool {
  every _, arrivals in waiting { all_come_before(arrivals, node) }
}

// Whether each of the candidates that may come next `here` has added a link to where it leads.
spec fn has_gained(
  waiting: Waiting,
  before: Waiting,
  from: Int,
  here: Place,
  candidates: [Candidate],
  body: [u8],
  booking: Booking,
) -> Bool {
  every place: Place {
    every link: Link {
      is_onward = link.from == from and here.after(link.piece, body, booking) == place
      gained = if is_onward { candidates.count(each => each.piece == link.piece) } else { 0 }
      waiting_at(waiting, place).count_of(link) == waiting_at(before, place).count_of(link) + gained
    }
  }
}

// Each of the places has its own node, with just the links that lead there.
spec fn are_nodes_of(places: [Place], nodes: [List<Link>], body: [u8], booking: Booking) -> Bool {
  places.size == nodes.size
    and are_distinct(places)
    and every node, links in nodes { are_links_to(places[node], links, places, body, booking) }
}

// Every place before `at` that a link leads to has a node, and the links to later places are
// waiting.
spec fn is_built_before(
  at: Int,
  places: [Place],
  nodes: [List<Link>],
  last_links: [Link],
  waiting: Waiting,
  body: [u8],
  booking: Booking,
) -> Bool {
  start = start_of(body)
  are_nodes_of(places, nodes, body, booking)
    and are_all_from_before(waiting, nodes.size)
    and (every place in places { place.at < at })
    and (if at <= start.at {
      places.size == 0
        and waiting.has(start.at)
        and every key, first in waiting { key == start.at and holds_only_start(first) }
    } else {
      places.first() == start
    })
    and (every place: Place {
      place.at < at or are_links_to(place, waiting_at(waiting, place), places, body, booking)
    })
    and (every link: Link {
      if target(link, places, body, booking) is some(place) and place.at < at { places.has(place) }
    })
    and every link: Link {
      last_links.count_of(link) == one_if(
        target(link, places, body, booking) is some(place)
          and place.is_end(body, booking)
          and place.at < at
      )
    }
}

spec fn holds_only_start(arrivals: Arrivals) -> Bool {
  arrivals.has(Standing.start()) and every standing, _ in arrivals { standing == Standing.start() }
}

// The same, partway through the `arrivals` at `at`, of which those that are `left` have no node
// yet.
spec fn is_being_built(
  at: Int,
  arrivals: Arrivals,
  left: SpecMap<Standing, List<Link>>,
  places: [Place],
  nodes: [List<Link>],
  last_links: [Link],
  waiting: Waiting,
  body: [u8],
  booking: Booking,
) -> Bool {
  start = start_of(body)
  are_nodes_of(places, nodes, body, booking)
    and all_come_before(arrivals, nodes.size)
    and are_all_from_before(waiting, nodes.size)
    and (every place in places { place.is_done(at, left) })
    and (if places.size == 0 {
      at == start.at and left.has(start.standing) and holds_only_start(arrivals)
    } else {
      places.first() == start
    })
    and (every place: Place {
      place.at <= at or are_links_to(place, waiting_at(waiting, place), places, body, booking)
    })
    and (every standing: Standing {
      are_links_to(Place { at, standing }, arriving(arrivals, standing), places, body, booking)
    })
    and (every link: Link {
      if target(link, places, body, booking) is some(place) and place.is_done(at, left) {
        places.has(place)
      }
    })
    and every link: Link {
      last_links.count_of(link) == one_if(
        target(link, places, body, booking) is some(place)
          and place.is_end(body, booking)
          and place.is_done(at, left)
      )
    }
}

spec fn Place.is_done(self, at: Int, left: SpecMap<Standing, List<Link>>) -> Bool {
  @at < at or (@at == at and not left.has(@standing))
}

// Every place that a link leads to has a node.
spec fn is_finished(
  places: [Place],
  nodes: [List<Link>],
  last_links: [Link],
  body: [u8],
  booking: Booking,
) -> Bool {
  are_nodes_of(places, nodes, body, booking)
    and places.first() == start_of(body)
    and (every link: Link {
      if target(link, places, body, booking) is some(place) { places.has(place) }
    })
    and every link: Link {
      last_links.count_of(link) == one_if(
        target(link, places, body, booking) is some(place) and place.is_end(body, booking)
      )
    }
}

spec fn place_after(pieces: [Piece], body: [u8], booking: Booking) -> Place? {
  last = pieces.last() else return start_of(body)
  (try place_after(pieces[..pieces.size - 1], body, booking)).after(last, body, booking)
}

// Taking the pieces one at a time is the same as reading all their words, and following the route.
proof fn place_follows_text_and_route(pieces: [Piece], body: [u8], booking: Booking) {
  claim place_after(pieces, body, booking)
    == if syntax.are_valid(pieces)
        and syntax.are_allowed(pieces, booking.allows_q)
        and syntax.after_words(syntax.after_spaces(body), syntax.words_of_all(pieces)) is some(rest)
        and standing_after(pieces, booking) is some(standing) {
          Place { at: body.size - rest.size, standing }
        } else {
          none
        }

  if pieces.last() is some(last) {
    spec before = pieces[..pieces.size - 1]
    place_follows_text_and_route(before, body, booking)
    syntax.words_join(syntax.after_spaces(body), syntax.words_of_all(before), syntax.words_of(last))
  }
}

proof fn division_ends_at_the_end(pieces: [Piece], body: [u8], booking: Booking) {
  claim is_division(pieces, body, booking)
    == (place_after(pieces, body, booking) is some(place) and place.is_end(body, booking))

  place_follows_text_and_route(pieces, body, booking)
  accepts_just_what_agrees(pieces, booking)
}

proof fn each_place_has_a_node(
  places: [Place],
  nodes: [List<Link>],
  last_links: [Link],
  pieces: [Piece],
  body: [u8],
  booking: Booking,
) {
  require is_finished(places, nodes, last_links, body, booking)
  claim if place_after(pieces, body, booking) is some(place) { places.has(place) }

  if pieces.last() is some(last)
      and place_after(pieces[..pieces.size - 1], body, booking) is some(place) {
    each_place_has_a_node(places, nodes, last_links, pieces[..pieces.size - 1], body, booking)
    if places.find_where(each => each == place) is some(from) {
      prove target(Link { from, piece: last }, places, body, booking)
        == place_after(pieces, body, booking)
    }
  }
}

proof fn division_has_a_last_link(
  places: [Place],
  nodes: [List<Link>],
  last_links: [Link],
  pieces: [Piece],
  body: [u8],
  booking: Booking,
) {
  require is_finished(places, nodes, last_links, body, booking)
  require booking.itinerary().size > 0, is_division(pieces, body, booking)
  claim last_links.size > 0

  division_ends_at_the_end(pieces, body, booking)
  if pieces.last() is some(last)
      and place_after(pieces[..pieces.size - 1], body, booking) is some(place) {
    each_place_has_a_node(places, nodes, last_links, pieces[..pieces.size - 1], body, booking)
    if places.find_where(each => each == place) is some(from) {
      prove last_links.count_of(Link { from, piece: last }) == 1
    }
  }
}

// If one node alone is reached by all but the last piece, only a link from there can go on.
proof fn ways_by_one_link(lattice: Lattice, node: Int, before: [Piece], only: Link, skipped: Int) {
  require 0 <= node < lattice.nodes.size, 0 <= skipped <= lattice.nodes[node].size
  require every from in 0..node { lattice.ways(from, before, 0) == one_if(from == only.from) }
  decreases lattice.nodes[node].size - skipped
  claim lattice.ways(node, before + [only.piece], skipped)
    == lattice.nodes[node][skipped..].count_of(only)

  prove (before + [only.piece])[..before.size] == before

  if skipped < lattice.nodes[node].size {
    ways_by_one_link(lattice, node, before, only, skipped + 1)
  }
}

proof fn ways_with_no_pieces(lattice: Lattice, node: Int, skipped: Int) {
  require 0 <= node < lattice.nodes.size, 0 <= skipped <= lattice.nodes[node].size
  decreases lattice.nodes[node].size - skipped
  claim lattice.ways(node, [], skipped) == one_if(node == 0)

  if skipped < lattice.nodes[node].size { ways_with_no_pieces(lattice, node, skipped + 1) }
}

spec fn Lattice.stands_for(self, places: [Place], body: [u8], booking: Booking) -> Bool {
  is_finished(places, @nodes[..@nodes.size - 1], @nodes[@nodes.size - 1], body, booking)
}

// Some pieces have one path to the node for the place that they lead to, and none to any other.
proof fn one_way_to_each_place(
  lattice: Lattice,
  places: [Place],
  node: Int,
  pieces: [Piece],
  body: [u8],
  booking: Booking,
) {
  require lattice.stands_for(places, body, booking),
    0 <= node <= places.size,
    booking.itinerary().size > 0
  decreases pieces.size
  claim lattice.ways(node, pieces, 0) == one_if(
    place_after(pieces, body, booking) is some(place)
      and if node < places.size { place == places[node] } else { place.is_end(body, booking) }
  )

  if pieces.last() is some(last) {
    spec before = pieces[..pieces.size - 1]
    spec reached = place_after(before, body, booking)
    each_place_has_a_node(
      places,
      lattice.nodes[..places.size],
      lattice.nodes[places.size],
      before,
      body,
      booking,
    )
    spec only = Link {
      from: places.find_where(each => reached == each) else places.size,
      piece: last,
    }

    prove every from in 0..node { lattice.ways(from, before, 0) == one_if(from == only.from) } by {
      one_way_to_each_place(lattice, places, from, before, body, booking)
    }

    ways_by_one_link(lattice, node, before, only, 0)
  } else {
    ways_with_no_pieces(lattice, node, 0)
  }
}

proof fn holds_each_division(lattice: Lattice, places: [Place], body: [u8], booking: Booking) {
  require lattice.stands_for(places, body, booking), booking.itinerary().size > 0
  claim every pieces: List<Piece> {
    lattice.times_held(pieces) == one_if(is_division(pieces, body, booking))
  } by {
    one_way_to_each_place(lattice, places, places.size, pieces, body, booking)
    division_ends_at_the_end(pieces, body, booking)
  }
}

// Whether some pieces lead here from the line's start.
spec fn Place.is_reached(self, body: [u8], booking: Booking) -> Bool {
  opaque

  any pieces: List<Piece> {
    pieces.size <= @at and place_after(pieces, body, booking) == self
  }
}

spec fn are_all_reached(waiting: Waiting, body: [u8], booking: Booking) -> Bool {
  opaque

  every at, arrivals in waiting {
    arrivals.size > 0
      and every standing, _ in arrivals { Place { at, standing }.is_reached(body, booking) }
  }
}

proof fn pieces_reach(pieces: List<Piece>, place: Place, body: [u8], booking: Booking) {
  require pieces.size <= place.at <= body.size, place_after(pieces, body, booking) == place
  claim place.is_reached(body, booking)
}

proof fn start_is_reached(body: [u8], booking: Booking) {
  claim start_of(body).is_reached(body, booking)

  pieces_reach([], start_of(body), body, booking)
}

proof fn next_is_reached(here: Place, piece: Piece, body: [u8], booking: Booking) {
  require here.is_reached(body, booking)
  claim if here.after(piece, body, booking) is some(next) { next.is_reached(body, booking) }

  if here.after(piece, body, booking) is some(next) {
    prove every pieces: List<Piece> {
      if pieces.size <= here.at and place_after(pieces, body, booking) == here {
        next.is_reached(body, booking)
      }
    } by {
      pieces_reach(pieces + [piece], next, body, booking)
    }
  }
}

proof fn last_place_is_furthest(
  places: [Place],
  nodes: [List<Link>],
  last_links: [Link],
  at: Int,
  body: [u8],
  booking: Booking,
) {
  require is_finished(places, nodes, last_links, body, booking)
  require places.last()?.at == at
  require every place in places { place.is_reached(body, booking) and place.at <= at }
  claim if agreement.are_blank(booking.details()) { is_furthest(at, body, booking) }

  if not agreement.are_blank(booking.details()) { return }
  prove every pieces: List<Piece> {
    offset_after(pieces, body, booking) == place_after(pieces, body, booking)?.at
      and (offset_after(pieces, body, booking) else 0) <= at
  } by {
    place_follows_text_and_route(pieces, body, booking)
    accepts_just_what_agrees(pieces, booking)
    each_place_has_a_node(places, nodes, last_links, pieces, body, booking)
  }
}

proof fn last_link_ends_a_division(
  places: [Place],
  nodes: [List<Link>],
  last_links: [Link],
  body: [u8],
  booking: Booking,
) {
  require is_finished(places, nodes, last_links, body, booking)
  require every place in places { place.is_reached(body, booking) }
  claim last_links.size == 0 or any pieces: List<Piece> { is_division(pieces, body, booking) }

  if last_links.first() is some(link) {
    if target(link, places, body, booking) is some(end) {
      // The link is from a place that's reached, so the end is reached too.
      next_is_reached(places[link.from], link.piece, body, booking)
      prove every pieces: List<Piece> {
        if place_after(pieces, body, booking) == end { is_division(pieces, body, booking) }
      } by {
        division_ends_at_the_end(pieces, body, booking)
      }
    }
  }
}
