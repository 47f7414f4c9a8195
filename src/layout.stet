// Where each node goes in the file, and so where each link leads.
part demotion, movable, promotion, pruning, twins

import ./font { Width }
import ./shape { Edge, NodeId, Shape, comes_after, has_edge }

pub data Piece { node: NodeId, start: Size }

// The pieces lie end to end. A node may have several, and a link leads to the first piece of its
// target that comes after it. If that's out of reach, and the next piece of the link's stub isn't,
// the link leads there. A lookup's links only do that all together, which makes its piece promoted.
pub type Layout {
  pub readonly pieces: List<Piece>,
  pub readonly size: Size,
  pub readonly promoted: List<Bool>,  // For each piece.
}
  claim @promoted.size == @pieces.size

// The node of the piece at this index, or -1 if there's none.
pub spec fn Layout.node_at(self, index: Int) -> Int {
  if 0 <= index < @pieces.size { @pieces[index].node } else { -1 }
}

// The start of the piece at this index, or the end of the file if there's none.
pub spec fn Layout.start_at(self, index: Int) -> Int {
  if 0 <= index < @pieces.size { @pieces[index].start } else { @size }
}

pub spec fn Layout.is_promoted(self, index: Int) -> Bool { @promoted.get(index) == true }

pub spec fn Layout.has_order(self, order: [NodeId]) -> Bool {
  @pieces.size == order.size and every index in 0..order.size { @node_at(index) == order[index] }
}

pub spec fn Layout.is_end_to_end(self, shape: Shape) -> Bool {
  opaque

  @start_at(0) == 0 and every index, piece in @pieces {
    piece.node < shape.sizes.size and @start_at(index + 1) == piece.start + shape.sizes[piece.node]
  }
}

// Whether the root comes first, each link has a piece of its target after it, however far, and the
// right pieces are promoted.
pub spec fn Layout.is_sound(self, shape: Shape) -> Bool {
  opaque

  @is_end_to_end(shape)
    and @has_right_promotions(shape)
    and @node_at(0) == font.root
    and every from in 0..@pieces.size {
      every edge in shape.links(@node_at(from)) {
        @next_index(edge.target, from + 1) < @pieces.size
      }
    }
}

pub fn Layout.of(shape: Shape, order: [NodeId]) -> Layout {
  proved require shape.points_forward(order)
  claim result.has_order(order) and result.is_sound(shape)

  var pieces = List<Piece>(), size: Size = 0
  pieces.reserve_exact(order.size)
  for done, node in order {
    invariant pieces.size == done and (pieces.first()?.start else size) == 0
    invariant every index, piece in pieces {
      piece.node == order[index]
        and piece.node < shape.sizes.size
        and (pieces.get(index + 1)?.start else size) == piece.start + shape.sizes[piece.node]
    }

    pieces.push(Piece { node, start: size })
    size += shape.sizes[node]
  }

  all_plain = Layout { promoted: List.filled(pieces.size, false), pieces, size }
  if not shape.has_lookups() { return all_plain }
  promoted = all_plain.find_promoted(shape)
  Layout { ..all_plain, promoted }
}

pub fn Layout.order(self) -> List<NodeId> { @pieces.map(piece => piece.node) }

// The index of the node's first piece from `from` on, or the number of pieces if it has none.
pub spec fn Layout.next_index(self, node: Int, from: Int) -> Int {
  decreases max(@pieces.size - from, 0)
  claim min(from, @pieces.size) <= result <= @pieces.size
  claim result == @pieces.size or @node_at(result) == node
  claim every index in from..result { @node_at(index) != node }

  if from >= @pieces.size { return @pieces.size }
  if @node_at(from) == node { from } else { @next_index(node, from + 1) }
}

// The index of the piece that an edge of the piece at `from` leads to.
pub spec fn Layout.follow(self, from: Int, edge: Edge) -> Int {
  direct = @next_index(edge.target, from + 1)
  wants_stub = if edge.is_in_lookup {
    @is_promoted(from)
  } else {
    not @is_in_reach(from, edge, direct)
  }

  if wants_stub and edge.stub is some(node) {
    stub = @next_index(node, from + 1)
    if @is_in_reach(from, edge, stub) { return stub }
  }

  direct
}

pub spec fn Layout.is_in_reach(self, from: Int, edge: Edge, to: Int) -> Bool {
  from < to < @pieces.size and edge.width.can_hold(@start_at(to) - @start_at(from))
}

// Whether an edge of the piece at `from` points forward and fits its field.
pub spec fn Layout.reaches(self, from: Int, edge: Edge) -> Bool {
  @is_in_reach(from, edge, @follow(from, edge))
}

pub spec fn Layout.fits(self, shape: Shape) -> Bool {
  opaque

  every from in 0..@pieces.size {
    every edge in shape.links(@node_at(from)) { @reaches(from, edge) }
  }
}

// One link of one piece. `link` is its position among its node's links.
pub data Route { from: Piece, link: Size, to: Piece }

pub fn Route.offset(self) -> Int { @to.start - @from.start }

// The last position that the link's field can reach.
pub fn Route.deadline(self, shape: Shape) -> Size {
  @from.start + shape.edges_of(@from.node)[@link].width.reach
}

// Whether this is the route of a link of the piece at `from`, which doesn't reach.
pub spec fn Layout.is_overflow(self, shape: Shape, from: Int, route: Route) -> Bool {
  opaque

  @pieces.get(from) == route.from
    and shape.links(route.from.node).get(route.link) is some(edge)
    and @pieces.get(@follow(from, edge)) == route.to
    and not @reaches(from, edge)
}

pub spec fn Layout.lists_overflow(
  self,
  shape: Shape,
  routes: [Route],
  from: Int,
  link: Int,
) -> Bool {
  any route in routes { route.link == link and @is_overflow(shape, from, route) }
}

// Whether these are all the links that don't reach, and no others.
pub spec fn Layout.has_overflows(self, shape: Shape, routes: [Route]) -> Bool {
  opaque

  every route in routes {
    any from in 0..@pieces.size { @is_overflow(shape, from, route) }
  }
    and every from in 0..@pieces.size {
      every link, edge in shape.links(@node_at(from)) {
        @reaches(from, edge) or @lists_overflow(shape, routes, from, link)
      }
    }
}

// Whether `starts` has the start of each node's first piece from `from` on.
pub spec fn Layout.has_next_starts(self, from: Int, starts: [Size?]) -> Bool {
  every node in 0..starts.size { starts[node] == @pieces.get(@next_index(node, from))?.start }
}

// Returns the start of each node's first piece, for a pass that goes from the start of the file.
fn Layout.first_starts(self, shape: Shape) -> List<Size?> {
  claim result.size == shape.sizes.size and @has_next_starts(0, result)

  var starts = List<Size?>.filled(shape.node_count(), none)
  for piece in reverse @pieces { starts[piece.node] = piece.start }

  starts
}

// Returns the piece that an edge of the piece at `index` leads to. Going from the end of the file
// to its start, a caller can keep `next_starts` up to date with one write for each piece.
pub fn Layout.destination(self, index: Size, edge: Edge, next_starts: [Size?]) -> Piece {
  proved require @has_next_starts(index + 1, next_starts)
  proved require @next_index(edge.target, index + 1) < @pieces.size
  proved require edge.target < next_starts.size and (edge.stub else 0) < next_starts.size
  claim never panics
  claim @pieces.get(@follow(index, edge)) == result

  from = @pieces[index]
  direct = next_starts[edge.target] else panic("a link's target is placed after it")
  deadline = from.start + edge.width.reach
  wants_stub = if edge.is_in_lookup { @promoted[index] } else { direct > deadline }
  if wants_stub and edge.stub is some(node) and next_starts[node] is some(start) {
    if start <= deadline { return Piece { node, start } }
  }

  Piece { node: edge.target, start: direct }
}

// Returns every link of every piece, in the order of the file.
pub fn Layout.routes(self, shape: Shape) -> List<Route> {
  proved require @is_sound(shape)

  var found = List<Route>(), next_starts = List<Size?>.filled(shape.node_count(), none)
  for index, from in reverse @pieces {
    for link, edge in reverse shape.edges_of(from.node) {
      found.push(Route { from, link, to: @destination(index, edge, next_starts) })
    }

    next_starts[from.node] = from.start
  }

  found.reverse()
  found
}

// Returns the links that don't fit their fields, in the order of the file.
pub fn Layout.overflows(self, shape: Shape) -> List<Route> {
  proved require @is_sound(shape)
  claim never panics
  claim @has_overflows(shape, result)
  claim result.is_empty() == @fits(shape)

  var found = List<Route>(), next_starts = List<Size?>.filled(shape.node_count(), none)
  for index, from in reverse @pieces {
    invariant every route in found {
      any done in 0..@pieces.size { @is_overflow(shape, done, route) }
    }

    invariant every done in index..@pieces.size {
      every link, edge in shape.links(@node_at(done)) {
        @reaches(done, edge) or @lists_overflow(shape, found, done, link)
      }
    }

    edges = shape.edges_of(from.node)
    for link, edge in reverse edges {
      invariant every done in link..edges.size {
        @reaches(index, edges[done]) or @lists_overflow(shape, found, index, done)
      }

      route = Route { from, link, to: @destination(index, edge, next_starts) }
      prove @is_overflow(shape, index, route) == (route.offset() > edge.width.reach)
      if route.offset() > edge.width.reach { found.push(route) }
    }

    next_starts[from.node] = from.start
  }

  found.reverse()
  found
}
