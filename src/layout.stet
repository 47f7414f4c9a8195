// Where each node goes in the file, and so where each link leads.
import ./font
import ./shape { Edge, NodeId, Shape, comes_after, has_edge }

pub data Piece { node: NodeId, start: Size }

// The pieces lie end to end. A node may have several, and a link leads to the first piece of its
// target that comes after it. There has to be one. If that's out of reach, and the next piece of
// the link's stub isn't, the link leads there.
pub type Layout { pub readonly pieces: List<Piece>, pub readonly size: Size }

// The node of the piece at this index, or -1 if there's none.
pub spec fn Layout.node_at(self, index: Int) -> Int {
  if 0 <= index < @pieces.size { @pieces[index].node } else { -1 }
}

// The start of the piece at this index, or the end of the file if there's none.
pub spec fn Layout.start_at(self, index: Int) -> Int {
  if 0 <= index < @pieces.size { @pieces[index].start } else { @size }
}

pub spec fn Layout.has_order(self, order: [NodeId]) -> Bool {
  @pieces.size == order.size and every index in 0..order.size { @node_at(index) == order[index] }
}

pub spec fn Layout.is_end_to_end(self, shape: Shape) -> Bool {
  opaque

  @start_at(0) == 0 and every index, piece in @pieces {
    piece.node < shape.sizes.size and @start_at(index + 1) == piece.start + shape.sizes[piece.node]
  }
}

// Whether the root comes first, and each link has a piece of its target after it, however far.
pub spec fn Layout.is_sound(self, shape: Shape) -> Bool {
  opaque

  @is_end_to_end(shape) and @node_at(0) == font.root and every from in 0..@pieces.size {
    every edge in shape.links(@node_at(from)) { @next_index(edge.target, from + 1) < @pieces.size }
  }
}

pub fn Layout.of(shape: Shape, order: [NodeId]) -> Layout {
  proved require shape.points_forward(order)
  claim result.has_order(order) and result.is_sound(shape)

  var pieces = List<Piece>(), size: Size = 0
  pieces.reserve_exact(order.size)
  for done, node in order {
    invariant pieces.size == done and (pieces.first()?.start else size) == 0
    invariant every index, piece in pieces {
      piece.node == order[index]
        and piece.node < shape.sizes.size
        and (pieces.get(index + 1)?.start else size) == piece.start + shape.sizes[piece.node]
    }

    pieces.push(Piece { node, start: size })
    size += shape.sizes[node]
  }

  Layout { pieces, size }
}

// The index of the node's first piece from `from` on, or the number of pieces if it has none.
pub spec fn Layout.next_index(self, node: Int, from: Int) -> Int {
  decreases max(@pieces.size - from, 0)
  claim min(from, @pieces.size) <= result <= @pieces.size
  claim result == @pieces.size or @node_at(result) == node
  claim every index in from..result { @node_at(index) != node }

  if from >= @pieces.size { return @pieces.size }
  if @node_at(from) == node { from } else { @next_index(node, from + 1) }
}

// The index of the piece that an edge of the piece at `from` leads to.
pub spec fn Layout.follow(self, from: Int, edge: Edge) -> Int {
  direct = @next_index(edge.target, from + 1)
  if not @is_in_reach(from, edge, direct) and edge.stub is some(node) {
    stub = @next_index(node, from + 1)
    if @is_in_reach(from, edge, stub) { return stub }
  }

  direct
}

pub spec fn Layout.is_in_reach(self, from: Int, edge: Edge, to: Int) -> Bool {
  from < to < @pieces.size and edge.width.can_hold(@start_at(to) - @start_at(from))
}

// Whether an edge of the piece at `from` points forward and fits its field.
pub spec fn Layout.reaches(self, from: Int, edge: Edge) -> Bool {
  @is_in_reach(from, edge, @follow(from, edge))
}

pub spec fn Layout.fits(self, shape: Shape) -> Bool {
  opaque

  every from in 0..@pieces.size {
    every edge in shape.links(@node_at(from)) { @reaches(from, edge) }
  }
}

// One link of one piece. `link` is its position among its node's links.
pub data Route { from: Piece, link: Size, to: Piece }

pub fn Route.offset(self) -> Int { @to.start - @from.start }

// The last position that the link's field can reach.
pub fn Route.deadline(self, shape: Shape) -> Size {
  @from.start + shape.edges_of(@from.node)[@link].width.reach
}

// Whether this is the route of a link of the piece at `from`, which doesn't reach.
pub spec fn Layout.is_overflow(self, shape: Shape, from: Int, route: Route) -> Bool {
  opaque

  @pieces.get(from) == route.from
    and shape.links(route.from.node).get(route.link) is some(edge)
    and @pieces.get(@follow(from, edge)) == route.to
    and not @reaches(from, edge)
}

pub spec fn Layout.lists_overflow(
  self,
  shape: Shape,
  routes: [Route],
  from: Int,
  link: Int,
) -> Bool {
  any route in routes { route.link == link and @is_overflow(shape, from, route) }
}

// Whether these are all the links that don't reach, and no others.
pub spec fn Layout.has_overflows(self, shape: Shape, routes: [Route]) -> Bool {
  opaque

  every route in routes {
    any from in 0..@pieces.size { @is_overflow(shape, from, route) }
  }
    and every from in 0..@pieces.size {
      every link, edge in shape.links(@node_at(from)) {
        @reaches(from, edge) or @lists_overflow(shape, routes, from, link)
      }
    }
}

// Whether `starts` has the start of each node's first piece from `from` on.
pub spec fn Layout.has_next_starts(self, from: Int, starts: [Size?]) -> Bool {
  every node in 0..starts.size { starts[node] == @pieces.get(@next_index(node, from))?.start }
}

// Returns the piece that an edge of the piece at `index` leads to. Going from the end of the file
// to its start, a caller can keep `next_starts` up to date with one write for each piece.
pub fn Layout.destination(self, index: Size, edge: Edge, next_starts: [Size?]) -> Piece {
  proved require @has_next_starts(index + 1, next_starts)
  proved require @next_index(edge.target, index + 1) < @pieces.size
  proved require edge.target < next_starts.size and (edge.stub else 0) < next_starts.size
  claim never panics
  claim @pieces.get(@follow(index, edge)) == result

  from = @pieces[index]
  direct = next_starts[edge.target] else panic("a link's target is placed after it")
  deadline = from.start + edge.width.reach
  if direct > deadline and edge.stub is some(node) and next_starts[node] is some(start) {
    if start <= deadline { return Piece { node, start } }
  }

  Piece { node: edge.target, start: direct }
}

// Returns every link of every piece, in the order of the file.
pub fn Layout.routes(self, shape: Shape) -> List<Route> {
  proved require @is_sound(shape)

  var found = List<Route>(), next_starts = List<Size?>.filled(shape.node_count(), none)
  for index, from in reverse @pieces {
    for link, edge in reverse shape.edges_of(from.node) {
      found.push(Route { from, link, to: @destination(index, edge, next_starts) })
    }

    next_starts[from.node] = from.start
  }

  found.reverse()
  found
}

// Returns the links that don't fit their fields, in the order of the file.
pub fn Layout.overflows(self, shape: Shape) -> List<Route> {
  proved require @is_sound(shape)
  claim never panics
  claim @has_overflows(shape, result)
  claim result.is_empty() == @fits(shape)

  var found = List<Route>(), next_starts = List<Size?>.filled(shape.node_count(), none)
  for index, from in reverse @pieces {
    invariant @has_next_starts(index, next_starts)
    invariant every route in found {
      any done in 0..@pieces.size { @is_overflow(shape, done, route) }
    }

    invariant every done in index..@pieces.size {
      every link, edge in shape.links(@node_at(done)) {
        @reaches(done, edge) or @lists_overflow(shape, found, done, link)
      }
    }

    spec before = found
    edges = shape.edges_of(from.node)
    for link, edge in reverse edges {
      invariant before.is_prefix_of(found)
      invariant every route in found {
        any done in 0..@pieces.size { @is_overflow(shape, done, route) }
      }

      invariant every done in link..edges.size {
        @reaches(index, edges[done]) or @lists_overflow(shape, found, index, done)
      }

      route = Route { from, link, to: @destination(index, edge, next_starts) }
      prove @is_overflow(shape, index, route) == (route.offset() > edge.width.reach)
      if route.offset() > edge.width.reach { found.push(route) }
    }

    next_starts[from.node] = from.start
  }

  found.reverse()
  found
}

// Returns, for each piece, where the next piece of the same node starts. That's none for the last
// one, which counts as the original.
pub fn Layout.next_twins(self, shape: Shape) -> List<Size?> {
  claim result.size == @pieces.size
  claim every index in 0..@pieces.size {
    result[index] == @pieces.get(@next_index(@node_at(index), index + 1))?.start
  }

  var next_starts = List<Size?>.filled(shape.node_count(), none)
  var twins = List<Size?>.filled(@pieces.size, none)
  for index, piece in reverse @pieces {
    invariant @has_next_starts(index, next_starts)

    twins[index] = replace(edit next_starts[piece.node], piece.start)
  }

  twins
}

// Returns a shape that has a node for each piece, so that copies and stubs can be moved like
// tables.
pub fn Layout.as_shape(self, shape: Shape) -> Shape {
  proved require @is_sound(shape) and @has_no_spare_piece(shape)
  claim @is_mirrored_by(shape, result)

  proof pieces_differ(self, shape)
  var ids = Map<Piece, NodeId>(), edges = List.filled(@pieces.size, List<Edge>())
  for index, piece in @pieces {
    invariant every done in 0..index { ids.get(@pieces[done]) is some(id) and id == done }

    ids[piece] = NodeId(index)
  }

  var next_starts = List<Size?>.filled(shape.node_count(), none)
  for index, from in reverse @pieces {
    invariant @has_next_starts(index, next_starts)
    invariant edges.size == @pieces.size
    invariant every done in index..@pieces.size { @are_followed(shape, done, edges[done]) }

    edges[index] = @piece_edges(shape, index, next_starts, ids)
    next_starts[from.node] = from.start
  }

  prove every from in 0..@pieces.size {
    every edge in shape.links(@node_at(from)) { has_edge(edges, from, @follow(from, edge)) }
  }

  Shape.of_nodes(@pieces.map(piece => shape.sizes[piece.node]), edges)
}

// Whether `movable` has an edge for each link, between the indexes of the pieces that it joins.
pub spec fn Layout.is_mirrored_by(self, shape: Shape, movable: Shape) -> Bool {
  every from in 0..@pieces.size {
    every edge in shape.links(@node_at(from)) { movable.links_to(from, @follow(from, edge)) }
  }
}

pub proof fn moved_pieces_point_forward(
  layout: Layout,
  shape: Shape,
  movable: Shape,
  indexes: [NodeId],
  nodes: [NodeId],
) {
  require layout.is_sound(shape) and layout.is_mirrored_by(shape, movable)
  require movable.points_forward(indexes) and nodes.size == indexes.size
  require every i, node in nodes { node == layout.node_at(indexes[i]) }
  claim shape.points_forward(nodes)

  prove every i, node in nodes {
    every edge in shape.links(node) {
      comes_after(nodes, i, layout.node_at(layout.follow(indexes[i], edge)))
    }
  } by {
    prove comes_after(indexes, i, layout.follow(indexes[i], edge))
  }

  prove every i, node in nodes {
    every edge in shape.links(node) {
      comes_after(nodes, i, edge.target)
        or (edge.stub is some(stub) and comes_after(nodes, i, stub))
    }
  }
}

// Whether `edges` lead to the indexes of just the pieces that the one at `from` links to.
spec fn Layout.are_followed(self, shape: Shape, from: Int, edges: [Edge]) -> Bool {
  links = shape.links(@node_at(from))
  edges.size == links.size
    and every edge in edges { from < edge.target < @pieces.size and edge.stub is none }
    and every i in 0..links.size { edges[i].target == @follow(from, links[i]) }
}

fn Layout.piece_edges(
  self,
  shape: Shape,
  index: Size,
  next_starts: [Size?],
  ids: Map<Piece, NodeId>,
) -> List<Edge> {
  proved require @has_next_starts(index + 1, next_starts)
  proved require @is_sound(shape) and next_starts.size == shape.sizes.size
  proved require every i, piece in @pieces { ids.get(piece) is some(id) and id == i }
  claim @are_followed(shape, index, result)

  shape.edges_of(@pieces[index].node).map(edge => {
    target = ids.get(@destination(index, edge, next_starts)) else panic("a route ends at a piece")
    Edge { target, width: edge.width }
  })
}

// Even two pieces of an empty table differ, since the link to the second lies between them.
proof fn pieces_differ(layout: Layout, shape: Shape) {
  require layout.is_end_to_end(shape) and layout.has_no_spare_piece(shape)
  claim every j in 0..layout.pieces.size {
    every i in 0..j { layout.pieces[i] != layout.pieces[j] }
  }

  prove every j in 0..layout.pieces.size {
    every i in 0..j {
      layout.start_at(i) + shape.size_of(layout.node_at(i)) <= layout.start_at(j)
    }
  }
}

// Whether some link leads to the piece at this index.
pub spec fn Layout.is_linked(self, shape: Shape, to: Int) -> Bool {
  opaque

  any from in 0..@pieces.size {
    any edge in shape.links(@node_at(from)) { @follow(from, edge) == to }
  }
}

pub spec fn Layout.has_no_spare_piece(self, shape: Shape) -> Bool {
  every index in 1..@pieces.size { @is_linked(shape, index) }
}

// Removes each piece that no link needs. That only brings the others closer together, so what fit
// still fits, and more pieces may turn out to be spare.
pub fn Layout.pruned(take self, shape: Shape) -> Layout {
  proved require @is_sound(shape)
  claim result.is_sound(shape) and result.has_no_spare_piece(shape)

  var layout = self
  loop {
    needed = layout.needed_nodes(shape)
    if needed.size == layout.pieces.size { return layout }
    layout = Layout.of(shape, needed)
  }
}

// A piece is needed if a link is waiting for its node, and can't wait for the next piece of it.
fn Layout.needed_nodes(self, shape: Shape) -> List<NodeId> {
  proved require @is_sound(shape)
  claim shape.points_forward(result)
  claim if result.size == @pieces.size { @has_no_spare_piece(shape) }

  twins = @next_twins(shape)
  var deadlines = List<Size?>.filled(shape.node_count(), none), needed = List<NodeId>()
  deadlines[font.root] = 0
  var next_starts = List<Size?>.filled(shape.node_count(), none)
  for index, piece in reverse @pieces {
    invariant @has_next_starts(index, next_starts)

    next_starts[piece.node] = piece.start
  }

  for index, piece in @pieces {
    invariant @has_next_starts(index, next_starts)
    invariant (needed.first() else font.root) == font.root
    invariant if needed.is_empty() {
      every node, deadline in deadlines { (deadline is not none) == (node == font.root) }
    }

    invariant every node, deadline in deadlines {
      deadline is none or @next_index(node, index) < @pieces.size
    }

    invariant every done, node in needed {
      every edge in shape.links(node) {
        comes_after(needed, done, edge.target) or is_awaited(shape, deadlines, edge.target)
      }
    }

    invariant needed.size <= index
    invariant if needed.size == index {
      every done in 1..index { @is_linked(shape, done) }
    }

    invariant every node, deadline in deadlines {
      if deadline is not none and needed.size == index {
        if index == 0 { node == font.root } else { @is_linked(shape, @next_index(node, index)) }
      }
    }

    next_starts[piece.node] = twins[index]
    deadline = deadlines[piece.node] else continue
    if twins[index] is some(twin) and twin <= deadline { continue }
    needed.push(piece.node)
    deadlines[piece.node] = none
    spec others = deadlines
    edges = shape.edges_of(piece.node)
    for link, edge in edges {
      invariant every node, waiting in deadlines {
        if waiting is none {
          others[node] is none
        } else {
          @next_index(node, index + 1) < @pieces.size
        }
      }

      invariant every done in 0..link { is_awaited(shape, deadlines, edges[done].target) }
      invariant every node, waiting in deadlines {
        if waiting is not none and needed.size == index + 1 {
          @is_linked(shape, @next_index(node, index + 1))
        }
      }

      limit = piece.start + edge.width.reach
      node = @destination(index, edge, next_starts).node
      deadlines[node] = min(deadlines[node] else limit, limit)
    }
  }

  needed
}

// Whether a link is waiting for the node, or for one such as a stub that leads to it.
spec fn is_awaited(shape: Shape, deadlines: [Size?], target: Int) -> Bool {
  any node, deadline in deadlines {
    deadline is not none and (node == target or shape.links_to(node, target))
  }
}
