// Where each node goes in the file, and so where each link leads.
import ./font
import ./shape { Edge, NodeId, Shape }

pub data Piece { node: NodeId, start: Size }

// The pieces lie end to end. A node may have several, and a link leads to the first piece of its
// target that comes after it. There has to be one. If that's out of reach, and the next piece of
// the link's stub isn't, the link leads there.
pub type Layout { pub readonly pieces: List<Piece>, pub readonly size: Size }

pub fn Layout.of(shape: Shape, order: [NodeId]) -> Layout {
  var pieces = List<Piece>(), size: Size = 0
  pieces.reserve_exact(order.size)
  for node in order {
    pieces.push(Piece { node, start: size })
    size += shape.sizes[node]
  }

  Layout { pieces, size }
}

// One link of one piece. `link` is its position among its node's links.
pub data Route { from: Piece, link: Size, to: Piece }

pub fn Route.offset(self) -> Int { @to.start - @from.start }

// The last position that the link's field can reach.
pub fn Route.deadline(self, shape: Shape) -> Size {
  @from.start + shape.edges_of(@from.node)[@link].width.reach
}

// `next_starts` has the start of each node's first piece after `from`.
fn destination(from: Piece, edge: Edge, next_starts: [Size?]) -> Piece {
  direct = next_starts[edge.target] else panic("a link's target is placed after it")
  deadline = from.start + edge.width.reach
  if direct > deadline and edge.stub is some(node) and next_starts[node] is some(start) {
    if start <= deadline { return Piece { node, start } }
  }

  Piece { node: edge.target, start: direct }
}

// Visits every link of every piece, from the end of the file to its start.
pub fn Layout.for_each_route(self, shape: Shape, visit: fn(Route)) {
  var next_starts = List<Size?>.filled(shape.node_count(), none)
  for from in reverse @pieces {
    for link, edge in reverse shape.edges_of(from.node) {
      visit(Route { from, link, to: destination(from, edge, next_starts) })
    }

    next_starts[from.node] = from.start
  }
}

// Returns every link of every piece, in the order of the file.
pub fn Layout.routes(self, shape: Shape) -> List<Route> {
  var found = List<Route>()
  @for_each_route(shape, route => found.push(route))
  found.reverse()
  found
}

// Returns the links that don't fit their fields, in the order of the file.
pub fn Layout.overflows(self, shape: Shape) -> List<Route> {
  var found = List<Route>()
  @for_each_route(shape, route => {
    if route.to.start > route.deadline(shape) { found.push(route) }
  })

  found.reverse()
  found
}

// Returns, for each piece, where the next piece of the same node starts. That's none for the last
// one, which counts as the original.
pub fn Layout.next_twins(self, shape: Shape) -> List<Size?> {
  var next_starts = List<Size?>.filled(shape.node_count(), none)
  var twins = List<Size?>.filled(@pieces.size, none)
  for index, piece in reverse @pieces {
    twins[index] = replace(edit next_starts[piece.node], piece.start)
  }

  twins
}

// Returns a shape that has a node for each piece, so that copies and stubs can be moved like
// tables.
pub fn Layout.as_shape(self, shape: Shape) -> Shape {
  var ids = Map<Piece, NodeId>(), edges = List.filled(@pieces.size, List<Edge>())
  for index, piece in @pieces { ids[piece] = NodeId(index) }
  @for_each_route(shape, route => {
    from = ids.get(route.from) else panic("a route starts at a piece")
    target = ids.get(route.to) else panic("a route ends at a piece")
    edges[from].push(Edge { target, width: shape.edges_of(route.from.node)[route.link].width })
  })

  Shape.of_nodes(@pieces.map(piece => shape.sizes[piece.node]), edges)
}

// Removes each piece that no link needs. That only brings the others closer together, so what fit
// still fits, and more pieces may turn out to be spare.
pub fn Layout.pruned(take self, shape: Shape) -> Layout {
  var layout = self
  loop {
    needed = layout.needed_nodes(shape)
    if needed.size == layout.pieces.size { return layout }
    layout = Layout.of(shape, needed)
  }
}

// A piece is needed if a link is waiting for its node, and can't wait for the next piece of it.
fn Layout.needed_nodes(self, shape: Shape) -> List<NodeId> {
  twins = @next_twins(shape)
  var deadlines = List<Size?>.filled(shape.node_count(), none), needed = List<NodeId>()
  deadlines[font.root] = 0
  var next_starts = List<Size?>.filled(shape.node_count(), none)
  for piece in reverse @pieces { next_starts[piece.node] = piece.start }

  for index, piece in @pieces {
    next_starts[piece.node] = twins[index]
    deadline = deadlines[piece.node] else continue
    if twins[index] is some(twin) and twin <= deadline { continue }
    needed.push(piece.node)
    deadlines[piece.node] = none
    for edge in shape.edges_of(piece.node) {
      limit = piece.start + edge.width.reach
      node = destination(piece, edge, next_starts).node
      deadlines[node] = min(deadlines[node] else limit, limit)
    }
  }

  needed
}
