// Where each node goes in the file, and so where each link leads.
import ./shape { NodeId, Shape }

pub data Piece { node: NodeId, start: Size }

// The pieces lie end to end. A node may have several, and a link leads to the first piece of its
// target that comes after it. There has to be one.
pub type Layout { pub readonly pieces: List<Piece>, pub readonly size: Size }

pub fn Layout.of(shape: Shape, order: [NodeId]) -> Layout {
  var pieces = List<Piece>(), size: Size = 0
  pieces.reserve_exact(order.size)
  for node in order {
    pieces.push(Piece { node, start: size })
    size += shape.sizes[node]
  }

  Layout { pieces, size }
}

// One link of one piece. `link` is its position among its node's links.
pub data Route { from: Piece, link: Size, to: Piece }

pub fn Route.offset(self) -> Int { @to.start - @from.start }

// Visits every link of every piece, from the end of the file to its start.
pub fn Layout.for_each_route(self, shape: Shape, visit: fn(Route)) {
  var next_starts = List<Size?>.filled(shape.node_count(), none)
  for from in reverse @pieces {
    for link, edge in reverse shape.edges_of(from.node) {
      start = next_starts[edge.target] else panic("a link's target is placed after it")
      visit(Route { from, link, to: Piece { node: edge.target, start } })
    }

    next_starts[from.node] = from.start
  }
}

// Returns every link of every piece, in the order of the file.
pub fn Layout.routes(self, shape: Shape) -> List<Route> {
  var found = List<Route>()
  @for_each_route(shape, route => found.push(route))
  found.reverse()
  found
}

// Returns the links that don't fit their fields, in the order of the file.
pub fn Layout.overflows(self, shape: Shape) -> List<Route> {
  var found = List<Route>()
  @for_each_route(shape, route => {
    if route.offset() > shape.edges_of(route.from.node)[route.link].width.reach {
      found.push(route)
    }
  })

  found.reverse()
  found
}
