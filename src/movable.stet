// Turns a layout's pieces into nodes, so that they can be ordered again.
part of layout

// Returns a shape that has a node for each piece, so that copies and stubs can be moved like
// tables.
pub fn Layout.as_shape(self, shape: Shape) -> Shape {
  proved require @is_sound(shape) and @has_no_spare_piece(shape)
  claim @is_mirrored_by(shape, result)

  proof pieces_differ(self, shape)
  var ids = Map<Piece, NodeId>(), edges = List.filled(@pieces.size, List<Edge>())
  for index, piece in @pieces { ids[piece] = NodeId(index) }

  var next_starts = List<Size?>.filled(shape.node_count(), none)
  for index, from in reverse @pieces {
    invariant every done in index..@pieces.size { @are_followed(shape, done, edges[done]) }

    edges[index] = @piece_edges(shape, index, next_starts, ids)
    next_starts[from.node] = from.start
  }

  prove every from in 0..@pieces.size {
    every edge in shape.links(@node_at(from)) { has_edge(edges, from, @follow(from, edge)) }
  }

  Shape.of_nodes(@pieces.map(piece => shape.sizes[piece.node]), edges)
}

// Whether `movable` has an edge for each link, between the indexes of the pieces that it joins.
pub spec fn Layout.is_mirrored_by(self, shape: Shape, movable: Shape) -> Bool {
  every from in 0..@pieces.size {
    every edge in shape.links(@node_at(from)) { movable.links_to(from, @follow(from, edge)) }
  }
}

// An order of the pieces that points forward still does when it's read as an order of their nodes.
pub proof fn moved_pieces_point_forward(
  layout: Layout,
  shape: Shape,
  movable: Shape,
  indexes: [NodeId],
  nodes: [NodeId],
) {
  require layout.is_sound(shape) and layout.is_mirrored_by(shape, movable)
  require movable.points_forward(indexes) and nodes.size == indexes.size
  require every i, node in nodes { node == layout.node_at(indexes[i]) }
  claim shape.points_forward(nodes)

  prove every i, node in nodes {
    every edge in shape.links(node) {
      comes_after(nodes, i, layout.node_at(layout.follow(indexes[i], edge)))
    }
  } by {
    prove comes_after(indexes, i, layout.follow(indexes[i], edge))
  }

  prove every i, node in nodes {
    every edge in shape.links(node) {
      comes_after(nodes, i, edge.target)
        or (edge.stub is some(stub) and comes_after(nodes, i, stub))
    }
  }
}

// Whether `edges` lead to the indexes of just the pieces that the one at `from` links to.
spec fn Layout.are_followed(self, shape: Shape, from: Int, edges: [Edge]) -> Bool {
  links = shape.links(@node_at(from))
  edges.size == links.size
    and every edge in edges { from < edge.target < @pieces.size and edge.stub is none }
    and every i in 0..links.size { edges[i].target == @follow(from, links[i]) }
}

fn Layout.piece_edges(
  self,
  shape: Shape,
  index: Size,
  next_starts: [Size?],
  ids: Map<Piece, NodeId>,
) -> List<Edge> {
  proved require @has_next_starts(index + 1, next_starts)
  proved require @is_sound(shape) and next_starts.size == shape.sizes.size
  proved require every i, piece in @pieces { ids.get(piece) is some(id) and id == i }
  claim @are_followed(shape, index, result)

  shape.edges_of(@pieces[index].node).map(edge => {
    target = ids.get(@destination(index, edge, next_starts)) else panic("a route ends at a piece")
    Edge { target, width: edge.width }
  })
}

// Even two pieces of an empty table differ, since the link to the second lies between them.
proof fn pieces_differ(layout: Layout, shape: Shape) {
  require layout.is_end_to_end(shape) and layout.has_no_spare_piece(shape)
  claim every j in 0..layout.pieces.size {
    every i in 0..j { layout.pieces[i] != layout.pieces[j] }
  }

  prove every j in 0..layout.pieces.size {
    every i in 0..j {
      layout.start_at(i) + shape.size_of(layout.node_at(i)) <= layout.start_at(j)
    }
  }
}
