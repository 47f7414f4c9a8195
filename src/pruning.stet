// Drops the copies, stubs and promotions that a layout can do without.
part of layout

// Whether some link leads to the piece at this index.
pub spec fn Layout.is_linked(self, shape: Shape, to: Int) -> Bool {
  opaque

  any from in 0..@pieces.size {
    any edge in shape.links(@node_at(from)) { @follow(from, edge) == to }
  }
}

pub spec fn Layout.has_no_spare_piece(self, shape: Shape) -> Bool {
  every index in 1..@pieces.size { @is_linked(shape, index) }
}

// A link that may be widened can often use either a copy or a stub, and they can't both go. So each
// pass says which kind it would rather drop.
type Extras = stubs | copies

// Removes each piece that no link needs. That only brings the others closer together, so what fit
// still fits, and more pieces may turn out to be spare.
pub fn Layout.pruned(take self, shape: Shape) -> Layout {
  proved require @is_sound(shape)
  claim result.is_sound(shape) and result.has_no_spare_piece(shape)
  claim result.needs_its_promotions(shape)

  var layout = self
  loop {
    var needed = layout.needed_nodes(shape, :stubs)
    if needed.size == layout.pieces.size { needed = layout.needed_nodes(shape, :copies) }
    if needed.size == layout.pieces.size {
      spare = layout.spare_promotions(shape)
      if spare.is_empty() { return layout }
      needed = layout.nodes_if_plain(shape, spare)
    }

    layout = Layout.of(shape, needed)
  }
}

// A piece is needed if a link is waiting for its node, and couldn't reach the next piece of it even
// with this one out of the way.
fn Layout.needed_nodes(self, shape: Shape, unwanted: Extras) -> List<NodeId> {
  proved require @is_sound(shape)
  claim shape.points_forward(result)
  claim if result.size == @pieces.size and unwanted is :stubs { @has_no_spare_piece(shape) }

  twins = @next_twins(shape)
  var deadlines = List<Size?>.filled(shape.node_count(), none), needed = List<NodeId>()
  deadlines[font.root] = 0
  var next_starts = @first_starts(shape)
  for index, piece in @pieces {
    invariant @has_next_starts(index, next_starts)

    // The root is kept first.
    invariant (needed.first() else font.root) == font.root
    invariant if needed.is_empty() {
      every node, deadline in deadlines { (deadline is not none) == (node == font.root) }
    }

    // No link loses its target: it has one or is waiting, and what it waits for is still to come.
    invariant every node, deadline in deadlines {
      deadline is none or @next_index(node, index) < @pieces.size
    }

    invariant every done, node in needed {
      every edge in shape.links(node) {
        comes_after(needed, done, edge.target) or is_awaited(shape, deadlines, edge.target)
      }
    }

    // Until a piece is dropped, each one that's kept or awaited has a link that leads to it.
    invariant needed.size <= index
    invariant if needed.size == index and unwanted is :stubs {
      every done in 1..index { @is_linked(shape, done) }
    }

    invariant every node, deadline in deadlines {
      if deadline is not none and needed.size == index and unwanted is :stubs {
        if index == 0 { node == font.root } else { @is_linked(shape, @next_index(node, index)) }
      }
    }

    twin_start = twins[index].map(twin => @pieces[twin].start)
    next_starts[piece.node] = twin_start
    deadline = deadlines[piece.node] else continue
    if twin_start is some(start) and start - shape.sizes[piece.node] <= deadline { continue }

    needed.push(piece.node)
    deadlines[piece.node] = none
    spec others = deadlines
    edges = shape.edges_of(piece.node)
    for link, edge in edges {
      invariant every node, waiting in deadlines {
        if waiting is none {
          others[node] is none
        } else {
          @next_index(node, index + 1) < @pieces.size
        }
      }

      invariant every done in 0..link { is_awaited(shape, deadlines, edges[done].target) }

      limit = piece.start + edge.width.reach
      node = @awaited_node(shape, index, edge, next_starts, unwanted)
      deadlines[node] = min(deadlines[node] else limit, limit)
    }
  }

  needed
}

// Returns the node that an edge of the piece at `index` relies on. That's the one that it leads to,
// unless that's of the unwanted kind, and the other kind would be in reach without it.
fn Layout.awaited_node(
  self,
  shape: Shape,
  index: Size,
  edge: Edge,
  next_starts: [Size?],
  unwanted: Extras,
) -> NodeId {
  proved require @is_sound(shape) and shape.links(@node_at(index)).has(edge)
  proved require @has_next_starts(index + 1, next_starts) and next_starts.size == shape.sizes.size
  claim result == edge.target or result == edge.stub
  claim @next_index(result, index + 1) < @pieces.size
  claim if unwanted is :stubs { @is_linked(shape, @next_index(result, index + 1)) }

  to = @destination(index, edge, next_starts)
  if edge.is_in_lookup { return to.node }

  proof target_is_linked(self, shape, index, edge)
  stub = edge.stub else return to.node
  wanted = if unwanted is :stubs { edge.target } else { stub }
  start = next_starts[wanted] else return to.node
  freed = if to.start < start { shape.sizes[to.node] } else { 0 }
  if start - freed <= @pieces[index].start + edge.width.reach { wanted } else { to.node }
}

// Outside a lookup, an edge leads to the next piece of its target, or else to a stub that does.
proof fn target_is_linked(layout: Layout, shape: Shape, from: Size, edge: Edge) {
  require layout.is_sound(shape) and shape.links(layout.node_at(from)).has(edge)
  require not edge.is_in_lookup
  claim layout.is_linked(shape, layout.next_index(edge.target, from + 1))

  spec direct = layout.next_index(edge.target, from + 1)
  spec to = layout.follow(from, edge)
  prove every j in 0..layout.pieces.size {
    every i in 0..j { layout.start_at(i) <= layout.start_at(j) }
  }

  if to != direct {
    prove any onward in shape.links(layout.node_at(to)) {
      onward.target == edge.target and onward.stub is none
    }
  }
}

// Whether a link is waiting for the node, or for one such as a stub that leads to it.
spec fn is_awaited(shape: Shape, deadlines: [Size?], target: Int) -> Bool {
  any node, deadline in deadlines {
    deadline is not none and (node == target or shape.links_to(node, target))
  }
}
