// Counts the edges that each node is waiting for. The orders place a node for the last time when
// its count gets to 0, and the lemmas here say why that leaves none out.
part of shape

// Whether the node is in use, and hasn't been placed for the last time.
pub spec fn Shape.is_pending(self, is_done: [Bool], node: Int) -> Bool {
  is_done.get(node) == false and @is_used(node)
}

pub spec fn count_to(edges: [Edge], child: Int) -> Int { edges.count(edge => edge.target == child) }

// How many edges lead to the child from the pending nodes whose numbers are below `end`.
pub spec fn Shape.pending_edges(self, is_done: [Bool], child: Int, end: Int) -> Int {
  decreases max(end, 0)
  claim result >= 0

  if end <= 0 { return 0 }
  last = if @is_pending(is_done, end - 1) { count_to(@links(end - 1), child) } else { 0 }
  @pending_edges(is_done, child, end - 1) + last
}

pub spec fn Shape.waits_for(self, is_done: [Bool], child: Int) -> Int {
  @pending_edges(is_done, child, @sizes.size)
}

pub spec fn Shape.none_done(self) -> List<Bool> {
  claim result.size == @sizes.size and every is_done in result { not is_done }

  @sizes.map(_ => false)
}

// Returns how many edges lead to each node, leaving out those of stubs that aren't in use.
pub fn Shape.parent_counts(self) -> List<u32> {
  claim result.size == @sizes.size
  claim every child in 0..@sizes.size { result[child] == @waits_for(@none_done(), child) }

  var counts = List.filled(@node_count(), u32(0))
  for index in 0..@node_count() {
    invariant every child in 0..@sizes.size {
      counts[child] == @pending_edges(@none_done(), child, index)
    }

    node = NodeId(index)
    proof no_pending_edges(self, @none_done(), index, index)
    if @is_stub(node) and counts[node] == 0 { continue }
    edges = @edges_of(node)
    for done, edge in edges {
      invariant every child in 0..@sizes.size {
        counts[child] == @pending_edges(@none_done(), child, index) + count_to(edges[..done], child)
      }

      counts[edge.target] += 1
    }
  }

  counts
}

pub proof fn no_pending_edges(shape: Shape, is_done: [Bool], child: Int, end: Int) {
  decreases max(end, 0)
  claim (shape.pending_edges(is_done, child, end) == 0) == every parent in 0..end {
    not (shape.is_pending(is_done, parent) and shape.links_to(parent, child))
  }

  if end > 0 { no_pending_edges(shape, is_done, child, end - 1) }
}

proof fn pending_edges_drop(shape: Shape, is_done: [Bool], node: Int, child: Int, end: Int) {
  require shape.is_pending(is_done, node)
  decreases max(end, 0)
  claim shape.pending_edges(is_done, child, end)
    == shape.pending_edges(is_done.with_item_at(node, true), child, end)
      + if node < end { count_to(shape.links(node), child) } else { 0 }

  if end > 0 { pending_edges_drop(shape, is_done, node, child, end - 1) }
}

// Once a node is done, its children no longer wait for its edges.
pub proof fn finishing(shape: Shape, is_done: [Bool], node: Int) {
  require shape.is_pending(is_done, node)
  claim every child in 0..shape.sizes.size {
    shape.waits_for(is_done, child)
      == shape.waits_for(is_done.with_item_at(node, true), child)
        + count_to(shape.links(node), child)
  } by {
    pending_edges_drop(shape, is_done, node, child, shape.sizes.size)
  }
}

pub proof fn children_wait(shape: Shape, is_done: [Bool], node: Int) {
  require shape.is_pending(is_done, node)
  claim every edge in shape.links(node) {
    edge.target < shape.sizes.size
      and shape.is_used(edge.target)
      and shape.waits_for(is_done, edge.target) > 0
  } by {
    no_pending_edges(shape, is_done, edge.target, shape.sizes.size)
  }
}

// Going up from a pending node has to end at one that waits for nothing, since there's no cycle.
proof fn something_is_ready(shape: Shape, is_done: [Bool], node: Int) {
  require is_done.size == shape.sizes.size and shape.is_pending(is_done, node)
  decreases max(shape.depth(node), 0)
  claim any ready in 0..shape.sizes.size {
    shape.is_pending(is_done, ready) and shape.waits_for(is_done, ready) == 0
  }

  no_pending_edges(shape, is_done, node, shape.sizes.size)
  if range_list(0, shape.sizes.size)
        .first_where(each => shape.is_pending(is_done, each) and shape.links_to(each, node))
      is some(parent) {
    something_is_ready(shape, is_done, parent)
  }
}

proof fn nothing_is_left(shape: Shape, is_done: [Bool]) {
  require is_done.size == shape.sizes.size
  require every node in 0..shape.sizes.size {
    if shape.is_pending(is_done, node) { shape.waits_for(is_done, node) > 0 }
  }

  claim every node in 0..shape.sizes.size { not shape.is_pending(is_done, node) } by {
    if shape.is_pending(is_done, node) { something_is_ready(shape, is_done, node) }
  }
}

pub proof fn only_the_root_starts_ready(shape: Shape) {
  claim every node in 0..shape.sizes.size {
    if shape.is_used(node) {
      (shape.waits_for(shape.none_done(), node) == 0) == (node == font.root)
    }
  }

  prove every node in 1..shape.sizes.size {
    if shape.is_used(node) { shape.waits_for(shape.none_done(), node) > 0 }
  } by {
    no_pending_edges(shape, shape.none_done(), node, shape.sizes.size)
  }

  something_is_ready(shape, shape.none_done(), font.root)
}

// What's true of an order while it's being made.
pub spec fn Shape.is_under_way(self, order: [NodeId], is_done: [Bool]) -> Bool {
  opaque

  is_done.size == @sizes.size
    and (order.first() else font.root) == font.root
    and every node in 0..@sizes.size {
      if is_done[node] {
        @waits_for(is_done, node) == 0 and comes_after(order, -1, node)
      }
    }
    and every index, node in order {
      every edge in @links(node) {
        comes_after(order, index, edge.target) or @is_pending(is_done, edge.target)
      }
    }
}

// Any pending node can go next as a copy, and one that's ready can go for the last time.
pub proof fn placing(shape: Shape, order: [NodeId], is_done: [Bool], node: NodeId) {
  require shape.is_under_way(order, is_done) and shape.is_pending(is_done, node)
  require order.size > 0 or shape.waits_for(is_done, node) == 0
  claim shape.is_under_way(order + [node], is_done)
  claim if shape.waits_for(is_done, node) == 0 {
    shape.is_under_way(order + [node], is_done.with_item_at(node, true))
  }

  only_the_root_starts_ready(shape)
  children_wait(shape, is_done, node)
}

pub proof fn all_placed(shape: Shape, order: [NodeId], is_done: [Bool]) {
  require shape.is_under_way(order, is_done)
  require every node in 0..shape.sizes.size {
    if shape.is_pending(is_done, node) { shape.waits_for(is_done, node) > 0 }
  }

  claim shape.points_forward(order)
  claim every node in 0..shape.sizes.size {
    if shape.is_used(node) { comes_after(order, -1, node) }
  }

  nothing_is_left(shape, is_done)
}
