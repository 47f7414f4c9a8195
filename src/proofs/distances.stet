// Why ranking by distance takes the nearest node each time.
part of order

// The state of `by_rank` before it places a node.
spec data Progress { order: List<NodeId>, is_done: List<Bool>, ranks: List<Int> }

spec fn is_ranked(queue: [Ranked], ranks: [Int]) -> Bool {
  is_heap(queue, is_before) and every item in queue { ranks.get(item.node) == item.rank }
}

// The distances through the nodes that have been placed.
spec fn are_distances_so_far(shape: Shape, order: [NodeId], ranks: [Int]) -> Bool {
  opaque

  ranks.first() == 0
    and every node in order { has_no_shortcut(shape, ranks, node, shape.links(node)) }
    and every node in 1..ranks.size {
      ranks[node] == Int.max_value() or is_attained(shape, order, ranks, node)
    }
}

// A node's rank is final once it waits for nothing.
spec fn keeps_final_ranks(shape: Shape, was: Progress, ranks: [Int]) -> Bool {
  ranks.size == was.ranks.size == shape.sizes.size and every node in 0..ranks.size {
    if shape.waits_for(was.is_done, node) == 0 { ranks[node] == was.ranks[node] }
  }
}

// Whether each distance is now the least of what it was and what these edges offer.
spec fn are_relaxed(shape: Shape, was: [Int], now: [Int], parent: Int, edges: [Edge]) -> Bool {
  rank_of(now, parent) == rank_of(was, parent)
    and has_no_shortcut(shape, now, parent, edges)
    and every node in 0..now.size {
      now[node] == rank_of(was, node)
        or (now[node] < rank_of(was, node) and any edge in edges {
          edge.target == node and now[node] == distance_through(shape, was, parent, edge)
        })
    }
}

spec fn can_place(shape: Shape, was: Progress, next: NodeId) -> Bool {
  shape.is_under_way(was.order, was.is_done)
    and shape.is_pending(was.is_done, next)
    and shape.waits_for(was.is_done, next) == 0
    and every node in was.order { was.is_done.get(node) == true }
}

proof fn still_takes_least(shape: Shape, was: Progress, next: NodeId, ranks: [Int]) {
  require can_place(shape, was, next) and keeps_final_ranks(shape, was, ranks)
  require takes_least(shape, was.order, was.ranks)
  require every node in 0..shape.sizes.size {
    if shape.is_pending(was.is_done, node) and shape.waits_for(was.is_done, node) == 0 {
      is_no_later(was.ranks, next, node)
    }
  }

  claim takes_least(shape, was.order + [next], ranks)

  prove every index in 0..was.order.size + 1 {
    every node in 0..shape.sizes.size {
      if is_ready_at(shape, was.order + [next], index, node) {
        is_ready_at(shape, was.order, index, node) and shape.waits_for(was.is_done, node) == 0
      }
    }
  } by {
    no_pending_edges(shape, was.is_done, node, shape.sizes.size)
  }
}

proof fn still_distances(shape: Shape, was: Progress, next: NodeId, ranks: [Int]) {
  require can_place(shape, was, next) and keeps_final_ranks(shape, was, ranks)
  require are_distances_so_far(shape, was.order, was.ranks)
  require are_relaxed(shape, was.ranks, ranks, next, shape.links(next))
  claim are_distances_so_far(shape, was.order + [next], ranks)

  only_the_root_starts_ready(shape)
  no_pending_edges(shape, shape.none_done(), font.root, shape.sizes.size)
  prove not shape.links_to(next, font.root)
  prove every node in was.order { rank_of(ranks, node) == rank_of(was.ranks, node) }
}

proof fn all_distances(shape: Shape, order: [NodeId], ranks: [Int]) {
  require has_each_once(shape, order) and ranks.size == shape.sizes.size
  require are_distances_so_far(shape, order, ranks)
  claim are_distances(shape, order, ranks)

  only_the_root_starts_ready(shape)
  prove every node in order {
    node == font.root or any parent in order { shape.links_to(parent, node) }
  } by {
    no_pending_edges(shape, shape.none_done(), node, shape.sizes.size)
  }
}
