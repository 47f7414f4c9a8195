// Orders that have each table once, after all of its parents.
part proofs/distances

import ./font
import ./shape { Edge, NodeId, Shape, comes_after, count_to }
import ./shape { all_placed, children_wait, finishing, only_the_root_starts_ready, placing }
import ./shape { no_pending_edges }

// Whether the order has each node that's in use once, and no other.
pub spec fn has_each_once(shape: Shape, order: [NodeId]) -> Bool {
  opaque

  every node in order { shape.is_used(node) }
    and every node in 0..shape.sizes.size {
      if shape.is_used(node) { comes_after(order, -1, node) }
    }
    and every j in 0..order.size {
      every i in 0..j { order[i] != order[j] }
    }
}

// Whether each node was the nearest to the root of those that were ready when it was placed.
pub spec fn is_nearest_first(shape: Shape, order: [NodeId]) -> Bool {
  opaque

  any distances: List<Int> {
    are_distances(shape, order, distances) and takes_least(shape, order, distances)
  }
}

// The root's distance is 0, and each other node's is the least through any edge that leads to it.
spec fn are_distances(shape: Shape, order: [NodeId], distances: [Int]) -> Bool {
  distances.first() == 0 and every node in order {
    (node == font.root or is_attained(shape, order, distances, node))
      and has_no_shortcut(shape, distances, node, shape.links(node))
  }
}

spec fn rank_of(ranks: [Int], node: Int) -> Int { ranks.get(node) else 0 }

spec fn distance_through(shape: Shape, distances: [Int], parent: Int, edge: Edge) -> Int {
  longest_offset = if edge.width is :short { 65_535 } else { 4_294_967_295 }
  rank_of(distances, parent) + longest_offset + shape.size_of(edge.target)
}

spec fn has_no_shortcut(shape: Shape, distances: [Int], parent: Int, edges: [Edge]) -> Bool {
  every edge in edges {
    rank_of(distances, edge.target)
      <= distance_through(shape, distances, parent, edge)
      <= Int.max_value()
  }
}

spec fn is_attained(shape: Shape, parents: [NodeId], distances: [Int], node: Int) -> Bool {
  any parent in parents {
    any edge in shape.links(parent) {
      edge.target == node
        and rank_of(distances, node) == distance_through(shape, distances, parent, edge)
    }
  }
}

spec fn takes_least(shape: Shape, order: [NodeId], ranks: [Int]) -> Bool {
  opaque

  every index, node in order {
    every other in 0..shape.sizes.size {
      if is_ready_at(shape, order, index, other) { is_no_later(ranks, node, other) }
    }
  }
}

// A tie goes to the table that's first in the input.
spec fn is_no_later(ranks: [Int], a: Int, b: Int) -> Bool {
  rank_of(ranks, a) < rank_of(ranks, b) or (rank_of(ranks, a) == rank_of(ranks, b) and a <= b)
}

// Whether all of the node's parents come before this index, and it doesn't.
spec fn is_ready_at(shape: Shape, order: [NodeId], index: Int, node: Int) -> Bool {
  shape.is_used(node)
    and not comes_before(order, index, node)
    and every parent in 0..shape.sizes.size {
      if shape.is_used(parent) and shape.links_to(parent, node) {
        comes_before(order, index, parent)
      }
    }
}

spec fn comes_before(order: [NodeId], index: Int, node: Int) -> Bool {
  any earlier in 0..order.size { earlier < index and order[earlier] == node }
}

// The first order. It takes next whichever table is nearest to the root, of those whose parents
// are all placed. A link's length is its field's reach plus its target's size, so shallow tables
// come before deep ones, small before large, and those behind a long offset after the rest.
pub fn by_distance(shape: Shape) -> List<NodeId> {
  claim shape.points_forward(result) and has_each_once(shape, result)
  claim is_nearest_first(shape, result)

  by_rank(shape, :distance)
}

// Takes next whichever table has to end soonest, if it's to start within reach of its first parent.
// Each table is treated as if that were later by its delay, which may be negative.
pub fn by_deadline(shape: Shape, delays: [Int]) -> List<NodeId> {
  claim shape.points_forward(result) and has_each_once(shape, result)

  by_rank(shape, :deadline(delays))
}

type Ranking = distance | deadline(delays: [Int])

data Ranked { rank: Int, node: NodeId }

fn is_before(a: Ranked, b: Ranked) -> Bool { (a.rank, a.node) < (b.rank, b.node) }

// A topological sort that prefers the lowest rank, and then the table that's first in the input.
// Each edge offers its target a rank, and the target's is the least of those.
fn by_rank(shape: Shape, ranking: Ranking) -> List<NodeId> {
  claim if ranking is :distance { is_nearest_first(shape, result) }
  claim shape.points_forward(result) and has_each_once(shape, result)

  var parents_left = shape.parent_counts()
  var ranks = List.filled(shape.node_count(), Int.max_value())
  ranks[font.root] = 0
  var ready = Heap.of([Ranked { rank: 0, node: font.root }], is_before)
  var order = List<NodeId>(), position = 0
  spec var is_done = shape.none_done()
  proof only_the_root_starts_ready(shape)
  while ready.pop(is_before) is some(next) {
    // The counts are right, so the queue has just the nodes that are ready.
    invariant is_done.size == shape.sizes.size
    invariant every node in 0..shape.sizes.size {
      parents_left[node] == shape.waits_for(is_done, node)
    }

    invariant are_queued(shape, ready.items(), is_done, parents_left)

    // Each node so far had the lowest rank of those.
    invariant is_ranked(ready.items(), ranks)
    invariant if ranking is :distance { are_distances_so_far(shape, order, ranks) }
    invariant takes_least(shape, order, ranks)

    // Each was placed once, after its parents.
    invariant shape.is_under_way(order, is_done)
    invariant every node in order { is_done.get(node) == true and shape.is_used(node) }
    invariant every j in 0..order.size {
      every i in 0..j { order[i] != order[j] }
    }

    prove shape.is_pending(is_done, next.node) and parents_left[next.node] == 0
    proof finishing(shape, is_done, next.node)
    proof children_wait(shape, is_done, next.node)
    proof placing(shape, order, is_done, next.node)
    prove every node in 0..shape.sizes.size {
      if shape.is_pending(is_done, node) and parents_left[node] == 0 {
        is_no_later(ranks, next.node, node)
      }
    }

    spec was = Progress { order, is_done, ranks }
    spec is_done = is_done.with_item_at(next.node, true)
    order.push(next.node)
    edges = shape.edges_of(next.node)
    for index, edge in edges {
      invariant every node in 0..shape.sizes.size {
        parents_left[node] == shape.waits_for(is_done, node) + count_to(edges[index..], node)
      }

      invariant are_queued(shape, ready.items(), is_done, parents_left)
      invariant is_ranked(ready.items(), ranks)
      invariant keeps_final_ranks(shape, was, ranks)
      invariant if ranking is :distance {
        are_relaxed(shape, was.ranks, ranks, next.node, edges[..index])
      }

      child = edge.target
      base = match ranking {
        :distance => next.rank
        :deadline(delays) => position + delays[child]
      }

      ranks[child] = min(ranks[child], base + edge.width.reach + shape.sizes[child])
      parents_left[child] -= 1
      if parents_left[child] == 0 {
        ready.push(Ranked { rank: ranks[child], node: child }, is_before)
      }
    }

    proof still_takes_least(shape, was, next.node, ranks)
    proof if ranking is :distance { still_distances(shape, was, next.node, ranks) }
    position += shape.sizes[next.node]
  }

  proof all_placed(shape, order, is_done)
  proof if ranking is :distance { all_distances(shape, order, ranks) }
  order
}

// Whether the queue has each node that's ready once, and no other.
spec fn are_queued(shape: Shape, queue: [Ranked], is_done: [Bool], parents_left: [u32]) -> Bool {
  every item in queue { item.node < parents_left.size } and every node in 0..parents_left.size {
    queue.count(item => item.node == node)
      == Int(shape.is_pending(is_done, node) and parents_left[node] == 0)
  }
}
