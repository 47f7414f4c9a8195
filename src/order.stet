// Orders that have each table once, after all of its parents.
import ./font
import ./shape { Edge, NodeId, Shape, comes_after, count_to }
import ./shape { all_placed, children_wait, finishing, only_the_root_starts_ready, placing }

// Whether the order has each node that's in use once, and no other.
pub spec fn has_each_once(shape: Shape, order: [NodeId]) -> Bool {
  opaque

  every node in order { shape.is_used(node) }
    and every node in 0..shape.sizes.size {
      if shape.is_used(node) { comes_after(order, -1, node) }
    }
    and every j in 0..order.size {
      every i in 0..j { order[i] != order[j] }
    }
}

// The first order. It takes next whichever table is nearest to the root, of those whose parents
// are all placed. A link's length is its field's reach plus its target's size, so shallow tables
// come before deep ones, small before large, and those behind a long offset after the rest.
pub fn by_distance(shape: Shape) -> List<NodeId> {
  claim shape.points_forward(result) and has_each_once(shape, result)

  by_rank(shape, (distance, _, edge) => distance + edge.width.reach + shape.sizes[edge.target])
}

// Takes next whichever table has to end soonest, if it's to start within reach of its first parent.
// Each table is treated as if that were later by its delay, which may be negative.
pub fn by_deadline(shape: Shape, delays: [Int]) -> List<NodeId> {
  claim shape.points_forward(result) and has_each_once(shape, result)

  by_rank(shape, (_, start, edge) => {
    start + edge.width.reach + shape.sizes[edge.target] + delays[edge.target]
  })
}

data Ranked { rank: Int, node: NodeId }

fn is_before(a: Ranked, b: Ranked) -> Bool { (a.rank, a.node) < (b.rank, b.node) }

// A topological sort that prefers the lowest rank, and then the table that's first in the input.
// `rank_through` gets a parent's rank, its start and one of its edges, and a table's rank is the
// least of those.
fn by_rank(shape: Shape, rank_through: fn(Int, Int, Edge) -> Int) -> List<NodeId> {
  claim shape.points_forward(result) and has_each_once(shape, result)

  var parents_left = shape.parent_counts()
  var ranks = List.filled(shape.node_count(), Int.max_value())
  var ready = Heap.of([Ranked { rank: 0, node: font.root }], is_before)
  var order = List<NodeId>(), position = 0
  spec var is_done = shape.none_done()
  proof only_the_root_starts_ready(shape)
  while ready.pop(is_before) is some(next) {
    invariant is_done.size == shape.sizes.size
    invariant every node in 0..shape.sizes.size {
      parents_left[node] == shape.waits_for(is_done, node)
    }

    invariant are_queued(shape, ready.items(), is_done, parents_left)
    invariant shape.is_under_way(order, is_done)
    invariant every node in order { is_done.get(node) == true and shape.is_used(node) }
    invariant every j in 0..order.size {
      every i in 0..j { order[i] != order[j] }
    }

    prove shape.is_pending(is_done, next.node) and parents_left[next.node] == 0
    proof finishing(shape, is_done, next.node)
    proof children_wait(shape, is_done, next.node)
    proof placing(shape, order, is_done, next.node)
    spec is_done = is_done.with_item_at(next.node, true)
    order.push(next.node)
    edges = shape.edges_of(next.node)
    for index, edge in edges {
      invariant every node in 0..shape.sizes.size {
        parents_left[node] == shape.waits_for(is_done, node) + count_to(edges[index..], node)
      }

      invariant are_queued(shape, ready.items(), is_done, parents_left)

      child = edge.target
      ranks[child] = min(ranks[child], rank_through(next.rank, position, edge))
      parents_left[child] -= 1
      if parents_left[child] == 0 {
        ready.push(Ranked { rank: ranks[child], node: child }, is_before)
      }
    }

    position += shape.sizes[next.node]
  }

  proof all_placed(shape, order, is_done)
  order
}

// Whether the queue has each node that's ready once, and no other.
spec fn are_queued(shape: Shape, queue: [Ranked], is_done: [Bool], parents_left: [u32]) -> Bool {
  every item in queue { item.node < parents_left.size } and every node in 0..parents_left.size {
    queue.count(item => item.node == node)
      == Int(shape.is_pending(is_done, node) and parents_left[node] == 0)
  }
}
