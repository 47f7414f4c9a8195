// Orders that have each table once, after all of its parents.
import ./font
import ./shape { Edge, NodeId, Shape }

// The first order. It takes next whichever table is nearest to the root, of those whose parents
// are all placed. A link's length is its field's reach plus its target's size, so shallow tables
// come before deep ones, small before large, and those behind a long offset after the rest.
pub fn by_distance(shape: Shape) -> List<NodeId> {
  by_rank(shape, (distance, _, edge) => distance + edge.width.reach + shape.sizes[edge.target])
}

// Takes next whichever table has to end soonest, if it's to start within reach of its first parent.
// Each table is treated as if that were later by its delay, which may be negative.
pub fn by_deadline(shape: Shape, delays: [Int]) -> List<NodeId> {
  by_rank(shape, (_, start, edge) => {
    start + edge.width.reach + shape.sizes[edge.target] + delays[edge.target]
  })
}

data Ranked { rank: Int, node: NodeId }

fn is_before(a: Ranked, b: Ranked) -> Bool { (a.rank, a.node) < (b.rank, b.node) }

// A topological sort that prefers the lowest rank, and then the table that's first in the input.
// `rank_through` gets a parent's rank, its start and one of its edges, and a table's rank is the
// least of those.
fn by_rank(shape: Shape, rank_through: fn(Int, Int, Edge) -> Int) -> List<NodeId> {
  var parents_left = shape.parent_counts()
  var ranks = List.filled(shape.node_count(), Int.max_value())
  var ready = Heap.of([Ranked { rank: 0, node: font.root }], is_before)
  var order = List<NodeId>(), position = 0
  while ready.pop(is_before) is some(next) {
    order.push(next.node)
    for edge in shape.edges_of(next.node) {
      child = edge.target
      ranks[child] = min(ranks[child], rank_through(next.rank, position, edge))
      parents_left[child] -= 1
      if parents_left[child] == 0 {
        ready.push(Ranked { rank: ranks[child], node: child }, is_before)
      }
    }

    position += shape.sizes[next.node]
  }

  order
}
