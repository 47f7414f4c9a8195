// Reorders a font by moving the two ends of each link that overflows toward each other.
import ./layout { Layout }
import ./order
import ./shape { NodeId, Shape }

// Nudging takes up to this many rounds, and fewer if they'd visit more tables and links than
// this.
const max_rounds = 200
const max_visits = 4_000_000

// Orders the tables by deadline, over and over. After each round, the two ends of every link that
// overflowed are nudged toward each other. Returns the order that had the fewest overflows.
pub fn order_tables(shape: Shape) -> List<NodeId> {
  claim shape.points_forward(result)

  var delays = List.filled(shape.node_count(), 0)
  var best = List<NodeId>(), fewest = Int.max_value()
  for round in 0..min(max_rounds, max_visits.ceil_div(shape.node_count() + shape.edges.size)) {
    invariant if round == 0 { fewest == Int.max_value() } else { shape.points_forward(best) }

    placed = order.by_deadline(shape, delays)
    overflows = Layout.of(shape, placed).overflows(shape)
    if overflows.is_empty() { return placed }
    if overflows.size < fewest { (best, fewest) = (placed, overflows.size) }
    for route in overflows {
      // Larger steps overshoot, and without the constant a near miss would hardly move.
      step = (route.to.start - route.deadline(shape)) / 4 + 1500
      delays[route.from.node] += step
      delays[route.to.node] -= step
    }
  }

  best
}

// Does the same to the pieces of an order, so that the copies and stubs that it needs move too.
pub fn reorder_pieces(shape: Shape, placed: [NodeId]) -> List<NodeId> {
  proved require shape.points_forward(placed)
  claim shape.points_forward(result)

  with_copies = Layout.of(shape, placed).pruned(shape)
  movable = with_copies.as_shape(shape)
  nudged = order_tables(movable)
  nodes = nudged.map(index => with_copies.pieces[index].node)
  proof layout.moved_pieces_point_forward(with_copies, shape, movable, nudged, nodes)
  nodes
}
