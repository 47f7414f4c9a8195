// Looks for a layout in which every link reaches.
import ./layout { Layout, Route }
import ./order
import ./schedule { Allowance }
import ./shape { NodeId, Shape }

// An attempt stops copying here, long before it would fill a machine's memory.
const max_copies = Allowance { bytes: 1 << 32, tables_and_links: 10_000_000 }

// `overflows` are those of the best layout that was found.
pub data GaveUp { overflows: List<Route> }

// A layout that fits, and the overflows in the first order that it had to repair.
pub data Fit { layout: Layout, repaired: List<Route> }

pub fn first_layout(shape: Shape) -> Layout { Layout.of(shape, order.by_distance(shape)) }

pub fn fit(shape: Shape) -> Fit fails GaveUp {
  first = Attempt(shape, first_layout(shape))
  if first.fits() { return Fit { layout: first.layout, repaired: [] } }

  best = repair(shape, first)
  if not best.fits() { fail GaveUp { overflows: best.overflows } }
  Fit { layout: best.layout, repaired: first.overflows }
}

data Attempt { layout: Layout, overflows: List<Route> }

fn Attempt.new(shape: Shape, take layout: Layout) -> Attempt {
  Attempt { overflows: layout.overflows(shape), layout }
}

fn Attempt.fits(self) -> Bool { @overflows.is_empty() }

fn Attempt.keep_better(edit self, shape: Shape, order: [NodeId]) {
  other = Attempt(shape, Layout.of(shape, order).pruned(shape))
  if (other.overflows.size, other.layout.size) < (@overflows.size, @layout.size) { self = other }
}

fn repair(shape: Shape, first: Attempt) -> Attempt {
  var best = first
  best.keep_better(shape, order.by_deadline(shape))
  if best.fits() { return best }

  weights = shape.weights(first.layout.pieces.map(piece => piece.node))
  best.keep_better(shape, schedule.depth_first(shape, weights, schedule.no_copies))
  if best.fits() { return best }

  best.keep_better(shape, schedule.depth_first(shape, weights, max_copies))
  best
}
