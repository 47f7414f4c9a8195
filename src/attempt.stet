// The best layout that a search has found so far, and how a new order can take its place.
part of search

data Attempt { layout: Layout, overflows: List<Route> }

fn Attempt.new(shape: Shape, take layout: Layout) -> Attempt {
  proved require layout.is_sound(shape)

  Attempt { overflows: layout.overflows(shape), layout }
}

fn Attempt.fits(self) -> Bool { @overflows.is_empty() }

// Whether the search may keep this as its best layout so far.
spec fn is_acceptable(shape: Shape, layout: Layout) -> Bool {
  layout.is_sound(shape) and if layout.fits(shape) { layout.needs_its_promotions(shape) }
}

// Returns whether the order fits, even if it's no better.
fn Attempt.keep_better(edit self, shape: Shape, order: [NodeId]) -> ignorable Bool {
  proved require is_acceptable(shape, @layout) and shape.points_forward(order)
  claim is_acceptable(shape, @layout)

  other = Attempt(shape, Layout.of(shape, order).pruned(shape))
  fits = other.fits()
  if (other.overflows.size, other.layout.size) < (@overflows.size, @layout.size) { self = other }
  fits
}

// Takes an order that was built to fit, if one could be.
fn Attempt.keep_built(edit self, shape: Shape, built: List<NodeId>?) {
  proved require is_acceptable(shape, @layout)
  claim is_acceptable(shape, @layout)

  if built is some(order) { self = Attempt(shape, pruned_layout(shape, order)) }
}

// Only the layout that was chosen loses its spare pairs, so they cost the other attempts nothing.
fn Attempt.into_final_layout(take self, shape: Shape) -> Layout {
  proved require is_acceptable(shape, @layout)
  claim is_acceptable(shape, result)

  if not @fits() { return take @layout }
  var layout = take @layout
  while pairs.drop_spare(shape, layout) is some(fewer) { layout = pruned_layout(shape, fewer) }
  layout
}

// This is for the orders that come from parts, groups and pairs, about which nothing is proved.
fn pruned_layout(shape: Shape, order: [NodeId]) -> Layout {
  claim is_acceptable(shape, result)

  if not shape.is_forward(order) { panic("an order that was built to fit points forward") }
  Layout.of(shape, order).pruned(shape)
}
