// Looks for a layout in which every link reaches.
import ./copier { Copier }
import ./exhaustive
import ./font { Width }
import ./groups
import ./layout { Layout, Route }
import ./order
import ./pairs
import ./parts
import ./schedule
import ./shape { Edge, NodeId, Shape }

// Reordering takes up to this many rounds, and fewer if they'd visit more tables and links than
// this.
const max_rounds = 200
const max_visits = 4_000_000

// The best layout that was found, and its overflows.
pub data GaveUp { layout: Layout, overflows: List<Route> }

// A layout that fits, and the overflows in the first order that it had to repair.
pub data Fit { layout: Layout, repaired: List<Route> }

pub fn first_layout(shape: Shape) -> Layout {
  claim result.is_sound(shape) and result.has_order(order.by_distance(shape))

  Layout.of(shape, order.by_distance(shape))
}

pub fn fit(shape: Shape) -> Fit fails GaveUp {
  // If the first order fits, it's the answer.
  claim if first_layout(shape).overflows(shape).is_empty() {
    succeeds and result.layout == first_layout(shape) and result.repaired.is_empty()
  }

  // In an answer, each link points forward and fits its field.
  claim if succeeds { result.layout.is_sound(shape) and result.layout.fits(shape) }

  // A repair never promotes a lookup that could be left plain by itself.
  claim if succeeds {
    result.layout == first_layout(shape) or result.layout.needs_its_promotions(shape)
  }

  // Giving up names every link that overflows and no other, and there's at least one.
  claim if fails GaveUp { layout, overflows } {
    layout.is_sound(shape) and layout.has_overflows(shape, overflows) and not overflows.is_empty()
  }

  first = Attempt(shape, first_layout(shape))
  if first.fits() { return Fit { layout: first.layout, repaired: [] } }

  best = Attempt(shape, repair(shape, first))
  if not best.fits() {
    fail GaveUp { layout: best.layout, overflows: best.overflows }
  }

  Fit { layout: best.layout, repaired: first.overflows }
}

// Whether the search may keep this as its best layout so far.
spec fn is_acceptable(shape: Shape, layout: Layout) -> Bool {
  layout.is_sound(shape) and if layout.fits(shape) { layout.needs_its_promotions(shape) }
}

data Attempt { layout: Layout, overflows: List<Route> }

fn Attempt.new(shape: Shape, take layout: Layout) -> Attempt {
  proved require layout.is_sound(shape)

  Attempt { overflows: layout.overflows(shape), layout }
}

fn Attempt.fits(self) -> Bool { @overflows.is_empty() }

// Returns whether the order fits, even if it's no better.
fn Attempt.keep_better(edit self, shape: Shape, order: [NodeId]) -> ignorable Bool {
  proved require is_acceptable(shape, @layout) and shape.points_forward(order)
  claim is_acceptable(shape, @layout)

  other = Attempt(shape, Layout.of(shape, order).pruned(shape))
  fits = other.fits()
  if (other.overflows.size, other.layout.size) < (@overflows.size, @layout.size) { self = other }
  fits
}

fn repair(shape: Shape, first: Attempt) -> Layout {
  proved require is_acceptable(shape, first.layout)
  claim is_acceptable(shape, result)

  best = search_whole(shape, first)
  if best.fits() { return without_spare_pairs(shape, best.layout) }

  parents_first = first.layout.order()
  built =
    parts.find_order(shape, parents_first, pack_part) else groups.find_order(shape, parents_first)
  if built is some(placed) { fitted(shape, placed) } else { best.layout }
}

// Returns the order that a part has as a font of its own, unless that takes splitting it.
fn pack_part(shape: Shape) -> List<NodeId>? {
  first = Attempt(shape, first_layout(shape))
  if first.fits() { return first.layout.order() }

  best = search_whole(shape, first)
  if best.fits() { return without_spare_pairs(shape, best.layout).order() }
  fitted(shape, try groups.find_order(shape, first.layout.order())).order()
}

// Tries new orders first, and only copies, widens or promotes if none of those fits.
fn search_whole(shape: Shape, first: Attempt) -> Attempt {
  proved require is_acceptable(shape, first.layout)
  claim is_acceptable(shape, result.layout)

  var best = first
  best.keep_better(shape, nudged_order(shape))
  if best.fits() { return best }

  parents_first = first.layout.order()
  weights = shape.weights(parents_first)
  best.keep_better(shape, schedule.depth_first(shape, weights, schedule.no_copies))
  if best.fits() { return best }

  best.try_exhaustively(shape, parents_first, max_extras: 0)
  if best.fits() { return best }

  candidates = worth_widening(shape, weights)
  var copier = Copier(parents_first)
  best.try_copying_and_widening(shape, edit copier, candidates)
  if best.fits() { return best }

  best.try_nudging_repairs(shape, edit copier, candidates)
  if best.fits() { return best }

  best.try_lookups_apart(shape, edit copier, candidates)
  if best.fits() { return best }

  best.try_exhaustively(shape, parents_first, max_extras: shape.edges.size)
  best
}

// Lays out an order that was built to fit, and drops all that's spare.
fn fitted(shape: Shape, order: [NodeId]) -> Layout {
  claim is_acceptable(shape, result)

  without_spare_pairs(shape, pruned_layout(shape, order))
}

// This is only done to the layout that was chosen, so it costs the other attempts nothing.
fn without_spare_pairs(shape: Shape, take chosen: Layout) -> Layout {
  proved require is_acceptable(shape, chosen)
  claim is_acceptable(shape, result)

  var layout = chosen
  while pairs.drop_spare(shape, layout) is some(fewer) { layout = pruned_layout(shape, fewer) }
  layout
}

fn pruned_layout(shape: Shape, order: [NodeId]) -> Layout {
  claim is_acceptable(shape, result)

  if not shape.is_forward(order) { panic("an order that was built to fit points forward") }
  Layout.of(shape, order).pruned(shape)
}

fn Attempt.try_exhaustively(edit self, shape: Shape, parents_first: [NodeId], max_extras: Size) {
  proved require is_acceptable(shape, @layout)
  claim is_acceptable(shape, @layout)

  if exhaustive.find_order(shape, parents_first, max_extras) is some(placed) {
    @keep_better(shape, placed)
  }
}

// Widening too little leaves overflows or costs copies, and widening too much crowds the tables
// with stubs. So this widens all the candidates, then the heavier half, and so on down to none, and
// keeps the smallest file. Once too few are widened, fewer seldom help, so it stops there.
// Those in `always` are widened every time.
fn Attempt.try_copying_and_widening(
  edit self,
  shape: Shape,
  edit copier: Copier,
  candidates: [Candidate],
  always: [Candidate] = [],
) {
  proved require is_acceptable(shape, @layout)
  claim is_acceptable(shape, @layout)

  var count = candidates.size
  loop {
    widened = widen(shape, always + candidates[..count])
    placed = copier.depth_first(widened)
    is_enough = @keep_better(shape, placed)
    if count == 0 or (@fits() and not is_enough) { return }
    count /= 2
  }
}

// One part of a font may need stubs or copies, while another only fits after nudging.
fn Attempt.try_nudging_repairs(
  edit self,
  shape: Shape,
  edit copier: Copier,
  candidates: [Candidate],
) {
  proved require is_acceptable(shape, @layout)
  claim is_acceptable(shape, @layout)

  widened = widen(shape, candidates)
  if not candidates.is_empty() { @keep_better(shape, nudged_order(widened)) }

  placed = copier.depth_first(widened)
  with_copies = Layout.of(widened, placed).pruned(widened)
  movable = with_copies.as_shape(widened)
  nudged = nudged_order(movable)
  nodes = nudged.map(index => with_copies.pieces[index].node)
  proof layout.moved_pieces_point_forward(with_copies, widened, movable, nudged, nodes)
  @keep_better(shape, nodes)
}

// Going by weight mixes lookups with wide links. Some fonts only fit if all the lookups are
// promoted, or none, whichever links are widened.
fn Attempt.try_lookups_apart(
  edit self,
  shape: Shape,
  edit copier: Copier,
  candidates: [Candidate],
) {
  proved require is_acceptable(shape, @layout)
  claim is_acceptable(shape, @layout)

  lookups = candidates.filter(each => shape.edges[each.first].is_in_lookup)
  if lookups.is_empty() { return }

  links = candidates.filter(each => not shape.edges[each.first].is_in_lookup)
  @try_copying_and_widening(shape, edit copier, links)
  if not @fits() {
    @try_copying_and_widening(shape, edit copier, links, always: lookups)
  }

  if not @fits() { @try_nudging_repairs(shape, edit copier, links) }
}

// Orders the tables by deadline, over and over. After each round, the two ends of every link that
// overflowed are nudged toward each other. Returns the order that had the fewest overflows.
fn nudged_order(shape: Shape) -> List<NodeId> {
  claim shape.points_forward(result)

  var delays = List.filled(shape.node_count(), 0)
  var best = List<NodeId>(), fewest = Int.max_value()
  for round in 0..min(max_rounds, max_visits.ceil_div(shape.node_count() + shape.edges.size)) {
    invariant if round == 0 { fewest == Int.max_value() } else { shape.points_forward(best) }

    placed = order.by_deadline(shape, delays)
    overflows = Layout.of(shape, placed).overflows(shape)
    if overflows.is_empty() { return placed }
    if overflows.size < fewest { (best, fewest) = (placed, overflows.size) }
    for route in overflows {
      // Larger steps overshoot, and without the constant a near miss would hardly move.
      step = (route.to.start - route.deadline(shape)) / 4 + 1500
      delays[route.from.node] += step
      delays[route.to.node] -= step
    }
  }

  best
}

// Edges that go through their stubs together: one that may be widened, or all of a lookup's.
// `first` is a position among the shape's edges, and `weight` is how much is behind them.
data Candidate { first: Int, count: Size, weight: Int }

// Returns the candidates with the most behind them first. Where there's no more behind one than its
// stubs would take, copies do as well.
fn worth_widening(shape: Shape, weights: [Size]) -> List<Candidate> {
  var candidates = List<Candidate>(), first = 0
  for node in 0..NodeId(shape.table_count) {
    edges = shape.edges_of(node)
    for group in edges.chunks(if shape.can_promote(node) { edges.size } else { 1 }) {
      if weight_to_move(shape, weights, node, group) is some(weight) {
        candidates.push(Candidate { first, count: group.size, weight })
      }

      first += group.size
    }
  }

  candidates.sort_by_int(candidate => -candidate.weight)
  candidates
}

// How much is behind these edges of a node. That's none if it's no more than their stubs would
// take, or if they're a lookup's and it could never reach the last of its records.
fn weight_to_move(shape: Shape, weights: [Size], node: NodeId, edges: [Edge]) -> Int? {
  var counted = Set<NodeId>(), weight = 0, cost = 0
  for edge in edges {
    if edge.stub is some(stub) and counted.add(stub) {
      weight += weights[edge.target]
      cost += shape.sizes[stub]
    }
  }

  last_record = shape.sizes[node] + cost - layout.record_size
  if shape.can_promote(node) and last_record > Width.short.reach { return none }
  if cost < weight { weight } else { none }
}

fn widen(shape: Shape, candidates: [Candidate]) -> Shape {
  claim result.widens(shape)

  var positions = List<Int>()
  for candidate in candidates {
    for i in 0..candidate.count { positions.push(candidate.first + i) }
  }

  shape.widened(positions)
}
