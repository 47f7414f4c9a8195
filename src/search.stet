// Looks for a layout in which every link reaches. `find_layout` and `improve` go through the six
// steps that README.md describes.
part attempt

import ./copier { Copier }
import ./exhaustive
import ./groups
import ./layout { Layout, Route }
import ./nudging
import ./order
import ./pairs
import ./parts
import ./schedule
import ./shape { NodeId, Shape }
import ./widening { Candidate, widen, worth_widening }

// The best layout that was found, and its overflows.
pub data GaveUp { layout: Layout, overflows: List<Route> }

// A layout that fits, and the links that overflowed in the first order.
pub data Solution { layout: Layout, first_overflows: List<Route> }

pub fn first_layout(shape: Shape) -> Layout {
  claim result.is_sound(shape) and result.has_order(order.by_distance(shape))

  Layout.of(shape, order.by_distance(shape))
}

// A part is searched just as a font is, so one that packs alone also packs among others. It only
// lacks `may_split`, since `parts.find_order` goes through nested parts itself.
pub fn find_layout(shape: Shape, may_split: Bool = true) -> Solution fails GaveUp {
  // If the first order fits, it's the answer.
  claim if first_layout(shape).overflows(shape).is_empty() {
    succeeds and result.layout == first_layout(shape) and result.first_overflows.is_empty()
  }

  // In an answer, each link points forward and fits its field.
  claim if succeeds { result.layout.is_sound(shape) and result.layout.fits(shape) }

  // It never promotes a lookup that could be left plain by itself.
  claim if succeeds {
    result.layout == first_layout(shape) or result.layout.needs_its_promotions(shape)
  }

  // Giving up names every link that overflows and no other, and there's at least one.
  claim if fails GaveUp { layout, overflows } {
    layout.is_sound(shape) and layout.has_overflows(shape, overflows) and not overflows.is_empty()
  }

  // 1. The first order.
  first = Attempt(shape, first_layout(shape))
  if first.fits() {
    return Solution { layout: first.layout, first_overflows: [] }
  }

  best = Attempt(shape, improve(shape, first, may_split).into_final_layout(shape))
  if not best.fits() {
    fail GaveUp { layout: best.layout, overflows: best.overflows }
  }

  Solution { layout: best.layout, first_overflows: first.overflows }
}

// Takes the steps that follow the first order, until one of them finds a layout that fits.
fn improve(shape: Shape, first: Attempt, may_split: Bool) -> Attempt {
  proved require is_acceptable(shape, first.layout)
  claim is_acceptable(shape, result.layout)

  var best = first
  parents_first = first.layout.order()

  // 2. Other orders.
  best.try_other_orders(shape, parents_first)
  if best.fits() { return best }

  // 3. Copies, wide links and promotions.
  candidates = worth_widening(shape, shape.weights(parents_first))
  var copier = Copier(parents_first)
  best.try_copying_and_widening(shape, edit copier, candidates)
  if best.fits() { return best }

  // 4. Last resorts.
  best.try_last_resorts(shape, edit copier, candidates, parents_first)
  if best.fits() { return best }

  // 5. Parts.
  if may_split {
    best.keep_built(shape, parts.find_order(shape, parents_first, order_of_part))
  }

  if best.fits() { return best }

  // 6. Groups.
  best.keep_built(shape, groups.find_order(shape, parents_first))
  best
}

fn order_of_part(shape: Shape) -> List<NodeId>? {
  solution = find_layout(shape, may_split: false) catch _ { return none }
  solution.layout.order()
}

fn Attempt.try_other_orders(edit self, shape: Shape, parents_first: [NodeId]) {
  proved require is_acceptable(shape, @layout)
  claim is_acceptable(shape, @layout)

  @keep_better(shape, nudging.order_tables(shape))
  if @fits() { return }

  @keep_better(shape, schedule.depth_first(shape, shape.weights(parents_first), schedule.no_copies))
  if not @fits() { @try_exhaustively(shape, parents_first, max_extras: 0) }
}

// Widening too little leaves overflows or costs copies, and widening too much crowds the tables
// with stubs. So this widens all the candidates, then the heavier half, and so on down to none, and
// keeps the smallest file. Once too few are widened, fewer seldom help, so it stops there.
// Those in `always` are widened every time.
fn Attempt.try_copying_and_widening(
  edit self,
  shape: Shape,
  edit copier: Copier,
  candidates: [Candidate],
  always: [Candidate] = [],
) {
  proved require is_acceptable(shape, @layout)
  claim is_acceptable(shape, @layout)

  var count = candidates.size
  loop {
    widened = widen(shape, always + candidates[..count])
    placed = copier.depth_first(widened)
    is_enough = @keep_better(shape, placed)
    if count == 0 or (@fits() and not is_enough) { return }
    count /= 2
  }
}

fn Attempt.try_last_resorts(
  edit self,
  shape: Shape,
  edit copier: Copier,
  candidates: [Candidate],
  parents_first: [NodeId],
) {
  proved require is_acceptable(shape, @layout)
  claim is_acceptable(shape, @layout)

  @try_nudging_pieces(shape, edit copier, candidates)
  if not @fits() { @try_lookups_apart(shape, edit copier, candidates) }
  if not @fits() {
    @try_exhaustively(shape, parents_first, max_extras: shape.edges.size)
  }
}

// Some of a font's tables may need stubs or copies, while others only fit after nudging.
fn Attempt.try_nudging_pieces(
  edit self,
  shape: Shape,
  edit copier: Copier,
  candidates: [Candidate],
) {
  proved require is_acceptable(shape, @layout)
  claim is_acceptable(shape, @layout)

  widened = widen(shape, candidates)
  if not candidates.is_empty() { @keep_better(shape, nudging.order_tables(widened)) }
  @keep_better(shape, nudging.reorder_pieces(widened, copier.depth_first(widened)))
}

// Going by weight mixes lookups with wide links. Some fonts only fit if all the lookups are
// promoted, or none, whichever links are widened.
fn Attempt.try_lookups_apart(
  edit self,
  shape: Shape,
  edit copier: Copier,
  candidates: [Candidate],
) {
  proved require is_acceptable(shape, @layout)
  claim is_acceptable(shape, @layout)

  lookups = candidates.filter(each => each.is_lookup(shape))
  if lookups.is_empty() { return }

  links = candidates.filter(each => not each.is_lookup(shape))
  @try_copying_and_widening(shape, edit copier, links)
  if not @fits() {
    @try_copying_and_widening(shape, edit copier, links, always: lookups)
  }

  if not @fits() { @try_nudging_pieces(shape, edit copier, links) }
}

fn Attempt.try_exhaustively(edit self, shape: Shape, parents_first: [NodeId], max_extras: Size) {
  proved require is_acceptable(shape, @layout)
  claim is_acceptable(shape, @layout)

  if exhaustive.find_order(shape, parents_first, max_extras) is some(placed) {
    @keep_better(shape, placed)
  }
}
