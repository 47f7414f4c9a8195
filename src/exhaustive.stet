// Tries every layout of a small font, so that an example that's made by hand doesn't get a repair
// that it didn't need just because a heuristic missed something.
import ./font
import ./shape { Edge, NodeId, Shape, comes_after }

const max_tables = 32
const max_edges = 200  // A hundred links, and the edges of their stubs.

// Ten tables have 986,409 beginnings of orders, so with no extras this is enough to try them all.
const max_steps = 1_000_000

// Returns an order that fits, with as few copies and stubs as there can be, and at most
// `max_extras` of them. Returns none if there's no such order, or finding one would take too long.
// `parents_first` has each table once, after its parents.
pub fn find_order(shape: Shape, parents_first: [NodeId], max_extras: Size) -> List<NodeId>? {
  claim if result is some(order) { shape.points_forward(order) }

  if shape.table_count > max_tables or shape.edges.size > max_edges { return none }
  var below = List.filled(shape.table_count, u32(0))
  for node in reverse parents_first {
    for edge in shape.edges_of(node) { below[node] |= bit(edge.target) | below[edge.target] }
  }

  var search = Search { shape, below }
  for extras in 0..=max_extras {
    if search.place(font.root, 0, [], extras) { return take search.order }
  }

  none
}

fn bit(table_id: NodeId) -> u32 { u32(1) << table_id }

// A link whose table is placed, but whose target isn't yet.
data Waiting { edge: Edge, deadline: Size, is_promoted: Bool }

fn Waiting.may_use_stub(self) -> Bool { @is_promoted or not @edge.is_in_lookup }

fn Waiting.is_met_by(self, node: NodeId) -> Bool {
  (@edge.target == node and not @is_promoted) or (@edge.stub == node and @may_use_stub())
}

type Search {
  shape: read Shape,
  below: List<u32>,  // For each table, a bit for every table that it leads to.
  order: List<NodeId> = [],
  steps_left: Int = max_steps,
}

// Whether each link so far has its target after it, or is waiting for it.
spec fn accounts_for(shape: Shape, order: [NodeId], waiting: [Waiting]) -> Bool {
  every link in waiting {
    if link.edge.stub is some(stub) {
      stub == link.edge.target or shape.links_to(stub, link.edge.target)
    }
  }
    and every index, node in order {
      every edge in shape.links(node) {
        comes_after(order, index, edge.target) or waits_for(waiting, edge.target)
      }
    }
}

spec fn waits_for(waiting: [Waiting], node: Int) -> Bool {
  any link in waiting { link.edge.target == node }
}

// Puts the node at `start`, and returns whether the layout can be finished from there. A lookup is
// tried plain, and then promoted.
fn Search.place(edit self, node: NodeId, start: Size, waiting: [Waiting], extras: Size) -> Bool {
  proved require accounts_for(@shape, @order, waiting) and (@order.first() else node) == font.root
  claim identical(@shape, old @shape)
  claim if result { @shape.points_forward(@order) } else { @order == old @order }

  if @place_as(node, start, waiting, extras, is_promoted: false) { return true }
  extras > 0
    and @shape.can_promote(node)
    and @place_as(node, start, waiting, extras, is_promoted: true)
}

fn Search.place_as(
  edit self,
  node: NodeId,
  start: Size,
  waiting: [Waiting],
  extras: Size,
  is_promoted: Bool,
) -> Bool {
  proved require accounts_for(@shape, @order, waiting) and (@order.first() else node) == font.root
  claim identical(@shape, old @shape)
  claim if result { @shape.points_forward(@order) } else { @order == old @order }

  if @steps_left == 0 { return false }
  @steps_left -= 1

  var left = waiting.filter(link => not link.is_met_by(node))
  for edge in @shape.edges_of(node) {
    left.push(Waiting { edge, deadline: start + edge.width.reach, is_promoted })
  }

  prove every edge in @shape.links(node) { waits_for(left, edge.target) }
  prove every link in waiting {
    link.edge.target == node or waits_for(left, link.edge.target)
  }

  end = start + @shape.sizes[node]
  if left.any(link => link.deadline < end) { return false }

  @order.push(node)
  if left.is_empty() or @place_any(end, left, extras) { return true }
  @order.pop()
  false
}

fn Search.place_any(edit self, start: Size, waiting: [Waiting], extras: Size) -> Bool {
  proved require accounts_for(@shape, @order, waiting) and @order.first() == font.root
  claim identical(@shape, old @shape)
  claim if result { @shape.points_forward(@order) } else { @order == old @order }

  var choices = List<NodeId>(), needed_later = u32(0)
  for link in waiting {
    if not link.is_promoted { choices.push_unique(link.edge.target) }
    if extras > 0 and link.may_use_stub() and link.edge.stub is some(stub) {
      choices.push_unique(stub)
    }

    needed_later |= @below[link.edge.target]
    if link.is_promoted { needed_later |= bit(link.edge.target) }
  }

  for node in choices {
    cost = Int(@shape.is_stub(node) or needed_later & bit(node) != 0)
    if cost <= extras and @place(node, start, waiting, extras - cost) { return true }
  }

  false
}
