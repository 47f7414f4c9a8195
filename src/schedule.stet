// An order that goes depth first for as long as the waiting links can afford it.
//
// Going depth first keeps a table near its children, but leaves its siblings waiting. So before
// each step the scheduler asks whether every waiting link could still be met afterward, and if not,
// it places the most urgent table instead. A table that only long offsets lead to has no deadline,
// so it waits until the tables that have one are done.
//
// If the most urgent table still has parents to come, a copy of it is placed for those that have
// been placed so far, as an assembler writes out a pool of constants before they go out of reach.
import ./deadlines { Deadlines }
import ./font { Width }
import ./shape { NodeId, Shape, count_to }
import ./shape { all_placed, children_wait, finishing, only_the_root_starts_ready, placing }

// How much may be copied. Copies can multiply a font many times over, so there has to be an end.
// Copying also ends once `late_in_a_row` pieces have missed their deadlines, one after another.
pub data Allowance { bytes: Int, tables_and_links: Int, late_in_a_row: Int? = none }

pub const no_copies = Allowance { bytes: 0, tables_and_links: 0 }

// `weights` come from `Shape.weights`.
pub fn depth_first(shape: Shape, weights: [Size], allowance: Allowance) -> List<NodeId> {
  claim shape.points_forward(result)

  var scheduler = Scheduler {
    shape,
    weights,
    allowance,
    parents_left: shape.parent_counts(),
    is_done: List.filled(shape.node_count(), false),
    waiting: Deadlines(shape.sizes),
    counted_in: List.filled(shape.node_count(), 0),
  }

  proof only_the_root_starts_ready(shape)
  while scheduler.preferred() is some(node) { scheduler.place(scheduler.choose(node)) }

  proof all_placed(shape, scheduler.order, scheduler.is_done)
  take scheduler.order
}

type Scheduler {
  shape: read Shape,
  weights: [Size],
  allowance: Allowance,     // What's left of it.
  parents_left: List<u32>,  // Edges from nodes that aren't done. A copy doesn't make a node done.
  is_done: List<Bool>,
  waiting: Deadlines,
  near: List<NodeId> = [],          // A stack of the ready nodes that have a deadline.
  far: List<NodeId> = [font.root],  // A stack of those that don't.
  order: List<NodeId> = [],
  position: Size = 0,
  late_in_a_row: Int = 0,
  counted_in: List<Int>,  // The last call of `has_room_for_children` that counted each node.
  calls: Int = 0,
}

spec fn Scheduler.is_consistent(self) -> Bool {
  @shape.is_under_way(@order, @is_done)
    and @has_right_counts()
    and @has_ready_nodes_stacked()
    and every node: NodeId {
      if @waiting.is_queued(node) { @is_pending(node) and @order.size > 0 }
    }
}

spec fn Scheduler.is_pending(self, node: Int) -> Bool { @shape.is_pending(@is_done, node) }

spec fn Scheduler.has_right_counts(self) -> Bool {
  @parents_left.size == @shape.sizes.size and every node in 0..@parents_left.size {
    @parents_left[node] == @shape.waits_for(@is_done, node)
  }
}

// The stacks have every node that's ready. They may also have some that are done.
spec fn Scheduler.has_ready_nodes_stacked(self) -> Bool {
  every node: NodeId {
    is_ready = @shape.is_used(node) and @parents_left.get(node) == 0
    if @near.has(node) or @far.has(node) { is_ready } else { not (is_ready and @is_pending(node)) }
  }
}

// Only the root can go first.
spec fn Scheduler.may_go_next(self, node: Int) -> Bool {
  @is_pending(node) and (@order.size > 0 or @parents_left.get(node) == 0)
}

// Returns the node that going depth first would take next.
fn Scheduler.preferred(edit self) -> NodeId? {
  proved require @is_consistent()
  claim @is_consistent()
  claim if result is some(next) { @may_go_next(next) } else { @near.is_empty() and @far.is_empty() }

  while @near.last() is some(node) and @is_done[node] { @near.pop() }
  while @far.last() is some(node) and @is_done[node] { @far.pop() }

  @near.last() else @far.last()
}

fn Scheduler.choose(edit self, preferred: NodeId) -> NodeId {
  proved require @is_consistent() and @may_go_next(preferred)
  claim @is_consistent() and @may_go_next(result)

  urgent = @waiting.most_urgent() else return preferred
  if urgent == preferred or not @can_place(urgent) { return preferred }
  is_safe = @waiting.can_go_first(preferred, @position) and @has_room_for_children(preferred)
  if is_safe { preferred } else { urgent }
}

fn Scheduler.is_ready(self, node: NodeId) -> Bool { @parents_left[node] == 0 }

fn Scheduler.can_place(self, node: NodeId) -> Bool {
  @is_ready(node)
    or (@shape.sizes[node] <= @allowance.bytes
      and 1 + @shape.edges_of(node).size <= @allowance.tables_and_links)
}

// Whether the node's children would be in reach, even behind everything that's waiting already.
fn Scheduler.has_room_for_children(edit self, node: NodeId) -> Bool {
  @calls += 1
  var total = 0, largest: Size? = none
  for edge in @shape.edges_of(node) {
    child = edge.target
    if edge.width is :long or @waiting.has(child) or @counted_in[child] == @calls { continue }
    @counted_in[child] = @calls
    total += @shape.sizes[child]
    largest = max(largest else 0, @shape.sizes[child])
  }

  // The largest goes last, and only its start has to be in reach.
  last = largest else return true
  own_size = if @waiting.has(node) { 0 } else { @shape.sizes[node] }
  own_size + @waiting.total_size() + total - last <= Width.short.reach
}

fn Scheduler.place(edit self, node: NodeId) {
  proved require @is_consistent() and @may_go_next(node)
  claim @is_consistent()

  proof placing(@shape, @order, @is_done, node)
  proof children_wait(@shape, @is_done, node)
  @late_in_a_row = if @waiting.is_late(node, @position) { @late_in_a_row + 1 } else { 0 }
  if @late_in_a_row == @allowance.late_in_a_row { @allowance = no_copies }

  @order.push(node)
  @waiting.remove(node)
  edges = @shape.edges_of(node)
  for edge in edges {
    if edge.width is :short { @waiting.add(edge.target, @position + edge.width.reach) }
  }

  @position += @shape.sizes[node]
  if @is_ready(node) { return @finish(node) }
  @allowance.bytes -= @shape.sizes[node]
  @allowance.tables_and_links -= 1 + edges.size
}

fn Scheduler.finish(edit self, node: NodeId) {
  proved require @has_right_counts() and @has_ready_nodes_stacked() and @is_pending(node)
  claim @has_right_counts() and @has_ready_nodes_stacked()
  claim @is_done == (old @is_done).with_item_at(node, true)

  proof finishing(@shape, @is_done, node)
  proof children_wait(@shape, @is_done, node)
  @is_done[node] = true
  near_before = @near.size
  edges = @shape.edges_of(node)
  for index, edge in reverse edges {
    invariant @has_ready_nodes_stacked()
    invariant every other in 0..@parents_left.size {
      @parents_left[other] == @shape.waits_for(@is_done, other) + count_to(edges[..index], other)
    }

    child = edge.target
    @parents_left[child] -= 1
    if not @is_ready(child) { continue }
    if @waiting.has(child) { @near.push(child) } else { @far.push(child) }
  }

  // The lightest child is taken first, since the others wait for all that's below it.
  weights = @weights
  @near[near_before..].sort_by(child => -weights[child])
}
