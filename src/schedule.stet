// An order that goes depth first for as long as the waiting links can afford it.
//
// Going depth first keeps a table near its children, but leaves its siblings waiting. So before
// each step the scheduler asks whether every waiting link could still be met afterward, and if not,
// it places the most urgent table instead. A table that only long offsets lead to has no deadline,
// so it waits until the tables that have one are done.
import ./deadlines { Deadlines }
import ./font { Width }
import ./shape { NodeId, Shape }

// `weights` come from `Shape.weights`.
pub fn depth_first(shape: Shape, weights: [Size]) -> List<NodeId> {
  var scheduler = Scheduler {
    shape,
    weights,
    parents_left: shape.parent_counts(),
    is_done: List.filled(shape.node_count(), false),
    waiting: Deadlines(shape.sizes),
    counted_in: List.filled(shape.node_count(), 0),
  }

  while scheduler.preferred() is some(node) { scheduler.place(scheduler.choose(node)) }
  take scheduler.order
}

type Scheduler {
  shape: read Shape,
  weights: [Size],
  parents_left: List<u32>,  // A node is ready when this is 0.
  is_done: List<Bool>,
  waiting: Deadlines,
  near: List<NodeId> = [],          // A stack of the ready nodes that have a deadline.
  far: List<NodeId> = [font.root],  // A stack of those that don't.
  order: List<NodeId> = [],
  position: Size = 0,
  counted_in: List<Int>,  // The last call of `has_room_for_children` that counted each node.
  calls: Int = 0,
}

// Returns the node that going depth first would take next.
fn Scheduler.preferred(edit self) -> NodeId? {
  while @near.last() is some(node) and @is_done[node] { @near.pop() }
  while @far.last() is some(node) and @is_done[node] { @far.pop() }
  @near.last() else @far.last()
}

fn Scheduler.choose(edit self, preferred: NodeId) -> NodeId {
  urgent = @waiting.most_urgent() else return preferred
  if urgent == preferred or @parents_left[urgent] > 0 { return preferred }
  is_safe = @waiting.can_go_first(preferred, @position) and @has_room_for_children(preferred)
  if is_safe { preferred } else { urgent }
}

// Whether the node's children would be in reach, even behind everything that's waiting already.
fn Scheduler.has_room_for_children(edit self, node: NodeId) -> Bool {
  @calls += 1
  var total = 0, largest: Size? = none
  for edge in @shape.edges_of(node) {
    child = edge.target
    if edge.width is :long or @waiting.has(child) or @counted_in[child] == @calls { continue }
    @counted_in[child] = @calls
    total += @shape.sizes[child]
    largest = max(largest else 0, @shape.sizes[child])
  }

  // The largest goes last, and only its start has to be in reach.
  last = largest else return true
  own_size = if @waiting.has(node) { 0 } else { @shape.sizes[node] }
  own_size + @waiting.total_size() + total - last <= Width.short.reach
}

fn Scheduler.place(edit self, node: NodeId) {
  @order.push(node)
  @is_done[node] = true
  @waiting.remove(node)
  edges = @shape.edges_of(node)
  for edge in edges {
    if edge.width is :short { @waiting.add(edge.target, @position + edge.width.reach) }
  }

  @position += @shape.sizes[node]

  near_before = @near.size
  for edge in reverse edges {
    child = edge.target
    @parents_left[child] -= 1
    if @parents_left[child] > 0 { continue }
    if @waiting.has(child) { @near.push(child) } else { @far.push(child) }
  }

  // The lightest child is taken first, since the others wait for all that's below it.
  weights = @weights
  @near[near_before..].sort_by(child => -weights[child])
}
