// The nodes that a short offset is waiting for, each with a deadline: the last position at which it
// can start. They're queued by when they have to end, which meets every deadline if any order does.
//
// The queue is a treap. Each entry sums up its subtree, so it takes logarithmic time to say how
// much can be put ahead of the queue without making anything late.
import splitmix
import ./shape { NodeId }

const no_deadline = Int.max_value() / 2

type Entry {
  deadline: Int,
  size: Size,
  left: NodeId? = none,
  right: NodeId? = none,
  subtree: Stretch = Stretch {},
}

// Consecutive entries: their total size, and where the first must start for all to be in time.
type Stretch { size: Size = 0, deadline: Int = no_deadline }

fn Stretch.followed_by(self, next: Stretch) -> Stretch {
  Stretch { size: @size + next.size, deadline: min(@deadline, next.deadline - @size) }
}

fn Entry.alone(self) -> Stretch { Stretch { size: @size, deadline: @deadline } }

pub type Deadlines { entries: List<Entry>, top: NodeId? = none }

pub fn Deadlines.new(sizes: [Size]) -> Deadlines {
  Deadlines { entries: sizes.map(size => Entry { deadline: no_deadline, size }) }
}

pub fn Deadlines.has(self, node: NodeId) -> Bool { @entries[node].deadline != no_deadline }

pub fn Deadlines.total_size(self) -> Size { @stretch(@top).size }

pub fn Deadlines.most_urgent(self) -> NodeId? {
  var node = try @top
  while @entries[node].left is some(left) { node = left }
  node
}

// Whether the nodes that are more urgent are all still in time if this one goes at `position`.
pub fn Deadlines.can_go_first(self, node: NodeId, position: Size) -> Bool {
  var ahead = Stretch {}, below = @top
  while below is some(at) {
    entry = @entries[at]
    if @is_before(at, node) {
      ahead = ahead.followed_by(@stretch(entry.left)).followed_by(entry.alone())
      below = entry.right
    } else {
      below = entry.left
    }
  }

  position + @entries[node].size <= ahead.deadline
}

// A node that's already queued keeps its deadline, which came from an earlier parent.
pub fn Deadlines.add(edit self, node: NodeId, deadline: Size) {
  if @has(node) { return }
  @entries[node] = Entry { deadline, size: @entries[node].size }
  @top = @insert(@top, node)
}

pub fn Deadlines.remove(edit self, node: NodeId) {
  if not @has(node) { return }
  @top = @without(@top, node)
  @entries[node].deadline = no_deadline
}

fn Deadlines.is_before(self, a: NodeId, b: NodeId) -> Bool {
  (@entries[a].deadline + @entries[a].size, a) < (@entries[b].deadline + @entries[b].size, b)
}

fn priority(node: NodeId) -> u64 { splitmix.mix(node) }

fn Deadlines.stretch(self, tree: NodeId?) -> Stretch {
  if tree is some(node) { @entries[node].subtree } else { Stretch {} }
}

// Gives a node new children, and returns it.
fn Deadlines.join(edit self, left: NodeId?, node: NodeId, right: NodeId?) -> NodeId {
  subtree = @stretch(left).followed_by(@entries[node].alone()).followed_by(@stretch(right))
  @entries[node] = Entry { ..@entries[node], left, right, subtree }
  node
}

fn Deadlines.insert(edit self, tree: NodeId?, node: NodeId) -> NodeId {
  if tree is some(at) and priority(at) > priority(node) {
    Entry { left, right, .. } = @entries[at]
    if @is_before(node, at) { return @join(@insert(left, node), at, right) }
    return @join(left, at, @insert(right, node))
  }

  (before, after) = @split(tree, node)
  @join(before, node, after)
}

// Splits a tree into what's before the node and what's after it.
fn Deadlines.split(edit self, tree: NodeId?, node: NodeId) -> (NodeId?, NodeId?) {
  at = tree else return (none, none)
  Entry { left, right, .. } = @entries[at]
  if @is_before(at, node) {
    (before, after) = @split(right, node)
    (@join(left, at, before), after)
  } else {
    (before, after) = @split(left, node)
    (before, @join(after, at, right))
  }
}

fn Deadlines.without(edit self, tree: NodeId?, node: NodeId) -> NodeId? {
  at = tree else panic("a queued node is in the tree")
  Entry { left, right, .. } = @entries[at]
  if at == node { return @merge(left, right) }
  if @is_before(node, at) { return @join(@without(left, node), at, right) }
  @join(left, at, @without(right, node))
}

fn Deadlines.merge(edit self, before: NodeId?, after: NodeId?) -> NodeId? {
  a = before else return after
  b = after else return before
  if priority(a) > priority(b) {
    @join(@entries[a].left, a, @merge(@entries[a].right, b))
  } else {
    @join(@merge(a, @entries[b].left), b, @entries[b].right)
  }
}
