// The nodes that a short offset is waiting for, each with a deadline: the last position at which it
// can start. They're queued by when they have to end, which meets every deadline if any order does.
//
// The queue is a treap. Each entry sums up its subtree, so it takes logarithmic time to say how
// much can be put ahead of the queue without making anything late.
import splitmix
import ./shape { NodeId }

const no_deadline = Int.max_value() / 2

type Entry {
  deadline: Int,
  size: Size,
  left: NodeId? = none,
  right: NodeId? = none,
  height: Size = 0,
  subtree: Stretch = Stretch {},
  members: ProofOnly<List<NodeId>> = proof_only([]),  // The nodes of its subtree.
}

// Consecutive entries: their total size, and where the first must start for all to be in time.
type Stretch { size: Size = 0, deadline: Int = no_deadline }

fn Stretch.followed_by(self, next: Stretch) -> Stretch {
  Stretch { size: @size + next.size, deadline: min(@deadline, next.deadline - @size) }
}

fn Entry.alone(self) -> Stretch { Stretch { size: @size, deadline: @deadline } }

pub type Deadlines { entries: List<Entry>, top: NodeId? = none }
  claim is_tree(@entries, @top)
  claim every node: NodeId { is_in(@entries, @top, node) == has_deadline(@entries, node) }

spec fn has_deadline(entries: [Entry], node: Int) -> Bool {
  entries.get(node) is some(entry) and entry.deadline != no_deadline
}

pub spec fn Deadlines.is_queued(self, node: Int) -> Bool { has_deadline(@entries, node) }

pub fn Deadlines.new(sizes: [Size]) -> Deadlines {
  claim every node: NodeId { not result.is_queued(node) }

  Deadlines { entries: sizes.map(size => Entry { deadline: no_deadline, size }) }
}

pub fn Deadlines.has(self, node: NodeId) -> Bool { @entries[node].deadline != no_deadline }

pub fn Deadlines.total_size(self) -> Size { stretch(@entries, @top).size }

pub fn Deadlines.most_urgent(self) -> NodeId? {
  claim if result is some(urgent) { @is_queued(urgent) }

  var node = try @top
  while @entries[node].left is some(left) {
    invariant is_tree(@entries, node)
    invariant every below in members(@entries, node) { @is_queued(below) }

    node = left
  }

  node
}

// Whether the nodes that are more urgent are all still in time if this one goes at `position`.
pub fn Deadlines.can_go_first(self, node: NodeId, position: Size) -> Bool {
  var ahead = Stretch {}, below = @top
  while below is some(at) {
    entry = @entries[at]
    if is_before(@entries, at, node) {
      ahead = ahead.followed_by(stretch(@entries, entry.left)).followed_by(entry.alone())
      below = entry.right
    } else {
      below = entry.left
    }
  }

  position + @entries[node].size <= ahead.deadline
}

// A node that's already queued keeps its deadline, which came from an earlier parent.
pub fn Deadlines.add(edit self, node: NodeId, deadline: Size) {
  claim every other: NodeId {
    @is_queued(other) == (other == node or (old self).is_queued(other))
  }

  if @has(node) { return }
  @entries[node] = Entry { deadline, size: @entries[node].size }
  proof other_trees_stay(old @entries, @entries, @top)
  @top = insert(edit @entries, @top, node)
}

pub fn Deadlines.remove(edit self, node: NodeId) {
  claim every other: NodeId {
    @is_queued(other) == (other != node and (old self).is_queued(other))
  }

  if not @has(node) { return }
  @top = without(edit @entries, @top, node)
  spec relinked = @entries
  @entries[node].deadline = no_deadline
  proof other_trees_stay(relinked, @entries, @top)
}

fn is_before(entries: [Entry], a: NodeId, b: NodeId) -> Bool {
  (entries[a].deadline + entries[a].size, a) < (entries[b].deadline + entries[b].size, b)
}

fn priority(node: NodeId) -> u64 { splitmix.mix(node) }

fn stretch(entries: [Entry], tree: NodeId?) -> Stretch {
  if tree is some(node) { entries[node].subtree } else { Stretch {} }
}

fn height(entries: [Entry], tree: NodeId?) -> Size {
  claim result == height_of(entries, tree)

  if tree is some(node) { entries[node].height } else { 0 }
}

spec fn height_of(entries: [Entry], tree: NodeId?) -> Int {
  if tree is some(top) and top < entries.size { entries[top].height } else { 0 }
}

spec fn lean(entries: [Entry], left: NodeId?, right: NodeId?) -> Int {
  height_of(entries, right) - height_of(entries, left)
}

spec fn members(entries: [Entry], tree: NodeId?) -> [NodeId] {
  if tree is some(top) and top < entries.size { entries[top].members } else { [] }
}

spec fn is_in(entries: [Entry], tree: NodeId?, node: NodeId) -> Bool {
  members(entries, tree).has(node)
}

// Whether a node and two trees have nothing in common.
spec fn are_apart(entries: [Entry], left: NodeId?, node: NodeId, right: NodeId?) -> Bool {
  not is_in(entries, left, node)
    and not is_in(entries, right, node)
    and are_disjoint(entries, left, right)
}

spec fn are_disjoint(entries: [Entry], a: NodeId?, b: NodeId?) -> Bool {
  every node: NodeId { not (is_in(entries, a, node) and is_in(entries, b, node)) }
}

// Whether the links from here reach each of its members once, and nothing else. The two sides of
// each entry differ in height by at most 1, so the whole height is logarithmic.
spec fn is_tree(entries: [Entry], tree: NodeId?) -> Bool {
  decreases members(entries, tree).size

  top = tree else return true
  entry = entries.get(top) else return false
  entry.members == members(entries, entry.left) + [top] + members(entries, entry.right)
    and are_apart(entries, entry.left, top, entry.right)
    and entry.height == 1 + max(height_of(entries, entry.left), height_of(entries, entry.right))
    and -1 <= lean(entries, entry.left, entry.right) <= 1
    and is_tree(entries, entry.left)
    and is_tree(entries, entry.right)
}

// Whether no deadline has changed, and only these nodes have new children.
spec fn only_relinks(was: [Entry], now: [Entry], nodes: [NodeId]) -> Bool {
  now.size == was.size and every node: NodeId {
    if node < was.size {
      now[node].deadline == was[node].deadline
        and (nodes.has(node) or identical(now[node], was[node]))
    }
  }
}

proof fn other_trees_stay(was: [Entry], now: [Entry], tree: NodeId?) {
  require is_tree(was, tree) and now.size == was.size
  require every node: NodeId {
    if is_in(was, tree, node) and node < was.size { identical(now[node], was[node]) }
  }

  decreases members(was, tree).size
  claim is_tree(now, tree) and members(now, tree) == members(was, tree)
  claim height_of(now, tree) == height_of(was, tree)

  if tree is some(top) {
    other_trees_stay(was, now, was[top].left)
    other_trees_stay(was, now, was[top].right)
  }
}

// Gives a node new children, and returns it.
fn join(edit entries: [Entry], left: NodeId?, node: NodeId, right: NodeId?) -> NodeId {
  proved require is_tree(entries, left)
    and is_tree(entries, right)
    and are_apart(entries, left, node, right)
  proved require -1 <= lean(entries, left, right) <= 1
  claim height_of(entries, node)
    == 1 + max(height_of(old entries, left), height_of(old entries, right))
  claim result == node and is_tree(entries, node) and only_relinks(old entries, entries, [node])
  claim members(entries, node) == members(old entries, left) + [node] + members(old entries, right)

  subtree =
    stretch(entries, left).followed_by(entries[node].alone()).followed_by(stretch(entries, right))
  spec joined = members(entries, left) + [node] + members(entries, right)
  entries[node] = Entry {
    ..entries[node],
    left,
    right,
    height: 1 + max(height(entries, left), height(entries, right)),
    subtree,
    members: proof_only(joined),
  }

  proof other_trees_stay(old entries, entries, left)
  proof other_trees_stay(old entries, entries, right)
  node
}

fn insert(edit entries: [Entry], tree: NodeId?, node: NodeId) -> NodeId {
  proved require is_tree(entries, tree) and not is_in(entries, tree, node)
  claim is_tree(entries, result) and only_relinks(old entries, entries, members(entries, result))
  claim every other: NodeId {
    is_in(entries, result, other) == (other == node or is_in(old entries, tree, other))
  }

  if tree is some(at) and priority(at) > priority(node) {
    Entry { left, right, .. } = entries[at]
    if is_before(entries, node, at) {
      grown = insert(edit entries, left, node)
      proof other_trees_stay(old entries, entries, right)
      return join(edit entries, grown, at, right)
    }

    grown = insert(edit entries, right, node)
    proof other_trees_stay(old entries, entries, left)
    return join(edit entries, left, at, grown)
  }

  (before, after) = split(edit entries, tree, node)
  join(edit entries, before, node, after)
}

// Splits a tree into what's before the node and what's after it.
fn split(edit entries: [Entry], tree: NodeId?, node: NodeId) -> (NodeId?, NodeId?) {
  proved require is_tree(entries, tree)
  claim is_tree(entries, result.0)
    and is_tree(entries, result.1)
    and are_disjoint(entries, result.0, result.1)
  claim only_relinks(old entries, entries, members(old entries, tree))
  claim every other: NodeId {
    is_in(old entries, tree, other)
      == (is_in(entries, result.0, other) or is_in(entries, result.1, other))
  }

  at = tree else return (none, none)
  Entry { left, right, .. } = entries[at]
  if is_before(entries, at, node) {
    (before, after) = split(edit entries, right, node)
    proof other_trees_stay(old entries, entries, left)
    spec halves = entries
    joined = join(edit entries, left, at, before)
    proof other_trees_stay(halves, entries, after)
    (joined, after)
  } else {
    (before, after) = split(edit entries, left, node)
    proof other_trees_stay(old entries, entries, right)
    spec halves = entries
    joined = join(edit entries, after, at, right)
    proof other_trees_stay(halves, entries, before)
    (before, joined)
  }
}

fn without(edit entries: [Entry], tree: NodeId?, node: NodeId) -> NodeId? {
  proved require is_tree(entries, tree)
  claim is_tree(entries, result) and only_relinks(old entries, entries, members(old entries, tree))
  claim is_in(old entries, tree, node)
  claim every other: NodeId {
    is_in(entries, result, other) == (other != node and is_in(old entries, tree, other))
  }

  at = tree else panic("a queued node is in the tree")
  Entry { left, right, .. } = entries[at]
  if at == node { return merge(edit entries, left, right) }
  if is_before(entries, node, at) {
    rest = without(edit entries, left, node)
    proof other_trees_stay(old entries, entries, right)
    join(edit entries, rest, at, right)
  } else {
    rest = without(edit entries, right, node)
    proof other_trees_stay(old entries, entries, left)
    join(edit entries, left, at, rest)
  }
}

fn merge(edit entries: [Entry], before: NodeId?, after: NodeId?) -> NodeId? {
  proved require is_tree(entries, before)
    and is_tree(entries, after)
    and are_disjoint(entries, before, after)
  claim is_tree(entries, result) and only_relinks(old entries, entries, members(entries, result))
  claim every node: NodeId {
    is_in(entries, result, node)
      == (is_in(old entries, before, node) or is_in(old entries, after, node))
  }

  a = before else return after
  b = after else return before
  if priority(a) > priority(b) {
    Entry { left, right, .. } = entries[a]
    rest = merge(edit entries, right, b)
    proof other_trees_stay(old entries, entries, left)
    join(edit entries, left, a, rest)
  } else {
    Entry { left, right, .. } = entries[b]
    rest = merge(edit entries, a, left)
    proof other_trees_stay(old entries, entries, right)
    join(edit entries, rest, b, right)
  }
}
