// The nodes that a short offset is waiting for, each with a deadline: the last position at which it
// can start. They're queued by when they have to end, which meets every deadline if any order does.
//
// The queue is an AVL tree. Each entry sums up its subtree, so it takes logarithmic time to say how
// much can be put ahead of the queue without making anything late.
import ./shape { NodeId }

const no_deadline = Int.max_value() / 2

type Entry {
  deadline: Int,
  size: Size,
  left: NodeId? = none,
  right: NodeId? = none,
  height: Size = 0,
  subtree: Stretch = Stretch {},
  members: ProofOnly<List<NodeId>> = proof_only([]),  // The nodes of its subtree.
}

// Consecutive entries: their total size, and where the first must start for all to be in time.
type Stretch { size: Size = 0, deadline: Int = no_deadline }

fn Stretch.followed_by(self, next: Stretch) -> Stretch {
  Stretch { size: @size + next.size, deadline: min(@deadline, next.deadline - @size) }
}

fn Entry.alone(self) -> Stretch { Stretch { size: @size, deadline: @deadline } }

pub type Deadlines { entries: List<Entry>, top: NodeId? = none }
  claim is_tree(@entries, @top)
  claim every node: NodeId { is_in(@entries, @top, node) == has_deadline(@entries, node) }

spec fn has_deadline(entries: [Entry], node: Int) -> Bool {
  entries.get(node) is some(entry) and entry.deadline != no_deadline
}

pub spec fn Deadlines.is_queued(self, node: Int) -> Bool { has_deadline(@entries, node) }

pub fn Deadlines.new(sizes: [Size]) -> Deadlines {
  claim every node: NodeId { not result.is_queued(node) }

  Deadlines { entries: sizes.map(size => Entry { deadline: no_deadline, size }) }
}

pub fn Deadlines.has(self, node: NodeId) -> Bool { @entries[node].deadline != no_deadline }

pub fn Deadlines.is_late(self, node: NodeId, position: Size) -> Bool {
  position > @entries[node].deadline
}

pub fn Deadlines.total_size(self) -> Size { stretch(@entries, @top).size }

pub fn Deadlines.most_urgent(self) -> NodeId? {
  claim if result is some(urgent) { @is_queued(urgent) }

  leftmost(@entries, try @top)
}

// Whether the nodes that are more urgent are all still in time if this one goes at `position`.
pub fn Deadlines.can_go_first(self, node: NodeId, position: Size) -> Bool {
  var ahead = Stretch {}, below = @top
  while below is some(at) {
    entry = @entries[at]
    if is_before(@entries, at, node) {
      ahead = ahead.followed_by(stretch(@entries, entry.left)).followed_by(entry.alone())
      below = entry.right
    } else {
      below = entry.left
    }
  }

  position + @entries[node].size <= ahead.deadline
}

// A node that's already queued keeps its deadline, which came from an earlier parent.
pub fn Deadlines.add(edit self, node: NodeId, deadline: Size) {
  claim every other: NodeId {
    @is_queued(other) == (other == node or (old self).is_queued(other))
  }

  if @has(node) { return }
  @entries[node] = Entry { deadline, size: @entries[node].size }
  proof other_trees_stay(old @entries, @entries, @top)
  @top = insert(edit @entries, @top, node)
}

pub fn Deadlines.remove(edit self, node: NodeId) {
  claim every other: NodeId {
    @is_queued(other) == (other != node and (old self).is_queued(other))
  }

  if not @has(node) { return }
  @top = without(edit @entries, @top, node)
  spec relinked = @entries
  @entries[node].deadline = no_deadline
  proof other_trees_stay(relinked, @entries, @top)
}

fn is_before(entries: [Entry], a: NodeId, b: NodeId) -> Bool {
  (entries[a].deadline + entries[a].size, a) < (entries[b].deadline + entries[b].size, b)
}

fn stretch(entries: [Entry], tree: NodeId?) -> Stretch {
  if tree is some(node) { entries[node].subtree } else { Stretch {} }
}

fn height(entries: [Entry], tree: NodeId?) -> Size {
  claim result == height_of(entries, tree)

  if tree is some(node) { entries[node].height } else { 0 }
}

spec fn height_of(entries: [Entry], tree: NodeId?) -> Int {
  if tree is some(top) and top < entries.size { entries[top].height } else { 0 }
}

spec fn lean(entries: [Entry], left: NodeId?, right: NodeId?) -> Int {
  height_of(entries, right) - height_of(entries, left)
}

spec fn members(entries: [Entry], tree: NodeId?) -> [NodeId] {
  if tree is some(top) and top < entries.size { entries[top].members } else { [] }
}

spec fn is_in(entries: [Entry], tree: NodeId?, node: NodeId) -> Bool {
  members(entries, tree).has(node)
}

// Whether a node and two trees have nothing in common.
spec fn are_apart(entries: [Entry], left: NodeId?, node: NodeId, right: NodeId?) -> Bool {
  not is_in(entries, left, node)
    and not is_in(entries, right, node)
    and are_disjoint(entries, left, right)
}

spec fn are_disjoint(entries: [Entry], a: NodeId?, b: NodeId?) -> Bool {
  every node: NodeId { not (is_in(entries, a, node) and is_in(entries, b, node)) }
}

// Whether a tree now has just what two trees had, and one more node.
spec fn is_union(
  was: [Entry],
  now: [Entry],
  tree: NodeId,
  left: NodeId?,
  node: NodeId,
  right: NodeId?,
) -> Bool {
  every other: NodeId {
    is_in(now, tree, other)
      == (other == node or is_in(was, left, other) or is_in(was, right, other))
  }
}

// Whether the links from here reach each of its members once, and nothing else. The two sides of
// each entry differ in height by at most 1, so the whole height is logarithmic.
spec fn is_tree(entries: [Entry], tree: NodeId?) -> Bool {
  decreases members(entries, tree).size

  top = tree else return true
  entry = entries.get(top) else return false
  entry.members == members(entries, entry.left) + [top] + members(entries, entry.right)
    and are_apart(entries, entry.left, top, entry.right)
    and entry.height == 1 + max(height_of(entries, entry.left), height_of(entries, entry.right))
    and -1 <= lean(entries, entry.left, entry.right) <= 1
    and is_tree(entries, entry.left)
    and is_tree(entries, entry.right)
}

// Whether no deadline has changed, and only these nodes have new children.
spec fn only_relinks(was: [Entry], now: [Entry], nodes: [NodeId]) -> Bool {
  now.size == was.size and every node: NodeId {
    if node < was.size {
      now[node].deadline == was[node].deadline
        and (nodes.has(node) or identical(now[node], was[node]))
    }
  }
}

proof fn other_trees_stay(was: [Entry], now: [Entry], tree: NodeId?) {
  require is_tree(was, tree) and now.size == was.size
  require every node: NodeId {
    if is_in(was, tree, node) and node < was.size { identical(now[node], was[node]) }
  }

  decreases members(was, tree).size
  claim is_tree(now, tree) and members(now, tree) == members(was, tree)
  claim height_of(now, tree) == height_of(was, tree)

  if tree is some(top) {
    other_trees_stay(was, now, was[top].left)
    other_trees_stay(was, now, was[top].right)
  }
}

// Gives a node new children, and returns it.
fn join(edit entries: [Entry], left: NodeId?, node: NodeId, right: NodeId?) -> NodeId {
  proved require is_tree(entries, left)
    and is_tree(entries, right)
    and are_apart(entries, left, node, right)
  proved require -1 <= lean(entries, left, right) <= 1
  claim height_of(entries, node)
    == 1 + max(height_of(old entries, left), height_of(old entries, right))
  claim result == node and is_tree(entries, node) and only_relinks(old entries, entries, [node])
  claim is_union(old entries, entries, result, left, node, right)

  subtree =
    stretch(entries, left).followed_by(entries[node].alone()).followed_by(stretch(entries, right))
  spec joined = members(entries, left) + [node] + members(entries, right)
  entries[node] = Entry {
    ..entries[node],
    left,
    right,
    height: 1 + max(height(entries, left), height(entries, right)),
    subtree,
    members: proof_only(joined),
  }

  proof other_trees_stay(old entries, entries, left)
  proof other_trees_stay(old entries, entries, right)
  node
}

// Like `join`, but one side may be two higher than the other. It rotates them level, and returns
// the node that ends up on top.
fn join_level(edit entries: [Entry], left: NodeId?, node: NodeId, right: NodeId?) -> NodeId {
  proved require is_tree(entries, left)
    and is_tree(entries, right)
    and are_apart(entries, left, node, right)
  proved require -2 <= lean(entries, left, right) <= 2
  claim is_tree(entries, result) and only_relinks(old entries, entries, members(entries, result))
  claim is_union(old entries, entries, result, left, node, right)
  spec higher = max(height_of(old entries, left), height_of(old entries, right))
  claim height_of(entries, result) == higher + 1
    or (height_of(entries, result) == higher and lean(old entries, left, right).abs() == 2)

  if left is some(child) and height(entries, left) > height(entries, right) + 1 {
    Entry { left: outer, right: inner, .. } = entries[child]
    if inner is some(middle) and height(entries, inner) > height(entries, outer) {
      return raise(edit entries, outer, child, middle, node, right)
    }

    lowered = join(edit entries, inner, node, right)
    proof other_trees_stay(old entries, entries, outer)
    return join(edit entries, outer, child, lowered)
  }

  if right is some(child) and height(entries, right) > height(entries, left) + 1 {
    Entry { left: inner, right: outer, .. } = entries[child]
    if inner is some(middle) and height(entries, inner) > height(entries, outer) {
      return raise(edit entries, left, node, middle, child, outer)
    }

    lowered = join(edit entries, left, node, inner)
    proof other_trees_stay(old entries, entries, outer)
    return join(edit entries, lowered, child, outer)
  }

  join(edit entries, left, node, right)
}

// Joins three trees and the two nodes between them, with the middle tree's top above them all.
fn raise(
  edit entries: [Entry],
  first: NodeId?,
  before: NodeId,
  middle: NodeId,
  after: NodeId,
  last: NodeId?,
) -> NodeId {
  proved require is_tree(entries, first) and is_tree(entries, middle) and is_tree(entries, last)
  proved require are_apart(entries, first, before, middle)
    and are_apart(entries, middle, after, last)
  proved require are_apart(entries, first, before, last) and are_apart(entries, first, after, last)
  proved require before != after
  proved require lean(entries, first, middle) == 1 and lean(entries, last, middle) == 1
  claim is_tree(entries, result) and only_relinks(old entries, entries, [before, middle, after])
  claim height_of(entries, result) == height_of(old entries, middle) + 1
  claim every other: NodeId {
    is_in(entries, result, other)
      == (other == before
        or other == after
        or is_in(old entries, first, other)
        or is_in(old entries, middle, other)
        or is_in(old entries, last, other))
  }

  Entry { left, right, .. } = entries[middle]
  front = join(edit entries, first, before, left)
  proof other_trees_stay(old entries, entries, right)
  proof other_trees_stay(old entries, entries, last)
  spec halfway = entries
  back = join(edit entries, right, after, last)
  proof other_trees_stay(halfway, entries, front)
  join(edit entries, front, middle, back)
}

fn leftmost(entries: [Entry], tree: NodeId) -> NodeId {
  proved require is_tree(entries, tree)
  claim is_in(entries, tree, result)

  var node = tree
  while entries[node].left is some(left) {
    invariant every below in members(entries, node) { is_in(entries, tree, below) }

    node = left
  }

  node
}

fn insert(edit entries: [Entry], tree: NodeId?, node: NodeId) -> NodeId {
  proved require is_tree(entries, tree) and not is_in(entries, tree, node)
  claim is_tree(entries, result) and only_relinks(old entries, entries, members(entries, result))
  claim 0 <= height_of(entries, result) - height_of(old entries, tree) <= 1
  claim every other: NodeId {
    is_in(entries, result, other) == (other == node or is_in(old entries, tree, other))
  }

  at = tree else return join(edit entries, none, node, none)
  Entry { left, right, .. } = entries[at]
  if is_before(entries, node, at) {
    grown = insert(edit entries, left, node)
    proof other_trees_stay(old entries, entries, right)
    join_level(edit entries, grown, at, right)
  } else {
    grown = insert(edit entries, right, node)
    proof other_trees_stay(old entries, entries, left)
    join_level(edit entries, left, at, grown)
  }
}

fn without(edit entries: [Entry], tree: NodeId?, node: NodeId) -> NodeId? {
  proved require is_tree(entries, tree)
  claim is_tree(entries, result) and only_relinks(old entries, entries, members(old entries, tree))
  claim 0 <= height_of(old entries, tree) - height_of(entries, result) <= 1
  claim is_in(old entries, tree, node)
  claim every other: NodeId {
    is_in(entries, result, other) == (other != node and is_in(old entries, tree, other))
  }

  at = tree else panic("a queued node is in the tree")
  Entry { left, right, .. } = entries[at]
  if at == node {
    // The next node takes its place.
    next = leftmost(entries, right else return left)
    rest = without(edit entries, right, next)
    proof other_trees_stay(old entries, entries, left)
    join_level(edit entries, left, next, rest)
  } else if is_before(entries, node, at) {
    rest = without(edit entries, left, node)
    proof other_trees_stay(old entries, entries, right)
    join_level(edit entries, rest, at, right)
  } else {
    rest = without(edit entries, right, node)
    proof other_trees_stay(old entries, entries, left)
    join_level(edit entries, left, at, rest)
  }
}
