// Finds the copies that can go two at a time: a copy, and a copy that it links straight to. The
// parent keeps the child by its link, and the child's bytes keep the parent's twin out of reach.
import ./layout { Layout }
import ./shape { NodeId, Shape }

// Returns the order of a layout that fits, less some such pairs, or none if no pair can go. What's
// left still fits, and may have more to spare.
pub fn drop_spare(shape: Shape, layout: Layout) -> List<NodeId>? {
  pieces = layout.pieces
  twins = layout.twins_of_copies(shape)
  uses = find_uses(shape, layout, twins)
  var dependents = List.filled(pieces.size, Dependents {})
  for use in uses { dependents[use.to] = dependents[use.to].including(use) }

  var fates = List.filled(pieces.size, Fate.undecided)
  for use in reverse uses {
    (some(parent_twin), some(child_twin)) = (twins[use.from], twins[use.to]) else continue
    is_spare = dependents[use.from].reach_without_child(use.to, shape.sizes[pieces[use.to].node])
      and dependents[use.to].reach_without_parent(use.from, shape.sizes[pieces[use.from].node])

    // A twin gains links that weren't counted here, so it has to stay for now.
    pair = [(use.from, parent_twin), (use.to, child_twin)]
    if is_spare
        and pair.all(((index, twin)) => fates[index] is :undecided and fates[twin] != :goes) {
      for (index, twin) in pair { (fates[index], fates[twin]) = (:goes, :stays) }
    }
  }

  if not fates.has(:goes) { return none }
  var order = List<NodeId>()
  for index, piece in pieces {
    if fates[index] != :goes { order.push(piece.node) }
  }

  order
}

type Fate = undecided | goes | stays

// A link that leads straight to a copy, in terms of the pieces' indexes. Without that copy, it
// would have to reach `fallback`, which is the copy's next twin or a stub, and is `excess` bytes
// too far.
data Use { from: Size, to: Size, fallback: Size, excess: Int }

// Returns them from the end of the file to its start.
fn find_uses(shape: Shape, layout: Layout, twins: [Size?]) -> List<Use> {
  pieces = layout.pieces
  var found = List<Use>(), next_indexes = List<Size?>.filled(shape.node_count(), none)
  for from, piece in reverse pieces {
    for edge in shape.edges_of(piece.node) {
      to = next_indexes[edge.target] else panic("a link's target is placed after it")
      twin = twins[to] else continue
      deadline = piece.start + edge.width.reach
      if layout.promoted[from] or pieces[to].start > deadline { continue }

      var fallback = twin
      if not edge.is_in_lookup and edge.stub is some(node) and next_indexes[node] is some(stub) {
        fallback = min(twin, stub)
      }

      excess = pieces[fallback].start - shape.sizes[edge.target] - deadline
      found.push(Use { from, to, fallback, excess })
    }

    next_indexes[piece.node] = from
  }

  found
}

// Sums up the links that would overflow without a copy, so that a pair takes constant time.
data Dependents {
  first_fallback: Int = Int.max_value(),
  last_user: Size = 0,
  excess: Int = 0,
  excess_before_last: Int = 0,  // This leaves out the last user's links.
}

// The last user has to be included first.
fn Dependents.including(self, use: Use) -> Dependents {
  if use.excess <= 0 { return self }
  Dependents {
    first_fallback: min(@first_fallback, use.fallback),
    last_user: max(@last_user, use.from),
    excess: max(@excess, use.excess),
    excess_before_last: max(
      @excess_before_last,
      if use.from < @last_user { use.excess } else { 0 },
    ),
  }
}

// Whether they'd all reach if the copy's child went too. Its bytes only help a link that passes
// over them.
fn Dependents.reach_without_child(self, child: Size, bytes: Size) -> Bool {
  child < @first_fallback and @excess <= bytes
}

// The parent's own links go with it.
fn Dependents.reach_without_parent(self, parent: Size, bytes: Size) -> Bool {
  if @last_user == parent { return @excess_before_last <= bytes }
  @last_user < parent and @excess <= bytes
}
