// Finds the copies that can go two at a time: a copy, and a copy that it links straight to. The
// parent keeps the child by its link, and the child's bytes keep the parent's twin out of reach.
import ./layout { Layout }
import ./shape { NodeId, Shape }

// Returns the order of a layout that fits, less some such pairs, or none if no pair can go. What's
// left still fits, and may have more to spare.
pub fn drop_spare(shape: Shape, layout: Layout) -> List<NodeId>? {
  pieces = layout.pieces
  var copies = find_copies(shape, layout)
  uses = find_uses(shape, layout, copies)
  for use in uses {
    if edit copies[use.to] is some(copied) { copied = copied.including(use) }
  }

  var fates = List.filled(pieces.size, Fate.undecided)
  for use in reverse uses {
    (some(parent), some(child)) = (copies[use.from], copies[use.to]) else continue
    is_spare = parent.can_go_with_child(use.to, shape.sizes[pieces[use.to].node])
      and child.can_go_with_parent(use.from, shape.sizes[pieces[use.from].node])

    // A twin gains links that weren't counted here, so it has to stay for now.
    pair = [(use.from, parent.twin), (use.to, child.twin)]
    if is_spare
        and pair.all(((index, twin)) => fates[index] is :undecided and fates[twin] != :goes) {
      for (index, twin) in pair { (fates[index], fates[twin]) = (:goes, :stays) }
    }
  }

  if not fates.has(:goes) { return none }
  var order = List<NodeId>()
  for index, piece in pieces {
    if fates[index] != :goes { order.push(piece.node) }
  }

  order
}

type Fate = undecided | goes | stays

// A link that leads straight to a copy, in terms of the pieces' indexes. Without that copy, it
// would have to reach `fallback`, which is the copy's next twin or a stub, and is `excess` bytes
// too far.
data Use { from: Size, to: Size, fallback: Size, excess: Int }

// Returns them from the end of the file to its start.
fn find_uses(shape: Shape, layout: Layout, copies: [Copied?]) -> List<Use> {
  pieces = layout.pieces
  var found = List<Use>(), next_indexes = List<Size?>.filled(shape.node_count(), none)
  for from, piece in reverse pieces {
    for edge in shape.edges_of(piece.node) {
      to = next_indexes[edge.target] else panic("a link's target is placed after it")
      twin = copies[to]?.twin else continue
      deadline = piece.start + edge.width.reach
      if layout.promoted[from] or pieces[to].start > deadline { continue }

      var fallback = twin
      if not edge.is_in_lookup and edge.stub is some(node) and next_indexes[node] is some(stub) {
        fallback = min(twin, stub)
      }

      excess = pieces[fallback].start - shape.sizes[edge.target] - deadline
      found.push(Use { from, to, fallback, excess })
    }

    next_indexes[piece.node] = from
  }

  found
}

// Sums up the links that would overflow without a copy, so that a pair takes constant time.
data Copied {
  twin: Size,
  first_fallback: Int = Int.max_value(),
  last_user: Size = 0,
  excess: Int = 0,
  excess_before_last: Int = 0,  // This leaves out the last user's links.
}

// Has an item for each piece, which is none for a stub or an original.
fn find_copies(shape: Shape, layout: Layout) -> List<Copied?> {
  var copies = List<Copied?>.filled(layout.pieces.size, none)
  var next_indexes = List<Size?>.filled(shape.node_count(), none)
  for index, piece in reverse layout.pieces {
    if shape.is_stub(piece.node) { continue }
    copies[index] = replace(edit next_indexes[piece.node], index).map(twin => Copied { twin })
  }

  copies
}

// The last user has to be included first.
fn Copied.including(self, use: Use) -> Copied {
  if use.excess <= 0 { return self }
  Copied {
    twin: @twin,
    first_fallback: min(@first_fallback, use.fallback),
    last_user: max(@last_user, use.from),
    excess: max(@excess, use.excess),
    excess_before_last: max(
      @excess_before_last,
      if use.from < @last_user { use.excess } else { 0 },
    ),
  }
}

// The other copy's bytes only help a link that passes over them.
fn Copied.can_go_with_child(self, child: Size, bytes: Size) -> Bool {
  child < @first_fallback and @excess <= bytes
}

// The parent's own links go with it.
fn Copied.can_go_with_parent(self, parent: Size, bytes: Size) -> Bool {
  if @last_user == parent { return @excess_before_last <= bytes }
  @last_user < parent and @excess <= bytes
}
