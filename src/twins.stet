// Which pieces are copies. A piece's twin is the next piece of the same node. The last piece of a
// table has none, and counts as the original. The others are its copies.
part of layout

// Returns the index of each piece's twin.
fn Layout.next_twins(self, shape: Shape) -> List<Size?> {
  claim result.size == @pieces.size
  claim every index in 0..@pieces.size { @is_next(@node_at(index), index + 1, result[index]) }

  var next_indexes = List<Size?>.filled(shape.node_count(), none)
  var twins = List<Size?>.filled(@pieces.size, none)
  for index, piece in reverse @pieces {
    invariant every node in 0..next_indexes.size { @is_next(node, index, next_indexes[node]) }

    twins[index] = replace(edit next_indexes[piece.node], index)
  }

  twins
}

// Whether `found` is the index of the node's first piece from `from` on, or none if it has none.
spec fn Layout.is_next(self, node: Int, from: Int, found: Size?) -> Bool {
  next = @next_index(node, from)
  if next < @pieces.size { found == next } else { found is none }
}

// Returns the index of each copy's twin, and none for the other pieces. A stub or a record is never
// a copy, even if there's another like it.
pub fn Layout.twins_of_copies(self, shape: Shape) -> List<Size?> {
  var twins = @next_twins(shape)
  for index, piece in @pieces {
    if shape.is_stub(piece.node) { twins[index] = none }
  }

  twins
}
