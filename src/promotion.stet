// Which of a layout's lookups are promoted. That follows from the order of the pieces, so the
// search only has to place the extension records.
part of layout

pub const record_size = 8

// Whether the piece at this index is a lookup that can't reach all of its targets, but can reach
// all of its records.
pub spec fn Layout.calls_for_promotion(self, shape: Shape, index: Int) -> Bool {
  edges = shape.links(@node_at(index))
  any edge in edges { not @reaches_next(index, edge, edge.target) } and every edge in edges {
    edge.is_in_lookup and edge.stub is some(record) and @reaches_next(index, edge, record)
  }
}

pub spec fn Layout.reaches_next(self, from: Int, edge: Edge, node: Int) -> Bool {
  @is_in_reach(from, edge, @next_index(node, from + 1))
}

pub spec fn Layout.has_right_promotions(self, shape: Shape) -> Bool {
  opaque

  every index in 0..@pieces.size { @is_promoted(index) == @calls_for_promotion(shape, index) }
}

fn Layout.find_promoted(self, shape: Shape) -> List<Bool> {
  claim result.size == @pieces.size
  claim every index in 0..@pieces.size { result[index] == @calls_for_promotion(shape, index) }

  var promoted = List.filled(@pieces.size, false)
  var next_starts = List<Size?>.filled(shape.node_count(), none)
  for index, piece in reverse @pieces {
    invariant @has_next_starts(index, next_starts)

    edges = shape.edges_of(piece.node)
    has_records = edges.all(edge => {
      edge.is_in_lookup and edge.stub is some(record) and piece.can_reach(edge, next_starts[record])
    })

    promoted[index] =
      has_records and edges.any(edge => not piece.can_reach(edge, next_starts[edge.target]))
    next_starts[piece.node] = piece.start
  }

  promoted
}

fn Piece.can_reach(self, edge: Edge, position: Size?) -> Bool {
  position is some(start) and start <= @start + edge.width.reach
}

// A promoted piece, and the first of its links that have the furthest target. That link would need
// `offset_if_plain` if the piece were plain, and the file lacked the records that only it uses.
pub data Promotion { index: Size, link: Size, offset_if_plain: Int }

pub fn Layout.promotions(self, shape: Shape) -> List<Promotion> {
  proved require @is_sound(shape)

  if not @promoted.has(true) { return [] }

  own_records = @count_owned(shape)
  var found = List<Promotion>(), next_starts = List<Size?>.filled(shape.node_count(), none)
  for index, piece in reverse @pieces {
    if @promoted[index] {
      starts = shape.edges_of(piece.node)
        .map(edge => next_starts[edge.target] else panic("a link's target is placed after it"))
      link = starts.find_max_by(start => start) else panic("a promoted lookup has a link")

      // That target is out of reach and the records aren't, so they all come before it.
      freed = record_size * own_records[index]
      found.push(Promotion { index, link, offset_if_plain: starts[link] - freed - piece.start })
    }

    next_starts[piece.node] = piece.start
  }

  found
}

// For each piece, counts those that only it leads to.
fn Layout.count_owned(self, shape: Shape) -> List<Int> {
  proved require @is_sound(shape)

  var counts = List.filled(@pieces.size, 0)
  for users in @users(shape) {
    if users is :only(from) { counts[from] += 1 }
  }

  counts
}

// The pieces whose links lead to a piece.
type Users = nobody | only(index: Size) | several

fn Layout.users(self, shape: Shape) -> List<Users> {
  proved require @is_sound(shape)

  var users = List.filled(@pieces.size, Users.nobody)
  var next_starts = List<Size?>.filled(shape.node_count(), none)
  var next_indexes = List<Size>.filled(shape.node_count(), @pieces.size)
  for index, piece in reverse @pieces {
    for edge in shape.edges_of(piece.node) {
      to = next_indexes[@destination(index, edge, next_starts).node]
      users[to] = if users[to] is :nobody or users[to] == :only(index) {
        :only(index)
      } else {
        :several
      }
    }

    next_starts[piece.node] = piece.start
    next_indexes[piece.node] = index
  }

  users
}
