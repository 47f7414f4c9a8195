// Which of a layout's lookups are promoted. That follows from the order of the pieces, so the
// search only has to place the extension records.
part of layout

pub const record_size = 8

// Whether the piece at this index is a lookup that can't reach all of its targets, but can reach
// all of its records.
pub spec fn Layout.calls_for_promotion(self, shape: Shape, index: Int) -> Bool {
  edges = shape.links(@node_at(index))
  any edge in edges { not @reaches_next(index, edge, edge.target) } and every edge in edges {
    edge.is_in_lookup and edge.stub is some(record) and @reaches_next(index, edge, record)
  }
}

pub spec fn Layout.reaches_next(self, from: Int, edge: Edge, node: Int) -> Bool {
  @is_in_reach(from, edge, @next_index(node, from + 1))
}

pub spec fn Layout.has_right_promotions(self, shape: Shape) -> Bool {
  opaque

  every index in 0..@pieces.size { @is_promoted(index) == @calls_for_promotion(shape, index) }
}

fn Layout.find_promoted(self, shape: Shape) -> List<Bool> {
  claim result.size == @pieces.size
  claim every index in 0..@pieces.size { result[index] == @calls_for_promotion(shape, index) }

  var promoted = List.filled(@pieces.size, false)
  var next_starts = List<Size?>.filled(shape.node_count(), none)
  for index, piece in reverse @pieces {
    invariant @has_next_starts(index, next_starts)

    edges = shape.edges_of(piece.node)
    has_records = edges.all(edge => {
      edge.is_in_lookup and edge.stub is some(record) and piece.can_reach(edge, next_starts[record])
    })

    promoted[index] =
      has_records and edges.any(edge => not piece.can_reach(edge, next_starts[edge.target]))
    next_starts[piece.node] = piece.start
  }

  promoted
}

fn Piece.can_reach(self, edge: Edge, position: Size?) -> Bool {
  position is some(start) and start <= @start + edge.width.reach
}

pub spec fn Layout.leads_to(self, shape: Shape, from: Int, to: Int) -> Bool {
  any edge in shape.links(@node_at(from)) { @follow(from, edge) == to }
}

pub spec fn Layout.is_only_user(self, shape: Shape, from: Int, to: Int) -> Bool {
  @leads_to(shape, from, to)
    and every other in 0..@pieces.size { other == from or not @leads_to(shape, other, to) }
}

// How far it would be from a promoted piece to the next piece of an edge's target, without the
// records between them that only it uses.
pub spec fn Layout.offset_if_plain(self, shape: Shape, from: Int, edge: Edge) -> Int {
  to = @next_index(edge.target, from + 1)
  own_records = range_list(0, to).count(index => @is_only_user(shape, from, index))
  @start_at(to) - 8 * own_records - @start_at(from)
}

// Whether the piece has a link that wouldn't fit in 16 bits if it were left plain.
pub spec fn Layout.needs_promotion(self, shape: Shape, from: Int) -> Bool {
  opaque

  any edge in shape.links(@node_at(from)) { @offset_if_plain(shape, from, edge) >= 1 << 16 }
}

pub spec fn Layout.needs_its_promotions(self, shape: Shape) -> Bool {
  opaque

  every from in 0..@pieces.size {
    if @is_promoted(from) { @needs_promotion(shape, from) }
  }
}

// A promoted piece, and the first of its links that have the furthest target. That link would need
// `offset_if_plain` if the piece were plain, and the file lacked the records that only it uses.
// `records` has the start of each link's record.
pub data Promotion { index: Size, link: Size, offset_if_plain: Int, records: List<Size> }

// Whether the promotion's link would need at least the offset that it says.
pub spec fn Layout.bears_out(self, shape: Shape, promotion: Promotion) -> Bool {
  opaque

  shape.links(@node_at(promotion.index)).get(promotion.link) is some(edge)
    and promotion.offset_if_plain <= @offset_if_plain(shape, promotion.index, edge)
}

// Returns them in the order of the file.
pub fn Layout.promotions(self, shape: Shape) -> List<Promotion> {
  proved require @is_sound(shape)
  claim every index in 0..@pieces.size {
    @is_promoted(index) == any each in result { each.index == index }
  }

  claim every each in result { @bears_out(shape, each) }

  if not @promoted.has(true) { return [] }

  own_records = @count_owned(shape)
  var found = List<Promotion>(), next_starts = List<Size?>.filled(shape.node_count(), none)
  for index, piece in reverse @pieces {
    invariant @has_next_starts(index, next_starts)
    invariant every each in found { @is_promoted(each.index) and @bears_out(shape, each) }

    if @promoted[index] {
      edges = shape.edges_of(piece.node)
      starts =
        edges.map(edge => next_starts[edge.target] else panic("a link's target is placed after it"))
      link = starts.find_max_by(start => start) else panic("a promoted lookup has a link")

      // That target is out of reach and the records aren't, so they all come before it.
      freed = record_size * own_records[index]
      spec to = @next_index(edges[link].target, index + 1)
      prove range_list(0, to).count(each => @is_only_user(shape, index, each)) <= own_records[index]
      records = edges.map(edge => @destination(index, edge, next_starts).start)
      found.push(Promotion {
        index,
        link,
        offset_if_plain: starts[link] - freed - piece.start,
        records,
      })
    }

    next_starts[piece.node] = piece.start
  }

  found.reverse()
  found
}

// For each piece, counts those that only it leads to.
fn Layout.count_owned(self, shape: Shape) -> List<Int> {
  proved require @is_sound(shape)
  claim result.size == @pieces.size
  claim every from in 0..@pieces.size {
    result[from] == range_list(0, @pieces.size).count(to => @is_only_user(shape, from, to))
  }

  var counts = List.filled(@pieces.size, 0)
  for done, users in @users(shape) {
    invariant every from in 0..@pieces.size {
      counts[from] == range_list(0, done).count(to => @is_only_user(shape, from, to))
    }

    if users is :only(from) { counts[from] += 1 }
  }

  counts
}

// The pieces whose links lead to a piece.
type Users = nobody | only(index: Size) | several

// Whether these are the users of the piece at `to`, among the pieces from `first` on.
spec fn Layout.are_users(self, shape: Shape, first: Int, to: Int, users: Users) -> Bool {
  match users {
    :nobody => every from in first..@pieces.size { not @leads_to(shape, from, to) }
    :only(user) => first <= user < @pieces.size
      and every from in first..@pieces.size { @leads_to(shape, from, to) == (from == user) }
      and @leads_to(shape, user, to)
    :several => every from in 0..@pieces.size { not @is_only_user(shape, from, to) }
  }
}

fn Users.including(self, index: Size) -> Users {
  if self is :nobody or self == :only(index) { :only(index) } else { :several }
}

fn Layout.users(self, shape: Shape) -> List<Users> {
  proved require @is_sound(shape)
  claim result.size == @pieces.size
  claim every to, users in result { @are_users(shape, 0, to, users) }

  var users = List.filled(@pieces.size, Users.nobody)
  var next_starts = List<Size?>.filled(shape.node_count(), none)
  var next_indexes = List<Size>.filled(shape.node_count(), @pieces.size)
  for index, piece in reverse @pieces {
    invariant every node, next in next_indexes { next == @next_index(node, index) }
    invariant every to in 0..users.size { @are_users(shape, index, to, users[to]) }

    spec before = users
    edges = shape.edges_of(piece.node)
    for done, edge in edges {
      invariant every to in 0..users.size {
        is_used = any i in 0..done { @follow(index, edges[i]) == to }
        users[to] == if is_used { before[to].including(index) } else { before[to] }
      }

      to = next_indexes[@destination(index, edge, next_starts).node]
      users[to] = users[to].including(index)
    }

    next_starts[piece.node] = piece.start
    next_indexes[piece.node] = index
  }

  users
}
