// Works out how a layout differs from the first order, and why it has to. The reasons come from the
// finished layout and not from the search's history, so they can be checked against the file.
import ./layout { Layout, Piece, Route }
import ./search { Solution }
import ./shape { Shape }

pub type Repair = reordered(Reordered) | copied(Copied) | widened(Widened) | promoted(Promoted)

// A link that overflowed in the first order, and now reaches with no other help.
pub data Reordered { route: Route, offset_before: Int }

// The copy is `route.to`. Of the links that use it, `route` is the one that can wait least, and it
// would need `offset_without` to reach the next piece of the same table if the copy were gone.
pub data Copied { route: Route, link_count: Int, offset_without: Int }

// The stub is `route.to`, and `offset_without` is how far it would be to the table itself. That
// only counts the stub's own bytes if another link uses it too.
pub data Widened { route: Route, offset_without: Int }

// The lookup is `route.from`. If it were plain, `route` is the first of its links that would need
// the most, which is `offset_without`.
pub data Promoted { route: Route, link_count: Int, offset_without: Int }

// Returns the repairs in the order of the file, by the links that they're for.
pub fn list(shape: Shape, solution: Solution) -> List<Repair> {
  proved require solution.layout.is_sound(shape)

  routes = solution.layout.routes(shape)
  copies = explain_copies(shape, solution.layout, routes)
  promotions =
    Map.of(solution.layout.promotions(shape), each => (solution.layout.pieces[each.index], each))
  offsets_before =
    Map.of(solution.first_overflows, route => ((route.from.node, route.link), route.offset()))

  var stub_targets = Map<Piece, Size>(), stub_users = Map<Piece, Int>()
  for route in routes {
    if shape.is_stub(route.to.node) { stub_users.increment(route.to) }
    if shape.is_stub(route.from.node) { stub_targets[route.from] = route.to.start }
  }

  var repairs = List<Repair>()
  for route in routes {
    if promotions.get(route.from) is some(promotion) {
      if route.link != promotion.link { continue }
      link_count = shape.edges_of(route.from.node).size
      repairs.push(:promoted(Promoted {
        route,
        link_count,
        offset_without: promotion.offset_if_plain,
      }))
    } else if stub_targets.get(route.to) is some(start) {
      freed = if stub_users.get(route.to) == 1 { shape.sizes[route.to.node] } else { 0 }
      repairs.push(:widened(Widened { route, offset_without: start - freed - route.from.start }))
    } else if copies.get(route.to) is some(copied) {
      if copied.route == route { repairs.push(:copied(copied)) }
    } else if offsets_before.get((route.from.node, route.link)) is some(offset_before) {
      if not copies.has(route.from) { repairs.push(:reordered(Reordered { route, offset_before })) }
    }
  }

  repairs
}

fn explain_copies(shape: Shape, layout: Layout, routes: [Route]) -> Map<Piece, Copied> {
  var twin_starts = Map<Piece, Size>()
  for index, twin in layout.twins_of_copies(shape) {
    if twin is some(next) {
      twin_starts[layout.pieces[index]] = layout.pieces[next].start
    }
  }

  var copies = Map<Piece, Copied>()
  for route in routes {
    twin_start = twin_starts.get(route.to) else continue
    offset_without = twin_start - shape.sizes[route.to.node] - route.from.start
    edit copied = copies.get_or_insert(route.to, Copied { route, link_count: 0, offset_without })
    copied.link_count += 1
    if route.deadline(shape) < copied.route.deadline(shape) {
      copied = Copied { ..copied, route, offset_without }
    }
  }

  copies
}
