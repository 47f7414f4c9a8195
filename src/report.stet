// What the command tells its user. A link is named by its table and the position of its field
// there, as in `lookup+6 -> coverage`.
import ./font { Font }
import ./layout { Layout, Route }
import ./search { Fit }
import ./shape { NodeId, Shape }

fn link_name(source: Font, route: Route) -> Text {
  parent = source.tables[route.from.node]
  link = parent.links[route.link]
  "{parent.name}+{link.at} -> {source.tables[link.target].name}"
}

// A line for each repair, in the order of the file.
pub fn repairs(source: Font, shape: Shape, fit: Fit) -> Text {
  if fit.repaired.is_empty() { return "the first order fits\n" }
  var text = "in the first order, {count_overflows(fit.repaired)}\n"

  var first_offsets = Map.of(fit.repaired, route => ((route.from.node, route.link), route.offset()))
  for route in fit.layout.routes(shape) {
    if first_offsets.swap_remove((route.from.node, route.link)) is some(before) {
      text.add("reordered: {link_name(source, route)} needed offset {before}, ")
      text.add("and now has {route.offset()}\n")
    }
  }

  text
}

fn count_overflows(overflows: [Route]) -> Text {
  counted(overflows.size, "link overflows", "links overflow")
}

pub fn summary(source: Font, layout: Layout) -> Text {
  tables = counted(source.tables.size, "table", "tables")
  "packed {tables} into {counted(layout.size, "byte", "bytes")}\n"
}

// A line for each piece of the file, with its start, its size and its name.
pub fn map(source: Font, layout: Layout) -> Text {
  var text = ""
  for piece in layout.pieces {
    placed = source.tables[piece.node]
    text.add("{"{piece.start}".pad_start(10)} {"{placed.size}".pad_start(10)}  {placed.name}\n")
  }

  text
}

pub fn giving_up(source: Font, overflows: [Route]) -> Text {
  var text = "gave up, and wrote no file. In the best layout found, {count_overflows(overflows)}:"
  for route in overflows {
    reach = source.tables[route.from.node].links[route.link].width.reach
    offset = route.offset()
    text.add(
      "\n  {link_name(source, route)} needs offset {offset}, which is {offset - reach} too far"
    )
  }

  text
}

// Unlike `with_noun`, this puts no commas in the number, so that scripts can read it.
fn counted(count: Int, one: Str, many: Str) -> Text {
  "{count} {if count == 1 { one } else { many }}"
}
