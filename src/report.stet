// What the command tells its user. A link is named by its table and the position of its field
// there, as in `lookup+6 -> coverage`.
import ./font { Font }
import ./layout { Layout, Route }

fn link_name(source: Font, route: Route) -> Text {
  parent = source.tables[route.from.node]
  link = parent.links[route.link]
  "{parent.name}+{link.at} -> {source.tables[link.target].name}"
}

pub fn summary(source: Font, layout: Layout) -> Text {
  tables = source.tables.size.with_noun("table", "tables")
  "packed {tables} into {layout.size.with_noun("byte", "bytes")}\n"
}

// A line for each piece of the file, with its start, its size and its name.
pub fn map(source: Font, layout: Layout) -> Text {
  var text = ""
  for piece in layout.pieces {
    placed = source.tables[piece.node]
    text.add("{"{piece.start}".pad_start(10)} {"{placed.size}".pad_start(10)}  {placed.name}\n")
  }

  text
}

pub fn giving_up(source: Font, overflows: [Route]) -> Text {
  count = overflows.size.with_noun("link overflows", "links overflow")
  var text = "gave up, and wrote no file. In the best layout found, {count}:"
  for route in overflows {
    reach = source.tables[route.from.node].links[route.link].width.reach
    offset = route.offset()
    text.add(
      "\n  {link_name(source, route)} needs offset {offset}, which is {offset - reach} too far"
    )
  }

  text
}
