// What the command tells its user. A link is named by its table and the position of its field
// there, as in `lookup+6 -> coverage`.
import ./font { Font }
import ./layout { Layout, Route }
import ./merge { Merging }
import ./repairs { Copied, Promoted, Reordered, Repair, Widened }
import ./search { Solution }
import ./shape { NodeId, Shape }

fn link_name(source: Font, shape: Shape, route: Route) -> Text {
  parent = shape.contents(source, route.from.node)
  link = parent.links[route.link]
  "{parent.name}+{link.at} -> {source.tables[link.target].name}"
}

pub fn merge_lines(merging: Merging) -> Text {
  match merging {
    :not_asked_for | :no_repeats => ""
    :done(merges) => merges.map(each => "merged: {each.gone} into {each.kept}\n").join("")
    :skipped => "merging skipped: no packing was found for the merged font\n"
  }
}

// A line for each repair, in the order of the file.
pub fn explanation(source: Font, shape: Shape, solution: Solution) -> Text {
  proved require solution.layout.is_sound(shape)

  if solution.first_overflows.is_empty() { return "the first order fits\n" }
  var text = "in the first order, {count_overflows(solution.first_overflows.size)}\n"

  for repair in repairs.list(shape, solution) { text.add("{explain(source, shape, repair)}\n") }
  text
}

fn explain(source: Font, shape: Shape, repair: Repair) -> Text {
  match repair {
    :reordered(Reordered { route, offset_before }) =>
      "reordered: {link_name(source, shape, route)} needed offset {offset_before}, "
        + "and now has {route.offset()}"
    :copied(Copied { route, link_count, offset_without }) =>
      "copied: {link_name(source, shape, route)} would need offset {offset_without}, "
        + "so a copy at {route.to.start} serves {counted(link_count, "link", "links")}"
    :widened(Widened { route, offset_without }) =>
      "widened: {link_name(source, shape, route)} would need offset {offset_without}, "
        + "so it goes through a stub at {route.to.start}"
    :promoted(Promoted { route, link_count, offset_without }) =>
      "promoted: {link_name(source, shape, route)} would need offset {offset_without}, "
        + "so the lookup at {route.from.start} is an extension with "
        + counted(link_count, "link", "links")
  }
}

fn count_overflows(count: Int) -> Text { counted(count, "link overflows", "links overflow") }

pub fn summary(source: Font, layout: Layout) -> Text {
  tables = counted(source.tables.size, "table", "tables")
  "packed {tables} into {counted(layout.size, "byte", "bytes")}\n"
}

// A line for each piece of the file, with its start, its size and its name.
pub fn map(source: Font, shape: Shape, layout: Layout) -> Text {
  twins = layout.twins_of_copies(shape)
  var text = ""
  for index, piece in layout.pieces {
    note = if twins[index] is none { "" } else { " (copy)" }
    text.add("{column(piece.start)} {column(shape.sizes[piece.node])}  ")
    text.add("{shape.contents(source, piece.node).name}{note}\n")
  }

  text
}

fn column(number: Int) -> Text { "{number}".pad_start(10) }

// A link that overflows in several copies of its table is named once.
pub fn giving_up(source: Font, shape: Shape, overflows: [Route]) -> Text {
  var named = Set<(NodeId, Size)>(), lines = ""
  for route in overflows {
    if not named.add((route.from.node, route.link)) { continue }
    excess = route.to.start - route.deadline(shape)
    lines.add(
      "\n  {link_name(source, shape, route)} needs offset {route.offset()}, which is {excess} too far"
    )
  }

  "gave up, and wrote no file. In the best layout found, {count_overflows(named.size)}:{lines}"
}

// Unlike `with_noun`, this puts no commas in the number, so that scripts can read it.
fn counted(count: Int, one: Str, many: Str) -> Text {
  "{count} {if count == 1 { one } else { many }}"
}
