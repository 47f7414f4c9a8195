// Finds the tables that are equal: those with the same bytes and type field, whose offsets have the
// same places and widths, and lead to equal tables.
import ./font { Font, Link, Run, Table, TableId, TypeField }

// Whether equal tables' links also have to permit widening alike, with the same tag or with none.
pub type Tags = compared | ignored

// A table without its name, in which each link's target is a class of equal tables. Neighboring
// bytes are always one run, so the runs don't depend on how they were spelled.
data Contents { size: Size, runs: [Run], type_field: TypeField?, links: List<Link> }

fn Contents.of(original: Table, classes: [TableId], tags: Tags) -> Contents {
  links = original.links.map(link => Link {
    at: link.at,
    width: link.width,
    target: classes[link.target],
    tag: if tags is :compared { link.tag } else { none },
  })

  Contents { size: original.size, runs: original.runs, type_field: original.type_field, links }
}

// For each table, the first in the input that's equal to it, which may be itself.
pub fn first_equals(source: Font, tags: Tags) -> List<TableId> {
  classes = classify(source, tags)
  var firsts = List.filled(classes.size, font.root)
  for id, class in reverse classes { firsts[class] = TableId(id) }
  classes.map(class => firsts[class])
}

// For each table, its class, which is named by whichever of its tables was met first.
fn classify(source: Font, tags: Tags) -> List<TableId> {
  var classes = List.filled(source.tables.size, font.root), met = Map<Contents, TableId>()
  for id in source.children_first() {
    contents = Contents.of(source.tables[id], classes, tags)
    classes[id] = met.get_or_insert(contents, id)
  }

  classes
}
