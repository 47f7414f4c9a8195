// Finds the tables that are equal: those with the same bytes and type field, whose offsets have the
// same places and widths, and lead to equal tables.
import ./font { Font, Link, Run, Table, TableId, TypeField, position_of }

// Whether equal tables' links also have to permit widening alike, with the same tag or with none.
pub type Tags = compared | ignored

pub spec fn are_equal(source: Font, tags: Tags, a: Int, b: Int) -> Bool {
  decreases source.tables.size - (source.depths.get(a) else 0)

  one = source.tables.get(a) else return false
  other = source.tables.get(b) else return false
  one.is_like(other) and every i, link in one.links {
    (tags is :ignored or link.tag == other.links[i].tag)
      and are_equal(source, tags, link.target, other.links[i].target)
  }
}

// Two tables have the same first just if they're equal, and it's the first of those that do.
pub spec fn are_firsts(source: Font, tags: Tags, firsts: [TableId]) -> Bool {
  opaque

  firsts.size == source.tables.size
    and every id, first in firsts { first <= id and firsts[first] == first }
    and every a in 0..firsts.size {
      every b in 0..firsts.size { (firsts[a] == firsts[b]) == are_equal(source, tags, a, b) }
    }
}

// A table without its name, in which each link's target is a class of equal tables. Neighboring
// bytes are always one run, so the runs don't depend on how they were spelled.
data Contents { size: Size, runs: [Run], type_field: TypeField?, links: List<Link> }

fn Contents.of(original: Table, classes: [TableId], tags: Tags) -> Contents {
  claim result.describes(original, classes, tags)

  links = original.links.map(link => Link {
    at: link.at,
    width: link.width,
    target: classes[link.target],
    tag: if tags is :compared { link.tag } else { none },
  })

  Contents { size: original.size, runs: original.runs, type_field: original.type_field, links }
}

spec fn Contents.describes(self, original: Table, classes: [TableId], tags: Tags) -> Bool {
  @size == original.size
    and @runs == original.runs
    and @type_field == original.type_field
    and @links.size == original.links.size
    and every i, link in original.links {
      @links[i].at == link.at
        and @links[i].width == link.width
        and classes.get(link.target) == @links[i].target
        and if tags is :compared { @links[i].tag == link.tag } else { @links[i].tag is none }
    }
}

// For each table, the first in the input that's equal to it, which may be itself.
pub fn first_equals(source: Font, tags: Tags) -> List<TableId> {
  claim are_firsts(source, tags, result)

  classes = classify(source, tags)
  var firsts = List.filled(classes.size, font.root)
  for id, class in reverse classes {
    invariant firsts.size == classes.size and every done in id..classes.size {
      firsts[classes[done]] <= done and classes[firsts[classes[done]]] == classes[done]
    }

    firsts[class] = TableId(id)
  }

  classes.map(class => firsts[class])
}

// For each table, the number of its class.
fn classify(source: Font, tags: Tags) -> List<TableId> {
  claim result.size == source.tables.size and every class in result { class < result.size }
  claim every a in 0..result.size {
    every b in 0..result.size { (result[a] == result[b]) == are_equal(source, tags, a, b) }
  }

  var classes = List.filled(source.tables.size, font.root), met = Map<Contents, ()>()
  order = source.children_first()
  for index, id in order {
    invariant classes.size == source.tables.size and met.size <= index
    invariant every a in 0..classes.size {
      if position_of(order, a) < index {
        classes[a] < met.size and met.key_at(classes[a]).describes(source.tables[a], classes, tags)
      }
    }

    contents = Contents.of(source.tables[id], classes, tags)
    classes[id] = TableId(met.position_or_insert(contents, ()))
  }

  prove are_classes(source, tags, classes)
  prove every a in 0..classes.size {
    every b in 0..classes.size { (classes[a] == classes[b]) == are_equal(source, tags, a, b) }
  } by {
    classes_are_exact(source, tags, classes, a, b)
  }

  classes
}

// Like `are_equal`, but the links' targets are compared by their classes.
spec fn are_alike(one: Table, other: Table, tags: Tags, classes: [TableId]) -> Bool {
  one.is_like(other) and every i, link in one.links {
    (tags is :ignored or link.tag == other.links[i].tag)
      and classes.get(link.target) == classes.get(other.links[i].target)
  }
}

spec fn are_classes(source: Font, tags: Tags, classes: [TableId]) -> Bool {
  classes.size == source.tables.size and every a, one in source.tables {
    every b, other in source.tables {
      (classes[a] == classes[b]) == are_alike(one, other, tags, classes)
    }
  }
}

proof fn classes_are_exact(source: Font, tags: Tags, classes: [TableId], a: Int, b: Int) {
  require are_classes(source, tags, classes) and 0 <= a < classes.size and 0 <= b < classes.size
  decreases source.tables.size - (source.depths.get(a) else 0)
  claim (classes[a] == classes[b]) == are_equal(source, tags, a, b)

  (one, other) = (source.tables[a], source.tables[b])
  prove every i in 0..min(one.links.size, other.links.size) {
    (classes[one.links[i].target] == classes[other.links[i].target])
      == are_equal(source, tags, one.links[i].target, other.links[i].target)
  } by {
    classes_are_exact(source, tags, classes, one.links[i].target, other.links[i].target)
  }
}
