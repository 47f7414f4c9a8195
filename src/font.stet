// The tables and links that are to be packed, as the input describes them.
import codec
import graph { Graph }

// A position in a font's list of tables.
pub type TableId = u32

pub const root: TableId = 0

// The kinds of offset field. `reach` is the largest offset that one can hold.
pub table Width | size: Size | reach: Size {
  short         | 2          | 0xffff
  long          | 4          | 0xffff_ffff
}

// Whether a field can hold this offset. Claims use this and not `reach`, so that they check it.
pub spec fn Width.can_hold(self, offset: Int) -> Bool {
  offset < if self is :short { 1 << 16 } else { 1 << 32 }
}

// Bytes that go into the file as they are, `at` bytes from the start of their table.
pub data Run { at: Size, bytes: List<u8> }

// An offset field, `at` bytes from the start of its table. A link that has a tag may be widened:
// its field then points to a stub, which is the tag followed by a long offset to the target.
pub data Link { at: Size, width: Width, target: TableId, tag: List<u8>? = none }

// The two-byte field that makes a table a lookup, `at` bytes from its start. It holds the lookup's
// type if that's plain, and `extension` if it's promoted.
pub data TypeField { at: Size, lookup_type: u16, extension: u16 } where lookup_type != extension

pub fn TypeField.value(self, is_promoted: Bool) -> u16 {
  if is_promoted { @extension } else { @lookup_type }
}

// What the lookup's extension records have before their long offset: 0001, and then its type.
pub fn TypeField.record_tag(self) -> List<u8> {
  [0, 1, u8(@lookup_type / 0x100), u8(@lookup_type % 0x100)]
}

pub spec fn Run.end(self) -> Int { @at + @bytes.size }

pub spec fn Link.end(self) -> Int {
  @at + if @width is :short { 2 } else { 4 }
}

pub type Table {
  pub readonly name: Text,
  pub readonly size: Size = 0,
  pub readonly runs: List<Run> = [],
  pub readonly links: List<Link> = [],
  pub readonly type_field: TypeField? = none,
}
  // Between them, the runs, the links and the type field cover each of the table's bytes once.
  claim has_no_gap(@runs, @links, @type_field, @size)
  claim has_no_overlap(@runs, @links, @size)
  claim if @type_field is some(field) { stands_apart(field, @runs, @links, @size) }

pub spec fn has_no_gap(runs: [Run], links: [Link], type_field: TypeField?, size: Int) -> Bool {
  opaque

  every at in 0..size {
    is_in_run(runs, at) or is_in_link(links, at) or is_in_type_field(type_field, at)
  }
}

pub spec fn is_in_run(runs: [Run], at: Int) -> Bool {
  any run in runs { run.at <= at < run.end() }
}

pub spec fn is_in_link(links: [Link], at: Int) -> Bool {
  any link in links { link.at <= at < link.end() }
}

pub spec fn is_in_type_field(type_field: TypeField?, at: Int) -> Bool {
  type_field is some(field) and field.at <= at < field.at + 2
}

// No two share a byte, and none goes past `size`.
pub spec fn has_no_overlap(runs: [Run], links: [Link], size: Int) -> Bool {
  opaque

  every run in runs { run.end() <= size }
    and every link in links { link.end() <= size }
    and every j in 0..runs.size {
      every i in 0..j { runs[i].end() <= runs[j].at }
    }
    and every j in 0..links.size {
      every i in 0..j { links[i].end() <= links[j].at }
    }
    and every run in runs {
      every link in links { run.end() <= link.at or link.end() <= run.at }
    }
}

pub spec fn stands_apart(field: TypeField, runs: [Run], links: [Link], size: Int) -> Bool {
  opaque

  end = field.at + 2
  end <= size
    and every run in runs { run.end() <= field.at or end <= run.at }
    and every link in links { link.end() <= field.at or end <= link.at }
}

pub fn Table.new(take name: Text) -> Table { Table { name } }

pub fn Table.add_bytes(edit self, take bytes: List<u8>) {
  if bytes.is_empty() { return }
  at = @size
  @size += bytes.size
  if edit @runs.last() is some(run) and run.at + run.bytes.size == at {
    run.bytes.append(bytes)
  } else {
    @runs.push(Run { at, bytes })
  }
}

pub fn Table.add_link(edit self, width: Width, target: TableId, take tag: List<u8>? = none) {
  @links.push(Link { at: @size, width, target, tag })
  @size += width.size
}

pub fn Table.add_type_field(edit self, lookup_type: u16, extension: u16) {
  require not @is_lookup() and lookup_type != extension

  @type_field = TypeField { at: @size, lookup_type, extension }
  @size += 2
}

// Sends each link to the id that `new_ids` gives for its target.
pub fn Table.retarget(edit self, new_ids: [TableId]) {
  claim @is_retargeted(old self, new_ids)

  for edit link in @links { link.target = new_ids[link.target] }
}

pub spec fn Table.is_retargeted(self, before: Table, new_ids: [TableId]) -> Bool {
  @name == before.name and @is_like(before) and every i, link in before.links {
    @links[i].tag == link.tag and new_ids.get(link.target) == @links[i].target
  }
}

// Whether two tables are the same, apart from their names, and their links' targets and tags.
pub spec fn Table.is_like(self, other: Table) -> Bool {
  @size == other.size
    and @runs == other.runs
    and @type_field == other.type_field
    and @links.size == other.links.size
    and every i, link in @links {
      link.at == other.links[i].at and link.width == other.links[i].width
    }
}

pub fn Table.is_lookup(self) -> Bool { @type_field is not none }

// Whether a reader can tell this table from a stub with this tag, by the bytes before its first
// offset, and whether it's promoted or not.
fn Table.differs_from(self, tag: [u8]) -> Bool {
  claim result == @opens_unlike(tag)

  opening = tag.first_items(@links.first()?.at else @size)

  // There's at most one run on each side of the type field.
  @runs.first_items(2).any(run => differs_at(opening, run.at, run.bytes))
    or (@type_field is some(field)
      and differs_at(opening, field.at, field.lookup_type.be_bytes())
      and differs_at(opening, field.at, field.extension.be_bytes()))
}

fn differs_at(tag: [u8], at: Size, bytes: [u8]) -> Bool {
  claim result == is_unlike_at(tag, at, bytes)

  at < tag.size and not bytes.starts_with(tag[at..]) and not tag[at..].starts_with(bytes)
}

pub spec fn Table.opens_unlike(self, tag: [u8]) -> Bool {
  opaque

  opening = tag[..min(tag.size, @links.first()?.at else @size)]
  any i in 0..min(2, @runs.size) { is_unlike_at(opening, @runs[i].at, @runs[i].bytes) }
    or (@type_field is some(field)
      and is_unlike_at(opening, field.at, field.lookup_type.be_bytes())
      and is_unlike_at(opening, field.at, field.extension.be_bytes()))
}

// Whether these bytes differ from the tag's from `at` on, at some place where both have one.
pub spec fn is_unlike_at(tag: [u8], at: Size, bytes: [u8]) -> Bool {
  any i in 0..min(tag.size - at, bytes.size) { bytes[i] != tag[at + i] }
}

// The first table is the root.
pub type Font { pub readonly tables: List<Table>, pub readonly depths: ProofOnly<List<Int>> }
  claim 0 < @tables.size <= 1 << 30
  claim has_sound_links(@tables)
  claim has_sound_lookups(@tables)
  // No table leads to itself, and only the root lacks a parent. So it leads to all the others.
  claim links_go_deeper(@tables, @depths)
  claim every id in 1..@tables.size { has_parent(@tables, id) }

// Each link names a table, which can't be taken for the link's stub.
pub spec fn has_sound_links(tables: [Table]) -> Bool {
  opaque

  every parent in tables {
    every link in parent.links {
      link.target < tables.size
        and if link.tag is some(tag) { tables[link.target].opens_unlike(tag) }
    }
  }
}

// A lookup's links are all short, and none can be widened by itself.
pub spec fn has_sound_lookups(tables: [Table]) -> Bool {
  opaque

  every parent in tables {
    every link in parent.links {
      parent.type_field is none or (link.width is :short and link.tag is none)
    }
  }
}

pub spec fn links_go_deeper(tables: [Table], depths: [Int]) -> Bool {
  opaque

  depths.size == tables.size
    and every depth in depths { 0 <= depth <= tables.size }
    and every id, parent in tables {
      every link in parent.links {
        link.target < tables.size and depths[id] < depths[link.target]
      }
    }
}

pub spec fn has_parent(tables: [Table], id: Int) -> Bool {
  opaque

  any parent in tables {
    any link in parent.links { link.target == id }
  }
}

// Why some tables don't make a font, and the table that's at fault.
pub data Flaw { id: Int, message: Text }

pub fn Font.new(take tables: List<Table>) -> Font fails Flaw {
  require not tables.is_empty()
  claim if succeeds { identical(result.tables, old tables) }

  children_first = sort_children_first(tables)
  spec depths = range_list(0, tables.size).map(id => tables.size - position_of(children_first, id))
  refuse_strays(tables, children_first)
  refuse_wide_lookups(tables)
  refuse_ambiguous_tags(tables)
  Font { tables, depths: proof_only(depths) }
}

pub fn Font.into_tables(take self) -> List<Table> { take @tables }

// Each table comes after all that it links to.
pub fn Font.children_first(self) -> List<TableId> {
  claim result.size == @tables.size
  claim every index, id in result { id < @tables.size and position_of(result, id) == index }
  claim every id, parent in @tables {
    position_of(result, id) < result.size
      and every link in parent.links { position_of(result, link.target) < position_of(result, id) }
  }

  order = sort_children_first(@tables) catch _ { panic("a font has no cycle") }
  proof pigeonhole_in_range(range_list(0, order.size), id => position_of(order, id), 0, order.size)
  order
}

pub spec fn position_of(order: [TableId], id: Int) -> Int {
  claim 0 <= result <= order.size
  claim result == order.size or order[result] == id
  claim every i in 0..result { order[i] != id }

  order.find_where(each => each == id) else order.size
}

fn sort_children_first(tables: [Table]) -> List<TableId> fails Flaw {
  claim if succeeds { result.size == tables.size <= 1 << 30 }
  claim if succeeds {
    every id in 0..tables.size { position_of(result, id) < result.size }
  }

  claim if succeeds {
    every id, parent in tables {
      every link in parent.links {
        link.target < tables.size and position_of(result, link.target) < position_of(result, id)
      }
    }
  }

  links = Graph.from_edges(tables.size, link_ends(tables))
    else fail Flaw { id: root, message: "there are more than 2^30 tables or links" }
  order = links.reverse_toposort() catch cycle {
    first = cycle.nodes[0]
    path = (cycle.nodes + [first]).map(id => tables[id].name).join(" -> ")
    fail Flaw { id: first, message: "offsets can't all point forward in the cycle {path}" }
  }

  order
}

// Returns the parent and the target of each link.
fn link_ends(tables: [Table]) -> List<(Int, Int)> {
  claim every id, parent in tables {
    every link in parent.links { result.has((id, Int(link.target))) }
  }

  var ends = List<(Int, Int)>()
  for id, parent in tables {
    for link in parent.links { ends.push((id, link.target)) }
  }

  ends
}

fn refuse_strays(tables: [Table], children_first: [TableId]) fails Flaw {
  claim if succeeds {
    every id in 1..tables.size { has_parent(tables, id) }
  }

  var is_reached = List.filled(tables.size, false)
  is_reached[root] = true
  for parent in reverse children_first {
    invariant every id in 1..tables.size {
      if is_reached[id] { has_parent(tables, id) }
    }

    if not is_reached[parent] { continue }
    for link in tables[parent].links { is_reached[link.target] = true }
  }

  if is_reached.find(false) is some(id) {
    fail Flaw { id, message: "the root, {tables[root].name}, doesn't lead to {tables[id].name}" }
  }
}

fn refuse_wide_lookups(tables: [Table]) fails Flaw {
  claim succeeds == has_sound_lookups(tables)

  for id, parent in tables {
    if not parent.is_lookup() { continue }
    for link in parent.links {
      if link.width is :long or link.tag is not none {
        fail Flaw {
          id,
          message: "{parent.name}+{link.at} is in a lookup, so it can't be `wide` or `offset32`",
        }
      }
    }
  }
}

fn refuse_ambiguous_tags(tables: [Table]) fails Flaw {
  claim if succeeds { has_sound_links(tables) }

  for id, parent in tables {
    for link in parent.links {
      target = tables[link.target]
      if link.tag is some(tag) and not target.differs_from(tag) {
        fail Flaw {
          id,
          message: "{target.name} must begin with bytes that differ from the tag {codec.hex(tag)} "
            + "of {parent.name}+{link.at}, or a reader could take it for a stub",
        }
      }
    }
  }
}
