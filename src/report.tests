// Checks the file and the report against a plain reader and a plain first order. Both are written
// from README.md, and call none of the packer's code.
import ./font { Link, Table }
import ./samples { random_font, sample }
import ./write

fn field_size(link: Link) -> Int {
  if link.width is :short { 2 } else { 4 }
}

fn reach(link: Link) -> Int { (1 << (8 * field_size(link))) - 1 }

fn number(bytes: [u8]) -> Int {
  var value = 0
  for byte in bytes { value = value * 256 + byte }
  value
}

// A link that the reader followed from the table at `from` to the one at `to`.
data Hop { name: Text, link: Link, from: Int, stub: Int?, to: Int }

// `tables` has the table that was found at each start. No table in these tests is empty.
data Reading { tables: Map<Int, Int> = Map(), hops: List<Hop> = [] }

fn Reading.visit(edit self, source: Font, file: [u8], id: Int, start: Int) {
  if @tables.get(start) is some(found) {
    expect found == id
    return
  }

  @tables[start] = id
  wanted = source.tables[id]
  for run in wanted.runs { expect file[start + run.at..].starts_with(run.bytes) }
  for link in wanted.links {
    var to = start + number(file[start + link.at..][..field_size(link)]), stub: Int? = none
    expect to >= start + wanted.size
    if link.tag is some(tag) and file[to..].starts_with(tag) {
      stub = to
      to += number(file[to + tag.size..][..4])
    }

    name = "{wanted.name}+{link.at} -> {source.tables[link.target].name}"
    @hops.push(Hop { name, link, from: start, stub, to })
    @visit(source, file, link.target, to)
  }
}

// Where the next table that's the same as the one at `start` begins.
fn Reading.next_twin(self, start: Int) -> Int? {
  @tables.keys().filter(other => other > start and @tables.get(other) == @tables.get(start)).min()
}

fn plain_distance(tables: [Table], id: Int) -> Int {
  var distances = List<Int>()
  for parent, each_table in tables {
    for link in each_table.links.filter(link => link.target == id) {
      distances.push(plain_distance(tables, parent) + reach(link) + tables[id].size)
    }
  }

  distances.min() else 0
}

// Returns the table at each start.
fn plain_first_order(tables: [Table]) -> Map<Int, Int> {
  var left = List.filled_by(tables.size, id => id), placed = Map<Int, Int>(), position = 0
  while not left.is_empty() {
    ready = left.filter(id => {
      not left.any(parent => tables[parent].links.any(link => link.target == id))
    })

    next = ready.min_by(id => (plain_distance(tables, id), id)) else panic("there are no cycles")
    placed[position] = next
    position += tables[next].size
    left.retain(id => id != next)
  }

  placed
}

// Returns the offset that each overflowing link would need, by the link's name.
fn plain_overflows(tables: [Table], placed: Map<Int, Int>) -> Map<Text, Int> {
  var overflows = Map<Text, Int>()
  for from, parent in placed {
    for to, child in placed {
      for link in tables[parent].links {
        if link.target == child and to - from > reach(link) {
          overflows["{tables[parent].name}+{link.at} -> {tables[child].name}"] = to - from
        }
      }
    }
  }

  overflows
}

// The lines that the report should have, given only the file and the first order's overflows.
fn expected_repairs(reading: Reading, overflows: Map<Text, Int>) -> List<Text> {
  var lines = List<Text>()
  for hop in reading.hops {
    offset = hop.to - hop.from
    if hop.stub is some(stub) {
      expect offset > 65535  // The stub is needed.
      lines.push(
        "widened: {hop.name} would need offset {offset}, so it goes through a stub at {stub}"
      )
    } else if overflows.get(hop.name) is some(before) {
      if reading.next_twin(hop.from) is none and reading.next_twin(hop.to) is none {
        lines.push("reordered: {hop.name} needed offset {before}, and now has {offset}")
      }
    }
  }

  for start, _ in reading.tables {
    twin = reading.next_twin(start) else continue
    users = reading.hops.filter(hop => hop.to == start and hop.stub is none)
    stubs = Set.of(reading.hops.filter(hop => hop.to == start).filter_map(hop => hop.stub))
    count = users.size + stubs.size  // A stub has one link, however many lead to it.
    neediest = users.min_by(hop => hop.from + reach(hop.link)) else panic("a stub needs no copy")
    expect twin - neediest.from > reach(neediest.link)  // The copy is needed.
    lines.push(
      "copied: {neediest.name} would need offset {twin - neediest.from}, so a copy at {start} "
        + "serves {count} {if count == 1 { "link" } else { "links" }}"
    )
  }

  lines
}

// Packs the font and checks everything about the result. Returns the report, or "gave up".
fn checked_report(short_form: Str) -> Text {
  source = sample(short_form)
  shape = Shape.of(source)
  first_order = plain_first_order(source.tables)
  overflows = plain_overflows(source.tables, first_order)
  fit = search.fit(shape) catch e {
    expect not overflows.is_empty()
    expect e.overflows.all(route => route.offset() > 65535)
    return "gave up"
  }

  file = write.packed_bytes(source, shape, fit.layout)
  var reading = Reading {}
  reading.visit(source, file, 0, 0)

  // The file has nothing that the reader didn't reach. Each stub here takes six bytes.
  stubs = Set.of(reading.hops.filter_map(hop => hop.stub))
  expect file.size == reading.tables.values().sum(id => source.tables[id].size) + 6 * stubs.size

  text = explanation(source, shape, fit)
  if overflows.is_empty() {
    expect reading.tables == first_order and stubs.is_empty() and text == "the first order fits\n"
  } else {
    lines = text.lines().map(line => "{line}")
    expect lines[0].starts_with("in the first order, {overflows.size} link")
    expect lines[1..].sorted() == expected_repairs(reading, overflows).sorted()
  }

  text
}

test "the file reads back, and the report has exactly its repairs" (seed: u32) {
  _ = checked_report(random_font(seed, max_tables: 14))
}

test "the random fonts come to every kind of end" {
  set_time_limit(120s)
  reports = List.filled_by(200, seed => checked_report(random_font(seed, max_tables: 14)))
  for words in ["first order fits", "reordered", "copied", "widened", "gave up"] {
    expect reports.count(text => text.contains(words)) >= 6
  }
}
