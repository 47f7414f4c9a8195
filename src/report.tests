// Checks the file and the report against a plain reader and a plain first order. Both are written
// from README.md, and call none of the packer's code.
import ./font { Link, Table }
import ./parse
import ./samples { borderline_font, describe, grouped_font, random_font, sample }
import ./sketches { description, random_sketches, random_sketches_with_lookups }
import ./write

fn field_size(link: Link) -> Int {
  if link.width is :short { 2 } else { 4 }
}

fn reach(link: Link) -> Int { (1 << (8 * field_size(link))) - 1 }

fn number(bytes: [u8]) -> Int {
  var value = 0
  for byte in bytes { value = value * 256 + byte }
  value
}

// A table in the file. A start isn't enough to name one, since an empty table shares its start.
data Spot { id: Int, start: Int }

// A link that the reader followed, and where its stub or record starts if it has one.
data Hop { name: Text, link: Link, from: Spot, stub: Int?, to: Spot }

// `parts` has the start, the size and the name of each table, stub and record that was found.
data Reading {
  tables: Set<Spot> = Set(),
  promoted: Map<Spot, u16> = Map(),  // With each one's type.
  hops: List<Hop> = [],
  parts: Set<(Int, Int, Text)> = Set(),
}

fn Reading.visit(edit self, source: Font, file: [u8], from: Spot) {
  if not @tables.add(from) { return }
  wanted = source.tables[from.id]
  @parts.add((from.start, wanted.size, wanted.name))
  for run in wanted.runs { expect file[from.start + run.at..].starts_with(run.bytes) }
  if wanted.type_field is some(field) {
    value = number(file[from.start + field.at..][..2])
    if value == field.extension {
      @promoted[from] = field.lookup_type
    } else {
      expect value == field.lookup_type
    }
  }

  for link in wanted.links {
    target = source.tables[link.target].name
    var start = from.start + number(file[from.start + link.at..][..field_size(link)])
    var stub: Int? = none
    expect start >= from.start + wanted.size
    if @promoted.get(from) is some(lookup_type) {
      stub = start
      @parts.add((start, 8, "extension({target})"))
      expect number(file[start..][..2]) == 1 and number(file[start + 2..][..2]) == lookup_type
      start += number(file[start + 4..][..4])
    } else if link.tag is some(tag) and file[start..].starts_with(tag) {
      stub = start
      @parts.add((start, tag.size + 4, "stub({target})"))
      start += number(file[start + tag.size..][..4])
    }

    to = Spot { id: link.target, start }
    @hops.push(Hop { name: "{wanted.name}+{link.at} -> {target}", link, from, stub, to })
    @visit(source, file, to)
  }
}

// Where the next table that's the same as this one begins.
fn Reading.next_twin(self, spot: Spot) -> Int? {
  @tables.keys()
    .filter(other => other.id == spot.id and other.start > spot.start)
    .map(other => other.start)
    .min()
}

// How far it would be from one table to another, in a file that lacked these parts.
fn Reading.distance(self, from: Spot, to: Int, without: [(Int, Int, Text)]) -> Int {
  @parts.keys()
    .filter(part => from.start <= part.0 < to and not without.has(part))
    .sum(part => part.1)
}

fn plain_first_order(tables: [Table]) -> List<Spot> {
  var left = List.filled_by(tables.size, id => id), placed = List<Spot>(), position = 0
  var distances = List.filled(tables.size, List<Int>())
  while not left.is_empty() {
    blocked = Set.of(left.flat_map(parent => tables[parent].links.map(link => Int(link.target))))
    ready = left.filter(id => not blocked.has(id)).map(id => (distances[id].min() else 0, id))
    (distance, next) = ready.min() else panic("there are no cycles")
    for link in tables[next].links {
      distances[link.target].push(distance + reach(link) + tables[link.target].size)
    }

    placed.push(Spot { id: next, start: position })
    position += tables[next].size
    left.retain(id => id != next)
  }

  placed
}

// Returns the offset that each overflowing link would need, by the link's name.
fn plain_overflows(tables: [Table], placed: [Spot]) -> Map<Text, Int> {
  var overflows = Map<Text, Int>()
  for from in placed {
    for link in tables[from.id].links {
      to = placed.first_where(spot => spot.id == link.target) else panic("every table is placed")
      offset = to.start - from.start
      if offset > reach(link) {
        overflows["{tables[from.id].name}+{link.at} -> {tables[to.id].name}"] = offset
      }
    }
  }

  overflows
}

// The line for a promoted lookup, and the link that it names.
fn expected_promotion(reading: Reading, lookup: Spot) -> (Hop, Text) {
  hops = reading.hops.filter(hop => hop.from == lookup)
  shared = Set.of(reading.hops.filter(hop => hop.from != lookup).filter_map(hop => hop.stub))
  saved = reading.parts.keys()
    .filter(part => hops.any(hop => hop.stub == part.0) and not shared.has(part.0))
  offsets = hops.map(hop => {
    nearest = reading.next_twin(Spot { ..lookup, id: hop.to.id }) else panic("a target comes later")
    reading.distance(lookup, nearest, without: saved)
  })

  most = offsets.max() else panic("a lookup with no links stays plain")
  expect most > 65535  // The promotion is needed.
  named = hops[offsets.find(most) else panic("it's one of them")]
  line = "promoted: {named.name} would need offset {most}, so the lookup at {lookup.start} "
    + "is an extension with {hops.size} {if hops.size == 1 { "link" } else { "links" }}"
  (named, line)
}

// Expects that each record has a link that no other record could serve if it were left out.
fn check_records(reading: Reading) {
  hops = reading.hops.filter(hop => reading.promoted.has(hop.from))
  for record in reading.parts.keys().filter(part => part.2.starts_with("extension(")) {
    expect hops.any(
      user => user.stub == record.0 and not hops.any(other => {
        other.to.id == user.to.id
          and reading.promoted.get(other.from) == reading.promoted.get(user.from)
          and other.stub is some(start)
          and start != record.0
          and start > user.from.start
          and reading.distance(user.from, start, without: [record]) <= 65535
      })
    )
  }
}

// Whether each link to one of these tables could reach another like it, or a stub that's there, in
// a file that lacked them.
fn Reading.fits_without(self, source: Font, gone: [Spot]) -> Bool {
  without =
    gone.map(spot => (spot.start, Int(source.tables[spot.id].size), source.tables[spot.id].name))
  @hops.all(hop => {
    if not gone.has(hop.to) or gone.has(hop.from) or hop.stub is not none { return true }
    starts = @hops.filter_map(other => {
      if other.to.id != hop.to.id { return none }
      if hop.link.tag is not none and other.link.tag == hop.link.tag { other.stub } else { none }
    })

    twin = @next_twin(hop.to) else panic("it's a copy")
    (starts + [twin]).any(start => {
      start > hop.from.start and @distance(hop.from, start, without) <= reach(hop.link)
    })
  })
}

// Expects that no copy could go together with a copy that it links straight to.
fn check_pairs(source: Font, reading: Reading) {
  copies = Set.of(reading.tables.keys().filter(spot => reading.next_twin(spot) is not none))
  for hop in reading.hops {
    if hop.stub is none and copies.has(hop.from) and copies.has(hop.to) {
      expect not reading.fits_without(source, [hop.from, hop.to])
    }
  }
}

// The lines that the report should have, in the order of their links' fields in the file, given
// only the file and the first order's overflows.
fn expected_repairs(source: Font, reading: Reading, overflows: Map<Text, Int>) -> List<Text> {
  var lines = reading.promoted.keys().map(lookup => expected_promotion(reading, lookup))
  for hop in reading.hops {
    if reading.promoted.has(hop.from) { continue }
    if hop.stub is some(stub) {
      // If this link went straight to its table, the stub would only stay for the sake of others.
      is_shared = reading.hops.count(other => other.stub == stub) > 1
      saved = reading.parts.keys().filter(part => part.0 == stub and not is_shared)
      offset = reading.distance(hop.from, hop.to.start, without: saved)
      expect offset > 65535  // The stub is needed.
      line = "widened: {hop.name} would need offset {offset}, so it goes through a stub at {stub}"
      lines.push((hop, line))
    } else if overflows.get(hop.name) is some(before) {
      if reading.next_twin(hop.from) is none and reading.next_twin(hop.to) is none {
        offset = hop.to.start - hop.from.start
        lines.push((hop, "reordered: {hop.name} needed offset {before}, and now has {offset}"))
      }
    }
  }

  for spot in reading.tables {
    twin = reading.next_twin(spot) else continue
    users = reading.hops.filter(hop => hop.to == spot and hop.stub is none)
    stubs = Set.of(reading.hops.filter(hop => hop.to == spot).filter_map(hop => hop.stub))
    count = users.size + stubs.size  // A stub has one link, however many lead to it.
    neediest =
      users.min_by(hop => hop.from.start + reach(hop.link)) else panic("a stub needs no copy")
    copied = source.tables[spot.id]
    offset =
      reading.distance(neediest.from, twin, without: [(spot.start, copied.size, copied.name)])
    expect offset > reach(neediest.link)  // The copy is needed.
    line = "copied: {neediest.name} would need offset {offset}, so a copy at {spot.start} "
      + "serves {count} {if count == 1 { "link" } else { "links" }}"
    lines.push((neediest, line))
  }

  lines.sorted_by(((hop, _)) => hop.from.start + hop.link.at).map(((_, line)) => line)
}

// Expects that the file has nothing but what the reader found, and that the map lists just that.
fn check_map(reading: Reading, file: [u8], text: Str) {
  parts = reading.parts.keys().sorted()
  var end = 0, expected = List<Text>()
  for index, (start, size, name) in parts {
    expect start == end
    end += size
    is_copy = not name.ends_with(")") and parts[index + 1..].any(later => later.2 == name)
    expected.push("{start} {size} {name}{if is_copy { " (copy)" } else { "" }}")
  }

  expect end == file.size
  expect text.lines().map(line => line.words().list().join(" ")).sorted() == expected.sorted()
}

// The message for a layout that doesn't fit, worked out from nothing but the order of its pieces.
fn expected_giving_up(source: Font, pieces: [Table]) -> Text {
  expect pieces[0] == source.tables[0] and source.tables.all(each => pieces.has(each))
  var starts: List<Int> = [0], lines = Map<Text, Text>()
  for index, piece in pieces { starts.push(starts[index] + piece.size) }

  for from, parent in pieces {
    later = pieces[from + 1..]
    offsets = starts[from + 1..].map(start => start - starts[from])
    has_records = parent.type_field is some(field) and parent.links.all(link => {
      record = later.find_where(piece => {
        piece.name == "extension({source.tables[link.target].name})"
          and number(piece.runs[0].bytes[2..]) == field.lookup_type
      })

      record is some(index) and offsets[index] <= 65535
    })

    if has_records { continue }
    for link in parent.links {
      target = source.tables[link.target].name
      offset = offsets[later.find_where(piece => piece.name == target) else panic("it's later")]
      stub = later.find_where(
        piece => piece.name == "stub({target})" and link.tag == piece.runs[0].bytes
      )
      if offset <= reach(link) or (stub is some(index) and offsets[index] <= 65535) { continue }

      name = "{parent.name}+{link.at} -> {target}"
      if lines.has(name) { continue }
      lines[name] = "\n  {name} needs offset {offset}, which is {offset - reach(link)} too far"
    }
  }

  expect not lines.is_empty()
  count = if lines.size == 1 { "1 link overflows" } else { "{lines.size} links overflow" }
  "gave up, and wrote no file. In the best layout found, {count}:{lines.values().join("")}"
}

// Packs the font and checks everything about the result. Returns what the user is told.
fn checked_report(source: Font) -> Text {
  shape = Shape.of(source)
  first_order = plain_first_order(source.tables)
  overflows = plain_overflows(source.tables, first_order)
  solution = search.find_layout(shape) catch e {
    expect not overflows.is_empty()
    expect e.overflows.all(route => route.offset() > 65535)
    expect e.overflows.size <= overflows.size  // The best layout is no worse than the first.
    pieces = e.layout.pieces.map(piece => copy shape.contents(source, piece.node))
    message = giving_up(source, shape, e.overflows)
    expect message == expected_giving_up(source, pieces)
    return message
  }

  file = write.packed_bytes(source, shape, solution.layout)
  var reading = Reading {}
  reading.visit(source, file, Spot { id: 0, start: 0 })
  check_map(reading, file, map(source, shape, solution.layout))
  check_pairs(source, reading)

  text = explanation(source, shape, solution)
  if overflows.is_empty() {
    expect reading.tables == Set.of(first_order) and reading.parts.size == source.tables.size
    expect text == "the first order fits\n"
  } else {
    lines = text.lines().map(line => "{line}")
    expect lines[0].starts_with("in the first order, {overflows.size} link")
    expect lines[1..] == expected_repairs(source, reading, overflows)
  }

  text
}

fn varied_font(seed: Int, max_tables: Int) -> Font {
  parse.parse(description(random_sketches(seed, max_tables)))
}

test "the file reads back, and the report has exactly its repairs" (seed: u32) {
  _ = checked_report(sample(random_font(seed, max_tables: 14)))
}

test "so it does with several tags, empty tables, and links anywhere" (seed: u32) {
  set_time_limit(120s)
  _ = checked_report(varied_font(seed, max_tables: 14))
  _ = checked_report(varied_font(seed, max_tables: 200))
}

fn font_with_lookups(seed: Int, max_tables: Int) -> Font {
  parse.parse(description(random_sketches_with_lookups(seed, max_tables)))
}

test "so it does with lookups, and each promotion and record is needed" (seed: u32) {
  set_time_limit(120s)
  _ = checked_report(font_with_lookups(seed, max_tables: 14))
  _ = checked_report(font_with_lookups(seed, max_tables: 100))
}

test "so it does where a few bytes decide whether a lookup is promoted" (seed: u32) {
  set_time_limit(120s)
  _ = checked_report(sample(borderline_font(seed)))
}

test "a font with no group over 65,535 bytes packs, into no more than its groups" (seed: u32) {
  set_time_limit(120s)
  (short_form, total) = grouped_font(seed)
  source = sample(short_form)
  expect not checked_report(source).starts_with("gave up")
  expect search.find_layout(Shape.of(source)).layout.size <= total
}

// The description of a root that has a long offset to each of these fonts, whose tables are all
// named t and a number. So are the result's.
fn joined(parts: [Text]) -> Text {
  var root = "table t0\n", rest = ""
  for index, text in parts {
    prefix = " t{index + 1}_"
    root.add("offset32{prefix}0\n".repeat(1 + index % 2))
    rest.add(text.replace(" t", prefix))
  }

  root + rest
}

fn packs(text: Str) -> Bool {
  _ = search.find_layout(Shape.of(parse.parse(text))) catch _ { return false }
  true
}

test "parts that each pack alone pack under one root, and so do such fonts in turn" (seed: u32) {
  set_time_limit(120s)
  drawn: List<Text> = [
    describe(random_font(seed, max_tables: 8)),
    describe("t0 4 t1 t2; t1 {9000 + seed % 2000} t3; t2 50002 t4; t3 60000; t4 20000"),
    description(random_sketches_with_lookups(seed, max_tables: 8)),
    description(random_sketches_with_lookups(seed, max_tables: 100)),
    describe(grouped_font(seed).0),
  ]

  good = drawn.filter(text => packs(text))
  for text in [joined(good), joined([joined(good)] + good)] {
    expect not checked_report(parse.parse(text)).starts_with("gave up")
  }
}

fn expect_every_end(reports: [Text]) {
  for words in ["first order fits", "reordered", "copied", "widened", "gave up"] {
    expect reports.count(text => text.contains(words)) >= 6
  }
}

test "the random fonts come to every kind of end" {
  set_time_limit(120s)
  expect_every_end(
    List.filled_by(200, seed => checked_report(sample(random_font(seed, max_tables: 14))))
  )
}

test "the varied fonts come to every kind of end, small or large" {
  set_time_limit(120s)
  max_tables = each(14, 200)
  expect_every_end(List.filled_by(200, seed => checked_report(varied_font(seed, max_tables))))
}

test "so do the fonts with lookups, and some are promoted beside copies and stubs" {
  set_time_limit(120s)
  reports = List.filled_by(120, seed => checked_report(font_with_lookups(seed, max_tables: 60)))
  expect_every_end(reports)
  expect reports.count(text => ["promoted", "copied", "widened"].all(word => text.contains(word)))
    >= 6
}

test "a link that overflows in several copies of its table is named once, with its first offset" {
  source = sample("r 4 s a; a 70000 s; s 2 t; t 1")
  shape = Shape.of(source)
  overflows = Layout.of(shape, [0, 2, 1, 2, 1, 2, 3]).overflows(shape)
  expect overflows.map(route => route.offset()) == [140_006, 70_000, 70_004, 70_000]
  expect giving_up(source, shape, overflows)
    == "gave up, and wrote no file. In the best layout found, 2 links overflow:\n"
      + "  s+0 -> t needs offset 140006, which is 74471 too far\n"
      + "  a+69998 -> s needs offset 70000, which is 4465 too far"
}
