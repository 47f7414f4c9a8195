// Works out what the report, the map and the message on giving up should say, and checks that no
// repair is spare. It's written from README.md, and calls none of the packer's code.
import ./font { Font, Table }
import ./reader { Hop, Reading, Spot, number, reach }

pub fn plain_first_order(tables: [Table]) -> List<Spot> {
  var left = List.filled_by(tables.size, id => id), placed = List<Spot>(), position = 0
  var distances = List.filled(tables.size, List<Int>())
  while not left.is_empty() {
    blocked = Set.of(left.flat_map(parent => tables[parent].links.map(link => Int(link.target))))
    ready = left.filter(id => not blocked.has(id)).map(id => (distances[id].min() else 0, id))
    (distance, next) = ready.min() else panic("there are no cycles")
    for link in tables[next].links {
      distances[link.target].push(distance + reach(link) + tables[link.target].size)
    }

    placed.push(Spot { id: next, start: position })
    position += tables[next].size
    left.retain(id => id != next)
  }

  placed
}

// Returns the offset that each overflowing link would need, by the link's name.
pub fn plain_overflows(tables: [Table], placed: [Spot]) -> Map<Text, Int> {
  var overflows = Map<Text, Int>()
  for from in placed {
    for link in tables[from.id].links {
      to = placed.first_where(spot => spot.id == link.target) else panic("every table is placed")
      offset = to.start - from.start
      if offset > reach(link) {
        overflows["{tables[from.id].name}+{link.at} -> {tables[to.id].name}"] = offset
      }
    }
  }

  overflows
}

// The line for a promoted lookup, and the link that it names.
fn expected_promotion(reading: Reading, lookup: Spot) -> (Hop, Text) {
  hops = reading.hops.filter(hop => hop.from == lookup)
  shared = Set.of(reading.hops.filter(hop => hop.from != lookup).filter_map(hop => hop.stub))
  saved = reading.parts.keys()
    .filter(part => hops.any(hop => hop.stub == part.0) and not shared.has(part.0))
  offsets = hops.map(hop => {
    nearest = reading.next_twin(Spot { ..lookup, id: hop.to.id }) else panic("a target comes later")
    reading.distance(lookup, nearest, without: saved)
  })

  most = offsets.max() else panic("a lookup with no links stays plain")
  expect most > 65535  // The promotion is needed.
  named = hops[offsets.find(most) else panic("it's one of them")]
  line = "promoted: {named.name} would need offset {most}, so the lookup at {lookup.start} "
    + "is an extension with {hops.size} {if hops.size == 1 { "link" } else { "links" }}"
  (named, line)
}

// Expects that each record has a link that no other record could serve if it were left out.
pub fn check_records(reading: Reading) {
  hops = reading.hops.filter(hop => reading.promoted.has(hop.from))
  for record in reading.parts.keys().filter(part => part.2.starts_with("extension(")) {
    expect hops.any(
      user => user.stub == record.0 and not hops.any(other => {
        other.to.id == user.to.id
          and reading.promoted.get(other.from) == reading.promoted.get(user.from)
          and other.stub is some(start)
          and start != record.0
          and start > user.from.start
          and reading.distance(user.from, start, without: [record]) <= 65535
      })
    )
  }
}

// Whether each link to one of these tables could reach another like it, or a stub that's there, in
// a file that lacked them.
fn Reading.fits_without(self, source: Font, gone: [Spot]) -> Bool {
  without =
    gone.map(spot => (spot.start, Int(source.tables[spot.id].size), source.tables[spot.id].name))
  @hops.all(hop => {
    if not gone.has(hop.to) or gone.has(hop.from) or hop.stub is not none { return true }
    starts = @hops.filter_map(other => {
      if other.to.id != hop.to.id { return none }
      if hop.link.tag is not none and other.link.tag == hop.link.tag { other.stub } else { none }
    })

    twin = @next_twin(hop.to) else panic("it's a copy")
    (starts + [twin]).any(start => {
      start > hop.from.start and @distance(hop.from, start, without) <= reach(hop.link)
    })
  })
}

// Expects that no copy could go together with a copy that it links straight to.
pub fn check_pairs(source: Font, reading: Reading) {
  copies = Set.of(reading.tables.keys().filter(spot => reading.next_twin(spot) is not none))
  for hop in reading.hops {
    if hop.stub is none and copies.has(hop.from) and copies.has(hop.to) {
      expect not reading.fits_without(source, [hop.from, hop.to])
    }
  }
}

// The lines that the report should have, in the order of their links' fields in the file, given
// only the file and the first order's overflows.
pub fn expected_repairs(source: Font, reading: Reading, overflows: Map<Text, Int>) -> List<Text> {
  var lines = reading.promoted.keys().map(lookup => expected_promotion(reading, lookup))
  for hop in reading.hops {
    if reading.promoted.has(hop.from) { continue }
    if hop.stub is some(stub) {
      // If this link went straight to its table, the stub would only stay for the sake of others.
      is_shared = reading.hops.count(other => other.stub == stub) > 1
      saved = reading.parts.keys().filter(part => part.0 == stub and not is_shared)
      offset = reading.distance(hop.from, hop.to.start, without: saved)
      expect offset > 65535  // The stub is needed.
      line = "widened: {hop.name} would need offset {offset}, so it goes through a stub at {stub}"
      lines.push((hop, line))
    } else if overflows.get(hop.name) is some(before) {
      if reading.next_twin(hop.from) is none and reading.next_twin(hop.to) is none {
        offset = hop.to.start - hop.from.start
        lines.push((hop, "reordered: {hop.name} needed offset {before}, and now has {offset}"))
      }
    }
  }

  for spot in reading.tables {
    twin = reading.next_twin(spot) else continue
    users = reading.hops.filter(hop => hop.to == spot and hop.stub is none)
    stubs = Set.of(reading.hops.filter(hop => hop.to == spot).filter_map(hop => hop.stub))
    count = users.size + stubs.size  // A stub has one link, however many lead to it.
    neediest =
      users.min_by(hop => hop.from.start + reach(hop.link)) else panic("a stub needs no copy")
    copied = source.tables[spot.id]
    offset =
      reading.distance(neediest.from, twin, without: [(spot.start, copied.size, copied.name)])
    expect offset > reach(neediest.link)  // The copy is needed.
    line = "copied: {neediest.name} would need offset {offset}, so a copy at {spot.start} "
      + "serves {count} {if count == 1 { "link" } else { "links" }}"
    lines.push((neediest, line))
  }

  lines.sorted_by(((hop, _)) => hop.from.start + hop.link.at).map(((_, line)) => line)
}

// Expects that the file has nothing but what the reader found, and that the map lists just that.
pub fn check_map(reading: Reading, file: [u8], text: Str) {
  parts = reading.parts.keys().sorted()
  var end = 0, expected = List<Text>()
  for index, (start, size, name) in parts {
    expect start == end
    end += size
    is_copy = not name.ends_with(")") and parts[index + 1..].any(later => later.2 == name)
    expected.push("{start} {size} {name}{if is_copy { " (copy)" } else { "" }}")
  }

  expect end == file.size
  expect text.lines().map(line => line.words().list().join(" ")).sorted() == expected.sorted()
}

// The message for a layout that doesn't fit, worked out from nothing but the order of its pieces.
pub fn expected_giving_up(source: Font, pieces: [Table]) -> Text {
  expect pieces[0] == source.tables[0] and source.tables.all(each => pieces.has(each))
  var starts: List<Int> = [0], lines = Map<Text, Text>()
  for index, piece in pieces { starts.push(starts[index] + piece.size) }

  for from, parent in pieces {
    later = pieces[from + 1..]
    offsets = starts[from + 1..].map(start => start - starts[from])
    has_records = parent.type_field is some(field) and parent.links.all(link => {
      record = later.find_where(piece => {
        piece.name == "extension({source.tables[link.target].name})"
          and number(piece.runs[0].bytes[2..]) == field.lookup_type
      })

      record is some(index) and offsets[index] <= 65535
    })

    if has_records { continue }
    for link in parent.links {
      target = source.tables[link.target].name
      offset = offsets[later.find_where(piece => piece.name == target) else panic("it's later")]
      stub = later.find_where(
        piece => piece.name == "stub({target})" and link.tag == piece.runs[0].bytes
      )
      if offset <= reach(link) or (stub is some(index) and offsets[index] <= 65535) { continue }

      name = "{parent.name}+{link.at} -> {target}"
      if lines.has(name) { continue }
      lines[name] = "\n  {name} needs offset {offset}, which is {offset - reach(link)} too far"
    }
  }

  expect not lines.is_empty()
  count = if lines.size == 1 { "1 link overflows" } else { "{lines.size} links overflow" }
  "gave up, and wrote no file. In the best layout found, {count}:{lines.values().join("")}"
}
