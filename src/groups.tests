import random
import ./layout { Layout }
import ./order
import ./report { checked_report }
import ./samples { sample }
import ./search
import ./shape { resize }

// A link in a short form. Its mark is "=", "?" or nothing.
data Marked { target: Int, mark: Text }

// A table in a short form. Its type is 0 unless it's a lookup.
data Entry { lookup_type: Int, size: Int = 3, links: List<Marked> = [] }

fn Entry.begins_group(self, link: Marked) -> Bool { @lookup_type != 0 or link.mark != "" }

data Group { tables: Set<Int>, size: Int }

// The groups as README.md defines them. Links have to lead to later entries.
fn plain_groups(entries: [Entry]) -> List<Group> {
  heads = entries.flat_map(each => each.links.filter(link => each.begins_group(link)))
  Set.of([0] + heads.map(link => link.target)).keys().map(head => {
    var tables = Set.of([head]), stubs = Set<(Int, Int)>(), size = 0
    for id, entry in entries {
      if not tables.has(id) { continue }
      size += entry.size
      for link in entry.links {
        if not entry.begins_group(link) {
          tables.add(link.target)
        } else if link.mark != "=" and stubs.add((link.target, entry.lookup_type)) {
          size += if link.mark == "?" { 6 } else { 8 }
        }
      }
    }

    Group { tables, size }
  })
}

// Returns the short form of a font whose groups share many tables, and what the groups add up to.
// None is over 65,535 bytes, and some have just that many.
pub fn grouped_font(seed: Int) -> (Text, Int) {
  var rng = random.new(seed)
  count = rng.between(40, 120)
  var entries = List.filled_by(count, _ => Entry { lookup_type: max(rng.between(-12, 2), 0) })
  for target in 1..count {
    for _ in 0..rng.between(1, 5) {
      edit parent = entries[rng.below(target)]
      mark = if parent.lookup_type != 0 { "" } else { ["", "", "", "", "?", "="][rng.below(6)] }
      parent.links.push(Marked { target, mark })
      parent.size += 4
    }
  }

  var groups = plain_groups(entries)
  for share in [20, 10, 1] {
    for _ in 0..count {
      id = rng.below(count)
      fullest = groups.filter_map(each => if each.tables.has(id) { each.size } else { none }).max()
      growth = (65_535 - (fullest else panic("every table is in a group"))) / share
      entries[id].size += growth
      for edit group in groups {
        if group.tables.has(id) { group.size += growth }
      }
    }
  }

  lines = List.filled_by(count, id => {
    Entry { lookup_type, size, links } = entries[id]
    name = if lookup_type == 0 { "t{id}" } else { "t{id}:{lookup_type}" }
    "{name} {size} {links.map(link => "t{link.target}{link.mark}").join(" ")}"
  })

  (lines.join(";"), groups.sum(group => group.size))
}

test "a font with no group over 65,535 bytes packs, into no more than its groups" (seed: u32) {
  set_time_limit(120s)
  (short_form, total) = grouped_font(seed)
  source = sample(short_form)
  expect not checked_report(source).starts_with("gave up")
  expect search.find_layout(Shape.of(source)).layout.size <= total
}

test "groups may come to exactly 4 GiB, even if the root links to an empty table at the end" {
  count = 65_538
  chain = List.filled_by(count, i => "t{i} 4 t{i + 1}=").join(";")
  var shape = Shape.of(sample("r 8 t0= t{count}=; {chain}; t{count} 0"))
  for node in 3..=count { resize(edit shape, node, 65_535) }
  excess = each(0, 1)
  resize(edit shape, 1, 65_524 + excess)
  expect shape.sizes.sum() == (1 << 32) + excess

  found = find_order(shape, order.by_distance(shape))
  expect (found is none) == (excess == 1)
  if found is some(placed) { expect Layout.of(shape, placed).overflows(shape).is_empty() }
}
