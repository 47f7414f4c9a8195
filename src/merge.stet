// Makes the font that the input would have described if it had shared its equal tables.
import ./equality { are_equal, are_firsts }
import ./font { Font, Table, TableId }
import ./verify { holds }

// The names of a table that went, and of the one that was kept in its place.
pub data Merge { gone: Text, kept: Text }

// The tables that are kept, and those that went, are both in the order of the input.
pub data Merged { font: Font, merges: List<Merge> }

// What came of merging in a run.
pub type Merging =
  | not_asked_for
  | no_repeats
  | done(merges: List<Merge>)
  | skipped  // The merged font couldn't be packed.

// How many of the tables before this one are kept.
spec fn kept_before(firsts: [TableId], id: Int) -> Int {
  decreases max(id, 0)
  claim 0 <= result <= max(id, 0)

  if not 0 < id <= firsts.size { return 0 }
  kept_before(firsts, id - 1) + if firsts[id - 1] == id - 1 { 1 } else { 0 }
}

// Each table that's its own first is kept, with its links sent to their targets' firsts. Each other
// table has one merge, which names its first. There's nothing else in either list.
pub spec fn Merged.is_of(self, described: Font, firsts: [TableId]) -> Bool {
  opaque

  firsts.size == described.tables.size
    and @font.tables.size == kept_before(firsts, firsts.size)
    and @font.tables.size + @merges.size == firsts.size
    and lists_merges(@merges, described, firsts)
    and every id, original in described.tables {
      if firsts[id] == id {
        @font.tables.get(kept_before(firsts, id)) is some(kept)
          and is_kept_as(original, kept, firsts)
      }
    }
}

spec fn is_kept_as(original: Table, kept: Table, firsts: [TableId]) -> Bool {
  kept.name == original.name and kept.is_like(original) and every i, link in original.links {
    kept.links[i].tag == link.tag
      and firsts.get(link.target) is some(first)
      and kept.links[i].target == kept_before(firsts, first)
  }
}

// `firsts` has the first table that's equal to each. The tables are moved, since they may be huge.
pub fn keep_firsts(take described: Font, firsts: [TableId]) -> Merged {
  proved require firsts.size == described.tables.size
  proved require every id, first in firsts { first <= id and firsts[first] == first }
  claim result.is_of(old described, firsts)

  spec originals = described.tables
  merges = list_merges(described, firsts)
  new_ids = renumber(firsts)
  var tables = List<Table>()
  for id, original in take described.into_tables() {
    invariant tables.size == kept_before(firsts, id) and every done in 0..id {
      if firsts[done] == done {
        tables.get(kept_before(firsts, done)) is some(kept)
          and is_kept_as(originals[done], kept, firsts)
      }
    }

    if firsts[id] != id { continue }
    var kept = original
    kept.retarget(new_ids)
    tables.push(kept)
  }

  Merged { font: Font(tables) catch _ { panic("merging equal tables leaves a font") }, merges }
}

spec fn lists_merges(merges: [Merge], described: Font, firsts: [TableId]) -> Bool {
  every id in 0..firsts.size {
    if firsts[id] != id {
      merges.get(id - kept_before(firsts, id)) is some(merge)
        and merge.gone == described.tables.get(id)?.name
        and merge.kept == described.tables.get(firsts[id])?.name
    }
  }
}

fn list_merges(described: Font, firsts: [TableId]) -> List<Merge> {
  claim result.size == firsts.size - kept_before(firsts, firsts.size)
  claim lists_merges(result, described, firsts)

  var merges = List<Merge>()
  for id, first in firsts {
    if first == id { continue }
    merges.push(Merge { gone: described.tables[id].name, kept: described.tables[first].name })
  }

  merges
}

// For each table, the position of its first among those that are kept.
fn renumber(firsts: [TableId]) -> List<TableId> {
  proved require every id, first in firsts { first <= id and firsts[first] == first }
  claim result.size == firsts.size
  claim every id, first in firsts { result[id] == kept_before(firsts, first) }

  var new_ids = List<TableId>(), kept_count: TableId = 0
  for id, first in firsts {
    new_ids.push(if first == id { kept_count } else { new_ids[first] })
    if first == id { kept_count += 1 }
  }

  new_ids
}

// If tags were compared, any file that holds the merged font holds the one that was described.
pub proof fn nothing_is_lost(described: Font, firsts: [TableId], merged: Merged, file: [u8]) {
  require are_firsts(described, :compared, firsts) and merged.is_of(described, firsts)
  require holds(merged.font, file, font.root, 0)
  claim holds(described, file, font.root, 0)

  stands_in(described, firsts, merged, file, font.root, 0)
}

proof fn stands_in(
  described: Font,
  firsts: [TableId],
  merged: Merged,
  file: [u8],
  id: Int,
  start: Int,
) {
  require are_firsts(described, :compared, firsts) and merged.is_of(described, firsts)
  require 0 <= id < firsts.size and holds(merged.font, file, kept_before(firsts, firsts[id]), start)
  decreases max(file.size - start, 0)
  claim holds(described, file, id, start)

  prove are_equal(described, :compared, id, firsts[id])

  wanted = described.tables[id]
  kept = merged.font.tables[kept_before(firsts, firsts[id])]
  prove every i, link in wanted.links {
    kept.links[i].tag == link.tag
      and kept.links[i].target == kept_before(firsts, firsts[link.target])
  }

  prove every link in wanted.links {
    verify.destination(file, start, wanted.type_field, link) is some(next)
      and holds(described, file, link.target, next)
  } by {
    if verify.destination(file, start, wanted.type_field, link) is some(found) {
      stands_in(described, firsts, merged, file, link.target, found)
    }
  }
}
