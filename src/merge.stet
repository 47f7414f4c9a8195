// Makes the font that the input would have described if it had shared its equal tables.
import ./font { Font, Table, TableId }

// The names of a table that went, and of the one that was kept in its place.
pub data Merge { gone: Text, kept: Text }

// The tables that are kept, and those that went, are both in the order of the input.
pub data Merged { font: Font, merges: List<Merge> }

// `firsts` has the first table that's equal to each. The tables are moved, since they may be huge.
pub fn keep_firsts(take described: Font, firsts: [TableId]) -> Merged {
  merges = list_merges(described, firsts)
  new_ids = renumber(firsts)
  var tables = List<Table>()
  for id, each in take described.into_tables() {
    if firsts[id] == id { tables.push(each) }
  }

  for edit kept in tables { kept.retarget(new_ids) }
  Merged { font: Font(tables) catch _ { panic("merging equal tables leaves a font") }, merges }
}

fn list_merges(described: Font, firsts: [TableId]) -> List<Merge> {
  var merges = List<Merge>()
  for id, first in firsts {
    if first == id { continue }
    merges.push(Merge { gone: described.tables[id].name, kept: described.tables[first].name })
  }

  merges
}

// For each table, the position of its first among those that are kept.
fn renumber(firsts: [TableId]) -> List<TableId> {
  var new_ids = List<TableId>(), kept_count: TableId = 0
  for id, first in firsts {
    new_ids.push(if first == id { kept_count } else { new_ids[first] })
    if first == id { kept_count += 1 }
  }

  new_ids
}
