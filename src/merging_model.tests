// Compares --merge on random fonts with a plain model, which shares their tables by hand.
import server/scenarios { CommandResult, run_command }
import ./choice { skipped }
import ./equality { plain_first_equals }
import ./font { Font }
import ./main { file_at, output, with_input }
import ./parse
import ./reader { number }
import ./sketches { description, random_sketches_with_repeats, shared_by_hand }

// Whether this table or one below it, as described, has a link that goes through a stub without its
// own permission. The file is of the font in which each table gave way to its first.
fn widens_unasked(source: Font, firsts: [Int], file: [u8], id: Int, start: Int) -> Bool {
  for index, link in source.tables[id].links {
    var next = start + number(file[start + link.at..][..link.width.size])
    field = source.tables[id].type_field
    if field is some(lookup) and file.be16(start + lookup.at) == lookup.extension {
      next += number(file[next + 4..][..4])
    } else if source.tables[firsts[id]].links[index].tag is some(tag)
        and file[next..].starts_with(tag) {
      if link.tag != tag { return true }
      next += number(file[next + tag.size..][..4])
    }

    if widens_unasked(source, firsts, file, link.target, next) { return true }
  }

  false
}

// Expects that --merge does what sharing by hand does. Returns how the tags came into it.
fn check_merging(seed: Int) -> Text {
  sketches = random_sketches_with_repeats(seed, max_tables: 12)
  source = parse.parse(description(sketches))
  var firsts = plain_first_equals(sketches, :ignored)
  safe_firsts = plain_first_equals(sketches, :compared)
  var by_hand = run_command("- by_hand --map", input: shared_by_hand(sketches, firsts))
  var kind = if firsts == safe_firsts { "same tags" } else { "harmless tags" }
  if by_hand.exit_code == 0 and widens_unasked(source, firsts, file_at("by_hand"), 0, 0) {
    firsts = safe_firsts
    by_hand = run_command("- by_hand --map", input: shared_by_hand(sketches, firsts))
    kind = "clashing tags"
  }

  found = run_command("- out --map --merge", input: description(sketches))
  if by_hand.exit_code != 0 {
    unmerged = run_command("- unmerged --map", input: description(sketches))
    expect by_hand.exit_code == 1
    if unmerged.exit_code != 0 {
      expect found == by_hand
      return "gave up"
    }

    expect found == CommandResult { stdout: skipped + unmerged.stdout }
    expect output() == file_at("unmerged")
    return "skipped"
  }

  var lines = ""
  for id, first in firsts {
    if first != id { lines.add("merged: t{id} into t{first}\n") }
  }

  expect found == CommandResult { stdout: lines + by_hand.stdout }
  expect output() == file_at("by_hand") and not widens_unasked(source, firsts, output(), 0, 0)

  // Each table is in the map, or else has one line that names a table that is.
  printed = found.stdout.lines()
  in_map =
    Set.of(printed.filter(line => line.starts_with(" ")).filter_map(line => line.words().get(2)))
  for each in source.tables {
    kept = printed.filter_map(line => line.strip_prefix("merged: {each.name} into "))
    expect if in_map.has(each.name) { kept.is_empty() } else { kept is [name] and in_map.has(name) }
  }

  if lines.is_empty() { "no merges" } else { kind }
}

test "a random font is packed, reported and mapped as if it were shared by hand" (seed: u32)
    with scenarios {
  set_time_limit(120s)
  with_input("", () => { _ = check_merging(seed) })
}

test "merging random fonts with repeats comes to every kind of end" with scenarios {
  set_time_limit(120s)
  with_input("", () => {
    ends = List.filled_by(100, seed => check_merging(seed))
    for kind in ["same tags", "harmless tags", "clashing tags", "no merges", "gave up"] {
      expect ends.count(end => end == kind) >= 3
    }
  })
}
