// Chooses which font is packed. With --merge and some equal tables, there are three to choose from:
// 1. The font whose equal tables are merged, whatever their links' tags.
// 2. If that one's file would mislead a reader, the font in which the tags have to be equal too.
// 3. If the search gives up on either, the font as it was described.
import ./equality
import ./font { Font, TableId }
import ./merge { Merged, Merging }
import ./packing { Packed, pack }
import ./parse
import ./verify

// The font that was packed, and how merging led to it.
pub data Chosen { font: Font, merging: Merging, packed: Packed }

// `text` is the description that `described` was read from.
pub fn choose_and_pack(take described: Font, take text: List<u8>, should_merge: Bool) -> Chosen {
  repeats = if should_merge { find_repeats(described) } else { none }
  firsts = repeats else {
    text = []  // The search can use its memory.
    return pack_as_described(described, if should_merge { :no_repeats } else { :not_asked_for })
  }

  (merged, packed) = merge_and_pack(described, firsts) catch merged_failure {
    // Merging used up the tables, which can be far larger than their text.
    unmerged = parse.parse(text) catch _ { panic("this text has been read before") }
    return pack_as_described(unmerged, :skipped) catch _ { fail merged_failure }
  }

  Chosen { font: merged.font, merging: :done(merged.merges), packed }
}

fn pack_as_described(take described: Font, take merging: Merging) -> Chosen {
  packed = pack(described)
  Chosen { font: described, merging, packed }
}

pub spec fn has_repeats(source: Font) -> Bool {
  any id in 0..source.tables.size {
    any first in 0..id { equality.are_equal(source, :ignored, first, id) }
  }
}

// Returns the first table that's equal to each, or none if they all differ.
fn find_repeats(source: Font) -> List<TableId>? {
  claim if result is some(found) {
    equality.are_firsts(source, :ignored, found)
  } else {
    not has_repeats(source)
  }

  firsts = equality.first_equals(source, :ignored)
  for id, first in firsts {
    if first != id { return firsts }
  }

  none
}

// Tables are equal whatever their links' tags, so a kept table's link may get a stub that a reader
// of a merged one doesn't expect. Only then do the tags keep tables apart.
fn merge_and_pack(take described: Font, firsts: [TableId]) -> (Merged, Packed) {
  proved require equality.are_firsts(described, :ignored, firsts)
  claim if succeeds { verify.holds(old described, result.1.bytes, font.root, 0) }
  claim if succeeds {
    result.0.is_of(old described, firsts)
      or (verify.finds returned false
        and result.0.is_of(old described, equality.first_equals(old described, :compared)))
  }

  safe_firsts = equality.first_equals(described, :compared)
  ignoring_tags: Merged? = if firsts == safe_firsts {
    none
  } else {
    merge.keep_firsts(described, firsts)
  }

  safe = merge.keep_firsts(described, safe_firsts)
  if take ignoring_tags is some(merged) {
    // The safe font reads just as the described one does, and has far fewer tables to look for.
    packed = pack(merged.font)
    if verify.finds(safe.font, packed.bytes) {
      proof merge.nothing_is_lost(old described, safe_firsts, safe, packed.bytes)
      return (merged, packed)
    }
  }

  packed = pack(safe.font)
  proof merge.nothing_is_lost(old described, safe_firsts, safe, packed.bytes)
  (safe, packed)
}
