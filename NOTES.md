# Notes

## Open questions
1. May rule 12 stop at 32 levels of nesting? A part may have parts of its own, to any depth. If one of
   those can't be packed, a part around it still might be, since the search is a heuristic. Only the
   nearest 32 that have several parts are tried, and the outermost. Trying them all could take hours
   to give up on 30,000 tables. Such a part may also get another layout than it would alone, and it's
   that one that counts toward the 4 GiB.
2. Is it right to cut an attempt short in a long jam? To give up in time, the search has the limits on
   copying that README.md gives. They count work and not seconds, so that the file doesn't depend on the
   machine. They assume that no layout fits after 100,000 late pieces in a row, which isn't proved.

## Rules that must always hold
1. Every offset in the file points forward and fits its field.
2. A reader who starts at the root and follows any offsets, going by each lookup's field, finds
   exactly the tables and lookup types that I described. No lookup is ever partly promoted.
3. If the first order fits, that's the file I get: nothing is copied, widened or promoted.
4. A link is only widened where I permitted it.
5. If the search gives up, it names the links that overflow, and writes no file.
6. Every copy, wide link and promotion in the file is explained.
7. The file has no copy, stub or extension record that could be left out by itself, and no copy that
   could be left out together with a copy that it links straight to.
8. No lookup is promoted if the same file would fit with it plain, and without the records that only
   it uses.
9. Each table that I described is either in the file, or has one `merged:` line that names a table
   that is.
10. Without `--merge`, no table is merged: tables are shared only where links name the same one.
11. It never gives up if no group, as README.md defines one, is over 65,535 bytes, unless the groups
    together exceed 4 GiB, or ten million tables and links.
12. It never gives up if the root has only `offset32` links, to parts that share no table and each
    pack alone, provided that the root and their files total under 4 GiB. See question 1.
13. `--merge` never gives up on a font that packs without it.

With `--merge`, rules 2, 4, 9 and 13 are about the font as I described it, and the others are about the
merged font, unless merging was skipped.

## Other rules
- An offset counts from the start of the table that holds it. It's unsigned and big-endian, and
  tables aren't aligned or padded.
- A wide link keeps its 16-bit field, which points to a stub: the link's tag, and then a 32-bit
  offset. Each is widened by itself, while a lookup's links go through records all together.
- When copies are left out, their links may move to a later piece of the table or to a stub that's
  already there. No lookup is promoted to let a copy go.
- With `--merge`, a kept table's links have their own `wide`, and gain none from the tables that went.
  If the font needed one of those, merging is skipped altogether.
- A part "alone" is its first table, and then the others in the order of the input.
- Stubs and records count toward the groups' bytes, but not toward their ten million tables and links.
- The limits on a font's size apply before it's merged.
- Of several pieces of one table, the last counts as the original, and the others as its copies.
- Links with the same target and tag may share a stub, and lookups' links with the same target and
  TYPE may share a record. A stub never serves as a record, or a record as a stub, even if their
  bytes would be the same.
- The offset that a link "would need" is for the same file without that one copy or stub. A stub that
  another link uses too is counted as staying, and so are the records of a lookup's copy.
- Among the links that a copy serves, a stub or a record counts as one, however many lead to it.
- On giving up, a link that overflows in several copies of its table is named once, with the offset
  that it needs in the first of them. A lookup that can't reach all of its records counts as plain.
- A `wide` or `offset32` link in a lookup is refused with the number of the lookup's `table` line.
- A table may be empty, and then an offset to it can equal the size of the file.
- A font of more than 2^30 tables, or more than 2^30 links, is refused as bad input.
- A line ends with LF or CR LF. A CR in the middle of one is refused, even in a comment.
- A name is any word that has no `#`, control character, line separator or text-direction mark.
- A file that's already at the output path is replaced whole, or left alone if the search gives up.
  The output can't be the input file, by any name, or through `-`.
- The output can't be the file or the pipe that the report goes to.
