# Notes

## Rules that must always hold
1. Every offset in the file points forward and fits its field.
2. A reader who starts at the root and follows any offsets, going by each lookup's field, finds
   exactly the tables and lookup types that I described. No lookup is ever partly promoted.
3. If the first order fits, that's the file I get: nothing is copied, widened or promoted.
4. A link is only widened where I permitted it.
5. If the search gives up, it names the links that overflow, and writes no file.
6. Every copy, wide link and promotion in the file is explained.
7. Nothing in the file is spare. It wouldn't fit without any one of its copies, stubs or extension
   records, or without a copy together with a copy that it links straight to. Nor would it fit with a
   promoted lookup made plain, and without the records that only that lookup uses.
8. Each table that I described is in the file, or else I gave `--merge`, and it has one `merged:` line
   that names a table that is.
9. It never gives up if no group, as README.md defines one, is over 65,535 bytes, unless the groups
   together exceed 4 GiB, or ten million tables and links.
10. It never gives up if the root has only `offset32` links, to parts that share no table and each
    pack alone, provided that the root and their files total under 4 GiB. Parts may be nested to any
    depth. But if a nested one can't be packed, only the nearest 32 around it that have several parts
    are tried whole, and the outermost.
11. `--merge` never gives up on a font that packs without it.

With `--merge`, rules 2, 4, 8 and 11 are about the font as I described it, and the others are about the
merged font, unless merging was skipped.

## Other rules
### The input and the output
- A line ends with LF or CR LF. A CR in the middle of one is refused, even in a comment.
- A name is any word that has no `#`, control character, line separator or text-direction mark.
- A table may be empty, and then an offset to it can equal the size of the file.
- A `wide` or `offset32` link in a lookup is refused with the number of the lookup's `table` line.
- A font of more than 2^30 tables, or more than 2^30 links, is refused as bad input.
- The limits on a font's size apply before it's merged.
- A file that's already at the output path is replaced whole, or left alone if the search gives up.
- The output can't be the input file, by any name or through `-`. Nor can it be the file or the pipe
  that the report goes to.

### The search
- Links with the same target and tag may share a stub, and lookups' links with the same target and
  TYPE may share a record. A stub never serves as a record, or a record as a stub, even if their
  bytes would be the same.
- When copies are left out, their links may move to a later piece of the table or to a stub that's
  already there. No lookup is promoted to let a copy go.
- A part "alone" is its first table, and then the others in the order of the input. One that has parts
  of its own may get another layout than it would alone, and it's that one that counts toward the 4 GiB.
- Stubs and records count toward the groups' bytes, but not toward their ten million tables and links.

### The report
- Of several pieces of one table, the last counts as the original, and the others as its copies.
- The offset that a link "would need" is for the same file without that one copy or stub. A stub that
  another link uses too is counted as staying, and so are the records of a lookup's copy.
- Among the links that a copy serves, a stub or a record counts as one, however many lead to it.
- On giving up, a link that overflows in several copies of its table is named once, with the offset
  that it needs in the first of them. A lookup that can't reach all of its records counts as plain.
