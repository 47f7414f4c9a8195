# Notes

## Open questions
- **What does a wide link look like in the file?** SPEC.md doesn't say. Here the 16-bit field stays,
  and points to a stub: a tag that the input chooses, and then a 32-bit offset. A reader knows a stub
  by its tag, so each link is widened by itself. OpenType's extension lookups differ: they change a
  type in the parent, and widen all of its links together. That isn't supported.
- **Where is an offset measured from?** Here, always from the start of the table that holds it. It's
  unsigned and big-endian, and tables aren't aligned or padded.
- **How hard should it try to avoid a repair?** SPEC.md says "when needed". Here that means that the
  file wouldn't fit without any one copy or stub. A copy and the copies of its children aren't tried
  together, and about 1 in 160 small random fonts that were repaired could lose such a group.

## Rules that must always hold
1. Every offset in the file points forward and fits its field.
2. A reader who starts at the root and follows any offsets finds exactly the tables that I described.
3. If the first order fits, that's the file I get: nothing is copied or widened.
4. A link is only widened where I permitted it.
5. If the search gives up, it names the links that overflow, and writes no file.
6. Every copy and every wide link in the file is explained.
7. The file has no copy or stub that could be left out by itself.

## Other rules
- Tables with the same contents aren't merged. They're shared only where links name the same table.
- Of several pieces of one table, the last counts as the original, and the others as its copies.
- Links with the same target and tag may share a stub.
- The offset that a link "would need" is for the same file without that one copy or stub. A stub that
  another link uses too is counted as staying.
- On giving up, a link that overflows in several copies of its table is named once, with the offset
  that it needs in the first of them.
- A table may be empty, and then an offset to it can equal the size of the file.
- A font of more than 2^30 tables, or more than 2^30 links, is refused as bad input.
- A line ends with LF or CR LF. A CR in the middle of one is refused, even in a comment.
- A name is any word that has no `#`, control character, line separator or text-direction mark.
- A file that's already at the output path is replaced whole, or left alone if the search gives up.
  The output can't be the input file, by any name, or through `-`.
- The output can't be the file or the pipe that the report goes to.
