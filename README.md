# fit-offsets

A font is made of binary tables that point to one another by offsets. Most of those offsets have 16 bits
and can only point forward, so a table has to start within 65,535 bytes of each table that links to it. In
a large font, the tables in between can push it further away than that, and then the link *overflows*.

fit-offsets is a reference packer for people who design such formats. It reads a description of the tables
and their links, lays them out so that every offset reaches, and writes the packed bytes to a file.

It begins with the *first order*, which puts the tables that are nearest the root first. If that fits,
that's the file. Otherwise it makes repairs of four kinds, and explains each one:
- It **reorders** the tables.
- It **copies** a shared table, so that parents that are far apart each have one in reach.
- It **widens** a link, if you permitted that. The 16-bit offset then points to a nearby *stub*, which is
  a few bytes that hold a 32-bit offset to the table.
- It **promotes** an OpenType lookup, which sends all of that table's links through 32-bit offsets.

## Packing a font
examples/kerning.txt describes three large subtables that share one coverage table. These commands build
the program and pack that font:

    stet build -o tmp/fit-offsets
    tmp/fit-offsets examples/kerning.txt tmp/kerning.bin --map

The program writes tmp/kerning.bin, and prints a report of its repairs. There, `lookup+2 -> latin` is the
link whose field is 2 bytes into the table `lookup`. With `--map`, it also prints the start and the size of
everything in the file.

    in the first order, 3 links overflow
    widened: lookup+2 -> latin would need offset 80028, so it goes through a stub at 18
    reordered: lookup+6 -> cyrillic needed offset 70016, and now has 14
    copied: cyrillic+2 -> coverage would need offset 80008, so a copy at 50028 serves 1 link
    copied: greek+2 -> coverage would need offset 70008, so a copy at 80038 serves 1 link
    reordered: latin+2 -> coverage needed offset 90008, and now has 40004
             0         10  header
            10          8  lookup
            18          6  stub(latin)
            24      50004  cyrillic
         50028          6  coverage (copy)
         50034      30004  greek
         80038          6  coverage (copy)
         80044      40004  latin
        120048          6  coverage
        120054          4  names
    packed 7 tables into 120058 bytes

If it finds no layout that fits, it gives up, names the links that overflow, and writes no file. That
happens to the same font when no link is permitted to widen. An input of `-` is standard input.

    $ sed 's/ wide ffff//' examples/kerning.txt | tmp/fit-offsets - tmp/narrow.bin
    fit-offsets: gave up, and wrote no file. In the best layout found, 1 link overflows:
      lookup+6 -> cyrillic needs offset 70028, which is 4493 too far

It exits with 0 if it wrote the file, 1 if it gave up, 2 for bad input or arguments, and 3 if it
couldn't write its output. It exits with 102 if it ran out of memory.

With `--merge`, it merges the tables that are equal before it packs them. See [Merging](#merging).

## The input
Each line starts a table or adds a field to the end of it, and `#` begins a comment. This describes a
table of four bytes, whose last two are an offset to a table of three:

    table header
      bytes 0001
      offset16 names
    table names
      fill 3 41

| Line | Meaning |
|-|-|
| `table NAME` | Starts a table. The first is the root, and goes at the start of the file. |
| `bytes 0001 ab` | These bytes, in hex. |
| `fill 40000 ab` | One byte, repeated. |
| `offset16 NAME` | A 16-bit offset to a table. |
| `offset16 NAME wide TAG` | The same, but it may be widened. TAG is bytes in hex. |
| `offset32 NAME` | A 32-bit offset to a table. |
| `type16 TYPE extension EXT` | A two-byte field that makes the table a lookup. TYPE and EXT are four hex digits each, and have to differ. |

An offset is unsigned and big-endian, and counts from the start of the table that holds it. Tables
aren't aligned or padded. The root has to lead to every table, there can be no cycle, and the tables may
add up to 4 GiB.

A widened link keeps its 16-bit field, which points to a stub: the tag, and then a 32-bit offset
from the stub to the table. A reader knows a stub by its tag, so the table has to begin with fixed
bytes that differ from the tag. Each link is widened by itself.

## Lookups
In OpenType, a lookup is a table that lists subtables of one type, and it can become an *extension* to
reach those that are far away.

Here, a lookup has one `type16` line, and no `wide` or `offset32` link. If a `wide` link leads to it, it
has to differ from the tag with either value in its field. In the file, each lookup, and each copy of
one, is either of these:
- **Plain.** The field holds TYPE, and every link points straight to its target.
- **Promoted.** The field holds EXT, and every link points to an eight-byte *extension record*:
  `0001`, TYPE, and a 32-bit offset from the record to the target.

The map shows a record as `extension(b)`, after its target. Each promoted lookup gets one line:

    promoted: kern+8 -> b would need offset 65536, so the lookup at 0 is an extension with 2 links

That names the link that would need the most, or the first in a tie, if the lookup were plain and the
file lacked the records that only it uses.

## Merging
With `--merge`, a description may spell a table out afresh wherever it's used. Two tables are equal if
they have the same size and bytes, and their offsets have the same places and widths and lead to equal
tables. A lookup only equals one whose `type16` field has the same place, TYPE and EXT. Names don't
matter, and nor does how the bytes were spelled.

Of equal tables, the first in the input is kept, and gets the links that led to the others. The font
is then packed, reported and mapped as if it had been described that way. So a kept table may still be
copied, and the last line counts only the kept tables. The report begins with a line for each table
that went, in the order of the input. Giving up prints none.

    merged: cover2 into cover1

`wide` doesn't count in the comparison, and a kept table's links have just their own. There's one
exception. If the file would lead a reader of a merged table to a stub that its own link didn't permit,
the whole font is merged and packed again, and then equal tables' links need the same tags too.

If no packing is found for the merged font, it packs the font as described. The file, report and map are
then exactly those without the option, after the line below. If that fails too, it gives up, and names
the merged font's links.

    merging skipped: no packing was found for the merged font

## What always packs
Finding a layout is NP-hard, so the search can give up on a font that has one. But it always packs these:
- **A font whose first order fits.**
- **A font whose groups are small.** A *group* begins at the root, and at each target of an `offset32`, a
  `wide` link or a lookup's link. It has that table, all that can be reached from it without such links,
  and the stubs and records that those tables could use. If no group is over 65,535 bytes, the font packs,
  unless the groups together exceed 4 GiB, or ten million tables and links.
- **A font whose parts each pack alone.** If the root has only `offset32` links, and their targets lead to
  no table in common, each target and all below it is a *part*. The root and the parts' files have to total
  under 4 GiB. Step 5 below has a limit for parts that are nested.
- **With `--merge`, any font that packs without it.**

## The search
The search stops at the first of these steps that fits. The same input always gives the same file.

1. **The first order.** Of the tables whose parents are all placed, the one nearest the root goes
   next, or in a tie the one that's first in the input. A link's length is the largest offset that
   its field holds, plus its target's size. Every lookup is plain.
2. **Other orders.** A table's *deadline* is the last position that its parents can reach. It orders by
   deadline, and nudges the ends of each overflowing link together. Then it goes depth first, as far as
   the deadlines allow. With up to 10 tables and 100 links, it tries every order.
3. **Copies, wide links and promotions.** It goes depth first again, and copies a shared table just
   before a parent would lose reach of it. It tries widening all the permitted links and promoting
   all the lookups, then the heavier half, and so on, and keeps the smallest file. A copy, a stub, a
   record or a promotion is then dropped if the file would fit without it.
4. **Last resorts.** It nudges a layout that has those repairs. It tries step 3 again with none of the
   lookups promoted, and with all. For a small font, it tries up to a million steps of an exhaustive
   search.
5. **Parts.** It packs each part as a font of its own, and puts them end to end. Parts may be nested. If
   an inner one fails, it tries up to 32 of those around it whole, and the outermost.
6. **Groups.** It gives each group its own copies, puts the groups end to end, and drops what's spare.

It may make more repairs than the fewest. A copy, and a copy that it links straight to, both go if the same
file would fit without the two, and whatever is then spare goes too. Other repairs are judged one at a
time, so three copies, or a copy and a stub, can all stay though the file would fit with none of them.

## Limits and times
Each layout that the search builds is an *attempt*, and one stops copying after 4 GiB, or ten million
tables and links. Once the attempts have placed six million tables, stubs and records between them, one
also stops copying if 100,000 in a row come too late for their links. After 80 million, each may only
copy 200,000 tables and links. These limits count work and not seconds, so that the file doesn't depend
on the machine. They assume that no layout fits after 100,000 late pieces in a row, which isn't proved.

A font of 28,000 tables (3 MB) takes about 0.2 s, and one of 790,000 (97 MB) about 4 s and 700 MB of
memory. The tables and the file are both held in memory, so 4 GiB of `fill` needs 8 GiB. A list of
1,600 lookups above 100,000 tables takes about a second. `--merge` adds under 0.1 s for 100,000 small
tables. If some equal tables differ in `wide`, it holds the tables twice, and may search twice.

Giving up can take longer: about 20 s on 30,000 tables that are heavily shared, and 40 s on the worst
such font that we've built. A font that has parts may take that long, and then as long as they do one
by one. With `--merge`, a font that has equal tables may take twice as long, since it's tried both ways.

## What's proved, and what's tested
The proofs start after the description has been read, and end at the bytes that are handed over to be
saved. So reading the description, and all that's printed, are only tested. The main claims are at the
top of src/main.stet.

**Proved of what a reader finds.**
- A reader who starts at the root of a saved file and follows any offsets finds exactly the tables
  that you described, byte for byte, and only meets a stub where you permitted one.
- Each lookup that the reader finds is either wholly plain or wholly promoted, with its own TYPE.

If `--merge` joins tables that differ in `wide`, those two rest on a check on every run. The file is
read back, and if it would mislead a reader, the font is merged again with tags compared.

**Proved of merging.**
- Without `--merge`, no table is merged.
- With it, merging is only skipped if the merged font couldn't be packed, and the command only gives up
  if the search fails on the font as you described it too.
- Otherwise just the first of each set of equal tables is kept, in the order of the input, and it gets
  the links that led to the others. Each of those is listed once for the report, with the kept one's
  name.
- "Equal" either ignores `wide` throughout the font, or counts it throughout. That it only counts when
  the file would otherwise mislead a reader is tested, and not proved.

**Proved of packing.** With `--merge`, these are about the merged font, unless merging was skipped.
That font may need repairs even if the one that you described doesn't.
- The first order is the one described above: each table once, after its parents, nearest first.
- If all the offsets fit in that order, the command doesn't give up, and the file is exactly the
  tables in that order, with no copy, stub or promotion.
- The file is whole tables, stubs and records, end to end. Each offset fits its field, and points to
  the start of a later one.
- Each promoted lookup has a link that would overflow if it were plain, and the file lacked the records
  that only it uses.
- If it gives up, it writes no file, and has at least one link to name. Those are exactly the links
  that don't reach in one layout, though another layout might have fitted.
- Once the search has a layout that fits, turning it into bytes can't panic.
- The search's queue of waiting tables is a tree that stays balanced, whatever their order.

**Proved of refusing and saving.**
- A font is refused if it has a cycle, a table that the root doesn't lead to, a table that could be
  taken for a stub, or a lookup with a `wide` or `offset32` link. That other fonts are accepted is only
  tested.
- A run only succeeds if the file was saved, and no other file is written.

**Checked on every run.** The bytes are read back before they're saved, though that's proved to pass.
A merged font goes through the checks for refusal again, and the command would panic if it failed one.
It would also panic if an order made of parts or groups, or by dropping pairs, didn't point forward.

**Not proved.** The parser, the merging, the search and the report aren't proved to end, or never to
panic on an index or a sum. Nothing is proved about time or memory, or that the search ever finds a
repair.

**Only tested.**
- The parser is tested on random descriptions that use every kind of line, comment and line ending.
- The report, the map and the message on giving up are tested on random fonts of up to 200 tables, with
  several tags, lookups, empty tables and links anywhere in a table. A separate reader and a plain model
  work out the lines that they should have. So it's tested, and not proved, that every copy, wide link and
  promotion is explained.
- Random fonts with repeats have to give the file, report and map that they do when a plain model shares
  their tables. That tests the `merged:` lines, and that it doesn't matter how bytes were spelled.
- Random fonts test that a file wouldn't fit without any one of its copies, stubs or records, or without a
  copy and one that it links straight to.
- That a font whose groups are small always packs is tested on random ones and on 150 kerning fonts. The
  same is tested for parts that each pack alone, on random ones, 500 side by side and 50,000 nested.
- The search's quality is tested in two ways. Small fonts are compared with a search of every order, and
  there's a floor on how often tight fonts are fitted.
- Giving up is timed on two fonts of 30,000 tables, and on five more in slow/.
- Tests check the exit codes, that a crash or a full disk leaves no partial file, and that an output is
  refused if it's the input's file or the report's.
- The scripts in test/ run the built program on fonts of up to 200,000 tables, on 1,600 lookups, on merging
  100,000 tables, and on 4 GiB with offsets of 4,294,967,295 and one more. That last script is skipped
  unless there's 10 GiB of memory and 5 GiB of disk to spare.

To check all of this, run `stet prove --thorough` and then `stet test --thorough --scripts`. The script in
slow/ has to be run by hand, as its first lines say.
