# Reviews

## 2027-01-07, after `--merge`
One bug, which is about time. No run wrote a wrong file, lost data or panicked.

### Tried
- About 45,000 random fonts of up to 47 tables, with lookups, tags, repeats and sizes at the edge of
  reach, against a reader and a model of my own. Half had repeats, and were also run with `--merge`.
  That matched sharing by hand, except in about 500 where it would have misled a reader about a stub.
- The positioning lookups of the DejaVu fonts, with each table spelled afresh. DejaVu Sans goes from
  3,315 tables and 39,982 bytes to 1,009 and 25,902. That's the ticket's figures, less a 10-byte header.
- Mark and kerning fonts of up to 1.2 million tables, chains of 100,000, and 4 GiB with `--merge`.
- Odd names, counts and line endings, and outputs that are links, pipes, devices or the input.

### Bug: giving up takes minutes on 30,000 tables
This prints a 3 MB description of 30,000 small tables with three parents each. About a third are
lookups, and about a third of the others' links are `wide`.

    import random
    r, n = random.Random(1), 30000
    kids = [[] for _ in range(n)]
    for c in range(1, n):
        for _ in range(3): kids[r.randrange(max(0, c - 3000), c)].append(c)
    for i in range(n):
        lookup = r.random() < 0.3
        print(f"table t{i}\nbytes {i:08x}" + lookup * "\ntype16 0001 extension 0009")
        for c in kids[i]: print(f"offset16 t{c}" + (not lookup and r.random() < 0.3) * " wide ff")
        print(f"fill {r.randrange(100)} 41")

- **Right:** an answer within about 30 s. README.md says that giving up takes "up to half a minute on
  30,000 tables that are heavily shared".
- **Seen:** `fit-offsets font.txt /dev/null` printed nothing for 141 s in one run and 180 s in another,
  nearly all of it processor time, and then gave up with 30,322 overflows. The same links with no
  lookup and no `wide` give up in 3 s, and with just one of the two in 44 to 52 s. With 1000 for 3000,
  it took 178 s. The fonts that I shaped like real ones gave up in 15 s at most.

### For the owner to decide
In these inputs, `;` stands for a new line.

1. **Should `--merge` give up on a font that packs without it?** It can, in two ways. Both follow the
   ticket, but the message doesn't say that leaving the option out would work.
   - A merged link loses its `wide`, as NOTES.md says. This packs into 140,017 bytes, but with
     `--merge` it gives up on `narrow+0 -> x`. Put `wide` before `narrow`, and it packs either way.

         table head; offset32 narrow; offset16 wide; offset16 big
         table narrow; offset16 x
         table wide; offset16 x wide ff
         table x; fill 70000 41
         table big; fill 70000 42

   - With no `wide` involved, the search can miss the copies that would undo a merge. That was 12 of
     about 22,700 random fonts with repeats, and none of those shaped like real ones. This packs into
     198,062 bytes. With `--merge`, which only joins its three empty tables, it gives up on `a+4 -> d`.

         table a; offset16 b; offset16 c; offset16 d
         table e; type16 0001 extension 0009; offset16 f; fill 9000 41
         table empty1
         table g; offset16 e; offset16 h; offset16 i
         table d; offset16 j; offset16 f; fill 20000 41
         table f; offset16 k; fill 15000 41
         table c; offset16 g; fill 15000 41
         table j; offset16 empty1; offset16 l; fill 10000 41
         table i; offset16 empty2; fill 20000 41
         table b; offset16 m; fill 15000 41
         table empty2
         table empty3
         table n; fill 22000 41
         table l; offset16 k; fill 20000 41
         table m; offset16 o; fill 15000 41; offset16 n
         table k; fill 9 41
         table h; offset16 empty3; fill 22000 41
         table o; offset16 empty2

2. **Is it still enough to judge repairs one at a time?** NOTES.md allows two copies that could only go
   together, and they can be a large part of the file. This packs into 260,049 bytes, and the same
   layout fits in 160,047 without its copies of `b` and `e`.

       table root; offset16 a; offset16 b
       table b; offset16 e; fill 30000 41
       table a; offset16 c wide ff; offset16 d; offset16 e
       table c; bytes 01; offset16 b; offset16 f wide ff; fill 30000 41
       table e; fill 70000 41
       table f; bytes 01; offset16 g; fill 30000 41
       table g; fill 10 41
       table d; offset16 g wide ff

   Five random fonts also kept a copy that could go if a plain lookup were promoted through records that
   were already there. None of those copies was over 8 bytes.

## 2027-01-08, where the last review didn't look
No new bug, and no run wrote a wrong file, lost data or panicked. But the search often gives up on
ordinary fonts that are easy to pack, which is question 3 below. The bug above is still there: it took
114 s.

### Tried
- Fonts built from a known packing: 600 shaped like positioning tables, with up to 60 lookups and
  thousands of tables, 7,300 simpler ones with shared children, and 500 made of parts that pack alone.
- 12,000 random fonts of up to 400 tables, with empty tables, repeated links, tags of 30,000 bytes and
  tags that look like records. A reader of my own checked each file, its map, its `copied:`, `widened:`
  and `promoted:` lines, and that no copy, stub, record or promotion could go by itself.
- Time, on ladders, dense graphs, tables of 30,000 links, a table with 100,000 parents, and mark fonts
  of up to 350,000 tables. None took over 4 s.
- Closed and full standard streams, a limit on file size, 40 runs saving to one path, a kill while
  saving, a cycle of 200,000 tables, and the same description twice. The kill left the old output
  whole, and a hidden, partial `.NAME.….saving~` beside it.

### For the owner to decide
3. **Should it give up on a font in which every subtable fits easily?** README.md allows giving up on a
   font that has a packing, so I don't count this as a bug. But these fonts aren't tight, and the
   packing takes no search: promote the lookups, and give each subtable its own copy of what's below it.

   This prints a kerning font of 701 tables and 110,000 bytes. Its 100 lookups share pair sets, which
   share device tables. No subtable comes to more than 12,043 bytes with all that it leads to. Given
   any argument, it prints the same font with each subtable's tables spelled afresh.

       import random, sys
       r, afresh = random.Random(1), len(sys.argv) > 1
       print("table list", *(f"offset16 lookup{i}" for i in range(100)), sep="\n")
       tables = {}
       for i in range(100):
           own, pairs = f"_{i}" * afresh, r.sample(range(400), 40)
           print(f"table lookup{i}\ntype16 0002 extension 0009\noffset16 sub{i}\ntable sub{i}")
           for p in pairs:
               print(f"offset16 pairs{p}{own}")
               tables[f"pairs{p}{own}"] = f"offset16 device{p % 100}{own}\nfill {50 + p} 41"
               tables[f"device{p % 100}{own}"] = f"bytes {p % 100:016x}"
       for name, fields in tables.items(): print(f"table {name}\n{fields}")

   - **Shared,** it gives up in 0.1 s on 3 links. The first is `sub66+10 -> pairs350`, 19 too far.
   - **Spelled afresh,** it packs into 1,038,855 bytes. That file also reads back as the shared font.
   - **Spelled afresh, with `--merge`,** it gives up again. So question 1 does reach fonts that are
     shaped like real ones, and written the way that the ticket describes.

   44 of 50 seeds go the same way. It also gave up on 72 of the 600 positioning fonts, about evenly
   whether lookups, `wide` or `offset32` led to their subtables. All 72 pack when they're spelled
   afresh. And of the 500 fonts whose root has just an `offset32` to each of five unconnected parts, it
   gave up on 46, though it packs each part alone and they could go end to end.
