# Reviews

## 2027-01-07, after `--merge`
One bug, which is about time. No run wrote a wrong file, lost data or panicked.

### Tried
- About 45,000 random fonts of up to 47 tables, with lookups, tags, repeats and sizes at the edge of
  reach, against a reader and a model of my own. Half had repeats, and were also run with `--merge`.
  That matched sharing by hand, except in about 500 where it would have misled a reader about a stub.
- The positioning lookups of the DejaVu fonts, with each table spelled afresh. DejaVu Sans goes from
  3,315 tables and 39,982 bytes to 1,009 and 25,902. That's the ticket's figures, less a 10-byte header.
- Mark and kerning fonts of up to 1.2 million tables, chains of 100,000, and 4 GiB with `--merge`.
- Odd names, counts and line endings, and outputs that are links, pipes, devices or the input.

### Bug: giving up takes minutes on 30,000 tables
This prints a 3 MB description of 30,000 small tables with three parents each. About a third are
lookups, and about a third of the others' links are `wide`.

    import random
    r, n = random.Random(1), 30000
    kids = [[] for _ in range(n)]
    for c in range(1, n):
        for _ in range(3): kids[r.randrange(max(0, c - 3000), c)].append(c)
    for i in range(n):
        lookup = r.random() < 0.3
        print(f"table t{i}\nbytes {i:08x}" + lookup * "\ntype16 0001 extension 0009")
        for c in kids[i]: print(f"offset16 t{c}" + (not lookup and r.random() < 0.3) * " wide ff")
        print(f"fill {r.randrange(100)} 41")

- **Right:** an answer within about 30 s. README.md says that giving up takes "up to half a minute on
  30,000 tables that are heavily shared".
- **Seen:** `fit-offsets font.txt /dev/null` printed nothing for 141 s in one run and 180 s in another,
  nearly all of it processor time, and then gave up with 30,322 overflows. The same links with no
  lookup and no `wide` give up in 3 s, and with just one of the two in 44 to 52 s. With 1000 for 3000,
  it took 178 s. The fonts that I shaped like real ones gave up in 15 s at most.

### For the owner to decide
In these inputs, `;` stands for a new line.

1. **Should `--merge` give up on a font that packs without it?** It can, in two ways. Both follow the
   ticket, but the message doesn't say that leaving the option out would work.
   - A merged link loses its `wide`, as NOTES.md says. This packs into 140,017 bytes, but with
     `--merge` it gives up on `narrow+0 -> x`. Put `wide` before `narrow`, and it packs either way.

         table head; offset32 narrow; offset16 wide; offset16 big
         table narrow; offset16 x
         table wide; offset16 x wide ff
         table x; fill 70000 41
         table big; fill 70000 42

   - With no `wide` involved, the search can miss the copies that would undo a merge. That was 12 of
     about 22,700 random fonts with repeats, and none of those shaped like real ones. This packs into
     198,062 bytes. With `--merge`, which only joins its three empty tables, it gives up on `a+4 -> d`.

         table a; offset16 b; offset16 c; offset16 d
         table e; type16 0001 extension 0009; offset16 f; fill 9000 41
         table empty1
         table g; offset16 e; offset16 h; offset16 i
         table d; offset16 j; offset16 f; fill 20000 41
         table f; offset16 k; fill 15000 41
         table c; offset16 g; fill 15000 41
         table j; offset16 empty1; offset16 l; fill 10000 41
         table i; offset16 empty2; fill 20000 41
         table b; offset16 m; fill 15000 41
         table empty2
         table empty3
         table n; fill 22000 41
         table l; offset16 k; fill 20000 41
         table m; offset16 o; fill 15000 41; offset16 n
         table k; fill 9 41
         table h; offset16 empty3; fill 22000 41
         table o; offset16 empty2

2. **Is it still enough to judge repairs one at a time?** NOTES.md allows two copies that could only go
   together, and they can be a large part of the file. This packs into 260,049 bytes, and the same
   layout fits in 160,047 without its copies of `b` and `e`.

       table root; offset16 a; offset16 b
       table b; offset16 e; fill 30000 41
       table a; offset16 c wide ff; offset16 d; offset16 e
       table c; bytes 01; offset16 b; offset16 f wide ff; fill 30000 41
       table e; fill 70000 41
       table f; bytes 01; offset16 g; fill 30000 41
       table g; fill 10 41
       table d; offset16 g wide ff

   Five random fonts also kept a copy that could go if a plain lookup were promoted through records that
   were already there. None of those copies was over 8 bytes.
