# Reviews

## 2027-01-07, of commit 4ad9fd6

A second review of the same code, which looked where the one below didn't. One more bug, of speed.
No wrong answer and no panic was found.

### Bug: a large map that survives a dead rack takes minutes at the default limit

The input is 48 disks in 12 racks, with 400,000 pieces of 8+3. Each piece has its 11 fragments in 11
different racks, on a disk picked at random in each.

    awk 'BEGIN {
      for (r = 0; r < 12; r++) print "rack r" r " holds d" r, "d" r + 12, "d" r + 24, "d" r + 36
      s = 1
      for (p = 0; p < 400000; p++) {
        printf "piece p%d size 1 needs 8 on", p
        for (r = 0; r < 12; r++) if (r != p % 12) {
          s = s * 16807 % 2147483647
          printf " d%d", r + 12 * (s % 4)
        }
        print ""
      }
    }' > spread.map
    tmp/main spread.map
    tmp/main spread.map --disk-chance 1/18250 --rack-chance 0.01%

**Right:** a report within seconds. README.md gives 12 s for 400,000 pieces of 8+3 scattered on 48
disks, and says that the overall chance "adds little on up to a dozen racks". A separate program got
all the losing counts that both runs need in 1.2 s on one core: 126720 for 4 disks, 126720 for a rack
and 3 disks, and 1584000 for a rack and 4 disks.

**Seen:** the right counts and rows of the overall chance, but after **103 s and 143 s** in two runs of
the first command, and **198 s and 263 s** in two of the second. That's on four cores, with nothing
printed meanwhile. As many pieces scattered over 6 racks with no regard to racks took 9 s, in line with
README.md. With 4,096 pieces, the two commands take 0.6 s and 1.5 s.

### For the owner to decide

1. **A stray word can count as a copy.** With `rack a holds a1 and a2` and
   `piece p size 1 needs 1 on a1 and a2`, two copies count as three, and two failed disks have a 0%
   chance of loss. There's no note of empty disks, since `and` holds a piece. Likewise, after README.md's
   `a2 // old shelf`, a piece `on a1 // b1` has three copies where one was meant. The heading's count of
   disks and the warnings show it, as in `losing 3 disks (a1 and a2)`.
2. **Separate groups aren't quick on hundreds of disks,** even at the default limit. In 10 racks, RAID
   groups of 8+2 take 0.9 s on 240 disks, 10 s on 500 and 114 s on 1,000. Mirrors take 27 s on 600.
   That's far beyond the spec's few dozen disks, but README.md gives no largest size.
3. **Maps whose names aren't UTF-8 can get the same name.** Two files whose names differ only in a
   Latin-1 letter, or in a control character, look alike in the report, so `Better:` doesn't say which
   one won. The order of the columns still does.

### What was tried

- 723 random maps of 30 to 129 disks, against a separate model that multiplies the counts of separate
  groups. They had uneven racks, doubled fragments, limits up to every disk and rack, sizes around powers
  of 2^64 and of 5,000 digits, and chances with denominators of up to 20 digits. The tables for no dead
  rack and for each one, and the overall chance down to "Most at risk", all agreed.
- 12,000 damaged copies of a map. None caused a panic or printed a raw control character, and each one
  that was accepted had the heading that a separate reader gave. The 23 given cases pass too.
- A map from a pipe that stalls for 75 s, a reader that stalls for 150 s, a non-blocking output, signals
  while reading and counting, links that are good, dangling or looped, and odd file names.
- Speed on rings with shuffled lines, grids, groups with mirrors across them, pieces of up to 20,000
  fragments, a million pieces with three copies, 72 and 96 disks, and 60 racks that are certain to fail.
  Wide pieces that overlap are slow at a high limit, as README.md warns: eight of 10+6 on 48 disks take
  0.5 s at a limit of 10, and over 25 s at 60.

## 2027-01-07, of commit b011c8a

One bug, of speed. No wrong answer and no panic was found.

### Bug: separate pools of disks take minutes at a limit of 9 or 10

The input is 60 disks in 6 racks, split into five pools of 12 that share no disk. Each pool has 160
pieces, each with three copies in three racks.

    awk 'BEGIN {
      for (r = 0; r < 6; r++) {
        printf "rack r%d holds", r
        for (d = r; d < 60; d += 6) printf " d%d", d
        print ""
      }
      for (g = 0; g < 60; g += 12)
        for (a = 0; a < 12; a++) for (b = 0; b < a; b++) for (c = 0; c < b; c++)
          if (a % 6 != b % 6 && a % 6 != c % 6 && b % 6 != c % 6)
            printf "piece p%d size 1 needs 1 on d%d d%d d%d\n", n++, g + a, g + b, g + c
    }' > pools.map
    tmp/main pools.map --up-to 10

**Right:** a report within seconds. README.md says that separate groups are "quick at any limit". It
also says that pieces that overlap more are harder, but here they overlap only inside a pool of 12
disks. With just one pool's pieces, the program takes 0.01 s at `--up-to 60`. A separate script got
the losing counts with no dead rack, at any limit, in 0.2 s: 1689316875 for 8 disks, 11842467900 for 9,
67964837490 for 10 and 1380726527025 for 12.

**Seen:** the right counts, after 0.6 s at a limit of 6, 23 s at 8, 94 s at 9 and **5 min 33 s at 10**,
on four cores and with nothing printed meanwhile. Five pools of 12 disks, each with 128 pieces of 4+2
placed at random, took 40 s at a limit of 8. The default limit is quick.

### For the owner to decide

Each of these follows the rules as they're written, but could hurt a user.

1. **A piece can vanish into a comment.** If one file ends in `piece p size 1 needs 1 on a1 b1 # mirror`
   with no line break, and `cat` joins it to `piece q size 1 needs 1 on a1`, then q is part of the
   comment. The report says that it takes two disks to lose data, though one loses q. Only the
   heading's count of pieces shows it. Other lines that run together are refused.
2. **The count of pieces doesn't show every cut.** README.md calls it the thing to check. But a map
   whose last line is cut from `on d2 d10` to `on d2 d1` keeps its count, and is reported with the
   wrong disk.
3. **`Tie:` doesn't mention the limit.** Six copies against twelve, on 12 racks of one disk, is
   `Tie: the counts are equal in every row.` at the default limit, since every count is 0. At
   `--up-to 6` the twelve copies win.
4. **"At most" can read as less than the true chance.** One copy on one disk, with
   `--disk-chance 0.199999`, gives `at most 19.99...%`. That's right with its dots, but not for someone
   who quotes the digits. `--one-in` rounds that end the safe way.
5. **`--one-in` is coarse for large chances.** The same map at 0.41 and at 0.6 is most at risk "with a
   chance of 1 in 2" both times. At 0.6 the range is `at least 1 in 2, at most 60%`, which is the open
   question in NOTES.md.
6. **"Raise the limit" can be a long wait.** With `--rack-chance`, 30 mirrors on 30 racks take 2 s at a
   limit of 6 and 24 s at 8, with no sign of progress. A map that's compared with a copy of itself gets
   that advice too, until nothing is left uncounted.

### What was tried

- 3,000 random runs against a separate model that tries every outcome, with every line of the report
  compared but for its spacing. They had one or two maps of up to 12 disks, uneven racks, doubled
  fragments, shuffled lines, CR LF, sizes of 0 and 10^25, limits of 0 to 20, chances of 0 to 1,
  `--each-rack` and `--one-in`. All agreed.
- Odd maps: a byte-order mark at the start and in the middle, NULs, escapes, Latin-1, emoji, keywords
  as names, lines that run together, racks declared twice, and sizes of 5,000 and 5,001 digits. The last
  is refused, though its message doesn't say that the length is why.
- 29 spellings of a chance, odd and huge limits, a repeated option, a folder, pipes as maps, the same
  map twice, a report fed back in, and a full or closed output.
- Speed on 48 and 60 disks, at limits of 8 and 60: RAID groups, mirrors, one wide piece, rings and
  pools. Rings slow down with more spare fragments: at a limit of 60, 4+2 takes 1 s, 3+3 takes 10 s and
  4+3 takes 24 s.
