# diskloss

Counts the combinations of disk failures that would destroy data, with and without a dead rack. It
prints exact chances, the expected amount lost and real sets of disks that cause a loss. Given two
placements, it says which is better.

    stet build -o tmp/diskloss
    tmp/diskloss examples/copies.map --up-to 3
    tmp/diskloss examples/copies.map examples/fragments.map

`--up-to N` is the most disks that fail at once, 4 by default. `--each-rack` adds a table for each
dead rack.

## The map

    rack a holds a1 a2 a3
    rack b holds b1 b2 b3
    rack c holds c1 c2 c3

    piece mail  size 200 needs 1 on a1 b1 c1           # three copies
    piece video size 900 needs 4 on a1 a3 b1 b3 c1 c3  # any four of six fragments

A piece survives while at least `needs` of its copies or fragments remain. Name a disk twice if it
holds two of them. Sizes are whole numbers, in any one unit. Two maps that are compared must have the
same disks in the same racks.

## The report

For `examples/copies.map --up-to 3`, it includes:

    No dead rack
    failed  combinations  losing  chance of loss    expected amount lost
         0             1       0  0 = 0%            0
         1             9       0  0 = 0%            0
         2            36       0  0 = 0%            0
         3            84       3  1/28 = 3.571...%  400/21 = 19.04...

    Warning: losing 3 disks (a1 b1 c1) destroys 1 piece (mail)
    Warning: losing rack a and 2 disks (b1 c1) destroys 1 piece (mail)

So if three disks fail, and any three are as likely as any others, the chance of losing something is
1/28. A second table does the same for any one dead rack and failed disks in the other racks.

A comparison lists both maps' losing counts, from the fewest failed disks up. The first row that
differs decides, and if none does, it's a tie:

    Better: examples/copies.map, with 0 against 18 for the failure of a rack and 1 disk.

The exit code is 0 for a report, even one with warnings, 1 for a mistake in a map or maps that don't
match, 2 for a wrong option or a file that can't be read, and 3 if the output can't be written.

## Speed

Regular layouts are quick at any limit: on 60 disks, six RAID groups of 8+2 or a ring of 4+2 stripes
take under a second. Pieces that overlap a lot are harder, and each extra failure can cost several
times as much. Scattered at random on 48 disks, 4,096 pieces of 8+3 take 0.1 s up to 4 failures and
2.5 s up to 6, and a million pieces with three copies take 1 s up to 4.

## How sure it is

**Proved**
- A piece is lost exactly when fewer of its copies or fragments remain than it needs. What's passed
  on for counting, once a dead rack is taken out of a piece, follows the same rule.
- The disks found for a warning are all different, hold data and are outside the dead rack. With that
  rack they lose at least one piece, and the pieces found are exactly those that they lose.
- Given the rows of a comparison, the verdict is a tie exactly when the counts are equal in every
  row. Otherwise the first row that differs decides, for the lower count. A placement that's nowhere
  better never wins, and swapping the two columns swaps the winner.

**Checked on every run:** a warning has as many disks as the first row that counts a loss, and
there's no warning only if no row counts one.

**Only tested:** the counts and the expected amounts, putting a comparison's rows in order, and the
names printed in warnings, all against a model that tries every combination on small random maps.
Reading maps, writing fractions and the rest of the report's wording are tested too, and
test/large.sh checks known counts on 48 and 60 disks.
