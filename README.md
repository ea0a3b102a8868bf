# diskloss

Counts the combinations of disk failures that would destroy data, with and without a dead rack. It
prints exact chances, the expected amount lost and real sets of disks that cause a loss. Given two
placements, it says which is better. Given how often disks and racks fail, it adds one overall chance
of loss.

    stet build -o tmp/diskloss
    tmp/diskloss examples/copies.map --up-to 3
    tmp/diskloss examples/copies.map examples/fragments.map
    tmp/diskloss examples/copies.map --disk-chance 1/18250 --rack-chance 0.01%

`--up-to N` is the most disks that fail at once, 4 by default. `--each-rack` adds a table for each
dead rack. `--one-in` writes chances as "1 in N".

## The map

    rack a holds a1 a2 a3
    rack b holds b1 b2 b3
    rack c holds c1 c2 c3

    piece mail  size 200 needs 1 on a1 b1 c1           # three copies
    piece video size 900 needs 4 on a1 a3 b1 b3 c1 c3  # any four of six fragments

A piece survives while at least `needs` of its copies or fragments remain. Name a disk twice if it
holds two of them. Sizes are whole numbers, in any one unit. Two maps that are compared must have the
same disks in the same racks.

Only a word that starts with `#` begins a comment. Any other word after `holds` is a disk, so
`a2 // old shelf` adds three, and `b2# spare` declares the disks `b2#` and `spare`. Names that merely
look alike, such as a Latin and a Cyrillic a, or é written in two ways, are different.

If a file has no final line break, joining another to it runs two lines together. That's refused,
even inside a comment, as in `# mirrorpiece q size 1 needs 1 on a1`. A piece may still be commented
out, as `#piece q ...` or `# was piece q ...`, so these joins go unnoticed:
- A piece's line after a comment that ends in a space, a tab or a word of only `#` signs.
- An indented piece's line, after any comment.
- A rack's line after a comment, unless a piece is on that rack's disks.
- A comment after a rack's line, as in `b2# spare` above, unless a piece is on that last disk.

Disks that hold nothing are counted like any others, which lowers the chances. So the line after a
map's heading names them all, in the order of the file's rack lines. A piece of size 0 counts as a
piece.

    Note: no piece is on 3 disks (// old shelf).

A map has no end marker, so one that was cut short can't be detected, and maps of different pieces
may be compared. The heading's count of pieces is the thing to check.

## The report

For `examples/copies.map --up-to 3`, it includes:

    No dead rack
    failed  combinations  losing  chance of loss    expected amount lost
         0             1       0  0 = 0%            0
         1             9       0  0 = 0%            0
         2            36       0  0 = 0%            0
         3            84       3  1/28 = 3.571...%  400/21 = 19.04...

    Warning: losing 3 disks (a1 b1 c1) destroys 1 piece (mail)
    Warning: losing rack a and 2 disks (b1 c1) destroys 1 piece (mail)

So if three disks fail, and any three are as likely as any others, the chance of losing something is
1/28. A second table does the same for any one dead rack and failed disks in the other racks.

A comparison lists both maps' losing counts, from the fewest failures up. A dead rack is one failure,
and among equals disks alone come first: 0 disks, 1 disk, a rack, 2 disks, a rack and 1 disk, and so
on. The first row that differs decides, and if none does, it's a tie:

    Better: examples/copies.map, with 0 against 18 for the failure of a rack and 1 disk.

If the loser wins any later row, a trade-off line gives the first. With a limit of N, the row of a
rack and N disks comes last, and the row of N + 1 disks that belongs before it isn't counted. When
that last row decides, and only then, the verdict is followed by:

    Note: a higher limit could change the winner.

A tie is final if every combination in the last row of "No dead rack" loses something, since every
larger one then does too. Otherwise the line after `Tie:` is:

    Note: a higher limit could break the tie.

A control character in a file's name, or a byte that isn't UTF-8, is printed as `�`. If two names
would then be the same, or one file is given twice, the report adds ` (1)` to the first and ` (2)` to
the second, as in `Better: caf�.map (2), with ...`.

The exit code is 0 for a report, even one with warnings, 1 for a mistake in a map or maps that don't
match, 2 for a wrong option or a file that can't be read, and 3 if the output can't be written.

## The overall chance of loss

`--disk-chance P` and `--rack-chance Q` are the chances that each disk, and each rack, fails in one
period, such as a rebuild. If only one is given, the other is 0. A chance is from 0 to 1, in at most
40 characters, and is read exactly. Write it like `1`, `0.001`, `0.1%` or `1/18250`, and not like
`1e-3` or `.5`.

To get P, multiply the yearly failure rate by the rebuild time as a share of a year. If 2% of disks
fail in a year and a rebuild takes one day, P is 2/100 × 1/365 = `1/18250`. Work out Q in the same
way, for the same period. The results are then for one such period, and not for a year.

**All disks and racks are assumed to fail independently.** A bad batch of disks, the strain of a
rebuild or a power cut across racks can make the real chance much higher.

With the last command above, the report ends with:

    If each disk fails with a chance of 0.005479...%, and each rack with 0.01%
    dead racks  chance of loss
             0  0.00000000004934...%
             1  0.0000000002701...%
             2  0.0000000004930...%
             3  0.0000000001%
    Not counted: more than 4 failures, with a chance of 0.00000000000000001076...%
    Chance of loss: at least 0.0000000009125...%, at most 0.0000000009125...%
    Expected amount lost: 0.000000005933...
    Most at risk: 3 pieces (mail photos video), with a chance of 0.0000000003708...%

Here several racks may be dead at once. Each is one failure, whatever its own disks did, and so is
each failed disk in the other racks. A row is the chance of an outcome that has no more failures than
`--up-to`, has that many dead racks and loses something. "At least" is the rows' sum, and "at most"
adds all that's not counted. The last two lines cover every outcome, whatever the limit. "Most at
risk" counts the pieces whose own chance of being lost is highest, and is left out if that's 0.

A comparison then ends with one of these lines:

    Safer at these chances: examples/copies.map.
    Equally safe at these chances.
    Too close to call at these chances: raise the limit.

A map is safer if its "at most" is below the other's "at least", by their exact values. They're
equally safe if the uncounted chance is 0 and their chances are equal. This may disagree with
`Better:`, which goes by the first count that differs, however likely that kind of failure is.

## Chances as "1 in N"

With `--one-in`, each chance of loss is written as `1 in N`, in the tables and in the overall chance.
N is one divided by the exact chance, rounded to the nearest whole number that has at most three
significant digits, and a half goes up. So 4/220 is `1 in 55`, 2/5 is `1 in 3` and 1/1225 is
`1 in 1,230`. A chance of 0 is `0`. Nothing else in the report changes.

    tmp/diskloss examples/copies.map --disk-chance 1/18250 --rack-chance 0.01% --one-in

That report ends with:

    If each disk fails with a chance of 0.005479...%, and each rack with 0.01%
    dead racks  chance of loss
             0  1 in 2,030,000,000,000
             1  1 in 370,000,000,000
             2  1 in 203,000,000,000
             3  1 in 1,000,000,000,000
    Not counted: more than 4 failures, with a chance of 1 in 9,290,000,000,000,000,000
    Chance of loss: at least 1 in 110,000,000,000, at most 1 in 109,000,000,000
    Expected amount lost: 0.000000005933...
    Most at risk: 3 pieces (mail photos video), with a chance of 1 in 270,000,000,000

"At least" rounds N up and "at most" rounds it down, so the true chance stays between them.

`1 in 1` always means a certainty. Any other chance whose N would round to 1, which is one above 2/3
or an "at most" above 1/2, is written as it is without the option: `3/4 = 75%` in a table of
combinations, and `at least 1 in 2, at most 75%` in the range.

## Speed

These times are on four cores. Nothing is printed until all the counts are done.

Pools that share no disk are counted one at a time, so they take about as long together as they do
alone. On 60 disks, six RAID groups of 8+2, or five pools of 12 with 160 pieces each, take under 0.1 s
at any limit. One piece that's on two pools makes them one. A ring of 4+2 stripes takes a second or so
at any limit. Pieces that overlap more are harder, even in a regular layout, and each extra failure can
cost several times as much. A ring of 8+3 stripes on 60 disks takes 4 s up to 8 failures, and about
20 s up to 10.

Scattered at random on 48 disks, 4,096 pieces of 8+3 take 0.1 s up to 4 failures and 3 s up to 6. Up to
4, 400,000 of them take 3 s, and so do as many that have each fragment in a different one of 12 racks.
A million pieces with three copies take 2 s.

The overall chance goes through the pieces for every set of dead racks within the limit, unless Q is 0.
That adds little on a few racks: 1,000 scattered pieces on 48 disks in 6 racks take 0.1 s at the default
limit, and the five pools above, in 6 racks, take no longer at any limit. The 400,000 pieces in 12 racks
take 6 to 12 s. With 1,000 pieces of 8+4 at the default limit, 24 racks take under a second and 48 take
2 s. A limit that covers all of 20 racks takes about 10 s even for RAID groups, and each further rack
doubles that.

## How sure it is

The proofs are about the answers that the program works out. Putting those answers into the report,
each in its right place and under the right name, is only tested.

**Proved,** for maps of any size and any limit, on runs that finish:
- **Reading.** A map that's accepted has just the racks and pieces that its file declares, with their
  names, sizes, needs and disks. Every other line is blank or a comment, and no line hides a line break
  inside it. The map has at least one piece, no rack, disk or piece is declared twice,
  each disk is in exactly one rack, and every piece is on those disks. That a right map is accepted is
  only tested.
- **Empty disks.** The disks that are found to hold nothing are exactly those that no piece is on, in
  the file's order.
- **Losing a piece.** A piece is lost exactly when fewer of its copies or fragments remain than it
  needs.
- **Counts and amounts.** With no dead rack and with each one, there's a row for every number of
  failed disks up to the limit, or until the disks run out. Its combinations, losing count and amount
  lost are what trying every set of that many disks would give, so a set that destroys several pieces
  counts once, however the pieces are pooled or spread. The rows of "any one rack" are the sums over
  the racks.
- **Warnings.** A warning's disks are all different, hold data and are outside the dead rack. With
  that rack they lose at least one piece, and the pieces found are exactly those that they lose. No
  fewer disks lose anything. A warning is left out only when no set within the limit loses anything.
- **Decimals.** A decimal or a percentage has the true digits, cut off and not rounded, and ends in
  "..." exactly when some were cut. So a risk never reads as 0%, and less than a certainty never as
  100%.
- **Comparing.** Two maps are compared only if they have the same disks in the same racks. The rows
  are the two files' own counts, in order, and leave out no row within the limit that loses anything.
  It's a tie exactly when all those counts are equal. Otherwise the first row that differs decides, for
  the lower count. A placement that's nowhere better never wins, and the same one wins whichever comes
  first.
- **The winner.** Take any k within the limit. A placement that can lose data to k failed disks is
  beaten by one that survives any k disks, and any fewer than k failures with a dead rack as one. A
  higher limit never changes a winner, unless the row of a rack and as many disks as the limit decided
  it.
- **A tie.** A higher limit never breaks a tie if every combination in the last row of "No dead rack"
  loses something. That every other tie gets its note is only tested.
- **Names.** Two maps that are compared are never given the same name. That they're numbered only when
  they would be the same, and how, is only tested.
- **The overall chance.** Its rows, the uncounted chance and both ends of the range are what adding up
  every set of dead racks with every set of failed disks would give. The true chance of losing
  something is never outside the range, and a higher limit never widens the range. Here and below, the
  "true chance" is the one if all disks and racks fail independently, at the chances that you gave.
  Reading those from the options' text is only tested, as are this part's "Expected amount lost" and
  "Most at risk".
- **Safer.** A map that's called safer has the lower true chance, and maps that are called equally
  safe have the same. That you get one of those answers whenever the ranges allow it, and not "Too
  close to call", is only tested.
- **"1 in N".** N is rounded correctly to three significant digits, whether to the nearest, up or down.
  Only a chance of 0 is written `0`, and only a certainty `1 in 1`. Which chances are written this way,
  and with which rounding, is only tested.
- **The range as it's written.** With or without `--one-in`, the true chance is between the two ends of
  the `Chance of loss:` line. The dots count: `at most 19.99...%` allows 19.9999%. That the written
  range is no wider than its rounding makes it is only tested.

The proofs take the claims of Stet's standard library and its big numbers as given, and don't say that
a run finishes without a panic, or how soon. The report is put together in src/report.stet and
src/main.stet, and it's proved that a run that succeeds prints all of it. What a combination is, is
defined in src/choices.stet, what it loses in src/placement.stet, and an outcome's chance in
src/outcomes.stet. The longer lemmas are in src/proofs/.

**Checked on every run**
- A fraction keeps its value when it's reduced. The proof of that rests on a check that the common
  factor divides both numbers.
- A warning has as many disks as the first row that counts a loss. The two are found in unrelated
  ways.
- Two maps that are compared have as many combinations in each row. The proof about a tie rests on that.

**Only tested**
- What's printed. On small random maps, every number in the tables, the names in the warnings, the
  comparison's rows, the winner and the notes about the limit are compared with a model that tries
  every combination. The note of empty disks is tested on random maps with spares and remarks. The
  rest of the wording, the files' names, the order of the report's parts, the options and the exit
  codes are tested by examples.
- The overall expected amount lost, and the pieces most at risk with their chance. On small random
  maps, they and the comparison's last line are compared with a model that tries every outcome. How
  the overall chance is printed, and which chances are refused, are tested by examples.
- That `--one-in` changes nothing but the chances. On small random maps, alone and in pairs, the rest
  of the report is compared with and without it, and each chance with a model that tries every N.
- That fractions are in lowest terms, and how many digits a decimal has.
- That a map is refused for a control character, an invisible one in a rack's or disk's name, or two
  lines that have run together, and the messages for mistakes. Random maps with comments are
  tested with each of their line breaks removed.
- That large maps get an answer. Tests compare every row of random sites of 60 to 110 disks with a
  second model, and test/large.sh checks known counts on 48, 60 and 100 disks, and overall chances on
  48 and 60. Random sites of crowded pools are compared with that model at any limit, and test/speed.sh
  runs pools and maps of up to 400,000 pieces against a clock.
