# diskloss

diskloss tells a storage administrator which disk failures would destroy data. You give it a map of
your racks, your disks and where each piece of data lives. It counts the combinations of failed disks
that lose something, with and without a dead rack, and names real disks that would do it. Given two
maps, it says which placement is better.

## Checking a placement

A map is a text file like this one, which is examples/copies.map:

    # Three copies of each piece, one in each rack.
    rack a holds a1 a2 a3
    rack b holds b1 b2 b3
    rack c holds c1 c2 c3

    piece mail   size 200 needs 1 on a1 b1 c1
    piece photos size 500 needs 1 on a2 b2 c2
    piece video  size 900 needs 1 on a3 b3 c3

A piece survives while at least `needs` of its copies or fragments remain, so a piece that any four of
six fragments can rebuild says `needs 4` and lists six disks. Name a disk twice if it holds two of
them. Sizes are whole numbers, in any one unit. A word that starts with `#` begins a comment.

Build the command, and ask what up to three failed disks can do. Without `--up-to`, the limit is four.

    $ stet build -o tmp/diskloss
    $ tmp/diskloss examples/copies.map --up-to 3
    examples/copies.map: 9 disks in 3 racks, 3 pieces of total size 1600

    No dead rack
    failed  combinations  losing  chance of loss    expected amount lost
         0             1       0  0 = 0%            0
         1             9       0  0 = 0%            0
         2            36       0  0 = 0%            0
         3            84       3  1/28 = 3.571...%  400/21 = 19.04...

    Any one rack dead, and failed disks in the others
    failed  combinations  losing  chance of loss  expected amount lost
         0             3       0  0 = 0%          0
         1            18       0  0 = 0%          0
         2            45       9  1/5 = 20%       320/3 = 106.6...
         3            60      36  3/5 = 60%       320

    Warning: losing 3 disks (a1 b1 c1) destroys 1 piece (mail)
    Warning: losing rack a and 2 disks (b1 c1) destroys 1 piece (mail)
    Warning: losing rack b and 2 disks (a1 c1) destroys 1 piece (mail)
    Warning: losing rack c and 2 disks (a1 b1) destroys 1 piece (mail)

So if exactly three disks fail, and any three are as likely as any others, the chance of losing
something is 1/28. `--each-rack` adds a table for each dead rack. `--one-in` writes chances as
"1 in N", where N is rounded to a whole number of at most three significant digits.

## Comparing two placements

Give two maps that have the same disks in the same racks. Each gets its own report, and then their
losing counts are listed side by side, from the fewest failures up. The first row that differs decides,
and if none does, it's a tie. A note says so if a higher limit could change the verdict.

    $ tmp/diskloss examples/copies.map examples/fragments.map | tail -n 1
    Better: examples/copies.map, with 0 against 18 for the failure of a rack and 1 disk.

## The overall chance of loss

`--disk-chance` and `--rack-chance` are the chances that each disk, and each rack, fails in one period,
such as a rebuild. If 2% of disks fail in a year and a rebuild takes a day, a disk's chance is
2/100 × 1/365. Write a chance like `1/18250`, `0.001` or `0.1%`. The results are for one such period.

    $ tmp/diskloss examples/copies.map --disk-chance 1/18250 --rack-chance 0.01% | tail -n 4
    Not counted: more than 4 failures, with a chance of 0.00000000000000001076...%
    Chance of loss: at least 0.0000000009125...%, at most 0.0000000009125...%
    Expected amount lost: 0.000000005933...
    Most at risk: 3 pieces (mail photos video), with a chance of 0.0000000003708...%

Here several racks may be dead at once. Each is one failure, whatever its own disks did, and so is
each failed disk in the other racks. "At least" is the chance of a loss with no more failures than the
limit, and "at most" adds all that isn't counted. The last two lines cover every outcome. A comparison
then also says which map is safer at these chances, which may not be the one that it calls better.

**All disks and racks are assumed to fail independently.** A bad batch of disks, the strain of a
rebuild or a power cut across racks can make the real chance much higher.

## Choosing a limit

Start with the default, and raise it a step at a time if a note asks for it or the range is too wide.
Nothing is printed until all the counts are done. These times are on four cores.

- Small pools that share no disk, such as RAID groups, take a fraction of a second at any limit.
- Where pieces overlap, each extra failure can cost several times as much. On 48 disks, 4,096 scattered
  pieces of 8+3 fragments take 0.1 s up to 4 failures, and 2 s up to 6. At the default limit, 400,000
  of them take about 3 s.
- `--rack-chance` goes through every set of dead racks within the limit. A limit that covers all of 20
  racks takes 5 to 10 s even for RAID groups, and each further rack doubles that.

## Mistakes to watch for

The exit code is 0 for a report, even one with warnings, and 1 for a mistake in a map or maps that don't
match. It's 2 for a wrong option or a file that can't be read, and 3 if the output can't be written.
But some mistakes leave a map that's still valid:

- **A stray word can count as a disk.** `holds a1 a2 // old shelf` declares five disks, which lowers
  the chances. A note under the report's heading names every disk that holds nothing, so read it.
- **A map that was cut short may be accepted,** since it has no end marker. The heading's count of
  pieces shows whether whole pieces are missing. But a map that's cut inside its last line can keep
  that count, as when `on d2 d10` becomes `on d2 d1`, so check the last line too.
- **Joining files can run two lines together,** if the first file has no final line break. That's
  usually refused, but a line that lands in a comment can pass for one that was commented out.

NOTES.md has the finer rules.

## What is proved and what is only tested

`stet prove --thorough` checks the proofs, and `stet test --thorough --scripts` runs the tests. The
proofs hold for maps of any size and any limit. They take Stet's standard library and its big numbers
as given, and don't say that a run finishes without a panic, or how soon.

**These things are proved.**
- A map that's accepted has just the racks and pieces that its file declares, with none declared twice
  and no line break hidden in a line. Each disk is in exactly one rack, and every piece is on those
  disks. The disks that are found to hold nothing are exactly those that no piece is on.
- Every row's combinations, losing count and amount lost are what trying every set of that many disks
  would give, so a set that destroys several pieces counts once. No row within the limit is missing.
- A warning's disks really lose the pieces that are found for it, and no fewer disks lose anything. A
  warning is left out only when no set within the limit loses anything.
- Two maps are compared only if they have the same disks in the same racks. It's a tie exactly when all
  their counts are equal, and otherwise the first row that differs decides, whichever file comes first.
  A placement that can lose data to k disks, for k within the limit, never beats one that survives any
  k failures.
- A higher limit never changes a winner, unless the row of a rack and as many disks as the limit decided
  it. It never breaks a tie if every combination in the last row of "No dead rack" loses something.
- Each of two maps goes by its own file's name, which is numbered just when the two would be the same.
- The overall chance's rows and range are what adding up every outcome would give, and a higher limit
  never widens the range. If failures are independent, the true chance is inside the range, also as
  it's written. A map that's called safer has the lower true chance, and equally safe maps have the same.
- A decimal has the true digits, and ends in "..." exactly when some were cut off. The N of "1 in N" is
  rounded correctly. In neither form does a risk read as none, or as a certainty.

**These are checked on every run,** which stops if one is false.
- A warning has as many disks as the first row that counts a loss. The two are found in unrelated ways.
- Two maps that are compared have as many combinations in each row, which the proof about ties needs.
- The common factor that a fraction is reduced by divides both of its numbers.

**These are only tested,** by examples and against slow models that try every case on random maps.
- Putting the answers into the report is only tested. That covers the wording, which number or name
  goes where, which notes appear, and how each chance is written and rounded.
- So are the overall "Expected amount lost" and "Most at risk", and that "Too close to call" is only
  said when the ranges overlap or touch.
- So are reading the options, the exit codes and the messages, that a right map is accepted, and that
  one with odd characters or joined lines is refused.
- So is speed. The scripts in test/ run maps of up to 100 disks, and of up to 400,000 pieces.

## Finding your way in the code

src/main.stet is the command, src/map_file.stet reads a map and src/report.stet words the report. The
top of src/counting.stet lists the steps of a count. The proofs' terms are defined in src/choices.stet,
src/placement.stet and src/outcomes.stet, and their lemmas are in src/proofs/. A module's tests are
beside it, and those of whole reports are in src/end_to_end/.
