# Notes

## Rules that must always hold
1. A piece is lost exactly when fewer of its copies or fragments remain than it needs.
2. Every combination that loses something is counted, and only once, however many pieces it destroys
   and however they're pooled or spread.
3. Chances and expected amounts are exact. Rounding never makes a risk look like none, or like
   certainty, so only a certainty is written `1 in 1`. `--one-in` changes how chances are written, and
   never a count, an amount, a warning, a note or a verdict.
4. Every warning names real disks whose failure really loses what it says, and no risk within the
   limit goes without a warning.
5. A tie is declared exactly when all the counts are equal, whatever the amounts lost. A placement
   that's nowhere better never wins. Nor does one that can lose data to k failed disks beat one that
   survives any k failures, with a dead rack as one, for any k within the limit.
6. Unless the report says that it could, a higher limit never changes a winner or breaks a tie.
7. The true chance of losing something, over every outcome, is never outside the range, exact or as
   it's printed, and a higher limit never widens the range. A map that's called safer really has the
   lower true chance.
8. The order of two files never changes which is better or safer, and a report never calls them by
   the same name.
9. A map with a mistake in it is refused, and never reported as safe. In one that's accepted, each
   disk is in exactly one rack, and every piece is on the racks' disks.
10. Every disk that holds nothing is named in the note, and no other disk is.

## Other rules

### Reading a map
- A map is refused if it has no pieces, an empty rack, a rack, disk or piece that's declared twice, a
  piece that needs none or more than it has, or a size of more than 5,000 digits. A file that isn't
  UTF-8 counts as one that can't be read.
- Lines may come in any order, and end with LF or CR LF. Any other line break or control character in
  the middle of one, apart from a tab, is refused, even in a comment.
- A name is any word with no marks that change the text's direction, and may have a `#` after its
  start, as `b2#` does. Names that differ in case, or merely look alike, are different. A rack's or
  disk's name can't have a Unicode space or an invisible character, such as a zero-width joiner.
- Two lines that have run together are refused in two ways. No disk may be named `holds` or `needs`.
  And no comment may have a word that ends in `piece`, has something other than `#` signs before that,
  and is followed by any word, `size`, a whole number, `needs`, a whole number and `on`. The numbers
  are digits, however many, and the second may have a `+`, as it may on a piece's own line.
- So a piece may be commented out, as `#piece q ...` or `# was piece q ...`, and these joins go
  unnoticed:
  - a piece's line after a comment, if the line is indented, or the comment ends in a space, a tab or a
    word of only `#` signs
  - a rack's line after a comment, unless a piece is on that rack's disks
  - a comment after a rack's line, as in `b2# spare`, unless a piece is on that last disk

### Tables and warnings
- In the tables of combinations, the warnings and `Better:` or `Tie:`, one rack is dead at a time, and
  its disks don't count toward the limit. "Any one rack" weighs each combination of a rack and other
  disks equally, and not each rack.
- A table stops when the disks run out, whatever the limit, so a row of "any one rack" leaves out a
  rack that has too few disks outside it.
- A piece of size 0 is still a piece: losing it is a loss, and its disks aren't empty. The note of empty
  disks has them in the order of the file's rack lines.
- There's at most one warning for no dead rack, and one for each rack.
- A warning and "Most at risk" name the first three of their pieces, in the file's order.

### Comparing
- A dead rack is one failure, and among equals disks alone come first: 0 disks, 1 disk, a rack, 2 disks,
  a rack and 1 disk, and so on. If the loser wins any later row, a trade-off line gives the first.
- A winner gets the note about a higher limit just when a rack and as many disks as the limit decide. A
  tie gets it unless every combination in the last row of "No dead rack" loses something.
- The maps may have different pieces. If their total sizes differ, a note says so after the verdict.
- With chances, the last line calls a map safer if its exact "at most" is below the other's "at least".
  They're equally safe if nothing is uncounted and their chances are equal, and otherwise too close to
  call.
- A control character in a file's name, or a byte that isn't UTF-8, is printed as `�`. If two names are
  then the same, the report adds ` (1)` to the first and ` (2)` to the second.

### The overall chance
- It's printed if either option is given, even as 0, and a chance that isn't given is 0.
- A chance is from 0 to 1, in at most 40 characters with any `%`, and is read exactly. It may have
  leading zeros, and a fraction needn't be in lowest terms, but `1e-3` and `.5` are refused.
- Its table splits "at least" by the number of dead racks. "Most at risk" counts the pieces whose own
  chance of being lost is highest, and is left out if that's 0.

### Writing numbers
- The counts in a heading and in "Most at risk", and the limit in "Not counted", have commas from
  1,000 up.
- A decimal is cut off after four significant digits or its first decimal place, whichever is later.
  With its "...", it stands for the exact value, so `at most 19.99...%` allows 19.9999%.
- With `--one-in`, N is one divided by the exact chance. It's rounded to the nearest, with a half going
  up, except that "at least" rounds N up and "at most" rounds it down. N is written in full, with
  commas, and a chance of 0 is `0`.
- A chance below 1 whose N would round to 1 is written as it is without `--one-in`. That's any chance
  above 2/3, and an "at most" above 1/2.
- Each chance is rounded by itself, so the rows needn't add up to "at least", and a map may be called
  safer though the printed ranges overlap.
