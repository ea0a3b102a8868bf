# Notes

## Open questions about the spec
None.

## Rules that must always hold
1. A piece is lost exactly when fewer of its copies or fragments remain than it needs.
2. Every combination that loses something is counted, and only once, however many pieces it destroys
   and however they're pooled or spread.
3. Chances and expected amounts are exact. Rounding never makes a risk look like none, or like
   certainty. So only a certainty is written `1 in 1`.
4. Every warning names real disks whose failure really loses what it says, and no risk within the
   limit goes without a warning.
5. A tie is declared exactly when all the counts are equal. A placement that's nowhere better never
   wins, and the order of the two files doesn't matter.
6. A map with a mistake in it is refused, and never reported as safe.
7. Each disk is in exactly one rack, and every piece is on the racks' disks.
8. A placement that can lose data to k failed disks never beats one that survives any k failures,
   with a dead rack as one, for any k within the limit.
9. Unless the report says that it could, a higher limit never changes a winner or breaks a tie.
10. Every disk that holds nothing is named in the note, and no other disk is.
11. The true chance of losing something, over every outcome, is never outside the range, exact or as
    it's printed, and a higher limit never widens the range.
12. A map that's called safer really has the lower true chance, whichever file comes first.
13. `--one-in` changes only how chances are written. Counts, amounts, warnings, notes and verdicts are
    the same with it and without it.
14. A report never calls two maps by the same name.

## Other rules
- In the tables of combinations, the warnings and `Better:` or `Tie:`, one rack is dead at a time. Its
  disks don't count toward the limit: the rack is dead, and then that many disks fail in the others.
- In those tables, a chance is the share of combinations that lose something, given that exactly that
  many disks fail. With racks of unequal size, "any one rack" weighs each combination of a rack and
  other disks equally, and not each rack.
- In the overall chance of loss, any number of racks may be dead, and each is one failure toward the
  limit, whatever its own disks did.
- The overall chance is printed if either option is given, even as 0. A chance's 40 characters include
  any `%`. It may have leading zeros, and a fraction needn't be in lowest terms.
- "Most at risk" names the first three of its pieces in the file's order. Its count, and the limit in
  "Not counted", have commas from 1,000 up, as a heading's counts do.
- Only a report numbers two names that are the same. A message about a mistake in a file doesn't.
- The line that says which map is safer comes last, after any note about sizes.
- The expected amount lost never decides a comparison or breaks a tie.
- There's at most one warning for no dead rack, and one for each rack. It gives a smallest set of
  disks, and names the first three pieces that the set destroys.
- A table of combinations stops when the disks run out, whatever the limit. A row of "any one rack"
  leaves out a rack that has too few disks outside it.
- A decimal is cut off, never rounded, after four significant digits or its first decimal place,
  whichever is later. It ends in "..." if digits were cut, and then stands for the exact value.
- With `--one-in`, a chance below 1 whose N would round to 1 is written as it is without the option, as
  in `3/4 = 75%` or `at most 55.55...%`. That's any chance above 2/3, and an "at most" above 1/2.
- With `--one-in`, N is written in full, however long it is. Each chance is rounded by itself, so the
  rows needn't add up to "at least", and a map may be called safer though the printed ranges overlap.
- Lines of a map may come in any order. A name is any word with no control characters or marks
  that change the text's direction, and its case matters.
- A rack's or disk's name can't have a Unicode space or an invisible character, such as a no-break
  space or a zero-width joiner. A piece's can.
- No disk may be named `holds` or `needs`, so that a line that has run into a rack's is refused.
- A comment is refused if one of its words ends in `piece`, has something other than `#` signs before
  that, and is followed by any word, `size`, a whole number, `needs`, a whole number and `on`. The
  numbers are digits, however many, and the second may have a `+`, as it may on a piece's own line.
- A line ends with LF or CR LF. Any other line break or control character in the middle of one,
  apart from a tab, is refused, even in a comment.
- A map is refused if it has no pieces, an empty rack, a rack, disk or piece that's declared twice, a
  piece on an unknown disk, or a piece that needs none or more than it has.
- A size has at most 5,000 digits. A file that isn't UTF-8 counts as one that can't be read.
- A disk that holds nothing can still fail, and so counts in the combinations. Losing a piece of size
  0 still counts as a loss.
- A map has no end marker, and maps of different pieces may be compared. If their total sizes differ,
  a note says so.
