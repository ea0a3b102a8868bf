# Notes

## Rules that must always hold
1. A piece is lost exactly when fewer of its copies or fragments remain than it needs.
2. Every combination that loses something is counted, and only once, however many pieces it destroys
   and however they're pooled or spread.
3. Chances and expected amounts are exact. Rounding never makes a risk look like none, or like
   certainty, so only a certainty is written `1 in 1`. `--one-in` changes how chances are written, and
   never a count, an amount, a warning, a note or a verdict.
4. Every warning names real disks whose failure really loses what it says, and no risk within the
   limit goes without a warning.
5. A tie is declared exactly when all the counts are equal, whatever the amounts lost. A placement
   that's nowhere better never wins. Nor does one that can lose data to k failed disks beat one that
   survives any k failures, with a dead rack as one, for any k within the limit.
6. Unless the report says that it could, a higher limit never changes a winner or breaks a tie.
7. The true chance of losing something, over every outcome, is never outside the range, exact or as
   it's printed, and a higher limit never widens the range. A map that's called safer really has the
   lower true chance.
8. The order of two files never changes which is better or safer, and a report never calls them by
   the same name.
9. A map with a mistake in it is refused, and never reported as safe. In one that's accepted, each
   disk is in exactly one rack, and every piece is on the racks' disks.
10. Every disk that holds nothing is named in the note, and no other disk is.

## Other rules

### Reading a map
- A map is refused if it has no pieces, an empty rack, a rack, disk or piece that's declared twice, a
  piece that needs none or more than it has, or a size of more than 5,000 digits. A file that isn't
  UTF-8 counts as one that can't be read.
- Lines may come in any order, and end with LF or CR LF. Any other line break or control character in
  the middle of one, apart from a tab, is refused, even in a comment.
- A name is any word with no marks that change the text's direction, and its case matters. A rack's or
  disk's name also can't have a Unicode space or an invisible character, such as a no-break space or a
  zero-width joiner.
- Two lines that have run together are refused in two ways. No disk may be named `holds` or `needs`.
  And no comment may have a word that ends in `piece`, has something other than `#` signs before that,
  and is followed by any word, `size`, a whole number, `needs`, a whole number and `on`. The numbers
  are digits, however many, and the second may have a `+`, as it may on a piece's own line.

### Tables and warnings
- In the tables of combinations, the warnings and `Better:` or `Tie:`, one rack is dead at a time, and
  its disks don't count toward the limit. "Any one rack" weighs each combination of a rack and other
  disks equally, and not each rack.
- A table stops when the disks run out, whatever the limit, so a row of "any one rack" leaves out a
  rack that has too few disks outside it.
- Losing a piece of size 0 counts as a loss.
- There's at most one warning for no dead rack, and one for each rack. It gives a smallest set of
  disks.
- A warning and "Most at risk" name the first three of their pieces, in the file's order.

### Comparing
- If the maps' total sizes differ, a note says so. Only the line that says which is safer comes after
  it.

### Numbers
- The overall chance is printed if either option is given, even as 0. A chance's 40 characters include
  any `%`. It may have leading zeros, and a fraction needn't be in lowest terms.
- The counts in a heading and in "Most at risk", and the limit in "Not counted", have commas from
  1,000 up.
- A decimal is cut off, never rounded, after four significant digits or its first decimal place,
  whichever is later. It ends in "..." if digits were cut, and then stands for the exact value.
- With `--one-in`, N is written in full, however long it is. Each chance is rounded by itself, so the
  rows needn't add up to "at least", and a map may be called safer though the printed ranges overlap.
