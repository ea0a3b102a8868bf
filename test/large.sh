#!/bin/sh
# Runs the built program, $PROGRAM, on maps of a real size. The rows that are expected of the
# scattered maps come from a separate program that tried every combination.
set -eu
. "$(dirname "$0")/helpers.sh"

# Prints 6 racks of 8 disks, and COUNT pieces that need NEEDS of WIDTH disks picked at random.
scattered() {
  awk -v count="$1" -v needs="$2" -v width="$3" 'BEGIN {
    for (disk = 0; disk < 48; disk++) {
      if (disk % 8 == 0) printf "\nrack r%d holds", disk / 8
      printf " d%d", disk
      deck[disk] = disk
    }
    seed = 1
    for (piece = 0; piece < count; piece++) {
      printf "\npiece p%d size %d needs %d on", piece, 1 + piece % 7, needs
      for (i = 0; i < width; i++) {
        seed = seed * 16807 % 2147483647
        pick = i + seed % (48 - i)
        disk = deck[pick]; deck[pick] = deck[i]; deck[i] = disk
        printf " d%d", disk
      }
    }
  }'
}

# Prints 10 racks, and for each GROUP, a piece of 8+2 that has a disk of its own in every rack.
raid_groups() {
  for rack in 0 1 2 3 4 5 6 7 8 9; do
    echo "rack r$rack holds$(printf " %s$rack" "$@")"
  done
  for g in "$@"; do
    echo "piece $g size 1 needs 8 on ${g}0 ${g}1 ${g}2 ${g}3 ${g}4 ${g}5 ${g}6 ${g}7 ${g}8 ${g}9"
  done
}

scattered 1024 1 3 > copies
scattered 512 8 12 > fragments
"$PROGRAM" copies fragments --up-to 6 > out
expect_row ' 6 12271512 8472631 8472631/12271512 = 69.04...% 20455/4324 = 4.730...'
expect_row ' 6 12271512 8656350 1442725/2045252 = 70.54...% 456035/92966 = 4.905...'
expect_row 'Better: fragments, with 0 against 993 for the failure of 3 disks.'
expect_row 'Trade-off: copies wins a later row, with 8472631 against 8656350'

# Three copies survive any two disks and any rack, so they beat two, though more combinations of a
# rack and 1 disk lose them.
racks=$(scattered 0 1 1)
printf '%s\npiece p size 1 needs 1 on d0 d8\n' "$racks" > two
printf '%s\n' "$racks" > three
for disk in 1 2 3; do
  echo "piece p$disk size 1 needs 1 on d$disk d8 d9" >> three
done
"$PROGRAM" two three > out
expect_row "Note: no piece is on 46 disks ($(echo $(seq -f 'd%g' 1 7) $(seq -f 'd%g' 9 47)))."
expect_row 'Better: three, with 0 against 1 for the failure of 2 disks.'
expect_row 'Trade-off: two wins a later row, with 2 against 3 for the failure of a rack and 1 disk.'

scattered 200000 1 4 > many
"$PROGRAM" many > out
expect_row ' 4 194580 125136 3476/5405 = 64.31...% 399997/97290 = 4.111...'

# 12 failures are safe only if they take two disks from each group, which 45^6 of them do.
raid_groups a b c d e f > groups
"$PROGRAM" groups --up-to 60 > out
expect_row " 12 1399358844975 $((1399358844975 - 45 * 45 * 45 * 45 * 45 * 45)) "
expect_row ' 30 118264581564861424 118264581564861424 1 = 100%'

# On 100 disks, a dead rack leaves each of ten groups nine disks and one spare. 10 more failures are
# then safe only if they take one disk from each group. There are 90 choose 10 with each rack.
raid_groups a b c d e f g h i j > wide
"$PROGRAM" wide --up-to 10 --each-rack > out
combinations=5720645481903
losing=$((combinations - 9 * 9 * 9 * 9 * 9 * 9 * 9 * 9 * 9 * 9))
expect_row " 10 $combinations $losing "
expect_row " 10 $((10 * combinations)) $((10 * losing)) "
expect_row 'Warning: losing rack r9 and 2 disks (a0 a1) destroys 1 piece (a)'

# The overall chances on a thousand scattered pieces come from a separate program too.
scattered 1000 2 7 > thousand
"$PROGRAM" thousand --disk-chance 1% --rack-chance 0.1% > out
expect_row ' 1 0.005722...%'
expect_row ' 2 0.001335...%'
expect_row ' 3 0.000001946...%'
expect_row ' 4 0.000000001274...%'
expect_row 'Not counted: more than 4 failures, with a chance of 0.01231...%'
expect_row 'Chance of loss: at least 0.007060...%, at most 0.01937...%'
expect_row 'Expected amount lost: 0.0004731...'
expect_row 'Most at risk: 2 pieces (p760 p840), with a chance of 0.002185...%'

"$PROGRAM" copies thousand --disk-chance 1/18250 --rack-chance 0.01% > out
expect_row 'Chance of loss: at least 0.05998...%, at most 0.05998...%'
expect_row 'Most at risk: 17 pieces (p69 p72 p228 ...), with a chance of 0.01000...%'
expect_row 'Safer at these chances: thousand.'

# With j dead racks, the six groups are independent, and each survives up to 2 - j failed disks.
"$PROGRAM" groups --up-to 60 --disk-chance 1% --rack-chance 0.1% > out
expect_row 'Not counted: more than 60 failures, with a chance of 0%'
expect_row 'Chance of loss: at least 0.08958...%, at most 0.08958...%'

# These are the same chances as above, as "1 in N".
"$PROGRAM" thousand --disk-chance 1% --rack-chance 0.1% --one-in > out
expect_row ' 4 1 in 78,500,000,000'
expect_row 'Chance of loss: at least 1 in 14,200, at most 1 in 5,160'

# Only all 48 disks lose this piece, so N has 48 times the 38 zeros of the longest chance.
printf '%s\npiece p size 1 needs 1 on %s\n' "$racks" "$(echo $(seq -f 'd%g' 0 47))" > everywhere
"$PROGRAM" everywhere --up-to 48 --disk-chance "$(printf '0.%038d' 1)" --one-in > out
n=1$(printf ',000%.0s' $(seq 608))
expect_row "Chance of loss: at least 1 in $n, at most 1 in $n"
