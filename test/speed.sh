#!/bin/sh
# Runs the built program, $PROGRAM, on maps that have to be answered quickly. Each run is allowed
# several times what it needs, for the sake of slow machines.
set -eu
. "$(dirname "$0")/helpers.sh"

# Runs the program for at most SECONDS, and saves its report in the file out.
run_within() {
  seconds=$1
  shift
  timeout "$seconds" "$PROGRAM" "$@" > out || { echo "$*: no report within $seconds s"; exit 1; }
}

# Prints DISKS disks in RACKS racks. Disk d is in rack d modulo RACKS.
racks() {
  for rack in $(seq 0 $(($2 - 1))); do
    echo "rack r$rack holds" $(seq -f 'd%g' "$rack" "$2" $(($1 - 1)))
  done
}

# Five pools of 12 disks, each with a piece on every three of its disks that are in three racks. The
# expected numbers come from separate programs.
racks 60 6 > pools
awk 'BEGIN {
  for (pool = 0; pool < 60; pool += 12)
    for (a = 0; a < 12; a++) for (b = 0; b < a; b++) for (c = 0; c < b; c++)
      if (a % 6 != b % 6 && a % 6 != c % 6 && b % 6 != c % 6)
        printf "piece p%d size 1 needs 1 on d%d d%d d%d\n", n++, pool + a, pool + b, pool + c
}' >> pools
run_within 15 pools --up-to 10
expect_row ' 8 2558620845 1689316875 37540375/56858241 = 66.02...% 2240/1711 = 1.309...'
expect_row ' 10 75394027566 67964837490 18066145/20040943 = 90.14...% 4800/1711 = 2.805...'
expect_row ' 10 61633669020 61633650270 2054455009/2054455634 = 99.99...% 120/7 = 17.14...'
expect_row 'Warning: losing rack r5 and 2 disks (d0 d1) destroys 2 pieces'

# Sorted by their last disks' last digits, the pools' lines are mixed together.
awk '{ print substr($0, length($0)), $0 }' pools | sort | cut -c 3- > mixed
run_within 15 mixed --up-to 60 --disk-chance 1% --rack-chance 0.1%
expect_row ' 12 1399358844975 1380726527025 '
expect_row 'Chance of loss: at least 0.08662...%, at most 0.08662...%'

# Prints COUNT pieces that need NEEDS of WIDTH fragments, each in a different one of 12 racks and on
# a random one of the rack's disks. There are DISKS in all.
spread() {
  racks "$4" 12
  awk -v count="$1" -v needs="$2" -v width="$3" -v disks="$4" 'BEGIN {
    seed = 1
    for (piece = 0; piece < count; piece++) {
      printf "piece p%d size 1 needs %d on", piece, needs
      for (rack = 0; rack < 12; rack++) if ((rack + 12 - piece % 12) % 12 >= 12 - width) {
        seed = seed * 16807 % 2147483647
        printf " d%d", rack + 12 * (seed % (disks / 12))
      }
      print ""
    }
  }'
}

# So many pieces of 8+3 are lost to any failures that touch four racks. For four disks, that's
# (12 choose 4) * 4^4 combinations. The run has all the work of one without the chances.
spread 400000 8 11 48 > large
run_within 60 large --disk-chance 1/18250 --rack-chance 0.01%
expect_row ' 4 194580 126720 704/1081 = 65.12...% '
expect_row ' 3 158928 126720 240/301 = 79.73...% '
expect_row ' 4 1629012 1584000 12000/12341 = 97.23...% '
expect_row 'Warning: losing 4 disks (d37 d14 d15 d28) destroys 1,017 pieces (p0 p501 p1185 ...)'
expect_row 'Warning: losing rack r0 and 3 disks (d2 d27 d40) destroys 4,163 pieces (p1 p5 p69 ...)'
expect_row ' 2 0.0000000001422...%'
expect_row ' 3 0.00000000004327...%'
expect_row 'Chance of loss: at least 0.0000000005120...%, at most 0.0000000005124...%'

# The same goes for any code and any number of disks, whatever the order of the lines. These pieces
# are so many that any SPARE + 1 racks with a failure lose one, whichever of their disks failed.
choose() {
  ways=1
  for chosen in $(seq "$2"); do ways=$((ways * ($1 - chosen + 1) / chosen)); done
  echo "$ways"
}

expect_fewest_losses() {
  count=$1 needs=$2 spare=$3 disks=$4
  spread "$count" "$needs" $((needs + spare)) "$disks" | sort -k 8 > coded
  run_within 60 coded --up-to 5
  losing=$(choose 12 $((spare + 1)))
  for _ in $(seq "$spare"); do losing=$((losing * disks / 12)); done
  expect_row " $((spare + 1)) $(choose "$disks" $((spare + 1))) $((losing * disks / 12)) "
  expect_row " $spare $((12 * $(choose $((disks * 11 / 12)) "$spare"))) $((losing * (spare + 1))) "
}

expect_fewest_losses 60000 8 4 48
expect_fewest_losses 60000 9 3 60
expect_fewest_losses 60000 10 2 72
