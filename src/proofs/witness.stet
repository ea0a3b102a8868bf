// Lemmas for why failing the fullest disks first takes the fewest.
part of witness

// Each disk of `fullest` holds at least `bar` fragments, and no other live disk holds more. So if
// those don't lose the piece, no set of as many does.
proof fn fullest_do_most_harm(piece: Piece, dead: [Int], fullest: [Int], bar: Int) {
  require has_no_repeats(fullest), bar >= 0, not piece.has_too_few(dead, fullest)
  require every disk in fullest { not dead.has(disk) and occurrences(piece.disks, disk) >= bar }
  require every disk in piece.disks {
    dead.has(disk) or fullest.has(disk) or occurrences(piece.disks, disk) <= bar
  }

  claim takes_at_least(piece, dead, fullest.size + 1)

  prove every other: List<Disk> {
    if has_no_repeats(other) and other.size <= fullest.size { not piece.has_too_few(dead, other) }
  } by {
    harm_of(piece, dead, fullest)

    exchange(fullest, other, bar, disk => live_fragments(piece, dead, disk))
  }
}

spec fn live_fragments(piece: Piece, dead: [Int], disk: Int) -> Int {
  if dead.has(disk) { 0 } else { occurrences(piece.disks, disk) }
}

proof fn harm_of(piece: Piece, dead: [Int], failed: [Int]) {
  spec live = piece.disks.filter(disk => not dead.has(disk))

  require has_no_repeats(failed)

  claim piece.has_too_few(dead, failed)
    == (live.size - failed.sum(disk => live_fragments(piece, dead, disk)) < piece.needs)

  choices.count_by_members(live, failed)
  prove every disk in failed { occurrences(live, disk) == live_fragments(piece, dead, disk) }
  prove piece.disks.count(disk => not dead.has(disk) and not failed.has(disk))
    == live.size - live.count(disk => failed.has(disk))
}

// Swapping some of the fullest disks for others, or leaving some out, gains nothing.
proof fn exchange(fullest: [Int], other: [Int], bar: Int, held: fn(Int) -> Int) {
  require has_no_repeats(other), every disk in fullest { held(disk) >= bar }
  require every disk in other { fullest.has(disk) or held(disk) <= bar }
  decreases other.size
  claim other.sum(held) - bar * other.size <= fullest.sum(held) - bar * fullest.size

  if not other.is_empty() {
    if fullest.find(other[0]) is some(at) {
      exchange(fullest.without(at), other[1..], bar, held)
    } else {
      exchange(fullest, other[1..], bar, held)
    }
  }
}
