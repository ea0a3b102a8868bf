// Finds real sets of disks that lose data, for the warnings.
import ./choices { has_no_repeats, occurrences }
import ./placement { Disk, Piece, Placement, any_lost }

part proofs/witness

// Some failed disks, and the pieces that are lost with them.
pub data Loss { failed: List<Disk>, pieces: List<Piece> }

// The disks are the placement's and hold data. They lose something, and the pieces that are named
// are exactly those that they lose.
pub spec fn Loss.is_real(self, placement: Placement, dead: [Disk]) -> Bool {
  are_other_disks(@failed, dead)
    and (every disk in @failed {
      disk < placement.disk_names.size and placement.pieces.any(piece => piece.disks.has(disk))
    })
    and not @pieces.is_empty()
    and @pieces == placement.pieces.filter(piece => piece.has_too_few(dead, @failed))
}

// No set of fewer disks than this loses anything.
pub spec fn is_safe_below(placement: Placement, dead: [Int], fewest: Int) -> Bool {
  every failed: List<Disk> {
    if has_no_repeats(failed) and failed.size < fewest {
      not any_lost(placement.pieces, dead, failed)
    }
  }
}

// Returns a loss by as few disks as possible beside the dead ones, or none if there are no pieces.
// Any set that loses something loses one piece, so it's enough to try each piece alone.
pub fn smallest_loss(placement: Placement, dead: [Disk]) -> Loss? {
  claim (result is none) == placement.pieces.is_empty()

  claim if result is some(loss) { loss.is_real(placement, dead) }
  claim if result is some(loss) { is_safe_below(placement, dead, loss.failed.size) }

  weakest = try placement.pieces.find_min_by(piece => fewest_to_lose(piece, dead).size)
  failed = fewest_to_lose(placement.pieces[weakest], dead)
  Loss { failed, pieces: placement.pieces.filter(piece => piece.is_lost(dead, failed)) }
}

// No disk is named twice, and none is dead already.
spec fn are_other_disks(failed: [Disk], dead: [Disk]) -> Bool {
  every disk in failed { failed.count_of(disk) == 1 and not dead.has(disk) }
}

// Fails the piece's disks until it's lost, starting with those that hold the most of it.
fn fewest_to_lose(piece: Piece, dead: [Disk]) -> List<Disk> {
  claim piece.is_lost(dead, result)
  claim are_other_disks(result, dead)
  claim every disk in result { piece.disks.has(disk) }
  claim takes_at_least(piece, dead, result.size)

  fullest_first = piece.disks.sorted_by(disk => -piece.disks.count(other => other == disk))
  prove every disk in fullest_first {
    piece.disks.count(other => other == disk) == occurrences(piece.disks, disk)
  }

  var failed = List<Disk>()
  for at, disk in fullest_first {
    invariant every done in fullest_first[..at] { dead.has(done) or failed.has(done) }
    invariant every done in failed { fullest_first[..at].has(done) }

    // A disk is only added when no set of as many as have failed would do.
    invariant takes_at_least(piece, dead, failed.size)

    if piece.is_lost(dead, failed) { break }
    prove every done in failed {
      occurrences(piece.disks, done) >= occurrences(piece.disks, disk)
    }

    prove every other in piece.disks {
      dead.has(other)
        or failed.has(other)
        or occurrences(piece.disks, other) <= occurrences(piece.disks, disk)
    }

    proof fullest_do_most_harm(piece, dead, failed, occurrences(piece.disks, disk))
    if not dead.has(disk) { failed.push_unique(disk) }
  }

  failed
}

// No set of fewer disks than this loses the piece.
spec fn takes_at_least(piece: Piece, dead: [Int], fewest: Int) -> Bool {
  every other: List<Disk> {
    if has_no_repeats(other) and piece.has_too_few(dead, other) { other.size >= fewest }
  }
}
