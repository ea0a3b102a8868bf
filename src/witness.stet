// Finds real sets of disks that lose data, for the warnings.
import ./placement { Disk, Piece, Placement }

// Some failed disks, and the pieces that are lost with them.
pub data Loss { failed: List<Disk>, pieces: List<Piece> }

// Returns a loss by as few disks as possible beside the dead ones, or none if there are no pieces.
// Any set that loses something loses one piece, so it's enough to try each piece alone.
pub fn smallest_loss(placement: Placement, dead: [Disk]) -> Loss? {
  claim (result is none) == placement.pieces.is_empty()

  // The disks lose something, and the pieces that are named are exactly those that they lose.
  claim if result is some(loss) {
    not loss.pieces.is_empty()
      and loss.pieces == placement.pieces.filter(piece => piece.is_lost(dead, loss.failed))
  }

  claim if result is some(loss) { are_other_disks(loss.failed, dead) }
  claim if result is some(loss) {
    every disk in loss.failed { placement.pieces.any(piece => piece.disks.has(disk)) }
  }

  weakest = try placement.pieces.find_min_by(piece => fewest_to_lose(piece, dead).size)
  failed = fewest_to_lose(placement.pieces[weakest], dead)
  Loss { failed, pieces: placement.pieces.filter(piece => piece.is_lost(dead, failed)) }
}

// No disk is named twice, and none is dead already.
spec fn are_other_disks(failed: [Disk], dead: [Disk]) -> Bool {
  every disk in failed { failed.count_of(disk) == 1 and not dead.has(disk) }
}

// Fails the piece's disks until it's lost, starting with those that hold the most of it.
fn fewest_to_lose(piece: Piece, dead: [Disk]) -> List<Disk> {
  claim piece.is_lost(dead, result)
  claim are_other_disks(result, dead)
  claim every disk in result { piece.disks.has(disk) }

  fullest_first = piece.disks.sorted_by(disk => -piece.disks.count(other => other == disk))
  var failed = List<Disk>()
  for at, disk in fullest_first {
    invariant every done in fullest_first[..at] { dead.has(done) or failed.has(done) }

    if piece.is_lost(dead, failed) { break }
    if not dead.has(disk) { failed.push_unique(disk) }
  }

  failed
}
