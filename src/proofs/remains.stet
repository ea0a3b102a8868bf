// Lemmas that tie what remains to a placement's combinations.
part of remains

pub proof fn disks_outside_differ(placement: Placement, dead: [Int]) {
  claim has_no_repeats(placement.disks_outside(dead))
  claim every disk in 0..placement.disk_names.size {
    dead.has(disk) or placement.disks_outside(dead).has(disk)
  }

  choices.range_has_no_repeats(0, placement.disk_names.size)
}

pub proof fn lost_stays_lost(piece: Piece, dead: [Int], disks: [Int], k: Int) {
  require piece.has_too_few(dead, [])
  claim every failed in choices(disks, k) { piece.has_too_few(dead, failed) }
}

pub proof fn lost_with_its_exposure(
  exposure: Exposure,
  piece: Piece,
  dead: [Int],
  disks: [Int],
  k: Int,
) {
  require stands_for(exposure, piece, dead)
  claim every failed in choices(disks, k) {
    piece.has_too_few(dead, failed) == exposure.is_lost(failed)
  } by {
    name_outage(Outage { dead, failed })
  }
}
