// Lemmas that tie the exposures' counts to the placement's.
part of counting

proof fn all_combinations_lose(placement: Placement, dead: [Int], k: Int) {
  spec disks = placement.disks_outside(dead)

  require any_lost(placement.pieces, dead, [])

  claim placement.losing(dead, k) == choices(disks, k).size

  piece = placement.pieces.first_where(each => each.has_too_few(dead, [])) else never
  lost_stays_lost(piece, dead, disks, k)
}

// The same combinations of k of the disks lose some of the pieces, and some of the exposures.
spec fn lose_together(
  pieces: [Piece],
  dead: [Int],
  exposures: [Exposure],
  disks: [Int],
  k: Int,
) -> Bool {
  every failed in choices(disks, k) {
    any_lost(pieces, dead, failed) == some_exposure_lost(exposures, failed)
  }
}

proof fn one_more_exposure(
  done: [Piece],
  piece: Piece,
  dead: [Int],
  before: [Exposure],
  exposure: Exposure,
  after: [Exposure],
  disks: [Int],
  k: Int,
  limit: Int,
) {
  require lose_together(done, dead, before, disks, k), has_no_repeats(disks), k <= limit
  require after == before + [exposure] or (after == before and exposure.survives_any(limit))
  require stands_for(exposure, piece, dead)

  claim lose_together(done + [piece], dead, after, disks, k)

  if exposure.survives_any(limit) { survives_each_choice(exposure, disks, k, limit) }
  lost_with_its_exposure(exposure, piece, dead, disks, k)
}
