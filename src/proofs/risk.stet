// Lemmas that tie the rows to a placement's combinations.
part of risk

proof fn disks_outside_differ(placement: Placement, dead: [Int]) {
  claim has_no_repeats(placement.disks_outside(dead))
  claim every disk in 0..placement.disk_names.size {
    dead.has(disk) or placement.disks_outside(dead).has(disk)
  }

  choices.range_has_no_repeats(0, placement.disk_names.size)
  prove every disk in 0..placement.disk_names.size {
    range_list(0, placement.disk_names.size)[disk] == disk
  }
}

spec fn times_lost(piece: Piece, dead: [Int], disks: [Int], k: Int) -> Int {
  choices(disks, k).count(failed => piece.has_too_few(dead, failed))
}

spec fn amount_by_pieces(pieces: [Piece], dead: [Int], disks: [Int], k: Int) -> Int {
  pieces.sum(piece => piece.size.value() * times_lost(piece, dead, disks, k))
}

spec fn amount_by_shapes(sizes: [MapEntry<Shape, Nat>], disk_count: Int, k: Int) -> Int {
  sizes.sum(entry => entry.value.value() * entry.key.losing(disk_count, k))
}

proof fn amounts_add_up(pieces: [Piece], dead: [Int], disks: [Int], k: Int) {
  claim choices(disks, k).sum(failed => size_lost(pieces, dead, failed))
    == amount_by_pieces(pieces, dead, disks, k)

  prove every piece in pieces {
    piece.size.value() * times_lost(piece, dead, disks, k)
      == choices(disks, k)
        .sum(failed => if piece.has_too_few(dead, failed) { piece.size.value() } else { 0 })
  } by {
    size_times_count(piece, dead, choices(disks, k))
  }

  sum_by_rows_or_columns(
    choices(disks, k),
    pieces,
    (failed, piece) => if piece.has_too_few(dead, failed) { piece.size.value() } else { 0 },
    failed => size_lost(pieces, dead, failed),
    piece => piece.size.value() * times_lost(piece, dead, disks, k),
  )
}

proof fn size_times_count(piece: Piece, dead: [Int], sets: [List<Int>]) {
  decreases sets.size
  claim piece.size.value() * sets.count(failed => piece.has_too_few(dead, failed))
    == sets.sum(failed => if piece.has_too_few(dead, failed) { piece.size.value() } else { 0 })

  if not sets.is_empty() { size_times_count(piece, dead, sets[..sets.size - 1]) }
}

proof fn always_lost(piece: Piece, dead: [Int], disks: [Int], k: Int) {
  require every outage: Outage { piece.has_too_few(dead, outage.failed) }
  claim times_lost(piece, dead, disks, k) == choices(disks, k).size

  prove every failed in choices(disks, k) {
    piece.has_too_few(dead, Outage { dead, failed }.failed)
  }
}

proof fn exposure_counts_alike(
  piece: Piece,
  dead: [Int],
  exposure: Exposure,
  disks: [Int],
  k: Int,
) {
  require every outage: Outage {
    piece.has_too_few(dead, outage.failed) == exposure.is_lost(outage.failed)
  }

  claim times_lost(piece, dead, disks, k) == counting.losing([exposure], disks, k)

  prove every failed in choices(disks, k) {
    piece.has_too_few(dead, failed) == exposure.is_lost(failed)
  } by {
    name_outage(Outage { dead, failed })
  }
}

proof fn exposures_count_alike(
  placement: Placement,
  dead: [Int],
  is_already_lost: Bool,
  exposures: [Exposure],
  k: Int,
) {
  spec disks = placement.disks_outside(dead)

  require every outage: Outage {
    any_lost(placement.pieces, dead, outage.failed)
      == (is_already_lost or exposures.any(exposure => exposure.is_lost(outage.failed)))
  }

  claim placement.losing(dead, k)
    == if is_already_lost { choices(disks, k).size } else { counting.losing(exposures, disks, k) }

  prove every failed in choices(disks, k) {
    any_lost(placement.pieces, dead, failed)
      == (is_already_lost or exposures.any(exposure => exposure.is_lost(failed)))
  } by {
    name_outage(Outage { dead, failed })
  }
}

proof fn name_outage(outage: Outage) {
  claim any other: Outage { other.failed == outage.failed and other.dead == outage.dead }
}
