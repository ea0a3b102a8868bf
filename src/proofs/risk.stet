// Lemmas that tie the rows to a placement's combinations.
part of risk

pub proof fn disks_outside_differ(placement: Placement, dead: [Int]) {
  claim has_no_repeats(placement.disks_outside(dead))
  claim every disk in 0..placement.disk_names.size {
    dead.has(disk) or placement.disks_outside(dead).has(disk)
  }

  choices.range_has_no_repeats(0, placement.disk_names.size)
}

spec fn times_lost(piece: Piece, dead: [Int], disks: [Int], k: Int) -> Int {
  choices(disks, k).count(failed => piece.has_too_few(dead, failed))
}

spec fn amount_by_pieces(pieces: [Piece], dead: [Int], disks: [Int], k: Int) -> Int {
  pieces.sum(piece => piece.size.value() * times_lost(piece, dead, disks, k))
}

spec fn amount_by_shapes(sizes: [MapEntry<Shape, Nat>], disk_count: Int, k: Int) -> Int {
  sizes.sum(entry => entry.value.value() * entry.key.losing(disk_count, k))
}

proof fn amounts_add_up(pieces: [Piece], dead: [Int], disks: [Int], k: Int) {
  claim choices(disks, k).sum(failed => size_lost(pieces, dead, failed))
    == amount_by_pieces(pieces, dead, disks, k)

  sum_by_rows_or_columns(
    choices(disks, k),
    pieces,
    (failed, piece) => if piece.has_too_few(dead, failed) { piece.size.value() } else { 0 },
    failed => size_lost(pieces, dead, failed),
    piece => piece.size.value() * times_lost(piece, dead, disks, k),
  )
}

proof fn always_lost(piece: Piece, dead: [Int], disks: [Int], k: Int) {
  require every outage: Outage { piece.has_too_few(dead, outage.failed) }
  claim times_lost(piece, dead, disks, k) == choices(disks, k).size

  prove every failed in choices(disks, k) {
    piece.has_too_few(dead, Outage { dead, failed }.failed)
  }
}

proof fn exposure_counts_alike(
  piece: Piece,
  dead: [Int],
  exposure: Exposure,
  disks: [Int],
  k: Int,
) {
  require every outage: Outage {
    piece.has_too_few(dead, outage.failed) == exposure.is_lost(outage.failed)
  }

  claim times_lost(piece, dead, disks, k) == losing([exposure], disks, k)

  prove every failed in choices(disks, k) {
    piece.has_too_few(dead, failed) == exposure.is_lost(failed)
  } by {
    name_outage(Outage { dead, failed })
  }
}

proof fn exposures_count_alike(
  placement: Placement,
  dead: [Int],
  is_already_lost: Bool,
  exposures: [Exposure],
  k: Int,
) {
  spec disks = placement.disks_outside(dead)

  require every outage: Outage {
    any_lost(placement.pieces, dead, outage.failed)
      == (is_already_lost or some_exposure_lost(exposures, outage.failed))
  }

  claim placement.losing(dead, k)
    == if is_already_lost { choices(disks, k).size } else { losing(exposures, disks, k) }

  prove every failed in choices(disks, k) {
    any_lost(placement.pieces, dead, failed)
      == (is_already_lost or some_exposure_lost(exposures, failed))
  } by {
    name_outage(Outage { dead, failed })
  }
}

proof fn all_combinations_lose(placement: Placement, dead: [Int], k: Int) {
  spec disks = placement.disks_outside(dead)

  require any_lost(placement.pieces, dead, [])

  claim placement.losing(dead, k) == binomial(disks.size, k)

  choices.number_of_choices(disks, k)
  piece = placement.pieces.first_where(each => each.has_too_few(dead, [])) else never
  prove every failed in choices(disks, k) { piece.has_too_few(dead, failed) }
  prove every failed in choices(disks, k) { any_lost(placement.pieces, dead, failed) }
}

// The same combinations of k of the disks lose some of the pieces, and some of the exposures.
spec fn lose_together(
  pieces: [Piece],
  dead: [Int],
  exposures: [Exposure],
  disks: [Int],
  k: Int,
) -> Bool {
  every failed in choices(disks, k) {
    any_lost(pieces, dead, failed) == some_exposure_lost(exposures, failed)
  }
}

proof fn one_more_exposure(
  done: [Piece],
  piece: Piece,
  dead: [Int],
  before: [Exposure],
  exposure: Exposure,
  after: [Exposure],
  disks: [Int],
  k: Int,
  limit: Int,
) {
  require lose_together(done, dead, before, disks, k), has_no_repeats(disks), k <= limit
  require after == before + [exposure] or (after == before and exposure.survives_any(limit))
  require every outage: Outage {
    piece.has_too_few(dead, outage.failed) == exposure.is_lost(outage.failed)
  }

  claim lose_together(done + [piece], dead, after, disks, k)

  if exposure.survives_any(limit) { survives_each_choice(exposure, disks, k, limit) }
  prove every failed in choices(disks, k) {
    piece.has_too_few(dead, failed) == exposure.is_lost(failed)
  } by {
    name_outage(Outage { dead, failed })
  }
}

proof fn merged_rows_are_the_same(
  rows: [Row],
  merged: Placement,
  placement: Placement,
  dead: [Int],
  limit: Int,
) {
  require merged.disk_names == placement.disk_names and lose_alike(merged.pieces, placement.pieces)
  require are_rows_of(rows, merged, dead, limit)
  claim are_rows_of(rows, placement, dead, limit)

  prove every k in 0..rows.size {
    merged.losing(dead, k) == placement.losing(dead, k)
      and merged.amount_lost(dead, k) == placement.amount_lost(dead, k)
  }
}

spec data Numbers { combinations: Int, losing: Int, amount_lost: Int }

spec fn Numbers.plus(self, other: Numbers) -> Numbers {
  Numbers {
    combinations: @combinations + other.combinations,
    losing: @losing + other.losing,
    amount_lost: @amount_lost + other.amount_lost,
  }
}

// A row that isn't there counts as zeros.
spec fn numbers_at(rows: [Row], k: Int) -> Numbers {
  row = rows.get(k) else return Numbers { combinations: 0, losing: 0, amount_lost: 0 }
  Numbers {
    combinations: row.combinations.value(),
    losing: row.losing.value(),
    amount_lost: row.amount_lost.value(),
  }
}

spec fn total_at(scenarios: [Scenario], k: Int) -> Numbers {
  Numbers {
    combinations: scenarios.sum(each => numbers_at(each.rows, k).combinations),
    losing: scenarios.sum(each => numbers_at(each.rows, k).losing),
    amount_lost: scenarios.sum(each => numbers_at(each.rows, k).amount_lost),
  }
}

spec fn are_totals(sums: [Row], scenarios: [Scenario]) -> Bool {
  scenarios.all(each => each.rows.size <= sums.size)
    and (sums.is_empty() or scenarios.any(each => each.rows.size == sums.size))
    and every k in 0..sums.size { numbers_at(sums, k) == total_at(scenarios, k) }
}

proof fn one_more_scenario(before: [Row], sums: [Row], done: [Scenario], next: Scenario) {
  require are_totals(before, done), sums.size == max(before.size, next.rows.size)
  require every k in 0..sums.size {
    numbers_at(sums, k) == numbers_at(before, k).plus(numbers_at(next.rows, k))
  }

  claim are_totals(sums, done + [next])

  prove every k in 0..sums.size { numbers_at(before, k) == total_at(done, k) }
}

proof fn totals_are_over_racks(
  sums: [Row],
  scenarios: [Scenario],
  placement: Placement,
  limit: Int,
) {
  spec racks = placement.racks

  require are_totals(sums, scenarios), scenarios.size == racks.size, limit >= 0
  require every i, rack in racks { are_rows_of(scenarios[i].rows, placement, rack.disks, limit) }

  claim are_rack_totals(sums, placement, limit)

  prove every k in 0..sums.size {
    total_at(scenarios, k) == Numbers {
      combinations: racks.sum(rack => placement.combinations(rack.disks, k).size),
      losing: racks.sum(rack => placement.losing(rack.disks, k)),
      amount_lost: racks.sum(rack => placement.amount_lost(rack.disks, k)),
    }
  } by {
    total_is_over_racks(scenarios, racks, placement, limit, k)
  }
}

proof fn total_is_over_racks(
  scenarios: [Scenario],
  racks: [Rack],
  placement: Placement,
  limit: Int,
  k: Int,
) {
  require scenarios.size == racks.size, 0 <= k <= limit
  require every i, rack in racks { are_rows_of(scenarios[i].rows, placement, rack.disks, limit) }
  decreases racks.size
  claim total_at(scenarios, k).combinations
    == racks.sum(rack => placement.combinations(rack.disks, k).size)
  claim total_at(scenarios, k).losing == racks.sum(rack => placement.losing(rack.disks, k))
  claim total_at(scenarios, k).amount_lost
    == racks.sum(rack => placement.amount_lost(rack.disks, k))

  if racks.last() is some(rack) {
    choices.choices_at_the_ends(placement.disks_outside(rack.disks), k)
    total_is_over_racks(scenarios[..racks.size - 1], racks[..racks.size - 1], placement, limit, k)
  }
}
