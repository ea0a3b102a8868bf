// Lemmas that tie the rows to a placement's combinations.
part of risk

proof fn merged_rows_are_the_same(
  rows: [Row],
  merged: Placement,
  placement: Placement,
  dead: [Int],
  limit: Int,
) {
  require merged.disk_names == placement.disk_names and lose_alike(merged.pieces, placement.pieces)
  require are_rows_of(rows, merged, dead, limit)
  claim are_rows_of(rows, placement, dead, limit)

  prove every k in 0..rows.size {
    merged.losing(dead, k) == placement.losing(dead, k)
      and merged.amount_lost(dead, k) == placement.amount_lost(dead, k)
  }
}

spec data Numbers { combinations: Int, losing: Int, amount_lost: Int }

spec fn Numbers.plus(self, other: Numbers) -> Numbers {
  Numbers {
    combinations: @combinations + other.combinations,
    losing: @losing + other.losing,
    amount_lost: @amount_lost + other.amount_lost,
  }
}

// A row that isn't there counts as zeros.
spec fn numbers_at(rows: [Row], k: Int) -> Numbers {
  row = rows.get(k) else return Numbers { combinations: 0, losing: 0, amount_lost: 0 }
  Numbers {
    combinations: row.combinations.value(),
    losing: row.losing.value(),
    amount_lost: row.amount_lost.value(),
  }
}

spec fn total_at(scenarios: [Scenario], k: Int) -> Numbers {
  Numbers {
    combinations: scenarios.sum(each => numbers_at(each.rows, k).combinations),
    losing: scenarios.sum(each => numbers_at(each.rows, k).losing),
    amount_lost: scenarios.sum(each => numbers_at(each.rows, k).amount_lost),
  }
}

spec fn are_totals(sums: [Row], scenarios: [Scenario]) -> Bool {
  scenarios.all(each => each.rows.size <= sums.size)
    and (sums.is_empty() or scenarios.any(each => each.rows.size == sums.size))
    and every k in 0..sums.size { numbers_at(sums, k) == total_at(scenarios, k) }
}

proof fn one_more_scenario(before: [Row], sums: [Row], done: [Scenario], next: Scenario) {
  require are_totals(before, done), sums.size == max(before.size, next.rows.size)
  require every k in 0..sums.size {
    numbers_at(sums, k) == numbers_at(before, k).plus(numbers_at(next.rows, k))
  }

  claim are_totals(sums, done + [next])

  prove every k in 0..sums.size { numbers_at(before, k) == total_at(done, k) }
}

proof fn totals_are_over_racks(
  sums: [Row],
  scenarios: [Scenario],
  placement: Placement,
  limit: Int,
) {
  spec racks = placement.racks

  require are_totals(sums, scenarios), scenarios.size == racks.size, limit >= 0
  require every i, rack in racks { are_rows_of(scenarios[i].rows, placement, rack.disks, limit) }

  claim are_rack_totals(sums, placement, limit)

  prove every k in 0..sums.size {
    total_at(scenarios, k) == Numbers {
      combinations: racks.sum(rack => placement.combinations(rack.disks, k).size),
      losing: racks.sum(rack => placement.losing(rack.disks, k)),
      amount_lost: racks.sum(rack => placement.amount_lost(rack.disks, k)),
    }
  } by {
    total_is_over_racks(scenarios, racks, placement, limit, k)
  }
}

proof fn total_is_over_racks(
  scenarios: [Scenario],
  racks: [Rack],
  placement: Placement,
  limit: Int,
  k: Int,
) {
  require scenarios.size == racks.size, 0 <= k <= limit
  require every i, rack in racks { are_rows_of(scenarios[i].rows, placement, rack.disks, limit) }
  decreases racks.size
  claim total_at(scenarios, k).combinations
    == racks.sum(rack => placement.combinations(rack.disks, k).size)
  claim total_at(scenarios, k).losing == racks.sum(rack => placement.losing(rack.disks, k))
  claim total_at(scenarios, k).amount_lost
    == racks.sum(rack => placement.amount_lost(rack.disks, k))

  if racks.last() is some(rack) {
    choices.choices_at_the_ends(placement.disks_outside(rack.disks), k)
    total_is_over_racks(scenarios[..racks.size - 1], racks[..racks.size - 1], placement, limit, k)
  }
}
