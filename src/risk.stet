// Works out what a placement risks, for each number of failed disks.
import big { Nat }
import parallel
import ./amounts { amounts_lost }
import ./choices
import ./counting { count_losing }
import ./fraction { Fraction }
import ./placement { Disk, Placement, Rack, lose_alike }
import ./remains { Remains }
import ./witness { Loss, is_safe_below }

part proofs/risk

// The combinations of one number of failed disks. In a list of rows, that number is the index.
pub data Row {
  combinations: Nat,
  losing: Nat,       // those that lose at least one piece
  amount_lost: Nat,  // the size of what each one loses, added up over all of them
}

pub fn Row.chance(self) -> Fraction {
  claim result.numerator == @losing and result.denominator == @combinations

  Fraction { numerator: @losing, denominator: @combinations }
}

pub fn Row.expected_loss(self) -> Fraction {
  claim result.numerator == @amount_lost and result.denominator == @combinations

  Fraction { numerator: @amount_lost, denominator: @combinations }
}

// The risk with one dead rack, or with none. There's a row for each number of failed disks from 0
// to the limit, or until the disks run out. They're the disks outside the dead rack.
pub data Scenario { rows: List<Row>, warning: Loss? }

pub data Assessment {
  no_rack: Scenario,
  each_rack: List<Scenario>,  // in the order of the placement's racks
  any_rack: List<Row>,        // their totals, so a combination is a rack and a set of other disks
}

// The rows are all there, and are what trying every combination would give.
pub spec fn are_rows_of(rows: [Row], placement: Placement, dead: [Int], limit: Int) -> Bool {
  rows.size == min(limit, placement.disks_outside(dead).size) + 1 and every k, row in rows {
    row.combinations.value() == placement.combinations(dead, k).size
      and row.losing.value() == placement.losing(dead, k)
      and row.amount_lost.value() == placement.amount_lost(dead, k)
  }
}

// A warning is a real loss by the fewest disks, and is left out only if the limit is safe.
pub spec fn is_warning_of(warning: Loss?, placement: Placement, dead: [Disk], limit: Int) -> Bool {
  loss = warning else return is_safe_below(placement, dead, limit + 1)
  loss.failed.size <= limit
    and loss.is_real(placement, dead)
    and is_safe_below(placement, dead, loss.failed.size)
}

pub spec fn Scenario.describes(self, placement: Placement, dead: [Disk], limit: Int) -> Bool {
  are_rows_of(@rows, placement, dead, limit) and is_warning_of(@warning, placement, dead, limit)
}

// There's a row if some rack leaves that many disks, and each is the sum over all the racks.
pub spec fn are_rack_totals(rows: [Row], placement: Placement, limit: Int) -> Bool {
  racks = placement.racks
  rows.size <= limit + 1
    and (every k in 0..limit + 1 {
      (k < rows.size) == racks.any(rack => k <= placement.disks_outside(rack.disks).size)
    })
    and every k, row in rows {
      row.combinations.value() == racks.sum(rack => placement.combinations(rack.disks, k).size)
        and row.losing.value() == racks.sum(rack => placement.losing(rack.disks, k))
        and row.amount_lost.value() == racks.sum(rack => placement.amount_lost(rack.disks, k))
    }
}

pub spec fn Assessment.describes(self, placement: Placement, limit: Int) -> Bool {
  @no_rack.describes(placement, [], limit)
    and @each_rack.size == placement.racks.size
    and (every i, rack in placement.racks { @each_rack[i].describes(placement, rack.disks, limit) })
    and are_rack_totals(@any_rack, placement, limit)
}

pub fn assess(placement: Placement, limit: Size) -> Assessment {
  claim result.describes(placement, limit)

  merged = placement.with_pieces_merged()
  no_disks = List<Disk>()
  dead_sets = [no_disks] + placement.racks.map(rack => rack.disks)
  var each_rack = parallel.map(dead_sets, dead => scenario(placement, merged, dead, limit))
  prove every i, dead in dead_sets { each_rack[i].describes(placement, dead, limit) }
  no_rack = each_rack.remove(0)
  prove every i, rack in placement.racks {
    dead_sets[i + 1] == rack.disks and each_rack[i].describes(placement, rack.disks, limit)
  }

  any_rack = totals(each_rack)
  proof totals_are_over_racks(any_rack, each_rack, placement, limit)
  Assessment { no_rack, any_rack, each_rack }
}

// The merged placement is quicker to count, but a warning has to name the real pieces.
fn scenario(placement: Placement, merged: Placement, dead: [Disk], limit: Size) -> Scenario {
  proved require merged.disk_names == placement.disk_names
    and lose_alike(merged.pieces, placement.pieces)
  claim result.describes(placement, dead, limit)

  rows = rows_with_dead(merged, dead, limit)
  proof merged_rows_are_the_same(rows, merged, placement, dead, limit)
  smallest = witness.smallest_loss(placement, dead)
  warning = if smallest is some(loss) and loss.failed.size <= limit { smallest } else { none }

  // The counts and the warning are found in unrelated ways, so each checks the other.
  if rows.find_where(row => not row.losing.is_zero()) != warning.map(loss => loss.failed.size) {
    panic("the counts and the warning disagree about the fewest disks that lose data")
  }

  Scenario { rows, warning }
}

fn rows_with_dead(placement: Placement, dead: [Disk], limit: Size) -> List<Row> {
  claim are_rows_of(result, placement, dead, limit)

  remains = Remains(placement, dead, limit)
  (losing, amounts) = (count_losing(remains), amounts_lost(remains))
  List.filled_by(remains.most_failures + 1, k => Row {
    combinations: remains.combinations[k],
    losing: losing[k],
    amount_lost: amounts[k],
  })
}

// A larger rack leaves fewer disks to fail, so it may have fewer rows.
fn totals(scenarios: [Scenario]) -> List<Row> {
  claim are_totals(result, scenarios)

  var sums = List<Row>()
  for at, each_scenario in scenarios {
    spec before = sums
    for failures, row in each_scenario.rows {
      invariant sums.size == max(before.size, failures)
      invariant every k in failures..before.size { sums[k] == before[k] }
      invariant every k in 0..failures {
        numbers_at(sums, k) == numbers_at(before, k).plus(numbers_at(each_scenario.rows, k))
      }

      if failures < sums.size { sums[failures] = sums[failures].plus(row) } else { sums.push(row) }
    }

    proof one_more_scenario(before, sums, scenarios[..at], each_scenario)
  }

  sums
}

fn Row.plus(self, other: Row) -> Row {
  Row {
    combinations: @combinations.add(other.combinations),
    losing: @losing.add(other.losing),
    amount_lost: @amount_lost.add(other.amount_lost),
  }
}
