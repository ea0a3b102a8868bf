// Works out what a placement risks, for each number of failed disks.
import big { Nat }
import parallel
import ./counting { Exposure }
import ./fraction { Fraction }
import ./placement { Disk, Piece, Placement, numbered }
import ./shape { Shape }
import ./witness { Loss }

// The combinations of one number of failed disks. In a list of rows, that number is the index.
pub data Row {
  combinations: Nat,
  losing: Nat,       // those that lose at least one piece
  amount_lost: Nat,  // the size of what each one loses, added up over all of them
}

pub fn Row.chance(self) -> Fraction { Fraction { numerator: @losing, denominator: @combinations } }

pub fn Row.expected_loss(self) -> Fraction {
  Fraction { numerator: @amount_lost, denominator: @combinations }
}

// The risk with one dead rack, or with none. There's a row for each number of failed disks from 0
// to the limit, or until the disks run out. They're the disks outside the dead rack.
pub data Scenario { rows: List<Row>, warning: Loss? }

pub data Assessment {
  no_rack: Scenario,
  each_rack: List<Scenario>,  // in the order of the placement's racks
  any_rack: List<Row>,        // their totals, so a combination is a rack and a set of other disks
}

pub fn assess(placement: Placement, limit: Size) -> Assessment {
  merged = placement.with_pieces_merged()
  no_disks = List<Disk>()
  dead_sets = [no_disks] + placement.racks.map(rack => rack.disks)
  var each_rack = parallel.map(dead_sets, dead => scenario(placement, merged, dead, limit))
  no_rack = each_rack.remove(0)
  Assessment { no_rack, any_rack: totals(each_rack), each_rack }
}

// The merged placement is quicker to count, but a warning has to name the real pieces.
fn scenario(placement: Placement, merged: Placement, dead: [Disk], limit: Size) -> Scenario {
  rows = rows_with_dead(merged, dead, limit)
  smallest = witness.smallest_loss(placement, dead)
  warning = if smallest is some(loss) and loss.failed.size <= limit { smallest } else { none }

  // The counts and the warning are found in unrelated ways, so each checks the other.
  if rows.find_where(row => not row.losing.is_zero()) != warning.map(loss => loss.failed.size) {
    panic("the counts and the warning disagree about the fewest disks that lose data")
  }

  Scenario { rows, warning }
}

fn rows_with_dead(placement: Placement, dead: [Disk], limit: Size) -> List<Row> {
  disks = numbered(placement.disk_names.size).filter(disk => not dead.has(disk))
  disk_count = disks.size
  most_failures = min(limit, disk_count)
  var exposures = List<Exposure>(), size_by_shape = Map<Shape, Nat>()
  var is_already_lost = false, size_already_lost = Nat.zero()
  for piece in placement.pieces {
    if exposure_of(piece, dead) is some(exposure) {
      edit size = size_by_shape.get_or_insert(Shape.of(exposure), Nat.zero())
      size = size.add(piece.size)
      exposures.push(exposure)
    } else {
      is_already_lost = true
      size_already_lost = size_already_lost.add(piece.size)
    }
  }

  combinations = counting.combinations(disk_count, most_failures)
  losing = if is_already_lost {
    copy combinations
  } else {
    counting.count_losing(exposures, disks, most_failures)
  }

  amounts = amounts_lost(size_by_shape, disk_count, most_failures)
  List.filled_by(most_failures + 1, k => Row {
    combinations: combinations[k],
    losing: losing[k],
    amount_lost: amounts[k].add(size_already_lost.mul(combinations[k])),
  })
}

// Unlike chances, amounts do add up across pieces. So each piece contributes its size once for
// every combination that loses it, whatever else that combination loses.
fn amounts_lost(size_by_shape: Map<Shape, Nat>, disk_count: Size, limit: Size) -> List<Nat> {
  var amounts = List.filled(limit + 1, Nat.zero())
  for shape, size in size_by_shape {
    for failures, count in shape.count_losing(disk_count, limit) {
      amounts[failures] = amounts[failures].add(size.mul(count))
    }
  }

  amounts
}

// Returns what's left of a piece without the dead disks, or none if they lose it by themselves.
fn exposure_of(piece: Piece, dead: [Disk]) -> Exposure? {
  claim (result is none) == piece.is_lost(dead, [])
  claim if result is some(left) {
    every failed: List<Disk> {
      piece.is_lost(dead, failed) == (left.disks.count(disk => failed.has(disk)) > left.spare)
    }
  }

  disks = piece.disks.filter(disk => not dead.has(disk))
  prove every failed: List<Disk> {
    piece.disks.count(disk => not dead.has(disk) and not failed.has(disk))
      == disks.size - disks.count(disk => failed.has(disk))
  }

  Exposure { spare: try Size.of(disks.size - piece.needs), disks }
}

// A larger rack leaves fewer disks to fail, so it may have fewer rows.
fn totals(scenarios: [Scenario]) -> List<Row> {
  var sums = List<Row>()
  for each_scenario in scenarios {
    for failures, row in each_scenario.rows {
      if failures < sums.size { sums[failures] = sums[failures].plus(row) } else { sums.push(row) }
    }
  }

  sums
}

fn Row.plus(self, other: Row) -> Row {
  Row {
    combinations: @combinations.add(other.combinations),
    losing: @losing.add(other.losing),
    amount_lost: @amount_lost.add(other.amount_lost),
  }
}
