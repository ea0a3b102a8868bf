// Works out what a placement risks, for each number of failed disks.
import big { Nat }
import parallel
import ./counting { Exposure }
import ./fraction { Fraction }
import ./placement { Disk, Piece, Placement }

// The combinations of one number of failed disks. In a list of rows, that number is the index.
pub data Row { combinations: Nat, losing: Nat }

pub fn Row.chance(self) -> Fraction { Fraction { numerator: @losing, denominator: @combinations } }

// With a dead rack, the failed disks are those of the other racks.
pub data Assessment {
  no_rack: List<Row>,
  each_rack: List<List<Row>>,  // in the order of the placement's racks
  any_rack: List<Row>,         // their totals, so a combination is a rack and a set of other disks
}

// Each list has a row for each number of failed disks from 0 to `limit`, or until the disks run
// out.
pub fn assess(placement: Placement, limit: Size) -> Assessment {
  each_rack = parallel.map(placement.racks, rack => rows_with_dead(placement, rack.disks, limit))
  Assessment {
    no_rack: rows_with_dead(placement, [], limit),
    any_rack: totals(each_rack),
    each_rack,
  }
}

fn rows_with_dead(placement: Placement, dead: [Disk], limit: Size) -> List<Row> {
  disk_count = placement.disk_names.size - dead.size
  most_failures = min(limit, disk_count)
  var exposures = List<Exposure>(), is_already_lost = false
  for piece in placement.pieces {
    if exposure_of(piece, dead) is some(exposure) {
      exposures.push(exposure)
    } else {
      is_already_lost = true
    }
  }

  combinations = counting.combinations(disk_count, most_failures)
  losing = if is_already_lost {
    copy combinations
  } else {
    counting.count_losing(exposures, disk_count, most_failures)
  }

  List.filled_by(most_failures + 1, k => Row { combinations: combinations[k], losing: losing[k] })
}

// Returns what's left of a piece without the dead disks, or none if they lose it by themselves.
fn exposure_of(piece: Piece, dead: [Disk]) -> Exposure? {
  claim (result is none) == piece.is_lost(dead)

  disks = piece.disks.filter(disk => not dead.has(disk))
  Exposure { spare: try Size.of(disks.size - piece.needs), disks }
}

// A larger rack leaves fewer disks to fail, so its list may be shorter.
fn totals(lists: [List<Row>]) -> List<Row> {
  var sums = List<Row>()
  for rows in lists {
    for failures, row in rows {
      if failures < sums.size { sums[failures] = sums[failures].plus(row) } else { sums.push(row) }
    }
  }

  sums
}

fn Row.plus(self, other: Row) -> Row {
  Row { combinations: @combinations.add(other.combinations), losing: @losing.add(other.losing) }
}
