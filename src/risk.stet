// Works out what a placement risks, for each number of failed disks.
import big { Nat }
import ./counting { Exposure }
import ./fraction { Fraction }
import ./placement { Placement }

// The combinations of one number of failed disks. In a list of rows, that number is the index.
pub data Row { combinations: Nat, losing: Nat }

pub fn Row.chance(self) -> Fraction { Fraction { numerator: @losing, denominator: @combinations } }

// Returns a row for each number of failed disks from 0 to `limit`, or until the disks run out.
pub fn assess(placement: Placement, limit: Size) -> List<Row> {
  disk_count = placement.disk_names.size
  most_failures = min(limit, disk_count)
  exposures = placement.pieces.map(piece => Exposure {
    disks: piece.disks,
    spare: piece.disks.size - piece.needs,
  })

  combinations = counting.combinations(disk_count, most_failures)
  losing = counting.count_losing(exposures, disk_count, most_failures)
  List.filled_by(most_failures + 1, k => Row { combinations: combinations[k], losing: losing[k] })
}
