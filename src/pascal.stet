// Counts all the combinations of some disks, by Pascal's triangle.
import big { Nat }
import ./choices { binomial }

// Returns the number of ways to choose k of `disk_count` disks, for each k from 0 to `limit`.
pub fn combinations(disk_count: Size, limit: Size) -> List<Nat> {
  claim result.size == limit + 1
  claim every k in 0..=limit { result[k].value() == binomial(disk_count, k) }

  triangle(disk_count, limit)[disk_count]
}

pub spec fn is_pascals(rows: [List<Nat>]) -> Bool {
  every n, row in rows {
    every k, ways in row { ways.value() == binomial(n, k) }
  }
}

// Row n has the number of ways to choose k of n, for each k from 0 to `limit`.
pub fn triangle(last_row: Size, limit: Size) -> List<List<Nat>> {
  claim result.size == last_row + 1 and is_pascals(result)
  claim every row in result { row.size == limit + 1 }

  one = Nat.from_u64(1)
  var rows: List<List<Nat>> = [
    List.filled_by(limit + 1, k => if k == 0 { one } else { Nat.zero() }),
  ]
  for n in 0..last_row {
    invariant rows.size == n + 1 and is_pascals(rows)
    invariant every row in rows { row.size == limit + 1 }

    row = List.filled_by(limit + 1, k => if k == 0 { one } else { rows[n][k - 1].add(rows[n][k]) })
    rows.push(row)
  }

  rows
}
