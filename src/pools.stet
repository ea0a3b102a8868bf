// Counts the losing combinations one pool at a time.
//
// A pool is some disks with the pieces on them, none of which is on any other disk. A combination
// is safe just if its part in each pool is, so the pools' counts of safe combinations multiply. One
// search of all the disks would go through a pool again for each way that the others can survive.
import big { Nat }
import ./choices { has_no_repeats }
import ./counting { Exposure, are_on, losing }
import ./placement { Disk }

// The search counts this many failures in a pass or two over the pieces, however they're pooled.
const max_failures_unsplit = 2

// Returns how many combinations of k disks lose something, for each k from 0 to `limit`.
// `disks` are all those that can fail, including those that no exposure names.
pub fn count_losing(take exposures: List<Exposure>, disks: [Disk], limit: Size) -> List<Nat> {
  proved require has_no_repeats(disks) and are_on(exposures, disks)
  claim result.size == limit + 1
  claim every k, count in result { count.value() == losing(old exposures, disks, k) }

  if limit <= max_failures_unsplit { return counting.count_losing(exposures, disks, limit) }

  var safe = counting.combinations(0, limit), other_disks = copy disks
  while not exposures.is_empty() {
    pool = first_pool(exposures)
    inside = exposures.filter(exposure => is_within(exposure, pool))
    safe = product(safe, count_safe(inside, other_disks.filter(disk => pool.has(disk)), limit))
    exposures.retain(exposure => not is_within(exposure, pool))
    other_disks.retain(disk => not pool.has(disk))
  }

  safe = product(safe, count_safe([], other_disks, limit))
  the_rest(safe, disks.size)
}

// Returns the disks of the first piece's pool.
fn first_pool(exposures: [Exposure]) -> Set<Disk> {
  var pool = Set.of(exposures[0].disks)
  while exposures.first_where(exposure => is_partly_in(exposure, pool)) is some(partly) {
    pool.extend(partly.disks)
  }

  pool
}

fn is_within(exposure: Exposure, pool: Set<Disk>) -> Bool {
  exposure.disks.all(disk => pool.has(disk))
}

fn is_partly_in(exposure: Exposure, pool: Set<Disk>) -> Bool {
  exposure.disks.any(disk => pool.has(disk)) and not is_within(exposure, pool)
}

// Returns how many combinations of k disks lose nothing, up to the limit or until the disks run
// out.
fn count_safe(exposures: [Exposure], disks: [Disk], limit: Size) -> List<Nat> {
  the_rest(counting.count_losing(exposures, disks, min(limit, disks.size)), disks.size)
}

// Given the counts of some combinations of each size, returns the counts of all the others.
fn the_rest(counts: [Nat], disk_count: Size) -> List<Nat> {
  all = counting.combinations(disk_count, counts.size - 1)
  List.filled_by(
    counts.size,
    k => all[k].checked_sub(counts[k]) else panic("none is counted twice"),
  )
}

// Adds up the ways to share each number of failures between the earlier pools and the next one.
fn product(earlier: [Nat], next: [Nat]) -> List<Nat> {
  List.filled_by(earlier.size, k => {
    var total = Nat.zero()
    for here in 0..min(k + 1, next.size) { total = total.add(next[here].mul(earlier[k - here])) }
    total
  })
}
