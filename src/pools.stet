// Counts the losing combinations one pool at a time.
//
// A pool is some disks with the pieces on them, none of which is on any other disk. A combination
// is safe just if its part in each pool is, so the pools' counts of safe combinations multiply. One
// search of all the disks would go through a pool again for each way that the others can survive.
import big { Nat }
import ./choices { binomial, choices, has_no_repeats, subsets }
import ./exposure { Exposure, are_on, losing, losing_in_any_order, some_exposure_lost }
import ./pascal
import ./placement { Disk }
import ./search

part proofs/pools

// How many combinations of k of the disks lose none of the pieces.
spec fn surviving(exposures: [Exposure], disks: [Int], k: Int) -> Int {
  choices(disks, k).count(failed => not some_exposure_lost(exposures, failed))
}

spec fn are_safe_counts(counts: [Nat], exposures: [Exposure], disks: [Int]) -> Bool {
  every k, count in counts { count.value() == surviving(exposures, disks, k) }
}

// The search counts this many failures in a pass or two over the pieces, however they're pooled.
const max_failures_unsplit = 2

// Returns how many combinations of k disks lose something, for each k from 0 to `limit`.
// `disks` are all those that can fail, including those that no exposure names.
pub fn count_by_pools(take exposures: List<Exposure>, disks: [Disk], limit: Size) -> List<Nat> {
  proved require has_no_repeats(disks) and are_on(exposures, disks)
  claim result.size == limit + 1
  claim every k, count in result { count.value() == losing(old exposures, disks, k) }

  if limit <= max_failures_unsplit { return search.count_by_search(exposures, disks, limit) }

  spec var done = List<Exposure>()
  spec var done_disks = List<Disk>()
  var safe = pascal.combinations(0, limit), other_disks = copy disks
  while not exposures.is_empty() {
    invariant safe.size == limit + 1 and are_safe_counts(safe, done, done_disks)
    invariant are_on(done, done_disks) and are_on(exposures, other_disks)
    invariant is_permutation(exposures + done, old exposures)
    invariant is_permutation(other_disks + done_disks, disks)

    pool = first_pool(exposures)
    inside = exposures.filter(exposure => is_within(exposure, pool))
    pool_disks = other_disks.filter(disk => pool.has(disk))
    prove are_on(inside, pool_disks)
    proof parts_are_apart(other_disks, done_disks, disks)
    prove has_no_repeats(pool_disks) and are_apart(pool_disks, done_disks)
    next = count_safe(inside, pool_disks, limit)
    prove every k in 0..limit + 1 {
      product_at(next, safe, k) == surviving(inside + done, pool_disks + done_disks, k)
    } by {
      product_counts_both(next, inside, pool_disks, safe, done, done_disks, k)
    }

    safe = product(next, safe)
    spec done = inside + done
    spec done_disks = pool_disks + done_disks
    exposures.retain(exposure => not is_within(exposure, pool))
    other_disks.retain(disk => not pool.has(disk))
  }

  // The disks that are left hold nothing.
  proof parts_are_apart(other_disks, done_disks, disks)
  last = count_safe(exposures, other_disks, limit)
  prove every k in 0..limit + 1 {
    losing(old exposures, disks, k) == binomial(disks.size, k) - product_at(last, safe, k)
  } by {
    product_counts_both(last, exposures, other_disks, safe, done, done_disks, k)
    losing_by_safe(exposures + done, other_disks + done_disks, old exposures, disks, k)
  }

  the_rest(product(last, safe), disks.size)
}

// Returns the disks of the first piece's pool.
fn first_pool(exposures: [Exposure]) -> Set<Disk> {
  claim every exposure in exposures { not is_partly_in(exposure, result) }

  var pool = Set.of(exposures[0].disks)
  while exposures.first_where(exposure => is_partly_in(exposure, pool)) is some(partly) {
    pool.extend(partly.disks)
  }

  pool
}

fn is_within(exposure: Exposure, pool: Set<Disk>) -> Bool {
  exposure.disks.all(disk => pool.has(disk))
}

fn is_partly_in(exposure: Exposure, pool: Set<Disk>) -> Bool {
  exposure.disks.any(disk => pool.has(disk)) and not is_within(exposure, pool)
}

// Returns how many combinations of k disks lose nothing, up to the limit or all the disks.
fn count_safe(exposures: [Exposure], disks: [Disk], limit: Size) -> List<Nat> {
  proved require has_no_repeats(disks) and are_on(exposures, disks)
  claim result.size == min(limit, disks.size) + 1 and are_safe_counts(result, exposures, disks)

  prove every k in 0..limit + 1 {
    surviving(exposures, disks, k) == binomial(disks.size, k) - losing(exposures, disks, k)
  } by {
    safe_or_losing(exposures, disks, k)
  }

  the_rest(search.count_by_search(exposures, disks, min(limit, disks.size)), disks.size)
}

// Given the counts of some combinations of each size, returns the counts of all the others.
fn the_rest(counts: [Nat], disk_count: Size) -> List<Nat> {
  claim result.size == counts.size
  claim every k, count in result { count.value() == binomial(disk_count, k) - counts[k].value() }

  all = pascal.combinations(disk_count, counts.size - 1)
  List.filled_by(
    counts.size,
    k => all[k].checked_sub(counts[k]) else panic("none is counted twice"),
  )
}

spec fn count_at(counts: [Nat], k: Int) -> Int {
  if counts.get(k) is some(count) { count.value() } else { 0 }
}

spec fn product_at(next: [Nat], earlier: [Nat], k: Int) -> Int {
  range_list(0, min(k + 1, next.size))
    .sum(here => count_at(next, here) * count_at(earlier, k - here))
}

// Adds up the ways to share each number of failures between the next pool and the earlier ones.
fn product(next: [Nat], earlier: [Nat]) -> List<Nat> {
  claim result.size == earlier.size
  claim every k, count in result { count.value() == product_at(next, earlier, k) }

  List.filled_by(earlier.size, k => ways_to_share(next, earlier, k))
}

fn ways_to_share(next: [Nat], earlier: [Nat], failures: Size) -> Nat {
  claim result.value() == product_at(next, earlier, failures)

  var total = Nat.zero()
  for here in 0..min(failures + 1, next.size) {
    invariant total.value()
      == range_list(0, here).sum(each => count_at(next, each) * count_at(earlier, failures - each))

    total = total.add(next[here].mul(earlier[failures - here]))
  }

  total
}
