// Lemmas for why the pools' counts multiply.
part of pools

spec fn are_apart(a: [Int], b: [Int]) -> Bool {
  every disk in a { not b.has(disk) }
}

// The safe combinations of k disks from two pools, by how many of them are in the first.
proof fn pools_multiply(ours: [Exposure], a: [Int], theirs: [Exposure], b: [Int], k: Int) {
  require are_on(ours, a), are_on(theirs, b), are_apart(a, b), k >= 0
  claim surviving(ours + theirs, a + b, k)
    == range_list(0, k + 1).sum(here => surviving(ours, a, here) * surviving(theirs, b, k - here))

  choices.count_in_two_parts(a, b, k, failed => not some_exposure_lost(ours + theirs, failed))
  choices.sum_by_size(a, k + 1, set => safe_endings(ours + theirs, set, b, k - set.size))
  prove every set in subsets(a) {
    if set.size > k { safe_endings(ours + theirs, set, b, k - set.size) == 0 }
  } by {
    choices.choices_at_the_ends(b, k - set.size)
  }

  prove surviving(ours + theirs, a + b, k)
    == subsets(a).sum(set => safe_endings(ours + theirs, set, b, k - set.size))
  prove every here in 0..k + 1 {
    choices(a, here).sum(set => safe_endings(ours + theirs, set, b, k - set.size))
      == surviving(ours, a, here) * surviving(theirs, b, k - here)
  } by {
    one_split(ours, a, theirs, b, here, k)
  }
}

// The safe ways for k of the disks to fail beside those of the set.
spec fn safe_endings(exposures: [Exposure], set: [Int], disks: [Int], k: Int) -> Int {
  choices(disks, k).count(rest => not some_exposure_lost(exposures, set + rest))
}

proof fn one_split(ours: [Exposure], a: [Int], theirs: [Exposure], b: [Int], here: Int, k: Int) {
  require are_on(ours, a), are_on(theirs, b), are_apart(a, b)
  claim choices(a, here).sum(set => safe_endings(ours + theirs, set, b, k - set.size))
    == surviving(ours, a, here) * surviving(theirs, b, k - here)

  choices.choices_are_real(a, here)
  prove every set in choices(a, here) {
    safe_endings(ours + theirs, set, b, k - set.size)
      == surviving(theirs, b, k - here) * Int(not some_exposure_lost(ours, set))
  } by {
    choices.choices_are_real(b, k - here)
    prove every rest in choices(b, k - here) {
      some_exposure_lost(ours + theirs, set + rest)
        == (some_exposure_lost(ours, set) or some_exposure_lost(theirs, rest))
    } by {
      lost_in_either_pool(ours, a, set, theirs, b, rest)
    }
  }

  sum_scaled(
    choices(a, here),
    surviving(theirs, b, k - here),
    set => Int(not some_exposure_lost(ours, set)),
    set => safe_endings(ours + theirs, set, b, k - set.size),
  )
}

proof fn lost_in_either_pool(
  ours: [Exposure],
  a: [Int],
  set: [Int],
  theirs: [Exposure],
  b: [Int],
  rest: [Int],
) {
  require are_on(ours, a), are_on(theirs, b), are_apart(a, b)
  require every disk in set { a.has(disk) }, every disk in rest { b.has(disk) }
  claim some_exposure_lost(ours + theirs, set + rest)
    == (some_exposure_lost(ours, set) or some_exposure_lost(theirs, rest))
}

proof fn safe_or_losing(exposures: [Exposure], disks: [Int], k: Int) {
  claim surviving(exposures, disks, k) + losing(exposures, disks, k) == binomial(disks.size, k)
  claim if k > disks.size { surviving(exposures, disks, k) == 0 }

  choices.choices_at_the_ends(disks, k)
}

proof fn product_counts_both(
  next: [Nat],
  ours: [Exposure],
  a: [Int],
  earlier: [Nat],
  theirs: [Exposure],
  b: [Int],
  k: Int,
) {
  require are_on(ours, a), are_on(theirs, b), are_apart(a, b), 0 <= k < earlier.size
  require are_safe_counts(next, ours, a), are_safe_counts(earlier, theirs, b)
  require next.size > min(k, a.size)
  claim product_at(next, earlier, k) == surviving(ours + theirs, a + b, k)

  pools_multiply(ours, a, theirs, b, k)
  end = min(k + 1, next.size)
  range_list_join(0, end, k + 1)
  prove every here in 0..end {
    count_at(next, here) * count_at(earlier, k - here)
      == surviving(ours, a, here) * surviving(theirs, b, k - here)
  }

  // The pool has no more disks to fail.
  prove every here in end..k + 1 {
    surviving(ours, a, here) * surviving(theirs, b, k - here) == 0
  } by {
    safe_or_losing(ours, a, here)
  }
}

// The order of the pieces and of the disks doesn't matter.
proof fn losing_by_safe(counted: [Exposure], a: [Int], exposures: [Exposure], b: [Int], k: Int) {
  require is_permutation(counted, exposures), is_permutation(a, b)
  claim losing(exposures, b, k) == binomial(b.size, k) - surviving(counted, a, k)

  safe_or_losing(counted, a, k)
  losing_in_any_order(counted, a, b, k)
  prove every failed in choices(b, k) {
    some_exposure_lost(counted, failed) == some_exposure_lost(exposures, failed)
  }
}

proof fn parts_are_apart(a: [Int], b: [Int], disks: [Int]) {
  require is_permutation(a + b, disks), has_no_repeats(disks)
  claim has_no_repeats(a) and are_apart(a, b)
}
