// Lemmas for why only a piece's shape matters to its own counts.
part of shape

// `named` are the disks that hold some of the piece.
proof fn same_shape_same_counts(shape: Shape, exposure: Exposure, named: [Int], disks: [Int]) {
  require has_no_repeats(named), has_no_repeats(disks), shape.spare == exposure.spare
  require every disk in named { disks.has(disk) }, every disk in exposure.disks { named.has(disk) }
  require is_permutation(named.map(disk => occurrences(exposure.disks, disk)), shape.fragments)
  claim shape.counts_like(exposure, disks)

  others = disks.filter(disk => not named.has(disk))
  prove is_permutation(disks, named + others)

  // Reordering the disks only reorders how many fragments each holds.
  permutation_map(disks, named + others, disk => occurrences(exposure.disks, disk))
  prove (named + others).map(disk => occurrences(exposure.disks, disk))
    == named.map(disk => occurrences(exposure.disks, disk))
      + range_list(named.size, disks.size).map(_ => 0)
  held = disks.map(disk => occurrences(exposure.disks, disk))
  permutation_joined(
    named.map(disk => occurrences(exposure.disks, disk)),
    shape.fragments,
    range_list(named.size, disks.size).map(_ => 0),
  )
  prove every k in 0..=disks.size {
    shape.losing(disks.size, k) == losing([exposure], disks, k)
  } by {
    losing_by_fragments(exposure, disks, k)
    choices.sums_in_any_order(held, padded(shape.fragments, disks.size), k, shape.spare)
  }
}

proof fn losing_by_fragments(exposure: Exposure, disks: [Int], k: Int) {
  require has_no_repeats(disks)
  claim losing([exposure], disks, k)
    == choices(disks.map(disk => occurrences(exposure.disks, disk)), k)
      .count(failed => failed.sum() > exposure.spare)

  choices.choices_of_renamed(disks, k, disk => occurrences(exposure.disks, disk))
  choices.choices_have_no_repeats(disks, k)
  prove every failed in choices(disks, k) {
    exposure.is_lost(failed)
      == (failed.map(disk => occurrences(exposure.disks, disk)).sum() > exposure.spare)
  } by {
    choices.count_by_members(exposure.disks, failed)
  }
}

proof fn permutation_joined(a: [Int], b: [Int], rest: [Int]) {
  require is_permutation(a, b)
  claim is_permutation(a + rest, b + rest) and a.size == b.size
}
