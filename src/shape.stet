// Counts the combinations that lose one piece, which doesn't depend on which disks it's on.
import big { Nat }
import ./choices { choices, has_no_repeats, occurrences }
import ./counting { Exposure }
import ./placement { Disk, numbered }
import ./tally { tally }

// How many fragments each of a piece's disks holds, and how many the piece can spare. Taken alone,
// pieces of the same shape have the same counts.
pub data Shape { fragments: List<Size>, spare: Size }

// How many combinations of k disks lose a piece of this shape, if the other disks hold none of it.
pub spec fn Shape.losing(self, disk_count: Int, k: Int) -> Int {
  choices(padded(@fragments, disk_count), k).count(failed => failed.sum() > @spare)
}

spec fn padded(fragments: [Int], disk_count: Int) -> List<Int> {
  fragments + range_list(fragments.size, disk_count).map(_ => 0)
}

pub spec fn Shape.counts_like(self, exposure: Exposure, disks: [Int]) -> Bool {
  @fragments.size <= disks.size and every k in 0..=disks.size {
    @losing(disks.size, k) == counting.losing([exposure], disks, k)
  }
}

pub fn Shape.of(exposure: Exposure) -> Shape {
  claim every disks: List<Disk> {
    if has_no_repeats(disks) and counting.are_on([exposure], disks) {
      result.counts_like(exposure, disks)
    }
  }

  runs = tally(exposure.disks)
  shape = Shape { fragments: runs.map(run => run.count).sorted(), spare: exposure.spare }
  spec named = runs.map(run => run.item)
  proof choices.distinct_items(named)
  prove named.map(disk => occurrences(exposure.disks, disk)) == runs.map(run => run.count)
  prove every disks: List<Disk> {
    if has_no_repeats(disks) and counting.are_on([exposure], disks) {
      shape.counts_like(exposure, disks)
    }
  } by {
    same_shape_same_counts(shape, exposure, named, disks)
  }

  shape
}

// Returns how many combinations of k disks lose such a piece, for each k from 0 to `limit`.
pub fn Shape.count_losing(self, disk_count: Size, limit: Size) -> List<Nat> {
  proved require @fragments.size <= disk_count and limit <= disk_count
  claim result.size == limit + 1
  claim every k, count in result { count.value() == @losing(disk_count, k) }

  var disks = List<Disk>()
  for disk, fragments in @fragments {
    invariant every placed in disks { placed < disk }
    invariant every done in 0..disk { occurrences(disks, done) == @fragments[done] }

    disks.grow_by(fragments, disk)
  }

  example = Exposure { disks, spare: @spare }
  spec named = range_list(0, @fragments.size)
  proof {
    choices.range_has_no_repeats(0, @fragments.size)
    choices.range_has_no_repeats(0, disk_count)
    prove named.map(disk => occurrences(example.disks, disk)) == @fragments
    same_shape_same_counts(self, example, named, range_list(0, disk_count))
  }

  counting.count_losing([example], numbered(disk_count), limit)
}

// `named` are the disks that hold some of the piece.
proof fn same_shape_same_counts(shape: Shape, exposure: Exposure, named: [Int], disks: [Int]) {
  require has_no_repeats(named), has_no_repeats(disks), shape.spare == exposure.spare
  require every disk in named { disks.has(disk) }, every disk in exposure.disks { named.has(disk) }
  require is_permutation(named.map(disk => occurrences(exposure.disks, disk)), shape.fragments)
  claim shape.counts_like(exposure, disks)

  others = disks.filter(disk => not named.has(disk))
  permutation_partition(disks, disk => named.has(disk), disk => not named.has(disk))
  choices.same_members(disks.filter(disk => named.has(disk)), named)
  prove is_permutation(disks, named + others)
  permutation_map(disks, named + others, disk => occurrences(exposure.disks, disk))
  prove (named + others).map(disk => occurrences(exposure.disks, disk))
    == named.map(disk => occurrences(exposure.disks, disk))
      + range_list(named.size, disks.size).map(_ => 0)
  held = disks.map(disk => occurrences(exposure.disks, disk))
  permutation_joined(
    named.map(disk => occurrences(exposure.disks, disk)),
    shape.fragments,
    range_list(named.size, disks.size).map(_ => 0),
  )
  permutation_transitive(
    held,
    (named + others).map(disk => occurrences(exposure.disks, disk)),
    padded(shape.fragments, disks.size),
  )
  prove is_permutation(held, padded(shape.fragments, disks.size))
  prove every k in 0..=disks.size {
    shape.losing(disks.size, k) == counting.losing([exposure], disks, k)
  } by {
    losing_by_fragments(exposure, disks, k)
    choices.sums_in_any_order(held, padded(shape.fragments, disks.size), k, shape.spare)
  }
}

proof fn losing_by_fragments(exposure: Exposure, disks: [Int], k: Int) {
  require has_no_repeats(disks)
  claim counting.losing([exposure], disks, k)
    == choices(disks.map(disk => occurrences(exposure.disks, disk)), k)
      .count(failed => failed.sum() > exposure.spare)

  choices.choices_of_renamed(disks, k, disk => occurrences(exposure.disks, disk))
  choices.choices_have_no_repeats(disks, k)
  prove every failed in choices(disks, k) {
    exposure.is_lost(failed)
      == (failed.map(disk => occurrences(exposure.disks, disk)).sum() > exposure.spare)
  } by {
    choices.count_by_members(exposure.disks, failed)
  }
}

proof fn permutation_joined(a: [Int], b: [Int], rest: [Int]) {
  require is_permutation(a, b)
  claim is_permutation(a + rest, b + rest) and a.size == b.size
}
