// Counts the combinations that lose one piece, which doesn't depend on which disks it's on.
import big { Nat }
import ./choices { choices, has_no_repeats, occurrences }
import ./exposure { Exposure, are_on, losing }
import ./placement { Disk, numbered }
import ./search
import ./tally { tally }

part proofs/shape

// How many fragments each of a piece's disks holds, and how many the piece can spare. Taken alone,
// pieces of the same shape have the same counts.
pub data Shape { fragments: List<Size>, spare: Size }

// How many combinations of k disks lose a piece of this shape, if the other disks hold none of it.
pub spec fn Shape.losing(self, disk_count: Int, k: Int) -> Int {
  choices(padded(@fragments, disk_count), k).count(failed => failed.sum() > @spare)
}

spec fn padded(fragments: [Int], disk_count: Int) -> List<Int> {
  fragments + range_list(fragments.size, disk_count).map(_ => 0)
}

pub spec fn Shape.counts_like(self, exposure: Exposure, disks: [Int]) -> Bool {
  @fragments.size <= disks.size
    and every k in 0..=disks.size { @losing(disks.size, k) == losing([exposure], disks, k) }
}

pub fn Shape.of(exposure: Exposure) -> Shape {
  claim every disks: List<Disk> {
    if has_no_repeats(disks) and are_on([exposure], disks) { result.counts_like(exposure, disks) }
  }

  runs = tally(exposure.disks)
  shape = Shape { fragments: runs.map(run => run.count).sorted(), spare: exposure.spare }
  spec named = runs.map(run => run.item)
  prove named.map(disk => occurrences(exposure.disks, disk)) == runs.map(run => run.count)
  prove every disks: List<Disk> {
    if has_no_repeats(disks) and are_on([exposure], disks) { shape.counts_like(exposure, disks) }
  } by {
    same_shape_same_counts(shape, exposure, named, disks)
  }

  shape
}

// Returns how many combinations of k disks lose such a piece, for each k from 0 to `limit`.
pub fn Shape.count_for_one_piece(self, disk_count: Size, limit: Size) -> List<Nat> {
  proved require @fragments.size <= disk_count and limit <= disk_count
  claim result.size == limit + 1
  claim every k, count in result { count.value() == @losing(disk_count, k) }

  var disks = List<Disk>()
  for disk, fragments in @fragments {
    invariant every placed in disks { placed < disk }
    invariant every done in 0..disk { occurrences(disks, done) == @fragments[done] }

    disks.grow_by(fragments, disk)
  }

  example = Exposure { disks, spare: @spare }
  spec named = range_list(0, @fragments.size)
  proof {
    same_shape_same_counts(self, example, named, range_list(0, disk_count))
  }

  search.count_by_search([example], numbered(disk_count), limit)
}
