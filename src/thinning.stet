// Leaves out the pieces that are never lost unless an earlier one is too.
//
// The search takes time for every piece, but a few dozen disks only have so many small sets. Among
// hundreds of thousands of pieces, a few thousand are lost to every set that any of them is lost
// to.
import ./counting { Exposure }
import ./placement { Disk }

// These only decide where thinning is worth trying. They don't limit the input.
const min_pieces = 256
const max_sets_of_a_piece = 5000
const default_memory = 64_000_000  // in bytes, roughly

// Returns some of the pieces, such that the same sets of disks lose something.
pub fn thin(
  take exposures: List<Exposure>,
  limit: Size,
  memory: Size = default_memory,
) -> List<Exposure> {
  if exposures.size < min_pieces { return exposures }

  var known = LosingSets {}, memory_used = 0, kept = List<Exposure>()
  for exposure in take exposures {
    if exposure.spare < limit and has_few_sets(exposure) and memory_used < memory {
      growth = known.add(exposure.disks.sorted(), exposure.spare)
      if growth == 0 { continue }
      memory_used += growth
    }

    kept.push(exposure)
  }

  kept
}

// Whether there are few ways to choose just enough of the piece's fragments to lose it.
fn has_few_sets(exposure: Exposure) -> Bool {
  var ways = 1
  for chosen in 1..=exposure.spare + 1 {
    ways = ways * (exposure.disks.size - exposure.spare - 1 + chosen) / chosen
    if ways > max_sets_of_a_piece { return false }
  }

  true
}

// Sets of disks that lose something, as a tree. Both lists are indexed by a set's first disk.
type LosingSets {
  alone: List<Bool> = [],        // whether that disk is a whole set
  after: List<LosingSets> = [],  // the rest of the longer sets that start with it
}

const branch_bytes = 48

// Adds each set of one more than `spare` of these entries. Returns how much the tree grew, which is
// 0 only if it had them all. The entries should be sorted, so that a set is always stored one way.
fn LosingSets.add(edit self, disks: [Disk], spare: Size) -> Int {
  var growth = 0
  if spare == 0 {
    for disk in disks {
      if @alone.get(disk) == true { continue }
      growth += max(disk + 1 - @alone.size, 1)
      @alone.grow_to(disk + 1, false)
      @alone[disk] = true
    }

    return growth
  }

  for at in 0..disks.size - spare {
    disk = disks[at]
    if disk >= @after.size {
      growth += (disk + 1 - @after.size) * branch_bytes
      @after.grow_to(disk + 1, LosingSets {})
    }

    growth += @after[disk].add(disks[at + 1..], spare - 1)
  }

  growth
}
