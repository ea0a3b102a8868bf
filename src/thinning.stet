// Leaves out the pieces that are never lost unless an earlier one is too.
//
// The search takes time for every piece, but a few dozen disks only have so many small sets. Among
// hundreds of thousands of pieces, a few thousand may account for every set that loses anything.
import ./choices { choices }
import ./exposure { Exposure, losing, some_exposure_lost }
import ./placement { Disk, Outage }

part proofs/thinning

// These only decide where thinning is worth trying. They don't limit the input.
const min_pieces = 256
const max_sets_of_a_piece = 5000
const default_max_bytes = 64_000_000  // for the tree of sets, roughly

pub spec fn have_same_losing_sets(some_pieces: [Exposure], others: [Exposure]) -> Bool {
  every outage: Outage {
    some_exposure_lost(some_pieces, outage.failed) == some_exposure_lost(others, outage.failed)
  }
}

// Returns some of the pieces, such that the same sets of disks lose something. Only pieces that
// have fewer than `limit` fragments to spare are tried, since the search soon drops most others.
pub fn thin(
  take exposures: List<Exposure>,
  limit: Size,
  max_bytes: Size = default_max_bytes,
) -> List<Exposure> {
  claim have_same_losing_sets(result, old exposures)
  claim every exposure in result { (old exposures).has(exposure) }

  if exposures.size < min_pieces { return exposures }

  var known = LosingSets {}, bytes_used = 0, kept = List<Exposure>()
  for at, exposure in take exposures {
    // The tree has only the kept pieces' sets, so one that adds none to it can be left out.
    invariant have_same_losing_sets(kept, (old exposures)[..at])
    invariant every outage: Outage {
      if known.covers(outage.failed) { some_exposure_lost(kept, outage.failed) }
    }

    if exposure.spare < limit and has_few_sets(exposure) and bytes_used < max_bytes {
      growth = known.add(exposure.disks.sorted(), exposure.spare)
      if growth == 0 { continue }
      bytes_used += growth
    }

    kept.push(exposure)
  }

  kept
}

// Whether there are few ways to choose just enough of the piece's fragments to lose it.
fn has_few_sets(exposure: Exposure) -> Bool {
  var ways = 1
  for chosen in 1..=exposure.spare + 1 {
    ways = ways * (exposure.disks.size - exposure.spare - 1 + chosen) / chosen
    if ways > max_sets_of_a_piece { return false }
  }

  true
}

// Sets of disks that lose something, as a tree. Both lists are indexed by a set's first disk.
type LosingSets {
  alone: List<Bool> = [],        // whether that disk is a whole set
  after: List<LosingSets> = [],  // the rest of the longer sets that start with it
}

const branch_bytes = 48

// All the disks of one of the sets have failed.
spec fn LosingSets.covers(self, failed: [Int]) -> Bool {
  (any disk, is_set in @alone { is_set and failed.has(disk) })
    or any disk, rest in @after { failed.has(disk) and rest.covers(failed) }
}

spec fn exceeds(disks: [Disk], spare: Int, failed: [Int]) -> Bool {
  disks.count(disk => failed.has(disk)) > spare
}

// Adds each set of one more than `spare` of these entries. Returns how much the tree grew, which is
// 0 only if it had them all. The entries should be sorted, so that a set is always stored one way.
fn LosingSets.add(edit self, disks: [Disk], spare: Size) -> Size {
  claim every outage: Outage {
    @covers(outage.failed)
      == ((old self).covers(outage.failed) or exceeds(disks, spare, outage.failed))
  }

  claim if result == 0 { self == old self }

  if spare == 0 { return @add_alone(disks) }
  var growth: Size = 0
  for at in 0..disks.size - spare {
    invariant every outage: Outage {
      (@covers(outage.failed) or exceeds(disks[at..], spare, outage.failed))
        == ((old self).covers(outage.failed) or exceeds(disks, spare, outage.failed))
    }

    disk = disks[at]
    if disk >= @after.size {
      growth += (disk + 1 - @after.size) * branch_bytes
      @after.grow_to(disk + 1, LosingSets {})
    }

    growth += @after[disk].add(disks[at + 1..], spare - 1)
  }

  growth
}

fn LosingSets.add_alone(edit self, disks: [Disk]) -> Size {
  claim every outage: Outage {
    @covers(outage.failed) == ((old self).covers(outage.failed) or exceeds(disks, 0, outage.failed))
  }

  claim if result == 0 { self == old self }

  var growth: Size = 0
  for disk in disks {
    if @alone.get(disk) == true { continue }
    growth += max(disk + 1 - @alone.size, 1)
    @alone.grow_to(disk + 1, false)
    @alone[disk] = true
  }

  growth
}
