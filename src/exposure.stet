// A piece as the counts see it, with no name, size or dead disks.
import ./choices { choices, has_no_repeats, occurrences }
import ./placement { Disk, Outage }

part proofs/exposure

// All that counting needs to know of a piece. It's lost when more than `spare` of the entries of
// `disks` have failed.
pub data Exposure { disks: List<Disk>, spare: Size }

pub spec fn Exposure.is_lost(self, failed: [Int]) -> Bool {
  @disks.count(disk => failed.has(disk)) > @spare
}

pub spec fn some_exposure_lost(exposures: [Exposure], failed: [Int]) -> Bool {
  exposures.any(exposure => exposure.is_lost(failed))
}

pub spec fn Exposure.survives_any(self, failures: Int) -> Bool {
  every outage: Outage {
    if has_no_repeats(outage.failed) and outage.failed.size <= failures {
      not @is_lost(outage.failed)
    }
  }
}

// Returns false only if no set of this many disks, or of fewer, loses the piece.
pub fn Exposure.may_be_lost(self, failures: Size) -> Bool {
  claim result or @survives_any(failures)

  proof if not @disks.any(disk => failures * occurrences(@disks, disk) > @spare) {
    out_of_reach(self, failures)
  }

  @disks.any(disk => failures * @disks.count(other => other == disk) > @spare)
}

// How many combinations of k of the disks lose at least one of the pieces.
pub spec fn losing(exposures: [Exposure], disks: [Int], k: Int) -> Int {
  choices(disks, k).count(failed => some_exposure_lost(exposures, failed))
}

pub spec fn are_on(exposures: [Exposure], disks: [Int]) -> Bool {
  every exposure in exposures {
    every disk in exposure.disks { disks.has(disk) }
  }
}
