// Lemmas for why thinning leaves the counts alone.
part of thinning

pub proof fn same_counts(kept: [Exposure], exposures: [Exposure], disks: [Int], k: Int) {
  require have_same_losing_sets(kept, exposures)
  claim losing(kept, disks, k) == losing(exposures, disks, k)

  prove every failed in choices(disks, k) {
    some_exposure_lost(kept, failed) == some_exposure_lost(exposures, failed)
  } by {
    placement.name_outage(Outage { dead: [], failed })
  }
}
