// Lemmas for why thinning leaves the counts alone.
part of thinning

pub proof fn same_counts(kept: [Exposure], exposures: [Exposure], disks: [Int], k: Int) {
  require lose_alike(kept, exposures)
  claim counting.losing(kept, disks, k) == counting.losing(exposures, disks, k)

  prove every failed in choices(disks, k) {
    any_lost(kept, failed) == any_lost(exposures, failed)
  } by {
    placement.name_outage(Outage { dead: [], failed })
  }
}
