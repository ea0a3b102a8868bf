// Lemmas for why thinning leaves the counts alone.
part of thinning

// An empty branch covers nothing, so padding the lists changes nothing.
proof fn padding_covers_nothing(before: LosingSets, after: LosingSets) {
  require after.alone == before.alone and before.after.size <= after.after.size
  require every disk, rest in after.after {
    if disk < before.after.size {
      rest == before.after[disk]
    } else {
      rest.alone.is_empty() and rest.after.is_empty()
    }
  }

  claim every outage: Outage { after.covers(outage.failed) == before.covers(outage.failed) }
}

pub proof fn same_counts(kept: [Exposure], exposures: [Exposure], disks: [Int], k: Int) {
  require lose_alike(kept, exposures)
  claim counting.losing(kept, disks, k) == counting.losing(exposures, disks, k)

  prove every failed in choices(disks, k) {
    any_lost(kept, failed) == any_lost(exposures, failed)
  } by {
    placement.name_outage(Outage { dead: [], failed })
  }
}
