// Lemmas about which sets of disks lose an exposure.
part of exposure

pub proof fn losing_in_any_order(exposures: [Exposure], a: [Int], b: [Int], k: Int) {
  require is_permutation(a, b)
  claim losing(exposures, a, k) == losing(exposures, b, k)

  choices.count_in_any_order(a, b, k, failed => some_exposure_lost(exposures, failed))
}

proof fn out_of_reach(exposure: Exposure, failures: Int) {
  require every disk in exposure.disks {
    failures * occurrences(exposure.disks, disk) <= exposure.spare
  }

  claim exposure.survives_any(failures)

  prove every outage: Outage {
    if has_no_repeats(outage.failed) and 0 < outage.failed.size <= failures {
      not exposure.is_lost(outage.failed)
    }
  } by {
    choices.count_by_members(exposure.disks, outage.failed)
    sum_bounds(
      outage.failed,
      disk => failures * occurrences(exposure.disks, disk),
      0,
      exposure.spare,
    )
  }
}

pub proof fn survives_each_choice(exposure: Exposure, disks: [Int], k: Int, failures: Int) {
  require exposure.survives_any(failures), has_no_repeats(disks), k <= failures
  claim every failed in choices(disks, k) { not exposure.is_lost(failed) }

  choices.choices_are_real(disks, k)
  choices.choices_have_no_repeats(disks, k)
  prove every failed in choices(disks, k) { not exposure.is_lost(failed) } by {
    placement.name_outage(Outage { dead: [], failed })
  }
}
