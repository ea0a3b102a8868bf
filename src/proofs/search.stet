// Lemmas that tie the search's counts to the disks and pieces that it was given.
part of search

// Each threat is its exposure before any disk has failed, if position p is the disk `order[p]`.
spec fn stand_for(
  stored: Holdings,
  threats: [Threat],
  exposures: [Exposure],
  order: [Int],
) -> Bool {
  stored.disk_count == order.size
    and threats.size == exposures.size
    and every i, exposure in exposures {
      threats[i].spare == exposure.spare and every position, disk in order {
        stored.held(threats[i].share, position) == occurrences(exposure.disks, disk)
      }
    }
}

proof fn same_places(a: [Int], x: Int, b: [Int], y: Int) {
  require a.size == b.size, every i in 0..a.size { (a[i] == x) == (b[i] == y) }
  decreases a.size
  claim a.count_of(x) == b.count_of(y)

  if not a.is_empty() { same_places(a[..a.size - 1], x, b[..b.size - 1], y) }
}

proof fn positions_stand_for_disks(
  stored: Holdings,
  threats: [Threat],
  exposures: [Exposure],
  order: [Int],
  k: Int,
) {
  require stand_for(stored, threats, exposures, order), has_no_repeats(order)
  claim stored.losing(0, threats, k) == losing(exposures, order, k)

  positions = range_list(0, order.size)
  prove positions.map(p => disk_at(order, p)) == order
  choices.choices_of_renamed(positions, k, p => disk_at(order, p))
  choices.choices_are_real(positions, k)
  choices.choices_have_no_repeats(order, k)
  prove every failed in choices(positions, k) {
    stored.loses(threats, failed)
      == some_exposure_lost(exposures, failed.map(p => disk_at(order, p)))
  } by {
    loses_alike(stored, threats, exposures, order, failed)
  }
}

spec fn disk_at(order: [Int], position: Int) -> Int { order.get(position) else 0 }

proof fn loses_alike(
  stored: Holdings,
  threats: [Threat],
  exposures: [Exposure],
  order: [Int],
  failed: [Int],
) {
  spec disks = failed.map(p => disk_at(order, p))

  require stand_for(stored, threats, exposures, order), has_no_repeats(disks)
  require every position in failed { 0 <= position < order.size }

  claim stored.loses(threats, failed) == some_exposure_lost(exposures, disks)

  prove every i, exposure in exposures {
    stored.damage(threats[i].share, failed) == exposure.disks.count(disk => disks.has(disk))
  } by {
    choices.count_by_members(exposure.disks, disks)
  }
}
