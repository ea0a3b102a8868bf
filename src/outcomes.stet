// What the true chance of something is, for the claims about it. None of this runs.
//
// An outcome is any set of dead racks, by their positions, with any set of failed disks, whether or
// not they're in those racks. Each chance here is a whole number, out of `certainty`.
import big { power }
import ./chance { Chances }
import ./choices { choices, subsets }
import ./placement { Placement, any_lost }

part proofs/outcomes

pub spec fn all_racks(placement: Placement) -> List<Int> { range_list(0, placement.racks.size) }

pub spec fn all_disks(placement: Placement) -> List<Int> {
  range_list(0, placement.disk_names.size)
}

pub spec fn certainty(placement: Placement, chances: Chances) -> Int {
  power(chances.disk.total.value(), placement.disk_names.size)
    * power(chances.rack.total.value(), placement.racks.size)
}

// Adds up the chances of all the outcomes in which something happens.
pub spec fn chance_of(
  placement: Placement,
  chances: Chances,
  happens: fn([Int], [Int]) -> Bool,
) -> Int {
  chances.rack.weigh(
    all_racks(placement),
    dead_racks => chances.disk.weigh(
      all_disks(placement),
      failed => Int(happens(dead_racks, failed)),
    ),
  )
}

pub spec fn disks_of(placement: Placement, racks: [Int]) -> List<Int> {
  racks.flat_map(at => if placement.racks.get(at) is some(rack) { rack.disks } else { [] })
}

pub spec fn loses(placement: Placement, dead_racks: [Int], failed: [Int]) -> Bool {
  any_lost(placement.pieces, disks_of(placement, dead_racks), failed)
}

// Each dead rack is one failure, whatever its own disks did, and so is each other failed disk.
pub spec fn failures(placement: Placement, dead_racks: [Int], failed: [Int]) -> Int {
  dead_racks.size + failed.count(disk => not disks_of(placement, dead_racks).has(disk))
}

// The true chance of losing something. It doesn't depend on any limit.
pub spec fn chance_of_loss(placement: Placement, chances: Chances) -> Int {
  chance_of(placement, chances, (racks, failed) => loses(placement, racks, failed))
}

pub spec fn counted_loss(placement: Placement, chances: Chances, limit: Int) -> Int {
  chance_of(
    placement,
    chances,
    (racks, failed) => failures(placement, racks, failed) <= limit
      and loses(placement, racks, failed),
  )
}

pub spec fn counted_loss_with(
  placement: Placement,
  chances: Chances,
  limit: Int,
  dead_count: Int,
) -> Int {
  chance_of(
    placement,
    chances,
    (racks, failed) => racks.size == dead_count
      and failures(placement, racks, failed) <= limit
      and loses(placement, racks, failed),
  )
}

pub spec fn uncounted(placement: Placement, chances: Chances, limit: Int) -> Int {
  chance_of(placement, chances, (racks, failed) => failures(placement, racks, failed) > limit)
}

// The chances of all the outcomes add up to a certainty.
pub proof fn something_happens(placement: Placement, chances: Chances) {
  claim chance_of(placement, chances, (_, _) => true) == certainty(placement, chances)

  any_disks = power(chances.disk.total.value(), placement.disk_names.size)
  chance.weigh_a_constant(chances.disk, all_disks(placement), 1)
  chance.weigh_a_constant(chances.rack, all_racks(placement), any_disks)
}

// The true chance is between that of the counted losses, and that plus all that's uncounted.
pub proof fn loss_is_bounded(placement: Placement, chances: Chances, limit: Int) {
  spec at_least = counted_loss(placement, chances, limit)

  claim at_least
    <= chance_of_loss(placement, chances)
    <= at_least + uncounted(placement, chances, limit)

  upper_end(placement, chances, limit)
  chance_grows(
    placement,
    chances,
    (racks, failed) => failures(placement, racks, failed) <= limit
      and loses(placement, racks, failed),
    (racks, failed) => loses(placement, racks, failed),
  )
  chance_grows(
    placement,
    chances,
    (racks, failed) => loses(placement, racks, failed),
    (racks, failed) => failures(placement, racks, failed) > limit
      or loses(placement, racks, failed),
  )
}

pub proof fn bounds_close_in(placement: Placement, chances: Chances, limit: Int, higher: Int) {
  require limit <= higher
  claim counted_loss(placement, chances, limit) <= counted_loss(placement, chances, higher)
  claim counted_loss(placement, chances, higher) + uncounted(placement, chances, higher)
    <= counted_loss(placement, chances, limit) + uncounted(placement, chances, limit)

  // Each upper end is the chance of an outcome that's uncounted or loses something.
  upper_end(placement, chances, limit)

  // The same goes for the higher limit.
  upper_end(placement, chances, higher)
  chance_grows(
    placement,
    chances,
    (racks, failed) => failures(placement, racks, failed) <= limit
      and loses(placement, racks, failed),
    (racks, failed) => failures(placement, racks, failed) <= higher
      and loses(placement, racks, failed),
  )
  chance_grows(
    placement,
    chances,
    (racks, failed) => failures(placement, racks, failed) > higher
      or loses(placement, racks, failed),
    (racks, failed) => failures(placement, racks, failed) > limit
      or loses(placement, racks, failed),
  )
}
