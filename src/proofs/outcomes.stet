// Lemmas about the chances of outcomes.
part of outcomes

proof fn chance_grows(
  placement: Placement,
  chances: Chances,
  rarer: fn([Int], [Int]) -> Bool,
  likelier: fn([Int], [Int]) -> Bool,
) {
  spec disks = all_disks(placement)

  require every racks in subsets(all_racks(placement)) {
    every failed in subsets(disks) {
      if rarer(racks, failed) { likelier(racks, failed) }
    }
  }

  claim chance_of(placement, chances, rarer) <= chance_of(placement, chances, likelier)

  prove every racks in subsets(all_racks(placement)) {
    chances.disk.weigh(disks, failed => Int(rarer(racks, failed)))
      <= chances.disk.weigh(disks, failed => Int(likelier(racks, failed)))
  } by {
    chance.weigh_at_most(
      chances.disk,
      disks,
      failed => Int(rarer(racks, failed)),
      failed => Int(likelier(racks, failed)),
    )
  }

  chance.weigh_at_most(
    chances.rack,
    all_racks(placement),
    racks => chances.disk.weigh(disks, failed => Int(rarer(racks, failed))),
    racks => chances.disk.weigh(disks, failed => Int(likelier(racks, failed))),
  )
}

proof fn chances_add(
  placement: Placement,
  chances: Chances,
  either: fn([Int], [Int]) -> Bool,
  one: fn([Int], [Int]) -> Bool,
  other: fn([Int], [Int]) -> Bool,
) {
  spec disks = all_disks(placement)

  require every racks in subsets(all_racks(placement)) {
    every failed in subsets(disks) {
      Int(either(racks, failed)) == Int(one(racks, failed)) + Int(other(racks, failed))
    }
  }

  claim chance_of(placement, chances, either)
    == chance_of(placement, chances, one) + chance_of(placement, chances, other)

  prove every racks in subsets(all_racks(placement)) {
    chances.disk.weigh(disks, failed => Int(either(racks, failed)))
      == chances.disk.weigh(disks, failed => Int(one(racks, failed)))
        + chances.disk.weigh(disks, failed => Int(other(racks, failed)))
  } by {
    chance.weigh_in_parts(
      chances.disk,
      disks,
      failed => Int(either(racks, failed)),
      failed => Int(one(racks, failed)),
      failed => Int(other(racks, failed)),
    )
  }

  chance.weigh_in_parts(
    chances.rack,
    all_racks(placement),
    racks => chances.disk.weigh(disks, failed => Int(either(racks, failed))),
    racks => chances.disk.weigh(disks, failed => Int(one(racks, failed))),
    racks => chances.disk.weigh(disks, failed => Int(other(racks, failed))),
  )
}

proof fn upper_end(placement: Placement, chances: Chances, limit: Int) {
  claim counted_loss(placement, chances, limit) + uncounted(placement, chances, limit) == chance_of(
    placement,
    chances,
    (racks, failed) => failures(placement, racks, failed) > limit
      or loses(placement, racks, failed),
  )

  chances_add(
    placement,
    chances,
    (racks, failed) => failures(placement, racks, failed) > limit
      or loses(placement, racks, failed),
    (racks, failed) => failures(placement, racks, failed) <= limit
      and loses(placement, racks, failed),
    (racks, failed) => failures(placement, racks, failed) > limit,
  )
}
