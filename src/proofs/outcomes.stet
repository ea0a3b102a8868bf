// Lemmas about the chances of outcomes.
part of outcomes

proof fn chance_grows(
  placement: Placement,
  chances: Chances,
  rarer: fn([Int], [Int]) -> Bool,
  likelier: fn([Int], [Int]) -> Bool,
) {
  spec disks = all_disks(placement)

  require every racks in subsets(all_racks(placement)) {
    every failed in subsets(disks) {
      if rarer(racks, failed) { likelier(racks, failed) }
    }
  }

  claim chance_of(placement, chances, rarer) <= chance_of(placement, chances, likelier)

  prove every racks in subsets(all_racks(placement)) {
    chances.disk.weigh(disks, failed => Int(rarer(racks, failed)))
      <= chances.disk.weigh(disks, failed => Int(likelier(racks, failed)))
  } by {
    chance.weigh_at_most(
      chances.disk,
      disks,
      failed => Int(rarer(racks, failed)),
      failed => Int(likelier(racks, failed)),
    )
  }

  chance.weigh_at_most(
    chances.rack,
    all_racks(placement),
    racks => chances.disk.weigh(disks, failed => Int(rarer(racks, failed))),
    racks => chances.disk.weigh(disks, failed => Int(likelier(racks, failed))),
  )
}

proof fn chances_add(
  placement: Placement,
  chances: Chances,
  either: fn([Int], [Int]) -> Bool,
  one: fn([Int], [Int]) -> Bool,
  other: fn([Int], [Int]) -> Bool,
) {
  spec disks = all_disks(placement)

  require every racks in subsets(all_racks(placement)) {
    every failed in subsets(disks) {
      Int(either(racks, failed)) == Int(one(racks, failed)) + Int(other(racks, failed))
    }
  }

  claim chance_of(placement, chances, either)
    == chance_of(placement, chances, one) + chance_of(placement, chances, other)

  prove every racks in subsets(all_racks(placement)) {
    chances.disk.weigh(disks, failed => Int(either(racks, failed)))
      == chances.disk.weigh(disks, failed => Int(one(racks, failed)))
        + chances.disk.weigh(disks, failed => Int(other(racks, failed)))
  }

  chance.weigh_in_parts(
    chances.rack,
    all_racks(placement),
    racks => chances.disk.weigh(disks, failed => Int(either(racks, failed))),
    racks => chances.disk.weigh(disks, failed => Int(one(racks, failed))),
    racks => chances.disk.weigh(disks, failed => Int(other(racks, failed))),
  )
}

proof fn upper_end(placement: Placement, chances: Chances, limit: Int) {
  claim counted_loss(placement, chances, limit) + uncounted(placement, chances, limit) == chance_of(
    placement,
    chances,
    (racks, failed) => failures(placement, racks, failed) > limit
      or loses(placement, racks, failed),
  )

  chances_add(
    placement,
    chances,
    (racks, failed) => failures(placement, racks, failed) > limit
      or loses(placement, racks, failed),
    (racks, failed) => failures(placement, racks, failed) <= limit
      and loses(placement, racks, failed),
    (racks, failed) => failures(placement, racks, failed) > limit,
  )
}

// The outcome is within the limit, and if `must_lose`, it also loses something.
spec fn counts(
  placement: Placement,
  limit: Int,
  must_lose: Bool,
  racks: [Int],
  failed: [Int],
) -> Bool {
  failures(placement, racks, failed) <= limit and (not must_lose or loses(placement, racks, failed))
}

// The chance of that, given that just these racks are dead.
pub spec fn given_dead(
  placement: Placement,
  chances: Chances,
  limit: Int,
  must_lose: Bool,
  racks: [Int],
) -> Int {
  chances.disk.weigh(
    all_disks(placement),
    failed => Int(counts(placement, limit, must_lose, racks, failed)),
  )
}

// The chance of that, with just this many dead racks.
pub spec fn in_row(
  placement: Placement,
  chances: Chances,
  limit: Int,
  must_lose: Bool,
  dead_count: Int,
) -> Int {
  chances.rack.weight(dead_count, placement.racks.size)
    * choices(all_racks(placement), dead_count)
      .sum(racks => given_dead(placement, chances, limit, must_lose, racks))
}

pub spec fn combinations_that_count(
  placement: Placement,
  must_lose: Bool,
  dead: [Int],
  k: Int,
) -> Int {
  if must_lose { placement.losing(dead, k) } else { placement.combinations(dead, k).size }
}

spec fn passes(placement: Placement, must_lose: Bool, dead: [Int], failed: [Int]) -> Int {
  Int(not must_lose or any_lost(placement.pieces, dead, failed))
}

proof fn dead_disks_make_no_difference(placement: Placement, dead: [Int], failed: [Int]) {
  spec others = failed.filter(disk => not dead.has(disk))

  claim any_lost(placement.pieces, dead, failed) == any_lost(placement.pieces, dead, others)

  prove every piece in placement.pieces {
    piece.has_too_few(dead, failed) == piece.has_too_few(dead, others)
  }
}

pub proof fn given_dead_by_counts(
  placement: Placement,
  chances: Chances,
  limit: Int,
  must_lose: Bool,
  racks: [Int],
) {
  spec dead = disks_of(placement, racks)
  spec others = placement.disks_outside(dead)
  spec end = min(limit - racks.size, others.size) + 1

  require racks.size <= limit

  claim given_dead(placement, chances, limit, must_lose, racks)
    == power(chances.disk.total.value(), placement.disk_names.size - others.size)
      * range_list(0, end).sum(
        k => chances.disk.weight(k, others.size)
          * combinations_that_count(placement, must_lose, dead, k)
      )

  spare = limit - racks.size
  prove every failed in subsets(all_disks(placement)) {
    Int(counts(placement, limit, must_lose, racks, failed)) == passes_within(
      placement,
      must_lose,
      dead,
      spare,
      [] + failed.filter(disk => not dead.has(disk)),
    )
  } by {
    dead_disks_make_no_difference(placement, dead, failed)
  }

  chance.weigh_without(
    chances.disk,
    all_disks(placement),
    dead,
    [],
    failed => passes_within(placement, must_lose, dead, spare, failed),
  )
  choices.subsets_are_choices(others, 0)
  chance.weigh_sizes_below(
    chances.disk,
    others,
    end,
    failed => passes(placement, must_lose, dead, failed),
  )
  prove every k in 0..end {
    choices(others, k).sum(failed => passes(placement, must_lose, dead, failed))
      == combinations_that_count(placement, must_lose, dead, k)
  }

  sum_same(
    range_list(0, end),
    k => chances.disk.weight(k, others.size)
      * choices(others, k).sum(failed => passes(placement, must_lose, dead, failed)),
    k => chances.disk.weight(k, others.size)
      * combinations_that_count(placement, must_lose, dead, k),
  )
  scale = power(chances.disk.total.value(), placement.disk_names.size - others.size)
  prove all_disks(placement).filter(disk => not dead.has(disk)) == others
  prove given_dead(placement, chances, limit, must_lose, racks) == chances.disk.weigh(
    all_disks(placement),
    failed => passes_within(
      placement,
      must_lose,
      dead,
      spare,
      [] + failed.filter(disk => not dead.has(disk)),
    ),
  )
  prove given_dead(placement, chances, limit, must_lose, racks)
    == scale * chances.disk.weigh(
      others,
      failed => passes_within(placement, must_lose, dead, spare, [] + failed),
    )
  prove chances.disk.weigh(
    others,
    failed => passes_within(placement, must_lose, dead, spare, [] + failed),
  )
    == range_list(0, end).sum(
      k => chances.disk.weight(k, others.size)
        * combinations_that_count(placement, must_lose, dead, k)
    )
}

spec fn passes_within(
  placement: Placement,
  must_lose: Bool,
  dead: [Int],
  spare: Int,
  failed: [Int],
) -> Int {
  if failed.size <= spare { passes(placement, must_lose, dead, failed) } else { 0 }
}

pub proof fn row_is_counted_loss(
  placement: Placement,
  chances: Chances,
  limit: Int,
  dead_count: Int,
) {
  spec disks = all_disks(placement)

  claim in_row(placement, chances, limit, true, dead_count)
    == counted_loss_with(placement, chances, limit, dead_count)

  chance.weigh_one_size(
    chances.rack,
    all_racks(placement),
    dead_count,
    racks => given_dead(placement, chances, limit, true, racks),
  )
  prove every racks in subsets(all_racks(placement)) {
    chances.disk.weigh(
      disks,
      failed => Int(
        racks.size == dead_count
          and failures(placement, racks, failed) <= limit
          and loses(placement, racks, failed)
      ),
    )
      == if racks.size == dead_count {
        given_dead(placement, chances, limit, true, racks)
      } else {
        0
      }
  }

  chance.weigh_alike(
    chances.rack,
    all_racks(placement),
    racks => chances.disk.weigh(
      disks,
      failed => Int(
        racks.size == dead_count
          and failures(placement, racks, failed) <= limit
          and loses(placement, racks, failed)
      ),
    ),
    racks => if racks.size == dead_count {
      given_dead(placement, chances, limit, true, racks)
    } else {
      0
    },
  )
}

proof fn rows_cover_what_counts(
  placement: Placement,
  chances: Chances,
  limit: Int,
  must_lose: Bool,
) {
  spec end = min(limit, placement.racks.size) + 1

  require limit >= 0

  claim range_list(0, end).sum(dead => in_row(placement, chances, limit, must_lose, dead))
    == chance_of(
      placement,
      chances,
      (racks, failed) => counts(placement, limit, must_lose, racks, failed),
    )

  chance.weigh_sizes_below(
    chances.rack,
    all_racks(placement),
    end,
    racks => given_dead(placement, chances, limit, must_lose, racks),
  )
  choices.subsets_are_choices(all_racks(placement), 0)
  prove every racks in subsets(all_racks(placement)) {
    racks.size < end or given_dead(placement, chances, limit, must_lose, racks) == 0
  }

  chance.weigh_alike(
    chances.rack,
    all_racks(placement),
    racks => if racks.size < end {
      given_dead(placement, chances, limit, must_lose, racks)
    } else {
      0
    },
    racks => given_dead(placement, chances, limit, must_lose, racks),
  )
}

pub proof fn rows_add_up(placement: Placement, chances: Chances, limit: Int) {
  spec rows = range_list(0, min(limit, placement.racks.size) + 1)

  require limit >= 0

  claim rows.sum(dead => in_row(placement, chances, limit, true, dead))
    == counted_loss(placement, chances, limit)
  claim rows.sum(dead => in_row(placement, chances, limit, false, dead))
      + uncounted(placement, chances, limit)
    == certainty(placement, chances)

  rows_cover_what_counts(placement, chances, limit, true)
  rows_cover_what_counts(placement, chances, limit, false)
  chances_add(
    placement,
    chances,
    (racks, failed) => counts(placement, limit, true, racks, failed),
    (racks, failed) => failures(placement, racks, failed) <= limit
      and loses(placement, racks, failed),
    (_, _) => false,
  )
  prove chance_of(placement, chances, (_, _) => false) == 0
  something_happens(placement, chances)
  chances_add(
    placement,
    chances,
    (_, _) => true,
    (racks, failed) => counts(placement, limit, false, racks, failed),
    (racks, failed) => failures(placement, racks, failed) > limit,
  )
}
