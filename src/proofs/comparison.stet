// Lemmas for why a tie that ends in a certain loss is final.
part of comparison

// If every combination of k disks loses something, so does every one of more, beside any dead rack.
proof fn certain_loss_stays(placement: Placement, k: Int, has_dead_rack: Bool, more: Int) {
  require 0 <= k <= more, losing(placement, false, k) == combinations(placement, false, k)
  claim losing(placement, has_dead_rack, more) == combinations(placement, has_dead_rack, more)

  all_lose_beside(placement, k, [], more)
  prove every rack in placement.racks {
    placement.losing(rack.disks, more) == placement.combinations(rack.disks, more).size
  } by {
    all_lose_beside(placement, k, rack.disks, more)
  }
}

proof fn all_lose_beside(placement: Placement, k: Int, dead: [Int], more: Int) {
  require 0 <= k <= more, placement.losing([], k) == placement.combinations([], k).size
  claim placement.losing(dead, more) == placement.combinations(dead, more).size

  remains.disks_outside_differ(placement, dead)
  choices.choices_are_real(placement.disks_outside(dead), more)
  choices.choices_have_no_repeats(placement.disks_outside(dead), more)
  prove every failed in placement.combinations(dead, more) {
    any_lost(placement.pieces, dead, failed)
  } by {
    larger_set_loses(placement, k, dead, failed)
  }
}

// Its first k disks are one of those combinations.
proof fn larger_set_loses(placement: Placement, k: Int, dead: [Int], failed: [Int]) {
  require 0 <= k <= failed.size, placement.losing([], k) == placement.combinations([], k).size
  require choices.has_no_repeats(failed)
  require every disk in failed { 0 <= disk < placement.disk_names.size }
  claim any_lost(placement.pieces, dead, failed)

  remains.disks_outside_differ(placement, [])
  choices.each_set_is_chosen_once(placement.disks_outside([]), failed[..k])
  fewer =
    placement.combinations([], k).first_where(each => is_permutation(each, failed[..k])) else never
  prove any_lost(placement.pieces, [], fewer)
  prove every disk in fewer { failed.has(disk) }
  piece = placement.pieces.first_where(each => each.has_too_few([], fewer)) else never
  prove piece.has_too_few(dead, failed)
}
