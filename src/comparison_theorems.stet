// What a verdict means for the placements themselves. None of this runs.
part of comparison

// A tie means that no count within the limit differs.
pub proof fn tie_means_equal_counts(
  list: [Contest],
  first: Placement,
  second: Placement,
  limit: Int,
) {
  require are_contests_of(list, first, second, limit)
  claim (decide(list) is :tie) == every k in 0..limit + 1 {
    losing(first, false, k) == losing(second, false, k)
      and losing(first, true, k) == losing(second, true, k)
  }
}

// Nothing is lost to k failed disks, or to fewer than k failures of which one may be a dead rack.
spec fn survives(placement: Placement, k: Int) -> Bool {
  (every disks in 0..k + 1 { losing(placement, false, disks) == 0 })
    and every disks in 0..k - 1 { losing(placement, true, disks) == 0 }
}

// A placement that can lose data to k failed disks is beaten by one that survives them and any
// fewer failures. So it never beats one that survives any k failures.
pub proof fn survivor_wins(
  list: [Contest],
  first: Placement,
  second: Placement,
  limit: Int,
  k: Int,
) {
  require are_contests_of(list, first, second, limit), 0 <= k <= limit
  claim if survives(first, k) and second.losing([], k) > 0 { decide(list) is :win(:first, _) }
  claim if survives(second, k) and first.losing([], k) > 0 { decide(list) is :win(:second, _) }
}

// Swapping the placements swaps the winner, and changes nothing else.
pub proof fn order_is_ignored(list: [Contest], swapped: [Contest]) {
  require swapped.size == list.size
  require every i in 0..list.size {
    swapped[i].first == list[i].second and swapped[i].second == list[i].first
  }

  claim match decide(list) {
    :tie => decide(swapped) is :tie
    :win(side, at) => decide(swapped) is :win(other, other_at) and other != side and other_at == at
  }
}

// A winner still wins at a higher limit, unless the contest that decided it is provisional.
pub proof fn higher_limit_keeps_the_winner(
  list: [Contest],
  longer: [Contest],
  first: Placement,
  second: Placement,
  limit: Size,
  higher: Size,
) {
  require are_contests_of(list, first, second, limit)
  require are_contests_of(longer, first, second, higher), limit <= higher
  claim if decide(list) is :win(side, at) and not list[at].is_provisional(limit) {
    decide(longer) is :win(later, _) and later == side
  }

  // The deciding row is still there, and all that come before it are still level.
  if decide(list) is :win(_, at) and not list[at].is_provisional(limit) {
    prove has_contest(longer, list[at].has_dead_rack, list[at].failures)
    prove every contest in longer {
      if rank(contest) < rank(list[at]) { contest.first.value() == contest.second.value() }
    }
  }
}

// A tie that ends in a certain loss is still a tie at a higher limit.
pub proof fn higher_limit_keeps_the_tie(
  list: [Contest],
  longer: [Contest],
  first: Placement,
  second: Placement,
  limit: Size,
  higher: Size,
) {
  require are_contests_of(list, first, second, limit)
  require are_contests_of(longer, first, second, higher), limit <= higher
  claim if decide(list) is :tie and ends_in_certain_loss(list) { decide(longer) is :tie }

  if decide(list) is :tie and ends_in_certain_loss(list) {
    last = list.last_where(contest => not contest.has_dead_rack) else never
    prove every contest in longer {
      if contest.failures > limit { contest.first.value() == contest.second.value() }
    } by {
      certain_loss_stays(first, last.failures, contest.has_dead_rack, contest.failures)
      certain_loss_stays(second, last.failures, contest.has_dead_rack, contest.failures)
    }
  }
}
