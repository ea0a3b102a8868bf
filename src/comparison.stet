// Decides which of two placements is better.
import big { Nat }
import ./choices
import ./placement { Placement, Rack, any_lost }
import ./remains
import ./risk { Assessment }

part proofs/comparison

pub type Side = first | second

// How many combinations lose data under each placement, for one kind of failure. `failures` is the
// number of failed disks, beside any dead rack.
pub data Contest { has_dead_rack: Bool, failures: Size, combinations: Nat, first: Nat, second: Nat }

// `at` is the position of the contest that decided it.
pub type Verdict = tie | win(side: Side, at: Size)

// Returns a disk that the placements don't both have in the same rack. If there is one, their
// counts are of different combinations, and can't be compared.
pub fn mismatched_disk(first: Placement, second: Placement) -> Text? {
  claim (result is none) == have_same_disks(first, second)

  first_racks = rack_name_by_disk(first)
  second_racks = rack_name_by_disk(second)
  (first.disk_names + second.disk_names).first_where(
    disk => first_racks.get(disk) != second_racks.get(disk)
  )
}

pub spec fn have_same_disks(first: Placement, second: Placement) -> Bool {
  has_disks_of(first, second) and has_disks_of(second, first)
}

// Each disk of `other` is in the placement too, in a rack of the same name.
spec fn has_disks_of(placement: Placement, other: Placement) -> Bool {
  every disk in homes(other) { homes(placement).has(disk) }
}

// The name of each disk, with that of its rack.
spec fn homes(placement: Placement) -> List<(Text, Text)> {
  placement.racks.flat_map(rack => homes_in(rack, placement.disk_names))
}

spec fn homes_in(rack: Rack, disk_names: [Text]) -> List<(Text, Text)> {
  rack.disks.map(disk => (disk_names.get(disk) else "", rack.name))
}

fn rack_name_by_disk(placement: Placement) -> Map<Text, Text> {
  claim result.entry_list().map(entry => (entry.key, entry.value)) == homes(placement)
  claim result.keys() == placement.disk_names

  spec names = placement.disk_names
  var racks = Map<Text, Text>()
  for at, rack in placement.racks {
    spec done = placement.racks[..at]

    invariant racks.entry_list().map(entry => (entry.key, entry.value))
      == done.flat_map(each => homes_in(each, names))
    invariant racks.size == done.flat_map(each => each.disks).size
      and racks.keys() == names[..racks.size]

    spec before = racks
    prove every i, disk in rack.disks { disk == before.size + i and disk < names.size }
    for i, disk in rack.disks {
      invariant racks.entry_list().map(entry => (entry.key, entry.value))
        == before.entry_list().map(entry => (entry.key, entry.value)) + homes_in(rack, names)[..i]
      invariant racks.size == before.size + i and racks.keys() == names[..racks.size]

      racks[placement.disk_names[disk]] = rack.name
    }
  }

  racks
}

// The fewest failures come first, with a dead rack as one. Among equals, disks alone come first.
spec fn is_in_order(list: [Contest]) -> Bool {
  every j in 0..list.size {
    every i in 0..j { rank(list[i]) < rank(list[j]) }
  }
}

spec fn rank(contest: Contest) -> Int { 2 * contest.all_failures() + Int(contest.has_dead_rack) }

spec fn Contest.all_failures(self) -> Int { @failures + Int(@has_dead_rack) }

spec fn has_contest(list: [Contest], has_dead_rack: Bool, failures: Int) -> Bool {
  list.any(contest => contest.has_dead_rack == has_dead_rack and contest.failures == failures)
}

spec fn rows_for(assessment: Assessment, has_dead_rack: Bool) -> List<risk.Row> {
  if has_dead_rack { assessment.any_rack } else { assessment.no_rack.rows }
}

// Each contest has the counts of one row of each assessment.
spec fn are_from(list: [Contest], first: Assessment, second: Assessment) -> Bool {
  every contest in list {
    rows_for(first, contest.has_dead_rack).get(contest.failures) is some(ours)
      and rows_for(second, contest.has_dead_rack).get(contest.failures) is some(theirs)
      and contest.first == ours.losing
      and contest.second == theirs.losing
      and contest.combinations == ours.combinations
      and contest.combinations == theirs.combinations
  }
}

// It has every row of fewer failures than `end`, with a dead rack as one.
spec fn has_rows_below(list: [Contest], first: Assessment, end: Int) -> Bool {
  (every k in 0..min(end, first.no_rack.rows.size) { has_contest(list, false, k) })
    and every k in 0..min(end - 1, first.any_rack.size) { has_contest(list, true, k) }
}

fn have_same_combinations(ours: [risk.Row], theirs: [risk.Row]) -> Bool {
  ours.size == theirs.size and every k, row in ours { row.combinations == theirs[k].combinations }
}

// Lists the contests with the fewest failures first, since those are the likeliest: 0 disks,
// 1 disk, a rack, 2 disks, a rack and 1 disk, and so on.
pub fn contests(first: Assessment, second: Assessment) -> List<Contest> {
  require have_same_combinations(first.no_rack.rows, second.no_rack.rows)
  require have_same_combinations(first.any_rack, second.any_rack)

  claim is_in_order(result) and are_from(result, first, second)
  claim has_rows_below(result, first, first.no_rack.rows.size + 1)

  var list = List<Contest>()
  for total in 0..first.no_rack.rows.size + 1 {
    invariant every contest in list { contest.all_failures() < total }

    if total < first.no_rack.rows.size {
      list.push(Contest {
        has_dead_rack: false,
        failures: total,
        combinations: first.no_rack.rows[total].combinations,
        first: first.no_rack.rows[total].losing,
        second: second.no_rack.rows[total].losing,
      })
    }

    if 1 <= total <= first.any_rack.size {
      list.push(Contest {
        has_dead_rack: true,
        failures: total - 1,
        combinations: first.any_rack[total - 1].combinations,
        first: first.any_rack[total - 1].losing,
        second: second.any_rack[total - 1].losing,
      })
    }
  }

  list
}

// A placement's losing combinations of k disks, with no dead rack or with any one.
spec fn losing(placement: Placement, has_dead_rack: Bool, k: Int) -> Int {
  if has_dead_rack {
    placement.racks.sum(rack => placement.losing(rack.disks, k))
  } else {
    placement.losing([], k)
  }
}

spec fn combinations(placement: Placement, has_dead_rack: Bool, k: Int) -> Int {
  if has_dead_rack {
    placement.racks.sum(rack => placement.combinations(rack.disks, k).size)
  } else {
    placement.combinations([], k).size
  }
}

// The list has the two placements' own counts, in order. It leaves out no kind of failure within
// the limit that could lose anything.
pub spec fn are_contests_of(
  list: [Contest],
  first: Placement,
  second: Placement,
  limit: Int,
) -> Bool {
  is_in_order(list)
    and (every contest in list {
      contest.failures <= limit
        and contest.first.value() == losing(first, contest.has_dead_rack, contest.failures)
        and contest.second.value() == losing(second, contest.has_dead_rack, contest.failures)
        and contest.combinations.value()
          == combinations(first, contest.has_dead_rack, contest.failures)
        and contest.combinations.value()
          == combinations(second, contest.has_dead_rack, contest.failures)
    })
    and every k in 0..limit + 1 {
      (has_contest(list, false, k)
          or (losing(first, false, k) == 0 and losing(second, false, k) == 0))
        and (has_contest(list, true, k)
          or (losing(first, true, k) == 0 and losing(second, true, k) == 0))
    }
}

pub proof fn contests_are_the_placements_own(
  first: Placement,
  second: Placement,
  first_risk: Assessment,
  second_risk: Assessment,
  limit: Int,
) {
  require first_risk.describes(first, limit), second_risk.describes(second, limit), limit >= 0
  require have_same_combinations(first_risk.no_rack.rows, second_risk.no_rack.rows)
  require have_same_combinations(first_risk.any_rack, second_risk.any_rack)
  claim are_contests_of(contests(first_risk, second_risk), first, second, limit)

  rows_have_the_counts(first_risk, first, limit)
  rows_have_the_counts(second_risk, second, limit)
}

// Returns the side with fewer losing combinations, or none if they have as many.
pub fn Contest.winner(self) -> Side? {
  claim (result == :first) == (@first.value() < @second.value())
  claim (result == :second) == (@second.value() < @first.value())

  order = @first.compare(@second)
  if order < 0 { :first } else if order > 0 { :second } else { none }
}

// The first contest that isn't level decides.
pub fn decide(list: [Contest]) -> Verdict {
  claim (result is :tie) == list.all(contest => contest.first.value() == contest.second.value())
  claim if result is :win(side, at) {
    at < list.size
      and list[at].winner() == side
      and list[..at].all(contest => contest.first.value() == contest.second.value())
  }

  // A placement that's nowhere better never wins.
  claim if list.all(contest => contest.first.value() >= contest.second.value()) {
    result is not :win(:first, _)
  }

  claim if list.all(contest => contest.second.value() >= contest.first.value()) {
    result is not :win(:second, _)
  }

  for at, contest in list {
    if contest.winner() is some(side) { return :win(side, at) }
  }

  :tie
}

// A rack and as many disks as the limit rank after a row that wasn't counted, that of one more
// disk. So a higher limit could overturn a verdict that this contest decides.
pub fn Contest.is_provisional(self, limit: Size) -> Bool { @has_dead_rack and @failures == limit }

// Any other winner still wins at a higher limit.
pub proof fn higher_limit_keeps_the_winner(
  list: [Contest],
  longer: [Contest],
  first: Placement,
  second: Placement,
  limit: Size,
  higher: Size,
) {
  require are_contests_of(list, first, second, limit)
  require are_contests_of(longer, first, second, higher), limit <= higher
  claim if decide(list) is :win(side, at) and not list[at].is_provisional(limit) {
    decide(longer) is :win(later, _) and later == side
  }

  // The deciding row is still there, and all that come before it are still level.
  if decide(list) is :win(_, at) and not list[at].is_provisional(limit) {
    prove has_contest(longer, list[at].has_dead_rack, list[at].failures)
    prove every contest in longer {
      if rank(contest) < rank(list[at]) { contest.first.value() == contest.second.value() }
    }
  }
}

// Whether every combination of the most disks that were counted loses something, under both
// placements. Then so does every larger one, with or without a dead rack, and a tie is final.
pub fn ends_in_certain_loss(list: [Contest]) -> Bool {
  list.last_where(contest => not contest.has_dead_rack) is some(last)
    and last.first == last.combinations
    and last.second == last.combinations
}

// Such a tie is still a tie at a higher limit.
pub proof fn higher_limit_keeps_the_tie(
  list: [Contest],
  longer: [Contest],
  first: Placement,
  second: Placement,
  limit: Size,
  higher: Size,
) {
  require are_contests_of(list, first, second, limit)
  require are_contests_of(longer, first, second, higher), limit <= higher
  claim if decide(list) is :tie and ends_in_certain_loss(list) { decide(longer) is :tie }

  if decide(list) is :tie and ends_in_certain_loss(list) {
    last = list.last_where(contest => not contest.has_dead_rack) else never
    prove every contest in longer {
      if contest.failures > limit { contest.first.value() == contest.second.value() }
    } by {
      certain_loss_stays(first, last.failures, contest.has_dead_rack, contest.failures)
      certain_loss_stays(second, last.failures, contest.has_dead_rack, contest.failures)
    }
  }
}

// Swapping the placements swaps the winner, and changes nothing else.
pub proof fn order_is_ignored(list: [Contest], swapped: [Contest]) {
  require swapped.size == list.size
  require every i in 0..list.size {
    swapped[i].first == list[i].second and swapped[i].second == list[i].first
  }

  claim match decide(list) {
    :tie => decide(swapped) is :tie
    :win(side, at) => decide(swapped) is :win(other, other_at) and other != side and other_at == at
  }
}

// In terms of the placements themselves, a tie means that no count within the limit differs.
pub proof fn tie_means_equal_counts(
  list: [Contest],
  first: Placement,
  second: Placement,
  limit: Int,
) {
  require are_contests_of(list, first, second, limit)
  claim (decide(list) is :tie) == every k in 0..limit + 1 {
    losing(first, false, k) == losing(second, false, k)
      and losing(first, true, k) == losing(second, true, k)
  }
}

// Nothing is lost to k failed disks, or to fewer than k failures of which one may be a dead rack.
spec fn survives(placement: Placement, k: Int) -> Bool {
  (every disks in 0..k + 1 { losing(placement, false, disks) == 0 })
    and every disks in 0..k - 1 { losing(placement, true, disks) == 0 }
}

// A placement that can lose data to k failed disks is beaten by one that survives them and any
// fewer failures. So it never beats one that survives any k failures.
pub proof fn survivor_wins(
  list: [Contest],
  first: Placement,
  second: Placement,
  limit: Int,
  k: Int,
) {
  require are_contests_of(list, first, second, limit), 0 <= k <= limit
  claim if survives(first, k) and second.losing([], k) > 0 { decide(list) is :win(:first, _) }
  claim if survives(second, k) and first.losing([], k) > 0 { decide(list) is :win(:second, _) }
}
