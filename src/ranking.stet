// Sets two placements' losing counts side by side, in the order in which they decide.
import big { Nat }
import ./choices
import ./placement { Placement }
import ./risk { Assessment, Row }

part proofs/ranking

pub type Side = first | second

// How many combinations lose data under each placement, for one kind of failure. `failures` is the
// number of failed disks, beside any dead rack.
pub data Contest { has_dead_rack: Bool, failures: Size, combinations: Nat, first: Nat, second: Nat }

// The fewest failures come first, with a dead rack as one. Among equals, disks alone come first.
spec fn is_in_order(list: [Contest]) -> Bool {
  every j in 0..list.size {
    every i in 0..j { rank(list[i]) < rank(list[j]) }
  }
}

pub spec fn rank(contest: Contest) -> Int {
  2 * contest.all_failures() + Int(contest.has_dead_rack)
}

spec fn Contest.all_failures(self) -> Int { @failures + Int(@has_dead_rack) }

pub spec fn has_contest(list: [Contest], has_dead_rack: Bool, failures: Int) -> Bool {
  list.any(contest => contest.has_dead_rack == has_dead_rack and contest.failures == failures)
}

spec fn rows_for(assessment: Assessment, has_dead_rack: Bool) -> List<Row> {
  if has_dead_rack { assessment.any_rack } else { assessment.no_rack.rows }
}

// Each contest has the counts of one row of each assessment.
spec fn are_from(list: [Contest], first: Assessment, second: Assessment) -> Bool {
  every contest in list {
    rows_for(first, contest.has_dead_rack).get(contest.failures) is some(ours)
      and rows_for(second, contest.has_dead_rack).get(contest.failures) is some(theirs)
      and contest.first == ours.losing
      and contest.second == theirs.losing
      and contest.combinations == ours.combinations
      and contest.combinations == theirs.combinations
  }
}

// It has every row of fewer failures than `end`, with a dead rack as one.
spec fn has_rows_below(list: [Contest], first: Assessment, end: Int) -> Bool {
  (every k in 0..min(end, first.no_rack.rows.size) { has_contest(list, false, k) })
    and every k in 0..min(end - 1, first.any_rack.size) { has_contest(list, true, k) }
}

fn have_same_combinations(ours: [Row], theirs: [Row]) -> Bool {
  ours.size == theirs.size and every k, row in ours { row.combinations == theirs[k].combinations }
}

// Lists the contests with the fewest failures first, since those are the likeliest: 0 disks,
// 1 disk, a rack, 2 disks, a rack and 1 disk, and so on.
pub fn contests(first: Assessment, second: Assessment) -> List<Contest> {
  // Placements of the same disks always meet these, but that isn't proved, since the two may number
  // their disks and racks differently. So they're checked on each call. A contest has one count of
  // combinations for both sides, and the proof that a tie is final rests on that.
  require have_same_combinations(first.no_rack.rows, second.no_rack.rows)
  require have_same_combinations(first.any_rack, second.any_rack)

  claim is_in_order(result) and are_from(result, first, second)
  claim has_rows_below(result, first, first.no_rack.rows.size + 1)

  var list = List<Contest>()
  for total in 0..first.no_rack.rows.size + 1 {
    invariant every contest in list { contest.all_failures() < total }

    if total < first.no_rack.rows.size {
      list.push(
        Contest.between(first.no_rack.rows, second.no_rack.rows, total, has_dead_rack: false)
      )
    }

    if 1 <= total <= first.any_rack.size {
      list.push(Contest.between(first.any_rack, second.any_rack, total - 1, has_dead_rack: true))
    }
  }

  list
}

fn Contest.between(ours: [Row], theirs: [Row], failures: Size, has_dead_rack: Bool) -> Contest {
  Contest {
    has_dead_rack,
    failures,
    combinations: ours[failures].combinations,
    first: ours[failures].losing,
    second: theirs[failures].losing,
  }
}

// A placement's losing combinations of k disks, with no dead rack or with any one.
pub spec fn losing(placement: Placement, has_dead_rack: Bool, k: Int) -> Int {
  if has_dead_rack {
    placement.racks.sum(rack => placement.losing(rack.disks, k))
  } else {
    placement.losing([], k)
  }
}

pub spec fn combinations(placement: Placement, has_dead_rack: Bool, k: Int) -> Int {
  if has_dead_rack {
    placement.racks.sum(rack => placement.combinations(rack.disks, k).size)
  } else {
    placement.combinations([], k).size
  }
}

// The list has the two placements' own counts, in order. It leaves out no kind of failure within
// the limit that could lose anything.
pub spec fn are_contests_of(
  list: [Contest],
  first: Placement,
  second: Placement,
  limit: Int,
) -> Bool {
  is_in_order(list)
    and (every contest in list {
      contest.failures <= limit
        and contest.first.value() == losing(first, contest.has_dead_rack, contest.failures)
        and contest.second.value() == losing(second, contest.has_dead_rack, contest.failures)
        and contest.combinations.value()
          == combinations(first, contest.has_dead_rack, contest.failures)
        and contest.combinations.value()
          == combinations(second, contest.has_dead_rack, contest.failures)
    })
    and every k in 0..limit + 1 {
      (has_contest(list, false, k)
          or (losing(first, false, k) == 0 and losing(second, false, k) == 0))
        and (has_contest(list, true, k)
          or (losing(first, true, k) == 0 and losing(second, true, k) == 0))
    }
}

pub proof fn contests_are_the_placements_own(
  first: Placement,
  second: Placement,
  first_risk: Assessment,
  second_risk: Assessment,
  limit: Int,
) {
  require first_risk.describes(first, limit), second_risk.describes(second, limit), limit >= 0
  require have_same_combinations(first_risk.no_rack.rows, second_risk.no_rack.rows)
  require have_same_combinations(first_risk.any_rack, second_risk.any_rack)
  claim are_contests_of(contests(first_risk, second_risk), first, second, limit)

  rows_have_the_counts(first_risk, first, limit)
  rows_have_the_counts(second_risk, second, limit)
}

// Returns the side with fewer losing combinations, or none if they have as many.
pub fn Contest.winner(self) -> Side? {
  claim (result == :first) == (@first.value() < @second.value())
  claim (result == :second) == (@second.value() < @first.value())

  order = @first.compare(@second)
  if order < 0 { :first } else if order > 0 { :second } else { none }
}

// A rack and as many disks as the limit rank after a row that wasn't counted, that of one more
// disk. So a higher limit could overturn a verdict that this contest decides.
pub fn Contest.is_provisional(self, limit: Size) -> Bool { @has_dead_rack and @failures == limit }
