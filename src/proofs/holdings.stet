// Lemmas about shares and threats.
part of holdings

proof fn held_is_bounded(holdings: Holdings, at: Int, position: Int) {
  require 0 <= at < holdings.shares.size
  decreases holdings.shares.size - at
  claim holdings.held(at, position) <= holdings.shares[at].largest
  claim if position < holdings.shares[at].position or position >= holdings.disk_count {
    holdings.held(at, position) == 0
  }

  if holdings.shares[at].fragments > 0 { held_is_bounded(holdings, at + 1, position) }
}

proof fn damage_by_share(holdings: Holdings, at: Int, failed: [Int]) {
  require 0 <= at < holdings.shares.size and holdings.shares[at].fragments > 0
  decreases failed.size
  claim holdings.damage(at, failed)
    == holdings.damage(at + 1, failed)
      + holdings.shares[at].fragments * failed.count_of(holdings.shares[at].position)

  if not failed.is_empty() { damage_by_share(holdings, at, failed[..failed.size - 1]) }
}

proof fn damage_is_bounded(holdings: Holdings, at: Int, failed: [Int]) {
  require 0 <= at < holdings.shares.size and has_no_repeats(failed)
  decreases holdings.shares.size - at
  claim holdings.damage(at, failed) <= holdings.shares[at].remaining
  claim holdings.damage(at, failed) <= failed.size * holdings.shares[at].largest

  share = holdings.shares[at]
  prove every position in failed { holdings.held(at, position) <= share.largest } by {
    held_is_bounded(holdings, at, position)
  }

  if share.fragments > 0 {
    damage_by_share(holdings, at, failed)
    damage_is_bounded(holdings, at + 1, failed)
  }
}

proof fn endings_are_real(holdings: Holdings, first: Int, failures: Int) {
  claim every failed in holdings.endings(first, failures) {
    failed.size == failures
      and has_no_repeats(failed)
      and every position in failed { position >= first }
  }

  choices.range_has_no_repeats(first, holdings.disk_count)
  choices.choices_are_real(range_list(first, holdings.disk_count), failures)
}

pub spec fn Holdings.may_be_lost(self, threat: Threat, failures: Int) -> Bool {
  @shares.get(threat.share) is some(share)
    and threat.spare < min(share.remaining, failures * share.largest)
}

proof fn safe_unless_live(holdings: Holdings, threat: Threat, first: Int, failures: Int) {
  require threat.share < holdings.shares.size
  claim every failed in holdings.endings(first, failures) {
    holdings.may_be_lost(threat, failures) or holdings.damage(threat.share, failed) <= threat.spare
  } by {
    endings_are_real(holdings, first, failures)
    damage_is_bounded(holdings, threat.share, failed)
  }
}

pub proof fn only_live_threats_count(
  holdings: Holdings,
  all: [Threat],
  live: [Threat],
  first: Int,
  failures: Int,
) {
  require holdings.are_undecided(all, first)
  require live == all.filter(threat => holdings.may_be_lost(threat, failures))
  claim holdings.losing(first, live, failures) == holdings.losing(first, all, failures)

  prove every threat in all {
    every failed in holdings.endings(first, failures) {
      holdings.may_be_lost(threat, failures)
        or holdings.damage(threat.share, failed) <= threat.spare
    }
  } by {
    safe_unless_live(holdings, threat, first, failures)
  }

  prove every failed in holdings.endings(first, failures) {
    holdings.loses(live, failed) == holdings.loses(all, failed)
  }
}

// A piece's first share after this position.
spec fn Holdings.next_share(self, threat: Threat, position: Int) -> Int {
  threat.share + Int(@shares.get(threat.share) is some(share) and share.position == position)
}

proof fn past_a_disk(holdings: Holdings, threat: Threat, position: Int, failures: Int) {
  spec next = holdings.next_share(threat, position)
  spec share = holdings.shares[threat.share]

  require holdings.is_undecided(threat, position) and position < holdings.disk_count

  claim next < holdings.shares.size and holdings.shares[next].position > position
  claim holdings.held(threat.share, position)
    == if share.position == position { share.fragments } else { 0 }
  claim every failed in holdings.endings(position + 1, failures) {
    holdings.damage(threat.share, failed) == holdings.damage(next, failed)
      and holdings.damage(threat.share, [position] + failed)
        == holdings.held(threat.share, position) + holdings.damage(next, failed)
      and holdings.damage(next, failed) >= 0
  }

  held_is_bounded(holdings, next, position)
  endings_are_real(holdings, position + 1, failures)
}

proof fn losing_past_a_disk(
  holdings: Holdings,
  threats: [Threat],
  moved: [Threat],
  position: Int,
  failures: Int,
) {
  require holdings.are_undecided(threats, position) and position < holdings.disk_count
  require moved.size == threats.size
  require every i, threat in threats {
    moved[i].spare == threat.spare and moved[i].share == holdings.next_share(threat, position)
  }

  claim holdings.are_undecided(moved, position + 1)
  claim holdings.losing(position + 1, moved, failures)
    == holdings.losing(position + 1, threats, failures)

  prove every i, threat in threats {
    holdings.is_undecided(moved[i], position + 1)
      and every failed in holdings.endings(position + 1, failures) {
        holdings.damage(threat.share, failed) == holdings.damage(moved[i].share, failed)
      }
  } by {
    past_a_disk(holdings, threat, position, failures)
  }

  prove every failed in holdings.endings(position + 1, failures) {
    holdings.loses(moved, failed) == holdings.loses(threats, failed)
  }
}

spec fn lists_runs(shares: [Share], first: Int, runs: [tally.Run]) -> Bool {
  0 <= first <= shares.size - runs.size and every i, run in runs {
    shares[first + i].position == run.item and shares[first + i].fragments == run.count
  }
}

proof fn held_by_runs(shares: [Share], first: Int, runs: [tally.Run], position: Int) {
  require lists_runs(shares, first, runs), every run in runs { run.count > 0 }
  require first + runs.size < shares.size and shares[first + runs.size].fragments == 0
  decreases runs.size
  claim held_in(shares, first, position)
    == runs.sum(run => if run.item == position { run.count } else { 0 })

  if not runs.is_empty() { held_by_runs(shares, first + 1, runs[1..], position) }
}

proof fn held_is_kept(earlier: Holdings, shares: [Share], at: Int, position: Int) {
  require 0 <= at < earlier.shares.size and earlier.shares.is_prefix_of(shares)
  decreases earlier.shares.size - at
  claim held_in(shares, at, position) == earlier.held(at, position)

  if shares[at].fragments > 0 { held_is_kept(earlier, shares, at + 1, position) }
}

// A combination either has the first disk, or hasn't.
pub proof fn losing_by_first(holdings: Holdings, first: Int, threats: [Threat], failures: Int) {
  require first < holdings.disk_count
  claim holdings.losing(first, threats, failures)
    == holdings.endings(first + 1, failures - 1)
        .count(rest => holdings.loses(threats, [first] + rest))
      + holdings.losing(first + 1, threats, failures)
}

// Nothing is lost if no more disks fail, and there's no way to fail more disks than are left.
pub proof fn nothing_to_count(holdings: Holdings, first: Int, threats: [Threat], failures: Int) {
  claim if failures == 0 and holdings.are_undecided(threats, first) {
    holdings.losing(first, threats, failures) == 0
  }

  claim if failures > max(holdings.disk_count - first, 0) {
    holdings.losing(first, threats, failures) == 0
  }

  choices.choices_at_the_ends(range_list(first, holdings.disk_count), failures)
}
