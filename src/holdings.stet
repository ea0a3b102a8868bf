// Follows pieces through the search, as it decides for each disk in turn whether that one fails.
// Here a disk is known by its position in the search.
import ./choices { choices, has_no_repeats }
import ./tally { tally }

part pairs, proofs/holdings, proofs/pairs

// What one disk holds of one piece. A piece's shares are stored together, in the search's order,
// and end with one that holds nothing.
type Share {
  position: Size,
  fragments: Size,
  remaining: Size,  // the fragments in this share and the piece's later ones
  largest: Size,    // the most fragments in any one of those shares
}

// A piece partway through the search: its next undecided share, and how many more fragments it can
// lose and survive.
pub data Threat { share: Size, spare: Int }

pub type Holdings { pub readonly disk_count: Size, shares: List<Share> }
  claim every at in 0..@shares.size { is_linked(@shares, at, @disk_count) }

spec fn is_linked(shares: [Share], at: Int, disk_count: Int) -> Bool {
  share = shares.get(at) else return false
  if share.fragments == 0 {
    return share.position == disk_count and share.remaining == 0 and share.largest == 0
  }

  shares.get(at + 1) is some(next)
    and share.position < next.position <= disk_count
    and share.remaining == share.fragments + next.remaining
    and share.largest == max(share.fragments, next.largest)
}

// How many of a piece's fragments, from the share `at` on, are at this position.
spec fn held_in(shares: [Share], at: Int, position: Int) -> Int {
  decreases shares.size - at
  claim result >= 0

  if not (0 <= at < shares.size) or shares[at].fragments == 0 { return 0 }
  here = if shares[at].position == position { shares[at].fragments } else { 0 }
  here + held_in(shares, at + 1, position)
}

pub spec fn Holdings.held(self, at: Int, position: Int) -> Int { held_in(@shares, at, position) }

// The shares from `at` on are those of a piece that has a fragment at each of these positions.
pub spec fn Holdings.has_piece(self, at: Int, positions: [Int]) -> Bool {
  0 <= at < @shares.size
    and every position in 0..@disk_count { @held(at, position) == positions.count_of(position) }
}

pub spec fn Holdings.keeps_pieces_of(self, earlier: Holdings) -> Bool {
  @disk_count == earlier.disk_count
    and @shares.size >= earlier.shares.size
    and every at in 0..earlier.shares.size {
      every position in 0..@disk_count { @held(at, position) == earlier.held(at, position) }
    }
}

// How many of those fragments fail with these disks.
pub spec fn Holdings.damage(self, at: Int, failed: [Int]) -> Int {
  failed.sum(position => @held(at, position))
}

pub spec fn Holdings.loses(self, threats: [Threat], failed: [Int]) -> Bool {
  any threat in threats { @damage(threat.share, failed) > threat.spare }
}

// The ways for this many of the disks from position `first` on to fail.
pub spec fn Holdings.endings(self, first: Int, failures: Int) -> List<List<Int>> {
  choices(range_list(first, @disk_count), failures)
}

// What the search has to count.
pub spec fn Holdings.losing(self, first: Int, threats: [Threat], failures: Int) -> Int {
  @endings(first, failures).count(failed => @loses(threats, failed))
}

// The piece isn't lost yet, and has no share left before position `first`.
pub spec fn Holdings.is_undecided(self, threat: Threat, first: Int) -> Bool {
  threat.spare >= 0 and threat.share < @shares.size and @shares[threat.share].position >= first
}

pub spec fn Holdings.are_undecided(self, threats: [Threat], first: Int) -> Bool {
  every threat in threats { @is_undecided(threat, first) }
}

pub fn Holdings.new(disk_count: Size) -> Holdings { Holdings { disk_count, shares: [] } }

// Stores a piece that has a fragment at each of these positions, and returns its first share.
pub fn Holdings.add(edit self, positions: [Size]) -> Size {
  proved require every position in positions { position < @disk_count }
  claim @has_piece(result, positions)
  claim @keeps_pieces_of(old self)

  first = @shares.size
  runs = tally(positions)
  for done, run in runs {
    invariant @shares.size == first + done and @shares[..first] == old @shares
    invariant lists_runs(@shares, first, runs[..done])

    @shares.push(Share { position: run.item, fragments: run.count, remaining: 0, largest: 0 })
  }

  @shares.push(Share { position: @disk_count, fragments: 0, remaining: 0, largest: 0 })
  for at in reverse first..@shares.size - 1 {
    invariant @shares.size == first + runs.size + 1 and @shares[..first] == old @shares
    invariant lists_runs(@shares, first, runs) and @shares[first + runs.size].fragments == 0
    invariant every later in at..@shares.size { is_linked(@shares, later, @disk_count) }

    @shares[at].remaining = @shares[at].fragments + @shares[at + 1].remaining
    @shares[at].largest = max(@shares[at].fragments, @shares[at + 1].largest)
  }

  prove every at in 0..first { is_linked(@shares, at, @disk_count) } by {
    prove is_linked(old @shares, at, @disk_count)
  }

  prove every position in 0..@disk_count {
    held_in(@shares, first, position) == positions.count_of(position)
  } by {
    held_by_runs(@shares, first, runs, position)
    tally.count_is_in_runs(runs, positions, position)
  }

  prove every at in 0..first {
    every position in 0..@disk_count {
      held_in(@shares, at, position) == held_in(old @shares, at, position)
    }
  } by {
    held_is_kept(old self, @shares, at, position)
  }

  first
}

// Returns false only if this many more failures can't lose the piece.
pub fn Holdings.is_live(self, threat: Threat, failures: Int) -> Bool {
  claim result == @may_be_lost(threat, failures)

  share = @shares[threat.share]
  threat.spare < min(share.remaining, failures * share.largest)
}

// Returns the threats that are live after this disk fails, or none if its failure loses a piece.
pub fn Holdings.after_failure(
  self,
  threats: [Threat],
  position: Int,
  failures_left: Int,
) -> List<Threat>? {
  proved require 0 <= position < @disk_count and failures_left >= 0
  proved require @are_undecided(threats, position)
  claim if result is some(rest) { @are_undecided(rest, position + 1) }
  claim every failed in @endings(position + 1, failures_left) {
    @loses(threats, [position] + failed)
      == if result is some(rest) { @loses(rest, failed) } else { true }
  }

  var rest = List<Threat>()
  for at, threat in threats {
    // However the combination ends, `rest` loses just when the threats so far would.
    invariant every failed in @endings(position + 1, failures_left) {
      @loses(threats[..at], [position] + failed) == @loses(rest, failed)
    }

    share = @shares[threat.share]
    next = if share.position == position {
      Threat { share: threat.share + 1, spare: threat.spare - share.fragments }
    } else {
      threat
    }

    proof past_a_disk(self, threat, position, failures_left)
    proof safe_unless_live(self, next, position + 1, failures_left)
    if next.spare < 0 { return none }
    if @is_live(next, failures_left) { rest.push(next) }
  }

  rest
}

// Moves the threats past a disk that doesn't fail, and drops those that are then safe.
pub fn Holdings.survive(self, edit threats: List<Threat>, position: Int, failures: Int) {
  proved require 0 <= position < @disk_count and failures >= 0
  proved require @are_undecided(threats, position)
  claim @are_undecided(threats, position + 1)
  claim @losing(position + 1, threats, failures) == @losing(position + 1, old threats, failures)

  for at, edit threat in threats {
    invariant threats.size == (old threats).size
    invariant every i in 0..at {
      threats[i].spare == (old threats)[i].spare
        and threats[i].share == @next_share((old threats)[i], position)
    }

    invariant every i in at..threats.size { threats[i] == (old threats)[i] }

    if @shares[threat.share].position == position { threat.share += 1 }
  }

  spec moved = threats
  proof losing_past_a_disk(self, old threats, moved, position, failures)
  threats.retain(threat => @is_live(threat, failures))
  proof only_live_threats_count(self, moved, threats, position + 1, failures)
}
