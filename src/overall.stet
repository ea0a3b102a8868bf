// Bounds the chance of losing anything, when each disk and each rack may fail.
//
// For each set of dead racks within the limit, the losing combinations of the other disks are
// counted, and weighed by how likely they are. All that's beyond the limit may or may not lose.
import big { Nat }
import parallel
import ./chance { Chances }
import ./comparison { Side }
import ./counting
import ./fraction { Fraction }
import ./piece_risk { PieceRisks }
import ./placement { Placement }
import ./risk { Assessment }

pub data Range {
  by_dead_racks: List<Fraction>,  // the chance of a counted loss with that many dead racks
  uncounted: Fraction,            // the chance of more failures than the limit
  at_least: Fraction,
  at_most: Fraction,
}

// All that's said of one placement at some chances.
pub data Outlook { chances: Chances, limit: Size, range: Range, pieces: PieceRisks }

// `assessment` has to be the placement's, at the same limit.
pub fn assess(
  placement: Placement,
  assessment: Assessment,
  chances: Chances,
  limit: Size,
) -> Outlook {
  Outlook {
    chances,
    limit,
    range: range(placement, assessment, chances, limit),
    pieces: piece_risk.assess(placement, chances),
  }
}

pub type Safety = safer(Side) | equal | too_close

// Ranges that overlap, or only touch, don't show which true chance is the lower.
pub fn compare(first: Range, second: Range) -> Safety {
  if first.at_most.compare(second.at_least) < 0 { return :safer(:first) }
  if second.at_most.compare(first.at_least) < 0 { return :safer(:second) }

  // Ranges that are single points, and neither below the other, are the same point.
  if first.uncounted.numerator.is_zero() and second.uncounted.numerator.is_zero() {
    :equal
  } else {
    :too_close
  }
}

// The chance of some counted outcomes, and of those among them that lose something.
type Weights { counted: Nat = Nat.zero(), losing: Nat = Nat.zero() }

fn sum(parts: [Weights]) -> Weights {
  var total = Weights {}
  for part in parts {
    total = Weights {
      counted: total.counted.add(part.counted),
      losing: total.losing.add(part.losing),
    }
  }

  total
}

fn Weights.times(self, factor: Nat) -> Weights {
  Weights { counted: @counted.mul(factor), losing: @losing.mul(factor) }
}

type Site { placement: Placement, assessment: read Assessment, chances: Chances, limit: Size }

fn range(placement: Placement, assessment: Assessment, chances: Chances, limit: Size) -> Range {
  site = Site { placement: placement.with_pieces_merged(), assessment, chances, limit }
  rows = List.filled_by(min(limit, placement.racks.size) + 1, dead => site.row(dead))
  total = sum(rows)
  denominator = chances.certainty(placement.disk_names.size, placement.racks.size)
  uncounted = denominator.checked_sub(total.counted) else panic("no outcome is counted twice")
  Range {
    by_dead_racks: rows.map(row => Fraction { numerator: row.losing, denominator }),
    uncounted: Fraction { numerator: uncounted, denominator },
    at_least: Fraction { numerator: total.losing, denominator },
    at_most: Fraction { numerator: total.losing.add(uncounted), denominator },
  }
}

// Weighs the outcomes that have this many dead racks.
fn Site.row(self, dead_count: Size) -> Weights {
  each_set = @chances.rack.of_just(dead_count, @placement.racks.size)

  // If racks never fail, there's no need to go through their sets, however many there are.
  if each_set.is_zero() { Weights {} } else { @with_more_dead([], 0, dead_count).times(each_set) }
}

// Adds up the ways for `more` of the racks from `first` on to join those that are dead.
fn Site.with_more_dead(self, dead_racks: [Size], first: Size, more: Size) -> Weights {
  if more == 0 { return @with_dead(dead_racks) }
  sum(parallel.filled_by(@placement.racks.size - first - more + 1, skipped => {
    next = first + skipped
    @with_more_dead(dead_racks + [next], next + 1, more - 1)
  }))
}

// Weighs what the disks may do, given that just these racks are dead.
fn Site.with_dead(self, dead_racks: [Size]) -> Weights {
  dead = dead_racks.flat_map(rack => @placement.racks[rack].disks)
  others = @placement.disk_names.size - dead.size
  most_failures = min(@limit - dead_racks.size, others)
  combinations = counting.combinations(others, most_failures)

  // The tables have the slowest counts already.
  losing = match dead_racks {
    [] => @assessment.no_rack.rows.map(row => row.losing)
    [rack] => @assessment.each_rack[rack].rows.map(row => row.losing)
    else => risk.losing_with_dead(@placement, dead, most_failures)
  }

  by_failures = List.filled_by(most_failures + 1, failed => {
    counts = Weights { counted: combinations[failed], losing: losing[failed] }
    counts.times(@chances.disk.of_just(failed, others))
  })

  // It makes no difference what a dead rack's own disks did.
  sum(by_failures).times(@chances.disk.total.pow(dead.size))
}
