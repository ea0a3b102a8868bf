// Bounds the chance of losing anything, when each disk and each rack may fail.
//
// For each set of dead racks within the limit, the losing combinations of the other disks are
// counted, and weighed by how likely they are. All that's beyond the limit may or may not lose.
import big { Nat, power }
import parallel
import ./chance { Chances }
import ./choices { choices }
import ./counting
import ./fraction { Fraction }
import ./outcomes { certainty, chance_of_loss, counted_loss, counted_loss_with }
import ./piece_risk { PieceRisks }
import ./placement { Disk, Placement, lose_alike }
import ./ranking { Side }
import ./remains { Remains }
import ./risk { Assessment }

part proofs/overall

pub data Range {
  by_dead_racks: List<Fraction>,  // the chance of a counted loss with that many dead racks
  uncounted: Fraction,            // the chance of more failures than the limit
  at_least: Fraction,
  at_most: Fraction,
}

spec fn is_share(fraction: Fraction, part: Int, whole: Int) -> Bool {
  fraction.numerator.value() == part and fraction.denominator.value() == whole
}

// The rows are all there, and each number is what trying every outcome would give.
pub spec fn Range.describes(self, placement: Placement, chances: Chances, limit: Int) -> Bool {
  whole = certainty(placement, chances)
  counted = counted_loss(placement, chances, limit)
  uncounted = outcomes.uncounted(placement, chances, limit)
  @by_dead_racks.size == min(limit, placement.racks.size) + 1
    and (every dead, row in @by_dead_racks {
      is_share(row, counted_loss_with(placement, chances, limit, dead), whole)
    })
    and is_share(@uncounted, uncounted, whole)
    and is_share(@at_least, counted, whole)
    and is_share(@at_most, counted + uncounted, whole)
}

// The true chance of losing something is never outside the range.
pub proof fn truth_is_in_range(range: Range, placement: Placement, chances: Chances, limit: Int) {
  require range.describes(placement, chances, limit)
  claim range.at_least.denominator.value() == certainty(placement, chances)
    and range.at_most.denominator.value() == certainty(placement, chances)
    and range.at_least.numerator.value()
      <= chance_of_loss(placement, chances)
      <= range.at_most.numerator.value()

  outcomes.loss_is_bounded(placement, chances, limit)
}

pub proof fn higher_limit_never_widens(
  range: Range,
  later: Range,
  placement: Placement,
  chances: Chances,
  limit: Int,
  higher: Int,
) {
  require range.describes(placement, chances, limit)
  require later.describes(placement, chances, higher), limit <= higher
  claim not later.at_least.is_below(range.at_least) and not range.at_most.is_below(later.at_most)

  outcomes.bounds_close_in(placement, chances, limit, higher)
}

// All that's said of one placement at some chances.
pub data Outlook { chances: Chances, limit: Size, range: Range, pieces: PieceRisks }

pub fn assess(
  placement: Placement,
  assessment: Assessment,
  chances: Chances,
  limit: Size,
) -> Outlook {
  proved require assessment.describes(placement, limit)
  claim result.chances == chances and result.limit == limit
  claim result.range.describes(placement, chances, limit)

  Outlook {
    chances,
    limit,
    range: range(placement, assessment, chances, limit),
    pieces: piece_risk.assess(placement, chances),
  }
}

pub type Safety = safer(Side) | equal | too_close

// Ranges that overlap, or only touch, don't show which true chance is the lower.
pub fn compare(first: Range, second: Range) -> Safety {
  claim (result is :safer(:first)) == first.at_most.is_below(second.at_least)
  claim if not first.at_most.is_below(second.at_least) {
    (result is :safer(:second)) == second.at_most.is_below(first.at_least)
  }

  claim if result is not :safer(_) {
    (result is :equal)
      == (first.uncounted.numerator.value() == 0 and second.uncounted.numerator.value() == 0)
  }

  if first.at_most.compare(second.at_least) < 0 { return :safer(:first) }
  if second.at_most.compare(first.at_least) < 0 { return :safer(:second) }

  // Ranges that are single points, and neither below the other, are the same point.
  if first.uncounted.numerator.is_zero() and second.uncounted.numerator.is_zero() {
    :equal
  } else {
    :too_close
  }
}

// What's said of the two placements is so of their true chances.
pub spec fn Safety.is_true_of(self, first: Placement, second: Placement, chances: Chances) -> Bool {
  ours = chance_of_loss(first, chances) * certainty(second, chances)
  theirs = chance_of_loss(second, chances) * certainty(first, chances)
  match self {
    :safer(:first) => ours < theirs
    :safer(:second) => theirs < ours
    :equal => ours == theirs
    :too_close => true
  }
}

// A map that's called safer really is, and swapping the two maps swaps only the side.
pub proof fn safer_is_really_safer(
  ours: Range,
  theirs: Range,
  first: Placement,
  second: Placement,
  chances: Chances,
  limit: Int,
) {
  require ours.describes(first, chances, limit), theirs.describes(second, chances, limit)
  claim compare(ours, theirs).is_true_of(first, second, chances)
  claim match compare(ours, theirs) {
    :safer(side) => compare(theirs, ours) is :safer(other) and other != side
    else => compare(theirs, ours) == compare(ours, theirs)
  }

  scaled_range(ours, first, chances, limit, certainty(second, chances))
  scaled_range(theirs, second, chances, limit, certainty(first, chances))
}

// The chance of some counted outcomes, and of those among them that lose something.
type Weights { counted: Nat = Nat.zero(), losing: Nat = Nat.zero() }

spec fn Weights.of(self, must_lose: Bool) -> Int {
  if must_lose { @losing.value() } else { @counted.value() }
}

fn sum(parts: [Weights]) -> Weights {
  claim every must_lose: Bool {
    result.of(must_lose) == parts.sum(part => part.of(must_lose))
  }

  var total = Weights {}
  for part in parts {
    total = Weights {
      counted: total.counted.add(part.counted),
      losing: total.losing.add(part.losing),
    }
  }

  total
}

fn Weights.times(self, factor: Nat) -> Weights {
  claim every must_lose: Bool { result.of(must_lose) == factor.value() * @of(must_lose) }

  Weights { counted: @counted.mul(factor), losing: @losing.mul(factor) }
}

type Site {
  placement: read Placement,
  merged: Placement,  // the same, but quicker to count
  assessment: read Assessment,
  chances: Chances,
  limit: Size,
}
  claim @merged.disk_names == @placement.disk_names
    and lose_alike(@merged.pieces, @placement.pieces)
  claim @assessment.describes(@placement, @limit)

spec fn Site.given_dead(self, must_lose: Bool, dead_racks: [Int]) -> Int {
  outcomes.given_dead(@placement, @chances, @limit, must_lose, dead_racks)
}

fn range(placement: Placement, assessment: Assessment, chances: Chances, limit: Size) -> Range {
  proved require assessment.describes(placement, limit)
  claim result.describes(placement, chances, limit)

  site = Site { placement, merged: placement.with_pieces_merged(), assessment, chances, limit }
  rows = List.filled_by(min(limit, placement.racks.size) + 1, dead => site.row(dead))
  total = sum(rows)
  prove every must_lose: Bool {
    total.of(must_lose) == range_list(0, rows.size)
      .sum(dead => outcomes.in_row(placement, chances, limit, must_lose, dead))
  } by {
    sum_by_position(
      rows,
      must_lose,
      dead => outcomes.in_row(placement, chances, limit, must_lose, dead),
    )
  }

  proof outcomes.rows_add_up(placement, chances, limit)
  prove every dead, row in rows {
    row.of(true) == counted_loss_with(placement, chances, limit, dead)
  } by {
    outcomes.row_is_counted_loss(placement, chances, limit, dead)
  }

  denominator = chances.certainty(placement.disk_names.size, placement.racks.size)
  uncounted = denominator.checked_sub(total.counted) else panic("no outcome is counted twice")
  Range {
    by_dead_racks: rows.map(row => Fraction { numerator: row.losing, denominator }),
    uncounted: Fraction { numerator: uncounted, denominator },
    at_least: Fraction { numerator: total.losing, denominator },
    at_most: Fraction { numerator: total.losing.add(uncounted), denominator },
  }
}

// Weighs the outcomes that have this many dead racks.
fn Site.row(self, dead_count: Size) -> Weights {
  require dead_count <= @limit
  claim every must_lose: Bool {
    result.of(must_lose) == outcomes.in_row(@placement, @chances, @limit, must_lose, dead_count)
  }

  each_set = @chances.rack.of_just(dead_count, @placement.racks.size)

  // If racks never fail, there's no need to go through their sets, however many there are.
  if each_set.is_zero() { Weights {} } else { @with_more_dead([], 0, dead_count).times(each_set) }
}

// Adds up the ways for `more` of the racks from `first` on to join those that are dead.
fn Site.with_more_dead(self, dead_racks: [Size], first: Size, more: Size) -> Weights {
  require dead_racks.size + more <= @limit
  claim every must_lose: Bool {
    result.of(must_lose) == @with_each_choice(must_lose, dead_racks, first, more)
  }

  proof no_more_to_choose(self, dead_racks, first)
  if more == 0 { return @with_dead(dead_racks) }
  by_next = parallel.filled_by(@placement.racks.size - first - more + 1, skipped => {
    next = first + skipped
    @with_more_dead(dead_racks + [next], next + 1, more - 1)
  })

  prove every at, part in by_next {
    every must_lose: Bool {
      part.of(must_lose)
        == @with_each_choice(must_lose, dead_racks + [first + at], first + at + 1, more - 1)
    }
  }

  prove every must_lose: Bool {
    by_next.sum(part => part.of(must_lose)) == @with_each_choice(must_lose, dead_racks, first, more)
  } by {
    by_next_rack(self, must_lose, dead_racks, first, more, by_next)
  }

  sum(by_next)
}

// Weighs what the disks may do, given that just these racks are dead.
fn Site.with_dead(self, dead_racks: [Size]) -> Weights {
  require dead_racks.size <= @limit
  claim every must_lose: Bool { result.of(must_lose) == @given_dead(must_lose, dead_racks) }

  dead = @disks_of(dead_racks)
  remains = Remains(@merged, dead, @limit - dead_racks.size)
  others = remains.disks.size
  losing = @losing(dead_racks, remains)
  by_failures = List.filled_by(remains.most_failures + 1, failed => {
    counts = Weights { counted: remains.combinations[failed], losing: losing[failed] }
    counts.times(@chances.disk.of_just(failed, others))
  })

  prove every must_lose: Bool {
    power(@chances.disk.total.value(), @placement.disk_names.size - others)
        * by_failures.sum(part => part.of(must_lose))
      == @given_dead(must_lose, dead_racks)
  } by {
    // Every combination of k disks is equally likely, so each part is one weight times a count.
    prove every k, part in by_failures {
      part.of(must_lose)
        == @chances.disk.weight(k, others)
          * outcomes.combinations_that_count(@placement, must_lose, dead, k)
    } by {
      choices.number_of_choices(@placement.disks_outside(dead), k)
    }

    sum_by_position(
      by_failures,
      must_lose,
      k => @chances.disk.weight(k, others)
        * outcomes.combinations_that_count(@placement, must_lose, dead, k),
    )
    outcomes.given_dead_by_counts(@placement, @chances, @limit, must_lose, dead_racks)
  }

  // It makes no difference what a dead rack's own disks did.
  sum(by_failures).times(@chances.disk.total.pow(@placement.disk_names.size - others))
}

fn Site.disks_of(self, racks: [Size]) -> List<Disk> {
  claim result == outcomes.disks_of(@placement, racks)

  racks.flat_map(rack => @placement.racks[rack].disks)
}

// Returns the losing combinations of what remains beside these racks. It may go on to more
// failures.
fn Site.losing(self, dead_racks: [Size], remains: Remains) -> List<Nat> {
  proved require remains.placement == @merged
  proved require remains.dead == outcomes.disks_of(@placement, dead_racks)
  claim every k, count in result { count.value() == @placement.losing(remains.dead, k) }

  // The tables have the slowest counts already.
  match dead_racks {
    [] => @assessment.no_rack.rows.map(row => row.losing)
    [rack] => @assessment.each_rack[rack].rows.map(row => row.losing)
    else => counting.count_losing(remains)
  }
}
