// Works out what a placement risks, for each number of failed disks.
import big { Nat }
import parallel
import ./choices { binomial, choices, has_no_repeats }
import ./exposure { Exposure, are_on, losing, some_exposure_lost, survives_each_choice }
import ./fraction { Fraction }
import ./pascal
import ./placement {
  Disk, Piece, Outage, Placement, Rack, any_lost, lose_alike, name_outage, numbered, size_lost,
}
import ./pools
import ./shape { Shape }
import ./thinning
import ./witness { Loss, is_safe_below }

part proofs/risk

// The combinations of one number of failed disks. In a list of rows, that number is the index.
pub data Row {
  combinations: Nat,
  losing: Nat,       // those that lose at least one piece
  amount_lost: Nat,  // the size of what each one loses, added up over all of them
}

pub fn Row.chance(self) -> Fraction {
  claim result.numerator == @losing and result.denominator == @combinations

  Fraction { numerator: @losing, denominator: @combinations }
}

pub fn Row.expected_loss(self) -> Fraction {
  claim result.numerator == @amount_lost and result.denominator == @combinations

  Fraction { numerator: @amount_lost, denominator: @combinations }
}

// The risk with one dead rack, or with none. There's a row for each number of failed disks from 0
// to the limit, or until the disks run out. They're the disks outside the dead rack.
pub data Scenario { rows: List<Row>, warning: Loss? }

pub data Assessment {
  no_rack: Scenario,
  each_rack: List<Scenario>,  // in the order of the placement's racks
  any_rack: List<Row>,        // their totals, so a combination is a rack and a set of other disks
}

// The rows are all there, and are what trying every combination would give.
pub spec fn are_rows_of(rows: [Row], placement: Placement, dead: [Int], limit: Int) -> Bool {
  rows.size == min(limit, placement.disks_outside(dead).size) + 1 and every k, row in rows {
    row.combinations.value() == placement.combinations(dead, k).size
      and row.losing.value() == placement.losing(dead, k)
      and row.amount_lost.value() == placement.amount_lost(dead, k)
  }
}

// A warning is a real loss by the fewest disks, and is left out only if the limit is safe.
pub spec fn is_warning_of(warning: Loss?, placement: Placement, dead: [Disk], limit: Int) -> Bool {
  loss = warning else return is_safe_below(placement, dead, limit + 1)
  loss.failed.size <= limit
    and loss.is_real(placement, dead)
    and is_safe_below(placement, dead, loss.failed.size)
}

pub spec fn Scenario.describes(self, placement: Placement, dead: [Disk], limit: Int) -> Bool {
  are_rows_of(@rows, placement, dead, limit) and is_warning_of(@warning, placement, dead, limit)
}

// There's a row if some rack leaves that many disks, and each is the sum over all the racks.
pub spec fn are_rack_totals(rows: [Row], placement: Placement, limit: Int) -> Bool {
  racks = placement.racks
  rows.size <= limit + 1
    and (every k in 0..limit + 1 {
      (k < rows.size) == racks.any(rack => k <= placement.disks_outside(rack.disks).size)
    })
    and every k, row in rows {
      row.combinations.value() == racks.sum(rack => placement.combinations(rack.disks, k).size)
        and row.losing.value() == racks.sum(rack => placement.losing(rack.disks, k))
        and row.amount_lost.value() == racks.sum(rack => placement.amount_lost(rack.disks, k))
    }
}

pub spec fn Assessment.describes(self, placement: Placement, limit: Int) -> Bool {
  @no_rack.describes(placement, [], limit)
    and @each_rack.size == placement.racks.size
    and (every i, rack in placement.racks { @each_rack[i].describes(placement, rack.disks, limit) })
    and are_rack_totals(@any_rack, placement, limit)
}

pub fn assess(placement: Placement, limit: Size) -> Assessment {
  claim result.describes(placement, limit)

  merged = placement.with_pieces_merged()
  no_disks = List<Disk>()
  dead_sets = [no_disks] + placement.racks.map(rack => rack.disks)
  var each_rack = parallel.map(dead_sets, dead => scenario(placement, merged, dead, limit))
  prove every i, dead in dead_sets { each_rack[i].describes(placement, dead, limit) }
  no_rack = each_rack.remove(0)
  prove every i, rack in placement.racks {
    dead_sets[i + 1] == rack.disks and each_rack[i].describes(placement, rack.disks, limit)
  }

  any_rack = totals(each_rack)
  proof totals_are_over_racks(any_rack, each_rack, placement, limit)
  Assessment { no_rack, any_rack, each_rack }
}

// The merged placement is quicker to count, but a warning has to name the real pieces.
fn scenario(placement: Placement, merged: Placement, dead: [Disk], limit: Size) -> Scenario {
  proved require merged.disk_names == placement.disk_names
    and lose_alike(merged.pieces, placement.pieces)
  claim result.describes(placement, dead, limit)

  rows = rows_with_dead(merged, dead, limit)
  proof merged_rows_are_the_same(rows, merged, placement, dead, limit)
  smallest = witness.smallest_loss(placement, dead)
  warning = if smallest is some(loss) and loss.failed.size <= limit { smallest } else { none }

  // The counts and the warning are found in unrelated ways, so each checks the other.
  if rows.find_where(row => not row.losing.is_zero()) != warning.map(loss => loss.failed.size) {
    panic("the counts and the warning disagree about the fewest disks that lose data")
  }

  Scenario { rows, warning }
}

fn rows_with_dead(placement: Placement, dead: [Disk], limit: Size) -> List<Row> {
  claim are_rows_of(result, placement, dead, limit)

  disks = numbered(placement.disk_names.size).filter(disk => not dead.has(disk))
  prove disks == placement.disks_outside(dead)
  proof disks_outside_differ(placement, dead)
  most_failures = min(limit, disks.size)
  combinations = pascal.combinations(disks.size, most_failures)
  lookup = DeadDisks(dead, placement.disk_names.size)
  var exposures = List<Exposure>(), size_by_shape = Map<Shape, Nat>()
  var is_already_lost = false, size_already_lost = Nat.zero()
  for at, piece in placement.pieces {
    spec done = placement.pieces[..at]

    invariant are_on(exposures, disks)
    invariant every shape, _ in size_by_shape { shape.fragments.size <= disks.size }
    invariant every outage: Outage {
      any_lost(done, dead, outage.failed)
        == (is_already_lost or some_exposure_lost(exposures, outage.failed))
    }

    invariant every k in 0..most_failures + 1 {
      amount_by_pieces(done, dead, disks, k)
        == size_already_lost.value() * choices(disks, k).size
          + amount_by_shapes(size_by_shape.entry_list(), disks.size, k)
    }

    if exposure_of(piece, lookup) is some(exposure) {
      shape = Shape.of(exposure)
      prove are_on([exposure], disks) and shape.counts_like(exposure, disks)
      prove every k in 0..most_failures + 1 {
        times_lost(piece, dead, disks, k) == shape.losing(disks.size, k)
      } by {
        exposure_counts_alike(piece, dead, exposure, disks, k)
      }

      add_size(edit size_by_shape, shape, piece.size)
      exposures.push(exposure)
    } else {
      prove every k in 0..most_failures + 1 {
        times_lost(piece, dead, disks, k) == choices(disks, k).size
      } by {
        always_lost(piece, dead, disks, k)
      }

      is_already_lost = true
      size_already_lost = size_already_lost.add(piece.size)
    }
  }

  prove every k in 0..most_failures + 1 { combinations[k].value() == choices(disks, k).size } by {
    choices.number_of_choices(disks, k)
  }

  prove every k in 0..most_failures + 1 {
    placement.losing(dead, k)
      == if is_already_lost { choices(disks, k).size } else { losing(exposures, disks, k) }
  } by {
    exposures_count_alike(placement, dead, is_already_lost, exposures, k)
  }

  prove every k in 0..most_failures + 1 {
    placement.amount_lost(dead, k) == amount_by_pieces(placement.pieces, dead, disks, k)
  } by {
    amounts_add_up(placement.pieces, dead, disks, k)
  }

  counts = if is_already_lost {
    copy combinations
  } else {
    count_losing(exposures, disks, most_failures)
  }

  amounts = amounts_lost(size_by_shape, disks.size, most_failures)
  List.filled_by(most_failures + 1, k => Row {
    combinations: combinations[k],
    losing: counts[k],
    amount_lost: amounts[k].add(size_already_lost.mul(combinations[k])),
  })
}

// Returns just the losing counts of those rows. It's run for each set of dead racks, so it stops
// early where it can, and leaves out the pieces that so few failures can't lose.
pub fn losing_with_dead(placement: Placement, dead: [Disk], limit: Size) -> List<Nat> {
  claim result.size == min(limit, placement.disks_outside(dead).size) + 1
  claim every k, count in result { count.value() == placement.losing(dead, k) }

  disks = numbered(placement.disk_names.size).filter(disk => not dead.has(disk))
  prove disks == placement.disks_outside(dead)
  proof disks_outside_differ(placement, dead)
  most_failures = min(limit, disks.size)
  lookup = DeadDisks(dead, placement.disk_names.size)
  if placement.pieces.any(piece => lookup.lose(piece)) {
    prove every k in 0..most_failures + 1 {
      placement.losing(dead, k) == binomial(disks.size, k)
    } by {
      all_combinations_lose(placement, dead, k)
    }

    return pascal.combinations(disks.size, most_failures)
  }

  proof choices.choices_at_the_ends(disks, 0)
  if most_failures == 0 { return [Nat.zero()] }

  var exposures = List<Exposure>()
  for at, piece in placement.pieces {
    // The pieces that are left out make no difference to any combination within the limit.
    invariant every k in 0..most_failures + 1 {
      lose_together(placement.pieces[..at], dead, exposures, disks, k)
    }

    exposure = exposure_of(piece, lookup) else panic("no piece is lost yet")
    spec (before, left) = (exposures, exposure)
    if exposure.may_be_lost(most_failures) { exposures.push(exposure) }
    prove every k in 0..most_failures + 1 {
      lose_together(placement.pieces[..at] + [piece], dead, exposures, disks, k)
    } by {
      one_more_exposure(
        placement.pieces[..at],
        piece,
        dead,
        before,
        left,
        exposures,
        disks,
        k,
        most_failures,
      )
    }
  }

  count_losing(exposures, disks, most_failures)
}

fn count_losing(take exposures: List<Exposure>, disks: [Disk], limit: Size) -> List<Nat> {
  proved require has_no_repeats(disks) and are_on(exposures, disks)
  claim result.size == limit + 1
  claim every k, count in result { count.value() == losing(old exposures, disks, k) }

  kept = thinning.thin(exposures, limit)
  prove every k in 0..limit + 1 { losing(kept, disks, k) == losing(old exposures, disks, k) } by {
    thinning.same_counts(kept, old exposures, disks, k)
  }

  pools.count_by_pools(kept, disks, limit)
}

fn add_size(edit size_by_shape: Map<Shape, Nat>, shape: Shape, size: Nat) {
  claim every other, _ in size_by_shape { other == shape or (old size_by_shape).has(other) }
  claim every disk_count: Size {
    every k: Size {
      amount_by_shapes(size_by_shape.entry_list(), disk_count, k)
        == amount_by_shapes((old size_by_shape).entry_list(), disk_count, k)
          + size.value() * shape.losing(disk_count, k)
    }
  }

  edit total = size_by_shape.get_or_insert(shape, Nat.zero())
  total = total.add(size)
}

// Unlike chances, amounts do add up across pieces. So each piece contributes its size once for
// every combination that loses it, whatever else that combination loses.
fn amounts_lost(size_by_shape: Map<Shape, Nat>, disk_count: Size, limit: Size) -> List<Nat> {
  proved require limit <= disk_count
  proved require every shape, _ in size_by_shape { shape.fragments.size <= disk_count }
  claim result.size == limit + 1
  claim every k, amount in result {
    amount.value() == amount_by_shapes(size_by_shape.entry_list(), disk_count, k)
  }

  var amounts = List.filled(limit + 1, Nat.zero())
  entries = size_by_shape.entry_list()
  for at, entry in entries {
    invariant every k, amount in amounts {
      amount.value() == amount_by_shapes(entries[..at], disk_count, k)
    }

    counts = entry.key.count_for_one_piece(disk_count, limit)
    amounts = List.filled_by(limit + 1, k => amounts[k].add(entry.value.mul(counts[k])))
  }

  amounts
}

// Every fragment is looked up for each set of dead racks, so the dead disks are put in a table.
type DeadDisks { disks: [Disk], is_dead: List<Bool> }
  claim every disk, is_dead in @is_dead { is_dead == @disks.has(disk) }

fn DeadDisks.new(disks: [Disk], disk_count: Size) -> DeadDisks {
  DeadDisks { disks, is_dead: List.filled_by(disk_count, disk => disks.has(disk)) }
}

fn DeadDisks.lose(self, piece: Piece) -> Bool {
  proved require every disk in piece.disks { disk < @is_dead.size }
  claim result == piece.has_too_few(@disks, [])

  piece.disks.count(disk => not @is_dead[disk]) < piece.needs
}

// Returns what's left of a piece without the dead disks, or none if they lose it by themselves.
fn exposure_of(piece: Piece, lookup: DeadDisks) -> Exposure? {
  spec dead = lookup.disks

  proved require every disk in piece.disks { disk < lookup.is_dead.size }
  claim (result is none) == piece.has_too_few(dead, [])
  claim if result is some(left) {
    every disk in left.disks { piece.disks.has(disk) and not dead.has(disk) }
  }

  claim every outage: Outage {
    piece.has_too_few(dead, outage.failed)
      == if result is some(left) { left.is_lost(outage.failed) } else { true }
  }

  disks = piece.disks.filter(disk => not lookup.is_dead[disk])
  prove every outage: Outage {
    piece.disks.count(disk => not dead.has(disk) and not outage.failed.has(disk))
      == disks.size - disks.count(disk => outage.failed.has(disk))
  }

  Exposure { spare: try Size.of(disks.size - piece.needs), disks }
}

// A larger rack leaves fewer disks to fail, so it may have fewer rows.
fn totals(scenarios: [Scenario]) -> List<Row> {
  claim are_totals(result, scenarios)

  var sums = List<Row>()
  for at, each_scenario in scenarios {
    spec before = sums
    for failures, row in each_scenario.rows {
      invariant sums.size == max(before.size, failures)
      invariant every k in failures..before.size { sums[k] == before[k] }
      invariant every k in 0..failures {
        numbers_at(sums, k) == numbers_at(before, k).plus(numbers_at(each_scenario.rows, k))
      }

      if failures < sums.size { sums[failures] = sums[failures].plus(row) } else { sums.push(row) }
    }

    proof one_more_scenario(before, sums, scenarios[..at], each_scenario)
  }

  sums
}

fn Row.plus(self, other: Row) -> Row {
  Row {
    combinations: @combinations.add(other.combinations),
    losing: @losing.add(other.losing),
    amount_lost: @amount_lost.add(other.amount_lost),
  }
}
