import ./chance { chances_of }
import ./chance_model { Rates, weight_of }
import ./map_file
import ./model { Stored, World }

fn range_of(world: World, disk: Str, rack: Str, limit: Size) -> Range {
  placement = map_file.parse(world.map_text())
  range(placement, risk.assess(placement, limit), chances_of(disk, rack), limit)
}

fn range_at(world: World, rates: Rates, limit: Size) -> Range {
  range_of(world, rates.disk.written(), rates.rack.written(), limit)
}

// Returns the fraction as a number out of `whole`, which it has to be exactly.
fn out_of(whole: Int, fraction: Fraction) -> Int {
  scaled = Fraction { ..fraction, numerator: fraction.numerator.mul(Nat.from_u64(u64(whole))) }
  scaled.exact().to_int() else panic("not a whole number")
}

test "each row, and the chance of what isn't counted, agree with the model" (seed: u64) {
  set_time_limit(120s)
  (world, rates) = (chance_model.random_world(seed), chance_model.random_rates(seed))
  all = chance_model.outcomes(world, rates)
  whole = weight_of(all, _ => true)
  limit = Int(seed % 9)
  found = range_at(world, rates, limit)
  rows = List.filled_by(
    min(limit, world.rack_count) + 1,
    dead => chance_model.counted_loss(all.filter(each => each.dead_racks == dead), limit),
  )
  uncounted = weight_of(all, each => each.failures > limit)
  expect found.by_dead_racks.map(row => out_of(whole, row)) == rows
  expect out_of(whole, found.uncounted) == uncounted
  expect out_of(whole, found.at_least) == rows.sum()
  expect out_of(whole, found.at_most) == rows.sum() + uncounted
}

test "the range closes in on the true chance as the limit rises" (seed: u64) {
  set_time_limit(120s)
  (world, rates) = (chance_model.random_world(seed), chance_model.random_rates(seed))
  all = chance_model.outcomes(world, rates)
  (whole, truth) = (weight_of(all, _ => true), weight_of(all, each => each.loses()))
  var low = 0, high = whole
  for limit in 0..=world.rack_of.size {
    found = range_at(world, rates, limit)
    (at_least, at_most) = (out_of(whole, found.at_least), out_of(whole, found.at_most))
    expect low <= at_least <= truth <= at_most <= high
    (low, high) = (at_least, at_most)
  }

  expect low == high
}

test "the sets of 40 racks aren't tried if racks never fail" {
  disks = List.filled_by(40, disk => disk)
  world = World { rack_count: 40, rack_of: disks, pieces: [Stored { size: 1, needs: 1, disks }] }
  found = range_of(world, "1/2", "0", 40)
  expect found.by_dead_racks.size == 41 and found.at_most.exact() == "1/{1 << 40}"
}
