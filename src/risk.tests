import random
import ./map_file
import ./model { Tally }

fn small(number: Nat) -> Int {
  number.to_integer().to_int() else panic("the world is small")
}

fn tallies(rows: [Row]) -> List<Tally> {
  rows.map(row => Tally {
    combinations: small(row.combinations),
    losing: small(row.losing),
    amount_lost: small(row.amount_lost),
  })
}

test "every row agrees with the model" (seed: u64) {
  world = model.random_world(seed)
  limit = Int(seed % 10)
  assessment = assess(map_file.parse(world.map_text()), limit)
  expect tallies(assessment.no_rack.rows) == world.tallies([none], limit)
  expect tallies(assessment.any_rack) == world.tallies(world.every_rack(), limit)
  expect assessment.each_rack.map(rack => tallies(rack.rows))
    == world.every_rack().map(rack => world.tallies([rack], limit))
}

// At a limit of 2 the site is searched whole, and a dead rack leaves its 60 to 110 disks on either
// side of the 64 that fit in a word. At higher limits it's split into many small pools.
test "every row of a large site agrees with the product of its groups" (seed: u64) {
  set_time_limit(120s)
  site = model.random_site(seed, 60 + Int(seed % 46))
  world = site.as_world()
  limit = 2 + Int(seed % 5)
  assessment = assess(map_file.parse(world.map_text()), limit)
  expect tallies(assessment.no_rack.rows) == site.tallies(none, limit)
  expect assessment.each_rack.map(rack => tallies(rack.rows))
    == world.every_rack().map(rack => site.tallies(rack, limit))
}

// Going through one pool for each way that the others can survive would take far beyond the limit.
test "pools of many pieces are counted quickly, at any limit and in any order" (seed: u64) {
  set_time_limit(30s)
  site = model.random_pools(seed)
  var rng = random.new(seed), world = site.as_world()
  rng.shuffle(edit world.pieces)
  limit = world.rack_of.size - rng.below(world.rack_of.size)
  assessment = assess(map_file.parse(world.map_text()), limit)
  rack = rng.below(world.rack_count)
  expect tallies(assessment.no_rack.rows) == site.tallies(none, limit)
  expect tallies(assessment.each_rack[rack].rows) == site.tallies(rack, limit)
}
