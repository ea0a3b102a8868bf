import ./map_file
import ./model { Stored, World }
import ./risk

// Returns the numbers of the names in a line that start with this letter, as 3 for d3.
fn numbers_named(line: Str, letter: Str) -> List<Int> {
  line
    .replace("(", " ")
    .replace(")", " ")
    .words()
    .filter_map(word => (try word.strip_prefix(letter)).to_int())
}

// Checks the printed warning for one dead rack, or for none, against the model.
fn check_warning(world: World, dead_rack: Int?, limit: Int, report: Str) {
  lines = report.lines()
    .filter(line => line.starts_with("Warning") and numbers_named(line, "r").first() == dead_rack)
  fewest = world.tallies([dead_rack], limit).find_where(tally => tally.losing > 0)
  expect lines.size == Int(fewest is not none)

  for line in lines {
    failed = numbers_named(line, "d")
    lost = world.lost_pieces(dead_rack, failed)
    expect failed.size == fewest and not lost.is_empty()
    expect failed.is_empty() or line.contains(" {failed.size} disk")
    expect numbers_named(line, "p") == lost.first_items(3)
    expect line.contains("destroys {lost.size} piece") and line.contains("...") == (lost.size > 3)
  }
}

test "every risk has a warning, whose disks are the fewest that lose what it says" (seed: u64) {
  world = model.random_world(seed)
  limit = Int(seed % 5)
  placement = map_file.parse(world.map_text())
  report = warnings(placement, risk.assess(placement, limit))
  check_warning(world, none, limit, report)
  for rack in world.every_rack() { check_warning(world, rack, limit, report) }
}

test "a few dozen racks each get their warning, however many disks it takes" {
  disks = List.filled_by(40, disk => disk)
  world = World { rack_count: 40, rack_of: disks, pieces: [Stored { size: 1, needs: 30, disks }] }
  placement = map_file.parse(world.map_text())
  lines = warnings(placement, risk.assess(placement, 11)).lines().map(line => Text(line))
  expect lines.map(line => numbers_named(line, "r").first()) == [none] + world.every_rack()
  for line in lines {
    (dead_rack, failed) = (numbers_named(line, "r").first(), numbers_named(line, "d"))
    expect failed.size == if dead_rack is none { 11 } else { 10 }
    expect line.contains(" {failed.size} disks (") and world.lost_pieces(dead_rack, failed) == [0]
  }
}
