// What --one-in changes in a report, and what it leaves alone.
import server/scenarios { CommandResult, run_command, write_file }
import ../chance_model { counted_loss, weight_of }
import ../main { with_tool }
import ../one_in_model
import ./maps { single }
import ./overall_chance { added_by }
import ./printed { cells_of, chances_in, read_back, without_chances }

const four_pieces = """
  rack a holds a1 a2 a3 a4
  rack b holds b1 b2 b3 b4
  rack c holds c1 c2 c3 c4
  piece mail size 200 needs 1 on a1 b1 c1
  piece photos size 500 needs 1 on a2 b2 c2
  piece video size 900 needs 1 on a3 b3 c3
  piece logs size 50 needs 1 on a4 b4 c4
  """

test "--one-in rewrites the chances of the tables, and of the overall chance" with scenarios {
  tables = """
    copies.map: 12 disks in 3 racks, 4 pieces of total size 1650

    No dead rack
    failed  combinations  losing  chance of loss  expected amount lost
         0             1       0  0               0
         1            12       0  0               0
         2            66       0  0               0
         3           220       4  1 in 55         15/2 = 7.5

    Any one rack dead, and failed disks in the others
    failed  combinations  losing  chance of loss  expected amount lost
         0             3       0  0               0
         1            24       0  0               0
         2            84      12  1 in 7          825/14 = 58.92...
         3           168      72  1 in 2          2475/14 = 176.7...

    Warning: losing 3 disks (a1 b1 c1) destroys 1 piece (mail)
    Warning: losing rack a and 2 disks (b1 c1) destroys 1 piece (mail)
    Warning: losing rack b and 2 disks (a1 c1) destroys 1 piece (mail)
    Warning: losing rack c and 2 disks (a1 b1) destroys 1 piece (mail)

    """
  added = """
    If each disk fails with a chance of 0.005479...%, and each rack with 0.01%
    dead racks  chance of loss
             0  1 in 1,520,000,000,000
             1  1 in 278,000,000,000
             2  1 in 152,000,000,000
             3  1 in 1,000,000,000,000
    Not counted: more than 3 failures, with a chance of 1 in 129,000,000,000,000
    Chance of loss: at least 1 in 84,600,000,000, at most 1 in 84,400,000,000
    Expected amount lost: 0.000000006119...
    Most at risk: 4 pieces (mail photos video ...), with a chance of 1 in 270,000,000,000

    """
  with_tool(() => {
    write_file("copies.map", four_pieces)
    expect run_command("copies.map --up-to 3 --one-in") == CommandResult { stdout: tables }
    expect run_command("copies.map --up-to 3 --disk-chance 1/18250 --rack-chance 0.01% --one-in")
      == CommandResult { stdout: "{tables}\n{added}" }
  })
}

test "--one-in rewrites each rack's table, and a certainty is 1 in 1" with scenarios {
  single_map = """
    rack a holds a1 a2 a3 a4 a5
    piece logs size 10 needs 1 on a1
    piece tmp size 5 needs 1 on a2
    piece mail size 40 needs 1 on a3 a4
    """
  expected = """
    single.map: 5 disks in 1 rack, 3 pieces of total size 55
    Note: no piece is on 1 disk (a5).

    No dead rack
    failed  combinations  losing  chance of loss  expected amount lost
         0             1       0  0               0
         1             5       2  1 in 3          3

    Any one rack dead, and failed disks in the others
    failed  combinations  losing  chance of loss  expected amount lost
         0             1       1  1 in 1          55

    Rack a dead, and failed disks in the others
    failed  combinations  losing  chance of loss  expected amount lost
         0             1       1  1 in 1          55

    Warning: losing 1 disk (a1) destroys 1 piece (logs)
    Warning: losing rack a destroys 3 pieces (logs tmp mail)

    """
  with_tool(() => {
    write_file("single.map", single_map)
    expect run_command("single.map --up-to 1 --each-rack --one-in")
      == CommandResult { stdout: expected }
  })
}

test "with --one-in, a range may start at 0" with scenarios {
  wide_map = """
    rack a holds a1 a2
    rack b holds b1 b2
    rack c holds c1 c2
    rack d holds d1 d2
    piece video size 900 needs 4 on a1 a2 b1 b2 c1 c2 d1 d2
    """
  expected = """
    wide.map: 8 disks in 4 racks, 1 piece of total size 900

    No dead rack
    failed  combinations  losing  chance of loss  expected amount lost
         0             1       0  0               0
         1             8       0  0               0

    Any one rack dead, and failed disks in the others
    failed  combinations  losing  chance of loss  expected amount lost
         0             4       0  0               0
         1            24       0  0               0

    No warnings: none of these combinations loses data.

    If each disk fails with a chance of 0.1%, and each rack with 0.01%
    dead racks  chance of loss
             0  0
             1  0
    Not counted: more than 1 failure, with a chance of 1 in 33,000
    Chance of loss: at least 0, at most 1 in 32,900
    Expected amount lost: 0.0000002264...
    Most at risk: 1 piece (video), with a chance of 1 in 3,970,000,000

    """
  with_tool(() => {
    write_file("wide.map", wide_map)
    expect run_command("wide.map --up-to 1 --disk-chance 0.001 --rack-chance 0.0001 --one-in")
      == CommandResult { stdout: expected }
  })
}

test "with --one-in, a half goes up, and the range's ends are rounded apart" with scenarios {
  mirror_map = """
    rack a holds a1
    rack b holds b1
    piece mail size 200 needs 1 on a1 b1
    """
  expected = """
    mirror.map: 2 disks in 2 racks, 1 piece of total size 200

    No dead rack
    failed  combinations  losing  chance of loss  expected amount lost
         0             1       0  0               0
         1             2       0  0               0
         2             1       1  1 in 1          200

    Any one rack dead, and failed disks in the others
    failed  combinations  losing  chance of loss  expected amount lost
         0             2       0  0               0
         1             2       2  1 in 1          200

    Warning: losing 2 disks (a1 b1) destroys 1 piece (mail)
    Warning: losing rack a and 1 disk (b1) destroys 1 piece (mail)
    Warning: losing rack b and 1 disk (a1) destroys 1 piece (mail)

    If each disk fails with a chance of 2.857...%, and each rack with 0%
    dead racks  chance of loss
             0  1 in 1,230
             1  0
             2  0
    Not counted: more than 4 failures, with a chance of 0
    Chance of loss: at least 1 in 1,230, at most 1 in 1,220
    Expected amount lost: 0.1632...
    Most at risk: 1 piece (mail), with a chance of 1 in 1,230

    """
  with_tool(() => {
    write_file("mirror.map", mirror_map)
    expect run_command("mirror.map --disk-chance 1/35 --one-in")
      == CommandResult { stdout: expected }
  })
}

test "with --one-in, rounding up may add a digit" with scenarios {
  lone_map = """
    rack a holds a1
    piece logs size 10 needs 1 on a1
    """
  expected = """
    lone.map: 1 disk in 1 rack, 1 piece of total size 10

    No dead rack
    failed  combinations  losing  chance of loss  expected amount lost
         0             1       0  0               0
         1             1       1  1 in 1          10

    Any one rack dead, and failed disks in the others
    failed  combinations  losing  chance of loss  expected amount lost
         0             1       1  1 in 1          10

    Warning: losing 1 disk (a1) destroys 1 piece (logs)
    Warning: losing rack a destroys 1 piece (logs)

    If each disk fails with a chance of 0%, and each rack with 0.01000...%
    dead racks  chance of loss
             0  0
             1  1 in 10,000
    Not counted: more than 4 failures, with a chance of 0
    Chance of loss: at least 1 in 10,000, at most 1 in 9,990
    Expected amount lost: 0.001000...
    Most at risk: 1 piece (logs), with a chance of 1 in 10,000

    """
  with_tool(() => {
    write_file("lone.map", lone_map)
    expect run_command("lone.map --rack-chance 1/9996 --one-in")
      == CommandResult { stdout: expected }
  })
}

test "--one-in rewrites both maps' reports, and leaves their comparison alone" with scenarios {
  two_map = """
    rack a holds a1 a2 a3
    rack b holds b1 b2 b3
    rack c holds c1 c2 c3
    piece mail size 200 needs 1 on a1 b1
    piece photos size 500 needs 1 on b2 c2
    """
  three_map = """
    rack a holds a1 a2 a3
    rack b holds b1 b2 b3
    rack c holds c1 c2 c3
    piece mail size 200 needs 1 on a1 b1 b3
    piece photos size 500 needs 1 on a2 c2 c3
    """
  expected = """
    two.map: 9 disks in 3 racks, 2 pieces of total size 700
    Note: no piece is on 5 disks (a2 a3 b3 c1 c3).

    No dead rack
    failed  combinations  losing  chance of loss  expected amount lost
         0             1       0  0               0
         1             9       0  0               0
         2            36       2  1 in 18         175/9 = 19.44...

    Any one rack dead, and failed disks in the others
    failed  combinations  losing  chance of loss  expected amount lost
         0             3       0  0               0
         1            18       4  1 in 5          700/9 = 77.77...
         2            45      21  1 in 2          1540/9 = 171.1...

    Warning: losing 2 disks (a1 b1) destroys 1 piece (mail)
    Warning: losing rack a and 1 disk (b1) destroys 1 piece (mail)
    Warning: losing rack b and 1 disk (a1) destroys 1 piece (mail)
    Warning: losing rack c and 1 disk (b2) destroys 1 piece (photos)

    If each disk fails with a chance of 0.1%, and each rack with 0.2%
    dead racks  chance of loss
             0  1 in 507,000
             1  1 in 126,000
             2  1 in 126,000
    Not counted: more than 2 failures, with a chance of 1 in 4,620,000
    Chance of loss: at least 1 in 56,000, at most 1 in 55,300
    Expected amount lost: 0.006291...
    Most at risk: 2 pieces (mail photos), with a chance of 1 in 111,000

    three.map: 9 disks in 3 racks, 2 pieces of total size 700
    Note: no piece is on 3 disks (a3 b2 c1).

    No dead rack
    failed  combinations  losing  chance of loss  expected amount lost
         0             1       0  0               0
         1             9       0  0               0
         2            36       0  0               0

    Any one rack dead, and failed disks in the others
    failed  combinations  losing  chance of loss  expected amount lost
         0             3       0  0               0
         1            18       2  1 in 9          350/9 = 38.88...
         2            45      12  1 in 4          280/3 = 93.33...

    Warning: losing rack a and 2 disks (b1 b3) destroys 1 piece (mail)
    Warning: losing rack b and 1 disk (a1) destroys 1 piece (mail)
    Warning: losing rack c and 1 disk (a2) destroys 1 piece (photos)

    If each disk fails with a chance of 0.1%, and each rack with 0.2%
    dead racks  chance of loss
             0  0
             1  1 in 252,000
             2  1 in 126,000
    Not counted: more than 2 failures, with a chance of 1 in 4,620,000
    Chance of loss: at least 1 in 83,900, at most 1 in 82,300
    Expected amount lost: 0.004199...
    Most at risk: 2 pieces (mail photos), with a chance of 1 in 167,000

    Combinations that lose data
    failure             two.map  three.map  better
    0 disks                   0          0  tie
    1 disk                    0          0  tie
    a rack                    0          0  tie
    2 disks                   2          0  three.map
    a rack and 1 disk         4          2  three.map
    a rack and 2 disks       21         12  three.map

    Better: three.map, with 0 against 2 for the failure of 2 disks.
    Safer at these chances: three.map.

    """
  with_tool(() => {
    write_file("two.map", two_map)
    write_file("three.map", three_map)
    options = "--up-to 2 --disk-chance 0.001 --rack-chance 0.002 --one-in"
    expect run_command("two.map three.map {options}") == CommandResult { stdout: expected }
  })
}

test "with --one-in, a risk that would read as 1 in 1 is written as it is without" with scenarios {
  site = """
    rack a holds a1 a2 a3 a4
    piece p size 4 needs 3 on a1 a2 a3
    """
  grid = """
    failed  combinations  losing  chance of loss  expected amount lost
         0             1       0  0               0
         1             4       3  3/4 = 75%       3
         2             6       6  1 in 1          4
    """
  likely = """
    If each disk fails with a chance of 50%, and each rack with 0%
    dead racks  chance of loss
             0  87.5%
             1  0
    Not counted: more than 4 failures, with a chance of 0
    Chance of loss: at least 1 in 2, at most 87.5%
    Expected amount lost: 3.5
    Most at risk: 1 piece (p), with a chance of 87.5%

    """
  with_tool(() => {
    expect added_by("--disk-chance 0.5", site, "--one-in") == likely
    expect run_command("site.map --one-in").stdout.contains(grid)
    expect added_by("--disk-chance 0.5", site, "--one-in -n 0")
      .contains("with a chance of 93.75%\nChance of loss: at least 0, at most 93.75%\n")
    expect added_by("--rack-chance 5/9", site, "--one-in")
      .contains("\nChance of loss: at least 1 in 2, at most 55.55...%\n")
    expect added_by("--rack-chance 1", site, "--one-in")
      .contains("\nChance of loss: at least 1 in 1, at most 1 in 1\n")
  })
}

test "with --one-in, one end of a range may keep its percentage" with scenarios {
  wide = single + "piece r size 1 needs 1 on b1\n"
  expected = """
    Not counted: more than 1 failure, with a chance of 1 in 4
    Chance of loss: at least 1 in 4, at most 57.81...%
    Expected amount lost: 0.75
    Most at risk: 3 pieces (p q r), with a chance of 1 in 4

    """
  with_tool(() => {
    write_file("wide.map", wide)
    report = run_command("wide.map --up-to 1 --disk-chance 1/4 --one-in").stdout
    expect report.ends_with(expected) and report.contains(" 3  3/4 = 75% ")
  })
}

test "--one-in changes nothing but the chances, and the tables' are the model's" (seed: u64)
    with scenarios {
  set_time_limit(120s)
  (one, rates) = (chance_model.random_world(seed), chance_model.random_rates(seed))
  chances = rates.as_options()
  maps = if seed % 3 == 0 { "one" } else { "one two" }
  command = "{maps} -n {seed % 7} --each-rack" + if seed % 5 == 0 { "" } else { " {chances}" }
  with_tool(() => {
    write_file("one", one.map_text())
    write_file("two", one.with_pieces_moved(1).map_text())
    (plain, run) = (run_command(command).stdout, run_command("{command} --one-in"))
    expect run.exit_code == 0 and without_chances(run.stdout) == without_chances(plain)

    for at, line in plain.lines() {
      [_, combinations, losing, chance, _] = cells_of(line) else continue
      (some(top), some(bottom)) = (losing.to_int(), combinations.to_int()) else continue
      expected = one_in_model.written(top, bottom, one_in_model.nearest) else chance
      expect cells_of(run.stdout.lines()[at])[3] == expected
    }
  })
}

test "with --one-in, the overall chances are the model's, and the printed range holds the true one" (
  seed: u64,
) with scenarios {
  set_time_limit(120s)
  (world, rates) = (chance_model.random_world(seed), chance_model.random_rates(seed))
  (all, limit) = (chance_model.outcomes(world, rates), Int(seed % 9))
  (whole, truth) = (weight_of(all, _ => true), weight_of(all, each => each.loses()))
  (counted, uncounted) = (counted_loss(all, limit), weight_of(all, each => each.failures > limit))
  highest = List.filled_by(world.pieces.size, at => weight_of(all, each => each.lost.has(at))).max()

  var expected = List<Text?>()
  for dead in 0..=min(limit, world.rack_count) {
    row = counted_loss(all.filter(each => each.dead_racks == dead), limit)
    expected.push(one_in_model.written(row, whole, one_in_model.nearest))
  }

  expected.push(one_in_model.written(uncounted, whole, one_in_model.nearest))
  range_at = expected.size
  expected.push(one_in_model.written(counted, whole, one_in_model.up))
  expected.push(one_in_model.written(counted + uncounted, whole, one_in_model.down))
  if highest is some(chance) and chance > 0 {
    expected.push(one_in_model.written(chance, whole, one_in_model.nearest))
  }

  chances = rates.as_options()
  with_tool(() => {
    plain = chances_in(added_by(chances, world.map_text(), "-n {limit}"))
    found = chances_in(added_by(chances, world.map_text(), "-n {limit} --one-in"))
    expect found == List.filled_by(expected.size, at => expected[at] else plain[at])

    ((low, _, low_of), (_, high, high_of)) =
      (read_back(found[range_at]), read_back(found[range_at + 1]))
    expect i128(low) * whole <= i128(truth) * low_of and i128(truth) * high_of <= i128(high) * whole
  })
}
