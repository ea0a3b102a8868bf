// The report on one map: its tables and its warnings.
import server/scenarios { CommandResult, run_command, write_file }
import ../main { with_tool }
import ../model { Tally, lowest_terms }
import ./printed { rows_under }

test "reports on one map" with scenarios {
  expected = """
    across: 4 disks in 2 racks, 2 pieces of total size 15

    No dead rack
    failed  combinations  losing  chance of loss   expected amount lost
         0             1       0  0 = 0%           0
         1             4       0  0 = 0%           0
         2             6       2  1/3 = 33.33...%  5/2 = 2.5
         3             4       4  1 = 100%         15/2 = 7.5
         4             1       1  1 = 100%         15

    Any one rack dead, and failed disks in the others
    failed  combinations  losing  chance of loss  expected amount lost
         0             2       0  0 = 0%          0
         1             4       4  1 = 100%        15/2 = 7.5
         2             2       2  1 = 100%        15

    Warning: losing 2 disks (e1 w1) destroys 1 piece (a)
    Warning: losing rack east and 1 disk (w1) destroys 1 piece (a)
    Warning: losing rack west and 1 disk (e1) destroys 1 piece (a)

    """
  with_tool(() => {
    expect run_command("across") == CommandResult { stdout: expected }
  })
}

test "--each-rack adds a table for each rack" with scenarios {
  expected = """
    Rack east dead, and failed disks in the others
    failed  combinations  losing  chance of loss  expected amount lost
         0             1       1  1 = 100%        5

    Rack west dead, and failed disks in the others
    failed  combinations  losing  chance of loss  expected amount lost
         0             1       0  0 = 0%          0
    """
  with_tool(() => {
    expect run_command("lopsided -n 0 --each-rack").stdout.contains(expected)
  })
}

test "a rack that loses data by itself is a warning, and no loss means none" with scenarios {
  with_tool(() => {
    expect run_command("lopsided -n 0").stdout
      .ends_with("\n\nWarning: losing rack east destroys 1 piece (b)\n")
    expect run_command("across -n 0").stdout
      .ends_with("\n\nNo warnings: none of these combinations loses data.\n")
  })
}

// A decimal is cut off after at least four significant digits.
fn check_decimal(text: Str, top: Int, bottom: Int) {
  shown = text.trim_suffix("%").trim_suffix("...").to_float() else panic("not a number")
  exact = F64(top) / F64(bottom)
  expect exact * 0.999 <= shown <= exact
}

fn check_table(title: Str, report: Str, tallies: [Tally]) {
  rows = rows_under(title, report)
  expect rows.size == tallies.size
  for failures, tally in tallies {
    row = rows[failures]
    expect row[..3] == ["{failures}", "{tally.combinations}", "{tally.losing}"]
    expect row[3] == lowest_terms(tally.losing, tally.combinations)
    check_decimal(row[5], 100 * tally.losing, tally.combinations)
    expect row[6] == lowest_terms(tally.amount_lost, tally.combinations)
    check_decimal(row[row.size - 1], tally.amount_lost, tally.combinations)
  }
}

test "every number that's printed in a table is the model's" (seed: u64) with scenarios {
  world = model.random_world(seed)
  limit = Int(seed % 10)
  with_tool(() => {
    write_file("drawn", world.map_text())
    report = run_command("drawn -n {limit} --each-rack").stdout
    check_table("No dead rack", report, world.tallies([none], limit))
    check_table(
      "Any one rack dead, and failed disks in the others",
      report,
      world.tallies(world.every_rack(), limit),
    )
    for rack in 0..world.rack_count {
      title = "Rack r{rack} dead, and failed disks in the others"
      check_table(title, report, world.tallies([rack], limit))
    }
  })
}

// Two crowded sets of 8 disks that one piece joins, a pool of 3 disks and a spare. It has enough
// pieces to be thinned.
const pools: [u8] = embed "pools.map"

test "a map that is thinned and split into pools has exact tables" with scenarios {
  expected = """
    pools.map: 20 disks in 4 racks, 302 pieces of total size 903
    Note: no piece is on 1 disk (d19).

    No dead rack
    failed  combinations  losing  chance of loss        expected amount lost
         0             1       0  0 = 0%                0
         1            20       0  0 = 0%                0
         2           190       3  3/190 = 1.578...%     3/95 = 0.03157...
         3          1140      53  53/1140 = 4.649...%   7/76 = 0.09210...
         4          4845     582  194/1615 = 12.01...%  3628/4845 = 0.7488...
         5         15504    4086  681/2584 = 26.35...%  23689/7752 = 3.055...

    Any one rack dead, and failed disks in the others
    failed  combinations  losing  chance of loss       expected amount lost
         0             4       0  0 = 0%               0
         1            60       6  1/10 = 10%           1/5 = 0.2
         2           420     206  103/210 = 49.04...%  829/140 = 5.921...
         3          1820    1606  803/910 = 88.24...%  35957/1820 = 19.75...
         4          5460    5460  1 = 100%             238229/5460 = 43.63...
         5         12012   12012  1 = 100%             315459/4004 = 78.78...

    Warning: losing 2 disks (d16 d17) destroys 1 piece (p301)
    Warning: losing rack r0 and 1 disk (d17) destroys 1 piece (p301)
    Warning: losing rack r1 and 1 disk (d16) destroys 1 piece (p301)
    Warning: losing rack r2 and 1 disk (d16) destroys 1 piece (p301)
    Warning: losing rack r3 and 2 disks (d8 d13) destroys 10 pieces (p3 p71 p129 ...)

    """
  with_tool(() => {
    write_file("pools.map", pools)
    expect run_command("pools.map --up-to 5") == CommandResult { stdout: expected }
  })
}

test "one pool may have more than the 64 disks that fit in a word" with scenarios {
  var ring = ""
  for rack in 0..3 {
    disks = List.filled_by(23, at => "d{rack + 3 * at}")
    ring.add("rack r{rack} holds {disks.join(" ")}\n")
  }

  for at in 0..69 {
    ring.add("piece p{at} size 2 needs 1 on d{at} d{(at + 1) % 69}\n")
  }

  expected = """
    ring.map: 69 disks in 3 racks, 69 pieces of total size 138

    No dead rack
    failed  combinations  losing  chance of loss       expected amount lost
         0             1       0  0 = 0%               0
         1            69       0  0 = 0%               0
         2          2346      69  1/34 = 2.941...%     1/17 = 0.05882...
         3         52394    4554  99/1139 = 8.691...%  3/17 = 0.1764...

    Any one rack dead, and failed disks in the others
    failed  combinations  losing  chance of loss  expected amount lost
         0             3       0  0 = 0%          0
         1           138     138  1 = 100%        2
         2          3105    3105  1 = 100%        182/45 = 4.044...
         3         45540   45540  1 = 100%        92/15 = 6.133...

    Warning: losing 2 disks (d0 d1) destroys 1 piece (p0)
    Warning: losing rack r0 and 1 disk (d1) destroys 1 piece (p0)
    Warning: losing rack r1 and 1 disk (d0) destroys 1 piece (p0)
    Warning: losing rack r2 and 1 disk (d1) destroys 1 piece (p1)

    """
  with_tool(() => {
    write_file("ring.map", ring)
    expect run_command("ring.map --up-to 3") == CommandResult { stdout: expected }
  })
}
