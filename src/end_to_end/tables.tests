// The report on one map: its tables and its warnings.
import server/scenarios { CommandResult, run_command, write_file }
import ../main { with_tool }
import ../model { Tally, lowest_terms }
import ./printed { rows_under }

test "reports on one map" with scenarios {
  expected = """
    across: 4 disks in 2 racks, 2 pieces of total size 15

    No dead rack
    failed  combinations  losing  chance of loss   expected amount lost
         0             1       0  0 = 0%           0
         1             4       0  0 = 0%           0
         2             6       2  1/3 = 33.33...%  5/2 = 2.5
         3             4       4  1 = 100%         15/2 = 7.5
         4             1       1  1 = 100%         15

    Any one rack dead, and failed disks in the others
    failed  combinations  losing  chance of loss  expected amount lost
         0             2       0  0 = 0%          0
         1             4       4  1 = 100%        15/2 = 7.5
         2             2       2  1 = 100%        15

    Warning: losing 2 disks (e1 w1) destroys 1 piece (a)
    Warning: losing rack east and 1 disk (w1) destroys 1 piece (a)
    Warning: losing rack west and 1 disk (e1) destroys 1 piece (a)

    """
  with_tool(() => {
    expect run_command("across") == CommandResult { stdout: expected }
  })
}

test "--each-rack adds a table for each rack" with scenarios {
  expected = """
    Rack east dead, and failed disks in the others
    failed  combinations  losing  chance of loss  expected amount lost
         0             1       1  1 = 100%        5

    Rack west dead, and failed disks in the others
    failed  combinations  losing  chance of loss  expected amount lost
         0             1       0  0 = 0%          0
    """
  with_tool(() => {
    expect run_command("lopsided -n 0 --each-rack").stdout.contains(expected)
  })
}

test "a rack that loses data by itself is a warning, and no loss means none" with scenarios {
  with_tool(() => {
    expect run_command("lopsided -n 0").stdout
      .ends_with("\n\nWarning: losing rack east destroys 1 piece (b)\n")
    expect run_command("across -n 0").stdout
      .ends_with("\n\nNo warnings: none of these combinations loses data.\n")
  })
}

// A decimal is cut off after at least four significant digits.
fn check_decimal(text: Str, top: Int, bottom: Int) {
  shown = text.trim_suffix("%").trim_suffix("...").to_float() else panic("not a number")
  exact = F64(top) / F64(bottom)
  expect exact * 0.999 <= shown <= exact
}

fn check_table(title: Str, report: Str, tallies: [Tally]) {
  rows = rows_under(title, report)
  expect rows.size == tallies.size
  for failures, tally in tallies {
    row = rows[failures]
    expect row[..3] == ["{failures}", "{tally.combinations}", "{tally.losing}"]
    expect row[3] == lowest_terms(tally.losing, tally.combinations)
    check_decimal(row[5], 100 * tally.losing, tally.combinations)
    expect row[6] == lowest_terms(tally.amount_lost, tally.combinations)
    check_decimal(row[row.size - 1], tally.amount_lost, tally.combinations)
  }
}

test "every number that's printed in a table is the model's" (seed: u64) with scenarios {
  world = model.random_world(seed)
  limit = Int(seed % 10)
  with_tool(() => {
    write_file("drawn", world.map_text())
    report = run_command("drawn -n {limit} --each-rack").stdout
    check_table("No dead rack", report, world.tallies([none], limit))
    check_table(
      "Any one rack dead, and failed disks in the others",
      report,
      world.tallies(world.every_rack(), limit),
    )
    for rack in 0..world.rack_count {
      title = "Rack r{rack} dead, and failed disks in the others"
      check_table(title, report, world.tallies([rack], limit))
    }
  })
}
