// These tests run the real main on a simulated machine.
import server/scenarios { CommandResult, run_command, start_command, write_file }

const racks = "rack east holds e1 e2\nrack west holds w1 w2\n"

// Two mirrored pieces, each with a copy in both racks.
const across = racks + "piece a size 10 needs 1 on e1 w1\npiece b size 5 needs 1 on e2 w2\n"

// The same pieces, with both copies of one in the same rack.
const lopsided = racks + "piece a size 10 needs 1 on e1 w1\npiece b size 5 needs 1 on e1 e2\n"

fn with_tool(scene: fn()) {
  scenarios.run(
    main,
    autostart: false,
    files: [
      ("across", across),
      ("lopsided", lopsided),
      ("empty", ""),
      ("typo", racks + "piece a size 1 needs 1 on e3"),
    ],
    scene,
  )
}

fn refusal(exit_code: u8, message: Str) -> CommandResult {
  CommandResult { exit_code, stderr: "diskloss: {message}\n" }
}

test "reports on one map" with scenarios {
  expected = """
    across: 4 disks in 2 racks, 2 pieces of total size 15

    No dead rack
    failed  combinations  losing  chance of loss   expected amount lost
         0             1       0  0 = 0%           0
         1             4       0  0 = 0%           0
         2             6       2  1/3 = 33.33...%  5/2 = 2.5
         3             4       4  1 = 100%         15/2 = 7.5
         4             1       1  1 = 100%         15

    Any one rack dead, and failed disks in the others
    failed  combinations  losing  chance of loss  expected amount lost
         0             2       0  0 = 0%          0
         1             4       4  1 = 100%        15/2 = 7.5
         2             2       2  1 = 100%        15

    Warning: losing 2 disks (e1 w1) destroys 1 piece (a)
    Warning: losing rack east and 1 disk (w1) destroys 1 piece (a)
    Warning: losing rack west and 1 disk (e1) destroys 1 piece (a)

    """
  with_tool(() => {
    expect run_command("across") == CommandResult { stdout: expected }
  })
}

test "--each-rack adds a table for each rack" with scenarios {
  expected = """
    Rack east dead, and failed disks in the others
    failed  combinations  losing  chance of loss  expected amount lost
         0             1       1  1 = 100%        5

    Rack west dead, and failed disks in the others
    failed  combinations  losing  chance of loss  expected amount lost
         0             1       0  0 = 0%          0
    """
  with_tool(() => {
    expect run_command("lopsided -n 0 --each-rack").stdout.contains(expected)
  })
}

test "a rack that loses data by itself is a warning, and no loss means none" with scenarios {
  with_tool(() => {
    expect run_command("lopsided -n 0").stdout
      .ends_with("\n\nWarning: losing rack east destroys 1 piece (b)\n")
    expect run_command("across -n 0").stdout
      .ends_with("\n\nNo warnings: none of these combinations loses data.\n")
  })
}

test "the limit may be 0 or more than there are disks, but not negative" with scenarios {
  with_tool(() => {
    expect run_command("across -n 0").stdout.contains("0 = 0%")
    expect not run_command("across -n 1").stdout.contains("1/3")
    expect run_command("across --up-to 1000000000000") == run_command("across")
    expect run_command("across --up-to -1").exit_code == 2
  })
}

test "two maps get a report each, and a verdict that says where the loser wins" with scenarios {
  verdict = """
    Combinations that lose data
    failure             together  across  better
    0 disks                    0       0  tie
    a rack                     1       0  across
    1 disk                     0       0  tie
    a rack and 1 disk          2       4  together
    2 disks                    1       2  together
    a rack and 2 disks         2       2  tie

    Better: across, with 0 against 1 for the failure of a rack.
    Trade-off: together wins a later row, with 2 against 4 for the failure of a rack and 1 disk.

    """
  with_tool(() => {
    write_file(
      "together",
      racks + "piece a size 10 needs 1 on e1 e2\npiece b size 5 needs 1 on e1 e2",
    )
    reports = ["together", "across"].map(name => run_command("{name} -n 2").stdout)
    expect run_command("together across -n 2")
      == CommandResult { stdout: (reports + [verdict]).join("\n") }
    expect run_command("across lopsided").stdout.contains("Better: across, with 0 against 1 for")
  })
}

test "equal counts are a tie, even if the amounts differ" with scenarios {
  with_tool(() => {
    write_file(
      "crossed",
      racks + "piece a size 1 needs 1 on e1 w2\npiece b size 1 needs 1 on e2 w1",
    )
    tie = "\nTie: the counts are equal in every row.\n"
    expect run_command("across across").stdout.ends_with(tie)
    expect run_command("across crossed").stdout
      .ends_with("{tie}Note: the maps hold different amounts of data, 15 and 2.\n")
  })
}

test "maps of different disks aren't compared" with scenarios {
  with_tool(() => {
    write_file("larger", across + "rack north holds n1")
    expect run_command("across larger")
      == refusal(1, "can't compare the maps: they don't both have disk n1 in the same rack")
    expect run_command("across typo") == refusal(1, "typo:3: no rack holds disk e3")
  })
}

test "a map that's wrong or missing gets a message and no report" with scenarios {
  with_tool(() => {
    expect run_command("typo") == refusal(1, "typo:3: no rack holds disk e3")
    expect run_command("empty") == refusal(1, "empty: the map has no pieces")
    expect run_command("absent") == refusal(2, "absent: no such file or folder")
  })
}

test "a reader that goes away ends the tool with 141" with scenarios {
  with_tool(() => {
    process = start_command("across")
    process.close_output()
    expect process.wait_for_exit(1m) == 141
  })
}
