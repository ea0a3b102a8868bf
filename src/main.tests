// Runs the real main on a simulated machine. These are the tests of its options and its output, and
// end_to_end/ has those of each part of the report.
import server/scenarios { CommandResult, run_command, start_command }
import ./end_to_end/maps { across, lopsided, racks }

// Runs a scene on a machine that has the tool and four maps.
pub fn with_tool(scene: fn()) {
  scenarios.run(
    main,
    autostart: false,
    files: [
      ("across", across),
      ("lopsided", lopsided),
      ("empty", ""),
      ("typo", racks + "piece a size 1 needs 1 on e3"),
    ],
    scene,
  )
}

pub fn refusal(exit_code: u8, message: Str) -> CommandResult {
  CommandResult { exit_code, stderr: "diskloss: {message}\n" }
}

test "the limit may be 0 or more than there are disks, but not negative" with scenarios {
  with_tool(() => {
    expect run_command("across -n 0").stdout.contains("0 = 0%")
    expect not run_command("across -n 1").stdout.contains("1/3")
    expect run_command("across --up-to 1000000000000") == run_command("across")
    expect run_command("across --up-to -1").exit_code == 2
  })
}

test "a wrong chance gets a message that names its option, and no report" with scenarios {
  (option, other) = each(("--disk-chance", "--rack-chance"), ("--rack-chance", "--disk-chance"))
  with_tool(() => {
    for wrong in ["100.01%", "1e-3", ".5", "1/0", "-0.1", "-x", "", "0.{"0".repeat(38)}1"] {
      run = run_command("across {other} 0.1 {option} {wrong}")
      expect run.exit_code == 2 and run.stdout == ""
      expect run.stderr.contains(option) and not run.stderr.contains(other)
    }
  })
}

test "a reader that goes away ends the tool with 141" with scenarios {
  with_tool(() => {
    process = start_command("across")
    process.close_output()
    expect process.wait_for_exit(1m) == 141
  })
}
