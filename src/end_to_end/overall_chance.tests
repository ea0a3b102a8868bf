// The overall chance of loss, and which of two maps is safer.
import server/scenarios { CommandResult, run_command, write_file }
import ../chance_model { counted_loss, weight_of }
import ../main { with_tool }
import ./comparing { compare }
import ./maps { mail, three_unevenly, two_copies }
import ./printed { equally_safe, too_close }

// Runs the command on one map, and returns what the chances add to its report, after a blank line.
pub fn added_by(chances: Str, map: Str, options: Str) -> Text {
  write_file("site.map", map)
  plain = run_command("site.map {options}").stdout
  run = run_command("site.map {options} {chances}")
  expect run.exit_code == 0 and run.stderr == ""
  run.stdout.strip_prefix("{plain}\n") else panic("the rest of the report has changed")
}

test "the chances add an overall chance of loss to the end of the report" with scenarios {
  expected = """
    If each disk fails with a chance of 10%, and each rack with 1%
    dead racks  chance of loss
             0  0.7938...%
             1  0.1782%
             2  0.01%
    Not counted: more than 2 failures, with a chance of 0.3824...%
    Chance of loss: at least 0.9820...%, at most 1.364...%
    Expected amount lost: 1.188...
    Most at risk: 1 piece (mail), with a chance of 1.188...%

    """
  with_tool(() => {
    expect added_by("--disk-chance 0.1 --rack-chance 1%", mail, "--up-to 2") == expected
  })
}

test "uneven racks and doubled fragments get exact chances, however small" with scenarios {
  site = """
    rack a holds a1
    rack b holds b1 b2
    rack c holds c1 c2 c3 c4
    piece mail size 200 needs 1 on a1 b1 c1
    piece video size 900 needs 3 on a1 b2 c2 c2 c3
    piece index size 0 needs 2 on b1 b2 c4
    """
  expected = """
    If each disk fails with a chance of 0.005479...%, and each rack with 0.01%
    dead racks  chance of loss
             0  0.000001800...%
             1  0.01999...%
             2  0.000002999...%
             3  0.0000000001%
    Not counted: more than 3 failures, with a chance of 0.0000000000001035...%
    Chance of loss: at least 0.02000...%, at most 0.02000...%
    Expected amount lost: 0.09001...
    Most at risk: 2 pieces (video index), with a chance of 0.01000...%

    """
  with_tool(() => {
    expect added_by("--disk-chance 1/18250 --rack-chance 0.01%", site, "--up-to 3 --each-rack")
      == expected
  })
}

test "with only a rack's chance, disks never fail, and a loss beyond the limit still shows"
    with scenarios {
  site = """
    rack a holds a1 a2
    rack b holds b1 b2
    rack c holds c1 c2
    piece logs size 7 needs 1 on a1 a2 b1 b2
    """
  expected = """
    If each disk fails with a chance of 0%, and each rack with 33.33...%
    dead racks  chance of loss
             0  0%
             1  0%
    Not counted: more than 1 failure, with a chance of 25.92...%
    Chance of loss: at least 0%, at most 25.92...%
    Expected amount lost: 0.7777...
    Most at risk: 1 piece (logs), with a chance of 11.11...%

    """
  with_tool(() => {
    expect added_by("--rack-chance 1/3", site, "--up-to 1") == expected
  })
}

test "with only a disk's chance, racks never fail, and a near certainty isn't 100%" with scenarios {
  site = """
    rack a holds a1 a2
    rack b holds b1 b2
    piece safe size 50 needs 1 on a1 a2 b1
    piece t size 1 needs 1 on a1 b1
    piece s size 2 needs 1 on b2 a2
    piece r size 0 needs 1 on a1 a2
    piece q size 4 needs 1 on a1 b1
    """
  expected = """
    If each disk fails with a chance of 99.99...%, and each rack with 0%
    dead racks  chance of loss
             0  99.99...%
             1  0%
             2  0%
    Not counted: more than 4 failures, with a chance of 0%
    Chance of loss: at least 99.99...%, at most 99.99...%
    Expected amount lost: 56.99...
    Most at risk: 4 pieces (t s r ...), with a chance of 99.99...%

    """
  with_tool(() => {
    expect added_by("--disk-chance 99.999%", site, "--up-to 4") == expected
  })
}

test "at chances of 0 every line is printed, but no piece is most at risk" with scenarios {
  expected = """
    If each disk fails with a chance of 0%, and each rack with 0%
    dead racks  chance of loss
             0  0%
             1  0%
             2  0%
    Not counted: more than 4 failures, with a chance of 0%
    Chance of loss: at least 0%, at most 0%
    Expected amount lost: 0

    """
  with_tool(() => {
    chances = each("--disk-chance 0 --rack-chance 0%", "--disk-chance 0", "--rack-chance 0/7")
    expect added_by(chances, mail, "--up-to 4") == expected
  })
}

test "a certain loss is uncounted at a limit of 0, and counted at a huge one" with scenarios {
  uncounted = """
    If each disk fails with a chance of 100%, and each rack with 100%
    dead racks  chance of loss
             0  0%
    Not counted: more than 0 failures, with a chance of 100%
    Chance of loss: at least 0%, at most 100%
    Expected amount lost: 100
    Most at risk: 1 piece (mail), with a chance of 100%

    """
  counted = """
             2  100%
    Not counted: more than 1,000,000,000,000 failures, with a chance of 0%
    Chance of loss: at least 100%, at most 100%
    """
  with_tool(() => {
    chances = "--disk-chance 1 --rack-chance 1"
    expect added_by(chances, mail, "--up-to 0") == uncounted
    expect added_by(chances, mail, "--up-to 1000000000000").contains(counted)
  })
}

// Compares two maps, and returns the line that the chances add to the comparison. Each map's own
// report has to be what it is alone.
fn safety(first: (Str, Str), second: (Str, Str), limit: Int, chances: Str) -> Text {
  plain = "Combinations that lose data\n" + compare(first, second, limit)
  options = "--up-to {limit} {chances}"
  reports = [first.0, second.0].map(name => run_command("{name} {options}").stdout)
  run = run_command("{first.0} {second.0} {options}")
  expect run.exit_code == 0
  run.stdout.strip_prefix((reports + [plain]).join("\n")) else panic("the reports have changed")
}

test "the safer map may not be the better one, and its line comes last" with scenarios {
  two: (Str, Str) = ("two.map", two_copies)
  three: (Str, Str) = ("three.map", three_unevenly)
  chances = "--disk-chance 0.001 --rack-chance 0.002"
  with_tool(() => {
    expect compare(two, three, 3).contains("\nBetter: three.map, ")
    expect compare(two, three, 3).ends_with("different amounts of data, 15 and 16.\n")
    expect safety(two, three, 3, chances) == "Safer at these chances: two.map.\n"
    expect safety(three, two, 3, chances) == "Safer at these chances: two.map.\n"
    expect added_by(chances, two_copies, "--up-to 3")
      .contains("\nChance of loss: at least 0.0008987...%, at most 0.0008988...%\n")
    expect added_by(chances, three_unevenly, "--up-to 3")
      .contains("\nChance of loss: at least 0.0009990...%, at most 0.0009990...%\n")
  })
}

test "ranges that overlap are too close to call, until the limit is raised" with scenarios {
  two: (Str, Str) = ("two.map", two_copies)
  three: (Str, Str) = ("three.map", three_unevenly)
  with_tool(() => {
    expect safety(two, three, 2, "--disk-chance 20%") == too_close
    expect safety(two, three, 4, "--disk-chance 20%") == "Safer at these chances: three.map.\n"
    expect added_by("--disk-chance 20%", two_copies, "--up-to 2")
      .contains("9.888%\nChance of loss: at least 1.638...%, at most 11.52...%\n")
    expect added_by("--disk-chance 20%", three_unevenly, "--up-to 2")
      .contains("9.888%\nChance of loss: at least 0%, at most 9.888%\n")
  })
}

test "maps are equally safe only if nothing that can happen is uncounted" with scenarios {
  moved = mail.replace("on a1 b1", "on a2 b2")
  left: (Str, Str) = ("left.map", mail)
  right: (Str, Str) = ("right.map", moved)
  with_tool(() => {
    expect safety(left, right, 4, "--disk-chance 0 --rack-chance 0%") == equally_safe
    expect safety(left, right, 4, "--disk-chance 0.1 --rack-chance 0.1") == equally_safe
    expect safety(left, right, 3, "--disk-chance 0.1 --rack-chance 0.1") == too_close
    expect safety(left, right, 2, "--rack-chance 0.1") == equally_safe
  })
}

test "ranges are compared by their exact ends, and those that only touch are too close"
    with scenarios {
  one = ("one.map", "rack a holds a1 a2\npiece p size 1 needs 1 on a1")
  both = ("both.map", "rack a holds a1 a2\npiece p size 1 needs 1 on a1 a2")
  with_tool(() => {
    // At a half, the ranges are from 0% to 25%, and from 25% to 50%.
    expect safety(one, both, 1, "--disk-chance 0.5") == too_close
    expect safety(one, both, 1, "--disk-chance 0.4{"9".repeat(37)}")
      == "Safer at these chances: both.map.\n"
  })
}

test "the last line is the model's, and a map that's called safer is" (seed: u64, step: u8)
    with scenarios {
  set_time_limit(120s)
  (one, rates) = (chance_model.random_world(seed), chance_model.random_rates(seed))
  two = one.with_pieces_moved(Int(step))
  limit = Int(seed % 9)
  (ours, theirs) = (chance_model.outcomes(one, rates), chance_model.outcomes(two, rates))
  uncounted = weight_of(ours, each => each.failures > limit)
  lead = counted_loss(theirs, limit) - counted_loss(ours, limit)
  true_lead = weight_of(theirs, each => each.loses()) - weight_of(ours, each => each.loses())
  chances = rates.as_options()
  with_tool(() => {
    line = safety(("one", one.map_text()), ("two", two.map_text()), limit, chances)
    if lead > uncounted {
      expect line == "Safer at these chances: one.\n" and true_lead > 0
    } else if -lead > uncounted {
      expect line == "Safer at these chances: two.\n" and true_lead < 0
    } else if uncounted == 0 {
      expect line == equally_safe and true_lead == 0
    } else {
      expect line == too_close
    }
  })
}

test "up to four of five racks may be dead at once" with scenarios {
  site = """
    rack a holds a1 a2
    rack b holds b1 b2
    rack c holds c1
    rack d holds d1 d2 d3
    rack e holds e1 e2
    piece mail size 20 needs 1 on a1 b1 c1
    piece video size 90 needs 3 on a2 b2 d1 d1 d2 e1 e2
    piece keys size 1 needs 1 on a1 a2 b1 b2 c1 d1 d2 d3 e1 e2
    """
  expected = """
    site.map: 10 disks in 5 racks, 3 pieces of total size 111

    No dead rack
    failed  combinations  losing  chance of loss      expected amount lost
         0             1       0  0 = 0%              0
         1            10       0  0 = 0%              0
         2            45       0  0 = 0%              0
         3           120       1  1/120 = 0.8333...%  1/6 = 0.1666...
         4           210      17  17/210 = 8.095...%  104/21 = 4.952...

    Any one rack dead, and failed disks in the others
    failed  combinations  losing  chance of loss      expected amount lost
         0             5       0  0 = 0%              0
         1            40       0  0 = 0%              0
         2           141      12  4/47 = 8.510...%    290/47 = 6.170...
         3           287      71  71/287 = 24.73...%  120/7 = 17.14...
         4           371     182  26/53 = 49.05...%   1740/53 = 32.83...

    Warning: losing 3 disks (a1 b1 c1) destroys 1 piece (mail)
    Warning: losing rack a and 2 disks (b1 c1) destroys 1 piece (mail)
    Warning: losing rack b and 2 disks (a1 c1) destroys 1 piece (mail)
    Warning: losing rack c and 2 disks (a1 b1) destroys 1 piece (mail)
    Warning: losing rack d and 2 disks (a2 b2) destroys 1 piece (video)
    Warning: losing rack e and 2 disks (a2 d1) destroys 1 piece (video)

    If each disk fails with a chance of 2%, and each rack with 2%
    dead racks  chance of loss
             0  0.0008455...%
             1  0.008862...%
             2  0.04609...%
             3  0.004049...%
             4  0.00007530...%
    Not counted: more than 4 failures, with a chance of 0.0002530...%
    Chance of loss: at least 0.05992...%, at most 0.06017...%
    Expected amount lost: 0.04974...
    Most at risk: 1 piece (video), with a chance of 0.05389...%

    """
  with_tool(() => {
    write_file("site.map", site)
    expect run_command("site.map --up-to 4 --disk-chance 2% --rack-chance 1/50")
      == CommandResult { stdout: expected }
  })
}

test "maps that list their racks and disks in other orders may be equally safe" with scenarios {
  left = """
    rack a holds a1 a2 a3
    rack b holds b1
    piece p size 4 needs 1 on a1 b1
    piece q size 4 needs 1 on a2 a3
    """
  right = """
    rack b holds b1
    rack a holds a3 a2 a1
    piece p size 4 needs 1 on a3 b1
    piece q size 4 needs 1 on a1 a2
    """
  expected = """
    left.map: 4 disks in 2 racks, 2 pieces of total size 8

    No dead rack
    failed  combinations  losing  chance of loss   expected amount lost
         0             1       0  0 = 0%           0
         1             4       0  0 = 0%           0
         2             6       2  1/3 = 33.33...%  4/3 = 1.333...
         3             4       4  1 = 100%         4
         4             1       1  1 = 100%         8

    Any one rack dead, and failed disks in the others
    failed  combinations  losing  chance of loss  expected amount lost
         0             2       1  1/2 = 50%       2
         1             4       2  1/2 = 50%       3
         2             3       3  1 = 100%        4
         3             1       1  1 = 100%        8

    Warning: losing 2 disks (a1 b1) destroys 1 piece (p)
    Warning: losing rack a destroys 1 piece (q)
    Warning: losing rack b and 1 disk (a1) destroys 1 piece (p)

    If each disk fails with a chance of 10%, and each rack with 5%
    dead racks  chance of loss
             0  1.795...%
             1  5.267...%
             2  0.25%
    Not counted: more than 4 failures, with a chance of 0%
    Chance of loss: at least 7.313...%, at most 7.313...%
    Expected amount lost: 0.3221
    Most at risk: 1 piece (q), with a chance of 5.95%

    right.map: 4 disks in 2 racks, 2 pieces of total size 8

    No dead rack
    failed  combinations  losing  chance of loss   expected amount lost
         0             1       0  0 = 0%           0
         1             4       0  0 = 0%           0
         2             6       2  1/3 = 33.33...%  4/3 = 1.333...
         3             4       4  1 = 100%         4
         4             1       1  1 = 100%         8

    Any one rack dead, and failed disks in the others
    failed  combinations  losing  chance of loss  expected amount lost
         0             2       1  1/2 = 50%       2
         1             4       2  1/2 = 50%       3
         2             3       3  1 = 100%        4
         3             1       1  1 = 100%        8

    Warning: losing 2 disks (b1 a3) destroys 1 piece (p)
    Warning: losing rack b and 1 disk (a3) destroys 1 piece (p)
    Warning: losing rack a destroys 1 piece (q)

    If each disk fails with a chance of 10%, and each rack with 5%
    dead racks  chance of loss
             0  1.795...%
             1  5.267...%
             2  0.25%
    Not counted: more than 4 failures, with a chance of 0%
    Chance of loss: at least 7.313...%, at most 7.313...%
    Expected amount lost: 0.3221
    Most at risk: 1 piece (q), with a chance of 5.95%

    Combinations that lose data
    failure             left.map  right.map  better
    0 disks                    0          0  tie
    1 disk                     0          0  tie
    a rack                     1          1  tie
    2 disks                    2          2  tie
    a rack and 1 disk          2          2  tie
    3 disks                    4          4  tie
    a rack and 2 disks         3          3  tie
    4 disks                    1          1  tie
    a rack and 3 disks         1          1  tie

    Tie: the counts are equal in every row.
    Equally safe at these chances.

    """
  with_tool(() => {
    write_file("left.map", left)
    write_file("right.map", right)
    expect run_command("left.map right.map --up-to 4 --disk-chance 0.1 --rack-chance 0.05")
      == CommandResult { stdout: expected }
  })
}
