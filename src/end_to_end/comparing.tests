// The comparison of two maps: its rows, its verdict and its notes, and what the maps are called.
import server/scenarios { CommandResult, run_command, write_file }
import ../main { refusal, with_tool }
import ../model
import ./maps {
  across, four_disks, lopsided, mirror, racks, single, spread, three_copies, two_copies,
}
import ./printed { rows_under, tie_note, too_close }

// Compares two maps, each given with its file's name, and returns what follows their own reports.
pub fn compare(first: (Str, Str), second: (Str, Str), limit: Int) -> Text {
  write_file(first.0, first.1)
  write_file(second.0, second.1)
  run = run_command("{first.0} {second.0} --up-to {limit}")
  expect run.exit_code == 0
  (_, rest) = run.stdout.cut_text("\nCombinations that lose data\n")
  rest else panic("there's no comparison")
}

test "two maps get a report each, and a verdict that says where the loser wins" with scenarios {
  verdict = """
    Combinations that lose data
    failure             together  across  better
    0 disks                    0       0  tie
    1 disk                     0       0  tie
    a rack                     1       0  across
    2 disks                    1       2  together
    a rack and 1 disk          2       4  together
    a rack and 2 disks         2       2  tie

    Better: across, with 0 against 1 for the failure of a rack.
    Trade-off: together wins a later row, with 1 against 2 for the failure of 2 disks.

    """
  with_tool(() => {
    write_file(
      "together",
      racks + "piece a size 10 needs 1 on e1 e2\npiece b size 5 needs 1 on e1 e2",
    )
    reports = ["together", "across"].map(name => run_command("{name} -n 2").stdout)
    expect run_command("together across -n 2")
      == CommandResult { stdout: (reports + [verdict]).join("\n") }
    expect run_command("across lopsided").stdout.contains("Better: across, with 0 against 1 for")
  })
}

test "mirrors beat single copies, though more racks lose them" with scenarios {
  expected = """
    failure             single.map  mirror.map  better
    0 disks                      0           0  tie
    1 disk                       2           0  mirror.map
    a rack                       1           2  single.map
    2 disks                      5           2  mirror.map
    a rack and 1 disk            4           4  tie
    a rack and 2 disks           2           2  tie

    Better: mirror.map, with 0 against 2 for the failure of 1 disk.
    Trade-off: single.map wins a later row, with 1 against 2 for the failure of a rack.

    """
  with_tool(() => {
    expect compare(("single.map", single), ("mirror.map", mirror), 2) == expected
  })
}

test "three copies that survive any two disks beat two copies" with scenarios {
  expected = """
    failure             two.map  three.map  better
    0 disks                   0          0  tie
    1 disk                    0          0  tie
    a rack                    0          0  tie
    2 disks                   1          0  three.map
    a rack and 1 disk         2          3  two.map
    a rack and 2 disks        4          6  two.map

    Better: three.map, with 0 against 1 for the failure of 2 disks.
    Trade-off: two.map wins a later row, with 2 against 3 for the failure of a rack and 1 disk.

    """
  with_tool(() => {
    expect compare(("two.map", two_copies), ("three.map", three_copies), 2) == expected
  })
}

test "a verdict by a rack and as many disks as the limit says that it could change" with scenarios {
  expected = """
    failure            two.map  three.map  better
    0 disks                  0          0  tie
    1 disk                   0          0  tie
    a rack                   0          0  tie
    a rack and 1 disk        2          3  two.map

    Better: two.map, with 2 against 3 for the failure of a rack and 1 disk.
    Note: a higher limit could change the winner.

    """
  with_tool(() => {
    expect compare(("two.map", two_copies), ("three.map", three_copies), 1) == expected
  })
}

test "so does one by a rack at a limit of 0, ahead of the note on sizes" with scenarios {
  larger = four_disks + "piece p size 1 needs 1 on a1 b1\npiece q size 2 needs 1 on a2 b2\n"
  expected = """
    failure  mirror.map  larger.map  better
    0 disks           0           0  tie
    a rack            2           0  larger.map

    Better: larger.map, with 0 against 2 for the failure of a rack.
    Note: a higher limit could change the winner.
    Note: the maps hold different amounts of data, 2 and 3.

    """
  with_tool(() => {
    expect compare(("mirror.map", mirror), ("larger.map", larger), 0) == expected
  })
}

test "the rows keep their order until the disks run out" with scenarios {
  expected = """
    failure             mirror.map  spread.map  better
    0 disks                      0           0  tie
    1 disk                       0           0  tie
    a rack                       2           0  spread.map
    2 disks                      2           2  tie
    a rack and 1 disk            4           4  tie
    3 disks                      4           4  tie
    a rack and 2 disks           2           2  tie
    4 disks                      1           1  tie

    Better: spread.map, with 0 against 2 for the failure of a rack.

    """
  with_tool(() => {
    expect compare(("mirror.map", mirror), ("spread.map", spread), 9) == expected
  })
}

test "a tie says that a higher limit could break it" with scenarios {
  crossed = four_disks + "piece x size 1 needs 1 on a1 b2\npiece y size 1 needs 1 on a2 b1\n"
  expected = """
    failure            one.map  same.map  better
    0 disks                  0         0  tie
    1 disk                   0         0  tie
    a rack                   0         0  tie
    a rack and 1 disk        4         4  tie

    Tie: the counts are equal in every row.
    Note: a higher limit could break the tie.

    """
  with_tool(() => {
    expect compare(("one.map", spread), ("same.map", crossed), 1) == expected
  })
}

test "six copies tie with twelve only until the limit is 6, and the note comes first"
    with scenarios {
  disks = List.filled_by(12, disk => "d{disk}")
  site = disks.map(disk => "rack r{disk} holds {disk}\n").join("")
  six = site + "piece p size 1 needs 1 on {disks[..6].join(" ")}"
  twelve = site + "piece p size 2 needs 1 on {disks.join(" ")}"
  ending = "\nTie: the counts are equal in every row.\n{tie_note}"
    + "Note: the maps hold different amounts of data, 1 and 2.\n"
  with_tool(() => {
    expect compare(("six.map", six), ("twelve.map", twelve), 4).ends_with(ending)
    expect run_command("six.map twelve.map --disk-chance 1%").stdout.ends_with(ending + too_close)
    expect compare(("six.map", six), ("twelve.map", twelve), 6).contains("\nBetter: twelve.map, ")
  })
}

test "a tie has no note once every combination in the last row of disks loses" with scenarios {
  with_tool(() => {
    // At 2, every combination with a dead rack loses, but not every pair of disks.
    expect compare(("one.map", spread), ("same.map", spread), 2).ends_with(tie_note)
    for limit in [3, 4, 9] {
      expect compare(("one.map", spread), ("same.map", spread), limit).ends_with("every row.\n")
    }
  })
}

test "equal counts are a tie, even if the amounts differ" with scenarios {
  with_tool(() => {
    write_file(
      "crossed",
      racks + "piece a size 1 needs 1 on e1 w2\npiece b size 1 needs 1 on e2 w1",
    )
    tie = "\nTie: the counts are equal in every row.\n"
    expect run_command("across across").stdout.ends_with(tie)
    expect run_command("across crossed").stdout
      .ends_with("{tie}Note: the maps hold different amounts of data, 15 and 2.\n")
  })
}

test "a file is called by its whole name, with any control character replaced" with scenarios {
  stem = "the-placement-that-was-proposed-in-the-second-quarter"
  with_tool(() => {
    write_file("{stem}-1", lopsided)
    write_file("{stem}-2\u{1b}", across)
    report = run_command("{stem}-1 {stem}-2\u{1b}").stdout
    expect report.starts_with("{stem}-1: 4 disks")
    expect report.contains("\nBetter: {stem}-2\u{fffd}, with") and not report.has('\u{1b}')
  })
}

test "two names that would be printed the same are numbered" with scenarios {
  site = "rack a holds a1\nrack b holds b1\npiece p size 1 needs 1 on a1"
  expected = """
    failure            x\u{fffd}.map (1)  x\u{fffd}.map (2)  better
    0 disks                     0           0  tie
    1 disk                      1           0  x\u{fffd}.map (2)
    a rack                      1           0  x\u{fffd}.map (2)
    2 disks                     1           1  tie
    a rack and 1 disk           2           2  tie

    Better: x\u{fffd}.map (2), with 0 against 1 for the failure of 1 disk.
    Safer at these chances: x\u{fffd}.map (2).

    """
  with_tool(() => {
    write_file("x\u{1}.map", site)
    write_file("x\u{2}.map", "{site} b1")
    report = run_command("x\u{1}.map x\u{2}.map --disk-chance 1%").stdout
    expect report.ends_with(expected)
    expect report.starts_with("x\u{fffd}.map (1): 2 disks")
    expect report.contains("\nx\u{fffd}.map (2): 2 disks")

    twice = run_command("across across").stdout
    expect twice.starts_with("across (1): 4 disks") and twice.contains("\nacross (2): 4 disks")
  })
}

test "maps of different disks aren't compared" with scenarios {
  with_tool(() => {
    write_file("larger", across + "rack north holds n1")
    expect run_command("across larger")
      == refusal(1, "can't compare the maps: they don't both have disk n1 in the same rack")
    expect run_command("across typo") == refusal(1, "typo:3: no rack holds disk e3")
  })
}

test "a printed comparison has the model's counts and winners" (seed: u64, step: u8)
    with scenarios {
  one = model.random_world(seed)
  two = one.with_pieces_moved(Int(step))
  limit = Int(seed % 5)
  (ours, theirs) = (one.ranking(limit), two.ranking(limit))
  with_tool(() => {
    write_file("one", one.map_text())
    write_file("two", two.map_text())
    report = run_command("one two -n {limit}").stdout
    rows = rows_under("Combinations that lose data", report)
    expect rows.size == ours.size
    for at, row in rows {
      better = if ours[at] == theirs[at] {
        "tie"
      } else if ours[at] < theirs[at] {
        "one"
      } else {
        "two"
      }

      expect row.last_items(3) == ["{ours[at]}", "{theirs[at]}", better]
    }

    winners = rows.map(row => row[row.size - 1]).filter(word => word != "tie")
    expect report.contains("\nTie: ") == (ours == theirs)
    expect report.contains("\nBetter: one, ") == (ours < theirs)
    expect report.contains("\nBetter: two, ") == (theirs < ours)
    expect report.contains("\nTrade-off: ") == (winners.has("one") and winners.has("two"))

    // The note is there just when a rack and as many disks as the limit decide.
    their_rows = two.ranked_rows(limit)
    deciding = one.ranked_rows(limit).first_where(row => not their_rows.has(row))
    is_provisional = deciding is some(row) and row.racks == 1 and row.disks == limit
    expect report.contains("\nNote: a higher limit could change the winner.\n") == is_provisional

    // Each side's sentence quotes the first row that it wins.
    for name in ["one", "two"] {
      row = rows.first_where(words => words[words.size - 1] == name) else continue
      (kind, counts) = (row[..row.size - 3].join(" "), row[row.size - 3..])
      (own, rival) = if name == "one" { (counts[0], counts[1]) } else { (counts[1], counts[0]) }
      opening = if name == winners[0] { "Better: {name}" } else { "{name} wins a later row" }
      expect report.contains("{opening}, with {own} against {rival} for the failure of {kind}.\n")
    }
  })
}

test "unless the report says that it could, a higher limit never breaks a tie" (seed: u64, step: u8)
    with scenarios {
  one = model.random_world(seed)
  two = one.with_pieces_moved(Int(step))
  disk_count = one.rack_of.size
  with_tool(() => {
    for limit in 0..=disk_count {
      verdict = compare(("one", one.map_text()), ("two", two.map_text()), limit)
      is_tie = verdict.contains("\nTie: ")
      if is_tie and not verdict.contains(tie_note) {
        expect one.ranking(disk_count) == two.ranking(disk_count)
      }

      last = one.tallies([none], limit)[limit]
      expect verdict.contains(tie_note) == (is_tie and last.losing < last.combinations)
    }
  })
}

test "a second map that's wrong, missing or has moved a disk gets a message and no report"
    with scenarios {
  piece = "piece p size 1 needs 1 on a1 b1\n"
  with_tool(() => {
    write_file("now.map", four_disks + piece)
    write_file("moved.map", "rack a holds a1 a2 b2\nrack b holds b1\n{piece}")
    write_file("typo.map", "{four_disks}{piece}\npiece q size 1 needs 1 on a2 b3\n")
    expect run_command("now.map moved.map")
      == refusal(1, "can't compare the maps: they don't both have disk b2 in the same rack")
    expect run_command("now.map typo.map") == refusal(1, "typo.map:5: no rack holds disk b3")
    expect run_command("now.map absent.map") == refusal(2, "absent.map: no such file or folder")
  })
}
