// What the command makes of a map's mistakes, comments and stray words.
import random
import server/scenarios { CommandResult, run_command, write_file }
import ../main { refusal, with_tool }
import ../model { World }
import ./printed { notes_under }

test "a map that's wrong or missing gets a message and no report" with scenarios {
  with_tool(() => {
    expect run_command("typo") == refusal(1, "typo:3: no rack holds disk e3")
    expect run_command("empty") == refusal(1, "empty: the map has no pieces")
    expect run_command("absent") == refusal(2, "absent: no such file or folder")
  })
}

test "a piece that has run into a comment gets a message and no report" with scenarios {
  start = "rack a holds a1\nrack b holds b1\npiece p size 1 needs 1 on a1 b1"
  message = "piece q is inside a comment: is a line break missing?"
  with_tool(() => {
    write_file("site.map", "{start} # mirrorpiece q size 1 needs 1 on a1\n")
    expect run_command("site.map") == refusal(1, "site.map:3: {message}")

    joined = "# The end of pool one.piece q size 20 needs 1 on a1"
    write_file("site.map", "{start}\n{joined}\npiece r size 1 needs 1 on a1 b1\n")
    expect run_command("site.map") == refusal(1, "site.map:4: {message}")
  })
}

test "a piece may be commented out, and a comment may speak of pieces" with scenarios {
  commented = """
    # Format:piece NAME size N needs K on DISK...
    rack a holds a1
    rack b holds b1
    piece p size 1 needs 1 on a1 b1 # was piece p size 1 needs 1 on a1
    #piece q size 1 needs 1 on a1
    ##piece r size 1 needs 1 on b1
    # piece s size 1 needs 1 on a1
    # the centerpiece of the site
    """
  with_tool(() => {
    write_file("site.map", "rack a holds a1\nrack b holds b1\npiece p size 1 needs 1 on a1 b1")
    plain = run_command("site.map").stdout
    write_file("site.map", commented)
    expect run_command("site.map") == CommandResult { stdout: plain }
    expect plain.starts_with("site.map: 2 disks in 2 racks, 1 piece of total size 1\n")
  })
}

test "the disks that a remark on a rack's line adds are counted, and named" with scenarios {
  site = """
    rack b holds b1 b2# spare
    rack a holds a1 a2 // old shelf
    piece p size 1 needs 1 on a1 b1
    piece q size 0 needs 1 on a2 b1
    """
  expected = """
    site.map: 8 disks in 2 racks, 2 pieces of total size 1
    Note: no piece is on 5 disks (b2# spare // old shelf).

    No dead rack
    failed  combinations  losing  chance of loss    expected amount lost
         0             1       0  0 = 0%            0
         1             8       0  0 = 0%            0
         2            28       2  1/14 = 7.142...%  1/28 = 0.03571...

    Any one rack dead, and failed disks in the others
    failed  combinations  losing  chance of loss    expected amount lost
         0             2       0  0 = 0%            0
         1             8       3  3/8 = 37.5%       1/4 = 0.25
         2            13       9  9/13 = 69.23...%  6/13 = 0.4615...

    Warning: losing 2 disks (b1 a1) destroys 1 piece (p)
    Warning: losing rack b and 1 disk (a1) destroys 1 piece (p)
    Warning: losing rack a and 1 disk (b1) destroys 2 pieces (p q)

    """
  with_tool(() => {
    write_file("site.map", site)
    expect run_command("site.map --up-to 2") == CommandResult { stdout: expected }
  })
}

test "a comment adds no disks, and puts no piece on one" with scenarios {
  site = """
    piece p size 7 needs 1 on a1 b1 b2 # not a2
    rack a holds a1 a2 # old shelf
    rack b holds b1 b2
    """
  opening = """
    site.map: 4 disks in 2 racks, 1 piece of total size 7
    Note: no piece is on 1 disk (a2).

    No dead rack
    """
  with_tool(() => {
    write_file("site.map", site)
    expect run_command("site.map --up-to 0").stdout.starts_with(opening)
  })
}

// What may follow a rack's disks, and the disks that it adds. R stands for the rack's name. The
// Cyrillic letter looks like a d.
const remarks: List<(Text, Text)> = [
  ("", ""),
  (" # old shelf", ""),
  (" #spare", ""),
  (" //R shelf-R", "//R shelf-R"),
  (" new-R# spare-R", "new-R# spare-R"),
  (" (R) # and a comment", "(R)"),
  (" \u{501}0R", "\u{501}0R"),
]

// Writes a map whose racks may have remarks, with its lines in any order. Returns the disks that
// no piece is on, in the file's order.
fn write_with_remarks(name: Str, world: World, seed: u64) -> List<Text> {
  var rng = random.new(seed), lines = List<(Text, List<Text>)>()
  for at, line in world.map_text().lines() {
    if at >= world.rack_count {
      lines.push((line, []))
      continue
    }

    (remark, added) = remarks[rng.below(remarks.size)]
    spares = world.disks_in(at).filter(disk => not world.pieces.any(piece => piece.disks.has(disk)))
    strays = added.words().map(word => word.replace("R", "r{at}"))
    lines.push((line + remark.replace("R", "r{at}"), spares.map(disk => "d{disk}") + strays))
  }

  rng.shuffle(edit lines)
  write_file(name, lines.map(line => line.0).join("\n"))
  lines.flat_map(line => line.1)
}

test "each map's note names every disk that holds nothing, and no other" (seed: u64, step: u8)
    with scenarios {
  one = model.random_world(seed)
  two = one.with_pieces_moved(Int(step))
  with_tool(() => {
    for_one = write_with_remarks("one", one, seed)
    for_two = write_with_remarks("two", two, seed)
    compared = run_command("one two -n {seed % 3}").stdout
    for (name, empty) in [("one", for_one), ("two", for_two)] {
      count = if empty.size == 1 { "1 disk" } else { "{empty.size} disks" }
      note = "Note: no piece is on {count} ({empty.join(" ")})."
      expected: List<Text> = if empty.is_empty() { [] } else { [note] }
      expect notes_under(name, run_command("{name} -n 0").stdout) == expected
      expect notes_under(name, compared) == expected
    }
  })
}

test "a map may have a byte-order mark, CR LF, tabs and huge sizes" with scenarios {
  site = "\u{feff}piece archive size 10000000000000000000001 needs +2 on n1 s1 s1 s2\r\n\r\n"
    + "rack\tsüd\tholds\ts1 s2\r\n  rack nord holds n1\r\npiece a#1 size 007 needs 1 on s2 n1"
  expected = """
    dos.map: 3 disks in 2 racks, 2 pieces of total size 10000000000000000000008

    No dead rack
    failed  combinations  losing  chance of loss  expected amount lost
         0             1       0  0 = 0%          0
         1             3       0  0 = 0%          0
         2             3       3  1 = 100%        20000000000000000000009/3 = 6666666666666666666669.6...

    Any one rack dead, and failed disks in the others
    failed  combinations  losing  chance of loss  expected amount lost
         0             2       1  1/2 = 50%       10000000000000000000001/2 = 5000000000000000000000.5
         1             3       3  1 = 100%        6666666666666666666672
         2             1       1  1 = 100%        10000000000000000000008

    Warning: losing 2 disks (s1 n1) destroys 1 piece (archive)
    Warning: losing rack süd destroys 1 piece (archive)
    Warning: losing rack nord and 1 disk (s1) destroys 1 piece (archive)

    """
  with_tool(() => {
    write_file("dos.map", site)
    expect run_command("dos.map --up-to 2") == CommandResult { stdout: expected }
  })
}
