import random
import unicode
import ./model

const racks = "rack east holds e1 e2\nrack west holds w1\n"

test "reads racks and pieces in any order, with comments, CR LF and a byte-order mark" {
  placement = parse(
    "\u{feff}piece a#1 size 7 needs 2 on w1 e1 w1 # twice on w1\r\n\r\n# the racks\r\n{racks}"
  )
  expect placement.disk_names == ["e1", "e2", "w1"]
  expect placement.racks
    == [Rack { name: "east", disks: [0, 1] }, Rack { name: "west", disks: [2] }]
  expect placement.pieces
    == [Piece { name: "a#1", size: Nat.from_u64(7), needs: 2, disks: [2, 0, 2] }]
}

// The claims say that a wrong map is refused. This says that a right one isn't.
test "a right map is accepted, with its lines in any order and any line ending" (seed: u64) {
  world = model.random_world(seed)
  text = world.map_text()
  var rng = random.new(seed), lines = text.lines()
  rng.shuffle(edit lines)
  placement = parse(lines.join(each("\n", "\r\n", " # note\n\n\t")))
  expect placement.disk_names.size == world.rack_of.size
  expect placement.racks.size == world.rack_count and placement.pieces.size == world.pieces.size
}

// Returns the complaint about some lines that follow the two racks.
fn complaint(lines: Str) -> Text {
  _ = parse("{racks}{lines}") catch mistake {
    return if mistake.line is some(line) { "{line}: {mistake.message}" } else { mistake.message }
  }

  "accepted"
}

const bad_break = "3: the line has a CR with no LF after it"
const bad_control = "3: the line has a control character"
const bad_piece = "3: expected 'piece NAME size NUMBER needs NUMBER on DISK...'"
const bad_size = "3: the size must be a whole number, with no sign or unit"
const bad_needs = "3: 'needs' must be from 1 to 2, the number of copies or fragments listed"

test complaint {
  ""                                    => "the map has no pieces"
  "peice a size 1 needs 1 on e1"        => "3: expected a line that starts with 'rack' or 'piece'"
  "rack north holds"                    => "3: expected 'rack NAME holds DISK...'"
  "rack north n1 n2"                    => "3: expected 'rack NAME holds DISK...'"
  "rack east holds e3"                  => "3: rack east is declared twice"
  "rack north holds e1"                 => "3: disk e1 is declared twice"
  "rack north holds n1 n1"              => "3: disk n1 is declared twice"
  "rack north holds n\u{1b}[2J"         => bad_control
  "# old\rpiece a size 1 needs 1 on e1" => bad_break
  "rack n holds n1\rrack s holds s1"    => bad_break
  "piece a size 1 needs 1 on e1\r"      => "accepted"
  "piece a size 1 needs 1 on"           => bad_piece
  "piece a size 1 on e1 e2 w1"          => bad_piece
  "piece a size -1 needs 1 on e1"       => bad_size
  "piece a size 5GB needs 1 on e1"      => bad_size
  "piece a size 1 needs 0 on e1 e2"     => bad_needs
  "piece a size 1 needs 3 on e1 e2"     => bad_needs
  "piece a size 1 needs 99999999999999999999 on e1 e2" => bad_needs
  "piece a size 1 needs 1 on e1 e9"     => "3: no rack holds disk e9"
  "piece a size 1 needs 1 on e1\npiece a size 1 needs 1 on e2" => "4: piece a is declared twice"
  "piece a size 0 needs 2 on e1 e2"     => "accepted"
}

test "a line break that isn't LF can't hide a piece or join two racks" {
  pieces = "piece a size 1 needs 1 on e1 w1 # old\u{2028}piece b size 1 needs 1 on e1"
  expect complaint(pieces) == bad_control
  expect complaint("rack n holds n1\u{c}rack s holds s1\npiece a size 1 needs 1 on n1")
    == bad_control
}

test "a control character is refused anywhere, and any other may be in a comment" {
  for code in (List.filled_by(0x100, i => i) + List.filled_by(0x100, i => 0x2000 + i)) {
    char = Char.of(u32(code)) else panic("these are all characters")
    if char is '\t' | '\n' { continue }
    is_refused = unicode.category(char).label is "Cc" | "Zl" | "Zp"
    piece = "piece a size 1 needs 1 on e1"
    expect (complaint("{piece} # x{char}y") == "accepted") == not is_refused
    if is_refused {
      expect complaint("piece a{char}b size 1 needs 1 on e1") != "accepted"
      expect complaint("rack n holds n1{char}n2\n{piece}") != "accepted"
    }
  }
}

// `cat` does this to a file whose last line has no line ending.
test "a line that has run into a rack's isn't read as more disks" {
  two_racks = "rack n holds n1 n2rack s holds s1\npiece a size 1 needs 1 on n1 s1"
  expect complaint(two_racks) == "3: 'holds' can't name a disk: is a line break missing?"
  rack_and_piece = "rack n holds n1piece a size 5 needs 1 on n1\npiece b size 1 needs 1 on e1 w1"
  expect complaint(rack_and_piece) == "3: 'needs' can't name a disk: is a line break missing?"
}

test "a map that has lost any one of its line breaks is refused" (seed: u64) {
  var rng = random.new(seed)
  text = model.random_world(seed).map_text()
  var lines = text.lines()
  rng.shuffle(edit lines)
  glue = each("", " ")
  for at in 1..lines.size {
    expect parse(lines[..at].join("\n") + glue + lines[at..].join("\n")) fails Mistake { .. }
  }
}

const joined_q = "3: piece q is inside a comment: is a line break missing?"

fn complaint_about_comment(comment: Str) -> Text {
  complaint("piece a size 1 needs 1 on e1 {comment}")
}

test complaint_about_comment {
  "#xpiece q size 1 needs 1 on e1"                             => joined_q
  "# x#piece q size 007 needs +1 on e1"                        => joined_q
  "# xpiece\tq  size 1 needs 99999999999999999999 on"          => joined_q
  "# piece p size 1 needs 1 on e1piece q size 1 needs 1 on e1" => joined_q
  "###piece q size 1 needs 1 on e1"                            => "accepted"
  "# was #piece q size 1 needs 1 on e1"                        => "accepted"
  "# xpieces q size 1 needs 1 on e1"                           => "accepted"
  "# xpiece q size 5GB needs 1 on e1"                          => "accepted"
  "# xpiece q size 1 needs -1 on e1"                           => "accepted"
  "# xpiece q size 1 needs + on e1"                            => "accepted"
  "# xpiece q size 1 needs 1 only"                             => "accepted"
  "# xpiece q size 1 needs 1"                                  => "accepted"
}

test "a piece's name in a comment can't turn the message around" {
  expect complaint_about_comment("# xpiece q\u{202e} size 1 needs 1 on e1")
    == "3: piece q\u{fffd} is inside a comment: is a line break missing?"
}

// A comment of random words. Its last word has more than # signs, so a join to it can be seen.
fn random_comment(edit rng: random.Rng) -> Text {
  parts = ["#", " ", "\t", "piece", "size 1", "on", "x", "é"]
  middle = List.filled_by(rng.below(6), _ => parts[rng.below(parts.size)]).join("")
  endings = ["mirror", "one.", "7", "piece", "x#", "磁盘", "\u{feff}"]
  "#{middle}{endings[rng.below(endings.size)]}"
}

test "a map with comments that has lost a line break is refused, or keeps its pieces" (seed: u64) {
  var rng = random.new(seed), lines = List<Text>()
  for statement in model.random_world(seed).map_text().lines() {
    lines.push("{statement} {random_comment(edit rng)}")
    if rng.below(2) == 0 { lines.push(random_comment(edit rng)) }
  }

  rng.shuffle(edit lines)
  whole = parse(lines.join("\n"))
  for at in 1..lines.size {
    joined = parse(lines[..at].join("\n") + lines[at..].join("\n")) catch _ { continue }
    expect joined.pieces.map(piece => piece.name) == whole.pieces.map(piece => piece.name)
  }
}

test "a character that can't be seen doesn't make a new rack or disk" {
  piece = "\npiece a size 1 needs 1 on e1"
  unseen = "3: a name has a space or an invisible character"
  expect complaint("rack east\u{200b} holds e3{piece}") == "{unseen}, U+200B"
  expect complaint("rack north holds e1\u{feff}{piece}") == "{unseen}, U+FEFF"
  expect complaint("rack north holds n1\u{a0}# the old shelf{piece}") == "{unseen}, U+00A0"
}

test "no character that Unicode calls a space or invisible can be in a rack's or disk's name" {
  property = each("White_Space", "Default_Ignorable_Code_Point")
  ranges = unicode.property_ranges(property) else panic("Unicode has that property")
  for range in ranges.chunks(2) {
    for code in max(range[0], 0x80)..=range[1] {
      char = Char.of(u32(code)) else panic("these are all characters")
      for line in ["rack n{char} holds n1", "rack n holds {char}n1", "rack n holds n1 n{char}2"] {
        expect complaint("{line}\npiece a size 1 needs 1 on e1").starts_with("3: ")
      }
    }
  }
}

test "a name can't turn the report's text around, though a comment may turn its own" {
  mark = each('\u{200e}', '\u{200f}', '\u{202a}', '\u{202e}', '\u{2066}', '\u{2069}')
  expect complaint("piece a{mark}b size 1 needs 1 on e1") == bad_control
  expect complaint("piece a size 1 needs 1 on e1 # x{mark}y") == "accepted"
}

test "names may be in any script, and a piece's may have unusual spaces" {
  map = "rack Zürich holds 磁盘1 диск2\npiece 9.41\u{202f}AM.png size 1 needs 1 on 磁盘1 диск2"
  expect complaint(map) == "accepted"
}

test "a damaged map is refused, or still has each disk in one rack" (position: u8, byte: u8?) {
  var bytes = copy "{racks}piece a size 10 needs 2 on e1 e2 w1 # note\n".bytes
  index = Int(position) % bytes.size
  if byte is some(new_byte) { bytes[index] = new_byte } else { bytes.truncate(index) }

  placement = parse(bytes.utf8_lossy()) catch _ { return }
  disk_count = placement.disk_names.size
  expect placement.racks.flat_map(rack => rack.disks) == List.filled_by(disk_count, disk => disk)
  expect placement.pieces.all(piece => piece.disks.all(disk => disk < disk_count))
}
