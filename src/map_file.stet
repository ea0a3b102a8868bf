// Reads a map, which is a placement written as text:
//
//     rack east holds e1 e2
//     piece photos size 500 needs 1 on e1 e2  # a comment
import big { Nat }
import ./placement { Disk, Piece, Placement, Rack, are_on_real_disks, has_each_disk_once }

// `line` counts from 1, and is none for a mistake in the map as a whole.
pub data Mistake { line: Int?, message: Text }

type Line { number: Int, words: List<Str> }

// What the lines so far have declared.
type Reader {
  disks: Map<Text, Disk> = Map(),
  racks: Map<Text, Rack> = Map(),
  pieces: Map<Text, Piece> = Map(),
}

// This holds after each line that's accepted.
spec fn Reader.is_sound(self) -> Bool {
  is_numbered(@disks)
    and has_each_disk_once(@racks.entry_list().map(entry => entry.value), @disks.size)
    and are_on_real_disks(@pieces.entry_list().map(entry => entry.value), @disks.size)
}

spec fn is_numbered(disks: Map<Text, Disk>) -> Bool {
  every at, entry in disks.entry_list() { entry.value == at }
}

const byte_order_mark = "\u{feff}"

pub fn parse(text: Str) -> Placement {
  lines = text.trim_prefix(byte_order_mark).lines()
  var reader = Reader {}

  // Racks are read first, so that a piece may come before its disks.
  for index, source in lines {
    invariant reader.is_sound()

    line = split_line(index + 1, source)
    match line.words {
      ["rack", ..] => reader.add_rack(line)
      ["piece", ..] | [] => {}
      else => fail line.mistake("expected a line that starts with 'rack' or 'piece'")
    }
  }

  for index, source in lines {
    invariant reader.is_sound()

    line = split_line(index + 1, source)
    if line.words is ["piece", ..] { reader.add_piece(line) }
  }

  // An empty export would otherwise look like the safest placement of all.
  if reader.pieces.is_empty() {
    fail Mistake { line: none, message: "the map has no pieces" }
  }

  Placement(reader.disks.keys(), reader.racks.values(), reader.pieces.values())
}

// Returns the words before any comment.
fn split_line(number: Int, source: Str) -> Line {
  // An editor may show a lone CR as a line break, and what follows would join a rack or a comment.
  if source.trim().has('\r') {
    fail Mistake { line: number, message: "the line has a CR with no LF after it" }
  }

  var words = List<Str>()
  for word in source.words() {
    if word.starts_with("#") { break }
    if word.chars.any(char => char.is_unsafe_to_print()) {
      fail Mistake { line: number, message: "the line has a control character" }
    }

    words.push(word)
  }

  Line { number, words }
}

fn Line.mistake(self, message: Str) -> Mistake { Mistake { line: @number, message } }

fn Reader.add_rack(edit self, line: Line) {
  proved require @is_sound()
  claim if succeeds { @is_sound() }

  ["rack", name, "holds", _, ..] =
    line.words else fail line.mistake("expected 'rack NAME holds DISK...'")
  if @racks.has(name) { fail line.mistake("rack {name} is declared twice") }

  var disks = List<Disk>()
  for disk_name in line.words[3..] {
    invariant is_numbered(@disks) and @disks.size == old @disks.size + disks.size
    invariant disks == range_list(old @disks.size, @disks.size)

    if @disks.has(disk_name) { fail line.mistake("disk {disk_name} is declared twice") }
    disk = @disks.size
    @disks[disk_name] = disk
    disks.push(disk)
  }

  @racks[name] = Rack { name, disks }
}

fn Reader.add_piece(edit self, line: Line) {
  proved require @is_sound()
  claim if succeeds { @is_sound() }

  ["piece", name, "size", size_word, "needs", needs_word, "on", _, ..] =
    line.words else fail line.mistake("expected 'piece NAME size NUMBER needs NUMBER on DISK...'")
  if @pieces.has(name) { fail line.mistake("piece {name} is declared twice") }
  size = Nat.parse_decimal(size_word)
    else fail line.mistake("the size must be a whole number, with no sign or unit")

  var disks = List<Disk>()
  for disk_name in line.words[7..] {
    disks.push(@disks.get(disk_name) else fail line.mistake("no rack holds disk {disk_name}"))
  }

  needs = needs_word.to_int() else fail line.mistake(needs_message(disks.size))
  if not (1 <= needs <= disks.size) { fail line.mistake(needs_message(disks.size)) }

  @pieces[name] = Piece { name, size, needs, disks }
}

fn needs_message(fragments: Int) -> Text {
  "'needs' must be from 1 to {fragments}, the number of copies or fragments listed"
}
