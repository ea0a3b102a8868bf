// Reads a map, which is a placement written as text:
//
//     rack east holds e1 e2
//     piece photos size 500 needs 1 on e1 e2  # a comment
import big { Nat }
import printf
import unicode
import ./placement { Disk, Piece, Placement, Rack, are_on_real_disks, has_each_disk_once }

part map_grammar, map_joins

// `line` counts from 1, and is none for a mistake in the map as a whole.
pub data Mistake { line: Int?, message: Text }

// `words` are those before any comment, which begins at the first word that starts with #.
type Line { number: Int, source: Str, words: List<Str>, comment: List<Str> }

// What the lines so far have declared.
type Reader {
  disks: Map<Text, Disk> = Map(),
  racks: Map<Text, Rack> = Map(),
  pieces: Map<Text, Piece> = Map(),
}

spec fn Reader.disk_names(self) -> List<Text> { @disks.entry_list().map(entry => entry.key) }
spec fn Reader.rack_list(self) -> List<Rack> { @racks.entry_list().map(entry => entry.value) }
spec fn Reader.piece_list(self) -> List<Piece> { @pieces.entry_list().map(entry => entry.value) }

// This holds after each line that's accepted.
spec fn Reader.is_sound(self) -> Bool {
  is_numbered(@disks)
    and has_each_disk_once(@rack_list(), @disks.size)
    and are_on_real_disks(@piece_list(), @disks.size)
    and (every name, rack in @racks { rack.name == name })
    and (every name, piece in @pieces { piece.name == name })
}

spec fn is_numbered(disks: Map<Text, Disk>) -> Bool {
  every at, entry in disks.entry_list() { entry.value == at }
}

pub fn parse(text: Str) -> Placement {
  // No line of an accepted map is skipped or misread, and nothing is added to them.
  claim if succeeds {
    every source in text.lines() { is_understood(source) }
  }

  claim if succeeds { declare_racks(text.lines(), result.racks, result.disk_names) }

  claim if succeeds {
    declare_pieces(text.lines(), result.pieces, result.disk_names)
  }

  // Nor does any line have a second one inside it.
  claim if succeeds {
    every source in text.lines() { is_one_line(source) }
  }

  // It has some data, and declares no rack or piece twice.
  claim if succeeds { not result.pieces.is_empty() }
  claim if succeeds { result.racks.all_distinct(rack => rack.name) }
  claim if succeeds { result.pieces.all_distinct(piece => piece.name) }

  lines = text.lines()  // This drops a byte-order mark.
  var reader = Reader {}

  // Racks are read first, so that a piece may come before its disks.
  for index, source in lines {
    invariant reader.is_sound() and reader.pieces.is_empty()
    invariant every done in lines[..index] { is_understood(done) and is_one_line(done) }
    invariant declare_racks(lines[..index], reader.rack_list(), reader.disk_names())

    proof one_more_line(lines, index, "rack")
    line = split_line(index + 1, source)
    line.check_has_no_break()
    line.check_words_are_safe_to_print()
    line.check_comment_has_no_piece()
    match line.words {
      ["rack", ..] => reader.add_rack(line)
      ["piece", ..] | [] => {}
      else => fail line.mistake("expected a line that starts with 'rack' or 'piece'")
    }
  }

  for index, source in lines {
    invariant reader.is_sound()
    invariant declare_pieces(lines[..index], reader.piece_list(), reader.disk_names())

    proof one_more_line(lines, index, "piece")
    line = split_line(index + 1, source)
    if line.words is ["piece", ..] { reader.add_piece(line) }
  }

  // An empty export would otherwise look like the safest placement of all.
  if reader.pieces.is_empty() {
    fail Mistake { line: none, message: "the map has no pieces" }
  }

  Placement(reader.disks.keys(), reader.racks.values(), reader.pieces.values())
}

fn split_line(number: Int, source: Str) -> Line {
  claim result.source == source and result.words == statement(source)

  var words = source.words().list()
  comment = words.split_off(words.find_where(word => word.starts_with("#")) else words.size)
  Line { number, source, words, comment }
}

fn Line.mistake(self, message: Str) -> Mistake { Mistake { line: @number, message } }

const has_control = "the line has a control character"

// Only these words can end up in a report, so a comment may have marks that change its direction.
fn Line.check_words_are_safe_to_print(self) {
  if @words.any(word => word.chars.any(char => char.is_unsafe_to_print())) {
    fail @mistake(has_control)
  }
}

// A character that can't be seen would let one rack or disk pass for two, or two for one.
fn Line.check_names_are_visible(self) {
  for word in @words {
    for char in word.chars {
      if char.is_space() or unicode.is_default_ignorable(char) {
        code = Int(char).hex(4).upper_ascii()
        fail @mistake("a name has a space or an invisible character, U+{code}")
      }
    }
  }
}

fn Reader.add_rack(edit self, line: Line) {
  proved require @is_sound()
  claim if succeeds {
    @is_sound() and (old @disk_names()).is_prefix_of(@disk_names())
  }

  claim if succeeds {
    @rack_list().last() is some(rack)
      and @rack_list() == old @rack_list() + [rack]
      and declares_rack(line.words, rack, @disk_names())
  }

  ["rack", name, "holds", _, ..] =
    line.words else fail line.mistake("expected 'rack NAME holds DISK...'")
  line.check_names_are_visible()
  if @racks.has(name) { fail line.mistake("rack {name} is declared twice") }

  var disks = List<Disk>()
  for at, disk_name in line.words[3..] {
    invariant disks.size == at and @disk_names() == old @disk_names() + line.words[3..3 + at]
    invariant is_numbered(@disks) and @disks.size == old @disks.size + disks.size
    invariant disks == range_list(old @disks.size, @disks.size)

    line.check_can_name_a_disk(disk_name)
    if @disks.has(disk_name) { fail line.mistake("disk {disk_name} is declared twice") }
    disk = @disks.size
    @disks[disk_name] = disk
    disks.push(disk)
  }

  @racks[name] = Rack { name, disks }
}

fn Reader.add_piece(edit self, line: Line) {
  proved require @is_sound()
  claim if succeeds { @is_sound() }
  claim if succeeds {
    @piece_list().last() is some(piece)
      and @piece_list() == old @piece_list() + [piece]
      and declares_piece(line.words, piece, @disk_names())
  }

  ["piece", name, "size", size_word, "needs", needs_word, "on", _, ..] =
    line.words else fail line.mistake("expected 'piece NAME size NUMBER needs NUMBER on DISK...'")
  if @pieces.has(name) { fail line.mistake("piece {name} is declared twice") }
  size = Nat.parse_decimal(size_word)
    else fail line.mistake("the size must be a whole number, with no sign or unit")

  var disks = List<Disk>()
  for at, disk_name in line.words[7..] {
    invariant name_disks(line.words[7..7 + at], disks, @disk_names())

    disks.push(@disks.get(disk_name) else fail line.mistake("no rack holds disk {disk_name}"))
  }

  needs = needs_word.to_int() else fail line.mistake(needs_message(disks.size))
  if not (1 <= needs <= disks.size) { fail line.mistake(needs_message(disks.size)) }

  @pieces[name] = Piece { name, size, needs, disks }
}

fn needs_message(fragments: Int) -> Text {
  "'needs' must be from 1 to {fragments}, the number of copies or fragments listed"
}
