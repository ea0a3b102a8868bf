// What the lines of a map mean, for the claims about reading one. None of this runs.
part of map_file

// A line's words, as far as any that starts a comment.
spec fn statement(source: [u8]) -> List<List<u8>> {
  words = source.word_list()
  words[..words.find_where(word => word.starts_with("#")) else words.size]
}

// The lines that start with this word, in order.
spec fn statements(lines: [Str], keyword: Str) -> List<List<List<u8>>> {
  lines.map(source => statement(source)).filter(words => words.size > 0 and words[0] == keyword)
}

spec fn name_disks(words: [List<u8>], disks: [Disk], disk_names: [Text]) -> Bool {
  words.size == disks.size
    and every i, disk in disks { disk < disk_names.size and disk_names[disk] == words[i] }
}

spec fn declares_rack(words: [List<u8>], rack: Rack, disk_names: [Text]) -> Bool {
  words.size > 3
    and words[1] == rack.name
    and words[2] == "holds"
    and name_disks(words[3..], rack.disks, disk_names)
}

spec fn declares_piece(words: [List<u8>], piece: Piece, disk_names: [Text]) -> Bool {
  words.size > 7
    and words[1] == piece.name
    and words[2] == "size"
    and words[3].all(byte => '0' <= byte <= '9')
    and value_of_digits(words[3], 10) == piece.size.value()
    and words[4] == "needs"
    and parsed_int(words[5]) == piece.needs
    and words[6] == "on"
    and name_disks(words[7..], piece.disks, disk_names)
}

spec fn declare_racks(lines: [Str], racks: [Rack], disk_names: [Text]) -> Bool {
  declared = statements(lines, "rack")
  declared.size == racks.size
    and every i, rack in racks { declares_rack(declared[i], rack, disk_names) }
}

spec fn declare_pieces(lines: [Str], pieces: [Piece], disk_names: [Text]) -> Bool {
  declared = statements(lines, "piece")
  declared.size == pieces.size
    and every i, piece in pieces { declares_piece(declared[i], piece, disk_names) }
}

spec fn is_understood(source: [u8]) -> Bool {
  words = statement(source)
  words.is_empty() or words[0] == "rack" or words[0] == "piece"
}

// No editor shows it as two lines, since it has none of Unicode's line breaks between its ends.
spec fn is_one_line(source: Str) -> Bool {
  source.trim().chars.all(char => char is not '\n'..='\r' | '\u{85}' | '\u{2028}' | '\u{2029}')
}

proof fn one_more_line(lines: [Str], index: Int, keyword: Str) {
  spec words = statement(lines[index])

  require 0 <= index < lines.size

  claim statements(lines[..index + 1], keyword)
    == statements(lines[..index], keyword)
      + if words.size > 0 and words[0] == keyword { [words] } else { [] }
}
