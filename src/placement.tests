import ./map_file

test "pieces are merged only if they need as many of the same fragments" {
  map = """
    rack r holds a b
    piece one size 1 needs 1 on a b
    piece reordered size 2 needs 1 on b a
    piece needier size 4 needs 2 on a b
    piece doubled size 8 needs 2 on a a b
    """
  merged = map_file.parse(map).with_pieces_merged()
  expect merged.pieces.map(piece => "{piece.name} {piece.size}")
    == ["one 3", "needier 4", "doubled 8"]
}
