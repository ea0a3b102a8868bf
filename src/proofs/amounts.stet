// Lemmas for why the amount lost can be added up piece by piece.
part of amounts

spec fn times_lost(piece: Piece, dead: [Int], disks: [Int], k: Int) -> Int {
  choices(disks, k).count(failed => piece.has_too_few(dead, failed))
}

spec fn amount_by_pieces(pieces: [Piece], dead: [Int], disks: [Int], k: Int) -> Int {
  pieces.sum(piece => piece.size.value() * times_lost(piece, dead, disks, k))
}

spec fn amount_by_shapes(sizes: [MapEntry<Shape, Nat>], disk_count: Int, k: Int) -> Int {
  sizes.sum(entry => entry.value.value() * entry.key.losing(disk_count, k))
}

proof fn amounts_add_up(pieces: [Piece], dead: [Int], disks: [Int], k: Int) {
  claim choices(disks, k).sum(failed => size_lost(pieces, dead, failed))
    == amount_by_pieces(pieces, dead, disks, k)

  sum_by_rows_or_columns(
    choices(disks, k),
    pieces,
    (failed, piece) => if piece.has_too_few(dead, failed) { piece.size.value() } else { 0 },
    failed => size_lost(pieces, dead, failed),
    piece => piece.size.value() * times_lost(piece, dead, disks, k),
  )
}
