// A lemma for merging pieces.
part of placement

// The piece is added to the merged one at `index`, which may be new.
proof fn one_more_merged(before: [Piece], after: [Piece], index: Int, done: [Piece], piece: Piece) {
  require lose_alike(before, done), 0 <= index <= before.size, index < after.size
  require after[index].needs == piece.needs and is_permutation(after[index].disks, piece.disks)
  require if index == before.size {
    after == before + [after[index]] and after[index].size.value() == piece.size.value()
  } else {
    after == before.with_item_at(index, after[index])
      and after[index].needs == before[index].needs
      and after[index].disks == before[index].disks
      and after[index].size.value() == before[index].size.value() + piece.size.value()
  }

  claim lose_alike(after, done + [piece])
}

// Mentions an outage, so that the prover applies to it what's known of every one.
pub proof fn name_outage(outage: Outage) {
  claim any other: Outage { other.failed == outage.failed and other.dead == outage.dead }
}
