// Adds up the amount that the combinations lose.
//
// Unlike chances, amounts do add up across pieces. So each piece contributes its size once for
// every combination that loses it, whatever else that combination loses.
import big { Nat }
import ./choices { choices }
import ./exposure { are_on }
import ./placement { Piece, size_lost }
import ./remains { Remains, lost_stays_lost, lost_with_its_exposure }
import ./shape { Shape }

part proofs/amounts

// Returns the total over all combinations of k disks, for each k up to the most that fail.
pub fn amounts_lost(remains: Remains) -> List<Nat> {
  spec pieces = remains.placement.pieces
  spec dead = remains.dead
  spec disks = remains.disks
  spec limit = remains.most_failures

  claim result.size == limit + 1
  claim every k, amount in result { amount.value() == remains.placement.amount_lost(dead, k) }

  var size_by_shape = Map<Shape, Nat>(), size_already_lost = Nat.zero()
  for at, piece in remains.placement.pieces {
    invariant every k in 0..limit + 1 {
      amount_by_pieces(pieces[..at], dead, disks, k)
        == size_already_lost.value() * choices(disks, k).size
          + amount_by_shapes(size_by_shape.entry_list(), disks.size, k)
    }

    if remains.exposure_of(piece) is some(exposure) {
      shape = Shape.of(exposure)
      prove are_on([exposure], disks) and shape.counts_like(exposure, disks)
      prove every k in 0..limit + 1 {
        times_lost(piece, dead, disks, k) == shape.losing(disks.size, k)
      } by {
        lost_with_its_exposure(exposure, piece, dead, disks, k)
      }

      add_size(edit size_by_shape, shape, piece.size)
    } else {
      prove every k in 0..limit + 1 {
        times_lost(piece, dead, disks, k) == choices(disks, k).size
      } by {
        lost_stays_lost(piece, dead, disks, k)
      }

      size_already_lost = size_already_lost.add(piece.size)
    }
  }

  prove every k in 0..limit + 1 {
    remains.placement.amount_lost(dead, k) == amount_by_pieces(pieces, dead, disks, k)
  } by {
    amounts_add_up(pieces, dead, disks, k)
  }

  amounts = amounts_of_shapes(size_by_shape, remains.disks.size, remains.most_failures)
  List.filled_by(amounts.size, k => amounts[k].add(size_already_lost.mul(remains.combinations[k])))
}

fn add_size(edit size_by_shape: Map<Shape, Nat>, shape: Shape, size: Nat) {
  claim every other, _ in size_by_shape { other == shape or (old size_by_shape).has(other) }
  claim every disk_count: Size {
    every k: Size {
      amount_by_shapes(size_by_shape.entry_list(), disk_count, k)
        == amount_by_shapes((old size_by_shape).entry_list(), disk_count, k)
          + size.value() * shape.losing(disk_count, k)
    }
  }

  edit total = size_by_shape.get_or_insert(shape, Nat.zero())
  total = total.add(size)
}

// Pieces of one shape are lost equally often, so each shape is counted just once.
fn amounts_of_shapes(size_by_shape: Map<Shape, Nat>, disk_count: Size, limit: Size) -> List<Nat> {
  proved require limit <= disk_count
  proved require every shape, _ in size_by_shape { shape.fragments.size <= disk_count }
  claim result.size == limit + 1
  claim every k, amount in result {
    amount.value() == amount_by_shapes(size_by_shape.entry_list(), disk_count, k)
  }

  var amounts = List.filled(limit + 1, Nat.zero())
  entries = size_by_shape.entry_list()
  for at, entry in entries {
    invariant every k, amount in amounts {
      amount.value() == amount_by_shapes(entries[..at], disk_count, k)
    }

    counts = entry.key.count_for_one_piece(disk_count, limit)
    amounts = List.filled_by(limit + 1, k => amounts[k].add(entry.value.mul(counts[k])))
  }

  amounts
}
