// Disks, racks, and where each piece of data lives.
import big { Nat }
import ./choices { choices }

part proofs/placement

// A position in a placement's `disk_names`.
pub type Disk = Size

// Returns the first `count` disks.
pub fn numbered(count: Size) -> List<Disk> {
  claim result == range_list(0, count)

  List.filled_by(count, disk => disk)
}

pub data Rack { name: Text, disks: List<Disk> }

// `disks` has an entry for each copy or fragment, so a disk that holds two of them appears twice.
// A copy is just a fragment of a piece that needs only one.
pub data Piece { name: Text, size: Nat, needs: Int, disks: List<Disk> }
  where 1 <= needs <= disks.size

// A piece is lost exactly when fewer of its copies or fragments remain than it needs. `dead` are
// the disks of a dead rack, and `failed` are any others that are down.
pub spec fn Piece.has_too_few(self, dead: [Int], failed: [Int]) -> Bool {
  @disks.count(disk => not dead.has(disk) and not failed.has(disk)) < @needs
}

pub spec fn any_lost(pieces: [Piece], dead: [Int], failed: [Int]) -> Bool {
  pieces.any(piece => piece.has_too_few(dead, failed))
}

pub spec fn size_lost(pieces: [Piece], dead: [Int], failed: [Int]) -> Int {
  pieces.sum(piece => if piece.has_too_few(dead, failed) { piece.size.value() } else { 0 })
}

// Any disks at all that are down. Claims range over this, since an `every` over a plain list covers
// only those that code could hold, and a combination in a proof has no such limit.
pub spec data Outage { dead: List<Int>, failed: List<Int> }

// Every outage loses some of both lists of pieces or of neither, and the same amount.
pub spec fn lose_alike(some_pieces: [Piece], others: [Piece]) -> Bool {
  every outage: Outage {
    any_lost(some_pieces, outage.dead, outage.failed)
        == any_lost(others, outage.dead, outage.failed)
      and size_lost(some_pieces, outage.dead, outage.failed)
        == size_lost(others, outage.dead, outage.failed)
  }
}

pub fn Piece.is_lost(self, dead: [Disk], failed: [Disk]) -> Bool {
  claim result == @has_too_few(dead, failed)

  @disks.count(disk => dead.has(disk) or failed.has(disk)) > @disks.size - @needs
}

pub type Placement {
  pub readonly disk_names: List<Text>,
  pub readonly racks: List<Rack>,
  pub readonly pieces: List<Piece>,
}
  claim @disk_names.all_distinct(name => name)
  claim has_each_disk_once(@racks, @disk_names.size)
  claim are_on_real_disks(@pieces, @disk_names.size)

// Each disk is in exactly one rack, and the racks have no others.
pub spec fn has_each_disk_once(racks: [Rack], disk_count: Int) -> Bool {
  racks.flat_map(rack => rack.disks) == range_list(0, disk_count)
}

pub spec fn are_on_real_disks(pieces: [Piece], disk_count: Int) -> Bool {
  every piece in pieces {
    every disk in piece.disks { disk < disk_count }
  }
}

pub fn Placement.new(
  take disk_names: List<Text>,
  take racks: List<Rack>,
  take pieces: List<Piece>,
) -> Placement {
  proved require disk_names.all_distinct(name => name)
  proved require has_each_disk_once(racks, disk_names.size)
  proved require are_on_real_disks(pieces, disk_names.size)

  Placement { disk_names, racks, pieces }
}

pub spec fn Placement.disks_outside(self, dead: [Int]) -> List<Int> {
  range_list(0, @disk_names.size).filter(disk => not dead.has(disk))
}

// Every way for k disks to fail beside the dead ones.
pub spec fn Placement.combinations(self, dead: [Int], k: Int) -> List<List<Int>> {
  choices(@disks_outside(dead), k)
}

// A combination counts once, however many pieces it destroys.
pub spec fn Placement.losing(self, dead: [Int], k: Int) -> Int {
  @combinations(dead, k).count(failed => any_lost(@pieces, dead, failed))
}

pub spec fn Placement.amount_lost(self, dead: [Int], k: Int) -> Int {
  @combinations(dead, k).sum(failed => size_lost(@pieces, dead, failed))
}

pub fn Placement.total_size(self) -> Nat {
  claim result.value() == @pieces.sum(piece => piece.size.value())

  var total = Nat.zero()
  for piece in @pieces { total = total.add(piece.size) }
  total
}

// Returns the disks that no piece is on, in order. A piece of size 0 is still a piece.
pub fn Placement.empty_disks(self) -> List<Disk> {
  claim result == range_list(0, @disk_names.size)
    .filter(disk => not @pieces.any(piece => piece.disks.has(disk)))

  var in_use = Set<Disk>()
  for at, piece in @pieces {
    invariant every disk in 0..@disk_names.size {
      in_use.has(disk) == @pieces[..at].any(done => done.disks.has(disk))
    }

    in_use.extend(piece.disks)
  }

  numbered(@disk_names.size).filter(disk => not in_use.has(disk))
}

// Joins the pieces that are always lost together, because they need as many of the same disks. The
// joined piece has their total size, and the first one's name.
pub fn Placement.with_pieces_merged(self) -> Placement {
  claim result.disk_names == @disk_names and result.racks == @racks
  claim lose_alike(result.pieces, @pieces)

  var by_layout = Map<(Int, List<Disk>), Piece>()
  for at, piece in @pieces {
    invariant are_on_real_disks(by_layout.values(), @disk_names.size)
    invariant every key, kept in by_layout {
      key.0 == kept.needs and is_permutation(key.1, kept.disks)
    }

    invariant lose_alike(by_layout.values(), @pieces[..at])

    layout = (piece.needs, piece.disks.sorted())
    spec before = by_layout.values()
    spec index = by_layout.keys().find(layout) else before.size
    edit merged = by_layout.get_or_insert_by(layout, () => Piece { ..piece, size: Nat.zero() })
    merged.size = merged.size.add(piece.size)
    proof one_more_merged(before, by_layout.values(), index, @pieces[..at], piece)
  }

  Placement { disk_names: @disk_names, racks: @racks, pieces: by_layout.values() }
}
