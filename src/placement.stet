// Disks, racks, and where each piece of data lives.
import big { Nat }

// A position in a placement's `disk_names`.
pub type Disk = Size

// Returns the first `count` disks.
pub fn numbered(count: Size) -> List<Disk> {
  claim result == range_list(0, count)

  List.filled_by(count, disk => disk)
}

pub data Rack { name: Text, disks: List<Disk> }

// `disks` has an entry for each copy or fragment, so a disk that holds two of them appears twice.
// A copy is just a fragment of a piece that needs only one.
pub data Piece { name: Text, size: Nat, needs: Int, disks: List<Disk> }
  where 1 <= needs <= disks.size

// `dead` are the disks of a dead rack, and `failed` are any others that are down.
pub fn Piece.is_lost(self, dead: [Disk], failed: [Disk]) -> Bool {
  // A piece is lost exactly when fewer of its copies or fragments remain than it needs.
  claim result == (@disks.count(disk => not dead.has(disk) and not failed.has(disk)) < @needs)

  @disks.count(disk => dead.has(disk) or failed.has(disk)) > @disks.size - @needs
}

pub type Placement {
  pub readonly disk_names: List<Text>,
  pub readonly racks: List<Rack>,
  pub readonly pieces: List<Piece>,
}
  claim @disk_names.all_distinct(name => name)
  claim has_each_disk_once(@racks, @disk_names.size)
  claim are_on_real_disks(@pieces, @disk_names.size)

// Each disk is in exactly one rack, and the racks have no others.
pub spec fn has_each_disk_once(racks: [Rack], disk_count: Int) -> Bool {
  racks.flat_map(rack => rack.disks) == range_list(0, disk_count)
}

pub spec fn are_on_real_disks(pieces: [Piece], disk_count: Int) -> Bool {
  every piece in pieces {
    every disk in piece.disks { disk < disk_count }
  }
}

pub fn Placement.new(
  take disk_names: List<Text>,
  take racks: List<Rack>,
  take pieces: List<Piece>,
) -> Placement {
  proved require disk_names.all_distinct(name => name)
  proved require has_each_disk_once(racks, disk_names.size)
  proved require are_on_real_disks(pieces, disk_names.size)

  Placement { disk_names, racks, pieces }
}

pub fn Placement.total_size(self) -> Nat {
  var total = Nat.zero()
  for piece in @pieces { total = total.add(piece.size) }
  total
}

// Joins the pieces that are always lost together, because they need as many of the same disks. The
// joined piece has their total size, and the first one's name.
pub fn Placement.with_pieces_merged(self) -> Placement {
  var by_layout = Map<(Int, List<Disk>), Piece>()
  for piece in @pieces {
    invariant are_on_real_disks(by_layout.values(), @disk_names.size)

    layout = (piece.needs, piece.disks.sorted())
    edit merged = by_layout.get_or_insert_by(layout, () => Piece { ..piece, size: Nat.zero() })
    merged.size = merged.size.add(piece.size)
  }

  Placement { disk_names: @disk_names, racks: @racks, pieces: by_layout.values() }
}
