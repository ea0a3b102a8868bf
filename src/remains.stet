// What's left of a placement once some racks are dead. Every count starts from this.
import big { Nat }
import ./choices { choices, has_no_repeats }
import ./exposure { Exposure }
import ./pascal
import ./placement { Disk, Outage, Piece, Placement, name_outage, numbered }

part proofs/remains

pub type Remains {
  pub readonly placement: read Placement,
  pub readonly dead: [Disk],
  pub readonly disks: List<Disk>,  // all the others, which may still fail
  pub readonly most_failures: Size,
  pub readonly combinations: List<Nat>,  // of each number of those disks, up to `most_failures`
  // Every fragment is looked up for each set of dead racks, so the dead disks are in a table too.
  is_dead: List<Bool>,
}
  claim @disks == @placement.disks_outside(@dead) and has_no_repeats(@disks)
  claim @most_failures <= @disks.size and @combinations.size == @most_failures + 1
  claim every k, ways in @combinations { ways.value() == choices(@disks, k).size }
  claim @is_dead.size == @placement.disk_names.size
  claim every disk, is_dead in @is_dead { is_dead == @dead.has(disk) }

pub fn Remains.new(placement: Placement, dead: [Disk], limit: Size) -> Remains {
  claim result.placement == placement and result.dead == dead
  claim result.most_failures == min(limit, result.disks.size)

  disks = numbered(placement.disk_names.size).filter(disk => not dead.has(disk))
  proof disks_outside_differ(placement, dead)
  most_failures = min(limit, disks.size)
  combinations = pascal.combinations(disks.size, most_failures)
  prove every k, ways in combinations { ways.value() == choices(disks, k).size } by {
    choices.number_of_choices(disks, k)
  }

  is_dead = List.filled_by(placement.disk_names.size, disk => dead.has(disk))
  Remains { placement, dead, disks, most_failures, combinations, is_dead }
}

// Whether the dead disks lose the piece by themselves.
pub fn Remains.has_lost(self, piece: Piece) -> Bool {
  proved require every disk in piece.disks { disk < @placement.disk_names.size }
  claim result == piece.has_too_few(@dead, [])

  piece.disks.count(disk => not @is_dead[disk]) < piece.needs
}

// Any disks that fail beside the dead ones lose the piece just if they lose the exposure.
pub spec fn stands_for(exposure: Exposure, piece: Piece, dead: [Int]) -> Bool {
  every outage: Outage {
    piece.has_too_few(dead, outage.failed) == exposure.is_lost(outage.failed)
  }
}

// Returns what's left of a piece without the dead disks, or none if it's lost already.
pub fn Remains.exposure_of(self, piece: Piece) -> Exposure? {
  proved require every disk in piece.disks { disk < @placement.disk_names.size }
  claim (result is none) == piece.has_too_few(@dead, [])
  claim if result is some(left) {
    stands_for(left, piece, @dead) and every disk in left.disks { @disks.has(disk) }
  }

  disks = @live_disks_of(piece)
  proof disks_outside_differ(@placement, @dead)
  prove every outage: Outage {
    piece.disks.count(disk => not @dead.has(disk) and not outage.failed.has(disk))
      == disks.size - disks.count(disk => outage.failed.has(disk))
  }

  Exposure { spare: try Size.of(disks.size - piece.needs), disks }
}

fn Remains.live_disks_of(self, piece: Piece) -> List<Disk> {
  proved require every disk in piece.disks { disk < @placement.disk_names.size }
  claim result == piece.disks.filter(disk => not @dead.has(disk))

  // This allocates just once, where `filter` would grow its list several times.
  var disks = List<Disk>()
  disks.reserve(piece.disks.size)
  for disk in piece.disks {
    if not @is_dead[disk] { disks.push(disk) }
  }

  disks
}
