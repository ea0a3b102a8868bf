// Works out each piece's own chance of being lost, over every outcome and whatever the limit.
import big { Nat }
import ./chance { Chance, Chances }
import ./fraction { Fraction }
import ./placement { Piece, Placement }
import ./tally { tally }

pub data PieceRisks {
  expected_loss: Fraction,
  highest_chance: Fraction,
  most_at_risk: List<Piece>,  // all that have the highest chance, in order, or none if that's 0
}

// How many of a piece's fragments are on each of its disks, rack by rack, and how many it can
// spare. Pieces of the same spread have the same chance.
type Spread { racks: List<List<Size>>, spare: Size }

pub fn assess(placement: Placement, chances: Chances) -> PieceRisks {
  denominator = chances.certainty(placement.disk_names.size, placement.racks.size)
  rack_of = rack_position_by_disk(placement)
  var known = Map<Spread, Nat>(), amount = Nat.zero()
  var highest = Nat.zero(), most_at_risk = List<Piece>()
  for piece in placement.pieces {
    spread = Spread.of(piece, rack_of)
    lost = known.get_or_insert_by(spread, () => spread.chance_of_loss(placement, chances))
    amount = amount.add(piece.size.mul(lost))
    if lost.compare(highest) > 0 { (highest, most_at_risk) = (lost, []) }
    if lost == highest and not lost.is_zero() { most_at_risk.push(piece) }
  }

  PieceRisks {
    expected_loss: Fraction { numerator: amount, denominator },
    highest_chance: Fraction { numerator: highest, denominator },
    most_at_risk,
  }
}

// Disks are numbered rack by rack.
fn rack_position_by_disk(placement: Placement) -> List<Size> {
  var racks = List<Size>()
  for index, rack in placement.racks { racks.grow_by(rack.disks.size, index) }
  racks
}

fn Spread.of(piece: Piece, rack_of: [Size]) -> Spread {
  runs = tally(piece.disks)
  racks = runs.chunks_by(run => rack_of[run.item]).map(rack => rack.map(run => run.count).sorted())
  Spread { racks: racks.sorted(), spare: piece.disks.size - piece.needs }
}

// The result is out of the whole placement's certainty, so that all pieces' can be compared.
fn Spread.chance_of_loss(self, placement: Placement, chances: Chances) -> Nat {
  // The chance of having lost each number of fragments so far, up to those that can be spared.
  var damage = List.filled_by(@spare + 1, lost => Nat.from_u64(u64(lost == 0)))
  for disks in @racks {
    var if_alive = copy damage
    for fragments in disks {
      if_alive = either(chances.disk, worse(if_alive, fragments), if_alive)
    }

    // It makes no difference what a dead rack's own disks did.
    any_disks = chances.disk.total.pow(disks.size)
    if_dead = worse(damage, disks.sum()).map(weight => weight.mul(any_disks))
    damage = either(chances.rack, if_dead, if_alive)
  }

  disk_count = @racks.sum(disks => disks.size)
  var lost = chances.certainty(disk_count, @racks.size)
  for weight in damage {
    lost = lost.checked_sub(weight) else panic("a chance is at most 1")
  }

  others =
    chances.certainty(placement.disk_names.size - disk_count, placement.racks.size - @racks.size)
  lost.mul(others)
}

// The damage after this many more fragments are lost.
fn worse(damage: [Nat], fragments: Size) -> List<Nat> {
  List.filled_by(damage.size, lost => if lost < fragments {
    Nat.zero()
  } else {
    damage[lost - fragments]
  })
}

fn either(chance: Chance, if_fails: [Nat], if_lasts: [Nat]) -> List<Nat> {
  lasting = chance.lasting()
  List.filled_by(
    if_fails.size,
    lost => if_fails[lost].mul(chance.failing).add(if_lasts[lost].mul(lasting)),
  )
}
