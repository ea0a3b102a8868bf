// A slow and obvious model of the overall chance of loss, as README.md defines it. It tries every
// outcome, with the disks of dead racks too, and calls nothing of the program's.
import random
import ./model { World }

pub data Ratio { top: Int, bottom: Int }
pub data Rates { disk: Ratio, rack: Ratio }

// They may be 0 or 1, and needn't be in lowest terms.
pub fn random_rates(seed: u64) -> Rates {
  var rng = random.new(~seed)
  Rates { disk: random_ratio(edit rng), rack: random_ratio(edit rng) }
}

// The numbers are small enough that the model's sums fit in an Int.
fn random_ratio(edit rng: random.Rng) -> Ratio {
  bottom = 1 + rng.below(10)
  top = if rng.below(2) == 0 { 1 } else { rng.below(bottom + 1) }
  Ratio { top, bottom }
}

pub fn Ratio.written(self) -> Text { "{@top}/{@bottom}" }

pub fn Rates.as_options(self) -> Text {
  "--disk-chance {@disk.written()} --rack-chance {@rack.written()}"
}

// `weight` is its chance, out of all the outcomes' weights.
pub data Outcome { weight: Int, dead_racks: Int, failures: Int, lost: List<Int> }

pub fn outcomes(world: World, rates: Rates) -> List<Outcome> {
  var all = List<Outcome>()
  for rack_bits in 0..1 << world.rack_count {
    for disk_bits in 0..1 << world.rack_of.size {
      var weight = 1, dead_racks = 0, failed_disks = 0, down = List<Int>()
      for rack in 0..world.rack_count {
        is_dead = ((rack_bits >> rack) & 1) == 1
        weight *= if is_dead { rates.rack.top } else { rates.rack.bottom - rates.rack.top }
        dead_racks += Int(is_dead)
      }

      for disk, rack in world.rack_of {
        (has_failed, is_dead) = (((disk_bits >> disk) & 1) == 1, ((rack_bits >> rack) & 1) == 1)
        weight *= if has_failed { rates.disk.top } else { rates.disk.bottom - rates.disk.top }
        if has_failed and not is_dead { failed_disks += 1 }
        if has_failed or is_dead { down.push(disk) }
      }

      lost = world.lost_pieces(none, down)
      all.push(Outcome { weight, dead_racks, failures: dead_racks + failed_disks, lost })
    }
  }

  all
}

pub fn weight_of(all: [Outcome], happens: fn(Outcome) -> Bool) -> Int {
  all.sum(outcome => if happens(outcome) { outcome.weight } else { 0 })
}

pub fn Outcome.loses(self) -> Bool { not @lost.is_empty() }

pub fn counted_loss(all: [Outcome], limit: Int) -> Int {
  weight_of(all, each => each.failures <= limit and each.loses())
}

// Worlds of up to five racks, whose pieces mostly survive a dead rack or two.
pub fn random_world(seed: u64) -> World {
  if seed % 2 == 0 { return model.random_world(seed) }

  var rng = random.new(seed)
  rack_count = 3 + rng.below(3)
  rack_of = List.filled_by(rack_count + rng.below(3), disk => if disk < rack_count {
    disk
  } else {
    Int(rng.below(rack_count))
  })

  pieces = List.filled_by(1 + rng.below(4), _ => {
    disks = List.filled_by(4 + rng.below(4), _ => Int(rng.below(rack_of.size)))
    model.Stored { size: rng.below(20), needs: 1 + rng.below(2), disks }
  })

  World { rack_count, rack_of, pieces }
}
