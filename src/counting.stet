// Counts the combinations of failed disks that lose something. A count takes these steps, and each
// is proved to leave the answer alone:
//
// 1. Pieces that are always lost together are merged, once for all the counts (placement.stet).
// 2. The dead racks' disks are taken out, which turns each piece into an exposure (remains.stet).
// 3. The pieces that so few failures can't lose are left out, by `exposures_at_risk` below.
// 4. Thinning drops those that are never lost unless an earlier one is too (thinning.stet).
// 5. They're split into pools that share no disk, whose safe counts multiply (pools.stet).
// 6. Each pool's combinations are searched (search.stet).
//
// The amount that's lost needs no such search, and is added up in amounts.stet.
import big { Nat }
import ./choices { choices, has_no_repeats }
import ./exposure { Exposure, are_on, losing, some_exposure_lost, survives_each_choice }
import ./placement { Piece, Placement, any_lost }
import ./pools
import ./remains { Remains, lost_stays_lost, lost_with_its_exposure, stands_for }
import ./thinning

part proofs/counting

// Returns how many combinations of k disks lose something, for each k up to the most that fail.
pub fn count_losing(remains: Remains) -> List<Nat> {
  claim result.size == remains.most_failures + 1
  claim every k, count in result { count.value() == remains.placement.losing(remains.dead, k) }

  spec (disks, limit) = (remains.disks, remains.most_failures)

  // The overall chance asks for every set of dead racks, and many sets end at one of these exits.
  if remains.placement.pieces.any(piece => remains.has_lost(piece)) {
    prove every k in 0..limit + 1 {
      remains.placement.losing(remains.dead, k) == choices(disks, k).size
    } by {
      all_combinations_lose(remains.placement, remains.dead, k)
    }

    return remains.combinations
  }

  proof choices.choices_at_the_ends(disks, 0)
  if remains.most_failures == 0 { return [Nat.zero()] }

  exposures = exposures_at_risk(remains)
  spec at_risk = exposures
  kept = thinning.thin(exposures, remains.most_failures)
  prove every k in 0..limit + 1 { losing(kept, disks, k) == losing(at_risk, disks, k) } by {
    thinning.same_counts(kept, at_risk, disks, k)
  }

  pools.count_by_pools(kept, remains.disks, remains.most_failures)
}

// Returns the exposures of the pieces that may be lost within the limit.
fn exposures_at_risk(remains: Remains) -> List<Exposure> {
  spec pieces = remains.placement.pieces
  spec dead = remains.dead
  spec disks = remains.disks
  spec limit = remains.most_failures

  proved require not any_lost(pieces, dead, [])
  claim are_on(result, disks)
  claim every k in 0..limit + 1 {
    losing(result, disks, k) == remains.placement.losing(dead, k)
  }

  var exposures = List<Exposure>()
  for at, piece in remains.placement.pieces {
    // The pieces that are left out make no difference to any combination within the limit.
    invariant every k in 0..limit + 1 { lose_together(pieces[..at], dead, exposures, disks, k) }

    exposure = remains.exposure_of(piece) else panic("no piece is lost yet")
    spec (before, left) = (exposures, exposure)
    if exposure.may_be_lost(remains.most_failures) { exposures.push(exposure) }
    prove every k in 0..limit + 1 {
      lose_together(pieces[..at] + [piece], dead, exposures, disks, k)
    } by {
      one_more_exposure(pieces[..at], piece, dead, before, left, exposures, disks, k, limit)
    }
  }

  exposures
}
