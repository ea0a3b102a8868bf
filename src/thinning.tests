import random

fn loses(exposures: [Exposure], failed: Int) -> Bool {
  exposures.any(each => each.disks.count(disk => ((failed >> disk) & 1) == 1) > each.spare)
}

test "the same sets of disks lose something, whatever the limit and the memory" (seed: u64) {
  set_time_limit(120s)
  var rng = random.new(seed), deck = List.filled_by(9, disk => Size(disk))

  // Most pieces are on a few of the disks, so that a rare one is all that some sets lose.
  exposures = List.filled_by(min_pieces + 20, _ => {
    if rng.below(40) == 0 { rng.shuffle(edit deck) }
    var disks = deck[..5].filter(_ => rng.below(8) > 0)
    if disks.is_empty() or rng.below(8) == 0 { disks.push(deck[rng.below(5)]) }
    Exposure { disks, spare: disks.size - 1 - rng.below(min(disks.size, 2)) }
  })

  kept = thin(exposures, rng.below(7), max_bytes: [0, 2000, default_max_bytes][rng.below(3)])
  for failed in 0..1 << deck.size { expect loses(kept, failed) == loses(exposures, failed) }
}

test "a piece is left out if earlier ones have all its sets, in whatever order" {
  pairs: List<List<Disk>> = [[0, 1], [2, 1], [0, 2]]
  mirrors = pairs.map(disks => Exposure { disks, spare: 1 })
  stripe = Exposure { disks: [2, 0, 1], spare: 1 }
  doubled = Exposure { disks: [0, 1, 1], spare: 1 }
  expect thin(mirrors + List.filled(min_pieces, stripe) + [doubled], 4) == mirrors + [doubled]
}

test "a piece with too many sets to list is kept" {
  wide = List.filled(min_pieces, Exposure { disks: List.filled_by(60, disk => disk), spare: 30 })
  expect thin(wide, 60) == wide
}
