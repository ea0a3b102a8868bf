import random
import ./pascal { combinations }
import ./placement { numbered }

// The plain version tries every set of disks.
fn plain_counts(exposures: [Exposure], disk_count: Size) -> List<Nat> {
  var counts = List.filled(disk_count + 1, u64(0))
  for failed in 0..1 << disk_count {
    if exposures.any(each => each.disks.count(disk => ((failed >> disk) & 1) == 1) > each.spare) {
      counts[failed.count_ones()] += 1
    }
  }

  counts.map(count => Nat.from_u64(count))
}

fn texts(counts: [Nat]) -> Text { counts.map(count => count.decimal()).join(" ") }

test "the counts are those of trying every set of disks" (seed: u64) {
  var rng = random.new(seed)
  disk_count = 1 + rng.below(10)
  var exposures = List<Exposure>()
  for _ in 0..rng.below(7) {
    disks = List.filled_by(1 + rng.below(7), _ => Size(rng.below(disk_count)))
    exposures.push(Exposure { disks, spare: max(rng.below(disks.size), rng.below(disks.size)) })
  }

  expected = plain_counts(exposures, disk_count)
  limit = rng.below(disk_count + 1)
  expect count_by_search(exposures, numbered(disk_count), disk_count) == expected
  expect count_by_search(exposures, numbered(disk_count), limit) == expected[..limit + 1]
  expect count_by_search(exposures, numbered(disk_count), disk_count, room: 30) == expected
}

test "the counts are right with more pieces than the search remembers" (seed: u64) {
  set_time_limit(120s)
  var rng = random.new(seed), deck = List.filled_by(12, disk => Size(disk))
  exposures = List.filled_by(max_threats_remembered + 44, _ => {
    rng.shuffle(edit deck)
    Exposure { disks: deck[..6], spare: 5 }
  })

  expect count_by_search(exposures, numbered(12), 7) == plain_counts(exposures, 12)[..8]
}

test "a combination that destroys several pieces counts once" {
  pair = Exposure { disks: [0, 1], spare: 1 }
  expect texts(count_by_search([pair, pair], numbered(4), 4)) == "0 0 1 2 1"
  expect texts(count_by_search([pair, Exposure { disks: [1, 2], spare: 1 }], numbered(4), 4))
    == "0 0 2 3 1"
}

test "two fragments on one disk are lost together" {
  expect texts(count_by_search([Exposure { disks: [0, 1, 0], spare: 1 }], numbered(3), 3))
    == "0 1 2 1"
}

test "a wide stripe is counted without listing its combinations" {
  stripe = Exposure { disks: List.filled_by(30, disk => disk), spare: 15 }
  counts = count_by_search([stripe], numbered(30), 17)
  expect texts(counts[15..]) == "0 145422675 119759850"
}

test "mirrored pairs are counted without listing their combinations" {
  pairs = List.filled_by(24, i => Exposure { disks: [i, i + 24], spare: 1 })

  // 24 failures are safe only if they take one disk from each pair, which 2^24 of them do.
  safe = Nat.from_u64(1 << 24)
  expect count_by_search(pairs, numbered(48), 24)[24].add(safe) == combinations(48, 24)[24]
}

test "counts are right on either side of 64 disks" {
  disk_count = each(63, 64, 65, 66, 70)
  chain = List.filled_by(disk_count - 1, i => Exposure { disks: [i, i + 1], spare: 1 })

  // There are (n - k + 1 choose k) ways to pick k of n in a row with no two side by side.
  for k, losing in count_by_search(chain, numbered(disk_count), 3) {
    expect losing.add(combinations(disk_count - k + 1, k)[k]) == combinations(disk_count, k)[k]
  }
}
