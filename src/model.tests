// A slow and obvious model, written from the spec's words. It calls nothing of the program's.
import random

pub data Stored { size: Int, needs: Int, disks: List<Int> }

// Disk 3 is named d3, and racks and pieces are named by their positions too, as r0 and p0.
pub data World { rack_count: Int, rack_of: List<Int>, pieces: List<Stored> }

// Racks may be of unequal size, and a disk may hold nothing, or several fragments of one piece.
pub fn random_world(seed: u64) -> World {
  var rng = random.new(seed)
  rack_count = 1 + rng.below(3)
  rack_of = List.filled_by(rack_count + rng.below(6), disk => if disk < rack_count {
    disk
  } else {
    Int(rng.below(rack_count))
  })

  var pieces = List<Stored>()
  for _ in 0..=rng.below(5) {
    disks = List.filled_by(1 + rng.below(6), _ => Int(rng.below(rack_of.size)))
    needs = 1 + min(rng.below(disks.size), rng.below(disks.size))
    pieces.push(Stored { size: rng.below(20), needs, disks })
  }

  World { rack_count, rack_of, pieces }
}

pub fn World.map_text(self) -> Text {
  var text = ""
  for rack in 0..@rack_count { text.add("rack r{rack} holds {names(@disks_in(rack))}\n") }
  for index, piece in @pieces {
    text.add("piece p{index} size {piece.size} needs {piece.needs} on {names(piece.disks)}\n")
  }

  text
}

fn names(disks: [Int]) -> Text { disks.map(disk => "d{disk}").join(" ") }

fn World.disks(self) -> List<Int> { List.filled_by(@rack_of.size, disk => disk) }

pub fn World.disks_in(self, rack: Int?) -> List<Int> {
  @disks().filter(disk => @rack_of[disk] == rack)
}

// Returns the positions of the pieces that don't survive.
pub fn World.lost_pieces(self, dead_rack: Int?, failed: [Int]) -> List<Int> {
  var lost = List<Int>()
  for index, piece in @pieces {
    remaining = piece.disks.count(disk => @rack_of[disk] != dead_rack and not failed.has(disk))
    if remaining < piece.needs { lost.push(index) }
  }

  lost
}

pub data Tally { combinations: Int = 0, losing: Int = 0, amount_lost: Int = 0 }

// Tries every set of up to `limit` disks, beside each of the given dead racks in turn.
pub fn World.tallies(self, dead_racks: [Int?], limit: Int) -> List<Tally> {
  var tallies = List<Tally>()
  for dead_rack in dead_racks {
    for bits in 0..1 << @rack_of.size {
      failed = @disks().filter(disk => ((bits >> disk) & 1) == 1)
      if failed.size > limit or failed.any(disk => @rack_of[disk] == dead_rack) { continue }
      lost = @lost_pieces(dead_rack, failed)
      tallies.grow_to(failed.size + 1, Tally {})
      edit tally = tallies[failed.size]
      tally.combinations += 1
      if not lost.is_empty() { tally.losing += 1 }
      tally.amount_lost += lost.sum(piece => @pieces[piece].size)
    }
  }

  tallies
}

pub fn lowest_terms(top: Int, bottom: Int) -> Text {
  common = top.gcd(bottom)
  if common == bottom { "{top / common}" } else { "{top / common}/{bottom / common}" }
}

pub fn World.every_rack(self) -> List<Int?> { List.filled_by(@rack_count, rack => some(rack)) }

// The losing counts in the order that decides, so that the lesser list is the better one.
pub fn World.ranking(self, limit: Size) -> List<Int> { @ranked_rows(limit).map(row => row.losing) }

pub data Ranked { disks: Int, racks: Int, losing: Int }

// The rows go from the fewest failures up, with a rack as one. Among equals, disks alone are first.
pub fn World.ranked_rows(self, limit: Size) -> List<Ranked> {
  var rows = List<Ranked>()
  for disks, tally in @tallies([none], limit) {
    rows.push(Ranked { disks, racks: 0, losing: tally.losing })
  }

  for disks, tally in @tallies(@every_rack(), limit) {
    rows.push(Ranked { disks, racks: 1, losing: tally.losing })
  }

  rows.sorted_by(row => (row.disks + row.racks, row.racks))
}

// Another placement on the same disks, with each piece's first fragment somewhere else.
pub fn World.with_pieces_moved(self, step: Int) -> World {
  var moved = copy self
  for index, edit piece in moved.pieces {
    piece.disks[0] = (piece.disks[0] + step + index) % @rack_of.size
  }

  moved
}

// Small worlds that share their racks, but no disks or pieces. That makes a large world whose
// tallies follow from those of its groups.
pub data Site { groups: List<World> }

const site_racks = 4

// No rack loses a piece by itself, or every combination with that rack would lose.
pub fn random_site(seed: u64, least_disks: Int) -> Site {
  var rng = random.new(seed), groups = List<World>()
  while groups.sum(group => group.rack_of.size) < least_disks {
    rack_of = List.filled_by(site_racks + rng.below(3), disk => if disk < site_racks {
      disk
    } else {
      Int(rng.below(site_racks))
    })

    var group = World { rack_count: site_racks, rack_of, pieces: [] }
    for _ in 0..=rng.below(3) {
      disks = List.filled_by(3 + rng.below(5), _ => Int(rng.below(rack_of.size)))
      group.pieces.push(Stored { size: rng.below(20), needs: 1 + rng.below(2), disks })
      if group.every_rack().any(rack => not group.lost_pieces(rack, []).is_empty()) {
        _ = group.pieces.pop()
      }
    }

    groups.push(group)
  }

  Site { groups }
}

// Seven pools of 7 or 8 disks. Most have 100 pieces, and no rack loses a piece by itself.
pub fn random_pools(seed: u64) -> Site {
  var rng = random.new(seed), groups = List<World>()
  for _ in 0..7 {
    rack_of = List.filled_by(7 + rng.below(2), disk => disk % site_racks)
    var pool = World { rack_count: site_racks, rack_of, pieces: [] }, deck = pool.disks()
    for _ in 0..if rng.below(8) == 0 { 1 } else { 100 } {
      rng.shuffle(edit deck)
      disks = deck[..4 + rng.below(3)]
      needs = 1 + rng.below(disks.size - 3)
      pool.pieces.push(Stored { size: rng.below(2), needs, disks })
    }

    groups.push(pool)
  }

  Site { groups }
}

pub fn Site.as_world(self) -> World {
  var world = World { rack_count: site_racks, rack_of: [], pieces: [] }
  for group in @groups {
    offset = world.rack_of.size
    world.rack_of.extend(group.rack_of)
    for piece in group.pieces {
      world.pieces.push(Stored { ..piece, disks: piece.disks.map(disk => offset + disk) })
    }
  }

  world
}

// A combination is one from each group, and is safe only if they all are.
pub fn Site.tallies(self, dead_rack: Int?, limit: Int) -> List<Tally> {
  var so_far: List<Tally> = [Tally { combinations: 1 }]
  for group in @groups {
    var joined = List<Tally>()
    for failed_here, here in group.tallies([dead_rack], limit) {
      for failed_before, before in so_far.first_items(limit - failed_here + 1) {
        joined.grow_to(failed_before + failed_here + 1, Tally {})
        edit tally = joined[failed_before + failed_here]
        tally.combinations += before.combinations * here.combinations
        tally.losing += before.combinations * here.combinations - before.safe() * here.safe()
        tally.amount_lost += before.amount_lost * here.combinations
          + before.combinations * here.amount_lost
      }
    }

    so_far = joined
  }

  so_far
}

fn Tally.safe(self) -> Int { @combinations - @losing }
