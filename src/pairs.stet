// Counts the pairs of disks that lose something, when the disks that are left fit in a word.
part of holdings

pub const word_bits = 64

// The pairs of disks that lose something, with a bit for each disk.
type Pairs {
  fatal: u64 = 0,  // the disks that lose a piece alone
  // for each, the later ones that lose a piece with it
  partners: [u64; word_bits] = [0; word_bits],
}

spec fn Pairs.has(self, earlier: Int, later: Int) -> Bool {
  0 <= earlier < word_bits
    and (has_bit(@fatal, earlier) or has_bit(@fatal, later) or has_bit(@partners[earlier], later))
}

// No bit is beyond the disks, and a disk's partners all come after it.
spec fn Pairs.fits(self, disks: Int) -> Bool {
  (every bit in disks..word_bits { not has_bit(@fatal, bit) }) and every i in 0..word_bits {
    every j in 0..word_bits {
      if has_bit(@partners[i], j) { i < j < disks }
    }
  }
}

// Whether the disks at two positions hold more than `spare` of a piece, from the share `at` on.
spec fn Holdings.pair_exceeds(self, at: Int, spare: Int, one: Int, other: Int) -> Bool {
  @held(at, one) + @held(at, other) > spare
}

// Counts the last two failures in one pass, since that's where most of the search's time goes. Bit
// i stands for the disk at position `first + i`.
pub fn Holdings.count_pairs(self, first: Int, threats: [Threat]) -> Int {
  require 0 <= @disk_count - first <= word_bits
  proved require @are_undecided(threats, first)
  claim result == @losing(first, threats, 2)

  disks = @disk_count - first
  var pairs = Pairs {}
  for done, threat in threats {
    invariant every j in 0..disks {
      every i in 0..j {
        pairs.has(i, j) == threats[..done].any(
          each => @pair_exceeds(each.share, each.spare, first + i, first + j)
        )
      }
    }

    @mark_pairs(edit pairs, threat, first)
  }

  var total = 0
  for bit in 0..disks {
    invariant total + @losing(first + bit, threats, 2) == @losing(first, threats, 2)

    proof losing_pairs_from(self, threats, pairs, first, bit)
    total += pairs.count_from(bit, disks)
  }

  total
}

// Adds the pairs that lose this piece.
inline fn Holdings.mark_pairs(self, edit pairs: Pairs, threat: Threat, first: Int) {
  spec disks = @disk_count - first
  proved require 0 <= disks <= word_bits and @is_undecided(threat, first) and pairs.fits(disks)
  claim pairs.fits(disks)
  claim every j in 0..disks {
    every i in 0..j {
      pairs.has(i, j)
        == ((old pairs).has(i, j)
          or @pair_exceeds(threat.share, threat.spare, first + i, first + j))
    }
  }

  var at = threat.share
  while @shares[at].remaining > threat.spare {
    invariant every j in 0..disks {
      every i in 0..j {
        (pairs.has(i, j) or @pair_exceeds(at, threat.spare, first + i, first + j))
          == ((old pairs).has(i, j)
            or @pair_exceeds(threat.share, threat.spare, first + i, first + j))
      }
    }

    share = @shares[at]
    bit = share.position - first
    proof held_by_share(self, at, first)
    at += 1
    if share.fragments > threat.spare {
      pairs.fatal |= u64(1) << bit
    } else {
      pairs.partners[bit] |= @holding_more(at, threat.spare - share.fragments, first)
    }
  }

  prove every j in 0..disks {
    every i in 0..j { not @pair_exceeds(at, threat.spare, first + i, first + j) }
  } by {
    damage_is_bounded(self, at, [first + i, first + j])
  }
}

// Counts the pairs whose earlier disk is this one.
fn Pairs.count_from(self, bit: Int, disks: Int) -> Int {
  proved require 0 <= bit < disks <= word_bits and @fits(disks)
  claim result == range_list(bit + 1, disks).count(later => @has(bit, later))

  is_fatal = ((@fatal >> bit) & 1) == 1
  proof ones_from(@fatal | @partners[bit], bit, disks)
  proof range_list_join(bit, bit + 1, disks)

  prove is_fatal or not has_bit(@fatal | @partners[bit], bit)
  if is_fatal { disks - bit - 1 } else { ((@fatal | @partners[bit]) >> bit).count_ones() }
}

// Returns the bits of a piece's disks, from this share on, that hold more than `spare` fragments.
fn Holdings.holding_more(self, from_share: Int, spare: Int, first: Int) -> u64 {
  proved require 0 <= from_share < @shares.size and @shares[from_share].position >= first
  proved require spare >= 0 and @disk_count - first <= word_bits
  claim every bit in 0..word_bits {
    has_bit(result, bit) == (@held(from_share, first + bit) > spare)
  }

  var bits: u64 = 0, at = from_share
  while @shares[at].largest > spare {
    invariant every bit in 0..word_bits {
      (has_bit(bits, bit) or @held(at, first + bit) > spare)
        == (@held(from_share, first + bit) > spare)
    }

    proof held_by_share(self, at, first)
    if @shares[at].fragments > spare { bits |= u64(1) << (@shares[at].position - first) }
    at += 1
  }

  prove every bit in 0..word_bits { @held(at, first + bit) <= spare } by {
    held_is_bounded(self, at, first + bit)
  }

  bits
}
