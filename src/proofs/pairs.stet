// Lemmas for counting pairs by bits.
part of holdings

// A share's disk holds just that share, and the rest of the piece is on later disks.
proof fn held_by_share(holdings: Holdings, at: Int, first: Int) {
  spec share = holdings.shares[at]

  require 0 <= at < holdings.shares.size and share.fragments > 0

  claim every bit in 0..word_bits {
    holdings.held(at, first + bit)
      == if first + bit == share.position {
        share.fragments
      } else {
        holdings.held(at + 1, first + bit)
      }
  } by {
    held_is_bounded(holdings, at + 1, first + bit)
  }

  claim every bit in 0..word_bits {
    share.position < first + bit < holdings.disk_count or holdings.held(at + 1, first + bit) == 0
  } by {
    held_is_bounded(holdings, at + 1, first + bit)
  }
}

proof fn ones_from(word: u64, from: Int, end: Int) {
  require 0 <= from < end <= word_bits, every bit in end..word_bits { not has_bit(word, bit) }
  decreases end - from
  claim (word >> from).count_ones() == range_list(from, end).count(bit => has_bit(word, bit))

  if from + 1 < end {
    ones_from(word, from + 1, end)

    // Dropping the lowest bit leaves the bits that were just counted.
    prove (word >> from) >> 1 == word >> (from + 1) by bits
  } else {
    prove (word >> from) >> 1 == 0 by bits
  }
}

proof fn losing_pairs_from(
  holdings: Holdings,
  threats: [Threat],
  pairs: Pairs,
  first: Int,
  bit: Int,
) {
  spec disks = holdings.disk_count - first

  require 0 <= bit < disks
  require every later in bit + 1..disks {
    pairs.has(bit, later) == threats.any(
      each => holdings.pair_exceeds(each.share, each.spare, first + bit, first + later)
    )
  }

  claim holdings.losing(first + bit, threats, 2)
    == range_list(bit + 1, disks).count(later => pairs.has(bit, later))
      + holdings.losing(first + bit + 1, threats, 2)

  losing_by_first(holdings, first + bit, threats, 2)
  choices.choices_of_one(range_list(first + bit + 1, holdings.disk_count))
  prove holdings.endings(first + bit + 1, 1)
    == range_list(bit + 1, disks).map(later => [first + later])
  prove every later in bit + 1..disks {
    pairs.has(bit, later) == holdings.loses(threats, [first + bit] + [first + later])
  }
}
