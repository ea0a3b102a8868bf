// Follows pieces through the search, as it decides for each disk in turn whether that one fails.
// Here a disk is known by its position in the search.
import ./tally { tally }

// What one disk holds of one piece. A piece's shares are stored together, in the search's order,
// and end with one that holds nothing.
type Share {
  position: Size,
  fragments: Size,
  remaining: Size,  // the fragments in this share and the piece's later ones
  largest: Size,    // the most fragments in any one of those shares
}

// A piece partway through the search: its next undecided share, and how many more fragments it can
// lose and survive.
pub data Threat { share: Size, spare: Int }

pub type Holdings { pub readonly disk_count: Size, shares: List<Share> }

pub fn Holdings.new(disk_count: Size) -> Holdings { Holdings { disk_count, shares: [] } }

// Stores a piece that has a fragment at each of these positions, and returns its first share.
pub fn Holdings.add(edit self, positions: [Size]) -> Size {
  first = @shares.size
  for run in tally(positions) {
    @shares.push(Share { position: run.item, fragments: run.count, remaining: 0, largest: 0 })
  }

  @shares.push(Share { position: @disk_count, fragments: 0, remaining: 0, largest: 0 })
  for at in reverse first..@shares.size - 1 {
    @shares[at].remaining = @shares[at].fragments + @shares[at + 1].remaining
    @shares[at].largest = max(@shares[at].fragments, @shares[at + 1].largest)
  }

  first
}

// Returns false only if this many more failures can't lose the piece.
pub fn Holdings.is_live(self, threat: Threat, failures: Int) -> Bool {
  share = @shares[threat.share]
  threat.spare < min(share.remaining, failures * share.largest)
}

// Returns the threats that are live after this disk fails, or none if its failure loses a piece.
pub fn Holdings.after_failure(
  self,
  threats: [Threat],
  position: Int,
  failures_left: Int,
) -> List<Threat>? {
  var rest = List<Threat>()
  for threat in threats {
    share = @shares[threat.share]
    next = if share.position == position {
      Threat { share: threat.share + 1, spare: threat.spare - share.fragments }
    } else {
      threat
    }

    if next.spare < 0 { return none }
    if @is_live(next, failures_left) { rest.push(next) }
  }

  rest
}

// Moves the threats past a disk that doesn't fail, and drops those that are then safe.
pub fn Holdings.survive(self, edit threats: List<Threat>, position: Int, failures: Int) {
  for edit threat in threats {
    if @shares[threat.share].position == position { threat.share += 1 }
  }

  threats.retain(threat => @is_live(threat, failures))
}

pub const word_bits = 64

// The pairs of disks that lose something, with a bit for each disk.
type Pairs {
  fatal: u64 = 0,  // the disks that lose a piece alone
  // for each, the later ones that lose a piece with it
  partners: [u64; word_bits] = [0; word_bits],
}

// Counts the last two failures in one pass, since that's where most of the search's time goes. Bit
// i stands for the disk at position `first + i`.
pub fn Holdings.count_pairs(self, first: Int, threats: [Threat]) -> Int {
  require 0 <= @disk_count - first <= word_bits

  var pairs = Pairs {}
  for threat in threats { @mark_pairs(edit pairs, threat, first) }

  disks = @disk_count - first
  var total = 0
  for bit in 0..disks { total += pairs.count_from(bit, disks) }
  total
}

// Adds the pairs that lose this piece.
inline fn Holdings.mark_pairs(self, edit pairs: Pairs, threat: Threat, first: Int) {
  var at = threat.share
  while @shares[at].remaining > threat.spare {
    share = @shares[at]
    bit = share.position - first
    at += 1
    if share.fragments > threat.spare {
      pairs.fatal |= u64(1) << bit
    } else {
      pairs.partners[bit] |= @holding_more(at, threat.spare - share.fragments, first)
    }
  }
}

// Counts the pairs whose earlier disk is this one.
fn Pairs.count_from(self, bit: Int, disks: Int) -> Int {
  is_fatal = ((@fatal >> bit) & 1) == 1
  if is_fatal { disks - bit - 1 } else { ((@fatal | @partners[bit]) >> bit).count_ones() }
}

// Returns the bits of a piece's disks, from this share on, that hold more than `spare` fragments.
fn Holdings.holding_more(self, from_share: Int, spare: Int, first: Int) -> u64 {
  var bits: u64 = 0, at = from_share
  while @shares[at].largest > spare {
    if @shares[at].fragments > spare { bits |= u64(1) << (@shares[at].position - first) }
    at += 1
  }

  bits
}
