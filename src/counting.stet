// Counts the combinations of failed disks that lose at least one piece.
//
// The search fails disks in order, so it meets each combination once. It stops as soon as a piece
// is lost, since every way to finish the combination then loses, and as soon as no piece can be
// lost with the failures that are left. Pieces that are in the same state after different
// failures have the same future, so those counts are remembered. That's what makes a regular
// layout, such as RAID groups or a ring, quick at any limit.
import big { Nat }
import ./choices { binomial }
import ./placement { Disk }

// All that counting needs to know of a piece. It's lost when more than `spare` of the entries of
// `disks` have failed.
pub data Exposure { disks: List<Disk>, spare: Size }

// Renumbers the disks in a standard way. Taken alone, pieces of the same shape have the same
// counts.
pub fn Exposure.shape(self) -> Exposure {
  in_order = @disks.sorted()
  var disks = List<Disk>()
  for number, fragments in in_order.chunks_by(disk => disk).map(run => run.size).sorted() {
    disks.grow_by(fragments, number)
  }

  Exposure { disks, spare: @spare }
}

// Returns the number of ways to choose k of `disk_count` disks, for each k from 0 to `limit`.
pub fn combinations(disk_count: Size, limit: Size) -> List<Nat> {
  claim result.size == limit + 1
  claim every k in 0..=limit { result[k].value() == binomial(disk_count, k) }

  pascal_triangle(disk_count, limit)[disk_count]
}

// Returns how many combinations of k disks lose something, for each k from 0 to `limit`.
// `disk_count` is the number of disks that can fail, including those that no exposure names.
pub fn count_losing(
  exposures: [Exposure],
  disk_count: Size,
  limit: Size,
  memory: Size = default_memory,
) -> List<Nat> {
  positions = search_positions(exposures)
  var search = Search { disk_count, choose: pascal_triangle(disk_count, limit), memory }
  var threats = List<Threat>()
  for exposure in exposures { threats.push(search.add(exposure, positions)) }

  var counts: List<Nat> = [Nat.zero()]
  for failures in 1..=limit {
    counts.push(
      search.count(0, threats.filter(threat => search.is_live(threat, failures)), failures)
    )
  }

  counts
}

spec fn is_pascals(rows: [List<Nat>]) -> Bool {
  every n, row in rows {
    every k, ways in row { ways.value() == binomial(n, k) }
  }
}

// Row n has the number of ways to choose k of n, for each k from 0 to `limit`.
fn pascal_triangle(last_row: Size, limit: Size) -> List<List<Nat>> {
  claim result.size == last_row + 1 and is_pascals(result)
  claim every row in result { row.size == limit + 1 }

  one = Nat.from_u64(1)
  var rows: List<List<Nat>> = [
    List.filled_by(limit + 1, k => if k == 0 { one } else { Nat.zero() }),
  ]
  for n in 0..last_row {
    invariant rows.size == n + 1 and is_pascals(rows)
    invariant every row in rows { row.size == limit + 1 }

    row = List.filled_by(limit + 1, k => if k == 0 { one } else { rows[n][k - 1].add(rows[n][k]) })
    rows.push(row)
  }

  rows
}

// Gives each disk that's named its position in the search. The other disks come after these. Any
// order gives the same counts, but finishing one piece before starting another leaves fewer states.
fn search_positions(exposures: [Exposure]) -> Map<Disk, Size> {
  var positions = Map<Disk, Size>()
  while nearest_to_placed(exposures, positions) is some(index) {
    for disk in exposures[index].disks {
      if not positions.has(disk) { positions.put(disk, positions.size) }
    }
  }

  positions
}

// Of the pieces that have a disk with no position, finds the one that has the fewest.
fn nearest_to_placed(exposures: [Exposure], positions: Map<Disk, Size>) -> Size? {
  var nearest: Size? = none, fewest = Int.max_value()
  for index, exposure in exposures {
    unplaced = exposure.disks.count(disk => not positions.has(disk))
    if 0 < unplaced < fewest { (nearest, fewest) = (index, unplaced) }
  }

  nearest
}

// What one disk holds of one piece. A piece's shares are stored together, in the search's order,
// and end with one that holds nothing.
type Share {
  position: Size,
  fragments: Size,
  remaining: Size,  // the fragments in this share and the piece's later ones
  largest: Size,    // the most fragments in any one of those shares
}

// A piece partway through the search: its next undecided share, and how many more fragments it can
// lose and survive.
type Threat { share: Size, spare: Int }

// All that a count depends on.
type State { first: Int, failures: Int, threats: List<Threat> }

// A state is worth remembering if it's slow to count, and simple enough that it may come up again.
const min_failures_remembered = 4
const max_threats_remembered = 256

// Bounds the memory for remembered counts to some tens of megabytes. It doesn't limit the input.
const default_memory = 2_000_000

type Search {
  disk_count: Size,
  choose: List<List<Nat>>,
  shares: List<Share> = [],
  known: Map<State, Nat> = Map(),
  memory: Size,  // how much `known` may hold, in units the size of a threat
  memory_used: Int = 0,
}

// Stores a piece's shares, and returns the piece as it is before any disk has failed.
fn Search.add(edit self, exposure: Exposure, positions: Map<Disk, Size>) -> Threat {
  first = @shares.size
  placed =
    exposure.disks.map(disk => positions.get(disk) else panic("every disk has a position")).sorted()
  for run in placed.chunks_by(position => position) {
    @shares.push(Share { position: run[0], fragments: run.size, remaining: 0, largest: 0 })
  }

  @shares.push(Share { position: @disk_count, fragments: 0, remaining: 0, largest: 0 })
  for at in reverse first..@shares.size - 1 {
    @shares[at].remaining = @shares[at].fragments + @shares[at + 1].remaining
    @shares[at].largest = max(@shares[at].fragments, @shares[at + 1].largest)
  }

  Threat { share: first, spare: exposure.spare }
}

// Returns false only if this many more failures can't lose the piece.
fn Search.is_live(self, threat: Threat, failures: Int) -> Bool {
  share = @shares[threat.share]
  threat.spare < min(share.remaining, failures * share.largest)
}

// Counts the ways to fail exactly `failures` of the disks from position `first` on, so that one of
// the threats is lost.
fn Search.count(edit self, first: Int, take threats: List<Threat>, failures: Int) -> Nat {
  require failures >= 1

  if threats.is_empty() { return Nat.zero() }
  if failures == 2 and @disk_count - first <= word_bits {
    return Nat.from_u64(u64(@count_pairs(first, threats)))
  }

  if failures < min_failures_remembered or threats.size > max_threats_remembered {
    return @count_by_next_failure(first, threats, failures)
  }

  state = State { first, failures, threats }
  if @known.get(state) is some(total) { return total }
  total = @count_by_next_failure(first, state.threats, failures)
  @remember(state, total)
  total
}

fn Search.remember(edit self, take state: State, total: Nat) {
  cost = state.threats.size + 10  // The entry itself is about as large as ten threats.
  if @memory_used + cost > @memory {
    @known.clear()
    @memory_used = 0
  }

  @memory_used += cost
  @known.put(state, total)
}

fn Search.count_by_next_failure(
  edit self,
  first: Int,
  take threats: List<Threat>,
  failures: Int,
) -> Nat {
  var total = Nat.zero()
  for next_failed in first..=@disk_count - failures {
    if threats.is_empty() { break }
    if @after_failure(threats, next_failed, failures - 1) is some(rest) {
      if failures > 1 {
        total = total.add(@count(next_failed + 1, rest, failures - 1))
      }
    } else {
      total = total.add(@choose[@disk_count - next_failed - 1][failures - 1])
    }

    @survive(edit threats, next_failed, failures)
  }

  total
}

const word_bits = 64

// Counts the last two failures in one pass, since that's where most of the search's time goes. Bit
// i stands for the disk at position `first + i`.
fn Search.count_pairs(self, first: Int, threats: [Threat]) -> Int {
  require 0 <= @disk_count - first <= word_bits

  // The disks that lose a piece alone, and for each disk, the later ones that lose a piece with it.
  var fatal: u64 = 0, partners = [u64(0); word_bits]
  for threat in threats {
    var at = threat.share
    while @shares[at].remaining > threat.spare {
      share = @shares[at]
      at += 1
      if share.fragments > threat.spare {
        fatal |= u64(1) << (share.position - first)
      } else {
        partners[share.position - first] |= @holding_more(at, threat.spare - share.fragments, first)
      }
    }
  }

  disks = @disk_count - first
  var total = 0
  for bit in 0..disks {
    is_fatal = ((fatal >> bit) & 1) == 1
    total += if is_fatal { disks - bit - 1 } else { ((fatal | partners[bit]) >> bit).count_ones() }
  }

  total
}

// Returns the bits of a piece's disks, from this share on, that hold more than `spare` fragments.
fn Search.holding_more(self, from_share: Int, spare: Int, first: Int) -> u64 {
  var bits: u64 = 0, at = from_share
  while @shares[at].largest > spare {
    if @shares[at].fragments > spare { bits |= u64(1) << (@shares[at].position - first) }
    at += 1
  }

  bits
}

// Returns the threats that are live after this disk fails, or none if its failure loses a piece.
fn Search.after_failure(
  self,
  threats: [Threat],
  position: Int,
  failures_left: Int,
) -> List<Threat>? {
  var rest = List<Threat>()
  for threat in threats {
    share = @shares[threat.share]
    next = if share.position == position {
      Threat { share: threat.share + 1, spare: threat.spare - share.fragments }
    } else {
      threat
    }

    if next.spare < 0 { return none }
    if @is_live(next, failures_left) { rest.push(next) }
  }

  rest
}

// Moves the threats past a disk that doesn't fail, and drops those that are then safe.
fn Search.survive(self, edit threats: List<Threat>, position: Int, failures: Int) {
  for edit threat in threats {
    if @shares[threat.share].position == position { threat.share += 1 }
  }

  threats.retain(threat => @is_live(threat, failures))
}
