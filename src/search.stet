// Searches for the combinations of failed disks that lose at least one piece.
//
// The search fails disks in order, so it meets each combination once. It stops as soon as a piece
// is lost, since every way to finish the combination then loses, and as soon as no piece can be
// lost with the failures that are left. Pieces that are in the same state after different
// failures have the same future, so those counts are remembered. That's what makes one long pool,
// such as a ring of narrow stripes, quick at any limit.
import big { Nat }
import ./choices { choices, has_no_repeats, occurrences }
import ./exposure { Exposure, are_on, losing, losing_in_any_order, some_exposure_lost }
import ./holdings { Holdings, Threat, word_bits }
import ./pascal { is_pascals }
import ./placement { Disk }

part proofs/search

// Returns how many combinations of k disks lose something, for each k from 0 to `limit`.
// `disks` are all those that can fail, including those that no exposure names.
pub fn count_by_search(
  exposures: [Exposure],
  disks: [Disk],
  limit: Size,
  room: Size = default_room_in_threats,
) -> List<Nat> {
  proved require has_no_repeats(disks) and are_on(exposures, disks)
  claim result.size == limit + 1
  claim every k, count in result { count.value() == losing(exposures, disks, k) }

  positions = search_positions(exposures, disks)
  spec order = positions.keys()
  var stored = Holdings(disks.size), threats = List<Threat>()
  for at, exposure in exposures {
    invariant stored.are_undecided(threats, 0)
    invariant stand_for(stored, threats, exposures[..at], order)

    placed = exposure.disks.map(disk => positions.get(disk) else panic("every disk has a position"))
    prove every position in 0..order.size {
      placed.count_of(position) == exposure.disks.count_of(order[position])
    } by {
      prove every i, disk in exposure.disks { (placed[i] == position) == (disk == order[position]) }
      same_places(placed, position, exposure.disks, order[position])
    }

    threats.push(Threat { share: stored.add(placed), spare: exposure.spare })
  }

  prove every k in 0..limit + 1 { stored.losing(0, threats, k) == losing(exposures, disks, k) } by {
    positions_stand_for_disks(stored, threats, exposures, order, k)
    losing_in_any_order(exposures, order, disks, k)
  }

  proof holdings.nothing_to_count(stored, 0, threats, 0)
  var search = Search { holdings: stored, choose: pascal.triangle(disks.size, limit), room }
  var counts: List<Nat> = [Nat.zero()]
  for failures in 1..limit + 1 {
    invariant counts.size == failures
    invariant every k, count in counts { count.value() == losing(exposures, disks, k) }

    live = threats.filter(threat => search.holdings.is_live(threat, failures))
    proof holdings.only_live_threats_count(search.holdings, threats, live, 0, failures)
    counts.push(search.count(0, live, failures))
  }

  counts
}

// Gives each disk its position in the search, with those that no exposure names last. Any order
// gives the same counts, but finishing one piece before starting another leaves fewer states.
fn search_positions(exposures: [Exposure], disks: [Disk]) -> Map<Disk, Size> {
  proved require has_no_repeats(disks) and are_on(exposures, disks)
  claim is_numbered(result) and is_permutation(result.keys(), disks)

  var positions = Map<Disk, Size>()
  while nearest_to_placed(exposures, positions) is some(index) {
    invariant is_numbered(positions) and every disk, _ in positions { disks.has(disk) }

    place(edit positions, exposures[index].disks)
  }

  place(edit positions, disks)
  proof choices.distinct_items(positions.keys())
  proof choices.same_members(positions.keys(), disks)
  positions
}

spec fn is_numbered(positions: Map<Disk, Size>) -> Bool {
  every at, entry in positions.entry_list() { entry.value == at }
}

// Gives the next positions to those of the disks that have none.
fn place(edit positions: Map<Disk, Size>, disks: [Disk]) {
  proved require is_numbered(positions)
  claim is_numbered(positions)
  claim every disk: Disk {
    positions.has(disk) == ((old positions).has(disk) or disks.has(disk))
  }

  for disk in disks {
    if not positions.has(disk) { positions.put(disk, positions.size) }
  }
}

// Of the pieces that have a disk with no position, finds the one that has the fewest.
fn nearest_to_placed(exposures: [Exposure], positions: Map<Disk, Size>) -> Size? {
  var nearest: Size? = none, fewest = Int.max_value()
  for index, exposure in exposures {
    unplaced = exposure.disks.count(disk => not positions.has(disk))
    if 0 < unplaced < fewest { (nearest, fewest) = (index, unplaced) }
  }

  nearest
}

// All that a count depends on.
type State { first: Int, failures: Int, threats: List<Threat> }

// A state is worth remembering if it's slow to count, and simple enough that it may come up again.
const min_failures_remembered = 4
const max_threats_remembered = 256

// Bounds the memory for remembered counts to some tens of megabytes. It doesn't limit the input.
const default_room_in_threats = 2_000_000

type Search {
  holdings: Holdings,
  choose: List<List<Nat>>,
  known: Map<State, Nat> = Map(),
  room: Size,  // how much `known` may hold, in units the size of a threat
  room_used: Int = 0,
}
  claim is_pascals(@choose)
  // A remembered count is never wrong.
  claim every state, total in @known {
    total.value() == @holdings.losing(state.first, state.threats, state.failures)
  }

// Counts the ways to fail exactly `failures` of the disks from position `first` on, so that one of
// the threats is lost.
fn Search.count(edit self, first: Int, take threats: List<Threat>, failures: Int) -> Nat {
  require failures >= 1
  proved require first >= 0 and @holdings.are_undecided(threats, first)
  claim result.value() == @holdings.losing(first, threats, failures)

  if threats.is_empty() { return Nat.zero() }
  if failures == 2 and @holdings.disk_count - first <= word_bits {
    return Nat.from_u64(u64(@holdings.count_pairs(first, threats)))
  }

  if failures < min_failures_remembered or threats.size > max_threats_remembered {
    return @count_by_next_failure(first, threats, failures)
  }

  state = State { first, failures, threats }
  if @known.get(state) is some(total) { return total }
  total = @count_by_next_failure(first, state.threats, failures)
  @remember(state, total)
  total
}

fn Search.remember(edit self, take state: State, total: Nat) {
  proved require total.value() == @holdings.losing(state.first, state.threats, state.failures)

  cost = state.threats.size + 10  // The entry itself is about as large as ten threats.
  if @room_used + cost > @room {
    @known.clear()
    @room_used = 0
  }

  @room_used += cost
  @known.put(state, total)
}

fn Search.count_by_next_failure(
  edit self,
  first: Int,
  take threats: List<Threat>,
  failures: Int,
) -> Nat {
  proved require first >= 0 and failures >= 1 and @holdings.are_undecided(threats, first)
  claim result.value() == @holdings.losing(first, threats, failures)

  spec whole = @holdings.losing(first, threats, failures)
  var total = Nat.zero()
  for next_failed in first..@holdings.disk_count - failures + 1 {
    invariant @holdings.are_undecided(threats, next_failed)
    invariant total.value() + @holdings.losing(next_failed, threats, failures) == whole

    if threats.is_empty() { break }
    proof holdings.losing_by_first(@holdings, next_failed, threats, failures)
    if @holdings.after_failure(threats, next_failed, failures - 1) is some(rest) {
      proof holdings.nothing_to_count(@holdings, next_failed + 1, rest, failures - 1)
      if failures > 1 {
        total = total.add(@count(next_failed + 1, rest, failures - 1))
      }
    } else {
      proof choices.number_of_choices(
        range_list(next_failed + 1, @holdings.disk_count),
        failures - 1,
      )
      total = total.add(@choose[@holdings.disk_count - next_failed - 1][failures - 1])
    }

    @holdings.survive(edit threats, next_failed, failures)
  }

  proof holdings.nothing_to_count(
    @holdings,
    max(first, @holdings.disk_count - failures + 1),
    threats,
    failures,
  )
  total
}
