// Decides which of two placements is better.
import big { Nat }
import ./placement { Placement }
import ./risk { Assessment }

pub type Side = first | second

// How many combinations lose data under each placement, for one kind of failure.
pub data Contest { has_dead_rack: Bool, failures: Size, first: Nat, second: Nat }

// `at` is the position of the contest that decided it.
pub type Verdict = tie | win(side: Side, at: Size)

// Returns a disk that the placements don't both have in the same rack. If there is one, their
// counts are of different combinations, and can't be compared.
pub fn mismatched_disk(first: Placement, second: Placement) -> Text? {
  first_racks = rack_by_disk(first)
  second_racks = rack_by_disk(second)
  (first.disk_names + second.disk_names).first_where(
    disk => first_racks.get(disk) != second_racks.get(disk)
  )
}

fn rack_by_disk(placement: Placement) -> Map<Text, Text> {
  var racks = Map<Text, Text>()
  for rack in placement.racks {
    for disk in rack.disks { racks[placement.disk_names[disk]] = rack.name }
  }

  racks
}

// Lists the contests with the fewest failed disks first, since those failures are the likeliest. A
// higher limit then only adds to the end, so it may break a tie, but never changes a winner.
pub fn contests(first: Assessment, second: Assessment) -> List<Contest> {
  require first.no_rack.rows.size == second.no_rack.rows.size
  require first.any_rack.size == second.any_rack.size

  var list = List<Contest>()
  for failures, row in first.no_rack.rows {
    other = second.no_rack.rows[failures]
    list.push(Contest { has_dead_rack: false, failures, first: row.losing, second: other.losing })
    if failures < first.any_rack.size {
      list.push(Contest {
        has_dead_rack: true,
        failures,
        first: first.any_rack[failures].losing,
        second: second.any_rack[failures].losing,
      })
    }
  }

  list
}

// Returns the side with fewer losing combinations, or none if they have as many.
pub fn Contest.winner(self) -> Side? {
  claim (result == :first) == (@first.value() < @second.value())
  claim (result == :second) == (@second.value() < @first.value())

  order = @first.compare(@second)
  if order < 0 { :first } else if order > 0 { :second } else { none }
}

// The first contest that isn't level decides.
pub fn decide(list: [Contest]) -> Verdict {
  claim (result is :tie) == list.all(contest => contest.first.value() == contest.second.value())
  claim if result is :win(side, at) {
    at < list.size
      and list[at].winner() == side
      and list[..at].all(contest => contest.first.value() == contest.second.value())
  }

  // A placement that's nowhere better never wins.
  claim if list.all(contest => contest.first.value() >= contest.second.value()) {
    result is not :win(:first, _)
  }

  claim if list.all(contest => contest.second.value() >= contest.first.value()) {
    result is not :win(:second, _)
  }

  for at, contest in list {
    if contest.winner() is some(side) { return :win(side, at) }
  }

  :tie
}

// Swapping the placements swaps the winner, and changes nothing else.
pub proof fn order_is_ignored(list: [Contest], swapped: [Contest]) {
  require swapped.size == list.size
  require every i in 0..list.size {
    swapped[i].first == list[i].second and swapped[i].second == list[i].first
  }

  claim match decide(list) {
    :tie => decide(swapped) is :tie
    :win(side, at) => decide(swapped) is :win(other, other_at) and other != side and other_at == at
  }
}
