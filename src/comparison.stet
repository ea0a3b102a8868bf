// Decides which of two placements is better, from the contests that ranking.stet lists.
import ./choices
import ./placement { Placement, any_lost }
import ./ranking { Contest, Side, are_contests_of, combinations, has_contest, losing, rank }
import ./remains

part comparison_theorems, proofs/comparison

// `at` is the position of the contest that decided it.
pub type Verdict = tie | win(side: Side, at: Size)

// The first contest that isn't level decides.
pub fn decide(list: [Contest]) -> Verdict {
  claim (result is :tie) == list.all(contest => contest.first.value() == contest.second.value())
  claim if result is :win(side, at) {
    at < list.size
      and list[at].winner() == side
      and list[..at].all(contest => contest.first.value() == contest.second.value())
  }

  // A placement that's nowhere better never wins.
  claim if list.all(contest => contest.first.value() >= contest.second.value()) {
    result is not :win(:first, _)
  }

  claim if list.all(contest => contest.second.value() >= contest.first.value()) {
    result is not :win(:second, _)
  }

  for at, contest in list {
    if contest.winner() is some(side) { return :win(side, at) }
  }

  :tie
}

// Whether every combination of the most disks that were counted loses something, under both
// placements. Then so does every larger one, with or without a dead rack, and a tie is final.
pub fn ends_in_certain_loss(list: [Contest]) -> Bool {
  list.last_where(contest => not contest.has_dead_rack) is some(last)
    and last.first == last.combinations
    and last.second == last.combinations
}
