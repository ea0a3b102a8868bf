// The comparison of two maps, which follows their own reports.
part of report

// What the two placements are called.
pub type Names { pub readonly first: Text, pub readonly second: Text }
  // Whatever names a placement says which one it is.
  claim @first != @second

// Takes the names as they're printed, and numbers them if they're the same.
pub fn Names.new(first: Str, second: Str) -> Names {
  if first != second { return Names { first, second } }
  Names { first: "{first} (1)", second: "{second} (2)" }
}

fn Names.of_side(self, side: Side) -> Text {
  if side is :first { @first } else { @second }
}

pub fn of_comparison(names: Names, contests: [Contest], limit: Size) -> Text {
  var cells: List<List<Text>> = [["failure", names.first, names.second, "better"]]
  for contest in contests {
    better = if contest.winner() is some(side) { names.of_side(side) } else { "tie" }
    cells.push([failure_text(contest), "{contest.first}", "{contest.second}", better])
  }

  grid = unicode.format_table(cells, [:left, :right, :right])
  "Combinations that lose data\n{grid}\n{verdict_text(names, contests, limit)}"
}

fn verdict_text(names: Names, contests: [Contest], limit: Size) -> Text {
  :win(side, at) = comparison.decide(contests) else return tie_text(contests)

  var text = "Better: {names.of_side(side)}, {margin_text(contests[at], side)}.\n"
  if contests[at].is_provisional(limit) {
    text.add("Note: a higher limit could change the winner.\n")
  }

  loser: Side = if side is :first { :second } else { :first }
  if contests.first_where(contest => contest.winner() == loser) is some(upset) {
    text.add("Trade-off: {names.of_side(loser)} wins a later row, {margin_text(upset, loser)}.\n")
  }

  text
}

fn tie_text(contests: [Contest]) -> Text {
  tie = "Tie: the counts are equal in every row.\n"
  if comparison.ends_in_certain_loss(contests) { return tie }
  tie + "Note: a higher limit could break the tie.\n"
}

fn margin_text(contest: Contest, winner: Side) -> Text {
  counts = match winner {
    :first => "{contest.first} against {contest.second}"
    :second => "{contest.second} against {contest.first}"
  }

  "with {counts} for the failure of {failure_text(contest)}"
}

fn failure_text(contest: Contest) -> Text {
  disks = contest.failures.with_noun("disk")
  if not contest.has_dead_rack { return disks }
  if contest.failures == 0 { "a rack" } else { "a rack and {disks}" }
}

// A placement that leaves data out has less to lose, which could pass for being safer.
pub fn size_note(first: Placement, second: Placement) -> Text {
  (first_size, second_size) = (first.total_size(), second.total_size())
  if first_size == second_size { return "" }
  "Note: the maps hold different amounts of data, {first_size} and {second_size}.\n"
}

pub fn safety_text(names: Names, safety: Safety) -> Text {
  match safety {
    :safer(side) => "Safer at these chances: {names.of_side(side)}.\n"
    :equal => "Equally safe at these chances.\n"
    :too_close => "Too close to call at these chances: raise the limit.\n"
  }
}
