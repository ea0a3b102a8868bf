// Words the results for a terminal.
import unicode
import ./chance { Chances }
import ./comparison
import ./fraction { Fraction, is_decimal_of }
import ./one_in { Rounding, Whole, is_one_in }
import ./outcomes { certainty, chance_of_loss }
import ./overall { Outlook, Range, Safety }
import ./placement { Disk, Piece, Placement }
import ./ranking { Contest, Side }
import ./risk { Assessment, Row }
import ./witness { Loss }

part proofs/report

const max_pieces_named = 3

// How chances of loss are written. One that has no "1 in N" keeps its percentage.
pub type Notation = percent | one_in

pub data Style { notation: Notation, shows_each_rack: Bool }

// All that's worked out about one map. It has an outlook if any chances were given.
pub data Findings { placement: Placement, assessment: Assessment, outlook: Outlook? }

pub fn of_placement(name: Str, findings: Findings, style: Style) -> Text {
  Findings { placement, assessment, outlook } = findings
  Style { notation, shows_each_rack } = style
  var text = heading(name, placement) + empty_disks_note(placement)
  text.add(risk_table("No dead rack", assessment.no_rack.rows, notation))
  any_rack = "Any one rack dead, and failed disks in the others"
  text.add(risk_table(any_rack, assessment.any_rack, notation))
  if shows_each_rack {
    for index, rack in placement.racks {
      title = "Rack {rack.name} dead, and failed disks in the others"
      text.add(risk_table(title, assessment.each_rack[index].rows, notation))
    }
  }

  text.add("\n" + warnings(placement, assessment))
  if outlook is some(known) { text.add("\n" + outlook_text(known, notation)) }
  text
}

fn heading(name: Str, placement: Placement) -> Text {
  disks = placement.disk_names.size.with_noun("disk")
  racks = placement.racks.size.with_noun("rack")
  pieces = placement.pieces.size.with_noun("piece")
  "{name}: {disks} in {racks}, {pieces} of total size {placement.total_size()}\n"
}

// Spares and the words of a remark on a rack's line can't be told apart, so all are named.
fn empty_disks_note(placement: Placement) -> Text {
  empty = placement.empty_disks()
  if empty.is_empty() { "" } else { "Note: no piece is on {disks_text(placement, empty)}.\n" }
}

fn disks_text(placement: Placement, disks: [Disk]) -> Text {
  names = disks.map(disk => placement.disk_names[disk]).join(" ")
  "{disks.size.with_noun("disk")} ({names})"
}

fn risk_table(title: Str, rows: [Row], notation: Notation) -> Text {
  var cells: List<List<Text>> = [
    ["failed", "combinations", "losing", "chance of loss", "expected amount lost"],
  ]
  for failures, row in rows {
    cells.push([
      "{failures}",
      "{row.combinations}",
      "{row.losing}",
      chance_cell(row.chance(), notation),
      amount_text(row.expected_loss()),
    ])
  }

  "\n{title}\n" + unicode.format_table(cells, [:right, :right, :right])
}

fn chance_cell(chance: Fraction, notation: Notation) -> Text {
  if notation is :one_in and one_in.written(chance, :nearest) is some(text) { return text }
  "{chance.exact()} = {chance.percent()}"
}

fn chance_text(chance: Fraction, notation: Notation, rounding: Rounding = :nearest) -> Text {
  spec top = chance.numerator.value()
  spec bottom = chance.denominator.value()

  claim every other: Whole {
    (if rounding is :up and other.value >= top { says_no_more(result, other.value, bottom) })
      and (if rounding is :down and other.value <= top {
        says_no_less(result, other.value, bottom)
      })
  }

  if notation is :one_in and one_in.written(chance, rounding) is some(text) { return text }
  chance.percent()
}

fn amount_text(amount: Fraction) -> Text {
  exact = amount.exact()
  if exact.has('/') { "{exact} = {amount.decimal()}" } else { exact }
}

fn warnings(placement: Placement, assessment: Assessment) -> Text {
  var text = ""
  if assessment.no_rack.warning is some(loss) { text.add(warning(placement, none, loss)) }
  for index, rack in placement.racks {
    if assessment.each_rack[index].warning is some(loss) {
      text.add(warning(placement, rack.name, loss))
    }
  }

  if text.is_empty() { "No warnings: none of these combinations loses data.\n" } else { text }
}

fn warning(placement: Placement, dead_rack: Str?, loss: Loss) -> Text {
  var causes = List<Text>()
  if dead_rack is some(name) { causes.push("rack {name}") }
  if not loss.failed.is_empty() { causes.push(disks_text(placement, loss.failed.sorted())) }
  "Warning: losing {causes.join(" and ")} destroys {pieces_text(loss.pieces)}\n"
}

fn pieces_text(pieces: [Piece]) -> Text {
  var names = pieces.first_items(max_pieces_named).map(piece => piece.name)
  if pieces.size > max_pieces_named { names.push("...") }
  "{pieces.size.with_noun("piece")} ({names.join(" ")})"
}

fn outlook_text(outlook: Outlook, notation: Notation) -> Text {
  Outlook { chances, limit, range, pieces } = outlook
  var cells: List<List<Text>> = [["dead racks", "chance of loss"]]
  for dead, chance in range.by_dead_racks { cells.push(["{dead}", chance_text(chance, notation)]) }

  (disk, rack) = (chances.disk.fraction().percent(), chances.rack.fraction().percent())
  var text = "If each disk fails with a chance of {disk}, and each rack with {rack}\n"
  text.add(unicode.format_table(cells, [:right]))

  (failures, uncounted) = (limit.with_noun("failure"), chance_text(range.uncounted, notation))
  text.add("Not counted: more than {failures}, with a chance of {uncounted}\n")
  text.add(range_line(range, notation))
  text.add("Expected amount lost: {pieces.expected_loss.decimal()}\n")
  if not pieces.most_at_risk.is_empty() {
    named = pieces_text(pieces.most_at_risk)
    highest = chance_text(pieces.highest_chance, notation)
    text.add("Most at risk: {named}, with a chance of {highest}\n")
  }

  text
}

// The ends are rounded away from each other, so that the true chance stays between them.
fn range_line(range: Range, notation: Notation) -> Text {
  spec whole = range.at_least.denominator.value()

  claim every truth: Whole {
    if range.at_most.denominator.value() == whole
        and range.at_least.numerator.value() <= truth.value <= range.at_most.numerator.value() {
      is_range_around(result, truth.value, whole)
    }
  }

  at_least = chance_text(range.at_least, notation, :up)
  at_most = chance_text(range.at_most, notation, :down)
  "Chance of loss: at least {at_least}, at most {at_most}\n"
}

// What the two placements are called.
pub type Names { pub readonly first: Text, pub readonly second: Text }
  // Whatever names a placement says which one it is.
  claim @first != @second

// Takes the names as they're printed, and numbers them if they're the same.
pub fn Names.new(first: Str, second: Str) -> Names {
  if first != second { return Names { first, second } }
  Names { first: "{first} (1)", second: "{second} (2)" }
}

fn Names.of_side(self, side: Side) -> Text {
  if side is :first { @first } else { @second }
}

pub fn of_comparison(names: Names, contests: [Contest], limit: Size) -> Text {
  var cells: List<List<Text>> = [["failure", names.first, names.second, "better"]]
  for contest in contests {
    better = if contest.winner() is some(side) { names.of_side(side) } else { "tie" }
    cells.push([failure_text(contest), "{contest.first}", "{contest.second}", better])
  }

  grid = unicode.format_table(cells, [:left, :right, :right])
  "Combinations that lose data\n{grid}\n{verdict_text(names, contests, limit)}"
}

fn verdict_text(names: Names, contests: [Contest], limit: Size) -> Text {
  :win(side, at) = comparison.decide(contests) else return tie_text(contests)

  var text = "Better: {names.of_side(side)}, {margin_text(contests[at], side)}.\n"
  if contests[at].is_provisional(limit) {
    text.add("Note: a higher limit could change the winner.\n")
  }

  loser: Side = if side is :first { :second } else { :first }
  if contests.first_where(contest => contest.winner() == loser) is some(upset) {
    text.add("Trade-off: {names.of_side(loser)} wins a later row, {margin_text(upset, loser)}.\n")
  }

  text
}

fn tie_text(contests: [Contest]) -> Text {
  tie = "Tie: the counts are equal in every row.\n"
  if comparison.ends_in_certain_loss(contests) { return tie }
  tie + "Note: a higher limit could break the tie.\n"
}

fn margin_text(contest: Contest, winner: Side) -> Text {
  counts = match winner {
    :first => "{contest.first} against {contest.second}"
    :second => "{contest.second} against {contest.first}"
  }

  "with {counts} for the failure of {failure_text(contest)}"
}

fn failure_text(contest: Contest) -> Text {
  disks = contest.failures.with_noun("disk")
  if not contest.has_dead_rack { return disks }
  if contest.failures == 0 { "a rack" } else { "a rack and {disks}" }
}

// A placement that leaves data out has less to lose, which could pass for being safer.
pub fn size_note(first: Placement, second: Placement) -> Text {
  (first_size, second_size) = (first.total_size(), second.total_size())
  if first_size == second_size { return "" }
  "Note: the maps hold different amounts of data, {first_size} and {second_size}.\n"
}

pub fn safety_text(names: Names, safety: Safety) -> Text {
  match safety {
    :safer(side) => "Safer at these chances: {names.of_side(side)}.\n"
    :equal => "Equally safe at these chances.\n"
    :too_close => "Too close to call at these chances: raise the limit.\n"
  }
}
