// The overall chance of loss.
part of report

fn outlook_text(outlook: Outlook, notation: Notation) -> Text {
  Outlook { chances, limit, range, pieces } = outlook
  var cells: List<List<Text>> = [["dead racks", "chance of loss"]]
  for dead, chance in range.by_dead_racks { cells.push(["{dead}", chance_text(chance, notation)]) }

  (disk, rack) = (chances.disk.fraction().percent(), chances.rack.fraction().percent())
  var text = "If each disk fails with a chance of {disk}, and each rack with {rack}\n"
  text.add(unicode.format_table(cells, [:right]))

  (failures, uncounted) = (limit.with_noun("failure"), chance_text(range.uncounted, notation))
  text.add("Not counted: more than {failures}, with a chance of {uncounted}\n")
  text.add(range_line(range, notation))
  text.add("Expected amount lost: {pieces.expected_loss.decimal()}\n")
  if not pieces.most_at_risk.is_empty() {
    named = pieces_text(pieces.most_at_risk)
    highest = chance_text(pieces.highest_chance, notation)
    text.add("Most at risk: {named}, with a chance of {highest}\n")
  }

  text
}

// The ends are rounded away from each other, so that the true chance stays between them.
fn range_line(range: Range, notation: Notation) -> Text {
  spec whole = range.at_least.denominator.value()

  claim every truth: Whole {
    if range.at_most.denominator.value() == whole
        and range.at_least.numerator.value() <= truth.value <= range.at_most.numerator.value() {
      is_range_around(result, truth.value, whole)
    }
  }

  at_least = chance_text(range.at_least, notation, :up)
  at_most = chance_text(range.at_most, notation, :down)
  "Chance of loss: at least {at_least}, at most {at_most}\n"
}
