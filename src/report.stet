// Words the results for a terminal.
import unicode
import ./fraction { Fraction }
import ./placement { Placement }
import ./risk { Assessment, Row }
import ./witness { Loss }

const max_pieces_named = 3

pub fn of_placement(
  name: Str,
  placement: Placement,
  assessment: Assessment,
  shows_each_rack: Bool,
) -> Text {
  var text = heading(name, placement)
  text.add(risk_table("No dead rack", assessment.no_rack.rows))
  text.add(risk_table("Any one rack dead, and failed disks in the others", assessment.any_rack))
  if shows_each_rack {
    for index, rack in placement.racks {
      title = "Rack {rack.name} dead, and failed disks in the others"
      text.add(risk_table(title, assessment.each_rack[index].rows))
    }
  }

  text + "\n" + warnings(placement, assessment)
}

fn heading(name: Str, placement: Placement) -> Text {
  disks = placement.disk_names.size.with_noun("disk")
  racks = placement.racks.size.with_noun("rack")
  pieces = placement.pieces.size.with_noun("piece")
  "{name}: {disks} in {racks}, {pieces} of total size {placement.total_size()}\n"
}

fn risk_table(title: Str, rows: [Row]) -> Text {
  var cells: List<List<Text>> = [
    ["failed", "combinations", "losing", "chance of loss", "expected amount lost"],
  ]
  for failures, row in rows {
    chance = row.chance()
    cells.push([
      "{failures}",
      "{row.combinations}",
      "{row.losing}",
      "{chance.exact()} = {chance.percent()}",
      amount_text(row.expected_loss()),
    ])
  }

  "\n{title}\n" + unicode.format_table(cells, [:right, :right, :right])
}

fn amount_text(amount: Fraction) -> Text {
  exact = amount.exact()
  if exact.has('/') { "{exact} = {amount.decimal()}" } else { exact }
}

fn warnings(placement: Placement, assessment: Assessment) -> Text {
  var text = ""
  if assessment.no_rack.warning is some(loss) { text.add(warning(placement, none, loss)) }
  for index, rack in placement.racks {
    if assessment.each_rack[index].warning is some(loss) {
      text.add(warning(placement, rack.name, loss))
    }
  }

  if text.is_empty() { "No warnings: none of these combinations loses data.\n" } else { text }
}

fn warning(placement: Placement, dead_rack: Str?, loss: Loss) -> Text {
  var causes = List<Text>()
  if dead_rack is some(name) { causes.push("rack {name}") }
  if not loss.failed.is_empty() {
    names = loss.failed.sorted().map(disk => placement.disk_names[disk]).join(" ")
    causes.push("{loss.failed.size.with_noun("disk")} ({names})")
  }

  var pieces = loss.pieces.first_items(max_pieces_named).map(piece => piece.name)
  if loss.pieces.size > max_pieces_named { pieces.push("...") }
  lost = "{loss.pieces.size.with_noun("piece")} ({pieces.join(" ")})"
  "Warning: losing {causes.join(" and ")} destroys {lost}\n"
}
