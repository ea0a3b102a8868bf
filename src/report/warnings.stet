// The warnings, each with real disks and the pieces that they lose.
part of report

fn warnings(placement: Placement, assessment: Assessment) -> Text {
  var text = ""
  if assessment.no_rack.warning is some(loss) { text.add(warning(placement, none, loss)) }
  for index, rack in placement.racks {
    if assessment.each_rack[index].warning is some(loss) {
      text.add(warning(placement, rack.name, loss))
    }
  }

  if text.is_empty() { "No warnings: none of these combinations loses data.\n" } else { text }
}

fn warning(placement: Placement, dead_rack: Str?, loss: Loss) -> Text {
  var causes = List<Text>()
  if dead_rack is some(name) { causes.push("rack {name}") }
  if not loss.failed.is_empty() { causes.push(disks_text(placement, loss.failed.sorted())) }
  "Warning: losing {causes.join(" and ")} destroys {pieces_text(loss.pieces)}\n"
}
