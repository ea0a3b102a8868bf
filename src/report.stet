// Words the results for a terminal. This file puts one map's report together, from the sections in
// report/.
import unicode
import ./chance { Chances }
import ./comparison
import ./fraction { Fraction, is_decimal_of }
import ./one_in { Rounding, Whole, is_one_in }
import ./outcomes { certainty, chance_of_loss }
import ./overall { Outlook, Range, Safety }
import ./placement { Disk, Piece, Placement }
import ./ranking { Contest, Side }
import ./risk { Assessment, Row }
import ./witness { Loss }

part report/chances, report/comparison, report/outlook, report/tables, report/warnings
part proofs/report

pub data Style { notation: Notation, shows_each_rack: Bool }

// All that's worked out about one map. It has an outlook if any chances were given.
pub data Findings { placement: Placement, assessment: Assessment, outlook: Outlook? }

pub fn of_placement(name: Str, findings: Findings, style: Style) -> Text {
  Findings { placement, assessment, outlook } = findings
  Style { notation, shows_each_rack } = style
  var text = heading(name, placement) + empty_disks_note(placement)
  text.add(risk_table("No dead rack", assessment.no_rack.rows, notation))
  any_rack = "Any one rack dead, and failed disks in the others"
  text.add(risk_table(any_rack, assessment.any_rack, notation))
  if shows_each_rack {
    for index, rack in placement.racks {
      title = "Rack {rack.name} dead, and failed disks in the others"
      text.add(risk_table(title, assessment.each_rack[index].rows, notation))
    }
  }

  text.add("\n" + warnings(placement, assessment))
  if outlook is some(known) { text.add("\n" + outlook_text(known, notation)) }
  text
}

fn heading(name: Str, placement: Placement) -> Text {
  disks = placement.disk_names.size.with_noun("disk")
  racks = placement.racks.size.with_noun("rack")
  pieces = placement.pieces.size.with_noun("piece")
  "{name}: {disks} in {racks}, {pieces} of total size {placement.total_size()}\n"
}

// Spares and the words of a remark on a rack's line can't be told apart, so all are named.
fn empty_disks_note(placement: Placement) -> Text {
  empty = placement.empty_disks()
  if empty.is_empty() { "" } else { "Note: no piece is on {disks_text(placement, empty)}.\n" }
}

fn disks_text(placement: Placement, disks: [Disk]) -> Text {
  names = disks.map(disk => placement.disk_names[disk]).join(" ")
  "{disks.size.with_noun("disk")} ({names})"
}

const max_pieces_named = 3

fn pieces_text(pieces: [Piece]) -> Text {
  var names = pieces.first_items(max_pieces_named).map(piece => piece.name)
  if pieces.size > max_pieces_named { names.push("...") }
  "{pieces.size.with_noun("piece")} ({names.join(" ")})"
}
