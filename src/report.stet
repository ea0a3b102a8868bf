// Words the results for a terminal.
import ./placement { Placement }

pub fn heading(name: Str, placement: Placement) -> Text {
  disks = placement.disk_names.size.with_noun("disk")
  racks = placement.racks.size.with_noun("rack")
  pieces = placement.pieces.size.with_noun("piece")
  "{name}: {disks} in {racks}, {pieces} of total size {placement.total_size()}\n"
}
