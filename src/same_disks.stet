// Checks that two placements have the same disks in the same racks.
import ./placement { Placement, Rack }

// Returns a disk that the placements don't both have in the same rack. If there is one, their
// counts are of different combinations, and can't be compared.
pub fn mismatched_disk(first: Placement, second: Placement) -> Text? {
  claim (result is none) == have_same_disks(first, second)

  first_racks = rack_name_by_disk(first)
  second_racks = rack_name_by_disk(second)
  (first.disk_names + second.disk_names).first_where(
    disk => first_racks.get(disk) != second_racks.get(disk)
  )
}

pub spec fn have_same_disks(first: Placement, second: Placement) -> Bool {
  has_disks_of(first, second) and has_disks_of(second, first)
}

// Each disk of `other` is in the placement too, in a rack of the same name.
spec fn has_disks_of(placement: Placement, other: Placement) -> Bool {
  every disk in homes(other) { homes(placement).has(disk) }
}

// The name of each disk, with that of its rack.
spec fn homes(placement: Placement) -> List<(Text, Text)> {
  placement.racks.flat_map(rack => homes_in(rack, placement.disk_names))
}

spec fn homes_in(rack: Rack, disk_names: [Text]) -> List<(Text, Text)> {
  rack.disks.map(disk => (disk_names.get(disk) else "", rack.name))
}

fn rack_name_by_disk(placement: Placement) -> Map<Text, Text> {
  claim result.entry_list().map(entry => (entry.key, entry.value)) == homes(placement)
  claim result.keys() == placement.disk_names

  spec names = placement.disk_names
  var racks = Map<Text, Text>()
  for at, rack in placement.racks {
    spec done = placement.racks[..at]

    invariant racks.entry_list().map(entry => (entry.key, entry.value))
      == done.flat_map(each => homes_in(each, names))
    invariant racks.size == done.flat_map(each => each.disks).size
      and racks.keys() == names[..racks.size]

    spec before = racks
    prove every i, disk in rack.disks { disk == before.size + i and disk < names.size }
    for i, disk in rack.disks {
      invariant racks.entry_list().map(entry => (entry.key, entry.value))
        == before.entry_list().map(entry => (entry.key, entry.value)) + homes_in(rack, names)[..i]
      invariant racks.size == before.size + i and racks.keys() == names[..racks.size]

      racks[placement.disk_names[disk]] = rack.name
    }
  }

  racks
}
