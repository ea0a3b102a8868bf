import ./map_file

fn mismatch_with(racks: Str) -> Text? {
  piece = "\npiece p size 1 needs 1 on a"
  mismatched_disk(
    map_file.parse("rack x holds a b\nrack y holds c{piece}"),
    map_file.parse("{racks}{piece}"),
  )
}

test mismatch_with {
  "rack y holds c\nrack x holds b a"   => none
  "rack x holds a\nrack y holds b c"   => "b"
  "rack x holds a b"                   => "c"
  "rack x holds a b\nrack y holds c d" => "d"
}
