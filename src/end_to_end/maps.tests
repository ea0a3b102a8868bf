// The maps that several tests use.

pub const racks = "rack east holds e1 e2\nrack west holds w1 w2\n"

// Two mirrored pieces, each with a copy in both racks.
pub const across = racks + "piece a size 10 needs 1 on e1 w1\npiece b size 5 needs 1 on e2 w2\n"

// The same pieces, with both copies of one in the same rack.
pub const lopsided = racks + "piece a size 10 needs 1 on e1 w1\npiece b size 5 needs 1 on e1 e2\n"

// On these disks, two pieces have one copy each, two in the same rack, or one in each rack.
pub const four_disks = "rack a holds a1 a2\nrack b holds b1 b2\n"
pub const single = four_disks + "piece p size 1 needs 1 on a1\npiece q size 1 needs 1 on a2\n"
pub const mirror = four_disks + "piece p size 1 needs 1 on a1 a2\npiece q size 1 needs 1 on b1 b2\n"
pub const spread = four_disks + "piece p size 1 needs 1 on a1 b1\npiece q size 1 needs 1 on a2 b2\n"

pub const mail = four_disks + "piece mail size 100 needs 1 on a1 b1\n"

pub const six_disks = "rack a holds a1 a2 a3\nrack b holds b1 b2 b3\n"

pub const two_copies = six_disks + """
  piece p size 5 needs 1 on a1 b1
  piece q size 5 needs 1 on a1 b1
  piece r size 5 needs 1 on a1 b1
  """

pub const three_copies = six_disks + """
  piece p size 5 needs 1 on a1 b1 b2
  piece q size 5 needs 1 on a2 b2 b3
  piece r size 5 needs 1 on a3 b1 b3
  """

pub const three_unevenly = six_disks + """
  piece p size 5 needs 1 on a1 b1 b2
  piece q size 5 needs 1 on a1 a2 b1
  piece r size 6 needs 1 on a3 b2 b3
  """
