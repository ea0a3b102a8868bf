import ./chance { chances_of }
import ./chance_model { weight_of }
import ./map_file
import ./model { lowest_terms }

fn risks_of(map: Str, disk: Str, rack: Str) -> PieceRisks {
  assess(map_file.parse(map), chances_of(disk, rack))
}

test "the expected amount and the pieces most at risk agree with the model" (seed: u64) {
  set_time_limit(120s)
  (world, rates) = (chance_model.random_world(seed), chance_model.random_rates(seed))
  all = chance_model.outcomes(world, rates)
  whole = weight_of(all, _ => true)
  amount = all.sum(each => each.weight * each.lost.sum(piece => world.pieces[piece].size))
  pieces = List.filled_by(world.pieces.size, piece => piece)
  own = pieces.map(piece => weight_of(all, each => each.lost.has(piece)))
  highest = own.max() else panic("there's a piece")

  found = risks_of(world.map_text(), rates.disk.written(), rates.rack.written())
  expect found.expected_loss.exact() == lowest_terms(amount, whole)
  expect found.highest_chance.exact() == lowest_terms(highest, whole)
  expect found.most_at_risk.map(piece => piece.name)
    == pieces.filter(piece => highest > 0 and own[piece] == highest).map(piece => "p{piece}")
}

const mixed = """
  rack a holds a1 a2
  rack b holds b1 b2
  piece apart size 1000 needs 1 on a1 b1
  piece together size 0 needs 1 on a1 a2
  piece doubled size 1 needs 3 on b1 a2 b1 a2 a2 b1
  """

fn most_at_risk(disk: Str, rack: Str) -> Text {
  risks_of(mixed, disk, rack).most_at_risk.map(piece => piece.name).join(" ")
}

// Pieces of different spreads can tie, and the slightest chance of a dead rack then parts them.
test most_at_risk {
  "0.1", "0"                                      => "apart together doubled"
  "0.1", "0.00000000000000000000000000000000001%" => "together"
  "1", "0.5"                                      => "apart together doubled"
  "0", "0"                                        => ""
}
