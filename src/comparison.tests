import ./map_file
import ./model { World }
import ./ranking { contests }
import ./risk

fn contests_of(first: World, second: World, limit: Size) -> List<Contest> {
  contests(
    risk.assess(map_file.parse(first.map_text()), limit),
    risk.assess(map_file.parse(second.map_text()), limit),
  )
}

test "the verdict agrees with the model, and a higher limit keeps it unless it's provisional" (
  seed: u64,
  step: u8,
) {
  first = model.random_world(seed)
  second = first.with_pieces_moved(Int(step))
  limit = Int(seed % 5)
  (ours, theirs) = (first.ranking(limit), second.ranking(limit))
  list = contests_of(first, second, limit)
  found = decide(list)
  expect (found is :tie) == (ours == theirs)
  expect (found is :win(:first, _)) == (ours < theirs)
  if found is :win(_, at) and not list[at].is_provisional(limit) {
    expect decide(contests_of(first, second, limit + 1)) == found
  }
}
