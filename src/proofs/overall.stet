// Lemmas that tie the range to a placement's outcomes.
part of overall

proof fn scaled_range(
  range: Range,
  placement: Placement,
  chances: Chances,
  limit: Int,
  factor: Int,
) {
  require range.describes(placement, chances, limit), factor >= 0
  claim range.at_least.numerator.value() * factor
    <= chance_of_loss(placement, chances) * factor
    <= range.at_most.numerator.value() * factor

  truth_is_in_range(range, placement, chances, limit)
}

proof fn sum_by_position(parts: [Weights], must_lose: Bool, value: fn(Int) -> Int) {
  require every at, part in parts { part.of(must_lose) == value(at) }
  decreases parts.size
  claim parts.sum(part => part.of(must_lose)) == range_list(0, parts.size).sum(value)

  if not parts.is_empty() { sum_by_position(parts[..parts.size - 1], must_lose, value) }
}

spec fn Site.with_each_choice(
  self,
  must_lose: Bool,
  dead_racks: [Int],
  first: Int,
  more: Int,
) -> Int {
  choices(range_list(first, @placement.racks.size), more)
    .sum(rest => @given_dead(must_lose, dead_racks + rest))
}

proof fn no_more_to_choose(site: Site, dead_racks: [Int], first: Int) {
  claim every must_lose: Bool {
    site.with_each_choice(must_lose, dead_racks, first, 0) == site.given_dead(must_lose, dead_racks)
  }

  choices.choices_at_the_ends(range_list(first, site.placement.racks.size), 0)
}

proof fn by_first_rack(site: Site, must_lose: Bool, dead_racks: [Int], first: Int, more: Int) {
  require first < site.placement.racks.size
  claim site.with_each_choice(must_lose, dead_racks, first, more)
    == site.with_each_choice(must_lose, dead_racks + [first], first + 1, more - 1)
      + site.with_each_choice(must_lose, dead_racks, first + 1, more)
}

proof fn by_next_rack(
  site: Site,
  must_lose: Bool,
  dead_racks: [Int],
  first: Int,
  more: Int,
  parts: [Weights],
) {
  require more > 0, parts.size == site.placement.racks.size - first - more + 1
  require every at, part in parts {
    part.of(must_lose)
      == site.with_each_choice(must_lose, dead_racks + [first + at], first + at + 1, more - 1)
  }

  decreases parts.size
  claim parts.sum(part => part.of(must_lose))
    == site.with_each_choice(must_lose, dead_racks, first, more)

  if parts.is_empty() {
    choices.choices_at_the_ends(range_list(first, site.placement.racks.size), more)
  } else {
    by_first_rack(site, must_lose, dead_racks, first, more)
    by_next_rack(site, must_lose, dead_racks, first + 1, more, parts[1..])
  }
}
