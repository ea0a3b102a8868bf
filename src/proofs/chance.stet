// Lemmas about weighing the sets that may fail.
part of chance

pub proof fn weigh_at_most(
  chance: Chance,
  items: [Int],
  low: fn([Int]) -> Int,
  high: fn([Int]) -> Int,
) {
  require every set in subsets(items) { low(set) <= high(set) }
  claim chance.weigh(items, low) <= chance.weigh(items, high)

  prove every set in subsets(items) {
    chance.weight(set.size, items.size) * low(set)
      <= chance.weight(set.size, items.size) * high(set)
  }
}

pub proof fn weigh_alike(
  chance: Chance,
  items: [Int],
  one: fn([Int]) -> Int,
  other: fn([Int]) -> Int,
) {
  require every set in subsets(items) { one(set) == other(set) }
  claim chance.weigh(items, one) == chance.weigh(items, other)
}

pub proof fn weigh_in_parts(
  chance: Chance,
  items: [Int],
  whole: fn([Int]) -> Int,
  part: fn([Int]) -> Int,
  rest: fn([Int]) -> Int,
) {
  require every set in subsets(items) { whole(set) == part(set) + rest(set) }
  claim chance.weigh(items, whole) == chance.weigh(items, part) + chance.weigh(items, rest)
}

// The first item either fails or lasts.
proof fn weigh_by_first(chance: Chance, items: [Int], value: fn([Int]) -> Int) {
  spec failing = chance.failing.value()
  spec lasting = chance.total.value() - failing

  require not items.is_empty()

  claim chance.weigh(items, value)
    == failing * chance.weigh(items[1..], rest => value([items[0]] + rest))
      + lasting * chance.weigh(items[1..], value)

  (sets, count) = (subsets(items[1..]), items.size)
  choices.subsets_are_choices(items[1..], 0)
  prove every set in sets {
    chance.weight(set.size + 1, count) == failing * chance.weight(set.size, count - 1)
      and chance.weight(set.size, count) == lasting * chance.weight(set.size, count - 1)
  }

  sum_scaled(
    sets,
    failing,
    set => chance.weight(set.size, count - 1) * value([items[0]] + set),
    set => chance.weight(set.size + 1, count) * value([items[0]] + set),
  )
  sum_scaled(
    sets,
    lasting,
    set => chance.weight(set.size, count - 1) * value(set),
    set => chance.weight(set.size, count) * value(set),
  )
  prove sets.map(rest => [items[0]] + rest).sum(set => chance.weight(set.size, count) * value(set))
    == sets.sum(set => chance.weight(set.size + 1, count) * value([items[0]] + set))
}

// The weights add up to a certainty.
pub proof fn weigh_a_constant(chance: Chance, items: [Int], constant: Int) {
  decreases items.size
  claim chance.weigh(items, _ => constant) == power(chance.total.value(), items.size) * constant

  if not items.is_empty() {
    weigh_by_first(chance, items, _ => constant)
    weigh_a_constant(chance, items[1..], constant)
  }
}

// Items that make no difference can be left out.
pub proof fn weigh_without(
  chance: Chance,
  items: [Int],
  dead: [Int],
  chosen: [Int],
  value: fn([Int]) -> Int,
) {
  spec others = items.filter(item => not dead.has(item))

  decreases items.size

  claim chance.weigh(items, set => value(chosen + set.filter(item => not dead.has(item))))
    == power(chance.total.value(), items.size - others.size)
      * chance.weigh(others, set => value(chosen + set))

  if items.first() is some(first) {
    weigh_by_first(chance, items, set => value(chosen + set.filter(item => not dead.has(item))))
    weigh_without(chance, items[1..], dead, chosen, value)
    next = if dead.has(first) { chosen } else { chosen + [first] }
    weigh_alike(
      chance,
      items[1..],
      rest => value(chosen + ([first] + rest).filter(item => not dead.has(item))),
      rest => value(next + rest.filter(item => not dead.has(item))),
    )
    if dead.has(first) {
      prove others == items[1..].filter(item => not dead.has(item))
    } else {
      prove others == [first] + items[1..].filter(item => not dead.has(item))
      prove others[1..] == items[1..].filter(item => not dead.has(item))
      weigh_without(chance, items[1..], dead, next, value)
      weigh_by_first(chance, others, set => value(chosen + set))
      weigh_alike(
        chance,
        others[1..],
        rest => value(chosen + ([first] + rest)),
        rest => value(next + rest),
      )
      scale = power(chance.total.value(), items.size - others.size)
      if_fails = chance.weigh(others[1..], rest => value(next + rest))
      if_lasts = chance.weigh(others[1..], rest => value(chosen + rest))
      prove chance.weigh(items[1..], rest => value(next + rest.filter(item => not dead.has(item))))
        == scale * if_fails
      prove chance.weigh(
        items[1..],
        rest => value(chosen + rest.filter(item => not dead.has(item))),
      ) == scale * if_lasts
      (failing, lasting) = (chance.failing.value(), chance.total.value() - chance.failing.value())
      prove chance.weigh(others, set => value(chosen + set))
        == failing * if_fails + lasting * if_lasts
      prove chance.weigh(items, set => value(chosen + set.filter(item => not dead.has(item))))
        == failing * (scale * if_fails) + lasting * (scale * if_lasts)
    }
  }
}

pub proof fn weigh_one_size(chance: Chance, items: [Int], k: Int, value: fn([Int]) -> Int) {
  claim chance.weigh(items, set => if set.size == k { value(set) } else { 0 })
    == chance.weight(k, items.size) * choices(items, k).sum(value)

  choices.subsets_are_choices(items, k)
  filter_sum(subsets(items), set => set.size == k, value)
  sum_scaled(
    subsets(items),
    chance.weight(k, items.size),
    set => if set.size == k { value(set) } else { 0 },
    set => chance.weight(set.size, items.size) * (if set.size == k { value(set) } else { 0 }),
  )
}

pub proof fn weigh_sizes_below(chance: Chance, items: [Int], end: Int, value: fn([Int]) -> Int) {
  require end >= 0
  decreases end
  claim chance.weigh(items, set => if set.size < end { value(set) } else { 0 })
    == range_list(0, end).sum(k => chance.weight(k, items.size) * choices(items, k).sum(value))

  if end > 0 {
    weigh_sizes_below(chance, items, end - 1, value)
    weigh_one_size(chance, items, end - 1, value)
    weigh_in_parts(
      chance,
      items,
      set => if set.size < end { value(set) } else { 0 },
      set => if set.size < end - 1 { value(set) } else { 0 },
      set => if set.size == end - 1 { value(set) } else { 0 },
    )
  }
}
