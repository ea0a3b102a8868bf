// Lemmas about combinations.
part of choices

pub proof fn choices_at_the_ends(items: [Int], k: Int) {
  decreases items.size
  claim choices(items, k).is_empty() == (k < 0 or k > items.size)
  claim if k == 0 { choices(items, k) == [[]] }

  if not items.is_empty() {
    choices_at_the_ends(items[1..], k - 1)
    choices_at_the_ends(items[1..], k)
  }
}

pub proof fn choices_of_one(items: [Int]) {
  decreases items.size
  claim choices(items, 1) == items.map(item => [item])

  if not items.is_empty() {
    choices_at_the_ends(items[1..], 0)
    choices_of_one(items[1..])
  }
}

pub proof fn count_by_first(items: [Int], k: Int, passes: fn([Int]) -> Bool) {
  require not items.is_empty()
  claim choices(items, k).count(choice => passes(choice))
    == choices(items[1..], k - 1).count(rest => passes([items[0]] + rest))
      + choices(items[1..], k).count(choice => passes(choice))
}

pub proof fn no_repeats_without(items: [Int], at: Int) {
  require has_no_repeats(items), 0 <= at < items.size
  claim has_no_repeats(items.without(at)), not items.without(at).has(items[at])
  claim every item in items { item == items[at] or items.without(at).has(item) }
}

proof fn permutation_without(rest: [Int], items: [Int], at: Int) {
  require 0 <= at < items.size
  claim is_permutation([items[at]] + rest, items) == is_permutation(rest, items.without(at))
}

spec data TwoLists { first: List<Int>, second: List<Int> }

pub spec fn ignores_order(passes: fn([Int]) -> Bool) -> Bool {
  every two: TwoLists {
    if is_permutation(two.first, two.second) { passes(two.first) == passes(two.second) }
  }
}

// How many ways there are to add k of the items to those already chosen, and pass the test.
spec fn ways(items: [Int], k: Int, chosen: [Int], passes: fn([Int]) -> Bool) -> Int {
  decreases items.size

  if items.is_empty() { return Int(k == 0 and passes(chosen)) }
  ways(items[1..], k - 1, chosen + [items[0]], passes) + ways(items[1..], k, chosen, passes)
}

proof fn ways_counts_choices(items: [Int], k: Int, chosen: [Int], passes: fn([Int]) -> Bool) {
  decreases items.size
  claim ways(items, k, chosen, passes) == choices(items, k).count(rest => passes(chosen + rest))

  if not items.is_empty() {
    ways_counts_choices(items[1..], k - 1, chosen + [items[0]], passes)
    ways_counts_choices(items[1..], k, chosen, passes)
    count_by_first(items, k, rest => passes(chosen + rest))
  }
}

proof fn reorder_chosen(items: [Int], k: Int, a: [Int], b: [Int], passes: fn([Int]) -> Bool) {
  require ignores_order(passes), is_permutation(a, b)
  decreases items.size
  claim ways(items, k, a, passes) == ways(items, k, b, passes)

  if not items.is_empty() {
    reorder_chosen(items[1..], k - 1, a + [items[0]], b + [items[0]], passes)
    reorder_chosen(items[1..], k, a, b, passes)
  }
}

// Any item can be decided first.
proof fn ways_by_item(items: [Int], at: Int, k: Int, chosen: [Int], passes: fn([Int]) -> Bool) {
  require ignores_order(passes), 0 <= at < items.size
  decreases items.size
  claim ways(items, k, chosen, passes)
    == ways(items.without(at), k - 1, chosen + [items[at]], passes)
      + ways(items.without(at), k, chosen, passes)

  if at > 0 {
    (first, item, rest) = (items[0], items[at], items[1..].without(at - 1))
    ways_by_item(items[1..], at - 1, k - 1, chosen + [first], passes)
    ways_by_item(items[1..], at - 1, k, chosen, passes)
    reorder_chosen(rest, k - 2, chosen + [first] + [item], chosen + [item] + [first], passes)
  }
}

proof fn reorder_items(a: [Int], b: [Int], k: Int, chosen: [Int], passes: fn([Int]) -> Bool) {
  require ignores_order(passes), is_permutation(a, b)
  decreases a.size
  claim ways(a, k, chosen, passes) == ways(b, k, chosen, passes)

  if not a.is_empty() {
    at = b.find(a[0]) else never
    ways_by_item(b, at, k, chosen, passes)
    reorder_items(a[1..], b.without(at), k - 1, chosen + [a[0]], passes)
    reorder_items(a[1..], b.without(at), k, chosen, passes)
  }
}

// The order of the items doesn't change a count.
pub proof fn count_in_any_order(a: [Int], b: [Int], k: Int, passes: fn([Int]) -> Bool) {
  require ignores_order(passes), is_permutation(a, b)
  claim choices(a, k).count(choice => passes(choice))
    == choices(b, k).count(choice => passes(choice))

  reorder_items(a, b, k, [], passes)
  ways_counts_choices(a, k, [], passes)
  ways_counts_choices(b, k, [], passes)
}

pub proof fn sums_in_any_order(a: [Int], b: [Int], k: Int, limit: Int) {
  require is_permutation(a, b)
  claim choices(a, k).count(choice => choice.sum() > limit)
    == choices(b, k).count(choice => choice.sum() > limit)

  prove every two: TwoLists {
    if is_permutation(two.first, two.second) { two.first.sum() == two.second.sum() }
  }

  count_in_any_order(a, b, k, choice => choice.sum() > limit)
}

pub proof fn choices_of_renamed(items: [Int], k: Int, rename: fn(Int) -> Int) {
  decreases items.size
  claim choices(items.map(rename), k) == choices(items, k).map(choice => choice.map(rename))

  if not items.is_empty() {
    prove items.map(rename)[1..] == items[1..].map(rename)
    choices_of_renamed(items[1..], k - 1, rename)
    choices_of_renamed(items[1..], k, rename)
  }
}

pub spec fn binomial(n: Int, k: Int) -> Int {
  decreases n
  claim if k < 0 { result == 0 }
  claim if k == 0 { result == 1 }

  if n <= 0 { Int(k == 0) } else { binomial(n - 1, k - 1) + binomial(n - 1, k) }
}

pub proof fn number_of_choices(items: [Int], k: Int) {
  decreases items.size
  claim choices(items, k).size == binomial(items.size, k)

  if not items.is_empty() {
    number_of_choices(items[1..], k - 1)
    number_of_choices(items[1..], k)
  }
}

pub proof fn range_has_no_repeats(from: Int, to: Int) {
  decreases to - from
  claim has_no_repeats(range_list(from, to))

  if from < to { range_has_no_repeats(from, to - 1) }
}

pub proof fn choices_have_no_repeats(items: [Int], k: Int) {
  require has_no_repeats(items)
  claim every choice in choices(items, k) { has_no_repeats(choice) }

  choices_are_real(items, k)
}

// Unlike `count_of`, this can ask a list of disks about any number.
pub spec fn occurrences(entries: [Int], item: Int) -> Int { entries.count_of(item) }

// The entries of a list that are in a set can be counted one member of the set at a time.
pub proof fn count_by_members(entries: [Int], set: [Int]) {
  require has_no_repeats(set)
  decreases entries.size
  claim entries.count(entry => set.has(entry)) == set.sum(member => occurrences(entries, member))

  if entries.last() is some(last) {
    rest = entries[..entries.size - 1]
    count_by_members(rest, set)
    sum_with_one_more(rest, last, set)
  }
}

proof fn sum_with_one_more(entries: [Int], last: Int, set: [Int]) {
  decreases set.size
  claim set.sum(member => (entries + [last]).count_of(member))
    == set.sum(member => entries.count_of(member)) + set.count_of(last)

  if not set.is_empty() { sum_with_one_more(entries, last, set[..set.size - 1]) }
}

pub proof fn same_members(a: [Int], b: [Int]) {
  require has_no_repeats(a), has_no_repeats(b)
  require every item in a { b.has(item) }, every item in b { a.has(item) }
  claim is_permutation(a, b)
}

pub proof fn distinct_items(items: [Int]) {
  decreases items.size
  claim has_no_repeats(items) == items.all_distinct(item => item)

  if not items.is_empty() { distinct_items(items[..items.size - 1]) }
}

// How many choices of k of the items pass the test, when they follow those already chosen.
pub spec fn endings(items: [Int], k: Int, chosen: [Int], passes: fn([Int]) -> Bool) -> Int {
  choices(items, k).count(rest => passes(chosen + rest))
}

// A choice from two lists is some set of the first, and a choice of the rest from the second.
pub proof fn count_in_two_parts(a: [Int], b: [Int], k: Int, passes: fn([Int]) -> Bool) {
  claim choices(a + b, k).count(choice => passes(choice))
    == subsets(a).sum(set => endings(b, k - set.size, set, passes))

  ways_in_two_parts(a, b, k, [], passes)
  ways_counts_choices(a + b, k, [], passes)
  prove every set in subsets(a) {
    ways(b, k - set.size, [] + set, passes) == endings(b, k - set.size, set, passes)
  }
}

proof fn ways_in_two_parts(a: [Int], b: [Int], k: Int, chosen: [Int], passes: fn([Int]) -> Bool) {
  decreases a.size
  claim ways(a + b, k, chosen, passes)
    == subsets(a).sum(set => ways(b, k - set.size, chosen + set, passes))

  if not a.is_empty() {
    ways_in_two_parts(a[1..], b, k - 1, chosen + [a[0]], passes)
    ways_in_two_parts(a[1..], b, k, chosen, passes)
  }
}

// The sets that are smaller than `end` can be added up one size at a time.
pub proof fn sum_by_size(items: [Int], end: Int, value: fn([Int]) -> Int) {
  require end >= 0
  decreases end
  claim subsets(items).sum(set => if set.size < end { value(set) } else { 0 })
    == range_list(0, end).sum(k => choices(items, k).sum(value))

  if end > 0 {
    sum_by_size(items, end - 1, value)
    subsets_are_choices(items, end - 1)
  }
}
