// Lemmas about combinations.
part of choices

pub proof fn choices_at_the_ends(items: [Int], k: Int) {
  decreases items.size
  claim choices(items, k).is_empty() == (k < 0 or k > items.size)
  claim if k == 0 { choices(items, k) == [[]] }

  if not items.is_empty() {
    choices_at_the_ends(items[1..], k - 1)
    choices_at_the_ends(items[1..], k)
  }
}

pub proof fn choices_of_one(items: [Int]) {
  decreases items.size
  claim choices(items, 1) == items.map(item => [item])

  if not items.is_empty() {
    choices_at_the_ends(items[1..], 0)
    choices_of_one(items[1..])
  }
}

pub proof fn count_by_first(items: [Int], k: Int, passes: fn([Int]) -> Bool) {
  require not items.is_empty()
  claim choices(items, k).count(choice => passes(choice))
    == choices(items[1..], k - 1).count(rest => passes([items[0]] + rest))
      + choices(items[1..], k).count(choice => passes(choice))
}

proof fn no_repeats_without(items: [Int], at: Int) {
  require has_no_repeats(items), 0 <= at < items.size
  claim has_no_repeats(items.without(at)), not items.without(at).has(items[at])
  claim every item in items { item == items[at] or items.without(at).has(item) }
}

proof fn permutation_without(rest: [Int], items: [Int], at: Int) {
  require 0 <= at < items.size
  claim is_permutation([items[at]] + rest, items) == is_permutation(rest, items.without(at))
}

pub spec fn binomial(n: Int, k: Int) -> Int {
  decreases n
  claim if k < 0 { result == 0 }
  claim if k == 0 { result == 1 }

  if n <= 0 { Int(k == 0) } else { binomial(n - 1, k - 1) + binomial(n - 1, k) }
}

pub proof fn number_of_choices(items: [Int], k: Int) {
  decreases items.size
  claim choices(items, k).size == binomial(items.size, k)

  if not items.is_empty() {
    number_of_choices(items[1..], k - 1)
    number_of_choices(items[1..], k)
  }
}

pub proof fn range_has_no_repeats(from: Int, to: Int) {
  decreases to - from
  claim has_no_repeats(range_list(from, to))

  if from < to { range_has_no_repeats(from, to - 1) }
}
