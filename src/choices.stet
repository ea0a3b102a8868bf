// What a combination is, for the claims about counts. None of this runs.
part proofs/choices

// Lists the ways to choose k of the items: those with the first item, and then those without it.
pub spec fn choices(items: [Int], k: Int) -> List<List<Int>> {
  decreases items.size

  if items.is_empty() {
    return if k == 0 { [[]] } else { [] }
  }

  choices(items[1..], k - 1).map(rest => [items[0]] + rest) + choices(items[1..], k)
}

// Lists the sets of any number of the items, in the same way.
pub spec fn subsets(items: [Int]) -> List<List<Int>> {
  decreases items.size

  if items.is_empty() { return [[]] }
  subsets(items[1..]).map(rest => [items[0]] + rest) + subsets(items[1..])
}

// They're just the choices of each size, so each set is among them once.
pub proof fn subsets_are_choices(items: [Int], k: Int) {
  decreases items.size
  claim subsets(items).filter(set => set.size == k) == choices(items, k)
  claim every set in subsets(items) { set.size <= items.size }

  if not items.is_empty() {
    subsets_are_choices(items[1..], k - 1)
    subsets_are_choices(items[1..], k)
    prove subsets(items[1..]).map(rest => [items[0]] + rest).filter(set => set.size == k)
      == subsets(items[1..]).filter(set => set.size == k - 1).map(rest => [items[0]] + rest)
  }
}

pub spec fn has_no_repeats(items: [Int]) -> Bool {
  every item in items { items.count_of(item) == 1 }
}

// Each choice is k of the items, with none used more often than it's there.
pub proof fn choices_are_real(items: [Int], k: Int) {
  decreases items.size
  claim every choice in choices(items, k) { choice.size == k }
  claim every choice in choices(items, k) {
    every item in choice {
      items.has(item) and choice.count_of(item) <= items.count_of(item)
    }
  }

  if not items.is_empty() {
    choices_are_real(items[1..], k - 1)
    choices_are_real(items[1..], k)
  }
}

// Every set of the items is among the choices, and only once, in whatever order it's written.
pub proof fn each_set_is_chosen_once(items: [Int], set: [Int]) {
  require has_no_repeats(items), has_no_repeats(set), every item in set { items.has(item) }
  decreases items.size
  claim choices(items, set.size).count(choice => is_permutation(choice, set)) == 1

  if not items.is_empty() {
    count_by_first(items, set.size, choice => is_permutation(choice, set))
    no_repeats_without(items, 0)
    if set.find(items[0]) is some(at) {
      no_repeats_without(set, at)
      each_set_is_chosen_once(items[1..], set.without(at))
      choices_are_real(items[1..], set.size)
      prove every choice in choices(items[1..], set.size) { not is_permutation(choice, set) }
      prove every rest in choices(items[1..], set.size - 1) {
        is_permutation([items[0]] + rest, set) == is_permutation(rest, set.without(at))
      } by {
        permutation_without(rest, set, at)
      }
    } else {
      each_set_is_chosen_once(items[1..], set)
      prove every rest in choices(items[1..], set.size - 1) {
        not is_permutation([items[0]] + rest, set)
      }
    }
  }
}
