// Counts how often each number is in a list.

pub data Run { item: Size, count: Size }

pub spec fn is_tally(runs: [Run], items: [Int]) -> Bool {
  (every j in 0..runs.size {
    every i in 0..j { runs[i].item < runs[j].item }
  })
    and (every run in runs { run.count > 0 and run.count == items.count_of(run.item) })
    and (every item in items {
      any run in runs { run.item == item }
    })
}

// Returns each different item and its count, from the least item up.
pub fn tally(items: [Size]) -> List<Run> {
  claim is_tally(result, items)

  in_order = items.sorted()
  var runs = List<Run>()
  for at, item in in_order {
    invariant is_tally(runs, in_order[..at])

    if runs.last() is some(last) and last.item == item {
      runs[runs.size - 1].count += 1
    } else {
      runs.push(Run { item, count: 1 })
    }
  }

  runs
}

pub proof fn count_is_in_runs(runs: [Run], items: [Int], item: Int) {
  require is_tally(runs, items)
  claim items.count_of(item) == runs.sum(run => if run.item == item { run.count } else { 0 })
}

expect tally([7, 2, 7]) == [Run { item: 2, count: 1 }, Run { item: 7, count: 2 }]
