// Counts how often each number is in a list.

pub data Run { item: Size, count: Size }

// Returns each different item and its count, from the least item up.
pub fn tally(items: [Size]) -> List<Run> {
  var runs = List<Run>()
  for item in items.sorted() {
    if runs.last() is some(last) and last.item == item {
      runs[runs.size - 1].count += 1
    } else {
      runs.push(Run { item, count: 1 })
    }
  }

  runs
}

expect tally([7, 2, 7]) == [Run { item: 2, count: 1 }, Run { item: 7, count: 2 }]
