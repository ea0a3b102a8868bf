// What a written range says, and that it holds the true chance.
part of report

// The text stands for top / bottom, or for a lower chance.
spec fn says_no_more(text: [u8], top: Int, bottom: Int) -> Bool {
  text == "0"
    or (any n: Whole { is_one_in(text, n.value) and n.value * top >= bottom })
    or (any lower: Whole {
      is_percent_of(text, lower.value, bottom) and lower.value <= top
    })
}

// The text stands for top / bottom, or for a higher chance.
spec fn says_no_less(text: [u8], top: Int, bottom: Int) -> Bool {
  (text == "0" and top <= 0)
    or (any n: Whole {
      is_one_in(text, n.value) and n.value >= 0 and n.value * top <= bottom
    })
    or (any higher: Whole {
      is_percent_of(text, higher.value, bottom) and higher.value >= top
    })
}

spec fn is_percent_of(text: [u8], top: Int, bottom: Int) -> Bool {
  top >= 0
    and text.size > 0
    and text[text.size - 1] == '%'
    and is_decimal_of(text[..text.size - 1], 100 * top, bottom)
}

// The line gives a range that top / bottom is in.
spec fn is_range_around(line: [u8], top: Int, bottom: Int) -> Bool {
  any low: List<u8> {
    any high: List<u8> {
      line == "Chance of loss: at least " + low + ", at most " + high + "\n"
        and says_no_more(low, top, bottom)
        and says_no_less(high, top, bottom)
    }
  }
}

// The true chance of losing something is never outside the range as it's written.
pub proof fn truth_is_in_written_range(
  range: Range,
  placement: Placement,
  chances: Chances,
  limit: Int,
  notation: Notation,
) {
  spec truth = Whole { value: chance_of_loss(placement, chances) }

  require range.describes(placement, chances, limit)

  claim is_range_around(range_line(range, notation), truth.value, certainty(placement, chances))

  overall.truth_is_in_range(range, placement, chances, limit)
}
