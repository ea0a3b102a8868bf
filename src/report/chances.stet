// Writes a chance of loss in the notation that was asked for.
part of report

// How chances of loss are written. One that has no "1 in N" keeps its percentage.
pub type Notation = percent | one_in

fn chance_text(chance: Fraction, notation: Notation, rounding: Rounding = :nearest) -> Text {
  spec top = chance.numerator.value()
  spec bottom = chance.denominator.value()

  claim every other: Whole {
    (if rounding is :up and other.value >= top { says_no_more(result, other.value, bottom) })
      and (if rounding is :down and other.value <= top {
        says_no_less(result, other.value, bottom)
      })
  }

  if notation is :one_in and one_in.written(chance, rounding) is some(text) { return text }
  chance.percent()
}

fn chance_cell(chance: Fraction, notation: Notation) -> Text {
  if notation is :one_in and one_in.written(chance, :nearest) is some(text) { return text }
  "{chance.exact()} = {chance.percent()}"
}
