// Writes a chance of loss in the notation that was asked for.
part of report

// How chances of loss are written. One that has no "1 in N" keeps its percentage.
pub type Notation = percent | one_in

// With `shows_fraction`, a percentage comes after the exact chance, as in "3/4 = 75%".
fn chance_text(
  chance: Fraction,
  notation: Notation,
  rounding: Rounding = :nearest,
  shows_fraction: Bool = false,
) -> Text {
  spec top = chance.numerator.value()
  spec bottom = chance.denominator.value()

  claim shows_fraction or every other: Whole {
    (if rounding is :up and other.value >= top { says_no_more(result, other.value, bottom) })
      and (if rounding is :down and other.value <= top {
        says_no_less(result, other.value, bottom)
      })
  }

  if notation is :one_in and one_in.written(chance, rounding) is some(text) { return text }
  if shows_fraction { "{chance.exact()} = {chance.percent()}" } else { chance.percent() }
}
