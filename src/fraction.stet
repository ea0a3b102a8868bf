// Exact fractions, and their decimals.
import big { Nat, NatDivision }

pub data Fraction { numerator: Nat, denominator: Nat } where not denominator.is_zero()

const significant_digits = 4

// Writes the fraction in lowest terms, as in "3/220", or as a whole number.
pub fn Fraction.exact(self) -> Text {
  common = @numerator.gcd(@denominator)
  numerator = divide(@numerator, common).quotient
  denominator = divide(@denominator, common).quotient
  if denominator.to_u64() == 1 { "{numerator}" } else { "{numerator}/{denominator}" }
}

// Writes the leading digits, and "..." if more follow. They're cut off and not rounded, so that a
// near certainty never reads as 100%, and there are always enough that a risk never reads as 0.
pub fn Fraction.decimal(self) -> Text {
  whole = divide(@numerator, @denominator)
  var text = whole.quotient.decimal(), rest = whole.remainder
  if rest.is_zero() { return text }

  var significant = if whole.quotient.is_zero() { 0 } else { text.size }
  text.add(".")
  loop {
    digit = divide(rest.mul(Nat.from_u64(10)), @denominator)
    text.add(digit.quotient.decimal())
    rest = digit.remainder
    if significant > 0 or not digit.quotient.is_zero() { significant += 1 }
    if rest.is_zero() { return text }
    if significant >= significant_digits { return "{text}..." }
  }
}

pub fn Fraction.percent(self) -> Text {
  hundredfold = Fraction { ..self, numerator: @numerator.mul(Nat.from_u64(100)) }
  "{hundredfold.decimal()}%"
}

fn divide(dividend: Nat, divisor: Nat) -> NatDivision {
  dividend.div_rem(divisor) else panic("a denominator and its factors aren't zero")
}
