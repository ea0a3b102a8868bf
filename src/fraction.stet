// Exact fractions, and their decimals.
import big { Nat, NatDivision }

pub data Fraction { numerator: Nat, denominator: Nat } where not denominator.is_zero()

const significant_digits = 4

pub spec fn Fraction.is_below(self, other: Fraction) -> Bool {
  @numerator.value() * other.denominator.value() < other.numerator.value() * @denominator.value()
}

// Returns -1, 0 or 1 if this is less than, equal to or greater than the other.
pub fn Fraction.compare(self, other: Fraction) -> Int {
  claim (result < 0) == @is_below(other) and (result > 0) == other.is_below(self)

  @numerator.mul(other.denominator).compare(other.numerator.mul(@denominator))
}

// Writes the fraction in lowest terms, as in "3/220", or as a whole number.
pub fn Fraction.exact(self) -> Text {
  claim any same: Fraction {
    same.numerator.value() * @denominator.value() == @numerator.value() * same.denominator.value()
      and result
        == if same.denominator.value() == 1 {
          decimal(same.numerator.value())
        } else {
          decimal(same.numerator.value()) + "/" + decimal(same.denominator.value())
        }
  }

  Fraction { numerator, denominator } = @in_lowest_terms()
  if denominator.to_u64() == 1 {
    numerator.decimal()
  } else {
    "{numerator.decimal()}/{denominator.decimal()}"
  }
}

fn Fraction.in_lowest_terms(self) -> Fraction {
  claim result.numerator.value() * @denominator.value()
    == @numerator.value() * result.denominator.value()

  common = @numerator.gcd(@denominator)
  (top, bottom) = (divide(@numerator, common), divide(@denominator, common))

  // The library doesn't prove its gcd, so the claim rests on this check.
  if not (top.remainder.is_zero() and bottom.remainder.is_zero()) {
    panic("a gcd divides both numbers")
  }

  Fraction { numerator: top.quotient, denominator: bottom.quotient }
}

// The text is the whole part of top / bottom, and then its true digits to some number of places.
// It ends in "..." just if they aren't all of it, and then it doesn't read as 0.
pub spec fn is_decimal_of(text: [u8], top: Int, bottom: Int) -> Bool {
  bottom > 0 and any digits: List<u8> { has_places(text, top, bottom, digits) }
}

spec fn has_places(text: [u8], top: Int, bottom: Int, digits: [u8]) -> Bool {
  require bottom > 0

  // What the digits leave out, in units of the last place, is `cut_off / bottom`.
  cut_off = top % bottom * 10.power(digits.size) - value_of_digits(digits, 10) * bottom
  number = decimal(top / bottom) + if digits.is_empty() { [] } else { ['.'] + digits }
  digits.all(digit => '0' <= digit <= '9')
    and 0 <= cut_off < bottom
    and text == (if cut_off == 0 { number } else { number + "..." })
    and (top == 0 or top / bottom > 0 or value_of_digits(digits, 10) > 0)
}

// Writes the leading digits, and "..." if more follow. They're cut off and not rounded, so that a
// near certainty never reads as 100%, and there are always enough that a risk never reads as 0.
pub fn Fraction.decimal(self) -> Text {
  claim is_decimal_of(result, @numerator.value(), @denominator.value())

  spec (top, bottom) = (@numerator.value(), @denominator.value())
  whole = divide(@numerator, @denominator)
  var text = whole.quotient.decimal(), rest = whole.remainder
  spec var digits = List<u8>()
  if rest.is_zero() {
    prove has_places(text, top, bottom, digits)
    return text
  }

  var significant = if whole.quotient.is_zero() { 0 } else { text.size }
  text.add(".")
  loop {
    invariant text == decimal(top / bottom) + ['.'] + digits
      and digits.all(digit => '0' <= digit <= '9')
    invariant 0 < rest.value() < bottom
    invariant rest.value()
      == top % bottom * 10.power(digits.size) - value_of_digits(digits, 10) * bottom
    invariant significant <= 0 or top / bottom > 0 or value_of_digits(digits, 10) > 0

    digit = divide(rest.mul(Nat.from_u64(10)), @denominator)
    prove 0 <= digit.quotient.value() <= 9
    spec digits = digits + [u8('0' + digit.quotient.value())]
    text.add(digit.quotient.decimal())
    rest = digit.remainder
    if significant > 0 or not digit.quotient.is_zero() { significant += 1 }
    if rest.is_zero() {
      prove has_places(text, top, bottom, digits)
      return text
    }

    if significant >= significant_digits {
      prove has_places(text + "...", top, bottom, digits)
      return "{text}..."
    }
  }
}

pub fn Fraction.percent(self) -> Text {
  claim result.ends_with("%")
    and is_decimal_of(result[..result.size - 1], 100 * @numerator.value(), @denominator.value())

  hundredfold = Fraction { ..self, numerator: @numerator.mul(Nat.from_u64(100)) }
  "{hundredfold.decimal()}%"
}

pub fn divide(dividend: Nat, divisor: Nat) -> NatDivision {
  dividend.div_rem(divisor) else panic("a denominator and its factors aren't zero")
}
