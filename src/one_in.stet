// Writes a chance as "1 in N", where N is a whole number of at most three significant digits.
import big { Nat, NatDivision, power }
import ./fraction { Fraction, divide }

part proofs/one_in

// Which way N goes, so `up` understates a chance and `down` overstates it. A half goes up.
pub type Rounding = nearest | up | down

// An `every` or an `any` over Int stops at 64 bits, and N doesn't.
pub spec data Whole { value: Int }

// A whole number of at most three significant digits.
spec fn is_round(n: Int) -> Bool {
  if n < 1000 { n >= 0 } else { n % 10 == 0 and is_round(n / 10) }
}

// Of all the round numbers, `n` is the one that top / bottom goes to.
spec fn Rounding.gives(self, n: Int, top: Int, bottom: Int) -> Bool {
  is_round(n) and @allows(n, top, bottom) and every other: Whole {
    if is_round(other.value) and @allows(other.value, top, bottom) {
      is_closer(n, other.value, top, bottom)
    }
  }
}

spec fn Rounding.allows(self, n: Int, top: Int, bottom: Int) -> Bool {
  match self {
    :nearest => true
    :up => n * bottom >= top
    :down => n * bottom <= top
  }
}

// Of two numbers that are equally close to top / bottom, the higher counts as closer.
spec fn is_closer(n: Int, other: Int, top: Int, bottom: Int) -> Bool {
  (ours, theirs) = ((n * bottom - top).abs(), (other * bottom - top).abs())
  ours < theirs or (ours == theirs and n >= other)
}

pub spec fn is_one_in(text: [u8], n: Int) -> Bool { text == "1 in " + decimal_with_commas(n) }

// Returns none if N rounds to 1 though the chance isn't 1, since that would read as a certainty.
pub fn written(chance: Fraction, rounding: Rounding) -> Text? {
  spec losing = chance.numerator.value()
  spec total = chance.denominator.value()

  claim if losing == 0 {
    result is some(text) and text == "0"
  } else {
    any n: Whole {
      rounding.gives(n.value, total, losing)
        and (result is none) == (n.value == 1 and losing != total)
        and if result is some(text) { is_one_in(text, n.value) }
    }
  }

  // A risk never reads as none, nor as a certainty.
  claim if result is some(text) {
    (if text == "0" { losing == 0 }) and (if text == "1 in 1" { losing == total })
  }

  if chance.numerator.is_zero() { return "0" }
  n = round(chance.denominator, chance.numerator, rounding)
  if n.to_u64() == 1 and chance.numerator.compare(chance.denominator) != 0 { return none }
  "1 in {n.decimal().with_commas()}"
}

// Rounds top / bottom.
fn round(top: Nat, bottom: Nat, rounding: Rounding) -> Nat {
  require not bottom.is_zero()
  claim rounding.gives(result.value(), top.value(), bottom.value())

  // The unit is what the last significant digit counts.
  whole = divide(top, bottom).quotient
  zeros = max(whole.decimal().size - 3, 0)
  unit = Nat.from_u64(10).pow(zeros)
  step = bottom.mul(unit)
  NatDivision { quotient, remainder } = divide(top, step)
  goes_up = match rounding {
    :nearest => remainder.add(remainder).compare(step) >= 0
    :up => not remainder.is_zero()
    :down => false
  }

  proof three_digits_are_left(top.value(), bottom.value(), zeros, quotient.value())
  proof rounds_to_a_neighbor(
    rounding,
    top.value(),
    bottom.value(),
    zeros,
    quotient.value(),
    goes_up,
  )
  quotient.add(Nat.from_u64(u64(goes_up))).mul(unit)
}
