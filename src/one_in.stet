// Writes a chance as "1 in N", where N is a whole number of at most three significant digits.
import big { Nat, NatDivision }
import ./fraction { Fraction, divide }

// Which way N goes, so `up` understates a chance and `down` overstates it. A half goes up.
pub type Rounding = nearest | up | down

// Returns none if N rounds to 1 though the chance isn't 1, since that would read as a certainty.
pub fn written(chance: Fraction, rounding: Rounding) -> Text? {
  if chance.numerator.is_zero() { return "0" }
  n = round(chance.denominator, chance.numerator, rounding)
  if n.to_u64() == 1 and chance.numerator != chance.denominator { return none }
  "1 in {n.decimal().with_commas()}"
}

// Rounds top / bottom.
fn round(top: Nat, bottom: Nat, rounding: Rounding) -> Nat {
  require not bottom.is_zero()

  // The unit is what the last significant digit counts.
  whole = divide(top, bottom).quotient
  unit = Nat.from_u64(10).pow(max(whole.decimal().size - 3, 0))
  step = bottom.mul(unit)
  NatDivision { quotient, remainder } = divide(top, step)
  goes_up = match rounding {
    :nearest => remainder.add(remainder).compare(step) >= 0
    :up => not remainder.is_zero()
    :down => false
  }

  quotient.add(Nat.from_u64(u64(goes_up))).mul(unit)
}
