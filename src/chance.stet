// The chance that one disk or one rack fails, and how it's written.
import big { Nat }
import ./fraction { Fraction }

// It fails in `failing` out of every `total` periods, and lasts through the others.
pub data Chance { failing: Nat, total: Nat }
  where not total.is_zero() and failing.compare(total) <= 0

const max_characters = 40

pub Chance is Shown {
  fn text(self) -> Text { "{@failing}/{@total}" }
}

pub Chance is FromText {
  misfit = "must be from 0 to 1, in at most 40 characters, such as 0.001, 0.1% or 1/18250"

  fn read(text: Str) -> Chance? {
    if text.size <= max_characters { parse(text) } else { none }
  }
}

pub fn Chance.zero() -> Chance { Chance { failing: Nat.zero(), total: Nat.from_u64(1) } }

pub fn Chance.fraction(self) -> Fraction { Fraction { numerator: @failing, denominator: @total } }

fn parse(text: Str) -> Chance? {
  if text.cut('/') is (top, some(bottom)) {
    return out_of(try Nat.parse_decimal(top), try Nat.parse_decimal(bottom))
  }

  if text.strip_suffix("%") is some(number) {
    parse_share(number, 100)
  } else {
    parse_share(text, 1)
  }
}

// Reads a whole number or a decimal, as a share of `certainty`.
fn parse_share(text: Str, certainty: u64) -> Chance? {
  (whole, after_point) = text.cut('.')
  units = try Nat.parse_decimal(whole)
  places = after_point else return out_of(units, Nat.from_u64(certainty))
  scale = Nat.from_u64(10).pow(places.size)
  out_of(units.mul(scale).add(try Nat.parse_decimal(places)), scale.mul(Nat.from_u64(certainty)))
}

fn out_of(failing: Nat, total: Nat) -> Chance? {
  if total.is_zero() or failing.compare(total) > 0 { none } else { Chance { failing, total } }
}
