pub fn fraction_of(numerator: u64, denominator: u64) -> Fraction {
  Fraction { numerator: Nat.from_u64(numerator), denominator: Nat.from_u64(denominator) }
}

fn forms(numerator: u64, denominator: u64) -> Text {
  value = fraction_of(numerator, denominator)
  "{value.exact()} {value.decimal()} {value.percent()}"
}

test forms {
  0, 7                  => "0 0 0%"
  7, 7                  => "1 1 100%"
  2, 16                 => "1/8 0.125 12.5%"
  4, 6                  => "2/3 0.6666... 66.66...%"
  201, 200              => "201/200 1.005 100.5%"
  100_000, 3            => "100000/3 33333.3... 3333333.3...%"
  1, 3_000_000          => "1/3000000 0.0000003333... 0.00003333...%"
  9_999_999, 10_000_000 => "9999999/10000000 0.9999... 99.99...%"
}

test "a chance reads as 0% or 100% only if it is" (losing: u32, safe: u32) {
  total = u64(losing) + u64(safe)
  if total == 0 { return }
  shown = fraction_of(u64(losing), total).percent().trim_suffix("%").trim_suffix("...").to_float()
  expect (shown == 0.0) == (losing == 0)
  expect (shown == 100.0) == (safe == 0)
}

test "lowest terms have the same value" (top: u16, bottom: u16) {
  if bottom == 0 { return }
  text = fraction_of(u64(top), u64(bottom)).exact()
  (numerator_text, denominator_text) = text.cut('/')
  numerator = numerator_text.to_int() else panic("not a number")
  denominator = (denominator_text else "1").to_int() else panic("not a number")
  expect numerator * bottom == denominator * top and numerator.gcd(denominator) == 1
}
