import ./fraction { fraction_of }
import ./one_in_model

// To the nearest, up and down.
fn forms(top: u64, bottom: u64) -> Text {
  Rounding.all.map(rounding => written(fraction_of(top, bottom), rounding) else "none").join("; ")
}

test forms {
  0, 7            => "0; 0; 0"
  7, 7            => "1 in 1; 1 in 1; 1 in 1"
  4, 220          => "1 in 55; 1 in 55; 1 in 55"
  2, 5            => "1 in 3; 1 in 3; 1 in 2"
  1, 1225         => "1 in 1,230; 1 in 1,230; 1 in 1,220"
  100, 122_499    => "1 in 1,220; 1 in 1,230; 1 in 1,220"
  1, 999          => "1 in 999; 1 in 999; 1 in 999"
  10, 9994        => "1 in 999; 1 in 1,000; 1 in 999"
  10, 9995        => "1 in 1,000; 1 in 1,000; 1 in 999"
  1, 1000         => "1 in 1,000; 1 in 1,000; 1 in 1,000"
  1000, 1_000_001 => "1 in 1,000; 1 in 1,010; 1 in 1,000"
  1, 9996         => "1 in 10,000; 1 in 10,000; 1 in 9,990"
  1, 2            => "1 in 2; 1 in 2; 1 in 2"
  501, 1000       => "1 in 2; 1 in 2; none"
  2, 3            => "1 in 2; 1 in 2; none"
  667, 1000       => "none; 1 in 2; none"
  99_999, 100_000 => "none; 1 in 2; none"
}

test "N is exact beyond what a float can hold" {
  half_way = Nat.from_u64(1235).mul(Nat.from_u64(10).pow(600))
  just_below = half_way.checked_sub(Nat.from_u64(1)) else panic("it isn't 0")
  (one, zeros) = (Nat.from_u64(1), ",000".repeat(200))
  expect written(Fraction { numerator: one, denominator: half_way }, :nearest)
    == "1 in 1,240{zeros}"
  expect written(Fraction { numerator: one, denominator: just_below }, :nearest)
    == "1 in 1,230{zeros}"
}

test "each rounding agrees with the model" (losing: u16, safe: u32, shift: u8) {
  (top, bottom) = (Int(losing), losing + (Int(safe) >> (shift % 32)))
  if bottom == 0 { return }
  chance = fraction_of(u64(top), u64(bottom))
  expect written(chance, :nearest) == one_in_model.written(top, bottom, one_in_model.nearest)
  expect written(chance, :up) == one_in_model.written(top, bottom, one_in_model.up)
  expect written(chance, :down) == one_in_model.written(top, bottom, one_in_model.down)
}
