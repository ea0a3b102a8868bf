pub fn chances_of(disk: Str, rack: Str) -> Chances {
  Chances {
    disk: Chance.read(disk) else panic("not a chance"),
    rack: Chance.read(rack) else panic("not a chance"),
  }
}

fn value_of(text: Str) -> Text? { Chance.read(text).map(chance => chance.fraction().exact()) }

test value_of {
  "0"       => "0"
  "1"       => "1"
  "0.001"   => "1/1000"
  "1.000"   => "1"
  "00.50"   => "1/2"
  "0%"      => "0"
  "7%"      => "7/100"
  "0.1%"    => "1/1000"
  "99.999%" => "99999/100000"
  "100%"    => "1"
  "1/18250" => "1/18250"
  "0/5"     => "0"
  "6/6"     => "1"
}

test "what's above 1, or in any other form, is refused" {
  above_one = ["2", "1.0000000000000000000001", "100.01%", "101%", "3/2"]
  decimals = ["", ".", ".5", "1.", "0.1.2", "0,5", "1e-3", "0x1", "0.0_1", "nan", "\u{661}"]
  signs = ["+0.5", "-0", "-0.5", "0.-5", "0.+5", "-1/-2", " 0.5", "0.5 ", "0.5\n"]
  percentages = ["%", "%5", "5%%", "5 %", ".5%", "5.%"]
  fractions = ["1/0", "0/0", "/2", "1/", "1/2/3", "1/2%", "1%/2", "0.5/2", "1/2.0", "1 / 2"]
  expect above_one.all(text => value_of(text) is none)
  expect decimals.all(text => value_of(text) is none)
  expect signs.all(text => value_of(text) is none)
  expect percentages.all(text => value_of(text) is none)
  expect fractions.all(text => value_of(text) is none)
}

test "all of 40 characters are read exactly, and 41 are refused" {
  zeros = "0".repeat(37)
  expect value_of("0.{zeros}1") == "1/10{zeros}" and value_of("0.0{zeros}1") is none
  expect value_of("1/1{zeros}") == "1/1{zeros}" and value_of("1/10{zeros}") is none
  expect value_of("{zeros}01%") == "1/100" and value_of("{zeros}001%") is none
}

test "a chance has the same value in each form" (drawn: u16) {
  parts = Int(drawn) % 10_001
  expected = Fraction { numerator: Nat.from_u64(u64(parts)), denominator: Nat.from_u64(10_000) }
  expect value_of("{parts}/10000") == expected.exact()
  expect value_of("{parts / 10_000}.{(parts % 10_000).zero_pad(4)}") == expected.exact()
  expect value_of("{parts / 100}.{(parts % 100).zero_pad(2)}%") == expected.exact()
}
