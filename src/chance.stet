// The chance that one disk or one rack fails, and how it's written.
import big { Nat, power }
import ./choices { choices, subsets }
import ./fraction { Fraction }

part proofs/chance

// It fails in `failing` out of every `total` periods, and lasts through the others.
pub data Chance { failing: Nat, total: Nat }
  where not total.is_zero() and failing.compare(total) <= 0

// Every disk and every rack fails independently of all the others.
pub data Chances { disk: Chance, rack: Chance }

const max_characters = 40

pub Chance is Shown {
  fn text(self) -> Text { "{@failing}/{@total}" }
}

pub Chance is FromText {
  misfit = "must be from 0 to 1, in at most 40 characters, such as 0.001, 0.1% or 1/18250"

  fn read(text: Str) -> Chance? {
    if text.size <= max_characters { parse(text) } else { none }
  }
}

pub fn Chance.zero() -> Chance { Chance { failing: Nat.zero(), total: Nat.from_u64(1) } }

pub fn Chance.fraction(self) -> Fraction { Fraction { numerator: @failing, denominator: @total } }

pub fn Chance.lasting(self) -> Nat {
  claim result.value() == @total.value() - @failing.value()

  @total.checked_sub(@failing) else panic("a chance is at most 1")
}

// The chance that a given `failed` of `count` fail and the rest don't, out of `total` ^ `count`.
pub spec fn Chance.weight(self, failed: Int, count: Int) -> Int {
  power(@failing.value(), failed) * power(@total.value() - @failing.value(), count - failed)
}

// Adds up a value over every set of the items that may fail, each times its weight.
pub spec fn Chance.weigh(self, items: [Int], value: fn([Int]) -> Int) -> Int {
  subsets(items).sum(failed => @weight(failed.size, items.size) * value(failed))
}

pub fn Chance.of_just(self, failed: Size, count: Size) -> Nat {
  require failed <= count
  claim result.value() == @weight(failed, count)

  @failing.pow(failed).mul(@lasting().pow(count - failed))
}

// Every outcome of this many disks and racks has a chance that's a whole number out of this.
pub fn Chances.certainty(self, disk_count: Size, rack_count: Size) -> Nat {
  @disk.total.pow(disk_count).mul(@rack.total.pow(rack_count))
}

fn parse(text: Str) -> Chance? {
  if text.cut('/') is (top, some(bottom)) {
    return out_of(try Nat.parse_decimal(top), try Nat.parse_decimal(bottom))
  }

  if text.strip_suffix("%") is some(number) {
    parse_share(number, 100)
  } else {
    parse_share(text, 1)
  }
}

// Reads a whole number or a decimal, as a share of `certainty`.
fn parse_share(text: Str, certainty: u64) -> Chance? {
  (whole, after_point) = text.cut('.')
  units = try Nat.parse_decimal(whole)
  places = after_point else return out_of(units, Nat.from_u64(certainty))
  scale = Nat.from_u64(10).pow(places.size)
  out_of(units.mul(scale).add(try Nat.parse_decimal(places)), scale.mul(Nat.from_u64(certainty)))
}

fn out_of(failing: Nat, total: Nat) -> Chance? {
  if total.is_zero() or failing.compare(total) > 0 { none } else { Chance { failing, total } }
}
