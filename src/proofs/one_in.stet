// Why rounding the leading three digits gives the closest of all the round numbers.
part of one_in

proof fn size_of_decimal(n: Int) {
  require n >= 0
  claim n < power(10, decimal(n).size) and (n == 0 or power(10, decimal(n).size - 1) <= n)

  if n >= 10 { size_of_decimal(n / 10) }
}

proof fn three_digits_are_left(top: Int, bottom: Int, zeros: Int, digits: Int) {
  spec unit = power(10, zeros)

  require top >= 0, bottom > 0, zeros == max(decimal(top / bottom).size - 3, 0)
  require digits * (bottom * unit) <= top < (digits + 1) * (bottom * unit)

  claim 0 <= digits < 1000 and (zeros == 0 or digits >= 100)

  size_of_decimal(top / bottom)
}

// These two numbers are round, and none between them is.
proof fn neighbors(digits: Int, zeros: Int, other: Int) {
  spec below = digits * power(10, zeros)
  spec above = (digits + 1) * power(10, zeros)

  require zeros >= 0, 0 <= digits < 1000, zeros == 0 or digits >= 100

  claim is_round(below) and is_round(above) and not (below < other < above and is_round(other))

  if zeros > 0 { neighbors(digits, zeros - 1, other / 10) }
}

proof fn rounds_to_a_neighbor(
  rounding: Rounding,
  top: Int,
  bottom: Int,
  zeros: Int,
  digits: Int,
  goes_up: Bool,
) {
  spec unit = power(10, zeros)
  spec rest = top - digits * (bottom * unit)
  spec n = (digits + Int(goes_up)) * unit

  require bottom > 0, zeros >= 0, 0 <= digits < 1000, zeros == 0 or digits >= 100
  require 0 <= rest < bottom * unit
  require goes_up == match rounding {
    :nearest => 2 * rest >= bottom * unit
    :up => rest > 0
    :down => false
  }

  claim rounding.gives(n, top, bottom)

  prove every whole: Whole {
    if is_round(whole.value) and rounding.allows(whole.value, top, bottom) {
      is_closer(n, whole.value, top, bottom)
    }
  } by {
    neighbors(digits, zeros, whole.value)
  }
}
