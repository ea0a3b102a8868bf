// A slow and obvious model of the N in "1 in N", as README.md and NOTES.md define it. It tries
// every number that N could be, and calls nothing of the program's.

// The whole numbers of at most three significant digits, from the least up, until one reaches
// `bottom` / `top`.
fn candidates(top: Int, bottom: Int) -> List<Int> {
  var all = List.filled_by(999, at => at + 1), unit = 10
  while all[all.size - 1] * top < bottom {
    for digits in 100..=999 { all.push(digits * unit) }
    unit *= 10
  }

  all
}

// Each of these is for a chance of `top` / `bottom`, which is above 0 and at most 1.
pub fn nearest(top: Int, bottom: Int) -> Int {
  candidates(top, bottom).min_by(n => ((n * top - bottom).abs(), -n)) else panic("there's no N")
}

pub fn up(top: Int, bottom: Int) -> Int {
  candidates(top, bottom).first_where(n => n * top >= bottom) else panic("there's no N")
}

pub fn down(top: Int, bottom: Int) -> Int {
  candidates(top, bottom).last_where(n => n * top <= bottom) else panic("there's no N")
}

// Returns none if a risk would read as a certainty.
pub fn written(top: Int, bottom: Int, round: fn(Int, Int) -> Int) -> Text? {
  if top == 0 { return "0" }
  n = round(top, bottom)
  if n == 1 and top < bottom { none } else { "1 in {n.with_commas()}" }
}
