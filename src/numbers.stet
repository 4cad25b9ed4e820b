// The program's numbers are exact to six decimal places, in whatever unit the survey uses.

// A station, or a value in a section's arithmetic.
pub type Number = Decimal(6)

// A distance that an option gives, such as a setback or the widest gap between two profiles.
pub type NonNegative = Number where it >= 0, "can't be negative"

// An offset or a height, in millionths. With this range, a product of three fits in an i128, which
// lets the geometry decide exactly which side of the ground a slope is on.
pub type Length = Int where -max_length <= it <= max_length

pub const max_length = 1_000_000_000_000

// Divides, and rounds to the nearest whole number.
pub fn divide(dividend: i128, divisor: i128) -> i128 {
  require divisor > 0
  claim -divisor <= 2 * (result * divisor - dividend) <= divisor

  dividend.div_round(divisor, :half_up) else never
}

// Returns the value at `at` on the straight line from `first` at `from` to `last` at `to`.
pub fn interpolate(from: Int, first: Int, to: Int, last: Int, at: Int) -> Int {
  require from < to, from <= at <= to
  claim never panics
  claim min(first, last) <= result <= max(first, last)
  claim from - to
    <= 2 * ((result - first) * (to - from) - (last - first) * (at - from))
    <= to - from
  claim result == on_line(from, first, to, last, at)

  // The ground is most often looked up at one of its own points, which needs no division.
  if at == to { return last }

  difference = (i128(last) - first).abs()
  change = difference.mul_div(i128(at) - from, i128(to) - from, :half_up) else never

  // This shows that a tie is rounded the same way in both.
  proof nearest_is_on_line(from, first, to, last, at, change)
  Int(if last >= first { first + change } else { first - change })
}

// The whole number nearest to that line. A tie goes toward `last`.
pub spec fn on_line(from: Int, first: Int, to: Int, last: Int, at: Int) -> Int {
  opaque

  claim if from < to {
    from - to <= 2 * ((result - first) * (to - from) - (last - first) * (at - from)) <= to - from
  }

  claim if from < to and at == from { result == first }
  claim if from < to and at == to { result == last }

  if from >= to { return first }
  run = to - from
  change = (last - first) * (at - from)
  if change >= 0 {
    first + (2 * change + run).floor_div(2 * run)
  } else {
    first - (run - 2 * change).floor_div(2 * run)
  }
}

proof fn nearest_is_on_line(from: Int, first: Int, to: Int, last: Int, at: Int, change: Int) {
  require from <= at < to
  require from - to
    < 2 * (change * (to - from) - max(last - first, first - last) * (at - from))
    <= to - from
  claim on_line(from, first, to, last, at)
    == if last >= first { first + change } else { first - change }
}

// Formats a count of millionths with three decimal places.
pub fn rounded_text(millionths: Int) -> Text {
  claim is_rounded_text(result, millionths, 1000)

  Thousandths.units(Int(divide(millionths, 1000))).text()
}

pub type Thousandths = Decimal(3)

// Formats a number with three decimal places, or all six if it needs more, so that two different
// stations never look the same.
pub fn exact_text(number: Number) -> Text {
  claim is_exact_text(result, number)

  if number.units % 1000 == 0 { rounded_text(number.units) } else { number.text() }
}

// The text has three decimal places, and is as near to the amount as that allows.
pub spec fn is_rounded_text(text: [u8], amount: Int, per_thousandth: Int) -> Bool {
  opaque
  any thousandths: Int {
    text == fixed_point_text(thousandths, 3)
      and -per_thousandth <= 2 * (thousandths * per_thousandth - amount) <= per_thousandth
  }
}

pub spec fn is_exact_text(text: [u8], number: Number) -> Bool {
  opaque
  text == fixed_point_text(number.units, 6)
    or number.units % 1000 == 0 and text == fixed_point_text(number.units / 1000, 3)
}

expect interpolate(0, 10, 4, 20, 1) == 13
expect interpolate(0, 20, 4, 10, 4) == 10
expect interpolate(Int.min_value(), Int.max_value(), Int.max_value(), Int.min_value(), 0) == -1
expect rounded_text(-1_234_500) == "-1.235"
expect rounded_text(-400) == "0.000"
expect exact_text(20) == "20.000"
expect exact_text(20.0001) == "20.000100"
