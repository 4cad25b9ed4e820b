// A section's arithmetic and conditions, and how they're worked out at one place on the road.
import ./numbers { Number }

// The position of a variable's value. The parser gives each declaration its own.
pub type Slot = Size

pub type Formula =
  | constant(Number)
  | variable(Slot)
  | measure(Measure)
  | negated(Formula)
  | chain(Formula, List<Term>)  // It's a list so that a long sum doesn't make a deep tree.
  | along(List<Knot>)           // There's at least one, and their stations increase.

pub type Measure = station | distance | height | ground | depth
pub type Operator = add | subtract | multiply | divide | min | max
pub data Term { operator: Operator, operand: Formula }
pub data Knot { station: Number, value: Formula }

pub type Condition =
  | compare(Formula, Comparison, Formula)
  | opposite(Condition)
  | all_of(List<Condition>)
  | any_of(List<Condition>)

pub table Comparison | symbol: Str {
  less               | "<"
  at_most            | "<="
  equal              | "=="
  unequal            | "!="
  at_least           | ">="
  greater            | ">"
}

// All that a formula can see. `distance` is from the center line, on either side.
pub data Place {
  station: Number,
  distance: Number,
  height: Number,
  depth: Number,
  variables: [Number],
}

pub table Fault    | message: Str {
  division_by_zero | "division by zero"
  overflow         | "a number is too large"
  outside_along    | "this station is outside the range of `along`"
}

pub fn Place.value(self, formula: Formula) -> Number {
  match formula {
    :constant(number) => number
    :variable(slot) => @variables[slot]
    :measure(measure) => @measure(measure)
    :negated(inner) => apply(0, :subtract, @value(inner))
    :along(knots) => @value_along(knots)
    :chain(first, terms) => {
      var total = @value(first)
      for term in terms { total = apply(total, term.operator, @value(term.operand)) }
      total
    }
  }
}

fn Place.measure(self, measure: Measure) -> Number {
  match measure {
    :station => @station
    :distance => @distance
    :height => @height
    :ground => @height + @depth
    :depth => @depth
  }
}

// A design isn't extended past its last station, any more than a survey is.
fn Place.value_along(self, knots: [Knot]) -> Number {
  next = knots.partition_point(knot => knot.station < @station)
  after = knots.get(next) else fail Fault.outside_along
  if after.station == @station { return @value(after.value) }

  before = knots.get(next - 1) else fail Fault.outside_along
  Number.units(
    numbers.interpolate(
      before.station.units,
      @value(before.value).units,
      after.station.units,
      @value(after.value).units,
      @station.units,
    )
  )
}

fn apply(left: Number, operator: Operator, right: Number) -> Number {
  if operator is :divide and right == 0 { fail Fault.division_by_zero }

  answer: Number? = match operator {
    :add => left.checked_add(right)
    :subtract => left.checked_sub(right)
    :multiply => left.mul(right, :half_up)
    :divide => left.mul_div_decimal(Number(1), right, :half_up)
    :min => min(left, right)
    :max => max(left, right)
  }

  answer else fail Fault.overflow
}

pub fn Place.holds(self, condition: Condition) -> Bool {
  match condition {
    :compare(left, comparison, right) => compare(@value(left), comparison, @value(right))
    :opposite(inner) => not @holds(inner)
    :all_of(conditions) => conditions.all(inner => @holds(inner))
    :any_of(conditions) => conditions.any(inner => @holds(inner))
  }
}

fn compare(left: Number, comparison: Comparison, right: Number) -> Bool {
  match comparison {
    :less => left < right
    :at_most => left <= right
    :equal => left == right
    :unequal => left != right
    :at_least => left >= right
    :greater => left > right
  }
}
