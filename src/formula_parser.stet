// Parses formulas and conditions.
import ./formula { Comparison, Condition, Formula, Knot, Measure, Operator, Slot, Term }
import ./numbers { Number }
import ./tokens { Tokens }

// The variables that are in scope.
pub type Variables = Map<Text, Slot>

// The conditions that have a word of their own, each of which compares the depth with zero.
pub table Standing | comparison: Comparison {
  cut              | :greater
  fill             | :less
  grounded         | :equal
}

pub fn parse_formula(edit input: Tokens, variables: Variables) -> Formula {
  first = parse_product(edit input, variables)
  var terms = List<Term>()
  loop {
    operator: Operator = if input.eat("+") {
      :add
    } else if input.eat("-") {
      :subtract
    } else {
      break
    }

    terms.push(Term { operator, operand: parse_product(edit input, variables) })
  }

  chain(first, terms)
}

fn parse_product(edit input: Tokens, variables: Variables) -> Formula {
  first = parse_operand(edit input, variables)
  var terms = List<Term>()
  loop {
    operator: Operator = if input.eat("*") {
      :multiply
    } else if input.eat("/") {
      :divide
    } else {
      break
    }

    terms.push(Term { operator, operand: parse_operand(edit input, variables) })
  }

  chain(first, terms)
}

fn chain(take first: Formula, take terms: List<Term>) -> Formula {
  if terms.is_empty() { first } else { :chain(first, terms) }
}

fn parse_operand(edit input: Tokens, variables: Variables) -> Formula {
  max_depth 100

  if input.peek().kind is :number { return :constant(parse_number(edit input)) }
  if input.eat("-") { return :negated(parse_operand(edit input, variables)) }
  if input.eat("+") { return parse_operand(edit input, variables) }
  if input.eat("min") { return parse_extreme(edit input, variables, :min) }
  if input.eat("max") { return parse_extreme(edit input, variables, :max) }
  if input.eat("along") { return parse_along(edit input, variables) }
  if input.eat("(") {
    inner = parse_formula(edit input, variables)
    input.demand(")")
    return inner
  }

  if input.peek().kind is not :word { fail input.expected("a number") }
  name = input.next()
  if Measure.from_name(name.text) is some(measure) { return :measure(measure) }

  :variable(
    variables.get(name.text) else fail input.error_at(name, "no number is named `{name.text}` here")
  )
}

fn parse_number(edit input: Tokens) -> Number {
  if input.peek().kind is not :number { fail input.expected("a number") }
  number = Number.read(input.peek().text)
    else fail input.expected("a number with at most 12 digits before the point and 6 after it")
  _ = input.next()
  number
}

// Parses "(a, b, …)".
pub fn parse_arguments(edit input: Tokens, variables: Variables) -> List<Formula> {
  var arguments = List<Formula>()
  input.demand("(")
  while not input.eat(")") {
    arguments.push(parse_formula(edit input, variables))
    end_item(edit input)
  }

  arguments
}

// Consumes the comma after an item in parentheses, which the last item needn't have.
pub fn end_item(edit input: Tokens) {
  if not input.eat(",") and not input.is_next(")") { fail input.expected("`,` or `)`") }
}

fn parse_extreme(edit input: Tokens, variables: Variables, operator: Operator) -> Formula {
  start = copy input.peek()
  arguments = parse_arguments(edit input, variables)
  if arguments.size < 2 {
    fail input.error_at(start, "`{operator.name}` needs two numbers or more")
  }

  :chain(arguments[0], arguments[1..].map(operand => Term { operator, operand }))
}

// Parses "(station: value, …)".
fn parse_along(edit input: Tokens, variables: Variables) -> Formula {
  var knots = List<Knot>()
  input.demand("(")
  while knots.is_empty() or not input.eat(")") {
    start = copy input.peek()
    station = if input.eat("-") { -parse_number(edit input) } else { parse_number(edit input) }
    if knots.last() is some(last) and station <= last.station {
      fail input.error_at(start, "the stations of `along` have to increase")
    }

    input.demand(":")
    knots.push(Knot { station, value: parse_formula(edit input, variables) })
    end_item(edit input)
  }

  :along(knots)
}

pub fn parse_condition(edit input: Tokens, variables: Variables) -> Condition {
  var choices: List<Condition> = [parse_conjunction(edit input, variables)]
  while input.eat("or") { choices.push(parse_conjunction(edit input, variables)) }
  :any_of(choices)
}

fn parse_conjunction(edit input: Tokens, variables: Variables) -> Condition {
  var demands: List<Condition> = [parse_test(edit input, variables)]
  while input.eat("and") { demands.push(parse_test(edit input, variables)) }
  :all_of(demands)
}

fn parse_test(edit input: Tokens, variables: Variables) -> Condition {
  max_depth 100

  if input.eat("not") { return :opposite(parse_test(edit input, variables)) }
  for standing in Standing.all {
    if input.eat(standing.name) {
      return :compare(:measure(:depth), standing.comparison, :constant(0))
    }
  }

  if opens_condition(input) {
    input.demand("(")
    inner = parse_condition(edit input, variables)
    input.demand(")")
    return inner
  }

  left = parse_formula(edit input, variables)
  for comparison in Comparison.all {
    if input.eat(comparison.symbol) {
      return :compare(left, comparison, parse_formula(edit input, variables))
    }
  }

  fail input.expected("a comparison, such as `>`")
}

// Tells "(a > b) or c" from "(a + b) > c", by what follows the closing parenthesis.
fn opens_condition(input: Tokens) -> Bool {
  if not input.is_next("(") { return false }

  var open = 1, ahead: Size = 1
  while open > 0 and input.peek(ahead).kind is not :file_end {
    if input.peek(ahead).text == "(" { open += 1 }
    if input.peek(ahead).text == ")" { open -= 1 }
    ahead += 1
  }

  following = input.peek(ahead).text
  not (following is "+" | "-" | "*" | "/" or Comparison.all.any(each => each.symbol == following))
}
