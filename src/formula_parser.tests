import scan
import ./formula { Place }

const values: List<Number> = [3.5]

fn names() -> Variables { Map.of_pairs([("wide", 0)]) }

fn place(station: Number, depth: Number) -> Place {
  Place { station, distance: 7, height: 100, depth, variables: values }
}

fn value(source: Str, station: Number = 50) -> Number {
  var input = tokens.split(source)
  parsed = parse_formula(edit input, names())
  expect input.peek().kind is :file_end
  place(station, 2).value(parsed)
}

fn holds(source: Str, depth: Number = 2) -> Bool {
  var input = tokens.split(source)
  parsed = parse_condition(edit input, names())
  expect input.peek().kind is :file_end
  place(50, depth).holds(parsed)
}

fn mistake(source: Str) -> Text {
  _ = holds(source) catch scan.ParseError(e) { return "{e.column}: {e.message}" }
  "none"
}

test "arithmetic has the usual precedence, and is exact to six places" {
  expect value("1 + 2 * 3 - 4 - -1") == 4
  expect value("(1 + 2) * wide / 3 / +2") == 1.75
  expect value("0.1 + 0.2") == 0.3
  expect value("0.000001 * 0.5") == 0.000001 and value("0.000001 * -0.4") == 0
  expect value("2 / -3") == -0.666667
  expect value("min(4, wide, 9) + max(-1, -2)") == 2.5
}

test "a formula can measure where the pen is" {
  expect ["station", "distance", "height", "ground", "depth"].map(name => value(name))
    == [50, 7, 100, 102, 2]
}

test "a value varies along the road, and is unknown beyond its stations" {
  taper = "along(-10: 1, 0: wide,\n 100: wide + 2,\n)"
  expect value(taper, -10) == 1
  expect value(taper, 0) == 3.5
  expect value(taper, 25) == 4
  expect value(taper, 100) == 5.5
  expect value(taper, each(-10.000001, 100.000001)) fails :outside_along
}

test "bad arithmetic fails" {
  expect value("1 / (wide - 3.5)") fails :division_by_zero
  expect value(each("9000000 * 9000000", "9000000000000 + 9000000000000")) fails :overflow
}

test "cut, fill and grounded go by the depth" {
  depth: Number = each(-0.000001, 0, 0.000001)
  expect holds("cut", depth) == (depth > 0)
  expect holds("fill", depth) == (depth < 0)
  expect holds("grounded", depth) == (depth == 0)
}

test "each comparison" {
  results = ["<", "<=", "==", "!=", ">=", ">"].map(symbol => {
    [1, 2, 3].map(n => if holds("{n} {symbol} 2") { "y" } else { "n" }).join("")
  })

  expect results.join(" ") == "ynn yyn nyn yny nyy nny"
}

test "conditions combine, and stop as soon as the answer is known" {
  expect holds("cut or fill and grounded")
  expect not holds("(cut or fill) and grounded")
  expect not holds("not cut and fill")
  expect holds("((depth + 1) * 2 == 6) and not (wide) > 4")
  expect holds("cut or 1 / 0 > 1")
  expect not holds("fill and 1 / 0 > 1")
}

test "a mistake is reported with its column" {
  expect mistake("wdie > 1") == "1: no number is named `wdie` here"
  expect mistake("1 >") == "4: expected a number, but found the end of the file"
  expect mistake("depth") == "6: expected a comparison, such as `>`, but found the end of the file"
  expect mistake("min(1) > 0") == "4: `min` needs two numbers or more"
  expect mistake("min(1 2) > 0") == "7: expected `,` or `)`, but found `2`"
  expect mistake("along() > 0") == "7: expected a number, but found `)`"
  expect mistake("along(5: 1, 5: 2) > 0") == "13: the stations of `along` have to increase"
  expect mistake(each("1.2.3", "0.0000001")).starts_with("1: expected a number with at most")
}

test "a long sum works, and deep nesting is refused" {
  expect value("1" + " + 1".repeat(50_000)) == 50_001
  expect holds(each("(", "-", "not ").repeat(200) + "1") fails TooDeep {}
}
