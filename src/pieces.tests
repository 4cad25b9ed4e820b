import scan
import ./helpers { flat, from_above, outcome, profile }
import ./section { Side }

// These include the ends of each range, and numbers that have to be rounded.
pub table Odd | text: Str {
  zero        | "0"
  tiny        | "0.000001"
  third       | "1 / 3"
  one         | "1"
  negative    | "-2"
  huge        | "1000000"
  vast        | "9000000000000"
  lowest      | "-9223372036854.775807 - 0.000001"
  depth       | "depth"
  ground      | "ground"
}

pub data OddPiece {
  kind: section.Kind,
  heading: section.Heading,
  size: Odd?,
  slant: (Odd, Odd)?,
  repeats: Bool,
}

pub fn OddPiece.source(self) -> Text {
  var text = "{@kind.name} {@heading.name}"
  if @size is some(size) { text.add(" {size.text}") }
  if @slant is some((run, rise)) { text.add(" at {run.text} h : {rise.text} v") }
  if @size is none { text.add(" until ground") }
  if @repeats { "while not grounded \{ {text} }" } else { text }
}

test "a ditch passes through the ground, and a slope doesn't" {
  expect from_above("ditch down 3 at 1h:1v; slope up at 1h:1v")
    == "4.000 100.000 cut 1.000 fill 2.000"
  expect from_above("slope down 3 at 1h:1v; slope up at 1h:1v")
    == "2.000 100.000 cut 0.000 fill 2.000"
}

test "any piece can go on until the ground" {
  expect from_above("lane out at -10% until ground") == "20.000 100.000 cut 0.000 fill 20.000"
  expect from_above("curb up 1; lane out 1; wall down 9 until ground")
    == "1.000 100.000 cut 0.000 fill 3.000"
}

test "a width varies along the road" {
  source =
    "let w = along(0: 3, 100: 5); center height ground + 2; lane out w; wall down until ground"
  expect outcome(source, flat(), :right, 25) == "3.500 100.000 cut 0.000 fill 7.000"
  expect outcome(source, flat(), :right, 101)
    == "line 1: this station is outside the range of `along`"
}

test "a piece that makes no sense has a reason" {
  expect from_above("lane out -1") == "line 1: the size is negative"
  expect from_above("lane out 1000001") == "line 1: a size, height or slant is beyond 1,000,000"
  expect from_above("wall up 1000000") == "line 1: the wall reaches a height beyond 1,000,000"
  expect from_above("slope up at {each(0, -1)}h:1v")
    == "line 1: the slant's h has to be more than 0"
  expect from_above("slope down 1 at {each(0, -1)}%")
    == "line 1: a piece that goes up or down needs a slant of more than 0"
}

test "odd pieces give a stake or a reason, and never panic" (
  center: Odd,
  pieces: List<OddPiece>,
  side: Side,
) {
  ground = each(
    profile([(-9, 3), (0, 0.5), (0.333333, -1), (0.333334, 7), (9, 0)]),
    profile([(-1_000_000, 1_000_000), (0, -1_000_000), (1_000_000, 1_000_000)]),
  )
  body = pieces.map(piece => piece.source()).join("\n")
  ending = `if cut { wall up until ground } else { wall down until ground }`
  source = "center height {center.text}\n{body}\n{ending}"
  if center is :depth {
    expect outcome(source, ground, side) fails scan.ParseError { line: 1, column: 15, .. }
  } else {
    expect not outcome(source, ground, side).is_empty()
  }
}
