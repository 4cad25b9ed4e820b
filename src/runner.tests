import scan
import ./helpers { branch_of, flat, from_above, hillside, outcome, profile }

test "each side has its own ground, and left offsets are negative" {
  source = "center height 102; lane out 4; slope down at 2h:1v"
  expect outcome(source, hillside(), :right) == "5.333 101.333 cut 0.000 fill 6.667"
  expect outcome(source, hillside(), :left) == "-16.000 96.000 cut 0.000 fill 28.000"
}

test "formulas see the pen, and variables change" {
  expect from_above(
    "let a = 1; lane out a; set a = distance - depth; lane out a; wall down height - ground"
  ) == "4.000 100.000 cut 0.000 fill 8.000"
}

test "formulas see stations and heights below zero, and a distance that's never negative" {
  source = """
    center height -3
    lane out 1
    lane out distance - station - height - ground
    wall down until ground
    """
  below_sea = profile([(-50, -5), (50, -5)])
  expect outcome(source, below_sea, :left, -20) == "-30.000 -5.000 cut 0.000 fill 60.000"
  expect outcome(source, below_sea, :right, -20) == "30.000 -5.000 cut 0.000 fill 60.000"
}

test "a comment ends at a lone carriage return" {
  expect from_above("lane out 3 # the lane\rshoulder out 2\nslope down at 2h:1v")
    == "9.000 100.000 cut 0.000 fill 14.000"
}

// These are all of Unicode's line breaks.
table Break           | text: Str {
  lf                  | "\n"
  cr_lf               | "\r\n"
  cr                  | "\r"
  vertical_tab        | "\u{b}"
  form_feed           | "\u{c}"
  next_line           | "\u{85}"
  line_separator      | "\u{2028}"
  paragraph_separator | "\u{2029}"
}

test "every line is run and counted, whatever its comment and its ending" (
  lines: List<(Text?, Break)>,
) {
  var source = "center height 0; "
  for (comment, ending) in lines {
    source.add("lane out 1")
    if comment is some(words) {
      source.add(" # {if Break.all.any(other => words.contains(other.text)) { "" } else { words }}")
    }

    source.add(ending.text)
  }

  level = profile([(0, 0), (1_000_000, 0)])
  expect outcome(source, level) == "{lines.size}.000 0.000 cut 0.000 fill 0.000"
  expect outcome(source + `refuse "here"`, level) == "line {lines.size + 1}: here"
}

// Each of these is a place in a formula, which `@` marks.
table Nest | text: Str {
  sum      | "1 + @"
  product  | "@ * 1.5"
  negated  | "-(@)"
  larger   | "max(-500, @)"
  tapered  | "along(-1: 0, 1: @)"
}

type Nests = List<Nest> where it.size <= 4

test "a measure above `center height` is what it is below, or else it's refused" (
  measure: formula.Measure,
  nests: Nests,
) {
  var value: Text = measure.name
  for nest in nests { value = nest.text.replace("@", value) }

  source = """
    let early = {value}
    center height 90
    if early != {value} \{ refuse "it changed" }
    wall up until ground
    """
  if measure is :height | :depth {
    expect outcome(source, flat(), :right, 1) fails scan.ParseError { line: 1, .. }
  } else {
    expect outcome(source, flat(), :right, 1) == "0.000 100.000 cut 0.000 fill 0.000"
  }
}

test "a part that's defined above `center height` can measure the road" {
  source = `part out_by_depth() { lane out depth }; center height 97; out_by_depth()`
  expect outcome("{source}; wall up until ground", flat()) == "3.000 100.000 cut 9.000 fill 0.000"
}

test "a side that doesn't reach the ground has a reason and no stake" {
  expect outcome("center height 102\nslope down at 1%", flat(), :left)
    == "line 2: the slope leaves the survey at offset -40.000 before it meets the ground"
  expect from_above("lane out 51") == "line 1: the lane leaves the survey at offset 50.000"
  expect from_above("wall up until ground") == "line 1: the wall heads away from the ground"
  expect from_above("slope down 1.5 at 1h:1v") == "the section ends 0.500 above the ground"
  expect from_above("wall down 2.0001") == "the section ends 0.000100 below the ground"
  expect outcome("center height 0", profile([(1, 0), (2, 0)]))
    == "the center line is outside the survey"
}

test "a hillside is cut on one side and filled on the other" {
  source = """
    center height 100
    lane out 4
    if cut \{ slope up at 2h:1v }
    else as fill \{ slope down at 2h:1v }
    """
  expect outcome(source, hillside(), :right) == "8.000 102.000 cut 4.000 fill 0.000"
  expect outcome(source, hillside(), :left) == "-8.000 98.000 cut 0.000 fill 4.000"
  expect branch_of(source, hillside(), :right) == "cut"
  expect branch_of(source, hillside(), :left) == "fill"
}

test "only the first arm that holds is run, and it's named by its condition" {
  choice = "if depth>5 \{} else if (depth > 1 # deep\n  and cut) \{} else if cut \{} else \{}"
  taken = [90, 97, 99, 101].map(height => {
    branch_of("center height {height}; {choice}; {to_ground(height)}", flat())
  })

  expect taken == ["depth>5", "(depth > 1 and cut)", "cut", "not cut"]
  expect branch_of(`center height 100; if depth > 0 {} else {}`, flat()) == "not (depth > 0)"
  expect branch_of(`center height 100; if -depth == 0 {}`, flat()) == "(-depth == 0)"
  expect branch_of(`center height 100; if +depth == 0 {}`, flat()) == "(+depth == 0)"
  expect branch_of(`center height 100; if cut { lane out 1 }`, flat()) == "none"
}

fn to_ground(height: Int) -> Text {
  "wall {if height < 100 { "up" } else { "down" }} until ground"
}

fn benched(height: Number) -> Text {
  """
    center height {height}
    slope up 6 at 1h:1v
    while not grounded as bench \{
      shelf out 3
      slope up 6 at 1h:1v
    }
    """
}

test "a shelf is added each time that the slope climbs too high" {
  expect outcome(benched(85), flat()) == "21.000 100.000 cut 148.500 fill 0.000"
  expect branch_of(benched(85), flat()) == "bench x2"
}

test "a slope that meets the ground exactly at its limit gets no shelf" {
  expect branch_of(benched(94), flat()) == "none"
  expect branch_of(benched(93.999999), flat()) == "bench"
}

test "a shelf can be what meets the ground" {
  ridge = profile([(0, 108), (6, 107), (10, 103), (40, 130)])
  expect outcome(benched(100), ridge) == "7.000 106.000 cut 27.500 fill 0.000"
}

test "a part takes numbers, and each side can pass its own" {
  source = """
    let extra = 1
    part lanes(width, count) \{ lane out width * count }
    part half(width) \{ lanes(width, 2); shoulder out extra; wall down until ground }
    center height 101
    left \{ set extra = 2; half(3) }
    right \{ half(4) }
    """
  expect outcome(source, flat(), :left) == "-8.000 100.000 cut 0.000 fill 8.000"
  expect outcome(source, flat(), :right) == "9.000 100.000 cut 0.000 fill 9.000"
}

test "the engineer can refuse a location" {
  expect from_above(`if depth < -1 { refuse "this needs a bridge" }`)
    == "line 1: this needs a bridge"
}

const example: [u8] = embed "../examples/hillside.section"

test "a damaged section is refused or run, without a panic" (
  position: u16,
  removed: u8,
  inserted: Text,
) {
  at = Int(position) % example.size
  damaged = concat([example[..at], inserted, example[min(at + removed % 8, example.size)..]])
  _ = outcome(damaged.utf8_lossy(), hillside()) catch _ { "refused" }
}
