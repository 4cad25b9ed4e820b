import runtime
import scan
import ./ground { Profile }
import ./helpers { branch_of, crossing, flat, from_above, hillside, outcome, profile, stake_of }
import ./numbers { NonNegative }

test "each side has its own ground, and left offsets are negative" {
  source = "center height 102; lane out 4; slope down at 2h:1v"
  expect outcome(source, hillside(), :right) == "5.333 101.333 cut 0.000 fill 6.667"
  expect outcome(source, hillside(), :left) == "-16.000 96.000 cut 0.000 fill 28.000"
}

test "a width varies along the road" {
  source =
    "let w = along(0: 3, 100: 5); center height ground + 2; lane out w; wall down until ground"
  expect outcome(source, flat(), :right, 25) == "3.500 100.000 cut 0.000 fill 7.000"
  expect outcome(source, flat(), :right, 101)
    == "line 1: this station is outside the range of `along`"
}

test "a ditch passes through the ground, and a slope doesn't" {
  expect from_above("ditch down 3 at 1h:1v; slope up at 1h:1v")
    == "4.000 100.000 cut 1.000 fill 2.000"
  expect from_above("slope down 3 at 1h:1v; slope up at 1h:1v")
    == "2.000 100.000 cut 0.000 fill 2.000"
}

test "any piece can go on until the ground" {
  expect from_above("lane out at -10% until ground") == "20.000 100.000 cut 0.000 fill 20.000"
  expect from_above("curb up 1; lane out 1; wall down 9 until ground")
    == "1.000 100.000 cut 0.000 fill 3.000"
}

test "formulas see the pen, and variables change" {
  expect from_above(
    "let a = 1; lane out a; set a = distance - depth; lane out a; wall down height - ground"
  ) == "4.000 100.000 cut 0.000 fill 8.000"
}

test "formulas see stations and heights below zero, and a distance that's never negative" {
  source = """
    center height -3
    lane out 1
    lane out distance - station - height - ground
    wall down until ground
    """
  below_sea = profile([(-50, -5), (50, -5)])
  expect outcome(source, below_sea, :left, -20) == "-30.000 -5.000 cut 0.000 fill 60.000"
  expect outcome(source, below_sea, :right, -20) == "30.000 -5.000 cut 0.000 fill 60.000"
}

test "a comment ends at a lone carriage return" {
  expect from_above("lane out 3 # the lane\rshoulder out 2\nslope down at 2h:1v")
    == "9.000 100.000 cut 0.000 fill 14.000"
}

// These are all of Unicode's line breaks.
table Break           | text: Str {
  lf                  | "\n"
  cr_lf               | "\r\n"
  cr                  | "\r"
  vertical_tab        | "\u{b}"
  form_feed           | "\u{c}"
  next_line           | "\u{85}"
  line_separator      | "\u{2028}"
  paragraph_separator | "\u{2029}"
}

test "every line is run and counted, whatever its comment and its ending" (
  lines: List<(Text?, Break)>,
) {
  var source = "center height 0; "
  for (comment, ending) in lines {
    source.add("lane out 1")
    if comment is some(words) {
      source.add(" # {if Break.all.any(other => words.contains(other.text)) { "" } else { words }}")
    }

    source.add(ending.text)
  }

  level = profile([(0, 0), (1_000_000, 0)])
  expect outcome(source, level) == "{lines.size}.000 0.000 cut 0.000 fill 0.000"
  expect outcome(source + `refuse "here"`, level) == "line {lines.size + 1}: here"
}

// Each of these is a place in a formula, which `@` marks.
table Nest | text: Str {
  sum      | "1 + @"
  product  | "@ * 1.5"
  negated  | "-(@)"
  larger   | "max(-500, @)"
  tapered  | "along(-1: 0, 1: @)"
}

type Nests = List<Nest> where it.size <= 4

test "a measure above `center height` is what it is below, or else it's refused" (
  measure: formula.Measure,
  nests: Nests,
) {
  var value: Text = measure.name
  for nest in nests { value = nest.text.replace("@", value) }

  source = """
    let early = {value}
    center height 90
    if early != {value} \{ refuse "it changed" }
    wall up until ground
    """
  if measure is :height | :depth {
    expect outcome(source, flat(), :right, 1) fails scan.ParseError { line: 1, .. }
  } else {
    expect outcome(source, flat(), :right, 1) == "0.000 100.000 cut 0.000 fill 0.000"
  }
}

test "a part that's defined above `center height` can measure the road" {
  source = `part out_by_depth() { lane out depth }; center height 97; out_by_depth()`
  expect outcome("{source}; wall up until ground", flat()) == "3.000 100.000 cut 9.000 fill 0.000"
}

test "a side that doesn't reach the ground has a reason and no stake" {
  expect outcome("center height 102\nslope down at 1%", flat(), :left)
    == "line 2: the slope leaves the survey at offset -40.000 before it meets the ground"
  expect from_above("lane out 51") == "line 1: the lane leaves the survey at offset 50.000"
  expect from_above("wall up until ground") == "line 1: the wall heads away from the ground"
  expect from_above("slope down 1.5 at 1h:1v") == "the section ends 0.500 above the ground"
  expect from_above("wall down 2.0001") == "the section ends 0.000100 below the ground"
  expect outcome("center height 0", profile([(1, 0), (2, 0)]))
    == "the center line is outside the survey"
}

test "a piece that makes no sense has a reason" {
  expect from_above("lane out -1") == "line 1: the size is negative"
  expect from_above("lane out 1000001") == "line 1: a size, height or slant is beyond 1,000,000"
  expect from_above("wall up 1000000") == "line 1: the wall reaches a height beyond 1,000,000"
  expect from_above("slope up at {each(0, -1)}h:1v")
    == "line 1: the slant's h has to be more than 0"
  expect from_above("slope down 1 at {each(0, -1)}%")
    == "line 1: a piece that goes up or down needs a slant of more than 0"
}

test "a piece may end at the right of way, and is never cut short by it" {
  (kind, pieces) = each(
    ("slope", "slope down at 4h:1v"),
    ("slope", "slope down 9 at 4h:1v"),
    ("slope", "slope down 1 at 8h:1v; wall down until ground"),
    ("shelf", "shelf out 8; wall down until ground"),
    ("ditch", "ditch down 2 at 4h:1v"),
    ("lane", "lane out 8; wall down 2"),
  )
  expect from_above(pieces).starts_with("8.000 100.000")
  expect from_above("right of way 8; {pieces}") == from_above(pieces)
  expect from_above("right of way 7.999999; {pieces}") == crossing(kind, "8.000")
  expect outcome("center height 102; right of way 5; {pieces}", flat(), :left)
    == crossing(kind, "-5.000")
}

test "it's a piece's rounded end that's compared with the right of way" {
  expect from_above("right of way 0.333333; slope down at 1h:6v").starts_with("0.333 100.000")
  expect from_above("right of way 0.666666; slope down at 1h:3v") == crossing("slope", "0.667")
}

test "the survey's edge is the reason only if it's nearer than the right of way" {
  (kind, piece) =
    each(("slope", "slope down at 1%"), ("shelf", "shelf out 60"), ("lane", "lane out 60"))
  expect from_above("right of way 49; {piece}") == crossing(kind, "49.000")
  expect from_above("right of way 50; {piece}") == crossing(kind, "50.000")
  expect from_above("right of way 50.000001; {piece}") == from_above(piece)
}

test "a piece that crosses the right of way is reported for that, and not for its height" {
  expect from_above("right of way 1; lane out 2 at 1h:1000000v") == crossing("lane", "1.000")
  expect from_above("right of way 2; lane out 2 at 1h:1000000v")
    == "line 1: the lane reaches a height beyond 1,000,000"
}

test "the nearest right of way counts, for the rest of its own side" {
  limits = each(
    "right of way 3; right of way 9",
    "right of way 9; right of way 3",
    `part fence() { if fill { right of way 3 } }; fence()`,
    `left { right of way 1 }; right { right of way 3 }`,
  )
  expect from_above("{limits}; lane out 4") == crossing("lane", "3.000")
}

test "a right of way can't be behind the section, negative or too large" {
  expect from_above("right of way {each(0, 1_000_000)}; wall down 2").starts_with("0.000 100.000")
  expect from_above("lane out 3; right of way distance; wall down 2").starts_with("3.000 100.000")
  expect outcome("center height 100; lane out 3\nright of way 2.999", flat(), :left)
    == "line 2: the section is already past the right of way at offset -2.999"
  expect from_above("right of way -0.000001") == "line 1: the right of way is negative"
  expect from_above("right of way {each("1000000.000001", "-1000001")}")
    == "line 1: a size, height or slant is beyond 1,000,000"
}

// Returns the right stake to the millionth, or the reason.
fn set_back(source: Str, ground: Profile, setback: NonNegative) -> Text {
  staked = stake_of(source, ground, setback: setback) catch Halt(e) { return e.reason }
  "{Number.units(staked.stake.offset).text()} {Number.units(staked.stake.height).text()}"
}

test "a setback may end at the right of way or the survey's edge, and is never cut short" {
  fenced = "center height 100; right of way 50; lane out 4"
  free = "center height 100; lane out 4"
  expect set_back(each(fenced, free), flat(), 46) == "50.000000 100.000000"

  too_far: NonNegative = each(46.000001, 1_000_001, Number.units(Int.max_value()))
  expect set_back(fenced, flat(), too_far)
    == "the setback crosses the right of way at offset 50.000"
  expect set_back(free, flat(), too_far) == "the setback leaves the survey at offset 50.000"
}

test "a stake on a cliff's face stays there unless it's set back" {
  cliff = profile([(0, 0), (1, 0), (1.000001, 12), (9, 12)])
  expect set_back("center height 9; shelf out", cliff, 0) == "1.000001 9.000000"
  expect set_back("center height 9; shelf out", cliff, 0.000001) == "1.000002 12.000000"
}

test "a hillside is cut on one side and filled on the other" {
  source = """
    center height 100
    lane out 4
    if cut \{ slope up at 2h:1v }
    else as fill \{ slope down at 2h:1v }
    """
  expect outcome(source, hillside(), :right) == "8.000 102.000 cut 4.000 fill 0.000"
  expect outcome(source, hillside(), :left) == "-8.000 98.000 cut 0.000 fill 4.000"
  expect branch_of(source, hillside(), :right) == "cut"
  expect branch_of(source, hillside(), :left) == "fill"
}

test "only the first arm that holds is run, and it's named by its condition" {
  choice = "if depth>5 \{} else if (depth > 1 # deep\n  and cut) \{} else if cut \{} else \{}"
  taken = [90, 97, 99, 101].map(height => {
    branch_of("center height {height}; {choice}; {to_ground(height)}", flat())
  })

  expect taken == ["depth>5", "(depth > 1 and cut)", "cut", "not cut"]
  expect branch_of(`center height 100; if depth > 0 {} else {}`, flat()) == "not (depth > 0)"
  expect branch_of(`center height 100; if -depth == 0 {}`, flat()) == "(-depth == 0)"
  expect branch_of(`center height 100; if +depth == 0 {}`, flat()) == "(+depth == 0)"
  expect branch_of(`center height 100; if cut { lane out 1 }`, flat()) == "none"
}

fn to_ground(height: Int) -> Text {
  "wall {if height < 100 { "up" } else { "down" }} until ground"
}

fn benched(height: Number) -> Text {
  """
    center height {height}
    slope up 6 at 1h:1v
    while not grounded as bench \{
      shelf out 3
      slope up 6 at 1h:1v
    }
    """
}

test "a shelf is added each time that the slope climbs too high" {
  expect outcome(benched(85), flat()) == "21.000 100.000 cut 148.500 fill 0.000"
  expect branch_of(benched(85), flat()) == "bench x2"
}

test "a slope that meets the ground exactly at its limit gets no shelf" {
  expect branch_of(benched(94), flat()) == "none"
  expect branch_of(benched(93.999999), flat()) == "bench"
}

test "a shelf can be what meets the ground" {
  ridge = profile([(0, 108), (6, 107), (10, 103), (40, 130)])
  expect outcome(benched(100), ridge) == "7.000 106.000 cut 27.500 fill 0.000"
}

test "an endless loop gives a reason" {
  expect from_above(each(`while fill {}`, `while fill { while fill { lane out 0 } }`))
    == "line 1: the section hasn't ended after 10,000 steps"
}

// Level ground from offset -100 to 100, with a point every 0.1.
fn detailed() -> Profile {
  Profile { points: List.filled_by(2001, i => Point { offset: (i - 1000) * 100_000, height: 0 }) }
}

// The work is the test runner's own count of calls and loop passes, so it's the same on any
// machine.
fn work_of(source: Str, ground: Profile, side: Side) -> Int {
  start = runtime.read(:test_steps) else panic("a test has a count")
  expect outcome(source, ground, side) == "line 1: the section hasn't ended after 10,000 steps"
  (runtime.read(:test_steps) else panic("a test has a count")) - start
}

fn expect_as_quick_in_detail(endless: Str, side: Side = :right) {
  expect work_of(endless, detailed(), side)
    < 2 * work_of(endless, profile([(-100, 0), (100, 0)]), side)
}

test "an endless loop is about as quick on a detailed survey as on a plain one" {
  piece = each("shelf out 0", "slope up 0.01 at 1h:1v")
  expect_as_quick_in_detail("center height 3; lane out 4; while not grounded \{ {piece} }")
}

test "no piece's work grows with the ground beyond its size or the right of way" {
  piece = each(
    "shelf out 0.001",
    "slope out 0.001 at -1%",
    "slope down 0.00001 at 9h:1v",
    "slope up 0.001",
    "ditch out 0.001 until ground",
    "lane out 0.001",
    `try { slope down 0.01 at 1h:1v } else {}`,
    `try { right of way 0.5; shelf out } else {}`,
    `try { right of way 0.5; slope down at 9h:1v } else {}`,
    `try { right of way 0.5; slope up 90 at 1h:1v } else {}`,
  )
  (height, side) = each((30, Side.left), (-30, Side.right))
  expect_as_quick_in_detail("center height {height}; while not grounded \{ {piece} }", side)
}

test "a side may take 10,000 steps, and no more" {
  expect outcome("center height 100" + "; lane out 0".repeat(9_999), flat())
    == "0.000 100.000 cut 0.000 fill 0.000"
  expect outcome("center height 100" + "; lane out 0".repeat(10_000), flat())
    == "line 1: the section hasn't ended after 10,000 steps"
}

test "a part takes numbers, and each side can pass its own" {
  source = """
    let extra = 1
    part lanes(width, count) \{ lane out width * count }
    part half(width) \{ lanes(width, 2); shoulder out extra; wall down until ground }
    center height 101
    left \{ set extra = 2; half(3) }
    right \{ half(4) }
    """
  expect outcome(source, flat(), :left) == "-8.000 100.000 cut 0.000 fill 8.000"
  expect outcome(source, flat(), :right) == "9.000 100.000 cut 0.000 fill 9.000"
}

test "the engineer can refuse a location" {
  expect from_above(`if depth < -1 { refuse "this needs a bridge" }`)
    == "line 1: this needs a bridge"
}

// Makes parts p0 to pN, each of which calls the one before it so many times, and then calls pN.
fn tower(height: Int, calls: Int) -> Text {
  var source = `part p0() {}; `
  for i in 1..=height {
    source.add("part p{i}() \{ {"p{i - 1}(); ".repeat(calls)} }; ")
  }

  source + "p{height}()"
}

test "parts that go too deep, or multiply without end, give a reason" {
  expect from_above(tower(2000, 1)) == "line 1: parts and blocks are nested too deeply"
  expect from_above(tower(60, 2)) == "line 1: the section hasn't ended after 10,000 steps"
}

// Runs the statements from 2 above level ground, and returns the branch.
fn branch_from_above(statements: Str) -> Text {
  branch_of("center height 102; {statements}", flat())
}

test "the first attempt that fits is kept, and is named by its label or its position" {
  expect branch_from_above(`try { wall down 2 } else try { lane out 1 / 0 }`) == "try 1"
  expect branch_from_above(`try as a {} else try { wall down 2 } else {}`) == "try 2"
  expect branch_from_above(`try {} else try as b { try {} else { wall down 2 } }`) == "b; fallback"
  expect branch_from_above(`wall down 2; try { try {} }; try { try {}; try {} }`) == "try 1 x5"
}

test "an attempt that doesn't fit is undone, and gives its reason if there's no `else`" {
  misfit = each(
    "lane out 51",
    "slope up at 1h:1v",
    "wall up until ground",
    "right of way 4; slope down at 2h:1v",
    "right of way 0.5",
    `refuse "no"`,
  )
  attempt = "try \{ lane out 1; {misfit} }"
  expect from_above("{attempt} else \{ wall down 2 }") == "0.000 100.000 cut 0.000 fill 0.000"
  expect from_above("try \{ {attempt} } else \{ wall down 2 }") == from_above("wall down 2")
  expect from_above("try \{} else {attempt}") == from_above("lane out 1; {misfit}")
}

test "an attempt has to end on the ground, but the last `else` needn't" {
  expect from_above("try \{\n} else try \{\nwall down 2.0001 }")
    == "line 2: the attempt ends 0.000100 below the ground"
  expect from_above("try \{}\n\nelse try \{}; wall down 2")
    == "line 3: the attempt ends 2.000 above the ground"
  expect from_above(`try {} else { lane out 1 }; wall down 2`)
    == "1.000 100.000 cut 0.000 fill 2.000"
}

test "a kept attempt leaves its variables and its right of way, and isn't reopened" {
  kept = `let w = 1; try { set w = 3; right of way 3; wall down 2 } else { wall down 2 }`
  expect from_above("{kept}; lane out w") == "3.000 100.000 cut 0.000 fill 0.000"
  expect from_above("{kept}; lane out w + 1") == crossing("lane", "3.000")
}

test "undoing an attempt doesn't lift a right of way from before it" {
  expect from_above(`right of way 3; try { right of way 1 } else { lane out 4 }`)
    == crossing("lane", "3.000")
}

test "no `try` hides a mistake" {
  mistake = each(
    "lane out 1 / 0",
    "let a = 999999999999 * 999999999999",
    "lane out along(1: 1, 2: 1)",
    "lane out -1",
    "lane out 1000001",
    "slope down at 0h:1v",
    "slope down at 0%",
    "wall up 1000000",
    "right of way -1",
    "right of way 1000001",
    `while fill {}`,
  )
  nest = each(`@`, `try { @ } else { wall down 2 }`, `try {} else try { @ }`, `try {} else { @ }`)
  expect from_above(mistake).starts_with("line 1: ")
  expect from_above("try \{ {nest.replace("@", mistake)} } else \{ wall down 2 }")
    == from_above(mistake)
}

test "attempts that nest too deeply are a mistake" {
  var source = `part p0() {}; `
  for i in 1..=300 {
    source.add("part p{i}() \{ try \{ p{i - 1}() } else \{} }; ")
  }

  expect from_above("{source}wall down 2; {each("p300()", `right { p300() }`)}")
    == "line 1: parts and blocks are nested too deeply"
}

test "the steps in an undone attempt still count" {
  // The center and the `try` are a step each, and so are each attempt's lanes and the wall.
  undone = "try \{ {"lane out 0; ".repeat(4_998)} {each("lane out 0", `refuse "no"`)} }"
  expect from_above("{undone} else try \{ {"lane out 0; ".repeat(4_998)} wall down 2 }")
    == "0.000 100.000 cut 0.000 fill 0.000"
  expect from_above("{undone} else try \{ {"lane out 0; ".repeat(4_999)} wall down 2 } else \{}")
    == "line 1: the section hasn't ended after 10,000 steps"
}

test "an empty attempt is one step, whether it's kept or not, and an empty `else` is none" {
  (statements, steps) = each(
    (`try {}`, 2),
    (`try {} else try {}`, 2),
    (`try { lane out 0 }`, 2),
    (`try { try {} }`, 3),
    (`try { refuse "no" } else {}`, 2),
    (`wall up 1; try {} else try {} else {}; wall down 1`, 5),
  )
  filled = "center height 100" + "; lane out 0".repeat(9_999 - steps)
  expect outcome("{filled}; {statements}", flat()) == "0.000 100.000 cut 0.000 fill 0.000"
  expect outcome("{filled}; lane out 0; {statements}", flat())
    == "line 1: the section hasn't ended after 10,000 steps"
}

test "an empty attempt that's a step too many is reported on its own line" {
  filled = "center height 100" + "; lane out 0".repeat(9_997)
  expect outcome("{filled}; try \{ refuse \"no\" }\nelse try \{}\nelse \{}", flat())
    == "line 2: the section hasn't ended after 10,000 steps"
}

// These include the ends of each range, and numbers that have to be rounded.
table Odd  | text: Str {
  zero     | "0"
  tiny     | "0.000001"
  third    | "1 / 3"
  one      | "1"
  negative | "-2"
  huge     | "1000000"
  vast     | "9000000000000"
  lowest   | "-9223372036854.775807 - 0.000001"
  depth    | "depth"
  ground   | "ground"
}

data OddPiece {
  kind: section.Kind,
  heading: section.Heading,
  size: Odd?,
  slant: (Odd, Odd)?,
  repeats: Bool,
}

fn OddPiece.source(self) -> Text {
  var text = "{@kind.name} {@heading.name}"
  if @size is some(size) { text.add(" {size.text}") }
  if @slant is some((run, rise)) { text.add(" at {run.text} h : {rise.text} v") }
  if @size is none { text.add(" until ground") }
  if @repeats { "while not grounded \{ {text} }" } else { text }
}

test "odd pieces give a stake or a reason, and never panic" (
  center: Odd,
  pieces: List<OddPiece>,
  side: Side,
) {
  ground = each(
    profile([(-9, 3), (0, 0.5), (0.333333, -1), (0.333334, 7), (9, 0)]),
    profile([(-1_000_000, 1_000_000), (0, -1_000_000), (1_000_000, 1_000_000)]),
  )
  body = pieces.map(piece => piece.source()).join("\n")
  ending = `if cut { wall up until ground } else { wall down until ground }`
  source = "center height {center.text}\n{body}\n{ending}"
  if center is :depth {
    expect outcome(source, ground, side) fails scan.ParseError { line: 1, column: 15, .. }
  } else {
    expect not outcome(source, ground, side).is_empty()
  }
}

test "a right of way changes no stake that's within it, and allows none beyond it" (
  pieces: List<OddPiece>,
  side: Side,
) {
  ground = profile([(-900, 3), (0, 0.5), (0.333333, -1), (0.333334, 7), (900, 0)])
  body = pieces.map(piece => piece.source()).join("; ")
  ending = `try { wall up until ground } else { wall down until ground }`
  free = "center height 2; {body}; {ending}"
  staked = stake_of(free, ground, side) catch Halt(_) { return }

  reach = staked.stake.offset.abs()
  fenced = "center height 2; right of way @; {body}; {ending}"
  expect outcome(fenced.replace("@", Number.units(reach).text()), ground, side)
    == outcome(free, ground, side)
  if reach > 0 {
    expect outcome(fenced.replace("@", Number.units(reach - 1).text()), ground, side)
      .contains("crosses the right of way")
  }
}

const example: [u8] = embed "../examples/hillside.section"

test "a damaged section is refused or run, without a panic" (
  position: u16,
  removed: u8,
  inserted: Text,
) {
  at = Int(position) % example.size
  damaged = concat([example[..at], inserted, example[min(at + removed % 8, example.size)..]])
  _ = outcome(damaged.utf8_lossy(), hillside()) catch _ { "refused" }
}
