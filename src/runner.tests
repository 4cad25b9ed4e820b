import scan
import server/scenarios { CommandResult }
import ./helpers { branch_of, flat, from_above, outcome, profile }
import ./main { partly_staked, stakeout, survey_of }

// Each of these is a place in a formula, which `@` marks.
table Nest | text: Str {
  sum      | "1 + @"
  product  | "@ * 1.5"
  negated  | "-(@)"
  larger   | "max(-500, @)"
  tapered  | "along(-1: 0, 1: @)"
}

type Nests = List<Nest> where it.size <= 4

fn to_ground(height: Int) -> Text {
  "wall {if height < 100 { "up" } else { "down" }} until ground"
}

fn benched(height: Number) -> Text {
  """
    center height {height}
    slope up 6 at 1h:1v
    while not grounded as bench \{
      shelf out 3
      slope up 6 at 1h:1v
    }
    """
}

test "formulas see the pen, and variables change" {
  expect from_above(
    "let a = 1; lane out a; set a = distance - depth; lane out a; wall down height - ground"
  ) == "4.000 100.000 cut 0.000 fill 8.000"
}

test "formulas see stations and heights below zero, and a distance that's never negative" {
  source = """
    center height -3
    lane out 1
    lane out distance - station - height - ground
    wall down until ground
    """
  below_sea = profile([(-50, -5), (50, -5)])
  expect outcome(source, below_sea, :left, -20) == "-30.000 -5.000 cut 0.000 fill 60.000"
  expect outcome(source, below_sea, :right, -20) == "30.000 -5.000 cut 0.000 fill 60.000"
}

test "a measure above `center height` is what it is below, or else it's refused" (
  measure: formula.Measure,
  nests: Nests,
) {
  var value: Text = measure.name
  for nest in nests { value = nest.text.replace("@", value) }

  source = """
    let early = {value}
    center height 90
    if early != {value} \{ refuse "it changed" }
    wall up until ground
    """
  if measure is :height | :depth {
    expect outcome(source, flat(), :right, 1) fails scan.ParseError { line: 1, .. }
  } else {
    expect outcome(source, flat(), :right, 1) == "0.000 100.000 cut 0.000 fill 0.000"
  }
}

test "a part that's defined above `center height` can measure the road" {
  source = `part out_by_depth() { lane out depth }; center height 97; out_by_depth()`
  expect outcome("{source}; wall up until ground", flat()) == "3.000 100.000 cut 9.000 fill 0.000"
}

test "only the first arm that holds is run, and it's named by its condition" {
  choice = "if depth>5 \{} else if (depth > 1 # deep\n  and cut) \{} else if cut \{} else \{}"
  taken = [90, 97, 99, 101].map(height => {
    branch_of("center height {height}; {choice}; {to_ground(height)}", flat())
  })

  expect taken == ["depth>5", "(depth > 1 and cut)", "cut", "not cut"]
  expect branch_of(`center height 100; if depth > 0 {} else {}`, flat()) == "not (depth > 0)"
  expect branch_of(`center height 100; if -depth == 0 {}`, flat()) == "(-depth == 0)"
  expect branch_of(`center height 100; if +depth == 0 {}`, flat()) == "(+depth == 0)"
  expect branch_of(`center height 100; if cut { lane out 1 }`, flat()) == "none"
}

test "a shelf is added each time that the slope climbs too high" {
  expect outcome(benched(85), flat()) == "21.000 100.000 cut 148.500 fill 0.000"
  expect branch_of(benched(85), flat()) == "bench x2"
}

test "a slope that meets the ground exactly at its limit gets no shelf" {
  expect branch_of(benched(94), flat()) == "none"
  expect branch_of(benched(93.999999), flat()) == "bench"
}

test "a shelf can be what meets the ground" {
  ridge = profile([(0, 108), (6, 107), (10, 103), (40, 130)])
  expect outcome(benched(100), ridge) == "7.000 106.000 cut 27.500 fill 0.000"
}

test "a part takes numbers, and each side can pass its own" {
  source = """
    let extra = 1
    part lanes(width, count) \{ lane out width * count }
    part half(width) \{ lanes(width, 2); shoulder out extra; wall down until ground }
    center height 101
    left \{ set extra = 2; half(3) }
    right \{ half(4) }
    """
  expect outcome(source, flat(), :left) == "-8.000 100.000 cut 0.000 fill 8.000"
  expect outcome(source, flat(), :right) == "9.000 100.000 cut 0.000 fill 9.000"
}

test "the engineer can refuse a location" {
  expect from_above(`if depth < -1 { refuse "this needs a bridge" }`)
    == "line 1: this needs a bridge"
}

test "one side can be benched while the other is filled" with scenarios {
  section = """
    center height 100
    lane out 4
    if cut \{
      slope up 2 at 1h:1v
      while not grounded \{ shelf out 1; slope up 2 at 1h:1v }
    } else \{
      slope down at 1v:2h
    }
    """
  survey = survey_of("0,-40,98 0,-4,98 0,0,99 0,4,103 0,40,103")
  printed = """
    station,ground,left_offset,left_height,right_offset,right_height,cut_area,fill_area,left_branch,right_branch,reason
    0.000,surveyed,-8.000,98.000,8.000,103.000,10.000,10.500,not cut,cut; not grounded,

    """
  expect stakeout(section, survey, "--csv") == CommandResult { stdout: printed }
}

test "parts, sides and `along` work together along the road" with scenarios {
  section = """
    let extra = along(0: 0, 20: 4)
    part road(w) \{ lane out w at -5%; curb up 0.2 }
    center height ground + 2
    left \{ road(4) }
    right \{ road(min(4 + extra, 7)) }
    if distance > 5 \{ wall down until ground } else \{ slope down at 50% }
    """
  survey = survey_of("0,-30,50 0,30,50 40,-30,50 40,30,50")
  printed = """
    station,ground,left_offset,left_height,right_offset,right_height,cut_area,fill_area,left_branch,right_branch,reason
    0.000,surveyed,-8.000,50.000,8.000,50.000,0.000,23.200,not (distance > 5),not (distance > 5),
    10.000,interpolated,-8.000,50.000,6.000,50.000,0.000,22.700,not (distance > 5),distance > 5,
    20.000,interpolated,-8.000,50.000,7.000,50.000,0.000,24.375,not (distance > 5),distance > 5,
    21.000,,,,,,,,,,both sides: line 1: this station is outside the range of `along`

    """
  expect stakeout(section, survey, "--csv --at 0 --at 10 --at 20 --at 21")
    == partly_staked(printed, "1 of 4")
}
