import server/scenarios { CommandResult }
import ./helpers { branch_of, flat, from_above, hillside, outcome, profile }
import ./main { stakeout, survey_of }

test "each side has its own ground, and left offsets are negative" {
  source = "center height 102; lane out 4; slope down at 2h:1v"
  expect outcome(source, hillside(), :right) == "5.333 101.333 cut 0.000 fill 6.667"
  expect outcome(source, hillside(), :left) == "-16.000 96.000 cut 0.000 fill 28.000"
}

test "a hillside is cut on one side and filled on the other" {
  source = """
    center height 100
    lane out 4
    if cut \{ slope up at 2h:1v }
    else as fill \{ slope down at 2h:1v }
    """
  expect outcome(source, hillside(), :right) == "8.000 102.000 cut 4.000 fill 0.000"
  expect outcome(source, hillside(), :left) == "-8.000 98.000 cut 0.000 fill 4.000"
  expect branch_of(source, hillside(), :right) == "cut"
  expect branch_of(source, hillside(), :left) == "fill"
}

test "a side that doesn't reach the ground has a reason and no stake" {
  expect outcome("center height 102\nslope down at 1%", flat(), :left)
    == "line 2: the slope leaves the survey at offset -40.000 before it meets the ground"
  expect from_above("lane out 51") == "line 1: the lane leaves the survey at offset 50.000"
  expect from_above("wall up until ground") == "line 1: the wall heads away from the ground"
  expect from_above("slope down 1.5 at 1h:1v") == "the section ends 0.500 above the ground"
  expect from_above("wall down 2.0001") == "the section ends 0.000100 below the ground"
  expect outcome("center height 0", profile([(1, 0), (2, 0)]))
    == "the center line is outside the survey"
}

test "a slope ends at a peak that it touches, and passes one that's a little lower" with scenarios {
  section = "center height 10\nslope down at 3h:1v"
  survey = survey_of("0,-60,0 0,0,0 0,3,9 0,6,0 0,60,0 10,-60,0 10,0,0 10,3,8.999 10,6,0 10,60,0")
  printed = """
    station  ground    L offset  L height  R offset  R height    cut     fill  branch or reason
      0.000  surveyed   -30.000     0.000     3.000     9.000  0.000  165.000  left: none | right: none
     10.000  surveyed   -30.000     0.000    30.000     0.000  0.000  273.003  left: none | right: none

    """
  expect stakeout(section, survey) == CommandResult { stdout: printed }
}
