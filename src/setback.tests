// Tests --setback, on one side and then through the command.
import server/scenarios { CommandResult }
import ./ground { Profile }
import ./helpers { flat, profile, stake_of }
import ./main { flat_survey, partly_staked, plain_section, refusal, stakeout, survey_of }
import ./numbers { NonNegative, Number }
import ./reasons { Halt }

const cut_or_fill = """
  center height 100
  lane out 4
  if cut \{ slope up at 1h:1v } else as fill \{ slope down at 2h:1v }
  """

// Returns the right stake to the millionth, or the reason.
fn set_back(source: Str, ground: Profile, setback: NonNegative) -> Text {
  staked = stake_of(source, ground, setback: setback) catch Halt(e) { return e.reason }
  "{Number.units(staked.stake.offset).text()} {Number.units(staked.stake.height).text()}"
}

test "a setback may end at the right of way or the survey's edge, and is never cut short" {
  fenced = "center height 100; right of way 50; lane out 4"
  free = "center height 100; lane out 4"
  expect set_back(each(fenced, free), flat(), 46) == "50.000000 100.000000"

  too_far: NonNegative = each(46.000001, 1_000_001, Number.units(Int.max_value()))
  expect set_back(fenced, flat(), too_far)
    == "the setback crosses the right of way at offset 50.000"
  expect set_back(free, flat(), too_far) == "the setback leaves the survey at offset 50.000"
}

test "a stake on a cliff's face stays there unless it's set back" {
  cliff = profile([(0, 0), (1, 0), (1.000001, 12), (9, 12)])
  expect set_back("center height 9; shelf out", cliff, 0) == "1.000001 9.000000"
  expect set_back("center height 9; shelf out", cliff, 0.000001) == "1.000002 12.000000"
}

test "--setback moves the stakes outward, and leaves the areas and the branch" with scenarios {
  printed = """
    station  ground    L offset  L height  R offset  R height     cut    fill  branch or reason
      0.000  surveyed    -9.500    98.000     9.500    98.000   0.000  24.000  left: fill | right: fill
     20.000  surveyed    -8.500   103.000     8.500   103.000  33.000   0.000  left: cut | right: cut

    """
  survey = survey_of("0,-40,98 0,40,98 20,-40,103 20,40,103")
  expect stakeout(cut_or_fill, survey, "--setback 1.5") == CommandResult { stdout: printed }
}

test "a setback of 0 moves nothing" with scenarios {
  printed = """
    station  ground    L offset  L height  R offset  R height     cut    fill  branch or reason
      0.000  surveyed    -8.000    98.000     8.000    98.000   0.000  24.000  left: fill | right: fill
     20.000  surveyed    -7.000   103.000     7.000   103.000  33.000   0.000  left: cut | right: cut

    """
  survey = survey_of("0,-40,98 0,40,98 20,-40,103 20,40,103")
  expect stakeout(cut_or_fill, survey, "--setback 0") == CommandResult { stdout: printed }
}

test "a stake that's set back is on its own profile, however the ground bends on the way"
    with scenarios {
  printed = """
    station,ground,left_offset,left_height,right_offset,right_height,cut_area,fill_area,left_branch,right_branch,reason
    0.000,surveyed,-11.000,95.500,11.000,99.200,0.000,24.000,fill,fill,
    10.000,interpolated,-7.000,100.000,7.000,100.000,0.000,0.000,fill,fill,
    20.000,surveyed,-9.000,102.000,9.000,103.000,20.000,0.000,cut,cut,

    """
  survey = survey_of(
    "0,-40,81 0,-10,96 0,-9,98 0,0,98 0,9,98 0,10,99 0,40,105"
      + " 20,-40,102 20,0,102 20,7,102 20,40,118.5"
  )
  expect stakeout(cut_or_fill, survey, "--csv --every 10 --setback 3")
    == CommandResult { stdout: printed }
}

test "a stake that's set back from the center line moves toward its own side" with scenarios {
  section = """
    center height 100
    wall down until ground
    """
  printed = """
    station,ground,left_offset,left_height,right_offset,right_height,cut_area,fill_area,left_branch,right_branch,reason
    0.000,surveyed,-0.250,98.950,0.250,99.100,0.000,0.000,none,none,

    """
  survey = survey_of("0,-10,97 0,0,99 0,10,103")
  expect stakeout(section, survey, "--csv --setback 0.25") == CommandResult { stdout: printed }
}

test "a setback starts from the last piece, and a location with a reason keeps it" with scenarios {
  section = """
    center height 100
    lane out 4
    slope down at 2h:1v
    ditch down 0.5 at 2h:1v
    slope up at 2h:1v
    """
  printed = """
    station,ground,left_offset,left_height,right_offset,right_height,cut_area,fill_area,left_branch,right_branch,reason
    0.000,surveyed,-11.000,98.000,11.000,98.100,1.000,24.000,none,none,
    20.000,,,,,,,,,,left: line 3: the slope leaves the survey at offset -40.000 before it meets the ground | right: line 3: the slope leaves the survey at offset 40.000 before it meets the ground
    30.000,,,,,,,,,,after the last surveyed profile

    """
  survey = survey_of("0,-40,98 0,10,98 0,40,101 20,-40,70 20,40,70")
  expect stakeout(section, survey, "--csv --at 0 --at 20 --at 30 --setback 1")
    == partly_staked(printed, "2 of 3")
}

test "a setback isn't a piece of an attempt, and leaves --why as it was" with scenarios {
  section = """
    center height 100
    lane out 4
    try as flat \{
      slope down 2 at 4h:1v
    } else as wall \{
      wall down until ground
    }
    """
  printed = """
    station,ground,left_offset,left_height,right_offset,right_height,cut_area,fill_area,left_branch,right_branch,reason,why
    0.000,surveyed,-14.000,98.000,,,0.000,16.000,flat,,,
    20.000,surveyed,-6.000,96.500,,,0.000,12.000,wall,,,left: flat: line 3: the attempt ends 3.000 above the ground

    """
  survey = survey_of("0,-40,98 0,40,98 20,-44,87 20,-4,97 20,40,97")
  expect stakeout(section, survey, "--csv --why --side left --setback 2")
    == CommandResult { stdout: printed }
}

test "a setback beyond the right of way or the survey gives a reason, and no fallback"
    with scenarios {
  section = """
    center height 100
    right of way along(0: 13, 10: 12.5, 20: 30)
    lane out 4
    try as flat \{ slope down at 4h:1v } else as wall \{ wall down until ground }
    """
  printed = """
    station,ground,left_offset,left_height,right_offset,right_height,cut_area,fill_area,left_branch,right_branch,reason,why
    0.000,surveyed,-13.000,98.000,13.000,98.000,0.000,32.000,flat,flat,,
    10.000,,,,,,,,,,left: the setback crosses the right of way at offset -12.500 | right: the setback crosses the right of way at offset 12.500,
    20.000,,,,,,,,,,left: the setback leaves the survey at offset -12.900,

    """
  survey = survey_of("0,-40,98 0,13,98 10,-40,98 10,40,98 20,-12.9,98 20,40,98")
  expect stakeout(section, survey, "--csv --why --setback 1") == partly_staked(printed, "2 of 3")
}

test "a setback that has no room gives the same reasons without --why" with scenarios {
  section = """
    center height 100
    right of way along(0: 13, 10: 12.5, 20: 30)
    lane out 4
    try as flat \{ slope down at 4h:1v } else as wall \{ wall down until ground }
    """
  survey = survey_of("0,-40,98 0,13,98 10,-40,98 10,40,98 20,-12.9,98 20,40,98")
  printed = """
    station,ground,left_offset,left_height,right_offset,right_height,cut_area,fill_area,left_branch,right_branch,reason
    0.000,surveyed,-13.000,98.000,13.000,98.000,0.000,32.000,flat,flat,
    10.000,,,,,,,,,,left: the setback crosses the right of way at offset -12.500 | right: the setback crosses the right of way at offset 12.500
    20.000,,,,,,,,,,left: the setback leaves the survey at offset -12.900

    """
  expect stakeout(section, survey, "--csv --setback 1") == partly_staked(printed, "2 of 3")
}

test "a setback is read as the distance of --max-gap is" with scenarios {
  expect stakeout(plain_section, flat_survey, "--setback -1")
    == refusal("--setback: can't be negative (see --help)")
  expect stakeout(plain_section, flat_survey, "--setback {each(0, 1)} --setback 1")
    == refusal("--setback was given twice (see --help)")
  for distance in ["-0.000001", "wide", "1m", "1,5", "0.0000001", "99999999999999", ""] {
    as_gap = stakeout(plain_section, flat_survey, "--max-gap {distance}")
    expect stakeout(plain_section, flat_survey, "--setback {distance}")
      == CommandResult { exit_code: 2, stderr: as_gap.stderr.replace("--max-gap", "--setback") }
  }
}

test "--help describes --setback" with scenarios {
  expect stakeout("", "", "--help", operands: "").stdout
    .contains("--setback DISTANCE  put each stake")
}
