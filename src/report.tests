import server/scenarios { CommandResult }
import ./main {
  csv_rows, flat_survey, hillside_section, hillside_survey, partly_staked, plain_section, stakeout,
  survey_of,
}

test "the table has a result or a reason on each line" with scenarios {
  table_text = """
    station  ground        L offset  L height  R offset  R height     cut    fill  branch or reason
      0.000  surveyed        -7.000     0.000     7.000     0.000   0.000  20.000  left: fill | right: fill
     75.000  interpolated    -5.500     0.000     5.500     0.000  10.000   0.000  left: cut | right: cut
    101.000  -                    -         -         -         -       -       -  NO STAKES: after the last surveyed profile

    """
  expect stakeout(plain_section, flat_survey, "--at 101 --at 0 --at 75") == CommandResult {
    exit_code: 1,
    stdout: table_text,
    stderr: "stakeout: no stakes at 1 of 3 locations\n",
  }
}

test "CSV has the same numbers, with a column for each branch" with scenarios {
  csv_text = """
    station,ground,left_offset,left_height,right_offset,right_height,cut_area,fill_area,left_branch,right_branch,reason
    0.000,surveyed,-7.000,0.000,7.000,0.000,0.000,20.000,fill,fill,
    100.000,surveyed,-7.000,0.000,7.000,0.000,24.000,0.000,cut,cut,

    """
  expect stakeout(plain_section, flat_survey, "--csv") == CommandResult { stdout: csv_text }
  expect csv_rows(plain_section, flat_survey, "--at 0 --side left")
    == ["0.000,surveyed,-7.000,0.000,,,0.000,10.000,fill,,"]
  expect csv_rows(plain_section, flat_survey, "--at 1 --max-gap 99")
    == ["1.000,,,,,,,,,,the profiles before and after are further apart than --max-gap"]
}

test "the table puts each branch with its own side" with scenarios {
  (options, ending) = each(
    ("--at 80", "0.000  left: cut | right: cut; bench x2\n"),
    ("--at 80 --side left", "0.000  left: cut\n"),
    ("--at 80 --side right", "0.000  right: cut; bench x2\n"),
  )
  expect stakeout(hillside_section, hillside_survey, options).stdout.ends_with(ending)
}

test "a reason with a comma stays in its own cell" with scenarios {
  bridge = `center height 0; refuse "too deep, so bridge it"`
  expect csv_rows(bridge, flat_survey, "--at 0")
    == [`0.000,,,,,,,,,,"both sides: line 1: too deep, so bridge it"`]
}

test "--why adds a last column to the table" with scenarios {
  section = `center height 2; try { slope down at along(0: 1, 1: 9) h:1v } else { wall down 2 }`
  printed = """
    station  ground        L offset  L height  R offset  R height    cut    fill  branch or reason                            why
      0.000  surveyed        -2.000     0.000     2.000     0.000  0.000   4.000  left: try 1 | right: try 1
      0.500  interpolated   -10.000     0.000     0.000     0.000  0.000  10.000  left: try 1 | right: fallback               right: try 1: line 1: the slope leaves the survey at offset 9.000 before it meets the ground
      2.000  -                    -         -         -         -      -       -  NO STAKES: after the last surveyed profile

    """
  survey = survey_of("0,-20,0 0,9,0 1,-20,0 1,9,0")
  expect stakeout(section, survey, "--why --at 0 --at 0.5 --at 2")
    == partly_staked(printed, "1 of 3")
}
