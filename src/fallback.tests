// Tests `try`, on one side and then through the command, where --why lists what was undone. The
// steps that an attempt takes are in limits.tests, and generated attempts are in
// fitting_model.tests.
import server/scenarios { CommandResult }
import ./helpers { branch_of, crossing, flat, from_above }
import ./main { partly_staked, stakeout, survey_of }

// Runs the statements from 2 above level ground, and returns the branch.
fn branch_from_above(statements: Str) -> Text {
  branch_of("center height 102; {statements}", flat())
}

test "the first attempt that fits is kept, and is named by its label or its position" {
  expect branch_from_above(`try { wall down 2 } else try { lane out 1 / 0 }`) == "try 1"
  expect branch_from_above(`try as a {} else try { wall down 2 } else {}`) == "try 2"
  expect branch_from_above(`try {} else try as b { try {} else { wall down 2 } }`) == "b; fallback"
  expect branch_from_above(`wall down 2; try { try {} }; try { try {}; try {} }`) == "try 1 x5"
}

test "an attempt that doesn't fit is undone, and gives its reason if there's no `else`" {
  misfit = each(
    "lane out 51",
    "slope up at 1h:1v",
    "wall up until ground",
    "right of way 4; slope down at 2h:1v",
    "right of way 0.5",
    `refuse "no"`,
  )
  attempt = "try \{ lane out 1; {misfit} }"
  expect from_above("{attempt} else \{ wall down 2 }") == "0.000 100.000 cut 0.000 fill 0.000"
  expect from_above("try \{ {attempt} } else \{ wall down 2 }") == from_above("wall down 2")
  expect from_above("try \{} else {attempt}") == from_above("lane out 1; {misfit}")
}

test "an attempt has to end on the ground, but the last `else` needn't" {
  expect from_above("try \{\n} else try \{\nwall down 2.0001 }")
    == "line 2: the attempt ends 0.000100 below the ground"
  expect from_above("try \{}\n\nelse try \{}; wall down 2")
    == "line 3: the attempt ends 2.000 above the ground"
  expect from_above(`try {} else { lane out 1 }; wall down 2`)
    == "1.000 100.000 cut 0.000 fill 2.000"
}

test "a kept attempt leaves its variables and its right of way, and isn't reopened" {
  kept = `let w = 1; try { set w = 3; right of way 3; wall down 2 } else { wall down 2 }`
  expect from_above("{kept}; lane out w") == "3.000 100.000 cut 0.000 fill 0.000"
  expect from_above("{kept}; lane out w + 1") == crossing("lane", "3.000")
}

test "undoing an attempt doesn't lift a right of way from before it" {
  expect from_above(`right of way 3; try { right of way 1 } else { lane out 4 }`)
    == crossing("lane", "3.000")
}

test "no `try` hides a mistake" {
  mistake = each(
    "lane out 1 / 0",
    "let a = 999999999999 * 999999999999",
    "lane out along(1: 1, 2: 1)",
    "lane out -1",
    "lane out 1000001",
    "slope down at 0h:1v",
    "slope down at 0%",
    "wall up 1000000",
    "right of way -1",
    "right of way 1000001",
    `while fill {}`,
  )
  nest = each(`@`, `try { @ } else { wall down 2 }`, `try {} else try { @ }`, `try {} else { @ }`)
  expect from_above(mistake).starts_with("line 1: ")
  expect from_above("try \{ {nest.replace("@", mistake)} } else \{ wall down 2 }")
    == from_above(mistake)
}

test "a slope falls back to a steeper one, and then to a wall" with scenarios {
  section = """
    center height 100
    right of way 14
    lane out 4
    try as flat \{
      slope down at 4h:1v
    } else try as steep \{
      slope down at 2h:1v
    } else as wall \{
      wall down until ground
    }
    """
  printed = """
    station  ground    L offset  L height  R offset  R height    cut    fill  branch or reason
      0.000  surveyed   -14.000    97.500    14.000    97.500  0.000  45.000  left: flat | right: flat
     20.000  surveyed   -14.000    95.000    14.000    95.000  0.000  90.000  left: steep | right: steep
     40.000  surveyed    -4.000    94.999     4.000    94.999  0.000  40.008  left: wall | right: wall

    """
  survey = survey_of("0,-40,97.5 0,40,97.5 20,-40,95 20,40,95 40,-40,94.999 40,40,94.999")
  expect stakeout(section, survey) == CommandResult { stdout: printed }
}

test "an undone attempt leaves no pieces, variables, labels or right of way" with scenarios {
  section = """
    let w = 1
    center height 100
    lane out 4
    try as benched \{
      right of way 12
      set w = 5
      slope up 2 at 1h:1v
      while not grounded as bench \{
        shelf out 2
        slope up 2 at 1h:1v
      }
    } else as walled \{
      lane out w
      wall up 1
    }
    if cut as trim \{ slope up at 2h:1v }
    """
  printed = """
    station,ground,left_offset,left_height,right_offset,right_height,cut_area,fill_area,left_branch,right_branch,reason,why
    0.000,surveyed,,,10.000,104.000,28.000,0.000,,benched; bench,,
    20.000,surveyed,,,15.000,106.000,55.000,0.000,,walled; trim,,right: benched: line 10: the slope crosses the right of way at offset 12.000

    """
  survey = survey_of("0,-40,104 0,40,104 20,-40,106 20,40,106")
  expect stakeout(section, survey, "--csv --why --side right") == CommandResult { stdout: printed }
}

test "a refusal falls back, and a mistake doesn't" with scenarios {
  section = """
    center height 100
    lane out 4
    try as flat \{
      if station == 0 \{ refuse "wetland" }
      if station == 10 \{ lane out 1 / 0 }
      if station == 20 \{ lane out along(0: 1, 10: 1) }
      if station == 30 \{ lane out -1 }
      while station == 40 \{ }
      if station == 50 \{ right of way -1 }
      slope down at 4h:1v
    } else as wall \{
      wall down until ground
    }
    """
  printed = """
    station,ground,left_offset,left_height,right_offset,right_height,cut_area,fill_area,left_branch,right_branch,reason,why
    0.000,surveyed,-4.000,98.000,4.000,98.000,0.000,16.000,wall,wall,,left: flat: line 4: wetland | right: flat: line 4: wetland
    10.000,,,,,,,,,,both sides: line 5: division by zero,
    20.000,,,,,,,,,,both sides: line 6: this station is outside the range of `along`,
    30.000,,,,,,,,,,both sides: line 7: the size is negative,
    40.000,,,,,,,,,,"both sides: line 8: the section hasn't ended after 10,000 steps",
    50.000,,,,,,,,,,both sides: line 9: the right of way is negative,
    60.000,surveyed,-12.000,98.000,12.000,98.000,0.000,32.000,flat,flat,,

    """
  survey = survey_of("0,-40,98 0,40,98 60,-40,98 60,40,98")
  expect stakeout(section, survey, "--csv --why --every 10") == partly_staked(printed, "5 of 7")
}

test "a later failure doesn't reopen the choice" with scenarios {
  section = """
    part bank(run) \{
      slope down at run h:1v
    }
    center height 100
    right of way 14
    lane out 4
    try as flat \{ bank(4) } else try as steep \{ bank(2) }
    ditch down 0.5 at 2h:1v
    slope up at 2h:1v
    """
  printed = """
    station,ground,left_offset,left_height,right_offset,right_height,cut_area,fill_area,left_branch,right_branch,reason,why
    0.000,surveyed,,,14.000,98.000,0.500,16.000,,flat,,
    10.000,,,,,,,,,,right: line 9: the slope crosses the right of way at offset 14.000,
    20.000,surveyed,,,12.000,97.000,0.500,21.000,,steep,,right: flat: line 2: the slope crosses the right of way at offset 14.000

    """
  survey = survey_of("0,-40,98 0,40,98 10,-40,97.75 10,40,97.75 20,-40,97 20,40,97")
  expect stakeout(section, survey, "--csv --why --side right") == partly_staked(printed, "1 of 3")
}

test "--why lists the undone attempts, left side first" with scenarios {
  section = """
    center height 100
    left \{ right of way 15 }
    right \{ right of way along(0: 20, 40: 12) }
    lane out 4
    try \{ slope down at 4h:1v }
    else try \{ slope down at 2h:1v }
    else \{ wall down until ground }
    """
  printed = """
    station,ground,left_offset,left_height,right_offset,right_height,cut_area,fill_area,left_branch,right_branch,reason,why
    0.000,surveyed,-12.000,98.000,12.000,98.000,0.000,32.000,try 1,try 1,,
    10.000,interpolated,-10.000,97.000,16.000,97.000,0.000,51.000,try 2,try 1,,left: try 1: line 5: the slope crosses the right of way at offset -15.000
    40.000,surveyed,-4.000,94.000,4.000,94.000,0.000,48.000,fallback,fallback,,left: try 1: line 5: the slope leaves the survey at offset -13.000 before it meets the ground | left: try 2: line 6: the slope leaves the survey at offset -13.000 before it meets the ground | right: try 1: line 5: the slope crosses the right of way at offset 12.000 | right: try 2: line 6: the slope crosses the right of way at offset 12.000

    """
  survey = survey_of("0,-15,98 0,40,98 20,-15,96 20,40,96 40,-13,94 40,40,94")
  expect stakeout(section, survey, "--csv --why --at 0 --at 10 --at 40")
    == CommandResult { stdout: printed }
}

test "a nested `try` fails with its last reason, and --why skips what's inside an undone one"
    with scenarios {
  section = """
    center height 100
    lane out 4
    try as earth \{
      try as low \{ slope down 1 at 4h:1v }
      else try as high \{ slope down 3 at 2h:1v }
    } else try as cut_wall \{
      wall up until ground
    } else try as fill_wall \{
      wall down 5 until ground
    }
    """
  printed = """
    station,ground,left_offset,left_height,right_offset,right_height,cut_area,fill_area,left_branch,right_branch,reason,why
    0.000,surveyed,-8.000,98.000,,,0.000,12.000,earth; high,,,left: low: line 4: the attempt ends 1.000 above the ground
    10.000,surveyed,-4.000,96.000,,,0.000,16.000,fill_wall,,,left: earth: line 5: the attempt ends 1.000 above the ground | left: cut_wall: line 7: the wall heads away from the ground
    20.000,,,,,,,,,,left: line 8: the attempt ends 1.000 above the ground,
    30.000,surveyed,-4.000,101.000,,,4.000,0.000,cut_wall,,,left: earth: line 5: the attempt ends 4.000 below the ground

    """
  survey = survey_of("0,-40,98 0,40,98 10,-40,96 10,40,96 20,-40,94 20,40,94 30,-40,101 30,40,101")
  expect stakeout(section, survey, "--csv --why --side left") == partly_staked(printed, "1 of 4")
}
