// Tests the options, and has the helpers with which other files run the command.
import tasks
import server/scenarios { CommandResult, run_command }

const simple_section: [u8] = embed "../examples/simple.section"
const simple_survey: [u8] = embed "../examples/simple.csv"
pub const hillside_section: [u8] = embed "../examples/hillside.section"
pub const hillside_survey: [u8] = embed "../examples/hillside.csv"

// On level ground at height 0, this is in fill until station 50 and in cut after it.
pub const plain_section = """
  center height along(0: 2, 100: -2)
  lane out along(0: 3, 100: 5)
  if cut \{ slope up at 1h:1v } else as fill \{ slope down at 2h:1v }
  """
pub const flat_survey = "station,offset,height\n0,-20,0\n0,20,0\n100,-20,0\n100,20,0\n"

// Runs the command on a simulated machine, where the section is in the file "road" and the survey
// in "ground". The test fails if that takes more than `memory` bytes.
pub fn stakeout(
  section: [u8],
  survey: [u8],
  options: Str = "",
  operands: Str = "road ground",
  memory: Int? = none,
) -> CommandResult {
  files: List<(Str, [u8])> = [("road", section), ("ground", survey)]
  var ran = CommandResult {}
  scenarios.run(
    () => if memory is some(limit) {
      tasks.isolated(limits: tasks.Limits { memory: limit }, () => main())
    } else {
      main()
    },
    autostart: false,
    files: files,
    () => { ran = run_command("{operands} {options}") },
  )

  ran
}

// Returns the lines after the headings.
pub fn csv_rows(section: [u8], survey: [u8], options: Str = "") -> List<Text> {
  stakeout(section, survey, "{options} --csv").stdout.lines()[1..].map(line => copy line)
}

// Takes the survey's rows with spaces between them.
pub fn survey_of(rows: Str) -> Text { "station,offset,height\n{rows.replace(" ", "\n")}\n" }

// The count of locations that have a reason is written as in "1 of 3".
pub fn partly_staked(stdout: Str, count: Str) -> CommandResult {
  CommandResult { exit_code: 1, stdout, stderr: "stakeout: no stakes at {count} locations\n" }
}

pub fn refusal(message: Str) -> CommandResult {
  CommandResult { exit_code: 2, stderr: "stakeout: {message}\n" }
}

fn stations_of(options: Str) -> Text {
  csv_rows(plain_section, flat_survey, options).map(row => copy row.cut(',').0).join(" ")
}

test "each requested location appears once, in order" with scenarios {
  expect stations_of("") == "0.000 100.000"
  expect stations_of("--every 40") == "0.000 40.000 80.000 100.000"
  expect stations_of("--every 40 --from -30 --to 50 --at 10 --at 10.0 --at 10.0001")
    == "-30.000 10.000 10.000100 50.000"
}

test "the README's first run" with scenarios {
  printed = """
    station  ground        L offset  L height  R offset  R height     cut    fill  branch or reason
      0.000  surveyed        -8.711    97.564     7.467    98.187   0.000  24.028  left: fill | right: fill
     20.000  interpolated    -5.694    99.073     4.119    99.860   0.000   4.194  left: fill | right: fill
     40.000  surveyed        -4.618   100.538     5.976   101.896  10.590   0.000  left: cut | right: cut
     60.000  interpolated    -8.343    97.749     4.672    99.584   0.000  11.322  left: fill | right: fill
     80.000  -                    -         -         -         -       -       -  NO STAKES: left: line 6: the slope leaves the survey at offset -10.000 before it meets the ground

    """
  expect stakeout(simple_section, simple_survey, "--every 20") == partly_staked(printed, "1 of 5")
}

test "the hillside example" with scenarios {
  rows = csv_rows(hillside_section, hillside_survey, "--every 20")
  expect rows.size == 7
  expect rows[4] == "80.000,surveyed,-8.524,102.394,30.994,116.484,194.340,0.000,cut,cut; bench x2,"
  expect rows[6]
    == "120.000,,,,,,,,,,left: line 29: the slope leaves the survey at offset -18.000 before it meets the ground"
}

test "a gap of 0 forbids blending, and keeps the surveyed stations" with scenarios {
  expect csv_rows(plain_section, flat_survey, "--at 0 --at 0.000001 --max-gap 0") == [
    "0.000,surveyed,-7.000,0.000,7.000,0.000,0.000,20.000,fill,fill,",
    "0.000001,,,,,,,,,,the profiles before and after are further apart than --max-gap",
  ]
}

test "a survey's other columns needn't be UTF-8" with scenarios {
  latin = concat(["station,offset,height,note\n0,-20,0,", [0xe9], "\n0,20,0,\n"])
  expect csv_rows(plain_section, latin) == csv_rows(plain_section, flat_survey, "--at 0")
}

test "a mistyped station doesn't make --every use up the memory" with scenarios {
  slip = flat_survey.replace("100,", "100000100,")
  expect stakeout(plain_section, slip, "--every 100")
    == refusal("--every would take more than 1,000,000 steps from 0.000 to 100000100.000")
}

test "a location has a reason for each way in which it can lack ground" with scenarios {
  section = """
    center height 100
    lane out 4
    slope down at 2h:1v
    """
  survey = survey_of("0,-20,98 0,20,98 20,-20,96 20,20,96 60,-20,96 60,20,96 70,25,96 70,40,96")
  options = "--csv --every 25 --from -15 --to 70 --max-gap 20 --at 65 --at 70.0001 --at 10"
  printed = """
    station,ground,left_offset,left_height,right_offset,right_height,cut_area,fill_area,left_branch,right_branch,reason
    -15.000,,,,,,,,,,before the first surveyed profile
    10.000,interpolated,-10.000,97.000,10.000,97.000,0.000,42.000,none,none,
    35.000,,,,,,,,,,the profiles before and after are further apart than --max-gap
    60.000,surveyed,-12.000,96.000,12.000,96.000,0.000,64.000,none,none,
    65.000,,,,,,,,,,the profiles before and after have no ground in common
    70.000,,,,,,,,,,both sides: the center line is outside the survey
    70.000100,,,,,,,,,,after the last surveyed profile

    """
  expect stakeout(section, survey, options) == partly_staked(printed, "5 of 7")
}

test "an --every that's too fine is refused" with scenarios {
  section = "center height 100\nslope down at 2h:1v"
  survey = survey_of("0,-20,98 0,20,98 100,-20,98 100,20,98")
  expect stakeout(section, survey, "--every 0.00009")
    == refusal("--every would take more than 1,000,000 steps from 0.000 to 100.000")
}

test "bad input prints no rows, and exits with 2" with scenarios {
  typo = "\u{feff}center height 0\r\nlane out wdith\r\n"
  expect stakeout(typo, flat_survey) == refusal("road:2:10: no number is named `wdith` here")
  expect stakeout(plain_section, plain_section)
    == refusal(`ground: the first line has to name a column "station"`)
  expect stakeout(plain_section, flat_survey, operands: "lost ground")
    == refusal("lost: no such file or folder")
  expect stakeout(plain_section, flat_survey, "--every 5 --every 6")
    == refusal("--every was given twice (see --help)")
  expect stakeout(plain_section, flat_survey, operands: "road lost")
    == refusal("lost: no such file or folder")
  expect stakeout(plain_section, flat_survey, "--to 5")
    == refusal("--from and --to need --every (see --help)")
  expect stakeout(plain_section, flat_survey, "--every 0")
    == refusal("--every: has to be more than 0 (see --help)")
  expect stakeout(plain_section, flat_survey, "--every 5 --from 101")
    == refusal("--every would start at 101.000, which is after its end at 100.000")
}
