// These tests run the real main on a simulated machine.
import tasks
import server/scenarios { CommandResult, run_command }

const hillside_section: [u8] = embed "../examples/hillside.section"
const hillside_survey: [u8] = embed "../examples/hillside.csv"

// On level ground at height 0, this is in fill until station 50 and in cut after it.
pub const plain_section = """
  center height along(0: 2, 100: -2)
  lane out along(0: 3, 100: 5)
  if cut \{ slope up at 1h:1v } else as fill \{ slope down at 2h:1v }
  """
pub const flat_survey = "station,offset,height\n0,-20,0\n0,20,0\n100,-20,0\n100,20,0\n"

// Runs the command on a simulated machine, where the section is in the file "road" and the survey
// in "ground". The test fails if that takes more than `memory` bytes.
pub fn stakeout(
  section: [u8],
  survey: [u8],
  options: Str = "",
  operands: Str = "road ground",
  memory: Int? = none,
) -> CommandResult {
  files: List<(Str, [u8])> = [("road", section), ("ground", survey)]
  var ran = CommandResult {}
  scenarios.run(
    () => if memory is some(limit) {
      tasks.isolated(limits: tasks.Limits { memory: limit }, () => main())
    } else {
      main()
    },
    autostart: false,
    files: files,
    () => { ran = run_command("{operands} {options}") },
  )

  ran
}

// Returns the lines after the headings.
pub fn csv_rows(section: [u8], survey: [u8], options: Str = "") -> List<Text> {
  stakeout(section, survey, "{options} --csv").stdout.lines()[1..].map(line => copy line)
}

fn stations_of(options: Str) -> Text {
  csv_rows(plain_section, flat_survey, options).map(row => copy row.cut(',').0).join(" ")
}

// Takes the survey's rows with spaces between them.
pub fn survey_of(rows: Str) -> Text { "station,offset,height\n{rows.replace(" ", "\n")}\n" }

// The count of locations that have a reason is written as in "1 of 3".
pub fn partly_staked(stdout: Str, count: Str) -> CommandResult {
  CommandResult { exit_code: 1, stdout, stderr: "stakeout: no stakes at {count} locations\n" }
}

pub fn refusal(message: Str) -> CommandResult {
  CommandResult { exit_code: 2, stderr: "stakeout: {message}\n" }
}

test "the table has a result or a reason on each line" with scenarios {
  table_text = """
    station  ground        L offset  L height  R offset  R height     cut    fill  branch or reason
      0.000  surveyed        -7.000     0.000     7.000     0.000   0.000  20.000  left: fill | right: fill
     75.000  interpolated    -5.500     0.000     5.500     0.000  10.000   0.000  left: cut | right: cut
    101.000  -                    -         -         -         -       -       -  NO STAKES: after the last surveyed profile

    """
  expect stakeout(plain_section, flat_survey, "--at 101 --at 0 --at 75") == CommandResult {
    exit_code: 1,
    stdout: table_text,
    stderr: "stakeout: no stakes at 1 of 3 locations\n",
  }
}

test "CSV has the same numbers, with a column for each branch" with scenarios {
  csv_text = """
    station,ground,left_offset,left_height,right_offset,right_height,cut_area,fill_area,left_branch,right_branch,reason
    0.000,surveyed,-7.000,0.000,7.000,0.000,0.000,20.000,fill,fill,
    100.000,surveyed,-7.000,0.000,7.000,0.000,24.000,0.000,cut,cut,

    """
  expect stakeout(plain_section, flat_survey, "--csv") == CommandResult { stdout: csv_text }
  expect csv_rows(plain_section, flat_survey, "--at 0 --side left")
    == ["0.000,surveyed,-7.000,0.000,,,0.000,10.000,fill,,"]
  expect csv_rows(plain_section, flat_survey, "--at 1 --max-gap 99")
    == ["1.000,,,,,,,,,,the profiles before and after are further apart than --max-gap"]
}

test "each requested location appears once, in order" with scenarios {
  expect stations_of("") == "0.000 100.000"
  expect stations_of("--every 40") == "0.000 40.000 80.000 100.000"
  expect stations_of("--every 40 --from -30 --to 50 --at 10 --at 10.0 --at 10.0001")
    == "-30.000 10.000 10.000100 50.000"
}

test "the README's example" with scenarios {
  rows = csv_rows(hillside_section, hillside_survey, "--every 20")
  expect rows.size == 7
  expect rows[4] == "80.000,surveyed,-8.524,102.394,30.994,116.484,194.340,0.000,cut,cut; bench x2,"
  expect rows[6]
    == "120.000,,,,,,,,,,left: line 29: the slope leaves the survey at offset -18.000 before it meets the ground"
}

test "the table puts each branch with its own side" with scenarios {
  (options, ending) = each(
    ("--at 80", "0.000  left: cut | right: cut; bench x2\n"),
    ("--at 80 --side left", "0.000  left: cut\n"),
    ("--at 80 --side right", "0.000  right: cut; bench x2\n"),
  )
  expect stakeout(hillside_section, hillside_survey, options).stdout.ends_with(ending)
}

// These are in tens, and reach past both ends of the flat survey.
type Ten = Int where -2 <= it <= 12
type Tens = List<Ten> where it.size <= 4

data Every { stride: TensApart, from: Ten?, to: Ten? }
type TensApart = Int where 1 <= it <= 5

fn options_text(singles: Tens, interval: Every?) -> Text {
  var text = singles.map(station => " --at {10 * station}").join("")
  range = interval else return text
  text.add(" --every {10 * range.stride}")
  if range.from is some(from) { text.add(" --from {10 * from}") }
  if range.to is some(to) { text.add(" --to {10 * to}") }
  text
}

// Returns none if the interval runs backward.
fn wanted_stations(singles: Tens, interval: Every?) -> List<Int>? {
  var wanted = Set.of(singles.map(station => Int(station)))
  if interval is some(range) {
    to = range.to else 10
    var next: Int = range.from else 0
    if next > to { return none }

    while next < to {
      wanted.add(next)
      next += range.stride
    }

    wanted.add(to)
  }

  if wanted.is_empty() { [0, 100] } else { wanted.keys().sorted().map(station => 10 * station) }
}

// Works out `plain_section` by hand, and returns the words of its line in the table.
fn wanted_line(station: Int) -> Text {
  if station < 0 {
    return "{station}.000 - - - - - - - NO STAKES: before the first surveyed profile"
  }

  if station > 100 {
    return "{station}.000 - - - - - - - NO STAKES: after the last surveyed profile"
  }

  is_cut = station > 50
  depth = F64((station - 50).abs()) / 25.0
  lane = 3.0 + F64(station) / 50.0
  batter = if is_cut { depth } else { 2.0 * depth }
  offset = (lane + batter).to_fixed(3)
  area = (depth * (2.0 * lane + batter)).to_fixed(3)
  ground = if station is 0 | 100 { "surveyed" } else { "interpolated" }
  ending = if is_cut {
    "{area} 0.000 left: cut | right: cut"
  } else {
    "0.000 {area} left: fill | right: fill"
  }

  "{station}.000 {ground} -{offset} 0.000 {offset} 0.000 {ending}"
}

test "the table has just the right line for each location" (singles: Tens, interval: Every?)
    with scenarios {
  ran = stakeout(plain_section, flat_survey, options_text(singles, interval))
  wanted = wanted_stations(singles, interval) else {
    expect ran.exit_code == 2 and ran.stdout == ""
    return
  }

  expect ran.stdout.lines()[1..].map(line => line.words().list().join(" "))
    == wanted.map(station => wanted_line(station))
  expect ran.exit_code == if wanted.all(station => 0 <= station <= 100) { 0 } else { 1 }
}

test "a reason with a comma stays in its own cell" with scenarios {
  bridge = `center height 0; refuse "too deep, so bridge it"`
  expect csv_rows(bridge, flat_survey, "--at 0")
    == [`0.000,,,,,,,,,,"both sides: line 1: too deep, so bridge it"`]
}

test "a gap of 0 forbids blending, and keeps the surveyed stations" with scenarios {
  expect csv_rows(plain_section, flat_survey, "--at 0 --at 0.000001 --max-gap 0") == [
    "0.000,surveyed,-7.000,0.000,7.000,0.000,0.000,20.000,fill,fill,",
    "0.000001,,,,,,,,,,the profiles before and after are further apart than --max-gap",
  ]
}

test "a survey's other columns needn't be UTF-8" with scenarios {
  latin = concat(["station,offset,height,note\n0,-20,0,", [0xe9], "\n0,20,0,\n"])
  expect csv_rows(plain_section, latin) == csv_rows(plain_section, flat_survey, "--at 0")
}

test "a mistyped station doesn't make --every use up the memory" with scenarios {
  slip = flat_survey.replace("100,", "100000100,")
  expect stakeout(plain_section, slip, "--every 100")
    == refusal("--every would take more than 1,000,000 steps from 0.000 to 100000100.000")
}

test "bad input prints no rows, and exits with 2" with scenarios {
  typo = "\u{feff}center height 0\r\nlane out wdith\r\n"
  expect stakeout(typo, flat_survey) == refusal("road:2:10: no number is named `wdith` here")
  expect stakeout(plain_section, plain_section)
    == refusal(`ground: the first line has to name a column "station"`)
  expect stakeout(plain_section, flat_survey, operands: "lost ground")
    == refusal("lost: no such file or folder")
  expect stakeout(plain_section, flat_survey, "--every 5 --every 6")
    == refusal("--every was given twice (see --help)")
  expect stakeout(plain_section, flat_survey, operands: "road lost")
    == refusal("lost: no such file or folder")
  expect stakeout(plain_section, flat_survey, "--to 5")
    == refusal("--from and --to need --every (see --help)")
  expect stakeout(plain_section, flat_survey, "--every 0")
    == refusal("--every: has to be more than 0 (see --help)")
  expect stakeout(plain_section, flat_survey, "--every 5 --from 101")
    == refusal("--every would start at 101.000, which is after its end at 100.000")
}

test "`try` is a reserved word" with scenarios {
  section = "let try = 2\ncenter height 100\nslope down at 2h:1v\n"
  expect stakeout(section, flat_survey) == refusal("road:1:5: `try` is a reserved word")
}

test "--why adds a last column to the table" with scenarios {
  section = `center height 2; try { slope down at along(0: 1, 1: 9) h:1v } else { wall down 2 }`
  printed = """
    station  ground        L offset  L height  R offset  R height    cut    fill  branch or reason                            why
      0.000  surveyed        -2.000     0.000     2.000     0.000  0.000   4.000  left: try 1 | right: try 1
      0.500  interpolated   -10.000     0.000     0.000     0.000  0.000  10.000  left: try 1 | right: fallback               right: try 1: line 1: the slope leaves the survey at offset 9.000 before it meets the ground
      2.000  -                    -         -         -         -      -       -  NO STAKES: after the last surveyed profile

    """
  survey = survey_of("0,-20,0 0,9,0 1,-20,0 1,9,0")
  expect stakeout(section, survey, "--why --at 0 --at 0.5 --at 2")
    == partly_staked(printed, "1 of 3")
}

const onto_a_mound = "center height 10; lane out 4; slope down at 2h:1v\n"

test "a survey with a line break in a quoted cell is refused, where that quote opens"
    with scenarios {
  crews = "station,offset,height,code,crew,date\n0,-30,0,rock,A,Jan 4\n0,0,0,rock,A,Jan 4\n"
  fences = "station,offset,height,note,crew\n0,-30,0,rock,A\n0,0,0,rock,A\n"
  notes = "station,offset,height,note\n0,-30,0,rock\n0,0,0,rock\n"
  heading = "station,offset,height,\"note\n"
  (line, ground) = each(
    (4, crews + "0,8,0,\",\",\"\n0,12,7,\",\",\"\n0,30,0,grass,A,Jan 4\n"),
    (4, fences + "0,8,0,\"\n0,12,7,\",B\n0,30,0,grass,A\n"),
    (4, fences + "0,8,0,\"old fence\nand gate\",A\n0,12,7,rock,A\n0,30,0,grass,A\n"),
    (4, fences + "0,8,0,\"old fence\nand gate\",\"\n0,12,7,rock,\"\n0,30,0,grass,A\n"),
    (4, notes + "0,8,0,\"\n0,12,7O,\"\n0,30,0,grass\n"),
    (4, notes + "0,8,0,\"\n,12,7,\"\n0,30,0,grass\n"),
    (4, notes + "0,8,0,\"\r0,12,7,\"\n0,30,0,grass\n"),
    (1, heading + "0,12,7,pipe 6\"\n0,-30,0,rock\n0,0,0,rock\n0,8,0,rock\n0,30,0,grass\n"),
  )
  expect stakeout(onto_a_mound, ground)
    == refusal("ground: line {line}: a quote here isn't closed on its line")
}

test "quotes that close on their own line are read" with scenarios {
  ground = [
    `"station",offset,height,"note, if any"`,
    `0,-30,0,"rock, loose"`,
    `0,0,0,"12"" pipe"`,
    "",
    `0,"8",0,""""`,
    `0,12,7,""""`,
    ",,,",
    `0,30,0,""`,
  ]
  expect csv_rows(onto_a_mound, ground.join("\r\n"))
    == ["0.000,surveyed,-24.000,0.000,11.556,6.222,0.000,230.222,none,none,"]
}

test "a station that's written as surveyors do is refused" with scenarios {
  section = """
    center height 100
    if station > 1+200 as steep \{ slope down at 2h:1v } else as flat \{ slope down at 4h:1v }
    """
  survey = survey_of("0,-40,98 0,40,98 2000,-40,98 2000,40,98")
  expect stakeout(section, survey, "--at 500")
    == refusal("road:2:14: write a station as a plain number, or a sum with spaces around its `+`")
}

test "other sums are sums, and a comment or a reason may hold such a station" with scenarios {
  section = """
    # The bridge starts at 1+200.
    let w1 = 2
    center height 90 + 10
    lane out 1+2
    lane out 0.5+10 - 10
    lane out w1+10 - 11.5
    if station > 1000 +200 \{ refuse "bridge from 1+200" }
    slope down at 2h:1v
    """
  printed = """
    station,ground,left_offset,left_height,right_offset,right_height,cut_area,fill_area,left_branch,right_branch,reason
    500.000,surveyed,-8.000,98.000,8.000,98.000,0.000,24.000,none,none,
    1500.000,,,,,,,,,,both sides: line 7: bridge from 1+200

    """
  survey = survey_of("500,-40,98 500,40,98 1500,-40,98 1500,40,98")
  expect stakeout(section, survey, "--csv") == partly_staked(printed, "1 of 2")
}
