// These tests run the real main on a simulated machine.
import server/scenarios { CommandResult, run_command }

const hillside_section: [u8] = embed "../examples/hillside.section"
const hillside_survey: [u8] = embed "../examples/hillside.csv"

// On level ground at height 0, this is in fill until station 50 and in cut after it.
const plain_section = """
  center height along(0: 2, 100: -2)
  lane out along(0: 3, 100: 5)
  if cut \{ slope up at 1h:1v } else as fill \{ slope down at 2h:1v }
  """
const flat_survey = "station,offset,height\n0,-20,0\n0,20,0\n100,-20,0\n100,20,0\n"

fn with_tool(scene: fn()) {
  files: List<(Str, [u8])> = [
    ("plain", plain_section.bytes),
    ("flat", flat_survey.bytes),
    ("hill", hillside_section),
    ("hill.csv", hillside_survey),
  ]
  scenarios.run(main, autostart: false, files: files, scene)
}

fn csv_rows(arguments: Str) -> List<Text> {
  run_command("{arguments} --csv").stdout.lines()[1..].map(line => copy line)
}

fn stations_of(options: Str) -> Text {
  csv_rows("plain flat {options}").map(row => copy row.cut(',').0).join(" ")
}

fn refusal(message: Str) -> CommandResult {
  CommandResult { exit_code: 2, stderr: "stakeout: {message}\n" }
}

test "the table has a result or a reason on each line" with scenarios {
  table_text = """
    station  ground        L offset  L height  R offset  R height     cut    fill  branch or reason
      0.000  surveyed        -7.000     0.000     7.000     0.000   0.000  20.000  left: fill | right: fill
     75.000  interpolated    -5.500     0.000     5.500     0.000  10.000   0.000  left: cut | right: cut
    101.000  -                    -         -         -         -       -       -  NO STAKES: after the last surveyed profile

    """
  with_tool(() => {
    expect run_command("plain flat --at 101 --at 0 --at 75") == CommandResult {
      exit_code: 1,
      stdout: table_text,
      stderr: "stakeout: no stakes at 1 of 3 locations\n",
    }
  })
}

test "CSV has the same numbers, with a column for each branch" with scenarios {
  csv_text = """
    station,ground,left_offset,left_height,right_offset,right_height,cut_area,fill_area,left_branch,right_branch,reason
    0.000,surveyed,-7.000,0.000,7.000,0.000,0.000,20.000,fill,fill,
    100.000,surveyed,-7.000,0.000,7.000,0.000,24.000,0.000,cut,cut,

    """
  with_tool(() => {
    expect run_command("plain flat --csv") == CommandResult { stdout: csv_text }
    expect csv_rows("plain flat --at 0 --side left")
      == ["0.000,surveyed,-7.000,0.000,,,0.000,10.000,fill,,"]
    expect csv_rows("plain flat --at 1 --max-gap 99")
      == ["1.000,,,,,,,,,,the profiles before and after are further apart than --max-gap"]
  })
}

test "each requested location appears once, in order" with scenarios {
  with_tool(() => {
    expect stations_of("") == "0.000 100.000"
    expect stations_of("--every 40") == "0.000 40.000 80.000 100.000"
    expect stations_of("--every 40 --from -30 --to 50 --at 10 --at 10.0 --at 10.0001")
      == "-30.000 10.000 10.000100 50.000"
  })
}

test "the README's example" with scenarios {
  with_tool(() => {
    rows = csv_rows("hill hill.csv --every 20")
    expect rows.size == 7
    expect rows[4]
      == "80.000,surveyed,-8.524,102.394,30.994,116.484,194.340,0.000,cut,cut; bench x2,"
    expect rows[6]
      == "120.000,,,,,,,,,,left: line 29: the slope leaves the survey at offset -18.000 before it meets the ground"
  })
}

test "bad input prints no rows, and exits with 2" with scenarios {
  with_tool(() => {
    scenarios.write_file("typo", "\u{feff}center height 0\r\nlane out wdith\r\n")
    expect run_command("typo flat") == refusal("typo:2:10: no number is named `wdith` here")
    expect run_command("plain plain")
      == refusal(`plain: the first line has to name a column "station"`)
    expect run_command("plain lost") == refusal("lost: no such file or folder")
    expect run_command("plain flat --to 5") == refusal("--from and --to need --every (see --help)")
    expect run_command("plain flat --every 0")
      == refusal("--every: has to be more than 0 (see --help)")
    expect run_command("plain flat --every 5 --from 101")
      == refusal("--every would start at 101.000, which is after its end at 100.000")
  })
}
