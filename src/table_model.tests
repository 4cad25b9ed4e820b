// Checks the table that the command prints for generated options against one that's worked out by
// hand.
import server/scenarios
import ./main { flat_survey, plain_section, stakeout }

// These are in tens, and reach past both ends of the flat survey.
type Ten = Int where -2 <= it <= 12
type Tens = List<Ten> where it.size <= 4

data Every { stride: TensApart, from: Ten?, to: Ten? }
type TensApart = Int where 1 <= it <= 5

fn options_text(singles: Tens, interval: Every?) -> Text {
  var text = singles.map(station => " --at {10 * station}").join("")
  range = interval else return text
  text.add(" --every {10 * range.stride}")
  if range.from is some(from) { text.add(" --from {10 * from}") }
  if range.to is some(to) { text.add(" --to {10 * to}") }
  text
}

// Returns none if the interval runs backward.
fn wanted_stations(singles: Tens, interval: Every?) -> List<Int>? {
  var wanted = Set.of(singles.map(station => Int(station)))
  if interval is some(range) {
    to = range.to else 10
    var next: Int = range.from else 0
    if next > to { return none }

    while next < to {
      wanted.add(next)
      next += range.stride
    }

    wanted.add(to)
  }

  if wanted.is_empty() { [0, 100] } else { wanted.keys().sorted().map(station => 10 * station) }
}

// Works out `plain_section` by hand, and returns the words of its line in the table.
fn wanted_line(station: Int) -> Text {
  if station < 0 {
    return "{station}.000 - - - - - - - NO STAKES: before the first surveyed profile"
  }

  if station > 100 {
    return "{station}.000 - - - - - - - NO STAKES: after the last surveyed profile"
  }

  is_cut = station > 50
  depth = F64((station - 50).abs()) / 25.0
  lane = 3.0 + F64(station) / 50.0
  batter = if is_cut { depth } else { 2.0 * depth }
  offset = (lane + batter).to_fixed(3)
  area = (depth * (2.0 * lane + batter)).to_fixed(3)
  ground = if station is 0 | 100 { "surveyed" } else { "interpolated" }
  ending = if is_cut {
    "{area} 0.000 left: cut | right: cut"
  } else {
    "0.000 {area} left: fill | right: fill"
  }

  "{station}.000 {ground} -{offset} 0.000 {offset} 0.000 {ending}"
}

test "the table has just the right line for each location" (singles: Tens, interval: Every?)
    with scenarios {
  ran = stakeout(plain_section, flat_survey, options_text(singles, interval))
  wanted = wanted_stations(singles, interval) else {
    expect ran.exit_code == 2 and ran.stdout == ""
    return
  }

  expect ran.stdout.lines()[1..].map(line => line.words().list().join(" "))
    == wanted.map(station => wanted_line(station))
  expect ran.exit_code == if wanted.all(station => 0 <= station <= 100) { 0 } else { 1 }
}
