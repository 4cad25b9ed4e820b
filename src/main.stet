// stakeout SECTION SURVEY [OPTIONS]
//
// Reads the command line and the two files, and prints a row for each location.
import cli
import io
import scan
import system
import ./numbers { NonNegative, Number }
import ./parser
import ./report { Report }
import ./section { Section, Side }
import ./staking { Job }
import ./stations { Interval }
import ./survey { Survey }
import ./survey_file { BadSurvey }

// Runs a road's cross-section along a survey, and prints where its stakes go. With neither --every
// nor --at, it does each surveyed station.
data Options {
  section: cli.File,         // the cross-section
  survey: cli.File,          // a CSV file with the columns station, offset and height
  every: Stride?,            // stake at this interval, and at the last station
  from: Number?,             // where --every starts (the first surveyed station by default)
  to: Number?,               // where --every ends (the last surveyed station by default)
  at: List<Number>,          // stake at this station too
  max_gap: NonNegative?,     // don't blend the ground between profiles that are further apart
  setback: NonNegative = 0,  // put each stake this much further out than the edge of the earthworks
  side: Side?,               // do only this side
  csv: Bool,                 // print CSV in place of a table
  why: Bool,                 // add a column that says why each undone attempt didn't fit
} where every is not none or from is none and to is none, "--from and --to need --every"

Options is cli.Cli {
  section as "SECTION",
  survey as "SURVEY",
  every as "--every DISTANCE",
  from as "--from STATION",
  to as "--to STATION",
  at as "--at STATION",
  max_gap as "--max-gap DISTANCE",
  setback as "--setback DISTANCE",
  side as "--side"
}

type Stride = Number where it > 0, "has to be more than 0"

data BadInput { message: Text }

fn read_section(file: cli.File) -> Section {
  source = io.read_text(file.path()) catch e { fail BadInput { message: e.unquoted() } }
  parser.parse(source.trim_prefix("\u{feff}")) catch scan.ParseError(e) {
    fail BadInput { message: "{file.text()}:{e.line}:{e.column}: {e.message}" }
  }
}

// The columns that are ignored may be in any encoding.
fn read_survey(file: cli.File) -> Survey {
  bytes = io.read(file.path()) catch e { fail BadInput { message: e.unquoted() } }
  survey_file.read(bytes.utf8_lossy()) catch BadSurvey(e) {
    fail BadInput { message: "{file.text()}: {e.message}" }
  }
}

fn requested_stations(options: Options, ground: Survey) -> List<Number> {
  claim if succeeds { options.asks_for_just(ground, result) }
  claim if succeeds {
    result.size <= max(ground.profiles.size, options.at.size + 1_000_001)
  }

  // Only an --every is refused, if it runs backward or takes more than a million strides.
  spec length =
    (options.to else ground.last_station()).units - (options.from else ground.first_station()).units
  claim fails == (options.every is some(given) and not (0 <= length <= 1_000_000 * given.units))

  stride = options.every else {
    if options.at.is_empty() { return ground.profiles.map(known => known.station) }
    return stations.list(options.at, none)
  }

  from = options.from else ground.first_station()
  to = options.to else ground.last_station()
  if from > to {
    fail BadInput {
      message: "--every would start at {numbers.exact_text(from)}, which is after its end at {numbers.exact_text(to)}",
    }
  }

  if not stations.is_within_limit(from, to, stride) {
    fail BadInput {
      message: "--every would take more than {stations.max_strides.with_commas()} steps from {numbers.exact_text(from)} to {numbers.exact_text(to)}",
    }
  }

  stations.list(options.at, Interval { from, to, stride })
}

// The list has each station that the options ask for once, in order, and no others.
spec fn Options.asks_for_just(self, ground: Survey, list: [Number]) -> Bool {
  (every i in 1..list.size { list[i - 1] < list[i] })
    and every station: Number { list.has(station) == @asks_for(ground, station) }
}

spec fn Options.asks_for(self, ground: Survey, station: Number) -> Bool {
  if @at.has(station) { return true }
  stride = @every
    else return @at.is_empty() and any known in ground.profiles { known.station == station }

  from = @from else ground.profiles[0].station
  to = @to else ground.profiles[ground.profiles.size - 1].station
  station == to or from <= station < to and (station.units - from.units) % stride.units == 0
}

// Returns the exit code.
fn run(options: Options) -> u8 {
  // What's printed is one report, of the rows at the stations that were asked for.
  claim if succeeds and result != 3 {
    any make_report(job, list, _) returned made {
      job.max_gap == options.max_gap
        and job.only == options.side
        and job.setback == options.setback
        and options.asks_for_just(job.survey, list)
        and made
          == if options.csv {
            report.as_csv(job, list, options.why)
          } else {
            report.as_table(job, list, options.why)
          }
        and io.printed() == made.text.bytes
        and result
          == if list.any(station => job.row(station).outcome is :reason(_)) { 1 } else { 0 }
    }
  }

  // However wrong a station or a stride is, it can't multiply the rows without limit.
  claim before make_report(job, list, _) {
    list.size <= max(job.survey.profiles.size, options.at.size + 1_000_001)
  }

  claim if succeeds and result == 3 { io.with_stdout failed _ }
  claim if fails { io.printed() == [] }

  job = Job {
    section: read_section(options.section),
    survey: read_survey(options.survey),
    max_gap: options.max_gap,
    only: options.side,
    setback: options.setback,
  }

  locations = requested_stations(options, job.survey)
  made = make_report(job, locations, options)
  io.with_stdout(add => add(made.text)) catch e {
    return complain(3, "the output is incomplete: {e.unquoted()}")
  }

  if made.unstaked == 0 { return 0 }
  complain(
    1,
    "no stakes at {made.unstaked.with_commas()} of {locations.size.with_noun("location", "locations")}",
  )
}

// The claims of `run` depend on this being one call. They can't name its locals, so they get the
// job, the locations and the report from this call's arguments and result.
fn make_report(job: Job, locations: [Number], options: Options) -> Report {
  if options.csv {
    report.as_csv(job, locations, options.why)
  } else {
    report.as_table(job, locations, options.why)
  }
}

fn complain(exit_code: u8, message: Str) -> u8 {
  io.report(exit_code, "stakeout: {system.unquoted_line(message)}")
}

fn main() -> u8 {
  claim run.calls.size <= 1
  claim never uses Stdout except [run, cli.read, cli.report]  // The last two print the help.

  options = cli.read<Options>("stakeout", reject_repeats: true) catch e { return cli.report(e) }
  run(options) catch BadInput(e) { complain(2, e.message) }
}
