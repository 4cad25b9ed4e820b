// Formats a job's rows, with one line for each after a line of headings.
//
// A row holds every label and undone attempt, and can be far larger than its text. So each one is
// formatted as soon as it's worked out, and only the text is kept.
import csv
import unicode
import ./areas
import ./numbers { Number }
import ./section { Side }
import ./stake { Staked }
import ./staking { Job, Row, Stakes }

// `unstaked` counts the rows that have a reason.
pub data Report { text: Text, unstaked: Size }

pub fn as_table(job: Job, stations: [Number], with_why: Bool) -> Report {
  claim any unicode.format_table(lines, _) returned text {
    result.text == text
      and lines
        == [table_headings(with_why)]
          + stations.map(station => table_cells(job.row(station), with_why))
  }

  claim result.unstaked == stations.count(station => job.row(station).outcome is :reason(_))

  var lines: List<List<Text>> = [table_headings(with_why)]
  unstaked = each_row(job, stations, row => lines.push(table_cells(row, with_why)))
  text =
    unicode.format_table(lines, [:right, :left, :right, :right, :right, :right, :right, :right])
  Report { text, unstaked }
}

pub fn as_csv(job: Job, stations: [Number], with_why: Bool) -> Report {
  claim result.text
    == csv_line(csv_headings(with_why))
      + stations.flat_map(station => csv_line(csv_cells(job.row(station), with_why)))
  claim result.unstaked == stations.count(station => job.row(station).outcome is :reason(_))

  var writer = csv.Writer.for_programs(',', line_ending: :lf)
  writer.write_row(csv_headings(with_why))
  spec var done = 0
  unstaked = each_row(job, stations, row => {
    // The writer holds the rows so far.
    invariant 0 <= done <= stations.size
      and writer.pending_text()
        == csv_line(csv_headings(with_why))
          + stations[..done].flat_map(station => csv_line(csv_cells(job.row(station), with_why)))

    writer.write_row(csv_cells(row, with_why))
    spec done += 1
  })

  Report { text: writer.take_text(), unstaked }
}

// Works out the rows one at a time, and hands each on. Returns how many have a reason.
fn each_row(job: Job, stations: [Number], add: fn(Row)) -> Size {
  var unstaked = 0
  for station in stations {
    row = job.row(station)
    add(row)
    if row.outcome is :reason(_) { unstaked += 1 }
  }

  unstaked
}

table TableColumn  | heading: Str {
  station          | "station"
  ground           | "ground"
  left_offset      | "L offset"
  left_height      | "L height"
  right_offset     | "R offset"
  right_height     | "R height"
  cut_area         | "cut"
  fill_area        | "fill"
  branch_or_reason | "branch or reason"
  why              | "why"
}

// Each one's name is its heading.
type CsvColumn =
  | station
  | ground
  | left_offset
  | left_height
  | right_offset
  | right_height
  | cut_area
  | fill_area
  | left_branch
  | right_branch
  | reason
  | why

fn table_headings(with_why: Bool) -> List<Text> {
  TableColumn.all
    .filter(column => with_why or column is not :why)
    .map(column => copy column.heading)
}

fn csv_headings(with_why: Bool) -> List<Text> {
  CsvColumn.all.filter(column => with_why or column is not :why).map(column => copy column.name)
}

fn table_cells(row: Row, with_why: Bool) -> List<Text> {
  claim result.size == TableColumn.all.size - (if with_why { 0 } else { 1 })
  claim shows_measurements(result, row, "-")
  claim if with_why { result[Int(TableColumn.why)] == why(row) }
  claim if row.outcome is :reason(reason) {
    result[Int(TableColumn.branch_or_reason)] == "NO STAKES: {reason}"
  }

  note = match row.outcome {
    :result(stakes) => branches(stakes)
    :reason(reason) => "NO STAKES: {reason}"
  }

  var cells = measurements(row, missing: "-") + [note]
  if with_why { cells.push(why(row)) }
  cells
}

fn csv_cells(row: Row, with_why: Bool) -> List<Text> {
  claim result.size == CsvColumn.all.size - (if with_why { 0 } else { 1 })
  claim shows_measurements(result, row, "")
  claim if with_why { result[Int(CsvColumn.why)] == why(row) }
  claim match row.outcome {
    :result(stakes) => result[Int(CsvColumn.left_branch)] == branch(stakes.left)
      and result[Int(CsvColumn.right_branch)] == branch(stakes.right)
      and result[Int(CsvColumn.reason)] == ""
    :reason(reason) => result[Int(CsvColumn.left_branch)] == ""
      and result[Int(CsvColumn.right_branch)] == ""
      and result[Int(CsvColumn.reason)] == reason
  }

  notes: List<Text> = match row.outcome {
    :result(stakes) => [branch(stakes.left), branch(stakes.right), ""]
    :reason(reason) => ["", "", reason]
  }

  var cells = measurements(row, missing: "") + notes
  if with_why { cells.push(why(row)) }
  cells
}

// Returns the eight cells that both formats start with.
fn measurements(row: Row, missing: Str) -> List<Text> {
  var cells: List<Text> = [numbers.exact_text(row.station)]
  if row.outcome is :result(stakes) {
    cells.push(stakes.source.name)
    cells.append(position(stakes.left, missing))
    cells.append(position(stakes.right, missing))
    cells.push(areas.text(stakes.areas().cut))
    cells.push(areas.text(stakes.areas().fill))
  } else {
    cells.grow_by(7, missing)
  }

  cells
}

fn position(side: Staked?, missing: Str) -> List<Text> {
  staked = side else return [missing, missing]
  [numbers.rounded_text(staked.stake.offset), numbers.rounded_text(staked.stake.height)]
}

fn branch(side: Staked?) -> Text {
  if side is some(staked) { staked.branch.text() } else { "" }
}

fn branches(stakes: Stakes) -> Text {
  var parts = List<Text>()
  if stakes.left is not none { parts.push("left: {branch(stakes.left)}") }
  if stakes.right is not none { parts.push("right: {branch(stakes.right)}") }
  parts.join(" | ")
}

fn why(row: Row) -> Text {
  :result(stakes) = row.outcome else return ""
  (undone(:left, stakes.left) + undone(:right, stakes.right)).join(" | ")
}

fn undone(side: Side, given: Staked?) -> List<Text> {
  staked = given else return []
  staked.undone.map(attempt => "{side.name}: {attempt.label}: {attempt.reason}")
}

spec fn csv_line(cells: [Text]) -> [u8] { csv.format_row(cells, cells.size, ',') + ['\n'] }

// Each of the row's numbers is in its own column, and a row with a reason shows only its station.
spec fn shows_measurements(cells: [Text], row: Row, missing: Str) -> Bool {
  [station, ground, left_offset, left_height, right_offset, right_height, cut, fill, ..] =
    cells else return false

  numbers.is_exact_text(station, row.station) and match row.outcome {
    :result(stakes) => ground == stakes.source.name
      and shows_stake(left_offset, left_height, stakes.left, missing)
      and shows_stake(right_offset, right_height, stakes.right, missing)
      and numbers.is_rounded_text(
        cut,
        (stakes.left?.areas.cut else 0) + (stakes.right?.areas.cut else 0),
        1_000_000_000,
      )
      and numbers.is_rounded_text(
        fill,
        (stakes.left?.areas.fill else 0) + (stakes.right?.areas.fill else 0),
        1_000_000_000,
      )
    :reason(_) => [ground, cut, fill].all(cell => cell == missing)
      and shows_stake(left_offset, left_height, none, missing)
      and shows_stake(right_offset, right_height, none, missing)
  }
}

spec fn shows_stake(offset: Str, height: Str, side: Staked?, missing: Str) -> Bool {
  staked = side else return offset == missing and height == missing
  numbers.is_rounded_text(offset, staked.stake.offset, 1000)
    and numbers.is_rounded_text(height, staked.stake.height, 1000)
}
