// Reads a survey from CSV, with one row for each point of the ground.
import csv
import ./ground { Point, Profile }
import ./numbers { Length, Number }
import ./survey { Survey, Surveyed }

pub data BadSurvey { message: Text }

data Row { line: Int, station: Number, point: Point }

// The rows may come in any order, and other columns are ignored.
pub fn read(text: Str) -> Survey {
  var rows = read_rows(text) catch csv.ParseError(e) { fail bad_line(e.line, "{e.kind.message()}") }
  if rows.is_empty() { fail BadSurvey { message: "there are no ground points" } }

  rows.sort_by(row => (row.station, row.point.offset))
  Survey { profiles: rows.chunks_by(row => row.station).map(chunk => to_profile(chunk)) }
}

fn bad_line(line: Int, message: Str) -> BadSurvey {
  BadSurvey { message: "line {line}: {message}" }
}

fn read_rows(text: Str) -> List<Row> {
  var reader = csv.named_reader(text, ',')
  reader.rename_columns(name => name.trim().lower_ascii())
  for name in ["station", "offset", "height"] {
    if not reader.names.any(column => column == name) {
      fail BadSurvey { message: "the first line has to name a column \"{name}\"" }
    }
  }

  var rows = List<Row>()
  while reader.next() {
    // A spreadsheet writes a blank line as a row of empty cells.
    if reader.row.all(cell => cell.is_blank()) { continue }

    station = read_number(reader, "station")
    point = Point { offset: read_length(reader, "offset"), height: read_length(reader, "height") }
    rows.push(Row { line: reader.line, station, point })
  }

  rows
}

// Survey software often writes more decimal places than a Number has, so those are rounded.
fn read_number(reader: csv.Reader, column: Str) -> Number {
  cell = (reader.get(column) else panic("the header has this column")).trim()
  if Number.read(cell) is some(exact) { return exact }

  float = cell.to_float() else fail bad_line(reader.line, "the {column} isn't a number")
  Number.from_float(float, :half_up) else fail bad_line(reader.line, "the {column} is out of range")
}

fn read_length(reader: csv.Reader, column: Str) -> Length {
  Length.of(read_number(reader, column).units)
    else fail bad_line(reader.line, "the {column} has to be between -1,000,000 and 1,000,000")
}

// Takes one station's rows, in order of offset.
fn to_profile(rows: [Row]) -> Surveyed {
  for i in 1..rows.size {
    earlier = rows[i - 1]
    if rows[i].point.offset == earlier.point.offset and rows[i].point != earlier.point {
      fail bad_line(
        rows[i].line,
        "line {earlier.line} gives this station and offset another height",
      )
    }
  }

  var points = rows.map(row => row.point)
  points.dedup()
  if points.size < 2 {
    fail bad_line(rows[0].line, "this is its station's only point, and a profile needs two")
  }

  Surveyed { station: rows[0].station, profile: Profile { points } }
}
