// Reads a survey from CSV, with one row for each point of the ground.
import csv
import ./ground { Point, Profile }
import ./numbers { Length, Number }
import ./survey { Survey, Surveyed }

pub data BadSurvey { message: Text }

data Row { line: Int, station: Number, point: Point }

data Columns { count: Size, station: Column, offset: Column, height: Column }
data Column { name: Text, index: Size }

// The rows may come in any order, and other columns are ignored.
pub fn read(text: Str) -> Survey {
  var rows = read_rows(text) catch csv.ParseError(e) { fail bad_line(e.line, "{e.kind.message()}") }
  if rows.is_empty() { fail BadSurvey { message: "there are no ground points" } }

  rows.sort_by(row => (row.station, row.point.offset))
  Survey { profiles: rows.chunks_by(row => row.station).map(chunk => to_profile(chunk)) }
}

fn bad_line(line: Int, message: Str) -> BadSurvey {
  BadSurvey { message: "line {line}: {message}" }
}

fn read_rows(text: Str) -> List<Row> {
  // The library's named reader would refuse a repeated name even in the columns that are ignored.
  var reader = csv.reader(text, ',')
  _ = next_line(edit reader)
  columns = Columns {
    count: reader.row.size,
    station: find_column(reader, "station"),
    offset: find_column(reader, "offset"),
    height: find_column(reader, "height"),
  }

  var rows = List<Row>()
  while next_line(edit reader) {
    // A spreadsheet writes a blank line as a row of empty cells.
    if reader.row.all(cell => cell.is_blank()) { continue }

    // A decimal comma would otherwise shift the numbers into the wrong columns.
    if reader.row.size != columns.count {
      fail csv.ParseError { line: reader.line, kind: :wrong_cell_count }
    }

    station = read_number(reader, columns.station)
    point = Point {
      offset: read_length(reader, columns.offset),
      height: read_length(reader, columns.height),
    }

    rows.push(Row { line: reader.line, station, point })
  }

  rows
}

// Reads the next row, which has to be on one line. CSV lets a quoted cell hold line breaks, but two
// stray quotes, such as ditto marks, would then hide every ground point between them.
fn next_line(edit reader: csv.Reader) -> Bool {
  has_row = reader.next() catch e {
    // Only a quote that's left open can take a row on to a later line.
    if e.line > reader.line { fail open_quote(reader.line) }
    fail e
  }

  if has_row and reader.row.any(cell => cell.has('\n') or cell.has('\r')) {
    fail open_quote(reader.line)
  }

  has_row
}

fn open_quote(line: Int) -> BadSurvey { bad_line(line, "a quote here isn't closed on its line") }

fn find_column(header: csv.Reader, name: Str) -> Column {
  names = header.row.map(cell => cell.trim().lower_ascii())
  index = names.find_where(other => other == name)
    else fail BadSurvey { message: "the first line has to name a column \"{name}\"" }
  if names.count(other => other == name) > 1 {
    fail csv.ParseError { line: header.line, kind: :duplicate_column }
  }

  Column { name, index }
}

// Survey software often writes more decimal places than a Number has, so those are rounded.
fn read_number(reader: csv.Reader, column: Column) -> Number {
  cell = reader.row[column.index].trim()
  if Number.read(cell) is some(exact) { return exact }

  float = cell.to_float() else fail bad_line(reader.line, "the {column.name} isn't a number")
  Number.from_float(float, :half_up)
    else fail bad_line(reader.line, "the {column.name} is out of range")
}

fn read_length(reader: csv.Reader, column: Column) -> Length {
  Length.of(read_number(reader, column).units)
    else fail bad_line(reader.line, "the {column.name} has to be between -1,000,000 and 1,000,000")
}

// Takes one station's rows, in order of offset.
fn to_profile(rows: [Row]) -> Surveyed {
  for i in 1..rows.size {
    earlier = rows[i - 1]
    if rows[i].point.offset == earlier.point.offset and rows[i].point != earlier.point {
      fail bad_line(
        rows[i].line,
        "line {earlier.line} gives this station and offset another height",
      )
    }
  }

  var points = rows.map(row => row.point)
  points.dedup()
  if points.size < 2 {
    fail bad_line(rows[0].line, "this is its station's only point, and a profile needs two")
  }

  Surveyed { station: rows[0].station, profile: Profile { points } }
}
