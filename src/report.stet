// Formats the rows, with one line for each after a line of headings.
import csv
import unicode
import ./areas
import ./numbers
import ./runner { Staked }
import ./staking { Row, Stakes }

pub fn as_table(rows: [Row]) -> Text {
  var lines: List<List<Text>> = [
    [
      "station", "ground", "L offset", "L height", "R offset", "R height", "cut", "fill",
      "branch or reason",
    ],
  ]
  for row in rows {
    note = match row.outcome {
      :result(stakes) => branches(stakes)
      :reason(reason) => "NO STAKES: {reason}"
    }

    lines.push(measurements(row, missing: "-") + [note])
  }

  unicode.format_table(lines, [:right, :left, :right, :right, :right, :right, :right, :right])
}

pub fn as_csv(rows: [Row]) -> Text {
  var writer = csv.Writer.for_programs(',', line_ending: :lf)
  for heading in csv_headings.words() { writer.write_cell(heading) }
  writer.end_row()

  for row in rows {
    notes: List<Text> = match row.outcome {
      :result(stakes) => [branch(stakes.left), branch(stakes.right), ""]
      :reason(reason) => ["", "", reason]
    }

    writer.write_row(measurements(row, missing: "") + notes)
  }

  writer.take_text()
}

const csv_headings = """
  station ground left_offset left_height right_offset right_height cut_area fill_area
  left_branch right_branch reason
  """

// Returns the eight cells that both formats start with.
fn measurements(row: Row, missing: Str) -> List<Text> {
  var cells: List<Text> = [numbers.exact_text(row.station)]
  if row.outcome is :result(stakes) {
    cells.push(stakes.source.name)
    cells.append(position(stakes.left, missing))
    cells.append(position(stakes.right, missing))
    cells.push(areas.text(stakes.areas().cut))
    cells.push(areas.text(stakes.areas().fill))
  } else {
    cells.grow_by(7, missing)
  }

  cells
}

fn position(side: Staked?, missing: Str) -> List<Text> {
  staked = side else return [missing, missing]
  [numbers.rounded_text(staked.stake.offset), numbers.rounded_text(staked.stake.height)]
}

fn branch(side: Staked?) -> Text {
  if side is some(staked) { staked.branch.text() } else { "" }
}

fn branches(stakes: Stakes) -> Text {
  var parts = List<Text>()
  if stakes.left is not none { parts.push("left: {branch(stakes.left)}") }
  if stakes.right is not none { parts.push("right: {branch(stakes.right)}") }
  parts.join(" | ")
}
