import server/scenarios
import ./helpers { profile }
import ./main { csv_rows, partly_staked, refusal, stakeout, survey_of }

const header = "station,offset,height\n"

fn problem(text: Str) -> Text {
  _ = read(text) catch e { return e.message }
  "none"
}

test "rows are sorted into profiles, and a repeated point counts once" {
  expect read("{header}20,5,3\n0,5,1\n20,-5,4\n0,-5,2\n0.0,5,1.0\n").profiles == [
    Surveyed { station: 0, profile: profile([(-5, 2), (5, 1)]) },
    Surveyed { station: 20, profile: profile([(-5, 4), (5, 3)]) },
  ]
}

test "a spreadsheet's export is read" {
  text = "\u{feff}Code, Height ,Station,OFFSET\r\n\"a,b\", 1.23456789 ,0,-5\r\n,,,\r\n\r\n \r\nc,2,0,5\r\n"
  expect read(text).profiles
    == [Surveyed { station: 0, profile: profile([(-5, 1.234568), (5, 2)]) }]
}

test "columns that are ignored may share a name" {
  expect read(
    "station,offset,height,{each("code,code", "note,Note")}\n0,-5,2,a,b\n0,5,1,a,b\n"
  ).profiles == [Surveyed { station: 0, profile: profile([(-5, 2), (5, 1)]) }]
}

type Name = note | code | id

// A column that's put before the one at `position`. Its cells are all the same.
data Extra { position: u8, name: Name?, is_upper: Bool, cell: Text }

test "other columns never change the ground" (extras: List<Extra>) {
  var rows: List<List<Text>> = [["station", "offset", "height"], ["0", "-5", "2"], ["0", "5", "1"]]
  for extra in extras {
    at = Int(extra.position) % (rows[0].size + 1)
    name = extra.name?.name else ""
    rows[0].insert(at, if extra.is_upper { name.upper_ascii() } else { name })
    for edit row in rows[1..] { row.insert(at, extra.cell) }
  }

  var writer = csv.Writer.for_programs(',')
  for row in rows { writer.write_row(row) }
  text = writer.take_text()
  if extras.any(extra => extra.cell.has('\n') or extra.cell.has('\r')) {
    expect problem(text) == "line 2: a quote here isn't closed on its line"
  } else {
    expect read(text).profiles == [Surveyed { station: 0, profile: profile([(-5, 2), (5, 1)]) }]
  }
}

test "a column that's used can't be named twice" {
  expect problem(
    "station,offset,height,{each("station", "Offset", " HEIGHT")}\n0,-5,2,0\n0,5,1,0\n"
  ).starts_with("line 1: two columns have the same name")
}

test "a station keeps digits that a float would lose" {
  expect read("{header}123456789012.000001,0,0\n123456789012.000001,1,0\n").first_station()
    == 123456789012.000001
}

test "a long profile keeps every point, however close they are" {
  rows = List.filled_by(500, i => "0,{Number.units(499 - i).text()},{i % 2}\n").join("")
  expect read(header + rows).profiles[0].profile.points
    == List.filled_by(500, i => Point { offset: i, height: (499 - i) % 2 * 1_000_000 })
}

type Small = Int where -2 <= it <= 2

// The height follows from the place, so a repeated row is never a conflict.
fn height_at(station: Int, offset: Int) -> Int { 10 * station + offset }

test "each point goes to its own station, whatever the order" (places: List<(Small, Small)>) {
  var text = copy header, expected = List<Surveyed>()
  for (station, offset) in places {
    text.add("{station},{offset},{height_at(station, offset)}\n")
  }

  for station in -2..=2 {
    if not places.any(place => place.0 == station) { continue }

    text.add("{station},9,0\n")  // A profile needs a second point.
    var points = List<(Number, Number)>()
    for offset in -2..=2 {
      if places.any(place => place.0 == station and place.1 == offset) {
        points.push((Number(offset), Number(height_at(station, offset))))
      }
    }

    points.push((9, 0))
    expected.push(Surveyed { station: Number(station), profile: profile(points) })
  }

  if places.is_empty() {
    expect problem(text) == "there are no ground points"
  } else {
    expect read(text).profiles == expected
  }
}

test "a mistake is reported with its line" {
  expect problem("") == `the first line has to name a column "station"`
  expect problem("station,offset,z\n") == `the first line has to name a column "height"`
  expect problem(header) == "there are no ground points"
  expect problem("{header}0,1,2\n0,2,\n") == "line 3: the height isn't a number"
  expect problem("{header}0+20,1,2\n") == "line 2: the station isn't a number"
  expect problem("{header}1e30,1,2\n") == "line 2: the station is out of range"
  expect problem("{header}0,1,{each("nan", "inf")}\n").starts_with("line 2: the height is")
  expect problem("{header}0,1000000.1,2\n")
    == "line 2: the offset has to be between -1,000,000 and 1,000,000"
  expect problem("{header}0,1,2\n0,2,2\n0,1,3\n")
    == "line 4: line 2 gives this station and offset another height"
  expect problem("{header}0,1,2\n0,2,2\n5,1,3\n")
    == "line 4: this is its station's only point, and a profile needs two"
  expect problem("{header}0,1,2\n{each("0,2", "0,2,2,5")}\n")
    == "line 3: a row has a different number of cells than the header"
}

test "the command reads columns and rows in any order, and rounds extra places" with scenarios {
  section = """
    center height 100
    lane out 4
    slope down 3 at 2h:1v
    """
  survey = "Code,Height,OFFSET,Station\nb,96,30,20\na,98.0000001,-30,0\nb,96,-30,20\na,98,30,0\nagain,98,30,0.0\n"
  printed = """
    station  ground    L offset  L height  R offset  R height    cut    fill  branch or reason
      0.000  surveyed    -8.000    98.000     8.000    98.000  0.000  24.000  left: none | right: none
     20.000  -                -         -         -         -      -       -  NO STAKES: both sides: the section ends 1.000 above the ground

    """
  expect stakeout(section, survey) == partly_staked(printed, "1 of 2")
}

test "the command refuses two heights at one offset" with scenarios {
  section = "center height 100\nslope down at 2h:1v"
  survey = survey_of("0,-20,98 0,5,98 0,5,95 0,20,95")
  expect stakeout(section, survey)
    == refusal("ground: line 4: line 3 gives this station and offset another height")
}

test "a damaged file is read or refused, without a panic" (position: u8, insert: Text) {
  var text = "{header}0,-5,2\n0,5,1\n20,-5,4\n20,5,3\n"
  text.insert(Int(position) % text.size, insert)
  _ = problem(text)
}

// The rest of this file is about quotes, which have to close on the line where they open.

const onto_a_mound = "center height 10; lane out 4; slope down at 2h:1v\n"

test "quotes that close on their own line are read" with scenarios {
  ground = [
    `"station",offset,height,"note, if any"`,
    `0,-30,0,"rock, loose"`,
    `0,0,0,"12"" pipe"`,
    "",
    `0,"8",0,""""`,
    `0,12,7,""""`,
    ",,,",
    `0,30,0,""`,
  ]
  expect csv_rows(onto_a_mound, ground.join("\r\n"))
    == ["0.000,surveyed,-24.000,0.000,11.556,6.222,0.000,230.222,none,none,"]
}

test "a survey with a line break in a quoted cell is refused, where that quote opens"
    with scenarios {
  crews = "station,offset,height,code,crew,date\n0,-30,0,rock,A,Jan 4\n0,0,0,rock,A,Jan 4\n"
  fences = "station,offset,height,note,crew\n0,-30,0,rock,A\n0,0,0,rock,A\n"
  notes = "station,offset,height,note\n0,-30,0,rock\n0,0,0,rock\n"
  heading = "station,offset,height,\"note\n"
  bare = "station,offset,height,note\n"
  coded = "code,station,offset,height,note,more\n"
  (line, ground) = each(
    (4, crews + "0,8,0,\",\",\"\n0,12,7,\",\",\"\n0,30,0,grass,A,Jan 4\n"),
    (4, fences + "0,8,0,\"\n0,12,7,\",B\n0,30,0,grass,A\n"),
    (4, fences + "0,8,0,\"old fence\nand gate\",A\n0,12,7,rock,A\n0,30,0,grass,A\n"),
    (4, fences + "0,8,0,\"old fence\nand gate\",\"\n0,12,7,rock,\"\n0,30,0,grass,A\n"),
    (4, notes + "0,8,0,\"\n0,12,7O,\"\n0,30,0,grass\n"),
    (4, notes + "0,8,0,\"\n,12,7,\"\n0,30,0,grass\n"),
    (4, notes + "0,8,0,\"\r0,12,7,\"\n0,30,0,grass\n"),
    (1, heading + "0,12,7,pipe 6\"\n0,-30,0,rock\n0,0,0,rock\n0,8,0,rock\n0,30,0,grass\n"),
    (3, bare + "0,-20,0,rock\n0,0,0,\"\n0,4,2,\"\n0,20,0,grass\n"),
    (2, bare + "0,-5,2,\"fence,\noak, ash, elm, yew\"\n0,5,1,\n"),
    (2, coded + `"1,2,3,4",0,-5,2,"` + "\n" + `","5,6,7,8,9"` + "\n,0,5,1,,\n"),
    (2, coded + `"a,b",0,-5,2,",` + "\n" + `,0,0,9,",` + "\n,0,5,1,,\n"),
  )
  expect stakeout(onto_a_mound, ground)
    == refusal("ground: line {line}: a quote here isn't closed on its line")
}

// These are notes as a person might type them, with no care for CSV's quoting.
table Note | text: Str         | is_stray: Bool {
  plain    | "rock"            | false
  empty    | ""                | false
  ditto    | `"`               | true
  opened   | `"old fence`      | true
  inches   | `pipe 6"`         | true
  quoted   | `"kerb, top"`     | false
  doubled  | `"6"" pipe"`      | false
  with_lf  | "\"fence\ngate\"" | true
  with_cr  | "\"fence\rgate\"" | true
  just_lf  | "\"\n\""          | true
}

type NotePosition = Int where 0 <= it <= 3
type Notes = [Note; 3]

// A line with no notes has plain ones, and one with no point leaves its three numbers empty.
data Line { notes: Notes?, has_point: Bool, follows_empty_line: Bool }

fn with_notes(cells: List<Text>, notes: [Text], at: NotePosition) -> Text {
  (cells[..at] + notes + cells[at..]).join(",")
}

test "a survey gives the point on each line, or is refused at its first stray quote" (
  heading: Note?,
  lines: List<Line>,
  at: NotePosition,
) {
  note_columns = each(1, 3)
  titles: List<Text> = [heading?.text else "note", "crew", "date"]
  var written: List<Text> = [
    with_notes(["station", "offset", "height"], titles[..note_columns], at),
  ]
  var first_stray: Int? = if heading is some(title) and title.is_stray { 1 } else { none }
  var points = List<(Number, Number)>()
  last = Line { notes: none, has_point: true, follows_empty_line: false }
  for offset, line in lines + [last, last] {
    all_notes = line.notes else [Note.plain; 3]
    notes = all_notes[..note_columns]
    if line.follows_empty_line { written.push("") }
    if notes.any(note => note.is_stray) { first_stray = first_stray else (written.size + 1) }

    if line.has_point {
      points.push((Number(offset), 1))
      written.push(with_notes(["0", "{offset}", "1"], notes.map(note => copy note.text), at))
    } else {
      blanks = notes.map(note => if note.is_stray { copy note.text } else { "" })
      written.push(with_notes(["", "", ""], blanks, at))
    }
  }

  text = written.join(each("\n", "\r\n"))
  if first_stray is some(number) {
    expect problem(text).starts_with("line {number}: ")
  } else {
    expect read(text).profiles == [Surveyed { station: 0, profile: profile(points) }]
  }
}
