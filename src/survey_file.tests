import ./helpers { profile }

const header = "station,offset,height\n"

fn problem(text: Str) -> Text {
  _ = read(text) catch e { return e.message }
  "none"
}

test "rows are sorted into profiles, and a repeated point counts once" {
  expect read("{header}20,5,3\n0,5,1\n20,-5,4\n0,-5,2\n0.0,5,1.0\n").profiles == [
    Surveyed { station: 0, profile: profile([(-5, 2), (5, 1)]) },
    Surveyed { station: 20, profile: profile([(-5, 4), (5, 3)]) },
  ]
}

test "a spreadsheet's export is read" {
  text =
    "\u{feff}Code, Height ,Station,OFFSET\r\n\"a,b\", 1.23456789 ,0,-5\r\n,,,\r\n\r\nc,2,0,5\r\n"
  expect read(text).profiles
    == [Surveyed { station: 0, profile: profile([(-5, 1.234568), (5, 2)]) }]
}

test "a mistake is reported with its line" {
  expect problem("") == `the first line has to name a column "station"`
  expect problem("station,offset,z\n") == `the first line has to name a column "height"`
  expect problem(header) == "there are no ground points"
  expect problem("{header}0,1,2\n0,2,\n") == "line 3: the height isn't a number"
  expect problem("{header}0+20,1,2\n") == "line 2: the station isn't a number"
  expect problem("{header}1e30,1,2\n") == "line 2: the station is out of range"
  expect problem("{header}0,1,{each("nan", "inf")}\n").starts_with("line 2: the height is")
  expect problem("{header}0,1000000.1,2\n")
    == "line 2: the offset has to be between -1,000,000 and 1,000,000"
  expect problem("{header}0,1,2\n0,2,2\n0,1,3\n")
    == "line 4: line 2 gives this station and offset another height"
  expect problem("{header}0,1,2\n0,2,2\n5,1,3\n")
    == "line 4: this is its station's only point, and a profile needs two"
  expect problem("{header}0,1,2\n0,2\n").starts_with("line 3: ")
}

test "a damaged file is read or refused, without a panic" (position: u8, insert: Text) {
  var text = "{header}0,-5,2\n0,5,1\n20,-5,4\n20,5,3\n"
  text.insert(Int(position) % text.size, insert)
  _ = problem(text)
}
