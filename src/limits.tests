// Tests the limits on steps and nesting, which make every section end.
import server/scenarios
import ./helpers { flat, from_above, outcome }
import ./main { partly_staked, stakeout, survey_of }

// Makes parts p0 to pN, each of which calls the one before it so many times, and then calls pN.
fn tower(height: Int, calls: Int) -> Text {
  var source = `part p0() {}; `
  for i in 1..=height {
    source.add("part p{i}() \{ {"p{i - 1}(); ".repeat(calls)} }; ")
  }

  source + "p{height}()"
}

test "an endless loop gives a reason" {
  expect from_above(each(`while fill {}`, `while fill { while fill { lane out 0 } }`))
    == "line 1: the section hasn't ended after 10,000 steps"
}

test "a side may take 10,000 steps, and no more" {
  expect outcome("center height 100" + "; lane out 0".repeat(9_999), flat())
    == "0.000 100.000 cut 0.000 fill 0.000"
  expect outcome("center height 100" + "; lane out 0".repeat(10_000), flat())
    == "line 1: the section hasn't ended after 10,000 steps"
}

test "parts that go too deep, or multiply without end, give a reason" {
  expect from_above(tower(2000, 1)) == "line 1: parts and blocks are nested too deeply"
  expect from_above(tower(60, 2)) == "line 1: the section hasn't ended after 10,000 steps"
}

test "attempts that nest too deeply are a mistake" {
  var source = `part p0() {}; `
  for i in 1..=300 {
    source.add("part p{i}() \{ try \{ p{i - 1}() } else \{} }; ")
  }

  expect from_above("{source}wall down 2; {each("p300()", `right { p300() }`)}")
    == "line 1: parts and blocks are nested too deeply"
}

test "the steps in an undone attempt still count" {
  // The center and the `try` are a step each, and so are each attempt's lanes and the wall.
  undone = "try \{ {"lane out 0; ".repeat(4_998)} {each("lane out 0", `refuse "no"`)} }"
  expect from_above("{undone} else try \{ {"lane out 0; ".repeat(4_998)} wall down 2 }")
    == "0.000 100.000 cut 0.000 fill 0.000"
  expect from_above("{undone} else try \{ {"lane out 0; ".repeat(4_999)} wall down 2 } else \{}")
    == "line 1: the section hasn't ended after 10,000 steps"
}

test "an empty attempt is one step, whether it's kept or not, and an empty `else` is none" {
  (statements, steps) = each(
    (`try {}`, 2),
    (`try {} else try {}`, 2),
    (`try { lane out 0 }`, 2),
    (`try { try {} }`, 3),
    (`try { refuse "no" } else {}`, 2),
    (`wall up 1; try {} else try {} else {}; wall down 1`, 5),
  )
  filled = "center height 100" + "; lane out 0".repeat(9_999 - steps)
  expect outcome("{filled}; {statements}", flat()) == "0.000 100.000 cut 0.000 fill 0.000"
  expect outcome("{filled}; lane out 0; {statements}", flat())
    == "line 1: the section hasn't ended after 10,000 steps"
}

test "an empty attempt that's a step too many is reported on its own line" {
  filled = "center height 100" + "; lane out 0".repeat(9_997)
  expect outcome("{filled}; try \{ refuse \"no\" }\nelse try \{}\nelse \{}", flat())
    == "line 2: the section hasn't ended after 10,000 steps"
}

test "empty attempts count toward the limit on steps" with scenarios {
  section = """
    center height 100; let n = 0
    while n < station as pass \{ set n = n + 1; {`try { } else `.repeat(10)}\{ } }
    slope down at 2h:1v
    """
  printed = """
    station,ground,left_offset,left_height,right_offset,right_height,cut_area,fill_area,left_branch,right_branch,reason
    2.000,surveyed,-4.000,98.000,4.000,98.000,0.000,8.000,pass; fallback; pass; fallback,pass; fallback; pass; fallback,
    1000.000,,,,,,,,,,"both sides: line 2: the section hasn't ended after 10,000 steps"

    """
  survey = survey_of("2,-40,98 2,40,98 1000,-40,98 1000,40,98")
  expect stakeout(section, survey, "--csv") == partly_staked(printed, "1 of 2")
}
