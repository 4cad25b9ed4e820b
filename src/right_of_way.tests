// Tests `right of way`. What an attempt does with one is in fallback.tests.
import server/scenarios
import ./helpers { crossing, flat, from_above, outcome, profile, stake_of }
import ./main { partly_staked, stakeout, survey_of }
import ./numbers { Number }
import ./pieces { OddPiece }
import ./reasons { Halt }
import ./section { Side }

test "a piece may end at the right of way, and is never cut short by it" {
  (kind, pieces) = each(
    ("slope", "slope down at 4h:1v"),
    ("slope", "slope down 9 at 4h:1v"),
    ("slope", "slope down 1 at 8h:1v; wall down until ground"),
    ("shelf", "shelf out 8; wall down until ground"),
    ("ditch", "ditch down 2 at 4h:1v"),
    ("lane", "lane out 8; wall down 2"),
  )
  expect from_above(pieces).starts_with("8.000 100.000")
  expect from_above("right of way 8; {pieces}") == from_above(pieces)
  expect from_above("right of way 7.999999; {pieces}") == crossing(kind, "8.000")
  expect outcome("center height 102; right of way 5; {pieces}", flat(), :left)
    == crossing(kind, "-5.000")
}

test "it's a piece's rounded end that's compared with the right of way" {
  expect from_above("right of way 0.333333; slope down at 1h:6v").starts_with("0.333 100.000")
  expect from_above("right of way 0.666666; slope down at 1h:3v") == crossing("slope", "0.667")
}

test "the survey's edge is the reason only if it's nearer than the right of way" {
  (kind, piece) =
    each(("slope", "slope down at 1%"), ("shelf", "shelf out 60"), ("lane", "lane out 60"))
  expect from_above("right of way 49; {piece}") == crossing(kind, "49.000")
  expect from_above("right of way 50; {piece}") == crossing(kind, "50.000")
  expect from_above("right of way 50.000001; {piece}") == from_above(piece)
}

test "a piece that crosses the right of way is reported for that, and not for its height" {
  expect from_above("right of way 1; lane out 2 at 1h:1000000v") == crossing("lane", "1.000")
  expect from_above("right of way 2; lane out 2 at 1h:1000000v")
    == "line 1: the lane reaches a height beyond 1,000,000"
}

test "the nearest right of way counts, for the rest of its own side" {
  limits = each(
    "right of way 3; right of way 9",
    "right of way 9; right of way 3",
    `part fence() { if fill { right of way 3 } }; fence()`,
    `left { right of way 1 }; right { right of way 3 }`,
  )
  expect from_above("{limits}; lane out 4") == crossing("lane", "3.000")
}

test "a right of way can't be behind the section, negative or too large" {
  expect from_above("right of way {each(0, 1_000_000)}; wall down 2").starts_with("0.000 100.000")
  expect from_above("lane out 3; right of way distance; wall down 2").starts_with("3.000 100.000")
  expect outcome("center height 100; lane out 3\nright of way 2.999", flat(), :left)
    == "line 2: the section is already past the right of way at offset -2.999"
  expect from_above("right of way -0.000001") == "line 1: the right of way is negative"
  expect from_above("right of way {each("1000000.000001", "-1000001")}")
    == "line 1: a size, height or slant is beyond 1,000,000"
}

test "a right of way changes no stake that's within it, and allows none beyond it" (
  pieces: List<OddPiece>,
  side: Side,
) {
  ground = profile([(-900, 3), (0, 0.5), (0.333333, -1), (0.333334, 7), (900, 0)])
  body = pieces.map(piece => piece.source()).join("; ")
  ending = `try { wall up until ground } else { wall down until ground }`
  free = "center height 2; {body}; {ending}"
  staked = stake_of(free, ground, side) catch Halt(_) { return }

  reach = staked.stake.offset.abs()
  fenced = "center height 2; right of way @; {body}; {ending}"
  expect outcome(fenced.replace("@", Number.units(reach).text()), ground, side)
    == outcome(free, ground, side)
  if reach > 0 {
    expect outcome(fenced.replace("@", Number.units(reach - 1).text()), ground, side)
      .contains("crosses the right of way")
  }
}

test "a right of way varies along the road, and gives each location its own reason" with scenarios {
  section = """
    center height 100
    right of way along(0: 8, 10: 7.999, 20: 3, 30: 20, 40: 20)
    lane out 4
    if station == 30 \{ right \{ right of way 3 } }
    if station == 40 \{ left \{ right of way -20 } }
    right of way 30
    slope down at 2h:1v
    """
  printed = """
    station,ground,left_offset,left_height,right_offset,right_height,cut_area,fill_area,left_branch,right_branch,reason
    0.000,surveyed,-8.000,98.000,8.000,98.000,0.000,24.000,none,none,
    10.000,,,,,,,,,,left: line 7: the slope crosses the right of way at offset -7.999 | right: line 7: the slope crosses the right of way at offset 7.999
    20.000,,,,,,,,,,left: line 3: the lane crosses the right of way at offset -3.000 | right: line 3: the lane crosses the right of way at offset 3.000
    30.000,,,,,,,,,,right: line 4: the section is already past the right of way at offset 3.000
    40.000,,,,,,,,,,left: line 5: the right of way is negative

    """
  survey = survey_of("0,-40,98 0,40,98 40,-40,98 40,40,98")
  expect stakeout(section, survey, "--csv --every 10") == partly_staked(printed, "4 of 5")
}
