import ./ground { Point }
import ./helpers { point }
import ./parser
import ./survey_file

// The survey is too narrow on the left at station 20, and on both sides at station 30.
fn job() -> Job {
  ground = """
    station,offset,height
    0,-20,0
    0,20,0
    20,-5,0
    20,20,0
    30,-5,0
    30,5,0
    """
  Job {
    section: parser.parse("center height along(0: 1, 30: 4); lane out 3; slope down at 2h:1v"),
    survey: survey_file.read(ground),
  }
}

fn reason(outcome: Outcome) -> Text {
  if outcome is :reason(text) { text } else { "none" }
}

fn off_survey(offset: Str) -> Text {
  "line 1: the slope leaves the survey at offset {offset} before it meets the ground"
}

test "a result has both stakes, and the areas of both sides" {
  :result(stakes) = job().outcome_at(0) else panic("station 0 has a result")
  expect stakes.left?.stake == point(-5, 0) and stakes.right?.stake == point(5, 0)
  expect areas.text(stakes.areas().fill) == "8.000"
}

test "a reason names each side that has no stake, and doesn't stop the other locations" {
  expect [-1, 20, 0, 30].map(station => reason(job().row(Number(station)).outcome)) == [
    "before the first surveyed profile",
    "left: {off_survey("-5.000")}",
    "none",
    "left: {off_survey("-5.000")} | right: {off_survey("5.000")}",
  ]
}

test "a reason on the right alone names that side" {
  lopsided = Job { ..job(), section: parser.parse(`center height 0; right { refuse "no" }`) }
  expect reason(lopsided.outcome_at(0)) == "right: line 1: no"
}

test "a reason that both sides share is given once" {
  refusing = Job { ..job(), section: parser.parse(`center height 0; refuse "no"`) }
  expect reason(refusing.outcome_at(0)) == "both sides: line 1: no"
}

test "the good side can be asked for alone" {
  :result(stakes) = Job { ..job(), only: :right }.outcome_at(20) else panic("the right is good")
  expect stakes.left is none and stakes.right?.stake == point(9, 0)
  expect areas.text(stakes.areas().fill) == "18.000"
}

// Returns the right stake over a peak at this offset, which is 9 high at station 0 and 10 at 3.
fn stake_by_peak(source: Str, peak: Int, station: Number) -> Point? {
  var rows = "station,offset,height\n"
  for (at, top) in [(0, 9), (3, 10)] {
    rows.add("{at},0,0\n{at},{peak},{top}\n{at},9,0\n{at},60,0\n")
  }

  by_peak = Job { section: parser.parse(source), survey: survey_file.read(rows), only: :right }
  :result(stakes) = by_peak.outcome_at(station) else return none
  stakes.right?.stake
}

test "a touch counts after another piece, and on blended ground" {
  expect stake_by_peak("center height 10; lane out 1; slope down at 2h:1v", 3, 0) == point(3, 9)
  expect stake_by_peak("center height 10; slope down at 4h:1v", 2, 1.5) == point(2, 9.5)
}

// NOTES.md lets rounding decide a tie. Both slopes would touch the peak if thirds were exact.
test "a touch is judged after the start and the blended ground are rounded" {
  rounded_start = "center height 10; lane out 1 at 3h:-1v; slope down at 3h:1v"
  expect stake_by_peak(rounded_start, 3, 0) == point(30.000001, 0)
  expect stake_by_peak("center height 10; slope down at 3h:1v", 2, 1) == point(30, 0)
}

// The same rule covers this. With exact thirds, the slope would meet the ground at offset 8.
test "`grounded` is judged after rounding too, which can add a shelf" {
  source = """
    center height 0
    lane out 1 at 3h:1v; lane out 1 at 3h:1v
    slope up 6 at 1h:1v
    while not grounded \{ shelf out 3; slope up 6 at 1h:1v }
    """
  level = survey_file.read("station,offset,height\n0,0,6\n0,20,6\n3,0,7\n3,20,7\n")
  :result(stakes) = Job { section: parser.parse(source), survey: level, only: :right }.outcome_at(2)
    else panic("there's a stake")
  expect stakes.right?.stake == point(11.000001, 6.666667)
}

// The rest of this file checks whole locations against a model that shares no code with the
// program. Every corner in it is at a whole offset, so it can walk outward one unit at a time.

const benched_section = """
  lane out 2
  if cut \{
    slope up 2 at 1h:1v
    while not grounded as bench \{ shelf out 1; slope up 2 at 1h:1v }
  } else as fill \{
    slope down at 2h:1v
  }
  """

type Height = Int where -6 <= it <= 6

// The ground's heights at offsets -16, -12 and so on to 16.
type Heights = [Height; 9]

data Walk {
  ground: List<F64>,
  offset: F64 = 0.0,
  height: F64,
  cut: F64 = 0.0,
  fill: F64 = 0.0,
  is_met: Bool = false,
  is_lost: Bool = false,
}

fn Walk.depth(self) -> F64 { @ground[0] - @height }
fn Walk.is_over(self) -> Bool { @is_met or @is_lost }

// Goes one unit outward, or as far as the ground if it's seeking.
fn Walk.step(edit self, rise: F64, seeks: Bool) {
  if seeks and @depth() == 0.0 { @is_met = true }
  if not @is_met and @ground.size == 1 { @is_lost = true }
  if @is_over() { return }

  first = @depth()
  last = @ground[1] - @height - rise
  crosses = first * last < 0.0 or first != 0.0 and last == 0.0
  share = if crosses { first / (first - last) } else { 1.0 }
  @is_met = seeks and crosses
  @add_area(if crosses { first * share / 2.0 } else { (first + last) / 2.0 })
  if not @is_met { @add_area(last * (1.0 - share) / 2.0) }

  reach = if @is_met { share } else { 1.0 }
  @offset += reach
  @height += rise * reach
  _ = @ground.remove(0)
}

fn Walk.add_area(edit self, area: F64) {
  if area > 0.0 { @cut += area } else { @fill -= area }
}

// Returns the walk at its end, and the branch that it took.
fn walk(take ground: List<F64>, center: F64) -> (Walk, Text) {
  var at = Walk { ground, height: center }, benches = 0
  for _ in 0..2 { at.step(0.0, false) }
  if at.depth() <= 0.0 {
    while not at.is_over() { at.step(-0.5, true) }
    return (at, "fill")
  }

  loop {
    for _ in 0..2 { at.step(1.0, true) }
    if at.is_over() { break }
    benches += 1
    at.step(0.0, true)
  }

  (
    at,
    match benches {
      0 => "cut"
      1 => "cut; bench"
      else => "cut; bench x{benches}"
    },
  )
}

fn model_height(heights: Heights, offset: Int) -> F64 {
  i = min((offset + 16) / 4, 7)
  F64(heights[i]) + F64(heights[i + 1] - heights[i]) * F64(offset + 16 - 4 * i) / 4.0
}

fn model_height_between(ground: [F64], offset: F64) -> F64 {
  i = min(offset.floor().to_int() else panic("an offset is small"), ground.size - 2)
  ground[i] + (ground[i + 1] - ground[i]) * (offset - F64(i))
}

fn is_close(millionths: Int, expected: F64) -> Bool {
  (F64(millionths) / 1e6 - expected).abs() < 0.00005
}

type Quarter = Int where 0 <= it <= 4
type Setback = Int where 1 <= it <= 12

test "a location matches the model" (
  first: Heights,
  last: Heights,
  center: Height,
  station: Quarter,
  far: Setback,
) {
  var rows = "station,offset,height\n"
  for i in 0..9 {
    rows.add("0,{4 * i - 16},{first[i]}\n4,{4 * i - 16},{last[i]}\n")
  }

  side: Side = each(:left, :right)
  setback: Size = each(0, far)
  outcome = Job {
    section: parser.parse("center height {center}\n{benched_section}"),
    survey: survey_file.read(rows),
    only: side,
    setback: Number(setback),
  }.outcome_at(Number(station))

  sign = if side is :left { -1 } else { 1 }
  share = F64(station) / 4.0
  ground = List.filled_by(
    17,
    i => model_height(first, sign * i) * (1.0 - share) + model_height(last, sign * i) * share,
  )
  (end, branch) = walk(ground, F64(center))
  if end.is_lost {
    expect reason(outcome)
      .ends_with("leaves the survey at offset {16 * sign}.000 before it meets the ground")
    return
  }

  // A stake may be on the survey's edge, so the error in the model's floats mustn't decide that.
  reach = end.offset + F64(setback)
  if reach > 16.000000001 {
    expect reason(outcome) == "{side.name}: the setback leaves the survey at offset {16 * sign}.000"
    return
  }

  :result(stakes) = outcome else panic("the model found a stake, but: {reason(outcome)}")
  staked = (if side is :left { stakes.left } else { stakes.right }) else panic("no stake")
  expect staked.branch.text() == branch
  expect is_close(staked.stake.offset, reach * F64(sign))
  expect is_close(
    staked.stake.height,
    if setback == 0 { end.height } else { model_height_between(ground, reach) },
  )
  expect is_close(Int(stakes.areas().cut / 1_000_000), end.cut)
  expect is_close(Int(stakes.areas().fill / 1_000_000), end.fill)
}
