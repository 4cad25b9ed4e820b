import ./helpers { point }
import ./parser
import ./survey_file

// The survey is too narrow on the left at station 20, and on both sides at station 30.
fn job() -> Job {
  ground = """
    station,offset,height
    0,-20,0
    0,20,0
    20,-5,0
    20,20,0
    30,-5,0
    30,5,0
    """
  Job {
    section: parser.parse("center height along(0: 1, 30: 4); lane out 3; slope down at 2h:1v"),
    survey: survey_file.read(ground),
  }
}

fn reason(outcome: Outcome) -> Text {
  if outcome is :reason(text) { text } else { "none" }
}

fn off_survey(offset: Str) -> Text {
  "line 1: the slope leaves the survey at offset {offset} before it meets the ground"
}

test "a result has both stakes, and the areas of both sides" {
  :result(stakes) = job().outcome_at(0) else panic("station 0 has a result")
  expect stakes.left?.stake == point(-5, 0) and stakes.right?.stake == point(5, 0)
  expect areas.text(stakes.areas().fill) == "8.000"
}

test "a reason names each side that has no stake, and doesn't stop the other locations" {
  expect job().rows([-1, 20, 0, 30]).map(row => reason(row.outcome)) == [
    "before the first surveyed profile",
    "left: {off_survey("-5.000")}",
    "none",
    "left: {off_survey("-5.000")} | right: {off_survey("5.000")}",
  ]
}

test "a reason that both sides share is given once" {
  refusing = Job { ..job(), section: parser.parse(`center height 0; refuse "no"`) }
  expect reason(refusing.outcome_at(0)) == "both sides: line 1: no"
}

test "the good side can be asked for alone" {
  :result(stakes) = Job { ..job(), only: :right }.outcome_at(20) else panic("the right is good")
  expect stakes.left is none and stakes.right?.stake == point(9, 0)
  expect areas.text(stakes.areas().fill) == "18.000"
}
