// Checks generated attempts, rights of way and setbacks against a model that's written from their
// rules. The road is above level ground, and every corner is at a whole offset and height.
import ./areas
import ./helpers { model_branch, profile, stake_of }
import ./numbers
import ./reasons { Halt }
import ./section { Side }

const survey_edge = 9

type Small = Int where 1 <= it <= 3
type RightOfWay = Int where 0 <= it <= survey_edge + 1
type Steps = List<Step> where it.size <= 3
type Attempts = List<Attempt> where 1 <= it.size <= 3

// Few attempts would fit unless some were given a last slope.
data Attempt { steps: Steps, last_slope: Small? }

type Step =
  | lane
  | widen
  | curb
  | slope(Small)
  | wall_up
  | right_of_way(RightOfWay)
  | refuse
  | divide_by_zero
  | twice(Steps)
  | first_fit(Attempts, Steps?)

fn Attempt.body(self) -> List<Step> {
  var steps: List<Step> = copy @steps
  if @last_slope is some(run) { steps.push(:slope(run)) }
  steps
}

// Deeper blocks are left empty, which keeps a run within the limit on steps.
const max_nesting = 3

fn source_of(steps: [Step], nesting: Int) -> Text {
  if nesting >= max_nesting { return "" }
  steps.map(step => step_source(step, nesting)).join("; ")
}

fn step_source(step: Step, nesting: Int) -> Text {
  match step {
    :lane => "lane out width"
    :widen => "set width = width + 1"
    :curb => "curb up 1"
    :slope(run) => "slope down at {run}h:1v"
    :wall_up => "wall up until ground"
    :right_of_way(right_of_way) => "right of way {right_of_way}"
    :refuse => `refuse "no"`
    :divide_by_zero => "lane out 1 / 0"
    :twice(body) => {
      count = "count{nesting}"
      pass = "set {count} = {count} + 1; {source_of(body, nesting + 1)}"
      "set {count} = 0; while {count} < 2 as pass \{ {pass} }"
    }
    :first_fit(attempts, fallback) => {
      var blocks = attempts.map(attempt => "try \{ {source_of(attempt.body(), nesting + 1)} }")
      if fallback is some(body) { blocks.push("\{ {source_of(body, nesting + 1)} }") }
      blocks.join(" else ")
    }
  }
}

data Stop { reason: Text, is_mistake: Bool = false }

data Model {
  sign: Int,
  distance: Int = 0,
  height: Int = 2,
  width: Int = 1,
  fill: F64 = 0.0,
  rights_of_way: List<Int> = [],
  labels: List<Text> = [],
  undone: List<Text> = [],
}

fn Model.offset(self, distance: Int) -> Text { "{distance * @sign}.000" }

fn Model.reach(self, kind: Str, across: Int) -> Int {
  end = @distance + across
  if @rights_of_way.min() is some(nearest) and end > nearest and not (survey_edge < nearest) {
    fail Stop { reason: "the {kind} crosses the right of way at offset {@offset(nearest)}" }
  }

  if end > survey_edge {
    ending = if kind == "slope" { " before it meets the ground" } else { "" }
    fail Stop { reason: "the {kind} leaves the survey at offset {@offset(survey_edge)}{ending}" }
  }

  end
}

fn Model.draw(edit self, kind: Str, across: Int, height: Int) {
  end = @reach(kind, across)
  @fill += F64(across * (@height + height)) / 2.0
  @distance = end
  @height = height
}

fn Model.follow(edit self, steps: [Step], nesting: Int) {
  if nesting >= max_nesting { return }

  for step in steps {
    match step {
      :lane => @draw("lane", @width, @height)
      :widen => @width += 1
      :curb => @height += 1
      :slope(run) => @draw("slope", run * @height, 0)
      :wall_up => if @height > 0 { fail Stop { reason: "the wall heads away from the ground" } }
      :right_of_way(right_of_way) if right_of_way < @distance => fail Stop {
        reason: "the section is already past the right of way at offset {@offset(right_of_way)}",
      }
      :right_of_way(right_of_way) => @rights_of_way.push(right_of_way)
      :refuse => fail Stop { reason: "no" }
      :divide_by_zero => fail Stop { reason: "division by zero", is_mistake: true }
      :twice(body) => for _ in 0..2 { @enter("pass", body, nesting) }
      :first_fit(attempts, fallback) => @first_fit(attempts, fallback, nesting)
    }
  }
}

fn Model.enter(edit self, label: Str, body: [Step], nesting: Int) {
  @labels.push(label)
  @follow(body, nesting + 1)
}

fn Model.first_fit(edit self, attempts: [Attempt], fallback: Steps?, nesting: Int) {
  var reason = ""
  for i, attempt in attempts {
    before = copy self
    label = "try {i + 1}"
    reason = {
      @enter(label, attempt.body(), nesting)
      if @height == 0 { return }
      "the attempt ends {@height}.000 above the ground"
    } catch Stop(stop) {
      if stop.is_mistake { fail stop }
      stop.reason
    }

    self = before
    @undone.push("{label}: line 1: {reason}")
  }

  @enter("fallback", fallback else fail Stop { reason }, nesting)
}

fn modeled(steps: [Step], side: Side, setback: Int = 0) -> List<Text> {
  var model = Model { sign: if side is :left { -1 } else { 1 } }
  model.follow(steps, 0) catch Stop(stop) { return ["line 1: {stop.reason}"] }
  stake = model.reach("setback", setback) catch Stop(stop) { return [stop.reason] }
  [model.offset(stake), model.fill.to_fixed(3), model_branch(model.labels)] + model.undone
}

fn actual(steps: [Step], side: Side, setback: Size = 0) -> List<Text> {
  opening = "let width = 1; let count0 = 0; let count1 = 0; let count2 = 0; center height 2"
  source = "{opening}; {source_of(steps, 0)}; wall down until ground"
  ground = profile([(-numbers.Number(survey_edge), 0), (numbers.Number(survey_edge), 0)])
  staked = stake_of(source, ground, side, setback: numbers.Number(setback)) catch Halt(halt) {
    return [halt.reason]
  }

  [numbers.rounded_text(staked.stake.offset), areas.text(staked.areas.fill), staked.branch.text()]
    + staked.undone.map(undone => "{undone.label}: {undone.reason}")
}

test "any statements match the model" (steps: Steps, side: Side) {
  expect actual(steps, side) == modeled(steps, side)
}

// The last lane shows the variable and the right of way that the `try` left.
test "a `try` and what follows it match the model" (
  right_of_way: RightOfWay,
  attempts: Attempts,
  fallback: Steps,
  side: Side,
) {
  steps: List<Step> = [
    :right_of_way(each(right_of_way, survey_edge + 1)),
    :first_fit(attempts, each(none, fallback, [])),
    :lane,
  ]
  expect actual(steps, side) == modeled(steps, side)
}

// A right of way may be in an attempt that's kept, in one that's undone, or after the last piece.
test "a setback after a `try` matches the model" (
  attempts: Attempts,
  fallback: Steps,
  right_of_way: RightOfWay,
  side: Side,
) {
  steps: List<Step> = [
    :first_fit(attempts, fallback),
    :right_of_way(each(right_of_way, survey_edge + 1)),
  ]
  for setback in 1..=survey_edge + 1 {
    expect actual(steps, side, setback) == modeled(steps, side, setback)
  }
}
