// Gives each location a result or a reason.
import ./areas { Areas }
import ./ground { Profile, is_on_ground }
import ./numbers { NonNegative, Number }
import ./reasons { Halt }
import ./section { Section, Side }
import ./stake { Staked }
import ./survey { Source, Survey, Terrain }

// If `only` names a side, the other is left out.
pub data Job {
  section: Section,
  survey: Survey,
  max_gap: Number? = none,
  only: Side? = none,
  setback: NonNegative = 0,
}

pub data Row { station: Number, outcome: Outcome }
pub type Outcome = result(Stakes) | reason(Text)

// A side is none only if it wasn't asked for.
pub data Stakes { source: Source, left: Staked?, right: Staked? }

pub fn Stakes.areas(self) -> Areas {
  claim result.cut == (@left?.areas.cut else 0) + (@right?.areas.cut else 0)
  claim result.fill == (@left?.areas.fill else 0) + (@right?.areas.fill else 0)

  (@left?.areas else Areas {}).plus(@right?.areas else Areas {})
}

pub fn Job.row(self, station: Number) -> Row {
  // Every location gets its own row, whatever goes wrong at it.
  claim terminates
  claim succeeds
  claim result.station == station

  // A result's stakes are on the survey's ground at that station, each on its own side.
  claim if result.outcome is :result(stakes) { @is_on_survey(station, stakes) }

  // A result is what the section gave there, and a reason is only given if there's none.
  claim @is_outcome(station, result.outcome)

  Row { station, outcome: @outcome_at(station) }
}

fn Job.outcome_at(self, station: Number) -> Outcome {
  terrain = @survey.terrain_at(station, @max_gap) catch e { return :reason(e.message) }
  match (@side_outcome(station, :left, terrain), @side_outcome(station, :right, terrain)) {
    (:done(left), :done(right)) => :result(Stakes { source: terrain.source, left, right })
    (:halted(left), :done(_)) => :reason("left: {left}")
    (:done(_), :halted(right)) => :reason("right: {right}")
    (:halted(left), :halted(right)) if left == right => :reason("both sides: {left}")
    (:halted(left), :halted(right)) => :reason("left: {left} | right: {right}")
  }
}

// A side that wasn't asked for is done, with no stake.
type SideOutcome = done(Staked?) | halted(Text)

fn Job.side_outcome(self, station: Number, side: Side, terrain: Terrain) -> SideOutcome {
  if @only is some(wanted) and wanted != side { return :done(none) }

  staked = stake.stake_side(@section, station, side, terrain.profile, @setback) catch Halt(halt) {
    return :halted(halt.reason)
  }

  :done(staked)
}

// A result with a setback is the result without one, with each stake just that much further out.
pub proof fn setback_only_moves_stakes(job: Job, station: Number) {
  claim if job.outcome_at(station) returns :result(moved)
      and job.without_setback().outcome_at(station) returns unmoved {
    unmoved is :result(plain)
      and is_moved(plain.left, moved.left, -job.setback.units)
      and is_moved(plain.right, moved.right, job.setback.units)
  }
}

spec fn Job.without_setback(self) -> Job { Job { ..self, setback: 0 } }

spec fn is_moved(plain: Staked?, moved: Staked?, shift: Int) -> Bool {
  edge = plain else return moved is none
  moved is some(staked)
    and staked.stake.offset == edge.stake.offset + shift
    and staked.areas == edge.areas
    and staked.branch == edge.branch
    and staked.undone == edge.undone
}

pub spec fn Job.is_on_survey(self, station: Number, stakes: Stakes) -> Bool {
  any terrain: Terrain {
    @survey.has_terrain(station, @max_gap, terrain)
      and stakes.source == terrain.source
      and (stakes.left is none) == (@only == :right)
      and (stakes.right is none) == (@only == :left)
      and (if stakes.left is some(left) {
        left.stake.offset <= 0 and is_on_ground(terrain.profile, left.stake)
      })
      and (if stakes.right is some(right) {
        right.stake.offset >= 0 and is_on_ground(terrain.profile, right.stake)
      })
  }
}

pub spec fn Job.is_outcome(self, station: Number, outcome: Outcome) -> Bool {
  if @survey.terrain_at(station, @max_gap) returns terrain {
    match outcome {
      :result(stakes) => @is_side(station, :left, terrain.profile, stakes.left)
        and @is_side(station, :right, terrain.profile, stakes.right)
      :reason(_) =>
        @halts(station, :left, terrain.profile) or @halts(station, :right, terrain.profile)
    }
  } else {
    outcome is :reason(_)
  }
}

// The stake, the areas and the branch all come from one run of the section on that side.
spec fn Job.is_side(self, station: Number, side: Side, ground: Profile, given: Staked?) -> Bool {
  if @only is some(wanted) and wanted != side { return given is none }
  if stake.stake_side(@section, station, side, ground, @setback) returns staked {
    given == staked
  } else {
    false
  }
}

spec fn Job.halts(self, station: Number, side: Side, ground: Profile) -> Bool {
  (@only is none or @only == side)
    and stake.stake_side(@section, station, side, ground, @setback) fails Halt
}
