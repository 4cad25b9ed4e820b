// Gives each location a result or a reason.
import ./areas { Areas }
import ./ground { is_on_ground }
import ./numbers { Number }
import ./runner { Halt, Staked }
import ./section { Section, Side }
import ./survey { Source, Survey, Terrain }

// If `only` names a side, the other is left out.
pub data Job { section: Section, survey: Survey, max_gap: Number? = none, only: Side? = none }

pub data Row { station: Number, outcome: Outcome }
pub type Outcome = result(Stakes) | reason(Text)

// A side is none only if it wasn't asked for.
pub data Stakes { source: Source, left: Staked?, right: Staked? }

pub fn Stakes.areas(self) -> Areas {
  (@left?.areas else Areas {}).plus(@right?.areas else Areas {})
}

pub fn Job.rows(self, stations: [Number]) -> List<Row> {
  // Every location gets its own row, whatever goes wrong at it or at any other.
  claim terminates
  claim succeeds
  claim result.size == stations.size
  claim every i, row in result { row.station == stations[i] }

  stations.map(station => Row { station, outcome: @outcome_at(station) })
}

fn Job.outcome_at(self, station: Number) -> Outcome {
  terrain = @survey.terrain_at(station, @max_gap) catch e { return :reason(e.message) }
  @outcome_on(station, terrain)
}

fn Job.outcome_on(self, station: Number, terrain: Terrain) -> Outcome {
  // A result has a stake on the ground for each side that was asked for.
  claim if result is :result(stakes) {
    (@only == :right or stakes.left is not none)
      and (@only == :left or stakes.right is not none)
      and (if stakes.left is some(left) { is_on_ground(terrain.profile, left.stake) })
      and (if stakes.right is some(right) { is_on_ground(terrain.profile, right.stake) })
  }

  match (@attempt(station, :left, terrain), @attempt(station, :right, terrain)) {
    (:done(left), :done(right)) => :result(Stakes { source: terrain.source, left, right })
    (:halted(left), :done(_)) => :reason("left: {left}")
    (:done(_), :halted(right)) => :reason("right: {right}")
    (:halted(left), :halted(right)) if left == right => :reason("both sides: {left}")
    (:halted(left), :halted(right)) => :reason("left: {left} | right: {right}")
  }
}

type Attempt = done(Staked?) | halted(Text)

fn Job.attempt(self, station: Number, side: Side, terrain: Terrain) -> Attempt {
  if @only is some(wanted) and wanted != side { return :done(none) }

  staked = runner.stake_side(@section, station, side, terrain.profile) catch Halt(halt) {
    return :halted(halt.reason)
  }

  :done(staked)
}
