// What several files of tests share.
import ./ground { Point, Profile }
import ./numbers { NonNegative, Number }
import ./parser
import ./section { Side }
import ./stake { Staked }

// These two let a test write positions in whole units and not in millionths.
pub fn point(offset: Number, height: Number) -> Point {
  Point { offset: offset.units, height: height.units }
}

pub fn profile(points: [(Number, Number)]) -> Profile {
  Profile { points: points.map(((offset, height)) => point(offset, height)) }
}

// Parses a section, and stakes one side with it.
pub fn stake_of(
  source: Str,
  ground: Profile,
  side: Side = :right,
  station: Number = 0,
  setback: NonNegative = 0,
) -> Staked {
  stake.stake_side(parser.parse(source), station, side, ground, setback)
}

// How the models write a branch. It must share no code with `Branch.text`, which it checks.
pub fn model_branch(labels: [Text]) -> Text {
  if labels.is_empty() { return "none" }
  labels
    .chunks_by(label => copy label)
    .map(same => if same.size == 1 { copy same[0] } else { "{same[0]} x{same.size}" })
    .join("; ")
}
