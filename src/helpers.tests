// What several files of tests share.
import ./areas
import ./ground { Point, Profile }
import ./numbers { NonNegative, Number }
import ./parser
import ./reasons { Halt }
import ./section { Side }
import ./stake { Staked }

// These two let a test write positions in whole units and not in millionths.
pub fn point(offset: Number, height: Number) -> Point {
  Point { offset: offset.units, height: height.units }
}

pub fn profile(points: [(Number, Number)]) -> Profile {
  Profile { points: points.map(((offset, height)) => point(offset, height)) }
}

// Parses a section, and stakes one side with it.
pub fn stake_of(
  source: Str,
  ground: Profile,
  side: Side = :right,
  station: Number = 0,
  setback: NonNegative = 0,
) -> Staked {
  stake.stake_side(parser.parse(source), station, side, ground, setback)
}

pub fn flat() -> Profile { profile([(-40, 100), (50, 100)]) }
pub fn hillside() -> Profile { profile([(-40, 90), (40, 110)]) }

// Returns the stake and the areas as they're printed, or else the reason.
pub fn outcome(source: Str, ground: Profile, side: Side = :right, station: Number = 0) -> Text {
  staked = stake_of(source, ground, side, station) catch Halt(e) { return e.reason }
  offset = numbers.rounded_text(staked.stake.offset)
  height = numbers.rounded_text(staked.stake.height)
  "{offset} {height} cut {areas.text(staked.areas.cut)} fill {areas.text(staked.areas.fill)}"
}

// Runs the pieces from 2 above level ground.
pub fn from_above(pieces: Str) -> Text { outcome("center height 102; {pieces}", flat()) }

pub fn branch_of(source: Str, ground: Profile, side: Side = :right) -> Text {
  stake_of(source, ground, side).branch.text()
}

// The reason for a piece on line 1 that crosses the right of way.
pub fn crossing(kind: Str, offset: Str) -> Text {
  "line 1: the {kind} crosses the right of way at offset {offset}"
}

// How the models write a branch. It must share no code with `Branch.text`, which it checks.
pub fn model_branch(labels: [Text]) -> Text {
  if labels.is_empty() { return "none" }
  labels
    .chunks_by(label => copy label)
    .map(same => if same.size == 1 { copy same[0] } else { "{same[0]} x{same.size}" })
    .join("; ")
}
