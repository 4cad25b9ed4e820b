// Helpers that let tests write positions in whole units and not in millionths.
import ./ground { Point, Profile }
import ./numbers { Number }

pub fn point(offset: Number, height: Number) -> Point {
  Point { offset: offset.units, height: height.units }
}

pub fn profile(points: [(Number, Number)]) -> Profile {
  Profile { points: points.map(((offset, height)) => point(offset, height)) }
}
