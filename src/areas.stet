// Measures the earth to be cut and filled between a section's outline and the ground.
import ./ground { Point, Profile }
import ./numbers

// In square millionths.
pub data Areas { cut: i128 = 0, fill: i128 = 0 }

pub fn Areas.plus(self, other: Areas) -> Areas {
  Areas { cut: @cut + other.cut, fill: @fill + other.fill }
}

// The outline is within the survey, and each of its points is to the right of the last or plumb
// with it.
pub fn between(ground: Profile, outline: [Point]) -> Areas {
  claim result.cut >= 0 and result.fill >= 0

  var total = Areas {}
  for i in 1..outline.size {
    if outline[i - 1].offset < outline[i].offset {
      total = total.plus(along_piece(ground, outline[i - 1], outline[i]))
    }
  }

  total
}

// Splits a straight piece into strips at each bend in the ground.
fn along_piece(ground: Profile, start: Point, end: Point) -> Areas {
  require start.offset < end.offset, ground.covers(start.offset), ground.covers(end.offset)
  claim result.cut >= 0 and result.fill >= 0

  var total = Areas {}, from = start.offset
  var from_depth = ground.point_at(from).height - start.height
  for bend in ground.points[ground.segment_at(start.offset)..] {
    to = min(bend.offset, end.offset)
    height = numbers.interpolate(start.offset, start.height, end.offset, end.height, to)
    to_depth = ground.point_at(to).height - height
    total = total.plus(strip(to - from, from_depth, to_depth))
    if to == end.offset { break }

    from = to
    from_depth = to_depth
  }

  total
}

// A strip's depth below the ground changes evenly across it, and is negative in fill.
fn strip(width: Int, first_depth: Int, last_depth: Int) -> Areas {
  require width >= 0
  claim result.cut >= 0 and result.fill >= 0
  claim -2 <= 2 * (result.cut - result.fill) - width * (first_depth + last_depth) <= 2

  deep = i128(max(first_depth, last_depth))
  shallow = i128(min(first_depth, last_depth))
  if shallow >= 0 {
    return Areas { cut: numbers.divide((deep + shallow) * width, 2) }
  }

  if deep <= 0 {
    return Areas { fill: numbers.divide(-(deep + shallow) * width, 2) }
  }

  // The outline crosses the ground, which leaves a triangle on each side of it.
  divisor = 2 * (deep - shallow)
  cut = numbers.divide(deep * deep * width, divisor)
  fill = numbers.divide(shallow * shallow * width, divisor)
  Areas { cut, fill }
}

// Formats an area in square units, with three decimal places.
pub fn text(area: i128) -> Text {
  require area >= 0

  thousandths = Int(numbers.divide(area, 1_000_000_000))
  "{thousandths / 1000}.{(thousandths % 1000).zero_pad(3)}"
}
