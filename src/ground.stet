// The ground across the road at one station.
import ./numbers { Length }

// Offsets are measured from the center line, and are negative on the left.
pub data Point { offset: Length, height: Length }

// The ground runs straight from each point to the next, and is unknown beyond the two ends.
pub data Profile { points: List<Point> }
  where points.size >= 2, every i in 1..points.size { points[i - 1].offset < points[i].offset }

pub fn Profile.left_edge(self) -> Length { @points[0].offset }
pub fn Profile.right_edge(self) -> Length { @points[@points.size - 1].offset }
pub fn Profile.covers(self, offset: Int) -> Bool { @left_edge() <= offset <= @right_edge() }

// Segment i of the ground runs from point i - 1 to point i. Returns the first that includes the
// offset, with no search if `likely_segment` is a right guess at it.
pub fn Profile.segment_at(self, offset: Length, likely_segment: Int? = none) -> Int {
  require @covers(offset)
  claim 1 <= result < @points.size
  claim @points[result - 1].offset <= offset <= @points[result].offset
  claim result == 1 or @points[result - 1].offset < offset

  if likely_segment is some(i)
      and 1 <= i < @points.size
      and @points[i - 1].offset < offset <= @points[i].offset {
    return i
  }

  max(@points.partition_point(point => point.offset < offset), 1)
}

pub fn Profile.point_at(self, offset: Length, likely_segment: Int? = none) -> Point {
  require @covers(offset)
  claim result.offset == offset and is_on_ground(self, result)
  claim result.height == @height_at(offset)

  segment = @segment_at(offset, likely_segment)
  a = @points[segment - 1]
  b = @points[segment]
  height = numbers.interpolate(a.offset, a.height, b.offset, b.height, offset)
  Point { offset, height }
}

// Swaps left and right, so that code which works rightward can do the left side too.
pub fn Profile.mirrored(self) -> Profile {
  claim result.points.size == @points.size
  claim every i, point in result.points {
    point.offset == -@points[@points.size - 1 - i].offset
      and point.height == @points[@points.size - 1 - i].height
  }

  Profile { points: @points.reversed().map(point => Point { ..point, offset: -point.offset }) }
}

// The ground's height to the nearest millionth, at an offset that the profile covers.
pub spec fn Profile.height_at(self, offset: Int) -> Int {
  opaque

  claim every i in 1..@points.size {
    if @points[i - 1].offset <= offset <= @points[i].offset {
      result == height_between(@points[i - 1], @points[i], offset)
    }
  }

  next = max(@points.find_where(point => point.offset >= offset) else 1, 1)
  prove every i in 1..@points.size {
    if @points[i - 1].offset <= offset <= @points[i].offset {
      i == next or i == next + 1 and offset == @points[next].offset
    }
  }

  height_between(@points[next - 1], @points[next], offset)
}

pub spec fn height_between(a: Point, b: Point, offset: Int) -> Int {
  numbers.on_line(a.offset, a.height, b.offset, b.height, offset)
}

// The point is within the survey, and on the ground but for rounding.
pub spec fn is_on_ground(ground: Profile, point: Point) -> Bool {
  any i in 1..ground.points.size { is_on_segment(ground.points[i - 1], ground.points[i], point) }
}

// The point is between a and b, and their line passes within half a millionth of it each way.
pub spec fn is_on_segment(a: Point, b: Point, point: Point) -> Bool {
  width = b.offset - a.offset
  climb = b.height - a.height
  miss = (point.height - a.height) * width - (point.offset - a.offset) * climb
  slack = width + max(climb, -climb)
  a.offset <= point.offset <= b.offset and -slack <= 2 * miss <= slack
}
