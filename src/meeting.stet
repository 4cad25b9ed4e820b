// Finds where a straight slope first meets the ground. Every decision here is made in exact
// arithmetic, and only the answer is rounded.
import ./ground { Point, Profile, is_on_ground, is_on_segment }
import ./numbers { Length }

part proofs/meeting

// A line that goes up by `rise` for each `run` that it goes to the right.
pub data Gradient { run: Length, rise: Length } where run > 0

// A line that starts at a point and heads right.
pub data Ray { start: Point, gradient: Gradient }

// A touch is a meeting. The search ends with the segment of ground that goes past `reach`, so a
// meeting that's further out than that offset may not be found. `likely_segment` is a guess at the
// segment that the ray starts over.
pub fn first_meeting(
  ground: Profile,
  ray: Ray,
  reach: Length,
  likely_segment: Int? = none,
) -> Point? {
  require ground.covers(ray.start.offset)
  claim never panics

  // The meeting is real, and nothing comes before it.
  claim if result is some(point) {
    point.offset >= ray.start.offset and is_on_ground(ground, point) and is_on_ray(ray, point)
  }

  claim if result is some(point) { meets_near(ground, ray, point.offset) }
  claim if result is some(point) { is_clear_before(ground, ray, point.offset) }

  // No meeting within reach is missed.
  claim if result is none { is_clear_before(ground, ray, reach + 1) }

  points = ground.points
  first = ground.segment_at(ray.start.offset, likely_segment)
  side = ground_side(points[first - 1], points[first], ray.start)
  proof gap_at_start(points[first - 1], points[first], ray)
  if side == 0 { return ray.start }

  // Both lines are straight between the ground's points, so only those points need a look.
  for i in first..points.size {
    invariant every done in 1..i {
      keeps_side_of(points[done - 1], points[done], ray, points[done].offset + 1, side)
    }

    invariant i == first or is_ahead_on(ray, points[i - 1], side)

    a = points[i - 1]
    b = points[i]
    proof gap_at_ends(a, b, ray, side)
    if ray.lead(b) * side <= 0 {
      point = crossing(ray, a, b, side)
      prove every later in i + 1..points.size { points[later - 1].offset >= point.offset }
      return point
    }

    proof stays_clear(ray, a, b, side)
    if b.offset > reach {
      prove every later in i + 1..points.size { points[later - 1].offset > reach }
      return none
    }
  }

  none
}

// Returns 1 if the line through a and b is above the point, -1 if it's below, and 0 if it's on it.
fn ground_side(a: Point, b: Point, point: Point) -> Int {
  Int(
    (
      i128(a.height - point.height) * (b.offset - a.offset)
        + i128(b.height - a.height) * (point.offset - a.offset)
    ).sign()
  )
}

// Returns how far the point is above the ray's line, times the ray's run.
fn Ray.lead(self, point: Point) -> i128 {
  i128(point.height - @start.height) * @gradient.run
    - i128(point.offset - @start.offset) * @gradient.rise
}

// Returns where the ray's line crosses from a to b. It has a on one side, and b on it or beyond.
fn crossing(ray: Ray, a: Point, b: Point, side: Int) -> Point {
  proved require enters_on(ray, a, b, side), ray.lead(b) * side <= 0
  claim result.offset >= ray.start.offset
  claim is_on_segment(a, b, result)
  claim is_on_ray(ray, result)
  claim closes_near(a, b, ray, result.offset)
  claim keeps_side_of(a, b, ray, result.offset, side)

  proof starts_clear(ray, a, b, side)
  before = ray.lead(a).abs()
  whole = before + ray.lead(b).abs()
  across = numbers.divide(before * (b.offset - a.offset), whole)
  up = numbers.divide(before * (b.height - a.height), whole)
  point = Point { offset: Int(a.offset + across), height: Int(a.height + up) }
  proof crossing_is_on_both(ray, a, b, before, whole, point)
  proof crossing_is_first(ray, a, b, side, before, whole, point.offset)
  point
}

// The height of the line through a and b, less the ray's height, at an offset. It's multiplied by
// the two runs, so that it's a whole number.
pub spec fn gap(a: Point, b: Point, ray: Ray, offset: Int) -> Int {
  opaque
  width = b.offset - a.offset
  ground_height = a.height * width + (b.height - a.height) * (offset - a.offset)
  ray_height = ray.start.height * ray.gradient.run + ray.gradient.rise * (offset - ray.start.offset)
  ground_height * ray.gradient.run - ray_height * width
}

// From its start until just before `end`, the ray is strictly below the ground or strictly above.
pub spec fn is_clear_before(ground: Profile, ray: Ray, end: Int) -> Bool {
  keeps_side(ground, ray, end, 1) or keeps_side(ground, ray, end, -1)
}

pub spec fn keeps_side(ground: Profile, ray: Ray, end: Int, side: Int) -> Bool {
  every i in 1..ground.points.size {
    keeps_side_of(ground.points[i - 1], ground.points[i], ray, end, side)
  }
}

pub spec fn keeps_side_of(a: Point, b: Point, ray: Ray, end: Int, side: Int) -> Bool {
  every offset: Int {
    if ray.start.offset <= offset < end and a.offset <= offset <= b.offset {
      gap(a, b, ray, offset) * side > 0
    }
  }
}

// The gap closes, or changes its sign, within a millionth of the offset.
pub spec fn meets_near(ground: Profile, ray: Ray, offset: Int) -> Bool {
  any i in 1..ground.points.size {
    closes_near(ground.points[i - 1], ground.points[i], ray, offset)
  }
}

spec fn closes_near(a: Point, b: Point, ray: Ray, offset: Int) -> Bool {
  here = gap(a, b, ray, offset)
  before = gap(a, b, ray, max(offset - 1, a.offset))
  after = gap(a, b, ray, min(offset + 1, b.offset))
  a.offset <= offset <= b.offset and (here == 0 or before <= 0 <= after or after <= 0 <= before)
}

// The ray's line passes within half a millionth of the point, each way.
pub spec fn is_on_ray(ray: Ray, point: Point) -> Bool {
  run = ray.gradient.run
  rise = ray.gradient.rise
  miss = (point.height - ray.start.height) * run - (point.offset - ray.start.offset) * rise
  slack = run + max(rise, -rise)
  -slack <= 2 * miss <= slack
}
