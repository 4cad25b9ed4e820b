part of meeting

// The ground is on this side of the ray where the ray first comes over the segment from a to b.
spec fn enters_on(ray: Ray, a: Point, b: Point, side: Int) -> Bool {
  (side == 1 or side == -1)
    and a.offset < b.offset
    and ray.start.offset <= b.offset
    and gap(a, b, ray, max(a.offset, ray.start.offset)) * side > 0
}

spec fn is_ahead_on(ray: Ray, point: Point, side: Int) -> Bool {
  ray.start.offset <= point.offset and ray.lead(point) * side > 0
}

// `share` is `size * before / whole`, rounded to the nearest.
spec fn is_share(before: Int, whole: Int, size: Int, share: Int) -> Bool {
  0 < before <= whole and -whole <= 2 * (share * whole - before * size) <= whole
}

// The gap anywhere is a weighted sum of the leads at the segment's two ends.
proof fn gap_from_leads(a: Point, b: Point, ray: Ray, offset: Int) {
  claim gap(a, b, ray, offset)
    == ray.lead(a) * (b.offset - offset) + ray.lead(b) * (offset - a.offset)
}

proof fn gap_at_start(a: Point, b: Point, ray: Ray) {
  claim gap(a, b, ray, ray.start.offset).sign() == ground_side(a, b, ray.start)
}

proof fn gap_at_ends(a: Point, b: Point, ray: Ray, side: Int) {
  require a.offset < b.offset, side == 1 or side == -1
  claim if ray.lead(a) * side > 0 { gap(a, b, ray, a.offset) * side > 0 }
}

// A straight line that's positive at `from` and at b is positive between them.
proof fn positive_between(at_a: Int, at_b: Int, a: Int, b: Int, from: Int, x: Int) {
  require a <= from <= x <= b, a < b, at_b > 0, at_a * (b - from) + at_b * (from - a) > 0
  claim at_a * (b - x) + at_b * (x - a) > 0
}

proof fn clear_at(ray: Ray, a: Point, b: Point, side: Int, offset: Int) {
  require enters_on(ray, a, b, side), ray.lead(b) * side > 0
  claim if max(a.offset, ray.start.offset) <= offset <= b.offset {
    gap(a, b, ray, offset) * side > 0
  }

  from = max(a.offset, ray.start.offset)
  if from <= offset <= b.offset {
    // This is why the search only has to look at the ground's own points.
    gap_from_leads(a, b, ray, offset)
    if side == 1 {
      positive_between(ray.lead(a), ray.lead(b), a.offset, b.offset, from, offset)
    } else {
      positive_between(-ray.lead(a), -ray.lead(b), a.offset, b.offset, from, offset)
    }
  }
}

proof fn stays_clear(ray: Ray, a: Point, b: Point, side: Int) {
  require enters_on(ray, a, b, side), ray.lead(b) * side > 0
  claim keeps_side_of(a, b, ray, b.offset + 1, side)

  prove every offset in max(a.offset, ray.start.offset)..b.offset + 1 {
    gap(a, b, ray, offset) * side > 0
  } by {
    clear_at(ray, a, b, side, offset)
  }
}

proof fn starts_clear(ray: Ray, a: Point, b: Point, side: Int) {
  require enters_on(ray, a, b, side), ray.lead(b) * side <= 0
  claim ray.lead(a) * side > 0

  from = max(a.offset, ray.start.offset)
  mul_nonnegative(-ray.lead(b) * side, from - a.offset)
  if ray.lead(a) * side <= 0 { mul_nonnegative(-ray.lead(a) * side, b.offset - from) }
}

// Rounding x and y each by half at most changes `y * run - x * rise` by no more than the slack.
proof fn rounding_is_small(whole: Int, run: Int, rise: Int, x_error: Int, y_error: Int, miss: Int) {
  require whole > 0, run > 0, -whole <= 2 * x_error <= whole, -whole <= 2 * y_error <= whole
  require miss * whole == y_error * run - x_error * rise
  claim -(run + max(rise, -rise)) <= 2 * miss <= run + max(rise, -rise)
}

proof fn crossing_is_on_both(ray: Ray, a: Point, b: Point, before: Int, whole: Int, point: Point) {
  require a.offset < b.offset, a.offset <= point.offset <= b.offset
  require is_share(before, whole, b.offset - a.offset, point.offset - a.offset)
  require is_share(before, whole, b.height - a.height, point.height - a.height)
  require ray.lead(a) == before and ray.lead(b) == before - whole
    or ray.lead(a) == -before and ray.lead(b) == whole - before
  claim is_on_segment(a, b, point), is_on_ray(ray, point)

  width = b.offset - a.offset
  climb = b.height - a.height
  x_error = (point.offset - a.offset) * whole - before * width
  y_error = (point.height - a.height) * whole - before * climb
  miss = (point.height - a.height) * width - (point.offset - a.offset) * climb
  rounding_is_small(whole, width, climb, x_error, y_error, miss)
  rounding_is_small(whole, ray.gradient.run, ray.gradient.rise, x_error, y_error, ray.lead(point))
}

proof fn gap_falls(ray: Ray, a: Point, b: Point, side: Int, before: Int, whole: Int, offset: Int) {
  require side == 1 or side == -1,
    ray.lead(a) * side == before,
    ray.lead(b) * side == before - whole
  claim gap(a, b, ray, offset) * side
    == before * (b.offset - a.offset) - whole * (offset - a.offset)
}

proof fn crossing_is_first(
  ray: Ray,
  a: Point,
  b: Point,
  side: Int,
  before: Int,
  whole: Int,
  at: Int,
) {
  require enters_on(ray, a, b, side), a.offset <= at <= b.offset
  require ray.lead(a) * side == before, ray.lead(b) * side == before - whole
  require is_share(before, whole, b.offset - a.offset, at - a.offset)
  claim at >= ray.start.offset
  claim keeps_side_of(a, b, ray, at, side)
  claim closes_near(a, b, ray, at)

  from = max(a.offset, ray.start.offset)
  gap_falls(ray, a, b, side, before, whole, from)
  prove every offset in from..at { gap(a, b, ray, offset) * side > 0 } by {
    gap_falls(ray, a, b, side, before, whole, offset)
  }

  prove gap(a, b, ray, min(at + 1, b.offset)) * side <= 0 by {
    gap_falls(ray, a, b, side, before, whole, min(at + 1, b.offset))
  }
}
