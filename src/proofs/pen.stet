part of pen

// The line through a and b is on this side of the ray, so its rounded height is too, or nearly.
proof fn rounding_keeps_side(a: Point, b: Point, ray: Ray, point: Point, side: Int) {
  require a.offset < b.offset, side == 1 or side == -1
  require meeting.gap(a, b, ray, point.offset) * side > 0
  require point.height == ground.height_between(a, b, point.offset)
  claim 2 * side * above(ray, point) > -ray.gradient.run

  width = b.offset - a.offset
  run = ray.gradient.run
  error = (point.height - a.height) * width - (b.height - a.height) * (point.offset - a.offset)
  gap = meeting.gap(a, b, ray, point.offset)

  // The rounded point misses the ray by the exact gap and the rounding error.
  prove above(ray, point) * width == error * run + gap
  if side == 1 {
    small_error(width, run, error, gap, above(ray, point))
  } else {
    small_error(width, run, -error, -gap, -above(ray, point))
  }
}

proof fn small_error(width: Int, run: Int, error: Int, gap: Int, lead: Int) {
  require width > 0, run > 0, gap > 0, 2 * error >= -width, lead * width == error * run + gap
  claim 2 * lead > -run
}

// How far the point is above the ray's line, times the ray's run.
spec fn above(ray: Ray, point: Point) -> Int {
  (point.height - ray.start.height) * ray.gradient.run
    - (point.offset - ray.start.offset) * ray.gradient.rise
}

proof fn ground_keeps_side(profile: Profile, ray: Ray, end: Int, offset: Length, side: Int) {
  require side == 1 or side == -1, meeting.keeps_side(profile, ray, end, side)
  require profile.covers(offset), ray.start.offset <= offset < end
  claim 2 * side * above(ray, profile.point_at(offset)) > -ray.gradient.run

  i = profile.segment_at(offset)
  rounding_keeps_side(profile.points[i - 1], profile.points[i], ray, profile.point_at(offset), side)
}

// Ground that's between a clear ray and that ray's rounded end is as near to the ray as the end is.
proof fn ground_is_on_ray(profile: Profile, ray: Ray, clear_to: Int, end: Point) {
  require profile.covers(ray.start.offset), profile.covers(end.offset)
  require ray.start.offset <= end.offset, is_on_ray(ray, end)
  require is_clear_before(profile, ray, clear_to)
  claim if end.offset < clear_to and is_across(profile, ray.start, end) {
    is_on_ray(ray, profile.point_at(end.offset))
  }

  if end.offset >= clear_to or not is_across(profile, ray.start, end) { return }

  side = if meeting.keeps_side(profile, ray, clear_to, 1) { 1 } else { -1 }
  ground_keeps_side(profile, ray, clear_to, ray.start.offset, side)
  ground_keeps_side(profile, ray, clear_to, end.offset, side)
}

// One point is above the ground, and the other is below it.
spec fn is_across(profile: Profile, a: Point, b: Point) -> Bool {
  depth_of(profile, a).sign() * depth_of(profile, b).sign() < 0
}
