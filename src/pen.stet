// Draws one side of a section, piece by piece, from the center line to the right.
import ./ground { Point, Profile, is_on_ground }
import ./meeting { Gradient, Ray, is_clear_before, is_on_ray }
import ./numbers { Length, NonNegative }

part proofs/pen

pub type Distance = Length where it >= 0

// How far a sloping piece goes: across, or else up or down.
pub type Extent = width(Distance) | height(Distance)

pub table Plumb | sign: Int {
  up            | 1
  down          | -1
}

pub type Stuck = left_survey | crossed(right_of_way: Distance) | away_from_ground | out_of_range

pub type Pen {
  // It's shared, since each attempt of a `try` copies the pen.
  pub readonly ground: Frozen<Profile>,
  pub readonly at: Point,

  // How far the pen is below the ground. It's exactly 0 after a meeting, however `at` was rounded.
  pub readonly depth: Int,

  // Every corner so far, which ends with `at`.
  pub readonly outline: List<Point>,

  // The nearest that it has been given.
  pub readonly right_of_way: Distance? = none,

  // A guess at the segment of ground that's under the pen, which saves searching a detailed survey
  // at each short piece. `move_to` renews it, but `land` doesn't, since that would take a search
  // and a meeting usually ends the section. A wrong guess changes no answer.
  likely_segment: Int,
}
  claim @ground.covers(@at.offset), @at.offset >= 0
  claim is_outline(@ground, @outline), @outline[@outline.size - 1] == @at
  claim if @depth == 0 { is_on_ground(@ground, @at) }
  claim @depth == 0 or @depth == @ground.point_at(@at.offset).height - @at.height
  claim every corner in @outline { is_within(@right_of_way, corner.offset) }

// Where a piece would end if nothing stopped it, which may be out of a Point's range.
data Target { offset: i128, height: i128 }

// The nearer of the right of way and the survey's edge, and why a piece can't go past it.
data Boundary { offset: Length, stuck: Stuck }

// Returns a pen on the ground at the center line, or none if that wasn't surveyed.
pub fn Pen.at_center(take ground: Profile) -> Pen? {
  claim (result is not none) == (old ground).covers(0)
  claim if result is some(pen) { pen.ground == old ground }

  if not ground.covers(0) { return none }
  at = ground.point_at(0)
  likely_segment = ground.segment_at(0)
  Pen { ground: Frozen.of(ground), at, depth: 0, outline: [at], likely_segment }
}

// Starts the outline at this height on the center line.
pub fn Pen.start_at(edit self, height: Length) {
  claim @at == Point { offset: 0, height } and @outline == [@at]

  @at = Point { offset: 0, height }
  @depth = @ground.point_at(0).height - height
  @outline = [@at]
}

// Keeps all later pieces within this distance. Returns false if the pen is already further out.
pub fn Pen.keep_within(edit self, distance: Distance) -> Bool {
  claim result == (@at.offset <= distance)
  claim if result {
    @right_of_way == min(distance, (old @right_of_way) else distance)
  }

  claim if not result { identical(self, old self) }

  if @at.offset > distance { return false }
  @right_of_way = min(distance, @right_of_way else distance)
  true
}

// Draws a piece of a fixed size, which may pass through the ground.
pub fn Pen.draw(edit self, gradient: Gradient, extent: Extent) {
  proved require can_reach(gradient, extent)
  claim never panics
  claim if succeeds { is_fixed_end(Ray { start: old @at, gradient }, extent, @at) }

  // It's only stopped by the nearer of the right of way and the edge, and only if it would pass it.
  spec end = target(old @at, gradient, extent).offset
  claim if fails Stuck.crossed(right_of_way) { @is_stopped_by(right_of_way) and end > right_of_way }
  claim if fails Stuck.left_survey { @is_edge_nearer() and end > @ground.right_edge() }

  @move_to(@point_of(target(@at, gradient, extent)))
}

// Draws a piece that ends at its first meeting with the ground, or at its limit if that's sooner.
pub fn Pen.seek(edit self, gradient: Gradient, limit: Extent?) {
  proved require if limit is some(extent) { can_reach(gradient, extent) }
  claim never panics
  claim @ground == old @ground

  // It never goes past a meeting, and it gives up only if there's none in the whole survey.
  claim is_clear_before(@ground, Ray { start: old @at, gradient }, @at.offset)
  claim if fails Stuck.left_survey {
    is_clear_before(@ground, Ray { start: old @at, gradient }, @ground.right_edge() + 1)
  }

  // It only crosses the right of way if neither the ground nor its limit would end it by then.
  claim if fails Stuck.left_survey { @is_edge_nearer() }
  claim if fails Stuck.crossed(right_of_way) {
    @is_stopped_by(right_of_way)
      and is_clear_before(@ground, Ray { start: old @at, gradient }, right_of_way + 1)
      and (if limit is some(extent) { target(old @at, gradient, extent).offset > right_of_way })
  }

  claim if fails {
    fails Stuck.left_survey
      or fails Stuck.crossed(_)
      or limit is some(extent)
        and target(old @at, gradient, extent).height.abs() > numbers.max_length
  }

  claim (old @depth) * @depth >= 0
  claim if succeeds and limit is none { @depth == 0 }

  // Nor does it stop short of both the ground and its limit, go past its limit, or leave its line.
  claim if succeeds {
    is_seeking_end(@ground, Ray { start: old @at, gradient }, limit, @at)
  }

  if @depth == 0 { return }

  ray = Ray { start: @at, gradient }
  boundary = @boundary()
  at_limit = limit.map(extent => target(@at, gradient, extent))

  // A detailed survey may have thousands of points beyond where this piece has to stop.
  reach = nearer_offset(boundary, at_limit)
  met = meeting.first_meeting(@ground, ray, reach, @likely_segment)
  if met is some(point) and not is_past(@at, point, at_limit) {
    if point.offset > boundary.offset { fail boundary.stuck }
    return @land(point)
  }

  end = @point_of(at_limit else fail boundary.stuck)
  spec clear_to = met?.offset else (reach + 1)

  // No meeting comes before the end.
  prove end.offset <= clear_to and is_clear_before(@ground, ray, end.offset)
  proof ground_is_on_ray(@ground, ray, clear_to, end)
  @stop_at_limit(end, later_meeting: met)
}

// Ends a seeking piece that gets to its limit before any meeting. Rounding that end can still take
// it through the ground, and then it has met the ground after all.
fn Pen.stop_at_limit(edit self, end: Point, later_meeting: Point?) {
  proved require @ground.covers(end.offset), end.offset >= @at.offset
  proved require is_within(@right_of_way, end.offset)
  proved require if later_meeting is some(point) { is_on_ground(@ground, point) }
  claim @at.offset == end.offset

  surface = @ground.point_at(end.offset, @likely_segment)
  is_through_ground = (surface.height - end.height).sign() == -@depth.sign()
  if not is_through_ground { return @move_to(end) }

  // On a cliff's face, the surface at the rounded offset is far from the line. The meeting isn't.
  if later_meeting is some(point) and point.offset == end.offset { return @land(point) }
  @land(surface)
}

// Draws a vertical piece of a fixed size, which may pass through the ground.
pub fn Pen.draw_plumb(edit self, way: Plumb, height: Distance) {
  claim never panics
  claim if succeeds { climb(old @at, way, @at) == height }

  @move_to(@point_of(Target { offset: @at.offset, height: @at.height + way.sign * height }))
}

// Draws a vertical piece that ends at the ground, or at its limit if that's sooner.
pub fn Pen.seek_plumb(edit self, way: Plumb, limit: Distance?) {
  claim never panics
  claim (old @depth) * @depth >= 0  // It never passes through the ground.
  claim if succeeds and limit is none { @depth == 0 }
  claim if succeeds { is_plumb_seeking_end(@ground, old @at, way, limit, @at) }
  claim if fails Stuck.away_from_ground { limit is none and (old @depth) * way.sign < 0 }

  if @depth == 0 { return }

  to_ground = @depth * way.sign
  if limit is some(height) and (to_ground < 0 or height < to_ground) {
    return @draw_plumb(way, height)
  }

  if to_ground < 0 { fail Stuck.away_from_ground }
  @land(@ground.point_at(@at.offset))
}

// Returns where the stake goes, which is on the ground and this much further out. It draws nothing.
pub fn Pen.stake(self, setback: NonNegative) -> Point {
  proved require @depth == 0
  claim never panics
  claim if succeeds {
    result.offset == @at.offset + setback.units and is_on_ground(@ground, result)
  }

  // It's only stopped by the nearer of the right of way and the edge, and only if it would pass it.
  claim succeeds == @has_room(setback)
  claim if fails Stuck.crossed(right_of_way) { @is_stopped_by(right_of_way) }
  claim if fails Stuck.left_survey { @is_edge_nearer() }

  // On a cliff, the meeting's height may be far from the ground's at its rounded offset.
  if setback == 0 { return @at }

  boundary = @boundary()
  if setback.units > boundary.offset - @at.offset { fail boundary.stuck }
  @ground.point_at(@at.offset + setback.units)
}

fn Pen.boundary(self) -> Boundary {
  edge = @ground.right_edge()
  if @right_of_way is some(offset) and offset <= edge {
    Boundary { offset, stuck: :crossed(offset) }
  } else {
    Boundary { offset: edge, stuck: :left_survey }
  }
}

fn Pen.point_of(self, end: Target) -> Point {
  boundary = @boundary()
  if not (@ground.left_edge() <= end.offset <= boundary.offset) { fail boundary.stuck }

  Point { offset: Int(end.offset), height: Length.of(end.height) else fail Stuck.out_of_range }
}

fn Pen.move_to(edit self, point: Point) {
  proved require @ground.covers(point.offset), point.offset >= @at.offset
  proved require is_within(@right_of_way, point.offset)

  if point == @at { return }

  @likely_segment = @ground.segment_at(point.offset, @likely_segment)
  @depth = @ground.point_at(point.offset, @likely_segment).height - point.height
  @at = point
  @outline.push(point)
}

fn Pen.land(edit self, point: Point) {
  proved require is_on_ground(@ground, point), point.offset >= @at.offset
  proved require is_within(@right_of_way, point.offset)

  @depth = 0
  @at = point
  @outline.push(point)
}

fn target(start: Point, gradient: Gradient, extent: Extent) -> Target {
  proved require can_reach(gradient, extent)
  claim never panics
  claim result.height.abs() <= 2 * numbers.max_length * numbers.max_length

  match extent {
    :width(width) => Target {
      offset: start.offset + width,
      height: start.height + numbers.divide(i128(width) * gradient.rise, gradient.run),
    }
    :height(height) => Target {
      offset: start.offset + numbers.divide(i128(height) * gradient.run, gradient.rise.abs()),
      height: start.height + height * gradient.rise.sign(),
    }
  }
}

fn nearer_offset(boundary: Boundary, at_limit: Target?) -> Int {
  if at_limit is some(end) and end.offset < boundary.offset {
    Int(end.offset)
  } else {
    boundary.offset
  }
}

// Returns whether the point is past the limit, if there is one. Both are on one line from the
// start, so heights settle it if the offsets round the same.
fn is_past(start: Point, point: Point, at_limit: Target?) -> Bool {
  end = at_limit else return false
  if point.offset != end.offset { return point.offset > end.offset }
  (point.height - start.height).abs() > (end.height - start.height).abs()
}

// A level line never climbs to a height.
pub spec fn can_reach(gradient: Gradient, extent: Extent) -> Bool {
  extent is :width(_) or gradient.rise != 0
}

// The offset is no further out than the right of way, if there is one.
pub spec fn is_within(right_of_way: Distance?, offset: Int) -> Bool {
  right_of_way is not some(distance) or offset <= distance
}

// A right of way is never lifted, or moved further out.
pub spec fn is_no_wider(later: Distance?, earlier: Distance?) -> Bool {
  earlier is not some(distance) or later is some(nearest) and nearest <= distance
}

pub spec fn Pen.has_room(self, setback: NonNegative) -> Bool {
  offset = @at.offset + setback.units
  is_within(@right_of_way, offset) and offset <= @ground.right_edge()
}

spec fn Pen.is_stopped_by(self, right_of_way: Distance) -> Bool {
  @right_of_way == right_of_way and right_of_way <= @ground.right_edge()
}

spec fn Pen.is_edge_nearer(self) -> Bool {
  @right_of_way is not some(right_of_way) or @ground.right_edge() < right_of_way
}

// An outline starts on the center line, never turns back, and stays within the survey.
pub spec fn is_outline(ground: Profile, outline: [Point]) -> Bool {
  outline.size >= 1
    and outline[0].offset == 0
    and (every i in 1..outline.size { outline[i - 1].offset <= outline[i].offset })
    and every corner in outline { ground.covers(corner.offset) }
}

// A piece of a fixed size ends on its line, at that size.
pub spec fn is_fixed_end(ray: Ray, extent: Extent, end: Point) -> Bool {
  end.offset >= ray.start.offset and is_on_ray(ray, end) and match extent {
    :width(width) => end.offset - ray.start.offset == width
    :height(height) => (end.height - ray.start.height) * ray.gradient.rise.sign() == height
  }
}

// A seeking piece ends on its line, at the ground or its limit, and is past neither.
pub spec fn is_seeking_end(ground: Profile, ray: Ray, limit: Extent?, end: Point) -> Bool {
  end.offset >= ray.start.offset
    and is_on_ray(ray, end)
    and (is_on_ground(ground, end) or limit is some(extent) and is_fixed_end(ray, extent, end))
    and (is_on_ground(ground, end)
      or depth_of(ground, end).sign() == depth_of(ground, ray.start).sign())
    and is_clear_before(ground, ray, end.offset)
    and (if limit is some(extent) { is_in_reach(ray, extent, end.offset) })
}

pub spec fn depth_of(ground: Profile, point: Point) -> Int {
  ground.height_at(point.offset) - point.height
}

// The offset is at most half a millionth beyond where the ray has that size.
pub spec fn is_in_reach(ray: Ray, extent: Extent, offset: Int) -> Bool {
  across = offset - ray.start.offset
  match extent {
    :width(width) => across <= width
    :height(height) => (2 * across - 1) * ray.gradient.rise.abs() <= 2 * height * ray.gradient.run
  }
}

// How far a vertical piece went the given way, or none if it wasn't vertical.
pub spec fn climb(start: Point, way: Plumb, end: Point) -> Int? {
  if end.offset != start.offset { return none }
  if way is :up { end.height - start.height } else { start.height - end.height }
}

// A vertical seeking piece ends at the ground or its limit, and is past neither.
pub spec fn is_plumb_seeking_end(
  ground: Profile,
  start: Point,
  way: Plumb,
  limit: Distance?,
  end: Point,
) -> Bool {
  height = climb(start, way, end) else return false
  level = ground.height_at(start.offset)
  height >= 0
    and (is_on_ground(ground, end) or limit is some(most) and height == most)
    and not (min(start.height, end.height) < level < max(start.height, end.height))
    and (if limit is some(most) { height <= most })
}
