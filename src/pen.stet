// Draws one side of a section, piece by piece, from the center line to the right.
import ./ground { Point, Profile, is_on_ground }
import ./meeting { Gradient, Ray, is_clear_before }
import ./numbers { Length }

pub type Distance = Length where it >= 0

// How far a sloping piece goes: across, or else up or down.
pub type Extent = width(Distance) | height(Distance)

pub table Plumb | sign: Int {
  up            | 1
  down          | -1
}

pub type Stuck = left_survey | away_from_ground | out_of_range

pub type Pen {
  pub readonly ground: Profile,
  pub readonly at: Point,

  // How far the pen is below the ground. It's exactly 0 after a meeting, however `at` was rounded.
  pub readonly depth: Int,

  // Every corner so far, which ends with `at`.
  pub readonly outline: List<Point>,
}
  claim @ground.covers(@at.offset)
  claim if @depth == 0 { is_on_ground(@ground, @at) }
  claim @depth == 0 or @depth == @ground.point_at(@at.offset).height - @at.height

// Where a piece would end if nothing stopped it, which may be out of a Point's range.
data Target { offset: i128, height: i128 }

// Returns a pen on the ground at the center line, or none if that wasn't surveyed.
pub fn Pen.at_center(take ground: Profile) -> Pen? {
  claim (result is not none) == (old ground).covers(0)
  claim if result is some(pen) { pen.ground == old ground }

  if not ground.covers(0) { return none }
  at = ground.point_at(0)
  Pen { ground, at, depth: 0, outline: [at] }
}

// Goes straight up or down to a height, and starts the outline there.
pub fn Pen.start_at(edit self, height: Length) {
  @move_to(Target { offset: @at.offset, height })
  @outline = [@at]
}

// Draws a piece of a fixed size, which may pass through the ground.
pub fn Pen.draw(edit self, gradient: Gradient, extent: Extent) {
  @move_to(target(@at, gradient, extent))
}

// Draws a piece that ends at its first meeting with the ground, or at its limit if that's sooner.
pub fn Pen.seek(edit self, gradient: Gradient, limit: Extent?) {
  claim @ground == old @ground

  // It never goes past a meeting, and it gives up only if there's none in the whole survey.
  claim is_clear_before(@ground, Ray { start: old @at, gradient }, @at.offset)
  claim if fails Stuck.left_survey {
    is_clear_before(@ground, Ray { start: old @at, gradient }, @ground.right_edge() + 1)
  }

  claim (old @depth) * @depth >= 0
  claim if succeeds and limit is none { @depth == 0 }

  if @depth == 0 { return }

  found = meeting.first_meeting(@ground, Ray { start: @at, gradient })
  end = limit.map(extent => target(@at, gradient, extent))
  if found is some(point) and (end is not some(last) or not is_past(@at, point, last)) {
    return @land(point)
  }

  side = @depth.sign()
  @move_to(end else fail Stuck.left_survey)
  if @depth.sign() != -side { return }

  // Rounding the end took it through ground that the exact line was just short of. If that's a
  // cliff's face, the ground at the rounded offset is far from the line, but the meeting isn't.
  if found is some(point) and point.offset == @at.offset { return @land(point) }
  @land(@ground.point_at(@at.offset))
}

// Draws a vertical piece of a fixed size, which may pass through the ground.
pub fn Pen.draw_plumb(edit self, way: Plumb, height: Distance) {
  @move_to(Target { offset: @at.offset, height: @at.height + way.sign * height })
}

// Draws a vertical piece that ends at the ground, or at its limit if that's sooner.
pub fn Pen.seek_plumb(edit self, way: Plumb, limit: Distance?) {
  claim (old @depth) * @depth >= 0  // It never passes through the ground.
  claim if succeeds and limit is none { @depth == 0 }

  if @depth == 0 { return }

  to_ground = @depth * way.sign
  if limit is some(height) and (to_ground < 0 or height < to_ground) {
    return @draw_plumb(way, height)
  }

  if to_ground < 0 { fail Stuck.away_from_ground }
  @land(@ground.point_at(@at.offset))
}

fn Pen.move_to(edit self, end: Target) {
  if not (@ground.left_edge() <= end.offset <= @ground.right_edge()) { fail Stuck.left_survey }

  point = Point {
    offset: Int(end.offset),
    height: Length.of(end.height) else fail Stuck.out_of_range,
  }

  if point == @at { return }

  @depth = @ground.point_at(point.offset).height - point.height
  @at = point
  @outline.push(point)
}

fn Pen.land(edit self, point: Point) {
  proved require is_on_ground(@ground, point)

  @depth = 0
  @at = point
  @outline.push(point)
}

fn target(start: Point, gradient: Gradient, extent: Extent) -> Target {
  match extent {
    :width(width) => Target {
      offset: start.offset + width,
      height: start.height + numbers.divide(i128(width) * gradient.rise, gradient.run),
    }
    :height(height) => Target {
      offset: start.offset + numbers.divide(i128(height) * gradient.run, gradient.rise.abs()),
      height: start.height + height * gradient.rise.sign(),
    }
  }
}

// Both points are on one line from the start. Heights settle it if the offsets round the same.
fn is_past(start: Point, point: Point, end: Target) -> Bool {
  if point.offset != end.offset { return point.offset > end.offset }
  (point.height - start.height).abs() > (end.height - start.height).abs()
}
