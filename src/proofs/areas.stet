part of areas

// A strip's depth at `step` millionths from its start, times its width.
spec fn even_depth(width: Int, first: Int, last: Int, step: Int) -> Int {
  first * width + (last - first) * step
}

// The depth is within two millionths of that.
spec fn is_near_even(width: Int, first: Int, last: Int, step: Int, depth: Int) -> Bool {
  -2 * width <= depth * width - even_depth(width, first, last, step) <= 2 * width
}

spec fn positive_square(n: Int) -> Int {
  if n > 0 { n * n } else { 0 }
}

// The exact area of positive depth in a strip's first steps is `swept / scale`.
spec fn scale(width: Int, first: Int, last: Int) -> Int {
  opaque

  claim if width > 0 { result > 0 }

  if first == last { 1 } else { 2 * max(last - first, first - last) * width }
}

spec fn swept(width: Int, first: Int, last: Int, steps: Int) -> Int {
  opaque

  claim if steps == 0 { result == 0 }

  if first == last { return max(first, 0) * steps }
  growth = positive_square(even_depth(width, first, last, steps)) - positive_square(first * width)
  if last > first { growth } else { -growth }
}

// A depth that grows from `shallow` to `deep` sweeps an area that's between those of the two.
proof fn sweep_is_between(width: Int, shallow: Int, deep: Int, low: Int, high: Int) {
  require shallow < deep, low * width <= max(shallow, 0), max(deep, 0) <= high * width
  claim 2 * (deep - shallow) * width * low <= positive_square(deep) - positive_square(shallow)
  claim positive_square(deep) - positive_square(shallow) <= 2 * (deep - shallow) * width * high
}

proof fn slice_is_between(width: Int, first: Int, last: Int, step: Int, near: Int, far: Int) {
  require width > 0
  require is_near_even(width, first, last, step, near),
    is_near_even(width, first, last, step + 1, far)
  claim scale(width, first, last) * least_slice(near, far)
    <= swept(width, first, last, step + 1) - swept(width, first, last, step)
    <= scale(width, first, last) * most_slice(near, far)

  here = even_depth(width, first, last, step)
  next = even_depth(width, first, last, step + 1)
  low = least_slice(near, far)
  high = most_slice(near, far)
  prove next - here == last - first
  if first < last {
    sweep_is_between(width, here, next, low, high)
  } else if first > last {
    sweep_is_between(width, next, here, low, high)
  }
}

// Rounding three points of a line puts the middle one at most a millionth off the other two's line.
proof fn errors_are_small(
  run: Int,
  before: Int,
  after: Int,
  at_from: Int,
  at_to: Int,
  at_x: Int,
  miss: Int,
) {
  require run > 0, before >= 0, after >= 0
  require -run <= 2 * at_from <= run, -run <= 2 * at_to <= run, -run <= 2 * at_x <= run
  require miss * run == at_x * (before + after) - at_from * after - at_to * before
  claim -(before + after) <= miss <= before + after
}

spec fn line_error(a: Point, b: Point, offset: Int) -> Int {
  (height_between(a, b, offset) - a.height) * (b.offset - a.offset)
    - (b.height - a.height) * (offset - a.offset)
}

spec fn line_miss(a: Point, b: Point, from: Int, to: Int, offset: Int) -> Int {
  height_between(a, b, offset) * (to - from)
    - even_depth(to - from, height_between(a, b, from), height_between(a, b, to), offset - from)
}

proof fn line_is_even(a: Point, b: Point, from: Int, to: Int, offset: Int) {
  require a.offset < b.offset, from <= offset <= to
  claim from - to <= line_miss(a, b, from, to, offset) <= to - from

  errors_are_small(
    b.offset - a.offset,
    offset - from,
    to - offset,
    line_error(a, b, from),
    line_error(a, b, to),
    line_error(a, b, offset),
    line_miss(a, b, from, to, offset),
  )
}

// From `from` to `to`, both the piece and the ground are straight.
spec fn is_strip(span: Span, segment: Int, from: Int, to: Int) -> Bool {
  (span.sign == 1 or span.sign == -1)
    and span.start.offset < span.end.offset
    and 1 <= segment < span.ground.points.size
    and span.ground.points[segment - 1].offset <= from <= to <= span.ground.points[segment].offset
}

proof fn depth_is_even(span: Span, segment: Int, from: Int, to: Int, offset: Int) {
  require is_strip(span, segment, from, to), from <= offset <= to
  claim is_near_even(to - from, span.depth(from), span.depth(to), offset - from, span.depth(offset))

  a = span.ground.points[segment - 1]
  b = span.ground.points[segment]
  line_is_even(a, b, from, to, offset)
  line_is_even(span.start, span.end, from, to, offset)
  prove span.ground.height_at(from) == height_between(a, b, from)
  prove span.ground.height_at(to) == height_between(a, b, to)
  prove span.ground.height_at(offset) == height_between(a, b, offset)
}

proof fn slices_add_up(span: Span, segment: Int, from: Int, to: Int, offset: Int) {
  require is_strip(span, segment, from, to), from < to, from <= offset <= to
  decreases offset - from
  claim scale(to - from, span.depth(from), span.depth(to)) * span.least(from, offset)
    <= swept(to - from, span.depth(from), span.depth(to), offset - from)
    <= scale(to - from, span.depth(from), span.depth(to)) * span.most(from, offset)

  if offset > from {
    slices_add_up(span, segment, from, to, offset - 1)

    // Both edges of the next slice are near the strip's straight line.
    depth_is_even(span, segment, from, to, offset - 1)
    depth_is_even(span, segment, from, to, offset)
    slice_is_between(
      to - from,
      span.depth(from),
      span.depth(to),
      offset - 1 - from,
      span.depth(offset - 1),
      span.depth(offset),
    )
    prove span.least(from, offset)
      == span.least(from, offset - 1) + least_slice(span.depth(offset - 1), span.depth(offset))
    prove span.most(from, offset)
      == span.most(from, offset - 1) + most_slice(span.depth(offset - 1), span.depth(offset))
  }
}

proof fn area_is_swept(width: Int, first: Int, last: Int, area: Int) {
  require width > 0, is_strip_area(width, first, last, area)
  claim -scale(width, first, last)
    <= 2 * (scale(width, first, last) * area - swept(width, first, last, width))
    <= scale(width, first, last)

  prove even_depth(width, first, last, width) == last * width
  prove positive_square(last * width) == positive_square(last) * width * width
  prove positive_square(first * width) == positive_square(first) * width * width
}

proof fn nearest_is_between(divisor: Int, dividend: Int, low: Int, high: Int, nearest: Int) {
  require divisor > 0, divisor * low <= dividend <= divisor * high
  require -divisor <= 2 * (divisor * nearest - dividend) <= divisor
  claim low <= nearest <= high
}

// One more strip takes a total that's right as far as `from` on to `to`.
proof fn add_strip(span: Span, segment: Int, from: Int, to: Int, total: Int, area: Int) {
  require is_strip(span, segment, from, to), span.start.offset <= from
  require is_strip_area(to - from, span.depth(from), span.depth(to), area)
  require span.has_area_to(from, total)
  claim span.has_area_to(to, total + area)

  if from < to {
    width = to - from
    first = span.depth(from)
    last = span.depth(to)
    slices_add_up(span, segment, from, to, to)
    area_is_swept(width, first, last, area)
    nearest_is_between(
      scale(width, first, last),
      swept(width, first, last, width),
      span.least(from, to),
      span.most(from, to),
      area,
    )
  }
}

spec fn Span.has_area_to(self, offset: Int, area: Int) -> Bool {
  @least(@start.offset, offset) <= area <= @most(@start.offset, offset)
}

// This is the nearest whole number to the area of a strip's positive depth.
spec fn is_strip_area(width: Int, first: Int, last: Int, area: Int) -> Bool {
  if first == last { return area == max(first, 0) * width }
  change = max(last - first, first - last)
  -change
    <= 2 * (last - first) * area - width * (positive_square(last) - positive_square(first))
    <= change
}

proof fn triangle_is_small(depth: Int, change: Int, width: Int, area: Int) {
  require 0 < depth <= max_span, depth < change, width >= 0
  require 2 * (area * 2 * change - depth * depth * width) <= 2 * change
  claim area <= max_span * width
}

proof fn triangles_differ(deep: Int, shallow: Int, width: Int, cut: Int, fill: Int) {
  require shallow < 0 < deep
  require shallow - deep <= cut * 2 * (deep - shallow) - deep * deep * width <= deep - shallow
  require shallow - deep
    <= fill * 2 * (deep - shallow) - shallow * shallow * width
    <= deep - shallow
  claim -2 <= 2 * (cut - fill) - width * (deep + shallow) <= 2
}
