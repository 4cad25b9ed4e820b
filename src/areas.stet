// Measures the earth to be cut and filled between a section's outline and the ground.
import ./ground { Point, Profile, height_between }
import ./numbers

part proofs/areas

// No two offsets or heights are further apart than this.
const max_span = 2 * numbers.max_length

// In square millionths.
pub data Areas { cut: i128 = 0, fill: i128 = 0 }

pub fn Areas.plus(self, other: Areas) -> Areas {
  Areas { cut: @cut + other.cut, fill: @fill + other.fill }
}

pub fn between(ground: Profile, outline: [Point]) -> Areas {
  proved require every corner in outline { ground.covers(corner.offset) }
  proved require every i in 1..outline.size { outline[i - 1].offset <= outline[i].offset }
  claim never panics
  claim result.cut >= 0 and result.fill >= 0
  claim are_between(ground, outline, result)

  var total = Areas {}
  for i in 1..outline.size {
    invariant outline.is_empty()
      or max(total.cut, total.fill) <= max_span * (outline[i - 1].offset - outline[0].offset)
    invariant is_area(ground, outline, i, 1, total.cut)
    invariant is_area(ground, outline, i, -1, total.fill)

    if outline[i - 1].offset < outline[i].offset {
      total = total.plus(along_piece(ground, outline[i - 1], outline[i]))
    }
  }

  total
}

// Splits a straight piece into strips at each bend in the ground.
fn along_piece(ground: Profile, start: Point, end: Point) -> Areas {
  require start.offset < end.offset, ground.covers(start.offset), ground.covers(end.offset)
  claim result.cut >= 0 and result.fill >= 0
  claim never panics
  claim max(result.cut, result.fill) <= max_span * (end.offset - start.offset)
  claim Span { ground, start, end, sign: 1 }.has_area_to(end.offset, result.cut)
  claim Span { ground, start, end, sign: -1 }.has_area_to(end.offset, result.fill)

  spec cutting = Span { ground, start, end, sign: 1 }
  spec filling = Span { ground, start, end, sign: -1 }
  var total = Areas {}, from = start.offset
  var from_depth = ground.point_at(from).height - start.height
  for segment in ground.segment_at(start.offset)..ground.points.size {
    invariant segment < ground.points.size
      and ground.points[segment - 1].offset <= from <= ground.points[segment].offset
    invariant max(total.cut, total.fill) <= max_span * (from - start.offset)
    invariant from_depth == cutting.depth(from)

    // The totals are right for the slices so far.
    invariant cutting.has_area_to(from, total.cut), filling.has_area_to(from, total.fill)

    to = min(ground.points[segment].offset, end.offset)
    height = numbers.interpolate(start.offset, start.height, end.offset, end.height, to)
    to_depth = ground.point_at(to).height - height
    added = strip(to - from, from_depth, to_depth)
    proof add_strip(cutting, segment, from, to, total.cut, added.cut)
    proof add_strip(filling, segment, from, to, total.fill, added.fill)
    total = total.plus(added)
    if to == end.offset { break }

    from = to
    from_depth = to_depth
  }

  total
}

// A strip's depth below the ground changes evenly across it, and is negative in fill.
fn strip(width: Int, first_depth: Int, last_depth: Int) -> Areas {
  require width >= 0
  proved require width <= max_span, first_depth.abs() <= max_span, last_depth.abs() <= max_span
  claim never panics
  claim result.cut <= max_span * width and result.fill <= max_span * width
  claim result.cut >= 0 and result.fill >= 0
  claim -2 <= 2 * (result.cut - result.fill) - width * (first_depth + last_depth) <= 2
  claim is_strip_area(width, first_depth, last_depth, result.cut)
  claim is_strip_area(width, -first_depth, -last_depth, result.fill)

  deep = i128(max(first_depth, last_depth))
  shallow = i128(min(first_depth, last_depth))
  if shallow >= 0 {
    return Areas { cut: numbers.divide((deep + shallow) * width, 2) }
  }

  if deep <= 0 {
    return Areas { fill: numbers.divide(-(deep + shallow) * width, 2) }
  }

  // The outline crosses the ground, which leaves a triangle on each side of it.
  divisor = 2 * (deep - shallow)
  cut = numbers.divide(deep * deep * width, divisor)
  fill = numbers.divide(shallow * shallow * width, divisor)
  proof triangle_is_small(deep, deep - shallow, width, cut)
  proof triangle_is_small(-shallow, deep - shallow, width, fill)
  proof triangles_differ(deep, shallow, width, cut, fill)
  Areas { cut, fill }
}

// Formats an area in square units, with three decimal places.
pub fn text(area: i128) -> Text {
  require area >= 0
  claim numbers.is_rounded_text(result, area, 1_000_000_000)

  numbers.Thousandths.units(Int(numbers.divide(area, 1_000_000_000))).text()
}

// The areas are defined without triangles or strips. Cut the section into upright slices, each a
// millionth wide. An area is at least the sum of their shallower edges, and at most the sum of
// their deeper ones. A slice on the other side of the ground adds nothing, so none cancels another.
pub spec fn are_between(ground: Profile, outline: [Point], areas: Areas) -> Bool {
  is_area(ground, outline, outline.size, 1, areas.cut)
    and is_area(ground, outline, outline.size, -1, areas.fill)
}

// This is the area along the outline's first `corners` points.
spec fn is_area(ground: Profile, outline: [Point], corners: Int, sign: Int, area: Int) -> Bool {
  pieces = range_list(1, min(corners, outline.size))
  pieces.sum(
    i => Span { ground, start: outline[i - 1], end: outline[i], sign }.least(
      outline[i - 1].offset,
      outline[i].offset,
    )
  )
    <= area
    <= pieces.sum(
      i => Span { ground, start: outline[i - 1], end: outline[i], sign }.most(
        outline[i - 1].offset,
        outline[i].offset,
      )
    )
}

// A straight piece and its ground. The sign is 1 to measure cut, and -1 to measure fill.
spec data Span { ground: Profile, start: Point, end: Point, sign: Int }

spec fn Span.depth(self, offset: Int) -> Int {
  @sign * (@ground.height_at(offset) - height_between(@start, @end, offset))
}

spec fn Span.least(self, from: Int, to: Int) -> Int {
  range_list(from, to).sum(x => least_slice(@depth(x), @depth(x + 1)))
}

spec fn Span.most(self, from: Int, to: Int) -> Int {
  range_list(from, to).sum(x => most_slice(@depth(x), @depth(x + 1)))
}

// The two millionths allow for the rounding of heights.
spec fn least_slice(near: Int, far: Int) -> Int { max(min(near, far), 0) - 2 }
spec fn most_slice(near: Int, far: Int) -> Int { max(max(near, far), 0) + 2 }
