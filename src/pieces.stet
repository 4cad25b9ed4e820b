// Works out a piece's formulas, and has the pen draw it.
import ./formula { Formula, Place }
import ./ground { Point, Profile }
import ./meeting { Gradient, Ray }
import ./numbers { Length }
import ./pen { Distance, Extent, Pen, Plumb }
import ./reasons { BadNumber }
import ./section { Heading, Piece, Slant }

pub fn draw(edit pen: Pen, piece: Piece, place: Place) {
  claim if succeeds { is_drawn(piece, place, pen.ground, old pen.at, pen.at) }

  claim pen.outline == old pen.outline or pen.outline == old pen.outline + [pen.at]

  size = piece.size.map(formula => size_of(place, formula))
  if piece.slant is none and piece.heading is not :out {
    way: Plumb = if piece.heading is :up { :up } else { :down }
    if size is some(height) and not piece.seeks { return pen.draw_plumb(way, height) }
    return pen.seek_plumb(way, size)
  }

  gradient = slant_gradient(place, piece.heading, piece.slant)
  limit = size.map(distance => if piece.heading is :out {
    Extent.width(distance)
  } else {
    Extent.height(distance)
  })

  if limit is some(extent) and not piece.seeks { return pen.draw(gradient, extent) }
  pen.seek(gradient, limit)
}

fn slant_gradient(place: Place, heading: Heading, slant: Slant?) -> Gradient {
  given = slant else return Gradient { run: 1, rise: 0 }
  run = length(place, given.run)
  rise = length(place, given.rise)
  if run <= 0 { fail BadNumber.bad_run }
  if heading is not :out and rise <= 0 { fail BadNumber.bad_rise }

  Gradient { run, rise: if heading is :down { -rise } else { rise } }
}

// Returns the formula's value in millionths.
pub fn length(place: Place, formula: Formula) -> Length {
  Length.of(place.value(formula).units) else fail BadNumber.too_large
}

fn size_of(place: Place, formula: Formula) -> Distance {
  Distance.of(length(place, formula)) else fail BadNumber.negative_size
}

// The rest of this file says what `draw` has to do. It repeats the code above on purpose, since one
// slip in a shared helper would change both.

// The piece, with its numbers worked out at this place, runs from `start` to `end`. A slope or a
// shelf seeks the ground whatever else it says.
pub spec fn is_drawn(
  piece: Piece,
  place: Place,
  ground: Profile,
  start: Point,
  end: Point,
) -> Bool {
  seeks = piece.seeks or piece.kind is :slope | :shelf
  var size: Distance? = none
  if piece.size is some(formula) {
    written = millionths(place, formula) else return false
    if written < 0 { return false }
    size = written
  }

  if piece.slant is none and piece.heading is not :out {
    way: Plumb = if piece.heading is :up { :up } else { :down }
    if seeks {
      return pen.is_plumb_seeking_end(ground, start, way, size, end)
    }

    return size is some(height) and pen.climb(start, way, end) == height
  }

  gradient = gradient_of(piece, place) else return false
  ray = Ray { start, gradient }
  limit = size.map(distance => if piece.heading is :out {
    Extent.width(distance)
  } else {
    Extent.height(distance)
  })

  if seeks { return pen.is_seeking_end(ground, ray, limit, end) }
  limit is some(extent) and pen.is_fixed_end(ray, extent, end)
}

spec fn gradient_of(piece: Piece, place: Place) -> Gradient? {
  slant = piece.slant else return Gradient { run: 1, rise: 0 }
  run = try millionths(place, slant.run)
  rise = try millionths(place, slant.rise)
  match piece.heading {
    :out if run > 0 => Gradient { run, rise }
    :up if run > 0 and rise > 0 => Gradient { run, rise }
    :down if run > 0 and rise > 0 => Gradient { run, rise: -rise }
    else => none
  }
}

pub spec fn millionths(place: Place, formula: Formula) -> Length? {
  if place.value(formula) returns number { Length.of(number.units) } else { none }
}
