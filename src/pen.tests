import ./helpers { point, profile }
import ./numbers { Number }

fn pen_over(ground: [(Number, Number)], height: Number) -> Pen {
  var pen = Pen.at_center(profile(ground)) else panic("the test's ground covers the center line")
  pen.start_at(height.units)
  pen
}

fn over_flat(height: Number) -> Pen { pen_over([(-20, 0), (20, 0)], height) }

const unit = 1_000_000
const rising = Gradient { run: 2, rise: 1 }
const falling = Gradient { run: 2, rise: -1 }

expect Pen.at_center(profile([(1, 0), (2, 0)])) is none

test "fixed pieces join up, and pass through the ground" {
  var pen = over_flat(1)
  pen.draw(falling, :width(4 * unit))
  expect pen.depth == unit
  pen.draw(rising, :height(2 * unit))
  pen.draw_plumb(:down, 3 * unit)
  expect pen.outline == [point(0, 1), point(4, -1), point(8, 1), point(8, -2)]
}

test "a seeking piece ends at the ground or its limit, whichever is first" {
  var pen = over_flat(3)
  pen.seek(falling, :height(2 * unit))
  expect pen.at == point(4, 1) and pen.depth == -unit
  pen.seek(falling, each(none, :width(2 * unit), :height(unit), :height(numbers.max_length)))
  expect pen.at == point(6, 0) and pen.depth == 0
}

test "a pen stays on the ground that it met, though the meeting was rounded" {
  var pen = pen_over([(0, 0), (1, 0), (2, 1000)], 0.0005)
  pen.seek(Gradient { run: 1, rise: 0 }, none)
  expect pen.at == point(1.000001, 0.0005) and pen.depth == 0
  pen.seek(rising, none)
  pen.draw(rising, :width(0))
  expect pen.at == point(1.000001, 0.0005) and pen.depth == 0
}

test "rounding a limit doesn't take a slope through the ground" {
  // The slope's limit is at offset 0.6666667, which rounds to the far side of this cliff's face.
  var pen = pen_over([(0, 0), (0.666666, 0), (0.666667, 1.1), (9, 1.1)], 2)
  pen.seek(Gradient { run: 2, rise: -3 }, :height(unit))
  expect pen.at.offset == 666_667 and pen.depth == 0
}

test "a limit that's rounded into a cliff ends on its face, and not on its top" {
  // The limit is at offset 0.5000006, and the meeting at 0.5000008. Both round to 0.500001.
  var pen = pen_over([(0, 0), (0.5, 0), (0.500001, 12), (9, 12)], 15)
  pen.seek(Gradient { run: 1, rise: -10 }, :height(5_000_006))
  expect pen.at == point(0.500001, 9.999992) and pen.depth == 0
}

test "a limit that's rounded through the ground ends on it, though the exact line stays clear" {
  // The limit is at offset 0.5000004, which rounds back to where the ground is still high.
  var pen = pen_over([(0, 9.999998), (0.5, 9.999998), (0.500001, -100), (9, -100)], 15)
  pen.seek(Gradient { run: 1, rise: -10 }, :height(5_000_004))
  expect pen.at == point(0.5, 9.999998) and pen.depth == 0
}

test "no piece leaves the survey" {
  var pen = over_flat(11)
  expect pen.seek(falling, each(none, :width(21 * unit))) fails :left_survey
  expect pen.draw(rising, :width(20 * unit + 1)) fails :left_survey
  expect pen.draw_plumb(:up, numbers.max_length) fails :out_of_range
  expect pen.at == point(0, 11)
}

test "a vertical piece seeks the ground only if it's heading there" {
  var pen = over_flat(3)
  expect pen.seek_plumb(:up, none) fails :away_from_ground
  pen.seek_plumb(:up, 5 * unit)
  pen.seek_plumb(:down, 2 * unit)
  expect pen.at == point(0, 6)
  pen.seek_plumb(:down, each(none, 6 * unit, 7 * unit))
  expect pen.at == point(0, 0) and pen.depth == 0
}
