import ./helpers { point, profile }
import ./numbers { Number }

fn measure(ground: Profile, outline: [Point]) -> Text {
  areas = between(ground, outline)
  "cut {text(areas.cut)}, fill {text(areas.fill)}"
}

test "an embankment and a cutting on level ground" {
  flat = profile([(-20, 0), (20, 0)])
  expect measure(flat, [point(0, 2), point(5, 2), point(9, 0)]) == "cut 0.000, fill 14.000"
  expect measure(flat, [point(0, -2), point(5, -2), point(5, 0)]) == "cut 10.000, fill 0.000"
  expect measure(flat, [point(0, 2)]) == "cut 0.000, fill 0.000"
}

test "cut and fill don't cancel where a piece crosses the ground" {
  expect measure(profile([(0, -1), (8, 3)]), [point(0, 0), point(8, 0)]) == "cut 9.000, fill 1.000"
}

test "every bend under a piece counts" {
  zigzag = profile([(-2, 1), (0, 1), (2, -1), (4, 1), (6, -1), (9, 50)])
  expect measure(zigzag, [point(0, 0), point(5, 0)]) == "cut 1.500, fill 1.000"
}

test "the largest areas don't overflow" {
  cliff = profile([(-1_000_000, 1_000_000), (1_000_000, -1_000_000)])
  expect measure(cliff, [point(-1_000_000, -1_000_000), point(1_000_000, 1_000_000)])
    == "cut 1000000000000.000, fill 1000000000000.000"
}

type Height = Int where -9 <= it <= 9

// Returns the height at x of a line that has a bend at each multiple of `spacing`.
fn sampled(heights: [Height], spacing: F64, x: F64) -> F64 {
  i = (x / spacing).floor().to_int() else panic("x is small")
  F64(heights[i]) + F64(heights[i + 1] - heights[i]) * (x / spacing - F64(i))
}

test "the areas match a sum of thin slices" (terrain: [Height; 6], road: [Height; 4]) {
  ground = Profile { points: List.filled_by(6, i => point(Number(3 * i), Number(terrain[i]))) }
  outline = List.filled_by(4, i => point(Number(4 * i), Number(road[i])))

  var cut = 0.0, fill = 0.0
  for slice in 0..2400 {
    x = (F64(slice) + 0.5) / 200.0
    area = (sampled(terrain, 3.0, x) - sampled(road, 4.0, x)) / 200.0
    if area > 0.0 { cut += area } else { fill -= area }
  }

  areas = between(ground, outline)
  expect (F64(Int(areas.cut)) / 1e12 - cut).abs() < 0.001
  expect (F64(Int(areas.fill)) / 1e12 - fill).abs() < 0.001
}
