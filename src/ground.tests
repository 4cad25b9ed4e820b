import ./helpers { point, profile }

test "the ground runs straight between its points" {
  hill = profile([(-10, 100), (0, 105), (3, 104)])
  expect hill.point_at(-10_000_000) == point(-10, 100)
  expect hill.point_at(-4_000_000) == point(-4, 103)
  expect hill.point_at(0) == point(0, 105)
  expect hill.point_at(1_000_000) == point(1, 104.666667)
  expect hill.point_at(3_000_000) == point(3, 104)
}

test "a profile covers its ends, and nothing beyond them" {
  flat = profile([(-1, 0), (2, 0)])
  expect flat.covers(each(-1_000_000, 2_000_000))
  expect not flat.covers(each(-1_000_001, 2_000_001))
}

expect profile([(-1, 5), (0, 6), (4, 7)]).mirrored() == profile([(-4, 7), (0, 6), (1, 5)])

test "a guess at the segment, right or wrong, changes no height" (guess: Int) {
  hill = profile([(-10, 100), (0, 105), (3, 104), (4, 90)])
  for offset in -10_000_000..=4_000_000 by 500_000 {
    for likely_segment in [guess, 0, 1, 2, 3, 4] {
      expect hill.point_at(offset, likely_segment) == hill.point_at(offset)
    }
  }
}
