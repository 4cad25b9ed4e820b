import ./helpers { point, profile }

fn ray(start: Point, run: Length, rise: Length) -> Ray {
  Ray { start, gradient: Gradient { run, rise } }
}

fn meeting_on(ground: Profile, line: Ray) -> Point? {
  first_meeting(ground, line, ground.right_edge())
}

test "a slope meets level ground from above or below" {
  flat = profile([(-50, 100), (50, 100)])
  expect meeting_on(flat, ray(point(5, 103), 2, -1)) == point(11, 100)
  expect meeting_on(flat, ray(point(5, 99), 1, 3)) == point(5.333333, 100)
}

test "the first of several meetings wins" {
  ridges = profile([(0, 0), (4, 8), (8, 0), (12, 8), (16, 0)])
  expect meeting_on(ridges, ray(point(0, 4), 1, 0)) == point(2, 4)
  expect meeting_on(ridges, ray(point(3, 4), 1, 0)) == point(6, 4)
}

test "touching a peak is a meeting, and missing it by a millionth isn't" {
  touched = profile([(0, 0), (3, 9), (6, 0), (60, 0)])
  missed = profile([(0, 0), (3, 8.999999), (6, 0), (60, 0)])
  expect meeting_on(touched, ray(point(0, 10), 3, -1)) == point(3, 9)
  expect meeting_on(missed, ray(point(0, 10), 3, -1)) == point(30, 0)
}

test "a slope that starts on the ground meets it there" {
  hill = profile([(0, 0), (10, 5), (20, 0)])
  start = each(point(0, 0), point(4, 2), point(10, 5), point(20, 0))
  expect meeting_on(hill, ray(start, 2, each(-1, 0, 1))) == start
}

test "a slope that runs along the ground meets it where they join" {
  expect meeting_on(profile([(0, 0), (4, 8), (10, 5)]), ray(point(0, 10), 2, -1)) == point(4, 8)
}

test "the survey's last point counts, and nothing beyond it does" {
  expect meeting_on(profile([(0, 0), (6, 0)]), ray(point(0, 3), 2, -1)) == point(6, 0)
  expect meeting_on(profile([(0, 0), (5.999999, 0)]), ray(point(0, 3), 2, -1)) is none
}

test "a meeting behind the start doesn't count" {
  expect meeting_on(profile([(0, 0), (50, 0)]), ray(point(10, 1), 2, 1)) is none
}

test "the largest numbers don't overflow" {
  cliff = profile([(-1_000_000, 1_000_000), (1_000_000, -1_000_000)])
  steepest = ray(point(-1_000_000, -1_000_000), numbers.max_length, numbers.max_length)
  expect meeting_on(cliff, steepest) == point(0, 0)
}

test "a meeting that's rounded back to the reach is found, though it's on the next segment" {
  cliff = profile([(0, 0), (1, 0), (1.000001, 12), (9, 12)])
  expect first_meeting(cliff, ray(point(0, 3), 1, 0), 1_000_000) == point(1, 3)
}
