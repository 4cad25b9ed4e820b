import ./helpers { profile }

fn sample() -> Survey {
  Survey {
    profiles: [
      Surveyed { station: 0, profile: profile([(-20, 100), (0, 100), (10, 110)]) },
      Surveyed { station: 40, profile: profile([(-10, 104), (5, 104), (30, 104)]) },
      Surveyed { station: 50, profile: profile([(30, 104), (40, 104)]) },
    ],
  }
}

test "a surveyed station keeps its whole profile" {
  expect sample().terrain_at(0, 0)
    == Terrain { profile: sample().profiles[0].profile, source: :surveyed }
}

test "a blend has the bends of both profiles, and only the width that they share" {
  blended = profile([(-10, 101), (0, 101), (5, 104.75), (10, 108.5)])
  expect sample().terrain_at(10, none) == Terrain { profile: blended, source: :interpolated }
}

test "there's no ground beyond the survey's ends" {
  expect sample().terrain_at(-0.000001, none) fails :before_survey
  expect sample().terrain_at(50.000001, none) fails :after_survey
}

test "profiles that are too far apart, or that share no width, aren't blended" {
  expect sample().terrain_at(10, 40).source == :interpolated
  expect sample().terrain_at(10, 39.999999) fails :gap_too_wide
  expect sample().terrain_at(45, none) fails :no_overlap
}
