// The ground along the whole road: the surveyed profiles, and blends of them in between.
import ./ground { Point, Profile }
import ./numbers { Length, Number }

pub data Surveyed { station: Number, profile: Profile }

pub data Survey { profiles: List<Surveyed> }
  where profiles.size >= 1,
    every i in 1..profiles.size { profiles[i - 1].station < profiles[i].station }

pub type Source = surveyed | interpolated
pub data Terrain { profile: Profile, source: Source }

pub table NoGround | message: Str {
  before_survey    | "before the first surveyed profile"
  after_survey     | "after the last surveyed profile"
  gap_too_wide     | "the profiles before and after are further apart than --max-gap"
  no_overlap       | "the profiles before and after have no ground in common"
}

pub fn Survey.first_station(self) -> Number { @profiles[0].station }
pub fn Survey.last_station(self) -> Number { @profiles[@profiles.size - 1].station }

// Two profiles that are more than `max_gap` apart aren't blended.
pub fn Survey.terrain_at(self, station: Number, max_gap: Number?) -> Terrain {
  claim never panics

  // A surveyed profile is used as it is.
  claim every known in @profiles {
    if known.station == station { succeeds and result.profile == known.profile }
  }

  // No ground is made up beyond what was surveyed, along the road or across it.
  claim if succeeds { @has_terrain(station, max_gap, result) }

  // Between two profiles, it's refused only if they're too far apart or share no width.
  claim every i in 1..@profiles.size {
    if can_blend(@profiles[i - 1], @profiles[i], station, max_gap) { succeeds }
  }

  if station < @first_station() { fail NoGround.before_survey }
  if station > @last_station() { fail NoGround.after_survey }

  next = @profiles.partition_point(known => known.station < station)
  after = @profiles[next]

  // No other profile can be at this station.
  prove every i, known in @profiles {
    if known.station == station { i == next }
  }

  if after.station == station { return Terrain { profile: after.profile, source: :surveyed } }

  before = @profiles[next - 1]
  if max_gap is some(limit) and i128(after.station.units) - before.station.units > limit.units {
    fail NoGround.gap_too_wide
  }

  Terrain { profile: blend(before, after, station), source: :interpolated }
}

// This is the survey's ground at the station, and its source says how it's known.
pub spec fn Survey.has_terrain(self, station: Number, max_gap: Number?, terrain: Terrain) -> Bool {
  match terrain.source {
    :surveyed => any known in @profiles {
      known.station == station and known.profile == terrain.profile
    }
    :interpolated => any i in 1..@profiles.size {
      can_blend(@profiles[i - 1], @profiles[i], station, max_gap)
        and is_blend(@profiles[i - 1], @profiles[i], station, terrain.profile)
    }
  }
}

pub spec fn can_blend(
  before: Surveyed,
  after: Surveyed,
  station: Number,
  max_gap: Number?,
) -> Bool {
  before.station < station < after.station
    and (if max_gap is some(limit) { after.station.units - before.station.units <= limit.units })
    and before.profile.left_edge() < after.profile.right_edge()
    and after.profile.left_edge() < before.profile.right_edge()
}

// The profile has the width that the two share, and every bend that either has within it. Each of
// its heights is rounded twice, across the road and then along it, by half a millionth at most.
pub spec fn is_blend(before: Surveyed, after: Surveyed, station: Number, profile: Profile) -> Bool {
  profile.left_edge() == max(before.profile.left_edge(), after.profile.left_edge())
    and profile.right_edge() == min(before.profile.right_edge(), after.profile.right_edge())
    and has_bends_of(profile, before.profile)
    and has_bends_of(profile, after.profile)
    and every point in profile.points {
      point.height == numbers.on_line(
        before.station.units,
        before.profile.height_at(point.offset),
        after.station.units,
        after.profile.height_at(point.offset),
        station.units,
      )
    }
}

pub spec fn has_bends_of(profile: Profile, other: Profile) -> Bool {
  every bend in other.points {
    if profile.covers(bend.offset) {
      any point in profile.points { point.offset == bend.offset }
    }
  }
}

// At each offset that both profiles cover, the ground runs straight from one to the other.
fn blend(before: Surveyed, after: Surveyed, station: Number) -> Profile {
  require before.station < station < after.station
  claim never panics
  claim if succeeds { is_blend(before, after, station, result) }
  claim succeeds == can_blend(before, after, station, none)

  var offsets = (before.profile.points + after.profile.points).map(point => point.offset)
  offsets.retain(offset => before.profile.covers(offset) and after.profile.covers(offset))
  offsets.sort()
  offsets.dedup()
  spec left = max(before.profile.left_edge(), after.profile.left_edge())
  spec right = min(before.profile.right_edge(), after.profile.right_edge())
  prove every offset in offsets { left <= offset <= right }
  prove every bend in before.profile.points {
    if left <= bend.offset <= right { offsets.has(bend.offset) }
  }

  prove every bend in after.profile.points {
    if left <= bend.offset <= right { offsets.has(bend.offset) }
  }

  prove if left <= right { offsets.has(left) and offsets.has(right) }
  prove if left <= right { offsets[0] == left and offsets[offsets.size - 1] == right }
  prove every i in 1..offsets.size { offsets[i - 1] < offsets[i] }
  if offsets.size < 2 { fail NoGround.no_overlap }

  blended = Profile {
    points: offsets.map(offset => Point {
      offset,
      height: blended_height(before, after, station, offset),
    }),
  }

  prove blended.left_edge() == left and blended.right_edge() == right
  prove has_bends_of(blended, before.profile)
  prove has_bends_of(blended, after.profile)
  blended
}

fn blended_height(before: Surveyed, after: Surveyed, station: Number, offset: Length) -> Length {
  numbers.interpolate(
    before.station.units,
    before.profile.point_at(offset).height,
    after.station.units,
    after.profile.point_at(offset).height,
    station.units,
  )
}
