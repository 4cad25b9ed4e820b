// The ground along the whole road: the surveyed profiles, and blends of them in between.
import ./ground { Point, Profile }
import ./numbers { Length, Number }

pub data Surveyed { station: Number, profile: Profile }

pub data Survey { profiles: List<Surveyed> }
  where profiles.size >= 1,
    every i in 1..profiles.size { profiles[i - 1].station < profiles[i].station }

pub type Source = surveyed | interpolated
pub data Terrain { profile: Profile, source: Source }

pub table NoGround | message: Str {
  before_survey    | "before the first surveyed profile"
  after_survey     | "after the last surveyed profile"
  gap_too_wide     | "the profiles before and after are further apart than --max-gap"
  no_overlap       | "the profiles before and after have no ground in common"
}

pub fn Survey.first_station(self) -> Number { @profiles[0].station }
pub fn Survey.last_station(self) -> Number { @profiles[@profiles.size - 1].station }

// Two profiles that are more than `max_gap` apart aren't blended.
pub fn Survey.terrain_at(self, station: Number, max_gap: Number?) -> Terrain {
  // A surveyed profile is used as it is.
  claim every known in @profiles {
    if known.station == station { succeeds and result.profile == known.profile }
  }

  // No ground is made up beyond what was surveyed, along the road or across it.
  claim if succeeds { @supports(station, result.profile) }

  if station < @first_station() { fail NoGround.before_survey }
  if station > @last_station() { fail NoGround.after_survey }

  next = @profiles.partition_point(known => known.station < station)
  after = @profiles[next]
  if after.station == station { return Terrain { profile: after.profile, source: :surveyed } }

  before = @profiles[next - 1]
  if max_gap is some(limit) and i128(after.station.units) - before.station.units > limit.units {
    fail NoGround.gap_too_wide
  }

  Terrain { profile: blend(before, after, station), source: :interpolated }
}

// The profile was surveyed at this station, or is no wider than its neighbor on either hand.
pub spec fn Survey.supports(self, station: Number, profile: Profile) -> Bool {
  (any known in @profiles { known.station == station and known.profile == profile })
    or any i in 1..@profiles.size {
      @profiles[i - 1].station < station < @profiles[i].station
        and is_within(profile, @profiles[i - 1].profile)
        and is_within(profile, @profiles[i].profile)
    }
}

pub spec fn is_within(inner: Profile, outer: Profile) -> Bool {
  outer.covers(inner.left_edge()) and outer.covers(inner.right_edge())
}

// At each offset that both profiles cover, the ground runs straight from one to the other.
fn blend(before: Surveyed, after: Surveyed, station: Number) -> Profile {
  require before.station < station < after.station
  claim if succeeds {
    is_within(result, before.profile) and is_within(result, after.profile)
  }

  var offsets = (before.profile.points + after.profile.points).map(point => point.offset)
  offsets.retain(offset => before.profile.covers(offset) and after.profile.covers(offset))
  offsets.sort()
  offsets.dedup()
  if offsets.size < 2 { fail NoGround.no_overlap }

  Profile {
    points: offsets.map(offset => Point {
      offset,
      height: blended_height(before, after, station, offset),
    }),
  }
}

fn blended_height(before: Surveyed, after: Surveyed, station: Number, offset: Length) -> Length {
  numbers.interpolate(
    before.station.units,
    before.profile.point_at(offset).height,
    after.station.units,
    after.profile.point_at(offset).height,
    station.units,
  )
}
