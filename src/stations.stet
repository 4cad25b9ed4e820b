// Works out which locations were asked for.
import ./numbers { Number }

// The most times that --every may go on to another station. Every line is held until the end, and a
// table of this many takes 0.7 GB or more. It's each meter of 1,000 km.
pub const max_strides = 1_000_000

// Asks for `from`, each `stride` after it that's short of `to`, and `to` itself.
pub data Interval { from: Number, to: Number, stride: Number }
  where from <= to, stride > 0, is_within_limit(from, to, stride)

pub fn is_within_limit(from: Number, to: Number, stride: Number) -> Bool {
  i128(to.units) - from.units <= i128(stride.units) * max_strides
}

// Returns each location once, in order along the road.
pub fn list(singles: [Number], interval: Interval?) -> List<Number> {
  claim result.size <= singles.size + max_strides + 1
  claim every i in 1..result.size { result[i - 1] < result[i] }
  claim every station: Number {
    result.has(station)
      == (singles.has(station) or interval is some(range) and range.asks_for(station))
  }

  var stations = copy singles
  if interval is some(range) { stations.append(range.stations()) }
  stations.sort()
  stations.dedup()
  stations
}

pub spec fn Interval.asks_for(self, station: Number) -> Bool {
  station == @to or @from <= station < @to and (station.units - @from.units) % @stride.units == 0
}

fn Interval.stations(self) -> List<Number> {
  claim result.size <= max_strides + 1
  claim every station: Number { result.has(station) == @asks_for(station) }

  var stations = List<Number>(), next = i128(@from.units)
  while next < @to.units {
    invariant next == @from.units + stations.size * @stride.units and stations.size <= max_strides

    stations.push(Number.units(Int(next)))
    next += @stride.units
  }

  stations.push(@to)
  stations
}

expect list([], Interval { from: 0, to: 40, stride: 20 }) == [0, 20, 40]
expect list([], Interval { from: -5, to: 20, stride: 20 }) == [-5, 15, 20]
expect list([], Interval { from: 7, to: 7, stride: 20 }) == [7]
expect list([], Interval { from: 0, to: 0.3, stride: 0.1 }) == [0, 0.1, 0.2, 0.3]
expect list([50, 20, 7.5, 50], Interval { from: 0, to: 20, stride: 20 }) == [0, 7.5, 20, 50]
expect list([2, 1, 2], none) == [1, 2]
expect list([], Interval { from: -9e12, to: 9e12, stride: 9e12 }) == [-9e12, 0, 9e12]
expect is_within_limit(-1, 0, 0.000001) and not is_within_limit(-1, 0.000001, 0.000001)
expect not is_within_limit(-9e12, 9e12, 1)
