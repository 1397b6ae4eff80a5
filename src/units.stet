// Every length that comes in or goes out is a whole number of millimeters. The ranges are far
// beyond any real road, and keep the geometry's arithmetic from overflowing.

// The distance along the centerline, up to 10,000 km.
pub type Station = Int where -max_station <= it <= max_station
pub const max_station = 10_000_000_000

// The distance to the right of the centerline, facing the higher stations, up to 1 km. The left is
// negative.
pub type Offset = Int where -1_000_000 <= it <= 1_000_000

// A height above the project's datum, up to 10 km.
pub type Elevation = Int where -10_000_000 <= it <= 10_000_000

// A height in the design: an Elevation, and what the steepest slope adds across the widest lane and
// shoulder, less a layer's depth.
pub type Height = Int where -30_010_000 <= it <= 30_000_000

// The distance from a stake to a point of the road, which is positive to the right. It's enough to
// reach the edge of the widest shoulder from the farthest Offset on the other side.
pub type Across = Int where -3_000_000 <= it <= 3_000_000

// How far a station is along the way from one station to a later one.
pub data Progress { done: Int, whole: Int } where 0 <= done <= whole and whole > 0

pub fn Progress.of(station: Station, from: Station, to: Station) -> Progress {
  Progress { done: station - from, whole: to - from }
}

// The value here of something that changes evenly from `start` to `end`. It's multiplied by
// `whole`, which leaves nothing to round.
pub fn Progress.scaled_between(self, start: Int, end: Int) -> i128 {
  i128(start) * (@whole - @done) + i128(end) * @done
}
