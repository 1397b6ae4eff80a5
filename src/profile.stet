// The height of the centerline: straight grades that meet at points of vertical intersection
// (PVIs), each of which may be rounded off by a symmetric parabola.
import json { Json }
import ./units { Elevation, Progress, Station, nm_per_mm, scale }

// The horizontal length of a curve, up to 10 km. Half of it lies on each side of its PVI.
pub type CurveLength = Int where 0 <= it <= 10_000_000

pub data Pvi { station_mm: Station, elevation_mm: Elevation, curve_length_mm: CurveLength = 0 }
pub Pvi is Json

pub type Flaw = too_few | out_of_order(Int) | curves_overlap(Int) | curve_at_end(Int)

// Returns why these points aren't a profile, with the position of the one at fault.
pub fn find_flaw(points: [Pvi]) -> Flaw? {
  if points.size < 2 { return :too_few }
  for at in [0, points.size - 1] {
    if points[at].curve_length_mm > 0 { return :curve_at_end(at) }
  }

  for at in 1..points.size {
    (from, to) = (points[at - 1], points[at])
    run = to.station_mm - from.station_mm
    if run <= 0 { return :out_of_order(at) }
    if from.curve_length_mm + to.curve_length_mm > 2 * run { return :curves_overlap(at) }
  }

  none
}

pub data Profile { points: List<Pvi> } where find_flaw(points) is none

// Returns none before the first point and after the last.
pub fn Profile.height_nm(self, station: Station) -> Int? {
  if not (@points[0].station_mm <= station <= @points[@points.size - 1].station_mm) { return none }

  next = max(@points.partition_point(point => point.station_mm < station), 1)
  (from, to) = (@points[next - 1], @points[next])
  on_grade = Progress.of(station, from.station_mm, to.station_mm)
    .between(from.elevation_mm * nm_per_mm, to.elevation_mm * nm_per_mm)

  // Curves don't overlap, so no other point's can reach this far.
  on_grade + @curve_rise_nm(next - 1, station) + @curve_rise_nm(next, station)
}

// How far one point's curve is above the straight grades, which is negative on a crest. That's
// (grade out - grade in) * x^2 / (2 * length), where x is the distance from the curve's nearer end.
fn Profile.curve_rise_nm(self, at: Int, station: Station) -> Int {
  point = @points[at]
  length = point.curve_length_mm
  twice_x = length - 2 * (station - point.station_mm).abs()  // Doubled, as a length may be odd.
  if twice_x <= 0 { return 0 }

  grade_times(point, @points[at + 1], twice_x * twice_x, 8 * length)
    - grade_times(@points[at - 1], point, twice_x * twice_x, 8 * length)
}

// The rise in nanometers of the grade between two points, over `numerator / denominator` mm.
fn grade_times(from: Pvi, to: Pvi, numerator: Int, denominator: Int) -> Int {
  rise_nm = (to.elevation_mm - from.elevation_mm) * nm_per_mm
  scale(rise_nm, numerator, denominator * (to.station_mm - from.station_mm))
}
