// The height of the centerline: straight grades that meet at points of vertical intersection
// (PVIs), each of which may be rounded off by a symmetric parabola.
import json { Json }
import ./fraction { Fraction }
import ./units { Elevation, Progress, Station }

// The horizontal length of a curve, up to 10 km. Half of it lies on each side of its PVI.
pub type CurveLength = Int where 0 <= it <= 10_000_000

pub data Pvi { station_mm: Station, elevation_mm: Elevation, curve_length_mm: CurveLength = 0 }
pub Pvi is Json

pub type Flaw = too_few | out_of_order(Int) | curves_overlap(Int) | curve_at_end(Int)

// Returns why these points aren't a profile, with the position of the one at fault.
pub fn find_flaw(points: [Pvi]) -> Flaw? {
  if points.size < 2 { return :too_few }
  for at in [0, points.size - 1] {
    if points[at].curve_length_mm > 0 { return :curve_at_end(at) }
  }

  for at in 1..points.size {
    (from, to) = (points[at - 1], points[at])
    run = to.station_mm - from.station_mm
    if run <= 0 { return :out_of_order(at) }
    if from.curve_length_mm + to.curve_length_mm > 2 * run { return :curves_overlap(at) }
  }

  none
}

pub data Profile { points: List<Pvi> } where find_flaw(points) is none

// Returns the exact height, or none before the first point and after the last.
pub fn Profile.height_mm(self, station: Station) -> Fraction? {
  claim never panics  // So no design overflows the fraction.

  if not (@points[0].station_mm <= station <= @points[@points.size - 1].station_mm) { return none }

  next = max(@points.partition_point(point => point.station_mm < station), 1)

  // Curves don't overlap, so at most one reaches the station, from a point on either side of it.
  for at in [next - 1, next] {
    if 2 * (station - @points[at].station_mm).abs() < @points[at].curve_length_mm {
      return height_on_curve(@points[at - 1], @points[at], @points[at + 1], station)
    }
  }

  (from, to) = (@points[next - 1], @points[next])
  progress = Progress.of(station, from.station_mm, to.station_mm)
  Fraction {
    numerator: progress.scaled_between(from.elevation_mm, to.elevation_mm),
    denominator: progress.whole,
  }
}

// The parabola is (grade out * x^2 - grade in * y^2) / (2 * length) above its point, where x and y
// are the distances from its start and its end.
fn height_on_curve(before: Pvi, point: Pvi, after: Pvi, station: Station) -> Fraction {
  require 2 * (station - point.station_mm).abs() < point.curve_length_mm

  (run_in, run_out) = (point.station_mm - before.station_mm, after.station_mm - point.station_mm)
  rise_in = point.elevation_mm - before.elevation_mm
  rise_out = after.elevation_mm - point.elevation_mm

  // These are doubled, as a length may be odd.
  twice_x = i128(point.curve_length_mm + 2 * (station - point.station_mm))
  twice_y = 2 * point.curve_length_mm - twice_x

  proof term_fits(twice_x, rise_out, run_in)
  proof term_fits(twice_y, rise_in, run_out)
  above = twice_x * twice_x * rise_out * run_in - twice_y * twice_y * rise_in * run_out
  denominator = i128(8 * point.curve_length_mm) * run_in * run_out
  Fraction { numerator: point.elevation_mm * denominator + above, denominator }
}

// The units' ranges leave each term of `above` well inside an i128.
proof fn term_fits(twice: Int, rise: Int, run: Int) {
  require 0 <= twice <= 20_000_000, rise.abs() <= 20_000_000, run.abs() <= 20_000_000_000
  claim -(1 << 110) < twice * twice * rise * run < 1 << 110
}
