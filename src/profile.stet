// The height of the centerline: straight grades that meet at points of vertical intersection
// (PVIs), each of which may be rounded off by a symmetric parabola.
import json { Json }
import ./fraction { Fraction }
import ./rational { Rational, exactly, ratio, same_when_scaled }
import ./units { Elevation, Progress, Station }

// The horizontal length of a curve, up to 10 km. Half of it lies on each side of its PVI.
pub type CurveLength = Int where 0 <= it <= 10_000_000

pub data Pvi { station_mm: Station, elevation_mm: Elevation, curve_length_mm: CurveLength = 0 }
pub Pvi is Json

pub type Flaw = too_few | out_of_order(Int) | curves_overlap(Int) | curve_at_end(Int)

// The points are in order, and no curve overlaps another or passes an end of the road.
pub spec fn is_profile(points: [Pvi]) -> Bool {
  points.size >= 2
    and points[0].curve_length_mm == 0
    and points[points.size - 1].curve_length_mm == 0
    and every at in 1..points.size { points[at - 1].is_clear_of(points[at]) }
}

// Stations are doubled here and below, as a curve's length may be odd.
spec fn Pvi.is_clear_of(self, later: Pvi) -> Bool {
  @station_mm < later.station_mm
    and 2 * @station_mm + @curve_length_mm <= 2 * later.station_mm - later.curve_length_mm
}

// Returns why these points aren't a profile, with the position of the one at fault.
pub fn find_flaw(points: [Pvi]) -> Flaw? {
  claim (result is none) == is_profile(points)

  if points.size < 2 { return :too_few }
  for at in [0, points.size - 1] {
    if points[at].curve_length_mm > 0 { return :curve_at_end(at) }
  }

  for at in 1..points.size {
    (from, to) = (points[at - 1], points[at])
    run = to.station_mm - from.station_mm
    if run <= 0 { return :out_of_order(at) }
    if from.curve_length_mm + to.curve_length_mm > 2 * run { return :curves_overlap(at) }
  }

  none
}

pub data Profile { points: List<Pvi> } where find_flaw(points) is none

// The centerline's height as a surveying textbook gives it, or none beyond the profile's ends.
pub spec fn Profile.exact_height(self, station: Int) -> Rational? {
  if not @reaches(station) { return none }
  if @points.find_where(point => point.curve_covers(station)) is some(at) {
    return textbook_curve(try @points.get(at - 1), @points[at], try @points.get(at + 1), station)
  }

  next = max(try @points.find_where(point => point.station_mm >= station), 1)
  textbook_grade(@points[next - 1], try @points.get(next), station)
}

pub spec fn Profile.reaches(self, station: Int) -> Bool {
  @points.first() is some(first)
    and @points.last() is some(last)
    and first.station_mm <= station <= last.station_mm
}

spec fn Pvi.curve_covers(self, station: Int) -> Bool {
  2 * @station_mm - @curve_length_mm < 2 * station < 2 * @station_mm + @curve_length_mm
}

spec fn grade_between(from: Pvi, to: Pvi) -> Rational {
  ratio(to.elevation_mm - from.elevation_mm, to.station_mm - from.station_mm)
}

spec fn textbook_grade(from: Pvi, to: Pvi, station: Int) -> Rational {
  exactly(from.elevation_mm).plus(grade_between(from, to).times(exactly(station - from.station_mm)))
}

spec fn textbook_curve(before: Pvi, point: Pvi, after: Pvi, station: Int) -> Rational {
  (g1, g2) = (grade_between(before, point), grade_between(point, after))
  x = ratio(2 * (station - point.station_mm) + point.curve_length_mm, 2)  // from the curve's start
  parabola(point.elevation_mm, point.curve_length_mm, g1, g2, x)
}

// start + g1 x + (g2 - g1) x^2 / 2L
spec fn parabola(elevation: Int, length: Int, g1: Rational, g2: Rational, x: Rational) -> Rational {
  start = exactly(elevation).minus(g1.times(ratio(length, 2)))
  bend = g2.minus(g1).times(x).times(x).times(ratio(1, 2 * length))
  start.plus(g1.times(x)).plus(bend)
}

// Returns the exact height, or none before the first point and after the last.
pub fn Profile.height_mm(self, station: Station) -> Fraction? {
  claim never panics  // So no design overflows the fraction.
  claim (result is not none) == @reaches(station)
  claim if result is some(height) { height.value().is_within(10_000_000) }  // as an Elevation is
  claim if result is some(height) {
    @exact_height(station) is some(exact) and height.value().equals(exact)
  }

  proof all_are_clear(@points)
  if not (@points[0].station_mm <= station <= @points[@points.size - 1].station_mm) { return none }

  next = max(@points.partition_point(point => point.station_mm < station), 1)

  // Curves don't overlap, so at most one reaches the station, from a point on either side of it.
  for at in [next - 1, next] {
    if 2 * (station - @points[at].station_mm).abs() < @points[at].curve_length_mm {
      prove @points.find_where(point => point.curve_covers(station)) == at
      return height_on_curve(@points[at - 1], @points[at], @points[at + 1], station)
    }
  }

  (from, to) = (@points[next - 1], @points[next])
  progress = Progress.of(station, from.station_mm, to.station_mm)
  prove @points.find_where(point => point.curve_covers(station)) is none
  prove @exact_height(station) == textbook_grade(from, to, station)
  prove textbook_grade(from, to, station)
    == ratio(progress.scaled_between(from.elevation_mm, to.elevation_mm), progress.whole)
  Fraction {
    numerator: progress.scaled_between(from.elevation_mm, to.elevation_mm),
    denominator: progress.whole,
  }
}

// The parabola is (grade out * x^2 - grade in * y^2) / (2 * length) above its point, where x and y
// are the distances from its start and its end.
fn height_on_curve(before: Pvi, point: Pvi, after: Pvi, station: Station) -> Fraction {
  require 2 * (station - point.station_mm).abs() < point.curve_length_mm
  claim if before.is_clear_of(point) and point.is_clear_of(after) {
    result.value().equals(textbook_curve(before, point, after, station))
  }

  // A curve never rises above all three of its points, or dips below them.
  spec lowest = min(point.elevation_mm, min(before.elevation_mm, after.elevation_mm))
  spec highest = max(point.elevation_mm, max(before.elevation_mm, after.elevation_mm))
  claim if before.is_clear_of(point) and point.is_clear_of(after) {
    lowest * result.denominator <= result.numerator <= highest * result.denominator
  }

  (run_in, run_out) = (point.station_mm - before.station_mm, after.station_mm - point.station_mm)
  rise_in = point.elevation_mm - before.elevation_mm
  rise_out = after.elevation_mm - point.elevation_mm

  // These are doubled, as a length may be odd.
  twice_x = i128(point.curve_length_mm + 2 * (station - point.station_mm))
  twice_y = 2 * point.curve_length_mm - twice_x

  proof term_fits(twice_x, rise_out, run_in)
  proof term_fits(twice_y, rise_in, run_out)
  above = twice_x * twice_x * rise_out * run_in - twice_y * twice_y * rise_in * run_out
  denominator = i128(8 * point.curve_length_mm) * run_in * run_out
  proof parabola_about_its_point(
    point.elevation_mm,
    point.curve_length_mm,
    grade_between(before, point),
    grade_between(point, after),
    twice_x,
  )
  proof weighted_mean(
    before.elevation_mm,
    point.elevation_mm,
    after.elevation_mm,
    twice_y * twice_y * run_out,
    twice_x * twice_x * run_in,
    denominator,
    lowest,
    highest,
  )
  proof weights_fit(twice_x, twice_y, point.curve_length_mm, run_in, run_out)
  Fraction { numerator: point.elevation_mm * denominator + above, denominator }
}

// The units' ranges leave each term of `above` well inside an i128.
proof fn term_fits(twice: Int, rise: Int, run: Int) {
  require 0 <= twice <= 20_000_000, rise.abs() <= 20_000_000, run.abs() <= 20_000_000_000
  claim -(1 << 110) < twice * twice * rise * run < 1 << 110
}

proof fn all_are_clear(points: [Pvi]) {
  require is_profile(points)
  claim every j in 0..points.size {
    every i in 0..j { points[i].is_clear_of(points[j]) }
  }
}

// The code's form of the parabola is the textbook's, with a common factor left out.
proof fn parabola_about_its_point(
  elevation: Int,
  length: Int,
  g1: Rational,
  g2: Rational,
  twice_x: Int,
) {
  spec twice_y = 2 * length - twice_x
  spec above = twice_x * twice_x * g2.top * g1.bottom - twice_y * twice_y * g1.top * g2.bottom
  spec denominator = 8 * length * g1.bottom * g2.bottom
  spec textbook = parabola(elevation, length, g1, g2, ratio(twice_x, 2))
  claim if length > 0 and g1.bottom > 0 and g2.bottom > 0 {
    ratio(elevation * denominator + above, denominator).equals(textbook)
  }

  factor = 4 * g1.bottom * g1.bottom
  prove textbook.bottom == denominator * factor
  same_when_scaled(ratio(elevation * denominator + above, denominator), textbook, factor)
}

// A height on a curve is a weighted mean of its three points' elevations.
proof fn weighted_mean(
  a: Int,
  b: Int,
  c: Int,
  a_weight: Int,
  c_weight: Int,
  total: Int,
  low: Int,
  high: Int,
) {
  require low <= a <= high, low <= b <= high, low <= c <= high
  claim if a_weight >= 0 and c_weight >= 0 and a_weight + c_weight <= total {
    low * total <= b * total + c_weight * (c - b) - a_weight * (b - a) <= high * total
  }
}

proof fn weights_fit(twice_x: Int, twice_y: Int, length: Int, run_in: Int, run_out: Int) {
  require twice_x >= 0, twice_y >= 0, twice_x + twice_y == 2 * length

  spec (weight_in, weight_out) = (twice_y * twice_y * run_out, twice_x * twice_x * run_in)
  claim if length <= 2 * run_in and length <= 2 * run_out {
    weight_in >= 0 and weight_out >= 0 and weight_in + weight_out <= 8 * length * run_in * run_out
  }
}
