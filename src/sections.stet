// The road's shape from side to side. Each width and slope changes evenly from one cross section to
// the next, which is how a lane tapers and a bend is banked.
//
// The textbook's formulas come first, and then the code, whose claims say that it agrees with them.
// A line that begins with `proof` only guides the prover, by a lemma in lemmas/sections.stet.
part lemmas/sections

import json { Json }
import ./fraction { Fraction }
import ./rational { Rational, exactly, ratio, same_when_scaled, tops_add_up }
import ./units { Offset, Progress, Station, max_station }

pub type Width = Int where 0 <= it <= 1_000_000

// A positive slope rises away from the centerline.
pub type Percent = Decimal(3)
pub type Slope = Percent where -1_000 <= it <= 1_000

// One half of the road, from the centerline outward. The side slope has no outer edge.
pub data Side {
  lane_width_mm: Width,
  lane_slope_percent: Slope,
  shoulder_width_mm: Width,
  shoulder_slope_percent: Slope,
  side_slope_percent: Slope,
}

pub data Section { station_mm: Station, left: Side, right: Side }
pub Section is Json

pub spec fn are_in_order(sections: [Section]) -> Bool {
  every at in 1..sections.size { sections[at - 1].station_mm < sections[at].station_mm }
}

// Returns the position of the first section that isn't beyond the one before it.
pub fn find_out_of_order(sections: [Section]) -> Int? {
  claim (result is none) == are_in_order(sections)

  for at in 1..sections.size {
    if sections[at].station_mm <= sections[at - 1].station_mm { return at }
  }

  none
}

pub data Sections { list: List<Section> }
  where not list.is_empty() and find_out_of_order(list) is none

// A point of the road that a stake may be marked for. An edge is the strip's outer one.
pub type PointName =
  | centerline
  | left_lane_edge
  | right_lane_edge
  | left_shoulder_edge
  | right_shoulder_edge

// The sections on each side of a station, and how far it is from the first to the second.
spec fn Sections.around(self, station: Int) -> (Section, Section, Rational) {
  last = @list[@list.size - 1]
  next =
    @list.find_where(section => section.station_mm >= station) else return (last, last, exactly(0))

  to = @list[next]
  if next == 0 { return (to, to, exactly(0)) }

  from = @list[next - 1]
  (from, to, ratio(station - from.station_mm, to.station_mm - from.station_mm))
}

// Where a point is at this station, with nothing rounded.
pub spec fn Sections.exact_offset(self, station: Int, point: PointName) -> Rational {
  (from, to, along) = @around(station)
  blend(from.textbook_offset(point), to.textbook_offset(point), along)
}

spec fn Section.textbook_offset(self, point: PointName) -> Int {
  match point {
    :centerline => 0
    :left_lane_edge => -@left.lane_width_mm
    :right_lane_edge => @right.lane_width_mm
    :left_shoulder_edge => -(@left.lane_width_mm + @left.shoulder_width_mm)
    :right_shoulder_edge => @right.lane_width_mm + @right.shoulder_width_mm
  }
}

// The offset that a stake's marking is for: its point's, or its own if it names none.
pub spec fn Sections.marked_offset(self, station: Int, offset: Int, point: PointName?) -> Rational {
  if point is some(name) { @exact_offset(station, name) } else { exactly(offset) }
}

// How far the surface is above the centerline, as a surveying textbook gives it.
pub spec fn Sections.exact_rise(self, station: Int, offset: Rational) -> Rational {
  (from, to, along) = @around(station)
  if offset.top < 0 {
    textbook_rise(from.left, to.left, along, ratio(-offset.top, offset.bottom))
  } else {
    textbook_rise(from.right, to.right, along, offset)
  }
}

// `along` goes from 0 at the side `a` to 1 at the side `b`.
spec fn textbook_rise(a: Side, b: Side, along: Rational, distance: Rational) -> Rational {
  lane_width = blend(a.lane_width_mm, b.lane_width_mm, along)
  shoulder_width = blend(a.shoulder_width_mm, b.shoulder_width_mm, along)
  lane = blend_slopes(a.lane_slope_percent, b.lane_slope_percent, along)
  shoulder = blend_slopes(a.shoulder_slope_percent, b.shoulder_slope_percent, along)
  side = blend_slopes(a.side_slope_percent, b.side_slope_percent, along)
  walk_out(distance, lane_width, shoulder_width, lane, shoulder, side)
}

// The rise at `out` from the centerline, crossing each strip at its slope.
spec fn walk_out(
  out: Rational,
  lane_width: Rational,
  shoulder_width: Rational,
  lane: Rational,
  shoulder: Rational,
  side: Rational,
) -> Rational {
  if out.is_at_most(lane_width) { return out.times(lane) }
  (past_lane, at_lane_edge) = (out.minus(lane_width), lane_width.times(lane))
  if past_lane.is_at_most(shoulder_width) { return at_lane_edge.plus(past_lane.times(shoulder)) }
  at_lane_edge
    .plus(shoulder_width.times(shoulder))
    .plus(past_lane.minus(shoulder_width).times(side))
}

spec fn blend(start: Int, end: Int, along: Rational) -> Rational {
  exactly(start).plus(exactly(end - start).times(along))
}

// A Slope's units are thousandths of a percent.
spec fn blend_slopes(start: Slope, end: Slope, along: Rational) -> Rational {
  blend(start.units, end.units, along).times(ratio(1, 1_000 * 100))
}

// The road's shape at one station, on its way from one section to the next.
data Slice { from: Section, to: Section, progress: Progress }

// The first section also applies before its station, and the last one after.
fn Sections.slice_at(self, station: Station) -> Slice {
  claim never panics
  claim result.progress.whole <= 2 * max_station
  claim @around(station)
    == (result.from, result.to, ratio(result.progress.done, result.progress.whole))

  next = @list.partition_point(section => section.station_mm < station)
  (from, to) = (@list[max(next - 1, 0)], @list[min(next, @list.size - 1)])
  progress = if from.station_mm == to.station_mm {
    Progress { done: 0, whole: 1 }
  } else {
    Progress.of(station, from.station_mm, to.station_mm)
  }

  Slice { from, to, progress }
}

// A point's offset, multiplied by `progress.whole`.
fn Slice.scaled_offset(self, point: PointName) -> i128 {
  claim never panics
  claim result.abs() <= 2_000_000 * @progress.whole
  claim ratio(result, @progress.whole) == blend(
    @from.textbook_offset(point),
    @to.textbook_offset(point),
    ratio(@progress.done, @progress.whole),
  )

  @progress.scaled_between(@from.offset_of(point), @to.offset_of(point))
}

fn Section.offset_of(self, point: PointName) -> Int {
  side = if point is :left_lane_edge | :left_shoulder_edge { @left } else { @right }
  distance = match point {
    :centerline => 0
    :left_lane_edge | :right_lane_edge => side.lane_width_mm
    :left_shoulder_edge | :right_shoulder_edge => side.lane_width_mm + side.shoulder_width_mm
  }

  if point is :left_lane_edge | :left_shoulder_edge { -distance } else { distance }
}

// Exactly where a point is at this station.
pub fn Sections.offset_mm(self, station: Station, point: PointName) -> Fraction {
  claim never panics
  claim result.value() == @exact_offset(station, point)
  claim result.value().is_within(2_000_000)

  slice = @slice_at(station)
  Fraction { numerator: slice.scaled_offset(point), denominator: slice.progress.whole }
}

// Exactly how far the surface is above the centerline at `point`, or at `offset` if there's none.
pub fn Sections.rise_mm(
  self,
  station: Station,
  offset: Offset,
  point: PointName? = none,
) -> Fraction {
  claim never panics  // So no design overflows the fraction.
  claim result.value().equals(@exact_rise(station, @marked_offset(station, offset, point)))
  claim result.value().is_within(20_000_000), result.denominator <= 1 << 90

  slice = @slice_at(station)
  Slice { from, to, progress } = slice
  scaled = if point is some(name) {
    slice.scaled_offset(name)
  } else {
    i128(offset) * progress.whole
  }

  (start, end) = if scaled < 0 { (from.left, to.left) } else { (from.right, to.right) }
  rise = side_rise_mm(start, end, progress, scaled.abs())

  proof own_offset_needs_no_scaling(rise.value(), start, end, progress, offset, scaled)
  rise
}

const units_in_100_percent = 100_000

// `distance`, and each run and slope here, is multiplied by `progress.whole`, which the denominator
// undoes.
fn side_rise_mm(start: Side, end: Side, progress: Progress, distance: i128) -> Fraction {
  proved require progress.whole <= 2 * max_station and 0 <= distance <= 2_000_000 * progress.whole
  claim never panics
  claim result.value().is_within(20_000_000)  // No slope is over 1,000%.
  claim result.denominator <= 1 << 90
  claim result.value().equals(
    textbook_rise(start, end, ratio(progress.done, progress.whole), ratio(distance, progress.whole))
  )

  lane_width = progress.scaled_between(start.lane_width_mm, end.lane_width_mm)
  shoulder_width = progress.scaled_between(start.shoulder_width_mm, end.shoulder_width_mm)
  lane_slope = scaled_slope(start.lane_slope_percent, end.lane_slope_percent, progress)
  shoulder_slope = scaled_slope(start.shoulder_slope_percent, end.shoulder_slope_percent, progress)
  side_slope = scaled_slope(start.side_slope_percent, end.side_slope_percent, progress)

  // How much of the distance lies on each strip.
  lane = min(distance, lane_width)
  shoulder = min(distance - lane, shoulder_width)
  beyond = distance - lane - shoulder

  proof product_is_within(lane, lane_slope, 1_000_000 * progress.whole)
  proof product_is_within(shoulder, shoulder_slope, 1_000_000 * progress.whole)
  proof product_is_within(beyond, side_slope, 1_000_000 * progress.whole)
  proof scaled_values_are_blends(start, end, progress)
  proof sum_of_strips_is_walk(
    distance, progress.whole, lane_width, shoulder_width, lane_slope, shoulder_slope, side_slope,
  )

  Fraction {
    numerator: lane * lane_slope + shoulder * shoulder_slope + beyond * side_slope,
    denominator: i128(progress.whole) * progress.whole * units_in_100_percent,
  }
}

fn scaled_slope(start: Slope, end: Slope, progress: Progress) -> i128 {
  claim result.abs() <= 1_000_000 * progress.whole
  claim result == start.units * (progress.whole - progress.done) + end.units * progress.done
  claim never panics

  progress.scaled_between(start.units, end.units)
}
