// The road's shape from side to side. Each width and slope changes evenly from one cross section to
// the next, which is how a lane tapers and a bend is banked.
import json { Json }
import ./fraction { Fraction }
import ./rational { Rational, exactly, ratio, same_when_scaled, tops_add_up }
import ./units { Offset, Progress, Station, max_station }

pub type Width = Int where 0 <= it <= 1_000_000

// A positive slope rises away from the centerline.
pub type Percent = Decimal(3)
pub type Slope = Percent where -1_000 <= it <= 1_000

// One half of the road, from the centerline outward. The side slope has no outer edge.
pub data Side {
  lane_width_mm: Width,
  lane_slope_percent: Slope,
  shoulder_width_mm: Width,
  shoulder_slope_percent: Slope,
  side_slope_percent: Slope,
}

pub data Section { station_mm: Station, left: Side, right: Side }
pub Section is Json

pub spec fn are_in_order(sections: [Section]) -> Bool {
  every at in 1..sections.size { sections[at - 1].station_mm < sections[at].station_mm }
}

// Returns the position of the first section that isn't beyond the one before it.
pub fn find_out_of_order(sections: [Section]) -> Int? {
  claim (result is none) == are_in_order(sections)

  for at in 1..sections.size {
    if sections[at].station_mm <= sections[at - 1].station_mm { return at }
  }

  none
}

pub data Sections { list: List<Section> }
  where not list.is_empty() and find_out_of_order(list) is none

// How far the surface is above the centerline, as a surveying textbook gives it.
pub spec fn Sections.exact_rise(self, station: Int, offset: Int) -> Rational {
  next = @list.find_where(section => section.station_mm >= station) else {
    last = @list[@list.size - 1].side_at(offset)
    return textbook_rise(last, last, exactly(0), offset.abs())
  }

  to = @list[next]
  if next == 0 {
    return textbook_rise(to.side_at(offset), to.side_at(offset), exactly(0), offset.abs())
  }

  from = @list[next - 1]
  along = ratio(station - from.station_mm, to.station_mm - from.station_mm)
  textbook_rise(from.side_at(offset), to.side_at(offset), along, offset.abs())
}

spec fn Section.side_at(self, offset: Int) -> Side {
  if offset < 0 { @left } else { @right }
}

// `along` goes from 0 at the side `a` to 1 at the side `b`.
spec fn textbook_rise(a: Side, b: Side, along: Rational, distance: Int) -> Rational {
  lane_width = blend(a.lane_width_mm, b.lane_width_mm, along)
  shoulder_width = blend(a.shoulder_width_mm, b.shoulder_width_mm, along)
  lane = blend_slopes(a.lane_slope_percent, b.lane_slope_percent, along)
  shoulder = blend_slopes(a.shoulder_slope_percent, b.shoulder_slope_percent, along)
  side = blend_slopes(a.side_slope_percent, b.side_slope_percent, along)
  walk_out(exactly(distance), lane_width, shoulder_width, lane, shoulder, side)
}

spec fn walk_out(
  out: Rational,
  lane_width: Rational,
  shoulder_width: Rational,
  lane: Rational,
  shoulder: Rational,
  side: Rational,
) -> Rational {
  if out.is_at_most(lane_width) { return out.times(lane) }
  (past_lane, at_lane_edge) = (out.minus(lane_width), lane_width.times(lane))
  if past_lane.is_at_most(shoulder_width) { return at_lane_edge.plus(past_lane.times(shoulder)) }
  at_lane_edge
    .plus(shoulder_width.times(shoulder))
    .plus(past_lane.minus(shoulder_width).times(side))
}

spec fn blend(start: Int, end: Int, along: Rational) -> Rational {
  exactly(start).plus(exactly(end - start).times(along))
}

// A Slope's units are thousandths of a percent.
spec fn blend_slopes(start: Slope, end: Slope, along: Rational) -> Rational {
  blend(start.units, end.units, along).times(ratio(1, 1_000 * 100))
}

// Exactly how far the surface is above the centerline. The first section also applies before its
// station, and the last one after.
pub fn Sections.rise_mm(self, station: Station, offset: Offset) -> Fraction {
  claim never panics  // So no design overflows the fraction.
  claim result.value().equals(@exact_rise(station, offset))
  claim result.value().is_within(10 * offset.abs())

  next = @list.partition_point(section => section.station_mm < station)
  (from, to) = (@list[max(next - 1, 0)], @list[min(next, @list.size - 1)])
  progress = if from.station_mm == to.station_mm {
    Progress { done: 0, whole: 1 }
  } else {
    Progress.of(station, from.station_mm, to.station_mm)
  }

  (start, end) = if offset < 0 { (from.left, to.left) } else { (from.right, to.right) }
  side_rise_mm(start, end, progress, offset.abs())
}

const units_in_100_percent = 100_000

// Each run and each slope here is multiplied by `progress.whole`, which the denominator undoes.
fn side_rise_mm(start: Side, end: Side, progress: Progress, distance_mm: Width) -> Fraction {
  proved require progress.whole <= 2 * max_station
  claim never panics
  claim result.value().is_within(10 * distance_mm)  // No slope is over 1,000%.
  claim result.value()
    .equals(textbook_rise(start, end, ratio(progress.done, progress.whole), distance_mm))

  lane_width = progress.scaled_between(start.lane_width_mm, end.lane_width_mm)
  shoulder_width = progress.scaled_between(start.shoulder_width_mm, end.shoulder_width_mm)
  lane_slope = scaled_slope(start.lane_slope_percent, end.lane_slope_percent, progress)
  shoulder_slope = scaled_slope(start.shoulder_slope_percent, end.shoulder_slope_percent, progress)
  side_slope = scaled_slope(start.side_slope_percent, end.side_slope_percent, progress)

  distance = i128(distance_mm) * progress.whole
  lane = min(distance, lane_width)
  shoulder = min(distance - lane, shoulder_width)
  beyond = distance - lane - shoulder

  proof product_is_within(lane, lane_slope, 1_000_000 * progress.whole)
  proof product_is_within(shoulder, shoulder_slope, 1_000_000 * progress.whole)
  proof product_is_within(beyond, side_slope, 1_000_000 * progress.whole)
  spec along = ratio(progress.done, progress.whole)
  prove blend(start.lane_width_mm, end.lane_width_mm, along) == ratio(lane_width, progress.whole)
  prove blend(start.shoulder_width_mm, end.shoulder_width_mm, along)
    == ratio(shoulder_width, progress.whole)
  prove blend_slopes(start.lane_slope_percent, end.lane_slope_percent, along)
    == ratio(lane_slope, progress.whole * 100_000)
  prove blend_slopes(start.shoulder_slope_percent, end.shoulder_slope_percent, along)
    == ratio(shoulder_slope, progress.whole * 100_000)
  prove blend_slopes(start.side_slope_percent, end.side_slope_percent, along)
    == ratio(side_slope, progress.whole * 100_000)
  proof walk_in_one_sum(
    distance_mm, progress.whole, lane_width, shoulder_width, lane_slope, shoulder_slope, side_slope,
  )
  Fraction {
    numerator: lane * lane_slope + shoulder * shoulder_slope + beyond * side_slope,
    denominator: i128(progress.whole) * progress.whole * units_in_100_percent,
  }
}

fn scaled_slope(start: Slope, end: Slope, progress: Progress) -> i128 {
  claim result.abs() <= 1_000_000 * progress.whole
  claim result == start.units * (progress.whole - progress.done) + end.units * progress.done
  claim never panics

  progress.scaled_between(start.units, end.units)
}

proof fn product_is_within(run: Int, slope: Int, steepest: Int) {
  require run >= 0, slope.abs() <= steepest
  claim -run * steepest <= run * slope <= run * steepest
}

// Adding up each strip's run times its slope gives what walking out across them does.
proof fn walk_in_one_sum(
  out: Int,
  whole: Int,
  lane_width: Int,
  shoulder_width: Int,
  s1: Int,
  s2: Int,
  s3: Int,
) {
  require whole > 0, shoulder_width >= 0

  spec lane = min(out * whole, lane_width)
  spec shoulder = min(out * whole - lane, shoulder_width)
  spec sum =
    ratio(lane * s1 + shoulder * s2 + (out * whole - lane - shoulder) * s3, whole * whole * 100_000)
  spec unit = whole * 100_000
  spec walked = walk_out(
    exactly(out),
    ratio(lane_width, whole),
    ratio(shoulder_width, whole),
    ratio(s1, unit),
    ratio(s2, unit),
    ratio(s3, unit),
  )
  claim sum.equals(walked)

  prove exactly(out).minus(ratio(lane_width, whole)).is_at_most(ratio(shoulder_width, whole))
    == (out * whole - lane_width <= shoulder_width)
  if out * whole <= lane_width {
    // On the lane it's the sum that has the common factor. Further out, it's the walk.
    same_when_scaled(walked, sum, whole)
  } else if out * whole - lane_width <= shoulder_width {
    same_when_scaled(sum, walked, whole * unit)
  } else {
    at_hinge = ratio(lane_width, whole)
      .times(ratio(s1, unit))
      .plus(ratio(shoulder_width, whole).times(ratio(s2, unit)))
    beyond = exactly(out)
      .minus(ratio(lane_width, whole))
      .minus(ratio(shoulder_width, whole))
      .times(ratio(s3, unit))
    same_when_scaled(ratio(lane * s1 + shoulder * s2, sum.bottom), at_hinge, sum.bottom)
    tops_add_up(
      lane * s1 + shoulder * s2,
      (out * whole - lane - shoulder) * s3,
      sum.bottom,
      at_hinge,
      beyond,
    )
  }
}
