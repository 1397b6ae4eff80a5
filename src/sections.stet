// The road's shape from side to side. Each width and slope changes evenly from one cross section to
// the next, which is how a lane tapers and a bend is banked.
import json { Json }
import ./fraction { Fraction }
import ./units { Offset, Progress, Station }

pub type Width = Int where 0 <= it <= 1_000_000

// A positive slope rises away from the centerline.
pub type Percent = Decimal(3)
pub type Slope = Percent where -1_000 <= it <= 1_000

// One half of the road, from the centerline outward. The side slope has no outer edge.
pub data Side {
  lane_width_mm: Width,
  lane_slope_percent: Slope,
  shoulder_width_mm: Width,
  shoulder_slope_percent: Slope,
  side_slope_percent: Slope,
}

pub data Section { station_mm: Station, left: Side, right: Side }
pub Section is Json

// Returns the position of the first section that isn't beyond the one before it.
pub fn find_out_of_order(sections: [Section]) -> Int? {
  for at in 1..sections.size {
    if sections[at].station_mm <= sections[at - 1].station_mm { return at }
  }

  none
}

pub data Sections { list: List<Section> }
  where not list.is_empty() and find_out_of_order(list) is none

// Exactly how far the surface is above the centerline. The first section also applies before its
// station, and the last one after.
pub fn Sections.rise_mm(self, station: Station, offset: Offset) -> Fraction {
  claim never panics  // So no design overflows the fraction.

  next = @list.partition_point(section => section.station_mm < station)
  (from, to) = (@list[max(next - 1, 0)], @list[min(next, @list.size - 1)])
  progress = if from.station_mm == to.station_mm {
    Progress { done: 0, whole: 1 }
  } else {
    Progress.of(station, from.station_mm, to.station_mm)
  }

  (start, end) = if offset < 0 { (from.left, to.left) } else { (from.right, to.right) }
  side_rise_mm(start, end, progress, offset.abs())
}

const units_in_100_percent = 100_000

// Each run and each slope here is multiplied by `progress.whole`, which the denominator undoes.
fn side_rise_mm(start: Side, end: Side, progress: Progress, distance_mm: Width) -> Fraction {
  distance = i128(distance_mm) * progress.whole
  lane = min(distance, progress.scaled_between(start.lane_width_mm, end.lane_width_mm))
  shoulder =
    min(distance - lane, progress.scaled_between(start.shoulder_width_mm, end.shoulder_width_mm))
  beyond = distance - lane - shoulder

  Fraction {
    numerator: lane * scaled_slope(start.lane_slope_percent, end.lane_slope_percent, progress)
      + shoulder * scaled_slope(start.shoulder_slope_percent, end.shoulder_slope_percent, progress)
      + beyond * scaled_slope(start.side_slope_percent, end.side_slope_percent, progress),
    denominator: i128(progress.whole) * progress.whole * units_in_100_percent,
  }
}

fn scaled_slope(start: Slope, end: Slope, progress: Progress) -> i128 {
  progress.scaled_between(start.units, end.units)
}
