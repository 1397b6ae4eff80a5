import ./profile { CurveLength, Pvi }
import ./sections { Section, Side, Slope }
import ./units { Elevation }

fn plain_side(slope: Slope) -> Side {
  Side {
    lane_width_mm: 3_500,
    lane_slope_percent: slope,
    shoulder_width_mm: 0,
    shoulder_slope_percent: 0,
    side_slope_percent: slope,
  }
}

fn straight(from: Pvi, to: Pvi, slope: Slope) -> Design {
  section = Section { station_mm: 0, left: plain_side(slope), right: plain_side(slope) }
  Design {
    tolerance_mm: 0,
    profile: Profile { points: [from, to] },
    sections: Sections { list: [section] },
  }
}

test "a height is rounded once, and a half goes away from zero" {
  // It rises 0.4 mm along the road and 0.4 mm across it, neither of which would round up alone.
  ramp =
    straight(Pvi { station_mm: 0, elevation_mm: 0 }, Pvi { station_mm: 10, elevation_mm: 1 }, 10)
  expect ramp.height_mm(Place { station_mm: 4, offset_mm: 0 }) == 0
  expect ramp.height_mm(Place { station_mm: 4, offset_mm: 4 }) == 1
  expect ramp.height_mm(Place { station_mm: 5, offset_mm: 0 }) == 1

  dip = straight(
    Pvi { station_mm: 0, elevation_mm: 0 },
    Pvi { station_mm: 10, elevation_mm: -1 },
    0,
  )
  expect dip.height_mm(Place { station_mm: 5, offset_mm: 0 }) == -1
}

test "the most extreme design has a height" {
  sign = each(1, -1)
  from = Pvi { station_mm: -10_000_000_000, elevation_mm: -10_000_000 * sign }
  to = Pvi { station_mm: 10_000_000_000, elevation_mm: 10_000_000 * sign }
  design = straight(from, to, if sign > 0 { 1_000 } else { -1_000 })
  expect design.height_mm(Place { station_mm: to.station_mm, offset_mm: 1_000_000 })
    == 20_000_000 * sign
}

// The model below is the surveying textbook's, in floats. It measures each curve from its start,
// where the code measures from the nearer end, and shares no function with the code.

fn grade(from: Pvi, to: Pvi) -> F64 {
  F64(to.elevation_mm - from.elevation_mm) / F64(to.station_mm - from.station_mm)
}

fn model_centerline(points: [Pvi], station: Int) -> F64? {
  for at, point in points {
    length = F64(point.curve_length_mm)
    x = F64(station - point.station_mm) + length / 2.0
    if 0.0 < x < length {
      (grade_in, grade_out) = (grade(points[at - 1], point), grade(point, points[at + 1]))
      start = F64(point.elevation_mm) - grade_in * length / 2.0
      return start + grade_in * x + (grade_out - grade_in) * x * x / (2.0 * length)
    }
  }

  for at in 1..points.size {
    (from, to) = (points[at - 1], points[at])
    if from.station_mm <= station <= to.station_mm {
      return F64(from.elevation_mm) + grade(from, to) * F64(station - from.station_mm)
    }
  }

  none
}

fn model_value(list: [Section], place: Place, field: fn(Side) -> Int) -> F64 {
  values =
    list.map(section => F64(field(if place.offset_mm < 0 { section.left } else { section.right })))
  if place.station_mm <= list[0].station_mm { return values[0] }
  for at in 1..list.size {
    (from, to) = (list[at - 1].station_mm, list[at].station_mm)
    if place.station_mm <= to {
      t = F64(place.station_mm - from) / F64(to - from)
      return values[at - 1] * (1.0 - t) + values[at] * t
    }
  }

  values[list.size - 1]
}

fn model_rise(list: [Section], place: Place) -> F64 {
  lane_edge = model_value(list, place, side => side.lane_width_mm)
  hinge = lane_edge + model_value(list, place, side => side.shoulder_width_mm)
  lane = model_value(list, place, side => side.lane_slope_percent.units) / 100_000.0
  shoulder = model_value(list, place, side => side.shoulder_slope_percent.units) / 100_000.0
  beyond = model_value(list, place, side => side.side_slope_percent.units) / 100_000.0

  out = F64(place.offset_mm.abs())
  if out <= lane_edge { return out * lane }
  if out <= hinge { return lane_edge * lane + (out - lane_edge) * shoulder }
  lane_edge * lane + (hinge - lane_edge) * shoulder + (out - hinge) * beyond
}

// Makes a valid profile of any points, by ordering them and shortening curves until they fit.
fn fitted(drawn: [Pvi]) -> List<Pvi> {
  var points = drawn.sorted_by(point => point.station_mm)
  points.dedup_by(point => point.station_mm)
  for at in 0..points.size {
    room = if at == 0 or at == points.size - 1 {
      0
    } else {
      behind =
        2 * (points[at].station_mm - points[at - 1].station_mm) - points[at - 1].curve_length_mm
      min(behind, 2 * (points[at + 1].station_mm - points[at].station_mm))
    }

    points[at].curve_length_mm = min(points[at].curve_length_mm, room)
  }

  points
}

test "heights agree with the textbook's formulas" (
  drawn_points: List<Pvi>,
  first: Section,
  more: List<Section>,
  drawn_place: Place,
) {
  points = fitted(drawn_points)
  if points.size < 2 { return }
  var list = (more + [first]).sorted_by(section => section.station_mm)
  list.dedup_by(section => section.station_mm)
  design = Design { tolerance_mm: 0, profile: Profile { points }, sections: Sections { list } }

  // A drawn station is seldom on a curve, so also try around each point and section.
  var stations: List<Int> = [drawn_place.station_mm]
  for point in points {
    for sixths in -4..=4 {
      stations.push(point.station_mm + point.curve_length_mm * sixths / 6)
    }
  }

  for at in 1..list.size {
    stations.push((list[at - 1].station_mm * 2 + list[at].station_mm) / 3)
  }

  for station in stations {
    place = Place { ..drawn_place, station_mm: Station.of(station) else continue }
    match model_centerline(points, station) {
      none => expect design.height_mm(place) is none
      some(centerline) => {
        height = design.height_mm(place) else panic("the model has a height here")

        // Half a millimeter of rounding, and a tenth of a micrometer before it.
        expect (F64(height) - centerline - model_rise(list, place)).abs() <= 0.5001
      }
    }
  }
}
