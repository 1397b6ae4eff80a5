import big { Integer }
import ./fraction { Fraction }
import ./layers { Layer }
import ./profile { CurveLength, Pvi }
import ./samples { pvi }
import ./sections { Percent, Section, Side, Slope }
import ./units { Elevation }

fn plain_side(slope: Slope) -> Side {
  Side {
    lane_width_mm: 3_500,
    lane_slope_percent: slope,
    shoulder_width_mm: 0,
    shoulder_slope_percent: 0,
    side_slope_percent: slope,
  }
}

fn straight(from: Pvi, to: Pvi, slope: Slope) -> Design {
  section = Section { station_mm: 0, left: plain_side(slope), right: plain_side(slope) }
  Design {
    tolerance_mm: 0,
    profile: Profile { points: [from, to] },
    sections: Sections { list: [section] },
  }
}

test "a height is rounded once, and a half goes away from zero" {
  // It rises 0.4 mm along the road and 0.4 mm across it, neither of which would round up alone.
  ramp =
    straight(Pvi { station_mm: 0, elevation_mm: 0 }, Pvi { station_mm: 10, elevation_mm: 1 }, 10)
  expect ramp.height_mm(Place { station_mm: 4, offset_mm: 0 }) == 0
  expect ramp.height_mm(Place { station_mm: 4, offset_mm: 4 }) == 1
  expect ramp.height_mm(Place { station_mm: 5, offset_mm: 0 }) == 1

  dip = straight(
    Pvi { station_mm: 0, elevation_mm: 0 },
    Pvi { station_mm: 10, elevation_mm: -1 },
    0,
  )
  expect dip.height_mm(Place { station_mm: 5, offset_mm: 0 }) == -1
}

test "a height that's under a nanometer short of a half rounds toward zero" {
  dip = straight(pvi(0, 0), pvi(800_000_011, -1), 0)
  expect dip.height_mm(Place { station_mm: 400_000_005, offset_mm: 0 }) == 0

  crest = Design { ..dip, profile: Profile { points: [pvi(-500_001, 1), pvi(0, 2, 2), pvi(1, 0)] } }
  expect crest.height_mm(Place { station_mm: 0, offset_mm: 0 }) == 1
}

test "a rise of 5/18 across a taper's lane and 4/18 beyond it makes a half" {
  narrow = Side { ..plain_side(50), lane_width_mm: 0 }
  wide = Side { ..plain_side(0), lane_width_mm: 1, lane_slope_percent: 150 }
  list: List<Section> = [
    Section { station_mm: 3, left: narrow, right: narrow },
    Section { station_mm: 6, left: wide, right: wide },
  ]

  taper = Design { ..straight(pvi(0, 0), pvi(4, 0), 0), sections: Sections { list } }
  expect taper.height_mm(Place { station_mm: 4, offset_mm: 1 }) == 1
}

test "the most extreme design has a height" {
  sign = each(1, -1)
  from = Pvi { station_mm: -10_000_000_000, elevation_mm: -10_000_000 * sign }
  to = Pvi { station_mm: 10_000_000_000, elevation_mm: 10_000_000 * sign }
  design = straight(from, to, if sign > 0 { 1_000 } else { -1_000 })
  expect design.height_mm(Place { station_mm: to.station_mm, offset_mm: 1_000_000 })
    == 20_000_000 * sign
}

// The model below is the surveying textbook's, in fractions of any size, so it loses nothing until
// it rounds. It measures each curve from its start, and shares no function with the code.

data Ratio { top: Integer, bottom: Integer } where bottom.sign() > 0

fn Ratio.new(top: Int, bottom: Int = 1) -> Ratio {
  Ratio { top: Integer.from_int(top), bottom: Integer.from_int(bottom) }
}

fn Ratio.plus(self, other: Ratio) -> Ratio {
  top = @top.mul(other.bottom).add(other.top.mul(@bottom))
  Ratio { top, bottom: @bottom.mul(other.bottom) }
}

fn Ratio.times(self, other: Ratio) -> Ratio {
  Ratio { top: @top.mul(other.top), bottom: @bottom.mul(other.bottom) }
}

fn Ratio.minus(self, other: Ratio) -> Ratio { @plus(other.times(Ratio(-1))) }
fn Ratio.is_at_most(self, other: Ratio) -> Bool { @minus(other).top.sign() <= 0 }

fn Ratio.equals(self, fraction: Fraction) -> Bool {
  @top.mul(Integer.from_i128(fraction.denominator))
    == @bottom.mul(Integer.from_i128(fraction.numerator))
}

// Moves half a unit away from zero, and drops the fraction.
fn Ratio.rounded(self) -> Int {
  moved = @plus(Ratio(@top.sign(), 2))
  moved.top.div_rem_truncated(moved.bottom)?.quotient.to_int() else panic("a height is an Int")
}

fn grade(from: Pvi, to: Pvi) -> Ratio {
  Ratio(to.elevation_mm - from.elevation_mm, to.station_mm - from.station_mm)
}

fn model_centerline(points: [Pvi], station: Int) -> Ratio? {
  for at, point in points {
    length = point.curve_length_mm
    if 2 * (station - point.station_mm).abs() < length {
      x = Ratio(station - point.station_mm).plus(Ratio(length, 2))
      (grade_in, grade_out) = (grade(points[at - 1], point), grade(point, points[at + 1]))
      start = Ratio(point.elevation_mm).minus(grade_in.times(Ratio(length, 2)))
      bend = grade_out.minus(grade_in).times(x).times(x).times(Ratio(1, 2 * length))
      return start.plus(grade_in.times(x)).plus(bend)
    }
  }

  for at in 1..points.size {
    (from, to) = (points[at - 1], points[at])
    if from.station_mm <= station <= to.station_mm {
      return Ratio(from.elevation_mm).plus(grade(from, to).times(Ratio(station - from.station_mm)))
    }
  }

  none
}

fn model_value(list: [Section], station: Int, is_left: Bool, field: fn(Side) -> Int) -> Ratio {
  values = list.map(section => Ratio(field(if is_left { section.left } else { section.right })))
  if station <= list[0].station_mm { return values[0] }
  for at in 1..list.size {
    (from, to) = (list[at - 1].station_mm, list[at].station_mm)
    if station <= to {
      t = Ratio(station - from, to - from)
      return values[at - 1].plus(values[at].minus(values[at - 1]).times(t))
    }
  }

  values[list.size - 1]
}

fn model_offset(list: [Section], station: Int, point: PointName) -> Ratio {
  if point is :centerline { return Ratio(0) }
  is_left = point.name.starts_with("left")
  var out = model_value(list, station, is_left, side => side.lane_width_mm)
  if point.name.contains("shoulder") {
    out = out.plus(model_value(list, station, is_left, side => side.shoulder_width_mm))
  }

  if is_left { out.times(Ratio(-1)) } else { out }
}

fn model_rise(list: [Section], station: Int, offset: Ratio) -> Ratio {
  is_left = offset.top.sign() < 0
  lane_edge = model_value(list, station, is_left, side => side.lane_width_mm)
  hinge = lane_edge.plus(model_value(list, station, is_left, side => side.shoulder_width_mm))
  unit = Ratio(1, 100_000)
  lane = model_value(list, station, is_left, side => side.lane_slope_percent.units).times(unit)
  shoulder =
    model_value(list, station, is_left, side => side.shoulder_slope_percent.units).times(unit)
  beyond = model_value(list, station, is_left, side => side.side_slope_percent.units).times(unit)

  out = offset.times(Ratio(offset.top.sign()))
  if out.is_at_most(lane_edge) { return out.times(lane) }
  at_edge = lane_edge.times(lane)
  if out.is_at_most(hinge) { return at_edge.plus(out.minus(lane_edge).times(shoulder)) }
  at_edge.plus(hinge.minus(lane_edge).times(shoulder)).plus(out.minus(hinge).times(beyond))
}

fn expect_exact_height(design: Design, place: Place) {
  centerline = model_centerline(design.profile.points, place.station_mm) else {
    expect design.height_mm(place) is none
    return
  }

  rise = model_rise(design.sections.list, place.station_mm, Ratio(place.offset_mm))
  expect design.height_mm(place) == centerline.plus(rise).rounded()

  // Comparing the parts shows a loss of precision even where it doesn't change the millimeter.
  expect design.profile.height_mm(place.station_mm) is some(part) and centerline.equals(part)
  expect rise.equals(design.sections.rise_mm(place.station_mm, place.offset_mm))
}

fn expect_exact_points(surface: Design, place: Place, depth_mm: LayerDepth) {
  layer = Layer { name: "base", depth_mm, tolerance_mm: 0 }
  design = Design { ..surface, layers: Layers { list: [layer] } }
  (list, station) = (design.sections.list, place.station_mm)
  centerline = model_centerline(design.profile.points, station)
  for point in PointName.all.map(name => some(name)) + [none] {
    offset = point.map(name => model_offset(list, station, name)) else Ratio(place.offset_mm)
    rise = model_rise(list, station, offset)
    expect rise.equals(design.sections.rise_mm(station, place.offset_mm, point))
    expect design.height_mm(place, "base", point)
      == centerline.map(height => height.plus(rise).minus(Ratio(depth_mm)).rounded())

    if point is some(name) {
      expect design.across_mm(place, name) == offset.rounded() - place.offset_mm
    }
  }
}

// Makes a valid profile of any points, by ordering them and shortening curves until they fit.
fn fitted(drawn: [Pvi]) -> List<Pvi> {
  var points = drawn.sorted_by(point => point.station_mm)
  points.dedup_by(point => point.station_mm)
  for at in 0..points.size {
    room = if at == 0 or at == points.size - 1 {
      0
    } else {
      behind =
        2 * (points[at].station_mm - points[at - 1].station_mm) - points[at - 1].curve_length_mm
      min(behind, 2 * (points[at + 1].station_mm - points[at].station_mm))
    }

    points[at].curve_length_mm = min(points[at].curve_length_mm, room)
  }

  points
}

// Returns none if there are too few points or sections for a design.
fn fitted_design(drawn_points: [Pvi], drawn_sections: [Section]) -> Design? {
  points = fitted(drawn_points)
  var list = drawn_sections.sorted_by(section => section.station_mm)
  list.dedup_by(section => section.station_mm)
  if points.size < 2 or list.is_empty() { return none }
  Design { tolerance_mm: 0, profile: Profile { points }, sections: Sections { list } }
}

// A drawn station is seldom on a curve, so these are around each point and between the sections.
fn landmarks(design: Design) -> List<Station> {
  var stations = List<Station>()
  for point in design.profile.points {
    for sixths in -4..=4 {
      stations.push(Station.of(point.station_mm + point.curve_length_mm * sixths / 6) else continue)
    }
  }

  list = design.sections.list
  for at in 1..list.size {
    stations.push((list[at - 1].station_mm * 2 + list[at].station_mm) / 3)
  }

  stations.sorted()
}

test "heights agree with the textbook's formulas" (
  points: List<Pvi>,
  first: Section,
  more: List<Section>,
  place: Place,
  depth_mm: LayerDepth,
) {
  design = fitted_design(points, more + [first]) else return
  for station_mm in landmarks(design) + [place.station_mm] {
    expect_exact_height(design, Place { ..place, station_mm })
    expect_exact_points(design, Place { ..place, station_mm }, depth_mm)
  }
}

test "the longest curve, on the longest grades and taper, has exact heights" {
  (top, bottom) = each((10_000_000, -10_000_000), (-10_000_000, 10_000_000))
  points: List<Pvi> = [
    pvi(-10_000_000_000, bottom),
    pvi(1, top, 10_000_000),
    pvi(10_000_000_000, bottom),
  ]
  wide = Side { ..plain_side(1_000), lane_width_mm: 1_000_000 }
  design = fitted_design(points, [
    Section { station_mm: -10_000_000_000, left: wide, right: plain_side(-1_000) },
    Section { station_mm: 10_000_000_000, left: plain_side(999.999), right: wide },
  ]) else panic("it has enough of both")

  offset_mm = each(-1_000_000, 1_000_000)
  for station_mm in landmarks(design) {
    expect_exact_height(design, Place { station_mm, offset_mm })
    expect_exact_points(design, Place { station_mm, offset_mm }, 10_000)
  }
}

// A design that's drawn from the whole of its ranges hardly ever has a height near a half. A
// miniature has many, made of parts such as a third and a sixth.
type Spot = Int where 0 <= it <= 12
type Few = Int where -3 <= it <= 3
data MiniPoint { station: Spot, elevation: Few, curve_length: Spot }
data MiniSection { station: Spot, widths: [Few; 2], slopes: [Few; 3] }
data Miniature { points: [MiniPoint; 4], sections: [MiniSection; 3] }

// `stretch` turns a length along the miniature into one along the road.
fn Miniature.design(self, stretch: fn(Spot) -> Int) -> Design? {
  points = @points.map(point => {
    curve_length = min(stretch(point.curve_length), 10_000_000)  // the longest that's allowed
    pvi(stretch(point.station), point.elevation, curve_length)
  })

  sections = @sections.map(section => {
    side = Side {
      lane_width_mm: section.widths[0].abs(),
      lane_slope_percent: Percent(section.slopes[0] * 50),
      shoulder_width_mm: section.widths[1].abs(),
      shoulder_slope_percent: Percent(section.slopes[1] * 50),
      side_slope_percent: Percent(section.slopes[2] * 50),
    }

    Section { station_mm: stretch(section.station), left: side, right: side }
  })

  fitted_design(points, sections)
}

test "every height of a miniature is exact, though many end in just a half" (miniature: Miniature) {
  design = miniature.design(length => length) else return
  for station_mm in 0..=12 {
    for offset_mm in 0..=7 { expect_exact_height(design, Place { station_mm, offset_mm }) }
  }
}

test "every point of a miniature's layers is exact" (
  miniature: Miniature,
  offset_mm: Few,
  depth_mm: Spot,
) {
  design = miniature.design(length => length) else return
  for station_mm in 0..=12 {
    expect_exact_points(design, Place { station_mm, offset_mm }, depth_mm)
  }
}

// Stretched to thousands of kilometers, a miniature is so flat that its height is within a sliver
// of a half on both sides of each step to the next millimeter.
test "a height steps to the next millimeter at just the right station" (
  miniature: Miniature,
  offset_mm: Spot,
  nudge: Few,
) {
  factor = each(800_011, 800_000_011)  // The smaller one leaves room for whole curves.
  design = miniature.design(length => length * (factor + nudge * length)) else return
  stations = landmarks(design)
  for at in 1..stations.size {
    from = stations[at - 1]
    height = design.height_mm(Place { station_mm: from, offset_mm })
    step = from + (stations[at] - from).partition_point(along => {
      design.height_mm(Place { station_mm: from + along, offset_mm }) == height
    })

    for station_mm in [step - 1, step] {
      expect_exact_height(design, Place { station_mm, offset_mm })
    }
  }
}
