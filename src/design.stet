// One revision of a road's design, and the height that it intends at each place.
import ./fraction
import ./layers { LayerDepth, Layers }
import ./profile { Profile }
import ./rational { Rational, exactly }
import ./sections { PointName, Sections }
import ./units { Across, Height, Offset, Station }

// How far a marking may be from the design before its stake has to be revisited.
pub type Tolerance = Int where 0 <= it <= 1_000_000

// `tolerance_mm` is the finished surface's. Each layer has its own.
pub data Design {
  tolerance_mm: Tolerance,
  profile: Profile,
  sections: Sections,
  layers: Layers = Layers { list: [] },
}

pub data Place { station_mm: Station, offset_mm: Offset }

// How far down a layer is, or none if the design has no such layer. Here and below, a `layer`
// that's none is the finished surface.
pub fn Design.depth_of(self, layer: Text?) -> LayerDepth? {
  claim result == if layer is some(name) { @layers.named(name)?.depth_mm } else { some(0) }

  name = layer else return 0
  @layers.named(name)?.depth_mm
}

pub fn Design.tolerance_of(self, layer: Text?) -> Tolerance? {
  claim result
    == if layer is some(name) { @layers.named(name)?.tolerance_mm } else { some(@tolerance_mm) }

  name = layer else return @tolerance_mm
  @layers.named(name)?.tolerance_mm
}

pub fn Design.has_layer(self, layer: Text?) -> Bool {
  claim result == (layer is none or any listed in @layers.list { layer == listed.name })

  @depth_of(layer) is not none
}

// The height of a layer at a point, or at the place itself if `point` is none. It's by the
// textbook's formulas, with nothing rounded.
pub spec fn Design.exact_height(self, place: Place, layer: Text?, point: PointName?) -> Rational? {
  centerline = try @profile.exact_height(place.station_mm)
  offset = @sections.marked_offset(place.station_mm, place.offset_mm, point)
  rise = @sections.exact_rise(place.station_mm, offset)
  centerline.plus(rise.minus(exactly(try @depth_of(layer))))
}

pub spec fn Design.has_height(
  self,
  place: Place,
  layer: Text?,
  point: PointName?,
  height: Height?,
) -> Bool {
  match @exact_height(place, layer, point) {
    some(exact) => height is some(whole) and exact.rounds_to(whole)
    none => height is none
  }
}

// Returns the exact height, rounded once to the nearest millimeter with a half going away from
// zero, or none beyond the ends of the profile or if the design has no such layer.
pub fn Design.height_mm(
  self,
  place: Place,
  layer: Text? = none,
  point: PointName? = none,
) -> Height? {
  // So on every design, the sum fits a Height.
  claim never panics except ["deep recursion"]
  claim @has_height(place, layer, point, result)

  claim (result is not none) == (@profile.reaches(place.station_mm) and @has_layer(layer))

  depth = try @depth_of(layer)
  centerline = try @profile.height_mm(place.station_mm)
  surface = @sections.rise_mm(place.station_mm, place.offset_mm, point)
  rise = surface.minus(depth)

  proof rational.sum_is_within(centerline.value(), rise.value(), 10_000_000, 20_010_000)
  proof rational.sum_is_at_most(centerline.value(), rise.value(), 10_000_000, 20_000_000)
  spec exact_centerline = @profile.exact_height(place.station_mm) else exactly(0)
  spec offset = @sections.marked_offset(place.station_mm, place.offset_mm, point)
  spec exact_surface = @sections.exact_rise(place.station_mm, offset)
  spec exact_rise = exact_surface.minus(exactly(depth))

  // Each part equals the textbook's, so their sum does, and so it rounds to the same millimeter.
  proof rational.sums_are_equal(surface.value(), exactly(-depth), exact_surface, exactly(-depth))
  proof rational.sums_are_equal(centerline.value(), rise.value(), exact_centerline, exact_rise)
  proof rational.equals_round_alike(
    centerline.value().plus(rise.value()),
    exact_centerline.plus(exact_rise),
  )
  fraction.round_sum(centerline, rise)
}

// Whether going `across` from the place leads to the point, to the nearest millimeter.
pub spec fn Design.has_point_at(self, place: Place, point: PointName, across: Int) -> Bool {
  @sections.exact_offset(place.station_mm, point).rounds_to(place.offset_mm + across)
}

// It's the point's offset that's rounded and not the distance, so all of the stakes for one point
// lead to the same millimeter.
pub fn Design.across_mm(self, place: Place, point: PointName) -> Across {
  claim never panics  // So on every design, the distance fits an Across.
  claim @has_point_at(place, point, result)

  @sections.offset_mm(place.station_mm, point).rounded() - place.offset_mm
}
