// One revision of a road's design, and the height that it intends at each place.
import ./fraction
import ./layers { Layers }
import ./profile { Profile }
import ./rational { Rational }
import ./sections { Sections }
import ./units { Height, Offset, Station }

// How far a marking may be from the design before its stake has to be revisited.
pub type Tolerance = Int where 0 <= it <= 1_000_000

// `tolerance_mm` is the finished surface's. Each layer has its own.
pub data Design {
  tolerance_mm: Tolerance,
  profile: Profile,
  sections: Sections,
  layers: Layers = Layers { list: [] },
}

pub data Place { station_mm: Station, offset_mm: Offset }

// The height of the design's surface by the textbook's formulas, with nothing rounded.
pub spec fn Design.exact_height(self, place: Place) -> Rational? {
  centerline = try @profile.exact_height(place.station_mm)
  centerline.plus(@sections.exact_rise(place.station_mm, place.offset_mm))
}

pub spec fn Design.has_height(self, place: Place, height: Height?) -> Bool {
  match @exact_height(place) {
    some(exact) => height is some(whole) and exact.rounds_to(whole)
    none => height is none
  }
}

// Returns the exact height, rounded once to the nearest millimeter with a half going away from
// zero, or none beyond the ends of the profile.
pub fn Design.height_mm(self, place: Place) -> Height? {
  // So on every design, the sum fits a Height.
  claim never panics except ["deep recursion"]
  claim @has_height(place, result)

  claim (result is not none) == @profile.reaches(place.station_mm)

  centerline = try @profile.height_mm(place.station_mm)
  rise = @sections.rise_mm(place.station_mm, place.offset_mm)

  proof rational.sum_is_within(centerline.value(), rise.value(), 10_000_000, 10_000_000)
  spec exact_centerline = @profile.exact_height(place.station_mm) else rational.exactly(0)
  spec exact_rise = @sections.exact_rise(place.station_mm, place.offset_mm)

  // Each part equals the textbook's, so their sum does, and so it rounds to the same millimeter.
  proof rational.sums_are_equal(centerline.value(), rise.value(), exact_centerline, exact_rise)
  proof rational.equals_round_alike(
    centerline.value().plus(rise.value()),
    exact_centerline.plus(exact_rise),
  )
  fraction.round_sum(centerline, rise)
}
