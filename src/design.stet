// One revision of a road's design, and the height that it intends at each place.
import ./fraction
import ./profile { Profile }
import ./sections { Sections }
import ./units { Height, Offset, Station }

// How far a marking may be from the design before its stake has to be revisited.
pub type Tolerance = Int where 0 <= it <= 1_000_000

pub data Design { tolerance_mm: Tolerance, profile: Profile, sections: Sections }

pub data Place { station_mm: Station, offset_mm: Offset }

// Returns the exact height, rounded once to the nearest millimeter with a half going away from
// zero, or none beyond the ends of the profile.
pub fn Design.height_mm(self, place: Place) -> Height? {
  centerline = try @profile.height_mm(place.station_mm)
  fraction.round_sum(centerline, @sections.rise_mm(place.station_mm, place.offset_mm))
}
