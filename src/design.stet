// One revision of a road's design, and the height that it intends at each place.
import ./profile { Profile }
import ./sections { Sections }
import ./units { Height, Offset, Station, nm_per_mm, scale }

// How far a marking may be from the design before its stake has to be revisited.
pub type Tolerance = Int where 0 <= it <= 1_000_000

pub data Design { tolerance_mm: Tolerance, profile: Profile, sections: Sections }

pub data Place { station_mm: Station, offset_mm: Offset }

// Returns the height to the nearest millimeter, or none beyond the ends of the profile.
pub fn Design.height_mm(self, place: Place) -> Height? {
  centerline = try @profile.height_nm(place.station_mm)
  scale(centerline + @sections.rise_nm(place.station_mm, place.offset_mm), 1, nm_per_mm)
}
