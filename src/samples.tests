// Values that several modules' tests use.
import ./design { Design }
import ./fraction { Fraction }
import ./profile { CurveLength, Profile, Pvi }
import ./sections { Section, Sections, Side }
import ./units { Elevation, Station }

pub fn pvi(station_mm: Station, elevation_mm: Elevation, curve_length_mm: CurveLength = 0) -> Pvi {
  Pvi { station_mm, elevation_mm, curve_length_mm }
}

pub fn is_exactly(actual: Fraction?, whole: Int) -> Bool {
  actual is some(fraction) and fraction.numerator == whole * fraction.denominator
}

// A flat road of 1 km, with a tolerance of 10 mm.
pub fn level_design(elevation_mm: Elevation) -> Design {
  flat = Side {
    lane_width_mm: 3_500,
    lane_slope_percent: 0,
    shoulder_width_mm: 0,
    shoulder_slope_percent: 0,
    side_slope_percent: 0,
  }

  Design {
    tolerance_mm: 10,
    profile: Profile {
      points: [Pvi { station_mm: 0, elevation_mm }, Pvi { station_mm: 1_000_000, elevation_mm }],
    },
    sections: Sections { list: [Section { station_mm: 0, left: flat, right: flat }] },
  }
}
