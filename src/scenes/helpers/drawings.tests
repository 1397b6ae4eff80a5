// Designs as a designer sends them. These types are the tests' own, so that a change to the
// server's JSON fails the tests and doesn't change them too.
import json { Json }

pub type Percent = Decimal(3)

pub data SentPvi { station_mm: Int, elevation_mm: Int, curve_length_mm: Int }

pub fn pvi(station_mm: Int, elevation_mm: Int, curve_length_mm: Int = 0) -> SentPvi {
  SentPvi { station_mm, elevation_mm, curve_length_mm }
}

pub data SentSide {
  lane_width_mm: Int = 3_500,
  lane_slope_percent: Percent = -2,
  shoulder_width_mm: Int = 1_500,
  shoulder_slope_percent: Percent = -4,
  side_slope_percent: Percent = -25,
}

pub data SentSection {
  station_mm: Int = 0,
  left: SentSide = SentSide {},
  right: SentSide = SentSide {},
}

pub data SentLayer { name: Text, depth_mm: Int, tolerance_mm: Int }

pub const subgrade = SentLayer { name: "subgrade", depth_mm: 450, tolerance_mm: 30 }
pub const base = SentLayer { name: "base", depth_mm: 150, tolerance_mm: 15 }

pub data SentDesign is Json {
  tolerance_mm: Int = 10,
  profile: List<SentPvi>,
  sections: List<SentSection> = [SentSection {}],
  layers: List<SentLayer> = [],
}

// A level road that begins at station 0.
pub fn level(
  elevation_mm: Int = 100_000,
  end_mm: Int = 1_000_000,
  sections: List<SentSection> = [SentSection {}],
  layers: List<SentLayer> = [],
) -> SentDesign {
  SentDesign { profile: [pvi(0, elevation_mm), pvi(end_mm, elevation_mm)], sections, layers }
}

pub fn SentDesign.body(self) -> Text { json.encode(self) }
