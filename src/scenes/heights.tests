// Rounding a design's exact heights to whole millimeters. These cases were worked by hand, and
// src/design.tests compares drawn ones with a model in fractions.
import server/scenarios
import /src/main { with_server }
import ./helpers/drawings { SentDesign, SentPvi, SentSection, SentSide, base, level, pvi, subgrade }
import ./helpers/replies { stakes_in }
import ./helpers/sent_records { SentPoint, planting }
import ./helpers/sites { Site, designed_site }

// The right lane widens and is banked.
const taper: List<SentSection> = [
  SentSection { station_mm: 240_000 },
  SentSection {
    station_mm: 300_000,
    right: SentSide { lane_width_mm: 4_500, lane_slope_percent: 2.5 },
  },
]

const crest: List<SentPvi> = [pvi(0, 100_000), pvi(300_000, 102_000, 150_000), pvi(450_000, 97_900)]

// Each stake's staked height, current height and status.
fn heights_at(site: Site) -> List<(Int?, Int?, Text)> {
  site.stakes().map(stake => (stake.staked_height_mm, stake.current_height_mm, stake.status))
}

test "a half on a crest rounds up, and that decides which stakes are listed" with scenarios {
  with_server(() => {
    site = designed_site(SentDesign { profile: crest })
    expect site.upload([
      planting("1", 101_000, :fill(541)).placed_at(230_000),  // The exact height is 101,530.5,
      planting("2", 101_000, :fill(450)).placed_at(230_000, 3_500),  // and here it's 101,460.5.
    ]).status() == 200
    expect heights_at(site) == [(101_531, 101_531, "good"), (101_461, 101_461, "revisit")]

    shown = site.crew.get("{site.path}/stakes")
    expect stakes_in(shown)[0].fresh_marking == :fill(531)
    expect stakes_in(shown)[1].fresh_marking == :fill(461)
    expect shown.int_at("stakes.0.error_mm") == 10 and shown.int_at("stakes.1.error_mm") == -11

    listed = site.crew.get("{site.path}/revisits")
    expect listed.int_at("stretches.size") == 1 and listed.int_at("stretches.0.stakes.size") == 1
    expect listed.int_at("stretches.0.from_mm") == 230_000
    expect listed.int_at("stretches.0.to_mm") == 230_000
    expect listed.json_at("stretches.0.stakes.0") == shown.json_at("stakes.1")
  })
}

test "a half rounds up under the staked revision too" with scenarios {
  with_server(() => {
    site = designed_site(SentDesign { profile: crest })
    expect site.publish(2, level(101_531, end_mm: 450_000)).status() == 201
    expect site.upload([planting("1", 101_000, :fill(531)).placed_at(230_000)]).status() == 200
    expect heights_at(site) == [(101_531, 101_531, "good")]
  })
}

test "a half rounds up where a lane widens" with scenarios {
  with_server(() => {
    profile: List<SentPvi> = [pvi(0, 100_000), pvi(600_000, 100_400)]
    site = designed_site(SentDesign { tolerance_mm: 0, profile, sections: taper })
    expect site.upload([
      planting("1", 100_108, :on_grade).placed_at(260_000, 5_000),  // 100,107.5
      planting("2", 100_000, :cut(332)).placed_at(290_000, 8_000),  // 99,667.5
    ]).status() == 200
    expect heights_at(site) == [(100_108, 100_108, "good"), (99_668, 99_668, "good")]
  })
}

test "a half below the datum rounds down" with scenarios {
  with_server(() => {
    profile = [pvi(0, -100_000), pvi(300_000, -97_100, 60_000), pvi(600_000, -99_700)]
    site = designed_site(SentDesign { profile, sections: taper })
    stake = planting("1", -97_683, :on_grade).placed_at(250_000, 5_000)  // -97,682.5
    expect site.upload([stake]).status() == 200
    expect heights_at(site) == [(-97_683, -97_683, "good")]
  })
}

test "a height just short of a half rounds down, and one just over rounds up" with scenarios {
  with_server(() => {
    site = designed_site(SentDesign { profile: [pvi(0, 100_000), pvi(10_000_001, 100_001)] })
    expect site.upload([
      planting("1", 100_000, :on_grade).placed_at(5_000_000),
      planting("2", 100_000, :on_grade).placed_at(5_000_001),
    ]).status() == 200
    expect heights_at(site) == [(100_000, 100_000, "good"), (100_001, 100_001, "good")]
  })
}

test "a layer's depth is taken off before its height is rounded" with scenarios {
  with_server(() => {
    // The surface is at 99.5, which alone would round up. The layer is at -350.5.
    site = designed_site(level(100, layers: [subgrade, base]))
    shown = stakes_in(site.upload([
      planting("1", 99_000, :on_grade, layer: "subgrade").placed_at(20_000, 25),
    ]))
    expect shown[0].staked_height_mm == -351 and shown[0].current_height_mm == -351
  })
}

test "an edge that's half a millimeter out rounds away from the centerline" with scenarios {
  with_server(() => {
    wide = SentSide { lane_width_mm: 3_549 }
    widening = [SentSection {}, SentSection { station_mm: 40_000, left: wide, right: wide }]
    site = designed_site(level(100, sections: widening, layers: [subgrade, base]))
    shown = stakes_in(site.upload([
      planting("1", 99_000, :on_grade, point: SentPoint("left_lane_edge", 0))
        .placed_at(20_000, -8_000),
      planting("2", 99_000, :on_grade, layer: "subgrade").placed_at(20_000, 25),
      planting("3", 99_000, :on_grade, point: SentPoint("right_lane_edge", 0))
        .placed_at(20_000, 8_000),
    ]))

    // The edges are 3,524.5 out, at a height of 29.51.
    expect shown.map(stake => stake.heights()) == [(30, 30), (-351, -351), (30, 30)]
    expect shown.map(stake => stake.point?.fresh_across_mm) == [4_475, none, -4_475]
  })
}
