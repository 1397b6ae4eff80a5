// Asking for fresh markings and distances in round figures, by `round_mm`.
import json
import server/scenarios
import /src/main { with_server }
import ./helpers/drawings { base, level, subgrade }
import ./helpers/replies { ShownPoint, ShownStake, ShownStretch, expect_bad_field, stakes_in }
import ./helpers/sent_records { Marking, SentPoint, SentRecord, planting }
import ./helpers/sites { designed_site }

// Stakes on the centerline that are marked on grade, every 20 m from station 20,000.
fn on_grade_at(grounds: [Int]) -> List<SentRecord> {
  List.filled_by(grounds.size, at => {
    planting("{at}", grounds[at], :on_grade).placed_at(20_000 * (at + 1))
  })
}

fn ShownStake.with_fresh(self, fresh_marking: Marking, across_mm: Int? = none) -> ShownStake {
  point = @point.map(shown => ShownPoint { ..shown, fresh_across_mm: across_mm })
  ShownStake { ..self, fresh_marking, point }
}

test "fresh markings are given in round figures, and the rest of a stake is unchanged"
    with scenarios {
  with_server(() => {
    site = designed_site(level(layers: [subgrade, base]))
    exact = stakes_in(site.upload(on_grade_at([99_427, 100_573, 99_996, 99_580])))
    expect exact.all(stake => stake.heights() == (100_000, 100_000))
    expect exact.map(stake => stake.error_mm) == [-573, 573, -4, -420]
    expect exact.map(stake => stake.status) == ["revisit", "revisit", "good", "revisit"]

    cases: List<(Text, [Marking; 4])> = [
      ("round_mm=10", [:fill(570), :cut(570), :on_grade, :fill(420)]),
      ("round_mm=5", [:fill(575), :cut(575), :fill(5), :fill(420)]),
      ("round_mm=1", [:fill(573), :cut(573), :fill(4), :fill(420)]),
      ("", [:fill(573), :cut(573), :fill(4), :fill(420)]),
    ]
    for (query, markings) in cases {
      expect site.stakes(query) == List.filled_by(4, at => exact[at].with_fresh(markings[at]))
    }
  })
}

test "half a step goes to the larger cut or fill, starting from the whole millimeter"
    with scenarios {
  with_server(() => {
    site = designed_site(level(layers: [subgrade, base]))
    off_center = planting("off center", 99_575, :on_grade).placed_at(80_000, 25)  // 99,999.5
    expect site.upload(on_grade_at([99_575, 100_425, 100_005]) + [off_center]).status() == 200
    shown = site.stakes("round_mm=10")
    expect shown.map(stake => stake.fresh_marking) == [:fill(430), :cut(430), :cut(10), :fill(430)]
    expect shown[3].current_height_mm == 100_000
  })
}

test "a fresh distance is rounded too, and what was written isn't" with scenarios {
  with_server(() => {
    site = designed_site(level(layers: [subgrade, base]))
    stakes = [
      (20_000, 8_003, SentPoint("right_shoulder_edge", -3_003)),
      (40_000, 8_005, SentPoint("right_shoulder_edge", -3_005)),
      (60_000, -8_005, SentPoint("left_shoulder_edge", 3_005)),
    ]
    exact = stakes_in(site.upload(stakes.map(((station, offset, edge)) => {
      planting("{station}", 98_997, :fill(423), layer: "subgrade", point: edge)
        .placed_at(station, offset)
    })))

    expect exact.all(stake => stake.status == "good" and stake.errors() == (0, 0))
    expect exact.all(stake => stake.written_marking == :fill(423))
    expect exact.map(stake => stake.point?.written_across_mm) == [-3_003, -3_005, 3_005]

    for (step, fill_mm, distances) in [
      (10, 420, [-3_000, -3_010, 3_010]),
      (50, 400, [-3_000, -3_000, 3_000]),
    ] {
      expect site.stakes("round_mm={step}")
        == List.filled_by(3, at => exact[at].with_fresh(:fill(fill_mm), distances[at]))
    }
  })
}

test "a stake is judged by the exact figure, and not by the round one" with scenarios {
  with_server(() => {
    site = designed_site(level(layers: [subgrade, base]))
    expect site.upload([
      planting("1", 99_586, :fill(403)).placed_at(20_000),
      planting("2", 99_584, :fill(406)).placed_at(40_000),
    ]).status() == 200

    shown = site.stakes("round_mm=10")
    expect shown.map(stake => stake.fresh_marking) == [:fill(410), :fill(420)]
    expect shown.map(stake => stake.error_mm) == [-11, -10]
    expect shown.map(stake => stake.status) == ["revisit", "good"]
    expect site.crew.get("{site.path}/revisits?round_mm=10").json_at("stretches")
      == json.encode([ShownStretch { from_mm: 20_000, to_mm: 20_000, stakes: [shown[0]] }])
  })
}

test "the revisits for part of a road are rounded, and an upload's reply isn't" with scenarios {
  with_server(() => {
    site = designed_site(level(layers: [subgrade, base]))
    beyond = planting("beyond", point: SentPoint("centerline", 0)).placed_at(1_000_001)
    records = on_grade_at([99_427; 4]) + [beyond]
    exact = stakes_in(site.upload(records))

    listed = site.crew.get("{site.path}/revisits?round_mm=10&from_mm=40000&max_gap_mm=19999")
    expect listed.json_at("stretches") == json.encode([1, 2, 3].map(at => {
      station_mm = 20_000 * (at + 1)
      ShownStretch {
        from_mm: station_mm,
        to_mm: station_mm,
        stakes: [exact[at].with_fresh(:fill(570))],
      }
    }))

    expect listed.json_at("off_design") == json.encode([exact[4]])
    expect exact[4].fresh_marking is none and exact[4].point?.fresh_across_mm is none

    expect stakes_in(site.upload(records))[..4].all(stake => stake.fresh_marking == :fill(573))
  })
}

test "round_mm has to be a whole number from 1 to 100" with scenarios {
  with_server(() => {
    site = designed_site(level(layers: [subgrade, base]))
    for route in ["stakes", "revisits"] {
      for bad in ["0", "-10", "101", "2.5", "ten", ""] {
        expect_bad_field(site.crew.get("{site.path}/{route}?round_mm={bad}"), "round_mm")
      }

      expect site.crew.get("{site.path}/{route}?round_mm=100").status() == 200
    }
  })
}

test "a crew that writes what it's given isn't sent back, though the step is too coarse"
    with scenarios {
  with_server(() => {
    site = designed_site(level(layers: [subgrade, base]))
    center = SentPoint("centerline", 0)
    exact = stakes_in(site.upload([
      planting("1", 99_427, :on_grade, point: center).placed_at(20_000, 8_010),
      planting("2", 99_440, :on_grade, point: center).placed_at(40_000, 8_011),
      planting("3", 98_977, :on_grade, layer: "subgrade", point: center).placed_at(60_000, 8_011),
    ]))

    // The first two have a tolerance of 10, and the third has its layer's 30.
    shown = site.stakes("round_mm=50")
    expect shown == [
      exact[0].with_fresh(:fill(573), -8_000),
      exact[1].with_fresh(:fill(550), -8_011),
      exact[2].with_fresh(:fill(550), -8_000),
    ]

    again = stakes_in(site.upload(shown.map(stake => stake.marked_afresh(1))))
    expect again.map(stake => stake.status) == ["good", "good", "good"]
  })
}
