// Stakes that are marked for a layer below the surface, or for a point that they're set back from.
import json
import server/scenarios { power_loss, start }
import /src/main { with_server }
import ./helpers/drawings {
  Percent, SentDesign, SentLayer, SentSection, SentSide, base, level, subgrade,
}
import ./helpers/replies { ShownPoint, ShownStake, ShownStretch, expect_bad_field, stakes_in }
import ./helpers/sent_records { Marking, SentPoint, SentRecord, planting, upload_body }
import ./helpers/sites { designed_site }
import ./models/fuller {
  Course, Event, Few, Line, Note, Plan, RoundMm, Spot, Third, expect_model_agrees,
}

test "a stake is judged by its layer's depth and tolerance" with scenarios {
  with_server(() => {
    site = designed_site(level(layers: [subgrade, base]))
    shown = stakes_in(site.upload([
      planting("1", 99_000, :fill(825), layer: "base").placed_at(0, 2_000),
      planting("2", 99_000, :fill(826), layer: "base").placed_at(20_000, 2_000),
      planting("3", 99_000, :fill(540), layer: "subgrade").placed_at(40_000, 2_000),
      planting("4", 99_000, :fill(971)).placed_at(60_000, 2_000),
      planting("5", 99_000, :fill(540), layer: "subgrade").placed_at(1_000_001, 2_000),
    ]))

    expect shown.map(stake => stake.layer) == ["base", "base", "subgrade", none, "subgrade"]
    expect shown.map(stake => stake.current_height_mm) == [99_810, 99_810, 99_510, 99_960, none]
    expect shown.map(stake => stake.error_mm) == [15, 16, 30, 11, none]
    expect shown.map(stake => stake.tolerance_mm) == [15, 15, 30, 10, none]
    expect shown.map(stake => stake.status) == ["good", "revisit", "good", "revisit", "off_design"]
  })
}

test "a layer that isn't in the planting's own revision refuses the whole upload" with scenarios {
  with_server(() => {
    site = designed_site(level(layers: [subgrade, base]))
    expect site.publish(2, level(layers: [SentLayer { ..base, name: "topsoil" }])).status() == 201
    for unknown in [
      planting("2", revision: 2, layer: "subgrade"),
      planting("2", layer: "topsoil"),
      planting("2", layer: "Subgrade"),
      planting("2", layer: ""),
      planting("2", layer: "e".repeat(65)),
    ] {
      reply = site.upload([planting("1").placed_at(0), unknown])
      expect reply.status() == 400 and reply.text_at("error") == "unknown_layer"
      expect reply.text_at("field") == "records[1].action.planted.layer"
    }

    expect site.record_count() == 0
  })
}

// A stake 8 m out that's marked for the subgrade at the shoulder's edge. By default it's right.
fn set_back(
  id: Str,
  station_mm: Int = 20_000,
  fill_mm: Int = 420,
  across_mm: Int = -3_000,
  revision: Int = 1,
) -> SentRecord {
  edge = SentPoint("right_shoulder_edge", across_mm)
  planting(id, 99_000, :fill(fill_mm), revision, "subgrade", edge).placed_at(station_mm, 8_000)
}

test "a stake that's set back is judged at its point, and a plain one where it stands"
    with scenarios {
  with_server(() => {
    site = designed_site(level(layers: [subgrade, base]))
    reply = site.upload([set_back("1"), planting("2", 99_000, :fill(420)).placed_at(40_000, 8_000)])
    expect reply.int_at("tolerance_mm") == 10
    expect reply.json_at("stakes.0.point")
      == `{"name":"right_shoulder_edge","written_across_mm":-3000,`
        + `"fresh_across_mm":-3000,"across_error_mm":0}`
    expect reply.json_at("stakes.1.layer") == "null" and reply.json_at("stakes.1.point") == "null"

    shown = site.stakes()
    expect shown[0].heights() == (99_420, 99_420) and shown[0].fresh_marking == :fill(420)
    expect shown[0].error_mm == 0 and shown[0].status == "good"
    expect shown[0].layer == "subgrade" and shown[0].tolerance_mm == 30
    expect shown[1].heights() == (99_120, 99_120) and shown[1].error_mm == 300
    expect shown[1].tolerance_mm == 10 and shown[1].status == "revisit"
  })
}

test "either error alone sends a crew back, and all kinds of stake share stretches" with scenarios {
  with_server(() => {
    site = designed_site(level(layers: [subgrade, base]))
    shown = stakes_in(site.upload([
      set_back("1", 20_000, fill_mm: 450, across_mm: -3_030),
      set_back("2", 40_000, fill_mm: 451),
      set_back("3", 60_000, across_mm: -3_031),
      planting("4", 99_000, :fill(826), layer: "base").placed_at(200_000, 2_000),
      planting("5", 99_000, :fill(1_000), point: SentPoint("centerline", -7_989))
        .placed_at(220_000, 8_000),
    ]))

    expect shown.map(stake => stake.errors()) == [(30, -30), (31, 0), (0, -31), (16, none), (0, 11)]
    expect shown[0].status == "good" and shown[3].current_height_mm == 99_810
    expect site.crew.get("{site.path}/revisits").json_at("stretches") == json.encode([
      ShownStretch { from_mm: 40_000, to_mm: 60_000, stakes: shown[1..3] },
      ShownStretch { from_mm: 200_000, to_mm: 220_000, stakes: shown[3..] },
    ])
  })
}

fn with_right_lane(lane_width_mm: Int) -> SentDesign {
  level(sections: [SentSection { right: SentSide { lane_width_mm } }], layers: [subgrade, base])
}

test "a point moves when its lane widens, even past the stake" with scenarios {
  with_server(() => {
    site = designed_site(level(layers: [subgrade, base]))
    first = stakes_in(site.upload([
      set_back("1"),
      planting("2", 99_000, :fill(930), point: SentPoint("left_lane_edge", -11_500))
        .placed_at(40_000, 8_000),
    ]))
    expect first[1].status == "good"

    expect site.publish(2, with_right_lane(4_000)).status() == 201
    wider = site.stakes()
    expect wider[0].heights() == (99_420, 99_410) and wider[0].fresh_marking == :fill(410)
    expect wider[0].point?.fresh_across_mm == -2_500 and wider[0].errors() == (10, -500)
    expect wider[0].status == "revisit" and wider[1] == first[1]

    expect site.publish(3, with_right_lane(9_500)).status() == 201
    widest = site.stakes()
    expect widest[0].fresh_marking == :fill(300) and widest[0].point?.fresh_across_mm == 3_000
    expect stakes_in(site.upload([widest[0].marked_afresh(3)]))[0].status == "good"
      and widest[1] == first[1]
  })
}

test "a stake follows its layer's depth, and is off the design while that layer is gone"
    with scenarios {
  with_server(() => {
    site = designed_site(level(layers: [subgrade, base]))
    first = stakes_in(site.upload([set_back("1")]))
    expect site.publish(2, level(layers: [SentLayer { ..subgrade, depth_mm: 600 }, base])).status()
      == 201
    deeper = site.stakes()
    expect deeper[0].heights() == (99_420, 99_270) and deeper[0].fresh_marking == :fill(270)
    expect deeper[0].error_mm == 150 and deeper[0].status == "revisit"

    expect site.publish(3, level(layers: [])).status() == 201
    off_design = ShownStake {
      ..first[0],
      current_height_mm: none,
      fresh_marking: none,
      error_mm: none,
      status: "off_design",
      tolerance_mm: none,
      point: ShownPoint {
        name: "right_shoulder_edge",
        written_across_mm: -3_000,
        fresh_across_mm: none,
        across_error_mm: none,
      },
    }

    listed = site.crew.get("{site.path}/revisits")
    expect listed.json_at("off_design") == json.encode([off_design])
      and listed.json_at("stretches") == "[]"

    refused = site.upload([
      planting("2", revision: 3).placed_at(60_000),
      set_back("3", 80_000, revision: 3),
    ])
    expect refused.text_at("error") == "unknown_layer" and site.record_count() == 1
    expect stakes_in(site.upload([set_back("4", 40_000)]))[0].status == "off_design"

    expect site.publish(4, level(layers: [subgrade, base])).status() == 201
    expect site.stakes().map(stake => stake.status) == ["good", "good"]
  })
}

test "a layer and a point are part of a record, and not of a stake's place" with scenarios {
  with_server(() => {
    site = designed_site(level(layers: [subgrade, base]))
    first = set_back("1")
    expect site.upload([first]).int_at("added") == 1

    power_loss()
    start([])
    expect site.upload([first]).int_at("repeated") == 1
    edge = SentPoint("right_shoulder_edge", -3_000)
    for changed in [
      planting("1", 99_000, :fill(420), layer: "base", point: edge).placed_at(20_000, 8_000),
      set_back("1", across_mm: -3_001),
      planting("1", 99_000, :fill(420), layer: "subgrade").placed_at(20_000, 8_000),
    ] {
      reply = site.upload([changed])
      expect reply.status() == 409 and reply.text_at("error") == "id_reused"
    }

    expect site.crew.get("{site.path}/records").json_at("records.0.record") == json.encode(first)
    expect site.upload([set_back("2", across_mm: -4_000).placed_at(20_000, 9_000)]).status() == 200
    expect site.stakes().map(stake => stake.status) == ["good", "good"]

    expect site.upload([
      planting("3", 99_000, :fill(120)).placed_at(20_000, 8_000).made_at("08:30"),
    ]).status() == 200
    expect site.stakes().map(stake => (stake.status, stake.layer, stake.point is none))
      == [("good", none, true), ("good", "subgrade", false)]
  })
}

test "a bad point is refused, with the field at fault" with scenarios {
  with_server(() => {
    site = designed_site(level(layers: [subgrade, base]))
    for (bad, field) in [
      (upload_body([planting("1", point: SentPoint("ditch", 0))]), "name"),
      (upload_body([set_back("1")]).replace(`,"across_mm":-3000`, ""), "across_mm"),
      (upload_body([set_back("1", across_mm: 3_000_001)]), "across_mm"),
      (upload_body([set_back("1", across_mm: -3_000_001)]), "across_mm"),
    ] {
      reply = site.crew.post("{site.path}/records", bad)
      expect_bad_field(reply, "records[0].action.planted.point.{field}")
    }
  })
}

test "the largest fresh marking and distance can be uploaded, and make the stake good"
    with scenarios {
  (sign, point, depth_mm, height) =
    each((-1, "right_shoulder_edge", 10_000, -30_010_000), (1, "left_shoulder_edge", 0, 30_000_000))
  with_server(() => {
    slope = Percent(sign * 1_000)
    side = SentSide {
      lane_width_mm: 1_000_000,
      lane_slope_percent: slope,
      shoulder_width_mm: 1_000_000,
      shoulder_slope_percent: slope,
      side_slope_percent: slope,
    }

    sections = [SentSection { left: side, right: side }]
    layers = [SentLayer { ..subgrade, depth_mm }]
    site = designed_site(level(sign * 10_000_000, sections: sections, layers: layers))

    edge = SentPoint(point, 0)
    farthest = planting("first", -sign * 10_000_000, :on_grade, layer: "subgrade", point: edge)
    shown = stakes_in(site.upload([farthest.placed_at(20_000, sign * 1_000_000)]))
    expect shown[0].current_height_mm == height
    expect shown[0].fresh_marking
      == if sign < 0 { Marking.cut(40_010_000) } else { Marking.fill(40_000_000) }
    expect shown[0].point?.fresh_across_mm == -sign * 3_000_000
    expect stakes_in(site.upload([shown[0].marked_afresh(1)]))[0].status == "good"

    // Many steps would round these figures past what a planting takes.
    for step in 1..=100 {
      again = site.stakes("round_mm={step}")[0].marked_afresh(1)
      recorded_at = "2026-12-01T08:40:00.{step.zero_pad(3)}Z"
      expect stakes_in(site.upload([SentRecord { ..again, id: "{step}", recorded_at }]))[0].status
        == "good"
    }
  })
}

// A drawn history leaves few stakes standing, so it seldom has one whose distance alone is wrong.
// This fills the road: each offset has its own layer, and a stake for each line.
test "a road that's full of set-back stakes is what the model gives, before and after a revision" (
  first: Plan,
  second: Plan,
  courses: [(Third, Spot); 2],
  writing: [[(Few, Few); 5]; 3],
  shift: Spot,
  round_mm: RoundMm,
) with scenarios {
  set_time_limit(120s)
  uploads = List.filled_by(3, row => {
    notes = List.filled_by(5, spot => {
      (rise, extra) = writing[row][spot]
      Note {
        spot,
        lateral: row - 1,
        minute: 0,
        prefix: 0,
        planting: (0, rise),
        course: Course.all.get(row),
        aim: (Line.all[(spot + row + shift) % 5], extra),
      }
    })

    Event.send(:ann, notes)
  })

  with_both = Plan { ..first, courses: [courses[0], courses[1]] }
  ask = Event.ask(0, 4, 2, round_mm)
  expect_model_agrees(with_both, uploads + [ask, :publish(second), ask])
}
