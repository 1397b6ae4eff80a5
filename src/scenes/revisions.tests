// Publishing a road's designs, and reading them back.
import tasks
import server/scenarios { kill, power_loss, start }
import /src/main { with_server }
import ./helpers/drawings { SentDesign, SentLayer, SentSection, base, level, pvi, subgrade }
import ./helpers/replies { expect_bad_field, verdicts }
import ./helpers/sent_records { planting }
import ./helpers/sites { designed_site, new_site }

test "revisions are published in turn, and each reads back as it was sent" with scenarios {
  with_server(() => {
    site = new_site()
    expect site.publish(2, level(100)).text_at("error") == "wrong_revision"
    expect site.publish(1, level(100)).status() == 201
    expect site.publish(2, level(200)).status() == 201
    expect site.publish(2, level(200)).status() == 200  // a retry
    expect site.publish(1, level(100)).text_at("error") == "old_revision"
    expect site.publish(2, level(300)).text_at("error") == "wrong_revision"
    expect site.crew.put("{site.path}/designs/3", level(300).body()).status() == 403

    kill()
    start([])
    expect site.crew.get("{site.path}/designs").int_at("designs.size") == 2
    side = `{"lane_width_mm":3500,"lane_slope_percent":-2.000,"shoulder_width_mm":1500,`
      + `"shoulder_slope_percent":-4.000,"side_slope_percent":-25.000}`
    expect site.crew.get("{site.path}/designs/1").body.replace(side, "SIDE")
      == `{"tolerance_mm":10,"profile":[{"station_mm":0,"elevation_mm":100,"curve_length_mm":0},`
        + `{"station_mm":1000000,"elevation_mm":100,"curve_length_mm":0}],`
        + `"sections":[{"station_mm":0,"left":SIDE,"right":SIDE}],"layers":[]}`
    expect site.crew.get("{site.path}/designs/2").body == level(200).body()
    expect site.crew.get("{site.path}/designs/3").status() == 404
  })
}

test "an old revision that's sent again is refused, and going back takes the next number"
    with scenarios {
  with_server(() => {
    (first, second) = (level(layers: [subgrade]), level(100_200, layers: [subgrade]))
    site = designed_site(first)
    expect site.upload([planting("1")]).status() == 200
    expect site.publish(2, second).status() == 201

    stale = site.publish(1, first)
    expect stale.status() == 409 and stale.text_at("error") == "old_revision"
    expect stale.text_at("message").contains("the current revision is 2")
    shown = site.crew.get("{site.path}/stakes")
    expect shown.int_at("revision") == 2 and verdicts(shown) == [("1", "revisit")]

    expect site.publish(2, second).status() == 200
    misnumbered = site.publish(1, second)
    expect misnumbered.status() == 409 and misnumbered.text_at("error") == "wrong_revision"

    expect site.publish(3, first).status() == 201
    expect verdicts(site.crew.get("{site.path}/stakes")) == [("1", "good")]
    again = site.publish(1, first)
    expect again.status() == 409 and again.text_at("error") == "old_revision"
    expect again.text_at("message").contains("the current revision is 3")
  })
}

test "a revision that's retried with its idempotency key gets its first reply" with scenarios {
  with_server(() => {
    site = new_site()
    keyed = site.designer.with_header("idempotency-key", "first design")
    first = keyed.put("{site.path}/designs/1", level(100).body())
    expect site.publish(2, level(200)).status() == 201
    again = keyed.put("{site.path}/designs/1", level(100).body())
    expect again.status() == 201 and again.body == first.body
    expect site.crew.get("{site.path}/stakes").int_at("revision") == 2
  })
}

test "when two designers publish at once, one is told to look again" with scenarios {
  with_server(() => {
    site = new_site()
    statuses = simulate(only: [], () => tasks.map_index(2, i => site.publish(1, level(i)).status()))
    winner = statuses.find(201) else panic("neither was published")
    expect statuses[1 - winner] == 409
    expect site.crew.get("{site.path}/designs/1").body == level(winner).body()
  })
}

test "a bad design is refused, with the field at fault" with scenarios {
  with_server(() => {
    site = new_site()
    good = level().body()
    for (bad, field) in [
      (level(end_mm: 0).body(), "profile[1].station_mm"),
      (good.replace("3500", "-1"), "sections[0].left.lane_width_mm"),
      (good.replace(`"curve_length_mm":0`, `"curve_length_mm":2`), "profile[0].curve_length_mm"),
      (good.replace("-2.000", "-2.0001"), "sections[0].left.lane_slope_percent"),
      (good.replace(`"tolerance_mm":10`, `"tolerance_mm":10.5`), "tolerance_mm"),
    ] {
      expect_bad_field(site.designer.put("{site.path}/designs/1", bad), field)
    }
  })
}

// A level road with two curves whose middles are 100 m apart. The first is 100 m long.
fn with_second_curve(length_mm: Int) -> SentDesign {
  SentDesign {
    profile: [
      pvi(0, 100_000),
      pvi(100_000, 100_000, curve_length_mm: 100_000),
      pvi(200_000, 100_000, curve_length_mm: length_mm),
      pvi(1_000_000, 100_000),
    ],
  }
}

test "a design needs two points, sections in order, and curves that at most touch" with scenarios {
  with_server(() => {
    site = designed_site()
    for (bad, field) in [
      (SentDesign { profile: [pvi(0, 100_000)] }, "profile"),
      (level(sections: [SentSection {}, SentSection {}]), "sections[1].station_mm"),
      (with_second_curve(100_001), "profile[2]"),
    ] {
      expect_bad_field(site.publish(2, bad), field)
    }

    expect site.publish(2, with_second_curve(100_000)).status() == 201
  })
}

test "layers are part of a revision, and are shown in the order sent" with scenarios {
  with_server(() => {
    site = new_site()
    layered = level(layers: [subgrade, base])
    expect site.publish(1, layered).status() == 201
    expect site.publish(1, layered).status() == 200
    expect site.publish(1, level(layers: [base, subgrade])).text_at("error") == "wrong_revision"

    left_out = level().body().replace(`,"layers":[]`, "")
    expect site.designer.put("{site.path}/designs/2", left_out).status() == 201
    expect site.publish(2, level(layers: [])).status() == 200

    power_loss()
    start([])
    expect site.crew.get("{site.path}/designs/1").body == layered.body()
    expect site.crew.get("{site.path}/designs/2").body == level(layers: []).body()
  })
}

fn numbered_layers(count: Int) -> List<SentLayer> {
  List.filled_by(count, at => SentLayer { ..base, name: "{at}" })
}

test "layers are taken up to their limits, and refused past them" with scenarios {
  with_server(() => {
    site = new_site()
    bad_layers: List<(List<SentLayer>, Text)> = [
      ([base, SentLayer { ..subgrade, name: "base" }], "layers[1].name"),
      ([base, subgrade, base], "layers[2].name"),
      (numbered_layers(17), "layers"),
      ([SentLayer { ..base, name: "" }], "layers[0].name"),
      ([SentLayer { ..base, name: "é".repeat(32) + "e" }], "layers[0].name"),
      ([SentLayer { ..base, depth_mm: -1 }], "layers[0].depth_mm"),
      ([SentLayer { ..base, depth_mm: 10_001 }], "layers[0].depth_mm"),
      ([SentLayer { ..base, tolerance_mm: -1 }], "layers[0].tolerance_mm"),
    ]
    for (layers, field) in bad_layers {
      expect_bad_field(site.publish(1, level(layers: layers)), field)
    }

    for (left_out, field) in [
      (`,"tolerance_mm":15`, "tolerance_mm"),
      (`,"depth_mm":150`, "depth_mm"),
    ] {
      body = level(layers: [base]).body().replace(left_out, "")
      expect_bad_field(site.designer.put("{site.path}/designs/1", body), "layers[0].{field}")
    }

    expect site.publish(1, level(layers: numbered_layers(16))).status() == 201
    expect site.publish(2, level(layers: [
      SentLayer { name: "é".repeat(32), depth_mm: 10_000, tolerance_mm: 1_000_000 },
      SentLayer { name: "Base", depth_mm: 0, tolerance_mm: 0 },
      base,
    ])).status() == 201
  })
}
