// Comparing the standing stakes with the current design, and listing those to revisit.
import tasks
import server/scenarios
import /src/main { with_server }
import ./helpers/drawings { SentDesign, SentSection, SentSide, level }
import ./helpers/replies { expect_bad_field, stakes_in }
import ./helpers/sent_records { planting, pull }
import ./helpers/sites { designed_site, new_site }

fn without_shoulders(lane_width_mm: Int) -> SentDesign {
  side = SentSide { lane_width_mm, shoulder_width_mm: 0, shoulder_slope_percent: 0 }
  level(sections: [SentSection { left: side, right: side }])
}

test "a stake is shown under the design that it was staked from and the current one"
    with scenarios {
  with_server(() => {
    site = designed_site(without_shoulders(3_500))

    // At 4.5 m out, the first design has fallen 70 mm across the lane and 250 mm beyond it.
    stake = planting("r1", 99_800, :cut(120)).placed_at(20_000, -4_500)
    expect site.upload([stake]).status() == 200
    expect site.crew.get("{site.path}/stakes").text_at("stakes.0.status") == "good"

    // A wider lane now reaches the stake, and has fallen only 90 mm there.
    expect site.publish(2, without_shoulders(4_500)).status() == 201
    shown = site.crew.get("{site.path}/stakes")
    expect shown.int_at("revision") == 2 and shown.int_at("stakes.0.staked_revision") == 1
    expect shown.int_at("stakes.0.ground_mm") == 99_800
    expect shown.int_at("stakes.0.staked_height_mm") == 99_680
    expect shown.int_at("stakes.0.current_height_mm") == 99_910
    expect stakes_in(shown)[0].written_marking == :cut(120)
    expect stakes_in(shown)[0].fresh_marking == :fill(110)
    expect shown.int_at("stakes.0.error_mm") == -230
      and shown.text_at("stakes.0.status") == "revisit"
  })
}

test "a stake beyond its own revision's end is judged once a later one reaches it" with scenarios {
  with_server(() => {
    site = designed_site(level(end_mm: 10_000))
    beyond = stakes_in(site.upload([planting("1")]))[0]
    expect beyond.status == "off_design" and beyond.heights() == (none, none)

    expect site.publish(2, level(end_mm: 1_000_000)).status() == 201
    reached = site.stakes()[0]
    expect reached.status == "good" and reached.heights() == (none, 100_000)
    expect reached.error_mm == 0
  })
}

test "a span includes both of its ends, and a road with no design has no stakes to show"
    with scenarios {
  with_server(() => {
    site = new_site()
    expect site.crew.get("{site.path}/stakes").text_at("error") == "no_design"
    expect site.publish(1, level()).status() == 201
    expect site.upload([
      planting("before").placed_at(9),
      planting("first").placed_at(10, -1_000_000),
      planting("last").placed_at(20, 1_000_000),
      planting("after").placed_at(21),
    ]).status() == 200

    shown = site.crew.get("{site.path}/stakes?from_mm=10&to_mm=20")
    expect shown.int_at("stakes.size") == 2 and shown.text_at("stakes.1.record_id") == "last"
    expect site.crew.get("{site.path}/stakes?from_mm=20&to_mm=10").status() == 400
  })
}

test "an upload is answered with fresh markings for the stakes as they now stand" with scenarios {
  with_server(() => {
    site = designed_site()
    expect site.publish(2, level(100_100)).status() == 201
    newer = planting("new", 100_300, :cut(200), revision: 2).placed_at(0).made_at("08:30")
    expect site.upload([newer, planting("elsewhere").placed_at(90_000)], by: site.manager).status()
      == 200

    // This crew was offline, and knows of neither the new design nor the other crew's visit.
    reply = site.upload([planting("old").placed_at(0), planting("only", 100_350, :cut(350))])
    expect reply.int_at("revision") == 2 and reply.int_at("stakes.size") == 2
    expect reply.text_at("stakes.0.record_id") == "new"
      and reply.text_at("stakes.0.status") == "good"
    expect stakes_in(reply)[1].fresh_marking == :cut(250)
    expect reply.text_at("stakes.1.status") == "revisit"
  })
}

test "a revision sends crews back to stretches, which shrink as stakes are marked or pulled"
    with scenarios {
  with_server(() => {
    site = designed_site()
    stakes = [0, 50_000, 100_000, 150_001, 900_000].map(station => {
      planting("at {station}", 100_350, :cut(350)).placed_at(station)
    })

    expect site.upload(stakes).status() == 200
    expect site.crew.get("{site.path}/revisits").int_at("stretches.size") == 0

    // The road is raised by 11 mm, and now ends at 800 m.
    expect site.publish(2, level(100_011, end_mm: 800_000)).status() == 201
    listed = site.crew.get("{site.path}/revisits")
    expect listed.int_at("stretches.size") == 2 and listed.int_at("stretches.0.stakes.size") == 3
    expect listed.int_at("stretches.0.to_mm") == 100_000
      and listed.int_at("stretches.1.from_mm") == 150_001
    expect listed.json_at("stretches.1.stakes.0.fresh_marking") == `{"cut_mm":339}`
    expect listed.int_at("off_design.size") == 1
      and listed.int_at("off_design.0.station_mm") == 900_000
    expect site.crew.get("{site.path}/revisits?max_gap_mm=50001").int_at("stretches.size") == 1
    expect site.crew.get("{site.path}/revisits?from_mm=100001").int_at("stretches.size") == 1

    expect site.upload([
      planting("marked", 100_350, :cut(339), revision: 2).placed_at(0).made_at("08:30"),
      pull("pulled").placed_at(150_001).made_at("08:30"),
    ]).status() == 200

    left = site.crew.get("{site.path}/revisits")
    expect left.int_at("stretches.size") == 1 and left.int_at("stretches.0.from_mm") == 50_000
  })
}

test "the largest gap in a stretch can't be negative" with scenarios {
  with_server(() => {
    site = designed_site()
    expect_bad_field(site.crew.get("{site.path}/revisits?max_gap_mm=-1"), "max_gap_mm")
  })
}

test "uploads and a revision at the same time give one answer, in any order" with scenarios {
  with_server(() => {
    site = designed_site()
    newer = planting("new", 100_200, :cut(200)).made_at("08:30")
    statuses = simulate(only: [], () => tasks.map_index(3, i => match i {
      0 => site.upload([planting("old")]).status()
      1 => site.upload([newer], by: site.manager).status()
      else => site.publish(2, level(100_500)).status()
    }))

    expect statuses == [200, 200, 201]

    listed = site.crew.get("{site.path}/revisits")
    expect listed.int_at("stretches.0.stakes.size") == 1
    expect listed.int_at("stretches.0.stakes.0.ground_mm") == 100_200
    expect listed.json_at("stretches.0.stakes.0.fresh_marking") == `{"fill_mm":300}`
  })
}
