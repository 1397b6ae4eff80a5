// Saving a crew's records, refusing them, sending them again and listing them.
import json
import tasks
import server/scenarios { Reply, power_loss, start }
import /src/main { with_server }
import ./helpers/drawings { level, subgrade }
import ./helpers/replies { expect_bad_field, expect_warnings, stakes_in, verdicts }
import ./helpers/sent_records { SentRecord, planting, pull }
import ./helpers/sites { Site, designed_site, hire, new_site }
import ./models/fuller { Crew, Events, Note, Plan, expect_model_agrees }

test "a record is kept as it was sent, and sending it again adds nothing" with scenarios {
  with_server(() => {
    site = designed_site()
    first = SentRecord { ..planting("r1"), recorded_at: "2026-12-01T08:00:00.123Z" }
    expect site.upload([first, first]).int_at("added") == 1

    power_loss()
    start([])
    again = site.upload([first, planting("r2").placed_at(0)])
    expect again.int_at("added") == 1 and again.int_at("repeated") == 1

    page = site.designer.get("{site.path}/records?limit=1")
    expect page.text_at("records.0.record.id") == "r2"
    rest = site.designer.get("{site.path}/records?cursor={page.text_at("next")}")
    expect rest.json_at("records.0.record") == json.encode(first) and rest.json_at("next") == "null"
  })
}

test "a time finer than a millisecond is kept, and still decides which record is later"
    with scenarios {
  with_server(() => {
    site = designed_site()
    early = SentRecord { ..planting("z"), recorded_at: "2026-12-01T08:00:00.000001Z" }
    late = SentRecord { ..planting("a"), recorded_at: "2026-12-01T08:00:00.000002Z" }
    expect site.upload([late, early]).int_at("added") == 2

    power_loss()
    start([])
    again = site.upload([early, late])
    expect again.int_at("added") == 0 and again.text_at("stakes.0.record_id") == "a"
  })
}

test "a time in another zone is the same instant in UTC" with scenarios {
  with_server(() => {
    site = designed_site()
    local = SentRecord { ..planting("1"), recorded_at: "2026-12-01T09:30:00+01:00" }
    expect site.upload([local]).int_at("added") == 1
    expect site.crew.get("{site.path}/records").text_at("records.0.record.recorded_at")
      == "2026-12-01T08:30:00.000Z"

    again = site.upload([SentRecord { ..local, recorded_at: "2026-12-01T08:30:00Z" }])
    expect again.int_at("added") == 0 and again.int_at("repeated") == 1

    pulled = site.upload([SentRecord { ..pull("2"), recorded_at: "2026-12-01T09:00:00Z" }])
    expect pulled.json_at("stakes") == "[]"
    expect_warnings(pulled, [])
  })
}

test "a layer or a point that's null is the same as one that's left out" with scenarios {
  with_server(() => {
    site = designed_site()
    with_nulls = `{"records":[{"id":"1","station_mm":20000,"offset_mm":0,`
      + `"recorded_at":"2026-12-01T08:00:00Z","action":{"planted":{"revision":1,`
      + `"ground_mm":99427,"marking":{"fill_mm":573},"layer":null,"point":null}}}]}`
    expect site.crew.post("{site.path}/records", with_nulls).int_at("added") == 1
    expect site.upload([planting("1")]).int_at("repeated") == 1
    expect site.crew.get("{site.path}/records").json_at("records.0.record.action.planted")
      == `{"revision":1,"ground_mm":99427,"marking":{"fill_mm":573}}`
  })
}

// A planting at every meter from station 0.
fn plantings(count: Int) -> List<SentRecord> {
  List.filled_by(count, at => planting("{at}").placed_at(at * 1_000))
}

test "records are listed 200 at a time, or up to 1,000 if that's asked for" with scenarios {
  with_server(() => {
    site = designed_site()
    expect site.upload(plantings(201)).int_at("added") == 201

    first = site.crew.get("{site.path}/records")
    expect first.int_at("records.size") == 200
    rest = site.crew.get("{site.path}/records?cursor={first.text_at("next")}")
    expect rest.int_at("records.size") == 1 and rest.json_at("next") == "null"
    expect rest.int_at("records.0.record.station_mm") == 200_000

    whole = site.crew.get("{site.path}/records?limit=1000")
    expect whole.int_at("records.size") == 201 and whole.json_at("next") == "null"
    for limit in [0, 1_001] {
      expect_bad_field(site.crew.get("{site.path}/records?limit={limit}"), "limit")
    }
  })
}

test "an upload before the first design is refused, and saves nothing" with scenarios {
  with_server(() => {
    site = new_site()
    expect site.upload([pull("r1")]).text_at("error") == "no_design"
    expect site.upload([]).text_at("error") == "no_design"
    expect site.upload([planting("r2")]).text_at("error") == "unknown_revision"
    expect site.crew.get("{site.path}/revisits").text_at("error") == "no_design"
    expect site.record_count() == 0
  })
}

test "two crews may use the same id" with scenarios {
  with_server(() => {
    site = designed_site()
    expect site.upload([planting("1").placed_at(0)]).int_at("added") == 1
    expect site.upload([planting("1")], by: site.manager).int_at("added") == 1
    expect site.upload([planting("1").placed_at(40_000)], by: site.designer).status() == 403
  })
}

test "one bad record refuses the upload, and is named" with scenarios {
  with_server(() => {
    site = designed_site()

    // A scene begins just after 09:00 on this day.
    a_little_ahead = SentRecord { ..planting("r1"), recorded_at: "2027-03-01T09:04:00Z" }
    expect site.upload([a_little_ahead]).status() == 200
    for (bad, status, field) in [
      (planting("r1").placed_at(5), 409, "id"),
      (planting("r2").placed_at(5), 409, "id"),
      (SentRecord { ..planting("r3"), recorded_at: "2027-03-01T09:06:00Z" }, 400, "recorded_at"),
      (planting("r3").placed_at(0, 1_000_001), 400, "offset_mm"),
      (planting("r3", revision: 2), 400, "action.planted.revision"),
      (planting("r3", marking: :fill(-1)), 400, "action.planted.marking.fill_mm"),
    ] {
      reply = site.upload([planting("r2").placed_at(40_000), bad])
      expect reply.status() == status and reply.text_at("field") == "records[1].{field}"
    }

    expect site.record_count() == 1
  })
}

test "an upload may have from 0 to 5,000 records, whose ids have 1 to 64 bytes" with scenarios {
  set_time_limit(120s)
  with_server(() => {
    site = designed_site()
    expect_bad_field(site.upload(plantings(5_001)), "records")
    for id in ["", "a".repeat(65)] {
      expect_bad_field(site.upload([planting(id)]), "records[0].id")
    }

    empty = site.upload([])
    expect empty.int_at("added") == 0 and empty.int_at("repeated") == 0
    expect empty.json_at("stakes") == "[]"
    expect_warnings(empty, [])
    expect site.record_count() == 0
  })
}

fn upload_pair(site: Site, i: Int) -> Reply {
  site.upload([planting("a{i}").placed_at(i), pull("b{i}").placed_at(i)])
}

test "whatever fails, an upload is saved whole or not at all, and is kept once acknowledged"
    with scenarios {
  with_server(() => {
    site = designed_site()
    replies = simulate(() => tasks.map_index(2, i => upload_pair(site, i)))
    for i, reply in replies {
      added = upload_pair(site, i).int_at("added")
      expect added == 0 or (added == 2 and reply.end is not :status(200))
    }

    expect site.record_count() == 4
  })
}

// Drawn records seldom tie between two crews.
test "a tie goes to a planting, then the crew and then the id, whichever is uploaded first"
    with scenarios {
  plan = Plan { level: 0, climb: 1, left: -1, right: 1, lost_spots: 0, tolerance: 0 }
  high = Note { spot: 1, lateral: 0, minute: 0, prefix: 2, planting: (1, 1) }
  low = Note { ..high, prefix: 0, planting: (2, 2) }
  pulled = Note { ..high, planting: none }
  (one, other) = each((Crew.ann, Crew.bo), (Crew.bo, Crew.ann), (Crew.ann, Crew.ann))
  (first, second) = each((high, low), (low, high), (pulled, low), (low, pulled))
  expect_model_agrees(plan, [:send(one, [first]), :send(other, [second])])
}

test "a retry with an idempotency key is judged by the revision that's current now" with scenarios {
  set_time_limit(120s)
  with_server(() => {
    site = designed_site(level(layers: [subgrade]))
    ann = hire(site.manager, site.path, "ann", "crew")
    keyed = ann.client.with_header("idempotency-key", "shift-1")
    first = planting("1")
    expect verdicts(site.upload([first], by: keyed)) == [("1", "good")]

    expect site.publish(2, level(100_200, layers: [subgrade])).status() == 201
    again = site.upload([first], by: keyed)
    expect again.status() == 200 and again.int_at("revision") == 2
    expect again.int_at("added") == 0 and again.int_at("repeated") == 1
    expect verdicts(again) == [("1", "revisit")] and again.int_at("stakes.0.error_mm") == -200
    expect stakes_in(again)[0].fresh_marking == :fill(773)

    many = List.filled_by(3_000, at => planting("new {at}").placed_at(30_000 + at))
    expect site.upload(many, by: keyed).int_at("added") == 3_000
    repeat = site.upload(many, by: keyed)
    expect repeat.status() == 200 and repeat.int_at("repeated") == 3_000

    expect site.manager.delete("{site.path}/team/{ann.id}").status() == 204
    expect site.upload([first], by: keyed).status() == 404
  })
}

test "an upload neither checks its idempotency key nor uses it up, and other routes do both"
    with scenarios {
  with_server(() => {
    site = designed_site()
    for at, key in ["", "a b", "é", "k".repeat(5_000)] {
      odd = site.crew.with_header("idempotency-key", key)
      expect site.upload([planting("{at}")], by: odd).int_at("added") == 1
    }

    keyed = site.crew.with_header("idempotency-key", "shift-1")
    expect site.upload([planting("before")], by: keyed).int_at("added") == 1
    road = keyed.post("/roads", `{"name":"B2"}`)
    expect road.status() == 201
    expect site.upload([planting("after")], by: keyed).int_at("added") == 1
    expect keyed.post("/roads", `{"name":"B2"}`).body == road.body
    expect keyed.post("/roads", `{"name":"C3"}`).text_at("error") == "key_reused"
  })
}

// The model knows nothing of keys. Each crew keeps to one, so it's used for repeats and for new
// uploads alike, and the history ends with a repeat on either side of a revision.
test "an idempotency key makes no difference to any upload's reply" (
  first: Plan,
  events: Events,
  last: Plan,
) with scenarios {
  set_time_limit(120s)
  expect_model_agrees(first, events + [:resend(:ann), :publish(last), :resend(:ann)], key: "shift")
}
