// Warning a crew of the records in its upload that had no effect.
import tasks
import server/scenarios
import /src/main { with_server }
import ./helpers/drawings { SentDesign, level, subgrade }
import ./helpers/people { Person }
import ./helpers/replies { expect_warnings, nothing_to_pull, shared_place, superseded, verdicts }
import ./helpers/sent_records { SentPoint, SentRecord, planting, pull }
import ./helpers/sites { Site, designed_site, hire }
import ./models/fuller { Book, Course, Crew, Entered, Few, Line, Note, Plan, Spot, Third }

// A designed site, with Ann and Bob as crews.
fn site_with_crews(design: SentDesign = level()) -> (Site, Person, Person) {
  site = designed_site(design)
  (site, hire(site.manager, site.path, "ann", "crew"), hire(site.manager, site.path, "bob", "crew"))
}

test "a crew whose slow clock loses to a pull is warned, and can plant again" with scenarios {
  with_server(() => {
    (site, ann, bob) = site_with_crews()
    anns_pull = pull("2").made_at("10:00")
    expect_warnings(site.upload([planting("1").made_at("08:00"), anns_pull], by: ann.client), [])

    first = site.upload([planting("1").made_at("09:58")], by: bob.client)
    expect first.int_at("added") == 1 and first.json_at("stakes") == "[]"
    expect first.json_at("warnings").replace(ann.id, "ANN")
      == `[{"record_id":"1","warning":"superseded",`
        + `"by":{"crew":"ANN","record_id":"2","recorded_at":"2026-12-01T10:00:00.000Z"}}]`

    again = site.upload([planting("1").made_at("09:58")], by: bob.client)
    expect again.int_at("added") == 0 and again.int_at("repeated") == 1
    expect_warnings(again, [superseded("1", ann.id, anns_pull)])

    wrong = planting("2", 99_000, :fill(1_500)).made_at("10:05")
    expect_warnings(site.upload([wrong], by: bob.client), [])
    expect site.crew.get("{site.path}/revisits").int_at("stretches.0.stakes.0.error_mm") == 500
  })
}

test "nobody is warned if the slow clock's record is uploaded first" with scenarios {
  with_server(() => {
    (site, ann, bob) = site_with_crews()
    expect_warnings(site.upload([planting("1").made_at("09:58")], by: bob.client), [])
    both = site.upload([planting("1").made_at("08:00"), pull("2").made_at("10:00")], by: ann.client)
    expect_warnings(both, [])
    expect site.crew.get("{site.path}/stakes").json_at("stakes") == "[]"
  })
}

test "a pull that's a millimeter out is warned of, until a planting turns up there" with scenarios {
  with_server(() => {
    (site, ann, bob) = site_with_crews()
    wrong = planting("1", 99_000, :fill(1_500)).made_at("08:00")
    expect_warnings(site.upload([wrong], by: ann.client), [])

    stray = pull("2").placed_at(20_001).made_at("10:00")
    expect_warnings(site.upload([stray], by: ann.client), [nothing_to_pull("2")])
    expect site.crew.get("{site.path}/revisits").int_at("stretches.0.from_mm") == 20_000

    late = site.upload([planting("1").placed_at(20_001).made_at("09:00")], by: bob.client)
    expect_warnings(late, [superseded("1", ann.id, stray)])
    expect_warnings(site.upload([stray], by: ann.client), [])
  })
}

test "a pull that loses a tie to another crew's record of the same id is warned of" with scenarios {
  with_server(() => {
    (site, ann, bob) = site_with_crews()
    anns = planting("1").made_at("10:00")
    expect_warnings(site.upload([anns], by: ann.client), [])
    reply = site.upload([pull("1").made_at("10:00")], by: bob.client)
    expect_warnings(reply, [superseded("1", ann.id, anns)])
    expect reply.int_at("stakes.size") == 1 and reply.text_at("stakes.0.crew") == ann.id
  })
}

test "a crew is warned in the order sent, and once of a record that's sent twice" with scenarios {
  with_server(() => {
    (site, ann, bob) = site_with_crews()
    far = planting("3").placed_at(40_000).made_at("12:00")
    anns =
      site.upload([planting("1").made_at("08:00"), pull("2").made_at("09:00"), far], by: ann.client)
    expect_warnings(anns, [])

    twice = pull("z").placed_at(40_000).made_at("11:00")
    batch = [
      twice,
      pull("m").made_at("10:00"),
      twice,
      planting("a").placed_at(40_000).made_at("10:00"),
    ]
    reply = site.upload(batch, by: bob.client)
    expect reply.int_at("added") == 3 and reply.int_at("repeated") == 1
    expect_warnings(reply, [
      superseded("z", ann.id, far),
      nothing_to_pull("m"),
      superseded("a", ann.id, far),
    ])
  })
}

test "when two crews pull one stake at once, just one of them is warned" with scenarios {
  with_server(() => {
    (site, ann, bob) = site_with_crews()
    expect_warnings(site.upload([planting("1").made_at("08:00")]), [])
    (crews, pulls) = ([ann, bob], [pull("early").made_at("09:00"), pull("late").made_at("10:00")])
    replies = simulate(only: [], () => {
      tasks.map_index(2, i => site.upload([pulls[i]], by: crews[i].client))
    })

    if replies[0].json_at("warnings") == "[]" {
      expect_warnings(replies[1], [nothing_to_pull("late")])
    } else {
      expect_warnings(replies[0], [superseded("early", bob.id, pulls[1])])
      expect_warnings(replies[1], [])
    }
  })
}

test "a crew whose clock goes back during a shift is warned, and can plant again" with scenarios {
  with_server(() => {
    (site, ann, _) = site_with_crews(level(layers: [subgrade]))
    pulled = pull("1").made_at("10:00")
    planted = SentRecord {
      ..planting("2", marking: :on_grade),
      recorded_at: "1970-01-01T00:00:00Z",
    }

    for added in [2, 0] {
      reply = site.upload([pulled, planted], by: ann.client)
      expect reply.int_at("added") == added and reply.json_at("stakes") == "[]"
      expect_warnings(reply, [superseded("2", ann.id, pulled)])
    }

    expect_warnings(site.upload([planted, pulled], by: ann.client), [])

    again = site.upload([planting("3", marking: :on_grade).made_at("10:05")], by: ann.client)
    expect_warnings(again, [])
    expect verdicts(again) == [("3", "revisit")] and again.int_at("stakes.0.error_mm") == -573
  })
}

test "a record that loses a tie to an earlier one of its upload is warned of" with scenarios {
  (first, second) = each(
    (planting("9").made_at("10:00"), planting("10", marking: :cut(573)).made_at("10:00")),
    (planting("1").made_at("10:00"), pull("2").made_at("10:00")),
  )
  with_server(() => {
    (site, ann, _) = site_with_crews(level(layers: [subgrade]))
    reply = site.upload([first, second], by: ann.client)
    expect verdicts(reply) == [(first.id, "good")]
    expect_warnings(reply, [superseded(second.id, ann.id, first)])
  })
}

test "a record that's sent twice goes by its first position" with scenarios {
  with_server(() => {
    (site, ann, _) = site_with_crews(level(layers: [subgrade]))
    (first, last) = (planting("a", marking: :on_grade).made_at("08:00"), pull("c").made_at("10:00"))
    second = planting("b", marking: :fill(123), layer: "subgrade").made_at("09:00")
    reply = site.upload([first, second, last, first], by: ann.client)
    expect reply.int_at("added") == 3 and reply.int_at("repeated") == 1
    expect reply.json_at("stakes") == "[]"
    expect_warnings(reply, [])

    expect_warnings(site.upload([last, first, last], by: ann.client), [
      superseded("a", ann.id, last),
    ])
  })
}

// A wrong marking for the finished surface, and then a right one for "subgrade" at the same place.
fn two_markings() -> (SentRecord, SentRecord) {
  (
    planting("1", marking: :on_grade).made_at("08:00"),
    planting("2", marking: :fill(123), layer: "subgrade").made_at("08:01"),
  )
}

test "a marking that shares its place with one for another layer is warned of, in either order"
    with scenarios {
  with_server(() => {
    (site, ann, bob) = site_with_crews(level(layers: [subgrade]))
    (surface, lower) = two_markings()
    for batch in [[surface, lower], [lower, surface]] {
      reply = site.upload(batch, by: ann.client)
      expect verdicts(reply) == [("2", "good")]
      expect_warnings(reply, [shared_place("1", ann.id, lower)])
    }

    bobs = planting("b").made_at("09:00")
    expect_warnings(site.upload([bobs], by: bob.client), [])
    expect_warnings(site.upload([surface, lower], by: ann.client), [
      superseded("1", bob.id, bobs),
      superseded("2", bob.id, bobs),
    ])
  })
}

test "a planting for another layer in a separate upload just marks the stake afresh"
    with scenarios {
  with_server(() => {
    (site, ann, _) = site_with_crews(level(layers: [subgrade]))
    (surface, lower) = two_markings()
    expect_warnings(site.upload([surface], by: ann.client), [])
    expect_warnings(site.upload([lower], by: ann.client), [])
    expect verdicts(site.crew.get("{site.path}/stakes")) == [("2", "good")]
  })
}

test "markings share a place if their points' names differ, whatever their distances"
    with scenarios {
  with_server(() => {
    (site, ann, _) = site_with_crews(level(layers: [subgrade]))
    last = planting("4", point: SentPoint("centerline", 0)).made_at("08:03")
    batch = [
      planting("1").made_at("08:00"),
      planting("2", marking: :fill(503), point: SentPoint("right_lane_edge", 3_500))
        .made_at("08:01"),
      planting("3", point: SentPoint("centerline", 50)).made_at("08:02"),
      last,
    ]

    reply = site.upload(batch, by: ann.client)
    expect verdicts(reply) == [("4", "good")]
    expect_warnings(reply, [shared_place("1", ann.id, last), shared_place("2", ann.id, last)])
  })
}

// Each crew has records "0" to "4", which are crowded onto two places. An upload is any of its
// crew's records, so it may mix new ones with old ones, or have one twice.
data Jotting { is_left: Bool, minute: Third, is_pull: Bool, course: Course?, aim: (Line, Few)? }
type Picks = List<Spot> where it.size <= 4
type Uploads = List<(Crew, Picks)> where it.size <= 10

test "a crew is warned of just the records that the model says had no effect" (
  jottings: [[Jotting; 5]; 2],
  uploads: Uploads,
) with scenarios {
  set_time_limit(120s)
  with_server(() => {
    flat = Plan { level: 0, climb: 0, left: 0, right: 0, lost_spots: 0, tolerance: 0 }
    plan = Plan { ..flat, courses: [(1, 0), (2, 0)] }
    (site, ann, bob) = site_with_crews(plan.design())
    crews = [ann, bob]

    var book = Book { plans: [plan] }
    for (crew, picks) in uploads {
      person = crews[Int(crew)]
      batch = picks.map(pick => {
        Jotting { is_left, minute, is_pull, course, aim } = jottings[Int(crew)][pick]
        note = Note {
          spot: 1,
          lateral: if is_left { -1 } else { 0 },
          minute,
          prefix: 0,
          planting: if is_pull { none } else { (1, 1) },
          course,
          aim,
        }

        Entered { note, crew: person.id, id: "{pick}", revision: 1 }
      })

      book.send(site, person, batch)
      book.expect_lists(site, "", 0, 4, 50_000)
    }
  })
}
