// Starting roads, listing them, and changing their teams.
import json
import tasks
import server/scenarios { TestClient, anonymous, kill, start }
import /src/main { with_server }
import ./helpers/drawings { level }
import ./helpers/people { Person, new_person }
import ./helpers/replies { ShownStake, expect_bad_field }
import ./helpers/sent_records { planting }
import ./helpers/sites { Site, hire, new_site }

test "whoever starts a road is its manager" with scenarios {
  with_server(() => {
    mia = new_person("mia").client
    road = mia.post("/roads", `{"name":"A1"}`)
    expect road.status() == 201 and road.text_at("role") == "manager"
    expect mia.post("/roads", `{"name":" "}`).status() == 400
    expect anonymous().post("/roads", `{"name":"A1"}`).status() == 401
  })
}

test "a member sees a road only while they're on its team" with scenarios {
  with_server(() => {
    Site { path, manager, .. } = new_site()
    bo = new_person("bo")
    expect bo.client.get("{path}/team").status() == 404

    expect manager.put("{path}/team/{bo.id}", `{"role":"crew"}`).status() == 204
    kill()
    start([])
    expect bo.client.get("/roads").text_at("roads.0.name") == "a1 road"
    expect bo.client.get("{path}/team").json_at("team.3")
      == json.object().put("member", bo.id).put("name", "bo").put("role", "crew").finish()

    expect manager.delete("{path}/team/{bo.id}").status() == 204
    expect bo.client.get("{path}/team").status() == 404
    expect bo.client.get("/roads").int_at("roads.size") == 0
    expect manager.delete("{path}/team/{bo.id}").status() == 404
  })
}

// The ids of a member's roads, a page at a time.
fn road_pages(client: TestClient, query: Str = "") -> List<List<Text>> {
  var pages = List<List<Text>>(), cursor = ""
  loop {
    page = json.parse(client.get("/roads?{query}&cursor={cursor}").body)
    pages.push(page.at("roads").items().map(road => road.at("id").text()))
    cursor = page.at("next").opt_text() else return pages
  }
}

// Nothing limits how many accounts do this, and a reply with all of their roads would be too large.
test "strangers who put a member on their teams can't make one reply grow without end"
    with scenarios {
  set_time_limit(120s)
  with_server(() => {
    mia = new_person("mia")
    var roads: List<Text> = [mia.client.post("/roads", `{"name":"A1"}`).text_at("id")]
    stranger = new_person("eve").client
    for _ in 0..1_000 {
      road = stranger.post("/roads", `{"name":"junk"}`).text_at("id")
      expect stranger.put("/roads/{road}/team/{mia.id}", `{"role":"crew"}`).status() == 204
      roads.push(road)
    }

    pages = road_pages(mia.client)
    expect pages.map(page => page.size) == [1_000, 1]
    expect pages.flat_map(page => page) == roads
  })
}

type Membership = founded | added | dismissed | never_added
type Memberships = List<Membership> where it.size <= 8
type Limit = Int where 1 <= it <= 4

test "the pages of a member's roads keep to the limit, and have each of theirs once and no other" (
  memberships: Memberships,
  limit: Limit,
) with scenarios {
  set_time_limit(120s)
  with_server(() => {
    (mia, eve) = (new_person("mia"), new_person("eve").client)
    var roads = List<Text>()
    for membership in memberships {
      founder = if membership is :founded { mia.client } else { eve }
      road = founder.post("/roads", `{"name":"A1"}`).text_at("id")
      seat = "/roads/{road}/team/{mia.id}"
      if membership is :added | :dismissed {
        expect eve.put(seat, `{"role":"crew"}`).status() == 204
      }

      if membership is :dismissed { expect eve.delete(seat).status() == 204 }
      if membership is :founded | :added { roads.push(road) }
    }

    pages = road_pages(mia.client, "limit={limit}")
    expect pages.all(page => page.size <= limit)
    expect pages.size == max(roads.size.ceil_div(limit), 1)
    expect pages.flat_map(page => page) == roads
  })
}

test "a page of roads has a limit from 1 to 1,000" with scenarios {
  with_server(() => {
    mia = new_site("mia").manager
    for limit in [0, 1_001] { expect_bad_field(mia.get("/roads?limit={limit}"), "limit") }
  })
}

test "only a manager changes the team, and not their own role" with scenarios {
  with_server(() => {
    Site { path, manager, designer, crew } = new_site()
    own = "{path}/team/" + manager.get("{path}/team").text_at("team.0.member")
    for client in [designer, crew] {
      expect client.put(own, `{"role":"crew"}`).status() == 403
      expect client.delete(own).status() == 403
    }

    expect manager.put(own, `{"role":"crew"}`).text_at("error") == "own_role"
    expect manager.delete(own).text_at("error") == "own_role"
    expect manager.put("{path}/team/nobody", `{"role":"crew"}`).status() == 404
  })
}

test "a new role applies at once, and a member's work stays theirs once they've left"
    with scenarios {
  with_server(() => {
    site = new_site("mia")
    Site { path, manager, .. } = site
    mia_id = manager.get("{path}/team").text_at("team.0.member")
    ann = hire(manager, path, "ann", "crew")
    expect manager.put("{path}/designs/1", level().body()).status() == 201
    expect site.upload([planting("1")], by: ann.client).status() == 200

    expect manager.put("{path}/team/{ann.id}", `{"role":"designer"}`).status() == 204
    refused = site.upload([planting("1")], by: ann.client)
    expect refused.status() == 403 and refused.text_at("error") == "not_allowed"
    expect ann.client.put("{path}/designs/2", level(100_200).body()).status() == 201

    expect manager.delete("{path}/team/{ann.id}").status() == 204
    listed = manager.get("{path}/designs")
    for at, member in [mia_id, ann.id] {
      expect listed.int_at("designs.{at}.revision") == at + 1
      expect listed.text_at("designs.{at}.published_by") == member
    }

    stake = json.decode<ShownStake>(manager.get("{path}/revisits").json_at("stretches.0.stakes.0"))
    expect stake.status == "revisit" and stake.crew == ann.id
    expect stake.ground_mm == 99_427 and stake.fresh_marking == :fill(773)
  })
}

test "a team may have 500 members" with scenarios {
  set_time_limit(120s)
  with_server(() => {
    Site { path, manager, .. } = new_site()
    for number in 4..=501 {
      member = new_person("member{number}").id
      expected = if number <= 500 { 204 } else { 409 }
      expect manager.put("{path}/team/{member}", `{"role":"crew"}`).status() == expected
    }

    expect manager.get("{path}/team").int_at("team.size") == 500
  })
}

test "when two managers dismiss each other at once, one stays" with scenarios {
  with_server(() => {
    Site { path, manager, .. } = new_site()
    first = Person { id: manager.get("{path}/team").text_at("team.0.member"), client: manager }
    pair = [first, hire(manager, path, "bo", "manager")]
    statuses = simulate(only: [], () => tasks.map_index(2, i => {
      pair[i].client.delete("{path}/team/{pair[1 - i].id}").status()
    }))

    expect statuses.has(204) and statuses.has(404)
  })
}
