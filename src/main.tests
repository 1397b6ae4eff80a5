// These tests run the real server on a simulated network, disk and clock.
import json
import tasks
import server/access_test { Customer }
import server/request_search
import server/scenarios { Reply, TestClient, anonymous, as_user, kill, start }

fn with_server(scenario: fn()) { scenarios.run(main, scenario) }

data Person { id: Text, client: TestClient }

fn sign_up(name: Str) -> Person {
  joined = anonymous().post("/join", "name={name}&password={name}+password", :form)
  Person { id: joined.text_at("id"), client: as_user(name).with_login(joined) }
}

// A road's path, and a client for each role on its team.
data Site { path: Text, manager: TestClient, designer: TestClient, crew: TestClient }

fn hire(manager: TestClient, path: Str, name: Str, role: Str) -> Person {
  person = sign_up(name)
  expect manager.put("{path}/team/{person.id}", json.object().put("role", role).finish()).status()
    == 204
  person
}

fn new_site(name: Str = "a1") -> Site {
  manager = sign_up(name).client
  road = manager.post("/roads", json.object().put("name", "{name} road").finish()).text_at("id")
  path = "/roads/{road}"
  designer = hire(manager, path, "{name}-designer", "designer").client
  crew = hire(manager, path, "{name}-crew", "crew").client
  Site { path, manager, designer, crew }
}

test "whoever starts a road is its manager" with scenarios {
  with_server(() => {
    mia = sign_up("mia").client
    road = mia.post("/roads", `{"name":"A1"}`)
    expect road.status() == 201 and road.text_at("role") == "manager"
    expect mia.post("/roads", `{"name":" "}`).status() == 400
    expect anonymous().post("/roads", `{"name":"A1"}`).status() == 401
  })
}

test "a member sees a road only while they're on its team" with scenarios {
  with_server(() => {
    Site { path, manager, .. } = new_site()
    bo = sign_up("bo")
    expect bo.client.get("{path}/team").status() == 404

    expect manager.put("{path}/team/{bo.id}", `{"role":"crew"}`).status() == 204
    kill()
    start([])
    expect bo.client.get("/roads").text_at("roads.0.name") == "a1 road"
    expect bo.client.get("{path}/team").json_at("team.3")
      == json.object().put("member", bo.id).put("name", "bo").put("role", "crew").finish()

    expect manager.delete("{path}/team/{bo.id}").status() == 204
    expect bo.client.get("{path}/team").status() == 404
    expect bo.client.get("/roads").int_at("roads.size") == 0
    expect manager.delete("{path}/team/{bo.id}").status() == 404
  })
}

test "only a manager changes the team, and not their own role" with scenarios {
  with_server(() => {
    Site { path, manager, designer, crew } = new_site()
    own = "{path}/team/" + manager.get("{path}/team").text_at("team.0.member")
    for client in [designer, crew] {
      expect client.put(own, `{"role":"crew"}`).status() == 403
      expect client.delete(own).status() == 403
    }

    expect manager.put(own, `{"role":"crew"}`).text_at("error") == "own_role"
    expect manager.delete(own).text_at("error") == "own_role"
    expect manager.put("{path}/team/nobody", `{"role":"crew"}`).status() == 404
  })
}

test "when two managers dismiss each other at once, one stays" with scenarios {
  with_server(() => {
    Site { path, manager, .. } = new_site()
    first = Person { id: manager.get("{path}/team").text_at("team.0.member"), client: manager }
    pair = [first, hire(manager, path, "bo", "manager")]
    statuses = simulate(only: [], () => tasks.map_index(2, i => {
      pair[i].client.delete("{path}/team/{pair[1 - i].id}").status()
    }))

    expect statuses.has(204) and statuses.has(404)
  })
}

fn set_up_customer(name: Str) -> Customer {
  Site { path, manager, designer, crew } = new_site(name)
  spare = hire(manager, path, "{name}-spare", "manager")
  Customer {
    people: [manager, designer, crew],
    leavers: [(spare.client, manager.new_request("DELETE", "{path}/team/{spare.id}", ""))],
  }
}

test "each route keeps one team's roads from another team" with scenarios {
  set_time_limit(5m)

  // A member gives their id to a manager in order to join that team, and may be on several.
  access_test.run(with_server, set_up_customer, [
    :shared_input("PUT /roads/:road/team/:member", "member"),
  ])
}

test "no sequence of requests breaks a rule" (seed: request_search.Seed) with scenarios {
  request_search.run(with_server, seed, set_up_customer)
}
