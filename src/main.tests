// These tests run the real server on a simulated network, disk and clock.
import server/access_test { Customer }
import server/request_search
import server/scenarios { Reply, TestClient, anonymous, as_user, kill, start }

fn with_server(scenario: fn()) { scenarios.run(main, scenario) }

fn sign_up(name: Str) -> TestClient {
  as_user(name).with_login(anonymous().post("/join", "name={name}&password={name}+password", :form))
}

test "whoever starts a road is its manager" with scenarios {
  with_server(() => {
    mia = sign_up("mia")
    road = mia.post("/roads", `{"name":"A1"}`)
    expect road.status() == 201 and road.text_at("role") == "manager"
    expect mia.post("/roads", `{"name":" "}`).status() == 400
    expect anonymous().post("/roads", `{"name":"A1"}`).status() == 401
  })
}

fn set_up_customer(name: Str) -> Customer { Customer { people: [sign_up(name)] } }

test "each route keeps one team's roads from another team" with scenarios {
  set_time_limit(5m)
  access_test.run(with_server, set_up_customer)
}

test "no sequence of requests breaks a rule" (seed: request_search.Seed) with scenarios {
  request_search.run(with_server, seed, set_up_customer)
}
