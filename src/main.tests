// Runs the real server on a simulated network, disk and clock. The tests here try every route, and
// find a new one by themselves. Those of each subject are in scenes/, what they share is in
// scenes/helpers/, and the models that they compare the server with are in scenes/models/.
import server/access_test { Customer }
import server/request_search
import server/scenarios
import ./scenes/helpers/drawings { SentLayer, base, level, subgrade }
import ./scenes/helpers/people { change_password, new_person }
import ./scenes/helpers/sent_records { SentPoint, planting }
import ./scenes/helpers/sites { Site, hire, new_site }

pub fn with_server(scene: fn()) { scenarios.run(main, scene) }

// The scene starts the server itself, so that it can choose the settings.
pub fn with_stopped_server(scene: fn()) { scenarios.run(main, autostart: false, scene) }

fn set_up_customer(name: Str) -> Customer {
  // A design without layers has no text, so its length is what shows whose it is.
  site = new_site(name)
  length_mm = 1_234_567_890 + name.bytes.sum(byte => Int(byte))
  expect site.publish(1, level(end_mm: length_mm)).status() == 201
  expect site.upload([planting("{name} stake").placed_at(0)]).status() == 200
  own_layer = SentLayer { ..subgrade, name: "{name} layer" }
  expect site.publish(2, level(100_500, layers: [own_layer, base])).status() == 201
  on_layer = planting(
    "{name} set back",
    revision: 2,
    layer: own_layer.name,
    point: SentPoint("centerline", 0),
  )
  expect site.upload([on_layer.placed_at(20_000, 8_000)]).status() == 200

  Site { path, manager, designer, crew } = site
  spare = hire(manager, path, "{name}-spare", "manager")
  careful = new_person("{name}-careful").client
  expect change_password(careful, "{name}-careful password", "{name} new password").status() == 200
  Customer {
    people: [manager, designer, crew],
    leavers: [(spare.client, manager.new_request("DELETE", "{path}/team/{spare.id}", ""))],
  }
}

test "each route keeps one team's roads from another team" with scenarios {
  set_time_limit(5m)

  // A member gives their id to a manager in order to join that team, and may be on several.
  access_test.run(with_server, set_up_customer, [
    :shared_input("PUT /roads/:road/team/:member", "member"),
  ])
}

test "no sequence of requests breaks a rule" (seed: request_search.Seed) with scenarios {
  request_search.run(with_server, seed, set_up_customer)
}
